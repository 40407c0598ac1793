// Reading and moving among the screens. form.tests has the check-in form.
import test_tabs { BrowserTab, css }

// The grid as it's drawn, with each status's first letter.
pub fn drawn(tab: BrowserTab) -> List<Text> {
  size = tab.count(css(".grid tbody tr"))
  List.filled_by(
    size,
    row => List
      .filled_by(size, column => {
        status = tab.attribute(css("#square-{row}-{column}"), "data-status") else panic("no status")
        Text(status.first_bytes(1))
      })
      .join(""),
  )
}

// The titles of its bouts.
pub fn session_list(tab: BrowserTab) -> List<Text> { tab.texts(css(".bouts h3")) }

// Follows a link in the header, since loading a screen would make the tab start afresh.
pub fn go_to(tab: BrowserTab, section: Str) { tab.click(css("header nav a", text: section)) }
