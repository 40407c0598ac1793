// Working the check-in form as a person does, and reading it back.
import test_tabs { BrowserTab, css }
import server/scenarios { TestClient, wait }
import ./screens { go_to }

pub table Corner | label: Str {
  first          | "First fighter"
  second         | "Second fighter"
}

fn Corner.version_label(self) -> Text { "{@label}'s version" }

// ## Opening it

// Loads the form in a new tab.
pub fn filled_in(tester: TestClient, first: Str, second: Str, verdict: Str) -> BrowserTab {
  tab = tester.open_tab("/check-in")
  name_both(tab, first, second)
  tab.click(verdict)
  tab
}

// Goes by way of the board, so the tab remembers what it did before.
pub fn open_blank_form(tab: BrowserTab, first: Str, second: Str) {
  go_to(tab, "Board")
  tab.click("Check in")
  name_both(tab, first, second)
}

// The test runs once with a reload, and once with Back from that section.
pub fn reload_or_go_back(tab: BrowserTab, section: Str) {
  if each(false, true) { return tab.reload() }
  go_to(tab, section)
  tab.back()
}

// ## Filling it in

// The page only treats a choice as a person's if the list was clicked first.
fn pick(tab: BrowserTab, list: Str, option: Str) {
  tab.click(list)
  tab.type(list, option)
}

pub fn name_fighter(tab: BrowserTab, corner: Corner, name: Str) { pick(tab, corner.label, name) }

pub fn name_both(tab: BrowserTab, first: Str, second: Str) {
  name_fighter(tab, :first, first)
  name_fighter(tab, :second, second)
}

pub fn choose_version(tab: BrowserTab, corner: Corner, version: Int) {
  pick(tab, corner.version_label(), "{version}")
}

pub fn write_notes(tab: BrowserTab, notes: Str) { tab.type("Notes (optional)", notes) }

pub fn enter(tab: BrowserTab, verdict: Str, notes: Str) {
  tab.click(verdict)
  write_notes(tab, notes)
}

// To read the toast, or to keep the verdict that's there, click "Save report" instead.
pub fn save(tab: BrowserTab, verdict: Str = "Sound") {
  tab.click(verdict)
  tab.click("Save report")
  wait(10s)  // for its toast to go, which in a real browser can cover the next form's button
}

// ## Reading it

pub fn fighter_in(tab: BrowserTab, corner: Corner) -> Int? { tab.value(corner.label).to_int() }

// It's none while the form is asking for it.
pub fn version_in(tab: BrowserTab, corner: Corner) -> Int? {
  tab.value(corner.version_label()).to_int()
}

pub fn named(tab: BrowserTab) -> (Int?, Int?) {
  (fighter_in(tab, :first), fighter_in(tab, :second))
}

pub fn versions(tab: BrowserTab) -> (Int?, Int?) {
  (version_in(tab, :first), version_in(tab, :second))
}

// The names of the fighters whom the form is asking about, with the first corner's first.
pub fn asked(tab: BrowserTab) -> List<Text> {
  question = " was changed while this page was open. Which version did you play?"
  tab.texts(css(".corner .alert"))
    .filter_map(it => it.strip_suffix(question).map(name => Text(name)))
}

// The verdict and the notes, each of which is "" if there's none.
pub fn entered(tab: BrowserTab) -> (Text, Text) {
  verdict = ["Sound", "Broken"].first_where(label => tab.is_checked(label)) else ""
  (Text(verdict), tab.value("Notes (optional)"))
}
