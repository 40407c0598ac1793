// The example in README.md, step by step.
import test_tabs { css, open_tab }
import server/scenarios
import ./main { play }
import ./testing/accounts { sign_in_by_form }
import ./testing/form { name_both, save }
import ./testing/screens { drawn, go_to, session_list }

test "the example runs as it's shown" with scenarios, test_tabs {
  play(() => {
    tab = open_tab("/")
    sign_in_by_form(tab, "admin", "a-password")

    for button in ["Set up the roster", "Add a fighter"] { tab.click(button) }
    for name in ["Aiko", "Bruno"] {
      tab.type("Name", name)
      tab.click("Add")
    }

    tab.click("Done")
    go_to(tab, "Board")
    expect drawn(tab) == ["nn", "nn"] and tab.is_visible("Fresh: 0 of 3 pairings")
    expect tab.texts(css(".next-session h3")) == ["Aiko v1 vs Bruno v1"]

    tab.click("Check in")
    name_both(tab, "Aiko", "Bruno")
    save(tab, "Sound")
    expect drawn(tab) == ["nf", "fn"] and tab.is_visible("Fresh: 1 of 3 pairings")
    expect tab.is_visible("No fighter is waiting to be played.")

    tab.click("Post a change")
    tab.type("Fighter", "Aiko")
    tab.type("What changed?", "Faster jab")
    tab.click("Post")
    expect drawn(tab) == ["no", "on"]

    go_to(tab, "Session")
    expect session_list(tab) == ["Aiko v2 vs Aiko v2"]
    expect tab.texts(css(".bouts .note")) == ["Faster jab"]
    expect tab.texts(css(".extras h3")).has("Aiko v2 vs Bruno v1")
  })
}
