// The check-in form asks which version was played, if a fighter was changed while the tab was open.
import test_tabs { BrowserTab, css }
import server/scenarios { TestClient, wait }
import ../share/status { Status }
import ./board { three_fighters }
import ./changes { change }
import ./main { play }
import ./pairings
import ./reports { spar }
import ./session { listed }

const mara = 1
const bruno = 2
const aiko = 3

// Mara and Bruno are at v2. Every pairing was played at v1, and Mara against Aiko longest ago.
fn a_day_after_a_patch() -> (TestClient, TestClient) {
  (dee, tom) = three_fighters()
  for (a, b) in [(1, 3), (2, 3), (1, 2), (1, 1), (2, 2), (3, 3)] {
    spar(tom, a, b)
    wait(1m)
  }

  change(dee, mara, "Slower knee")
  change(dee, bruno, "Taller")
  wait(25h)
  (dee, tom)
}

// The fighters whom the form is asking about, from left to right.
fn asked(tab: BrowserTab) -> List<Text> {
  question = " was changed while this page was open. Which version did you play?"
  tab.texts(css(".corner .alert"))
    .filter_map(it => it.strip_suffix(question).map(name => Text(name)))
}

// A version that hasn't been chosen is "".
fn versions(tab: BrowserTab) -> (Text, Text) {
  (tab.value("First fighter's version"), tab.value("Second fighter's version"))
}

fn save(tab: BrowserTab, verdict: Str = "Sound") {
  tab.click(verdict)
  tab.click("Save report")
}

// The pairing's newest report, and how it stands.
fn outcome(tester: TestClient, a: Int, b: Int) -> (Text, Status) {
  record = tester.send(Server.pairings.record(a, b))
  (record.reports[0].title, record.standing.status)
}

test "a tester whose card changed while they played is asked which version it was"
    with scenarios, test_tabs {
  set_time_limit(2m)
  play(() => {
    (dee, tom) = a_day_after_a_patch()
    tab = tom.open_tab("/session")
    expect listed(tab)[0] == "Mara v2 vs Aiko v1"
    change(dee, mara, "Faster knee")
    wait(2h)
    tab.click("Check in Mara v3 vs Aiko v1")
    save(tab)
    expect outcome(tom, mara, aiko) == ("Mara v1 vs Aiko v1", :outdated)
    expect asked(tab) == ["Mara"] and versions(tab) == ("", "1")
    expect tab.texts(css(".corner:first-child .note")) == ["Faster knee"]

    tab.type("First fighter's version", "v2")
    tab.click("Save report")
    expect outcome(tom, mara, aiko) == ("Mara v2 vs Aiko v1", :outdated)
    expect listed(tab).any(title => title.contains("Mara v3"))
  })
}
