// The server saves the versions that it's sent, so it's the form that has to send those that the
// tester was shown. These take random steps on the form while a designer posts.
import test_tabs { BrowserTab }
import server/scenarios { TestClient, wait }
import ../share/pairing { Matchup }
import ./pairings
import ./board { three_fighters }
import ./bouts
import ./changes { change }
import ./main { play }
import ./reports { latest, matchup_of }

table Name | id: Int | label: Str {
  mara     | 1       | "Mara"
  bruno    | 2       | "Bruno"
  aiko     | 3       | "Aiko"
}

table Corner | label: Str {
  first      | "First fighter"
  second     | "Second fighter"
}

type EarlyVersion = Int where 1 <= it <= 2
type Step = post(Name) | name(Corner, Name) | choose_version(Corner, EarlyVersion)

// Every fighter is at v2, so that there's a version to choose.
fn patched_team() -> (TestClient, TestClient) {
  (dee, tom) = three_fighters()
  for name in Name.all { change(dee, name.id) }
  (dee, tom)
}

fn take_steps(tab: BrowserTab, dee: TestClient, steps: [Step]) {
  for step in steps {
    match step {
      :post(name) => {
        change(dee, name.id)
        wait(5s)
      }
      :name(corner, name) => tab.type(corner.label, name.label)
      :choose_version(corner, version) => if tab.value(corner.label) != "" {
        tab.type("{corner.label}'s version", "{version}")
      }
    }
  }
}

// Returns what the report was saved for.
fn save(tab: BrowserTab, tester: TestClient, first: Name, second: Name) -> Matchup {
  tab.type("First fighter", first.label)
  tab.type("Second fighter", second.label)
  tab.click("Sound")
  tab.click("Save report")
  tab.close()
  copy tester.send(Server.pairings.record(first.id, second.id)).reports[0].played
}

test "what's posted while the form is open makes no difference to the report" (
  steps: [Step; 10],
  first: Name,
  second: Name,
  is_from_a_link: Bool,
) with scenarios, test_tabs {
  set_time_limit(2m)
  play(() => {
    (dee, tom) = patched_team()
    address = if is_from_a_link { "/check-in?a=1&av=1&b=2&bv=2" } else { "/check-in" }
    undisturbed = tom.open_tab(address)
    take_steps(undisturbed, dee, steps.filter(step => step is not :post(_)))
    expected = save(undisturbed, tom, first, second)

    disturbed = tom.open_tab(address)
    take_steps(disturbed, dee, steps)
    expect save(disturbed, tom, first, second) == expected
  })
}

test "a bout is reported as it was taken, unless the tester chooses a version" (
  posted_before: [Name; 2],
  steps: [Step; 10],
  first: Name,
  second: Name,
) with scenarios, test_tabs {
  set_time_limit(2m)
  play(() => {
    (dee, tom) = patched_team()
    taken = matchup_of(latest(tom, first.id), latest(tom, second.id))
    tom.send(Server.bouts.take_on(taken))
    for name in posted_before { change(dee, name.id) }

    tab = tom.open_tab("/check-in")
    take_steps(tab, dee, steps.filter(step => step is not :choose_version(_, _)))
    expect save(tab, tom, first, second) == taken
  })
}
