// Random steps on the check-in form, among which a designer posts.
import test_tabs { BrowserTab }
import server/scenarios { TestClient, wait }
import ../../share/pairing { Matchup }
import ../pairings
import ./form { Corner, choose_version, fighter_in, name_both, name_fighter, save }
import ./game { change }
import ./teams { OneOfThree, all_three, fighter_name, three_fighters }

pub type EarlyVersion = Int where 1 <= it <= 2

pub type FormStep =
  | post(OneOfThree)
  | name(Corner, OneOfThree)
  | choose_version(Corner, EarlyVersion)

// Each of `three_fighters` is at v2, so that there's a version to choose.
pub fn three_at_v2() -> (TestClient, TestClient) {
  (dee, tom) = three_fighters()
  for fighter in all_three { change(dee, fighter) }
  (dee, tom)
}

pub fn take_form_steps(tab: BrowserTab, dee: TestClient, steps: [FormStep]) {
  for step in steps {
    match step {
      :post(fighter) => {
        change(dee, fighter)
        wait(5s)
      }
      :name(corner, fighter) => name_fighter(tab, corner, fighter_name(fighter))
      :choose_version(corner, version) => if fighter_in(tab, corner) is not none {
        choose_version(tab, corner, version)
      }
    }
  }
}

// Names both fighters, saves the form, and returns what the report is on.
pub fn saved_versions(
  tab: BrowserTab,
  tester: TestClient,
  first: OneOfThree,
  second: OneOfThree,
) -> Matchup {
  name_both(tab, fighter_name(first), fighter_name(second))
  save(tab)
  tab.close()
  copy tester.send(Server.pairings.record(first, second)).reports[0].played
}
