// The server saves the versions that it's sent, so it's the form that has to send those that the
// tester was shown. These take random steps on the form while a designer posts.
import test_tabs { BrowserTab, css }
import server/scenarios { TestClient, wait }
import ../share/pairing { Matchup, Pairing, Side }
import ./bouts
import ./main { play }
import ./pairings
import ./reports { matchup_of }
import ./testing/form {
  Corner, choose_version, fighter_in, name_both, name_fighter, save, version_in,
}
import ./testing/game { change, join_sheet_one, latest, start_playtest, take_bout }
import ./testing/screens { go_to }
import ./testing/teams { OneOfThree, aiko, all_three, bruno, fighter_name, three_fighters }

type EarlyVersion = Int where 1 <= it <= 2
type Step = post(OneOfThree) | name(Corner, OneOfThree) | choose_version(Corner, EarlyVersion)

// Every fighter is at v2, so that there's a version to choose.
fn patched_team() -> (TestClient, TestClient) {
  (dee, tom) = three_fighters()
  for fighter in all_three { change(dee, fighter) }
  (dee, tom)
}

fn take_steps(tab: BrowserTab, dee: TestClient, steps: [Step]) {
  for step in steps {
    match step {
      :post(fighter) => {
        change(dee, fighter)
        wait(5s)
      }
      :name(corner, fighter) => name_fighter(tab, corner, fighter_name(fighter))
      :choose_version(corner, version) => if fighter_in(tab, corner) is not none {
        choose_version(tab, corner, version)
      }
    }
  }
}

// Names both fighters, saves the form, and returns what the report is on.
fn saved_versions(
  tab: BrowserTab,
  tester: TestClient,
  first: OneOfThree,
  second: OneOfThree,
) -> Matchup {
  name_both(tab, fighter_name(first), fighter_name(second))
  save(tab)
  tab.close()
  copy tester.send(Server.pairings.record(first, second)).reports[0].played
}

test "what's posted while the form is open makes no difference to the report" (
  steps: [Step; 10],
  first: OneOfThree,
  second: OneOfThree,
  is_from_a_link: Bool,
) with scenarios, test_tabs {
  set_time_limit(2m)
  play(() => {
    (dee, tom) = patched_team()
    address = if is_from_a_link { "/check-in?a={aiko}&av=1&b={bruno}&bv=2" } else { "/check-in" }
    undisturbed = tom.open_tab(address)
    take_steps(undisturbed, dee, steps.filter(step => step is not :post(_)))
    expected = saved_versions(undisturbed, tom, first, second)

    disturbed = tom.open_tab(address)
    take_steps(disturbed, dee, steps)
    expect saved_versions(disturbed, tom, first, second) == expected
  })
}

test "a bout is reported as it was taken, unless the tester chooses a version" (
  posted_before: [OneOfThree; 2],
  steps: [Step; 10],
  first: OneOfThree,
  second: OneOfThree,
) with scenarios, test_tabs {
  set_time_limit(2m)
  play(() => {
    (dee, tom) = patched_team()
    taken = matchup_of(latest(tom, first), latest(tom, second))
    take_bout(tom, first, second)
    for fighter in posted_before { change(dee, fighter) }

    tab = tom.open_tab("/check-in")
    take_steps(tab, dee, steps.filter(step => step is not :choose_version(_, _)))
    expect saved_versions(tab, tom, first, second) == taken
  })
}

// ## From when the page is loaded

table Screen | address: Str | link: Str {
  board      | "/"          | "Board"
  session    | "/session"   | "Session"
  roster     | "/fighters"  | "Fighters"
  activity   | "/activity"  | "Activity"
  own_page   | "/account"   | "Board"
}

type Errand = post(OneOfThree) | go_to(Screen) | take_bout(OneOfThree, OneOfThree)
type WayIn = blank_form | session_card | pairing_screen(OneOfThree, OneOfThree)
type FormStep = act(Step) | choose_latest(Corner) | reload | leave_and_go_back

data Visit {
  errands: [Errand; 4],
  way_in: WayIn,
  steps: [FormStep; 6],
  first: OneOfThree,
  second: OneOfThree,
}

fn run_errand(tab: BrowserTab, dee: TestClient, tom: TestClient, errand: Errand) {
  match errand {
    :post(fighter) => change(dee, fighter)
    :go_to(screen) => go_to(tab, screen.link)
    :take_bout(a, b) => take_bout(tom, a, b)
  }

  wait(5s)
}

fn go_to_form(tab: BrowserTab, way_in: WayIn) {
  go_to(tab, "Board")
  match way_in {
    :blank_form => tab.click("Check in")
    :session_card => {
      tab.click("Open the session list")
      buttons = css(".bouts li:first-child a.button")
      if tab.count(buttons) == 0 { return go_to_form(tab, :blank_form) }
      tab.click(buttons)
    }
    :pairing_screen(a, b) => {
      tab.click(css("#square-{a - 1}-{b - 1}"))
      tab.click(css("main a[href^='/check-in']"))
    }
  }
}

// Returns the version that this step chose, if it did.
fn take_form_step(tab: BrowserTab, dee: TestClient, step: FormStep) -> Side? {
  match step {
    :act(:choose_version(corner, version)) => return choose(tab, corner, _ => version)
    :choose_latest(corner) => return choose(tab, corner, id => latest(dee, id).version)
    :act(other) => take_steps(tab, dee, [other])
    :reload => tab.reload()
    :leave_and_go_back => {
      go_to(tab, "Activity")
      tab.back()
      wait(5s)
    }
  }

  none
}

fn choose(tab: BrowserTab, corner: Corner, version_of: fn(Int) -> Int) -> Side? {
  fighter = try fighter_in(tab, corner)
  side = Side { fighter, version: version_of(fighter) }
  choose_version(tab, corner, side.version)
  side
}

// Tom plays the versions that he knows of, which are those from when he loaded the page, or that he
// has reported on since. Unless he says otherwise, his report has to be for those.
test "nothing that's posted after the page was loaded gets a report that the tester didn't give it" (
  loaded: Screen,
  visits: [Visit; 2],
) with scenarios, test_tabs {
  set_time_limit(5m)
  play(() => {
    (dee, tom) = patched_team()
    tab = tom.open_tab(loaded.address)
    var known = Map.of(all_three, fighter => (fighter, 2))
    for visit in visits {
      for errand in visit.errands { run_errand(tab, dee, tom, errand) }
      go_to_form(tab, visit.way_in)
      var allowed = visit.steps.filter_map(step => take_form_step(tab, dee, step))
      name_both(tab, fighter_name(visit.first), fighter_name(visit.second))
      for corner in Corner.all {
        if version_in(tab, corner) is none { _ = choose(tab, corner, id => known[id]) }
      }

      pairing = Pairing.between(visit.first, visit.second)
      for bout in tom.send(Server.bouts.mine()) {
        if bout.matchup.pairing() == pairing { allowed += [bout.matchup.low, bout.matchup.high] }
      }

      earlier = tom.send(Server.pairings.record(pairing.low, pairing.high)).reports.size
      save(tab)
      reports = tom.send(Server.pairings.record(pairing.low, pairing.high)).reports
      expect reports.size == earlier + 1
      played = [reports[0].played.low, reports[0].played.high]
      for side in played {
        expect side.version == known[side.fighter] or allowed.has(side)
      }

      for side in played { known[side.fighter] = max(known[side.fighter], side.version) }
    }
  })
}

// ## On a playtest's sheet

// The sheet has every pairing, at v2. The form is opened either before v2 was posted, or last.
test "a report is at the sheet's versions if the tab knew of them, and never at any that it didn't" (
  is_opened_early: Bool,
  posted_after_start: [OneOfThree; 2],
  steps: [Step; 8],
  first: OneOfThree,
  second: OneOfThree,
) with scenarios, test_tabs {
  set_time_limit(2m)
  play(() => {
    (dee, tom) = three_fighters()
    early = if is_opened_early { some(tom.open_tab("/check-in")) } else { none }
    for fighter in all_three { change(dee, fighter) }
    join_sheet_one(tom, start_playtest(dee, 1, 6))
    for fighter in posted_after_start { change(dee, fighter) }
    wait(5s)

    tab = early else tom.open_tab("/check-in")
    take_steps(tab, dee, steps.filter(step => step is not :choose_version(_, _)))
    played = saved_versions(tab, tom, first, second)
    expected = if is_opened_early { 1 } else { 2 }
    expect (played.low.version, played.high.version) == (expected, expected)
  })
}
