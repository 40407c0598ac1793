// A change that's posted after the page was loaded never gets the report, unless the tester says
// so. The server saves the versions that it's sent, so it's the form that has to send the right
// ones.
import test_tabs { BrowserTab, css }
import server/scenarios { TestClient, becomes_true, wait }
import ../../share/pairing { Pairing, Side }
import ../bouts
import ../main { play }
import ../pairings
import ../testing/form {
  Corner, choose_version, fighter_in, filled_in, name_both, name_fighter, save, version_in,
}
import ../testing/form_steps { FormStep, saved_versions, take_form_steps, three_at_v2 }
import ../testing/game { change, latest, take_bout }
import ../testing/screens { go_to }
import ../testing/teams { OneOfThree, aiko, all_three, bruno, fighter_name, two_fighters }

test "a change that's posted while the form is open doesn't move the report, even after a reload"
    with scenarios, test_tabs {
  play(() => {
    (dee, tom) = two_fighters()
    tab = filled_in(tom, "Aiko", "Bruno", "Sound")
    change(dee, aiko)
    wait(5s)
    if each(false, true) {
      tab.reload()
      tab.click("Sound")
    }

    expect tab.has_text(css(".alert"), "Aiko is now at v2. Your report will be saved for v1")
    tab.click("Save report")
    expect tab.is_visible("Checked in. That pairing is outdated.")
  })
}

test "naming a fighter after a change doesn't move the report to the new version"
    with scenarios, test_tabs {
  play(() => {
    (dee, tom) = two_fighters()
    tab = tom.open_tab("/pairings/{aiko}/{bruno}")
    tab.click("Check in")
    change(dee, aiko)
    wait(5s)

    // Tom makes it a mirror match, swaps the corners, or passes over Bruno with the arrow keys.
    (first, second) = each(("Aiko", "Aiko"), ("Bruno", "Aiko"), ("Aiko", "Bruno"))
    name_fighter(tab, :second, second)
    for name in ["Bruno", first] { name_fighter(tab, :first, name) }
    tab.click("Sound")
    tab.click("Save report")
    expect tab.is_visible("Checked in. That pairing is outdated.")
  })
}

test "a change that overtakes a report on its way doesn't move it" with scenarios, test_tabs {
  play(() => {
    (dee, tom) = two_fighters()
    tab = filled_in(tom, "Aiko", "Bruno", "Sound")
    tab.set_network(:late_request(2s))
    tab.click("Save report")
    change(dee, bruno)
    expect becomes_true(5s, () => tab.is_visible("Checked in. That pairing is outdated."))
  })
}

// ## Any steps on an open form

test "what's posted while the form is open makes no difference to the report" (
  steps: [FormStep; 10],
  first: OneOfThree,
  second: OneOfThree,
  is_from_a_link: Bool,
) with scenarios, test_tabs {
  set_time_limit(2m)
  play(() => {
    (dee, tom) = three_at_v2()
    address = if is_from_a_link { "/check-in?a={aiko}&av=1&b={bruno}&bv=2" } else { "/check-in" }
    undisturbed = tom.open_tab(address)
    take_form_steps(undisturbed, dee, steps.filter(step => step is not :post(_)))
    expected = saved_versions(undisturbed, tom, first, second)

    disturbed = tom.open_tab(address)
    take_form_steps(disturbed, dee, steps)
    expect saved_versions(disturbed, tom, first, second) == expected
  })
}

// ## Any steps from when the page is loaded

table Screen | address: Str | link: Str {
  board      | "/"          | "Board"
  session    | "/session"   | "Session"
  roster     | "/fighters"  | "Fighters"
  activity   | "/activity"  | "Activity"
  own_page   | "/account"   | "Board"
}

type Errand = post(OneOfThree) | go_to(Screen) | take_bout(OneOfThree, OneOfThree)
type WayIn = blank_form | session_card | pairing_screen(OneOfThree, OneOfThree)
type VisitStep = act(FormStep) | choose_latest(Corner) | reload | leave_and_go_back

data Visit {
  errands: [Errand; 4],
  way_in: WayIn,
  steps: [VisitStep; 6],
  first: OneOfThree,
  second: OneOfThree,
}

fn run_errand(tab: BrowserTab, dee: TestClient, tom: TestClient, errand: Errand) {
  match errand {
    :post(fighter) => change(dee, fighter)
    :go_to(screen) => go_to(tab, screen.link)
    :take_bout(a, b) => take_bout(tom, a, b)
  }

  wait(5s)
}

fn go_to_form(tab: BrowserTab, way_in: WayIn) {
  go_to(tab, "Board")
  match way_in {
    :blank_form => tab.click("Check in")
    :session_card => {
      tab.click("Open the session list")
      buttons = css(".bouts li:first-child a.button")
      if tab.count(buttons) == 0 { return go_to_form(tab, :blank_form) }
      tab.click(buttons)
    }
    :pairing_screen(a, b) => {
      tab.click(css("#square-{a - 1}-{b - 1}"))
      tab.click(css("main a[href^='/check-in']"))
    }
  }
}

// Returns the version that this step chose, if it did.
fn take_visit_step(tab: BrowserTab, dee: TestClient, step: VisitStep) -> Side? {
  match step {
    :act(:choose_version(corner, version)) => return choose(tab, corner, _ => version)
    :choose_latest(corner) => return choose(tab, corner, id => latest(dee, id).version)
    :act(other) => take_form_steps(tab, dee, [other])
    :reload => tab.reload()
    :leave_and_go_back => {
      go_to(tab, "Activity")
      tab.back()
      wait(5s)
    }
  }

  none
}

fn choose(tab: BrowserTab, corner: Corner, version_of: fn(Int) -> Int) -> Side? {
  fighter = try fighter_in(tab, corner)
  side = Side { fighter, version: version_of(fighter) }
  choose_version(tab, corner, side.version)
  side
}

// Tom plays the versions that he knows of, which are those from when he loaded the page, or that he
// has reported on since. Unless he says otherwise, his report has to be for those.
test "nothing that's posted after the page was loaded gets a report that the tester didn't give it" (
  loaded: Screen,
  visits: [Visit; 2],
) with scenarios, test_tabs {
  set_time_limit(5m)
  play(() => {
    (dee, tom) = three_at_v2()
    tab = tom.open_tab(loaded.address)
    var known = Map.of(all_three, fighter => (fighter, 2))
    for visit in visits {
      for errand in visit.errands { run_errand(tab, dee, tom, errand) }
      go_to_form(tab, visit.way_in)
      var allowed = visit.steps.filter_map(step => take_visit_step(tab, dee, step))
      name_both(tab, fighter_name(visit.first), fighter_name(visit.second))
      for corner in Corner.all {
        if version_in(tab, corner) is none { _ = choose(tab, corner, id => known[id]) }
      }

      pairing = Pairing.between(visit.first, visit.second)
      for bout in tom.send(Server.bouts.mine()) {
        if bout.matchup.pairing() == pairing { allowed += [bout.matchup.low, bout.matchup.high] }
      }

      earlier = tom.send(Server.pairings.record(pairing.low, pairing.high)).reports.size
      save(tab)
      reports = tom.send(Server.pairings.record(pairing.low, pairing.high)).reports
      expect reports.size == earlier + 1
      played = [reports[0].played.low, reports[0].played.high]
      for side in played {
        expect side.version == known[side.fighter] or allowed.has(side)
      }

      for side in played { known[side.fighter] = max(known[side.fighter], side.version) }
    }
  })
}
