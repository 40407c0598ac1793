// Each check-in form in a tab's history has its own verdict and notes, however it's returned to.
import test_tabs { BrowserTab, css }
import server/scenarios { wait }
import ./chosen_versions { pick }
import ./main { play }
import ./pairings
import ./planning { aiko, bruno, ilya, mara, playtest_night }
import ./version_question { save }

// A scene can only press Back a step at a time. But with the network down, a screen that was left
// over five minutes ago can't be drawn, so the page goes straight to where the last press leads.
fn jump(tab: BrowserTab, steps: Int) {
  wait(6m)
  tab.set_network(:offline, optional: true)
  for _ in 0..steps.abs() {
    if steps < 0 { tab.back() } else { tab.forward() }
  }

  tab.set_network(:ok)
  wait(30s)
}

fn enter(tab: BrowserTab, verdict: Str, note: Str) {
  tab.click(verdict)
  tab.type("Notes (optional)", note)
}

// The ids of the form's fighters.
fn named(tab: BrowserTab) -> (Int?, Int?) {
  (tab.value("First fighter").to_int(), tab.value("Second fighter").to_int())
}

// The form's verdict and notes, each of which is "" if there's none.
fn entered(tab: BrowserTab) -> (Text, Text) {
  verdict = ["Sound", "Broken"].first_where(label => tab.is_checked(label)) else ""
  (Text(verdict), tab.value("Notes (optional)"))
}

test "a form that was saved is blank when it's returned to from another" with scenarios, test_tabs {
  play(() => {
    tab = playtest_night().1.open_tab("/session")
    tab.click("Check in Aiko v1 vs Mara v2")
    save(tab)
    tab.click("Check in Bruno v3 vs Ilya v1")
    enter(tab, "Broken", "leg lock")
    jump(tab, -2)
    expect named(tab) == (aiko, mara) and entered(tab) == ("", "")
  })
}

test "two unsaved forms each keep their own, even through a change of fighter"
    with scenarios, test_tabs {
  play(() => {
    (_, tom) = playtest_night()
    tab = tom.open_tab("/session")
    tab.click("Check in Aiko v1 vs Mara v2")
    enter(tab, "Broken", "knee loops")
    tab.click("Session")
    tab.click("Check in Bruno v3 vs Ilya v1")
    enter(tab, "Sound", "all fine")
    jump(tab, -2)
    expect named(tab) == (aiko, mara) and entered(tab) == ("Broken", "knee loops")
    jump(tab, 2)
    expect named(tab) == (bruno, ilya) and entered(tab) == ("Sound", "all fine")

    pick(tab, "Second fighter", "Aiko")
    tab.click("Save report")
    reports = tom.send(Server.pairings.record(aiko, bruno)).reports
    expect reports.size == 2 and tom.send(Server.pairings.record(aiko, mara)).reports.size == 1
    expect (reports[0].title, reports[0].verdict, reports[0].note)
      == ("Aiko v1 vs Bruno v3", :sound, "all fine")
  })
}

test "Check in opens a new form, though the last one was left unsaved" with scenarios, test_tabs {
  play(() => {
    (screen, button) = each(("Board", "Check in"), ("Session", "Check in Aiko v1 vs Mara v2"))
    tab = playtest_night().1.open_tab("/activity")
    for _ in 0..2 {
      tab.click(screen)
      tab.click(button)
      expect entered(tab) == ("", "") and not tab.screen().contains("leg lock")
      enter(tab, "Broken", "leg lock")
    }
  })
}
