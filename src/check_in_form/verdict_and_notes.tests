// Each check-in form in a tab's history has its own verdict and notes, however it's returned to.
import test_tabs { BrowserTab, css }
import server/scenarios { TestClient, becomes_true, wait }
import ../../share/status { Verdict }
import ../main { play }
import ../pairings
import ../testing/form {
  Corner, choose_version, enter, entered, name_both, name_fighter, named, reload_or_go_back, save,
  write_notes,
}
import ../testing/game { change }
import ../testing/screens { go_to }
import ../testing/teams {
  OneOfThree, after_a_patch, aiko, all_three, bruno, fighter_name, ilya, mara, three_fighters,
}

// A scene can only press Back a step at a time. But with the network down, a screen that was left
// over five minutes ago can't be drawn, so the page goes straight to where the last press leads.
fn jump(tab: BrowserTab, steps: Int) {
  wait(6m)
  tab.set_network(:offline, optional: true)
  for _ in 0..steps.abs() {
    if steps < 0 { tab.back() } else { tab.forward() }
  }

  tab.set_network(:ok)
  wait(30s)
}

test "a form that was saved is blank when it's returned to from another" with scenarios, test_tabs {
  play(() => {
    tab = after_a_patch().1.open_tab("/session")
    tab.click("Check in Aiko v1 vs Mara v2")
    save(tab)
    tab.click("Check in Bruno v3 vs Ilya v1")
    enter(tab, "Broken", "leg lock")
    jump(tab, -2)
    expect named(tab) == (aiko, mara) and entered(tab) == ("", "")
  })
}

test "two unsaved forms each keep their own, even through a change of fighter"
    with scenarios, test_tabs {
  play(() => {
    (_, tom) = after_a_patch()
    tab = tom.open_tab("/session")
    tab.click("Check in Aiko v1 vs Mara v2")
    enter(tab, "Broken", "knee loops")
    tab.click("Session")
    tab.click("Check in Bruno v3 vs Ilya v1")
    enter(tab, "Sound", "all fine")
    jump(tab, -2)
    expect named(tab) == (aiko, mara) and entered(tab) == ("Broken", "knee loops")
    jump(tab, 2)
    expect named(tab) == (bruno, ilya) and entered(tab) == ("Sound", "all fine")

    name_fighter(tab, :second, "Aiko")
    tab.click("Save report")
    reports = tom.send(Server.pairings.record(aiko, bruno)).reports
    expect reports.size == 2 and tom.send(Server.pairings.record(aiko, mara)).reports.size == 1
    expect (reports[0].title, reports[0].verdict, reports[0].note)
      == ("Aiko v1 vs Bruno v3", :sound, "all fine")
  })
}

test "Check in opens a new form, though the last one was left unsaved" with scenarios, test_tabs {
  play(() => {
    (screen, button) = each(("Board", "Check in"), ("Session", "Check in Aiko v1 vs Mara v2"))
    tab = after_a_patch().1.open_tab("/activity")
    for _ in 0..2 {
      tab.click(screen)
      tab.click(button)
      expect entered(tab) == ("", "") and not tab.screen().contains("leg lock")
      enter(tab, "Broken", "leg lock")
    }
  })
}

test "a tester who changed their verdict still has it, with their notes, after Back or a reload"
    with scenarios, test_tabs {
  play(() => {
    tab = after_a_patch().1.open_tab("/check-in")
    tab.click("Sound")
    enter(tab, "Broken", "leg lock")
    name_fighter(tab, :first, "Mara")
    reload_or_go_back(tab, "Session")
    expect entered(tab) == ("Broken", "leg lock")
  })
}

test "a bookmark of the blank form doesn't bring back what was entered on a pairing"
    with scenarios, test_tabs {
  play(() => {
    tab = after_a_patch().1.open_tab("/check-in")
    bookmark = tab.address()
    enter(tab, "Broken", "leg lock")
    name_both(tab, "Bruno", "Ilya")
    tab.visit(bookmark)
    expect named(tab) == (none, none) and entered(tab) == ("", "")
  })
}

test "a save that's answered after the tester has gone back leaves the earlier form alone"
    with scenarios, test_tabs {
  play(() => {
    tab = after_a_patch().1.open_tab("/session")
    tab.click("Check in Aiko v1 vs Mara v2")
    tab.click("Sound")
    enter(tab, "Broken", "knee loops")
    tab.click("Session")
    tab.click("Check in Bruno v3 vs Ilya v1")
    enter(tab, "Sound", "all fine")
    tab.set_network(each(:offline, :late_request(1500ms), :late_reply(1500ms)))
    tab.click("Save report")
    for _ in 0..2 { tab.back() }
    tab.set_network(:ok)
    expect becomes_true(10s, () => tab.is_visible("Checked in. That pairing is fresh."))
    wait(5s)
    expect named(tab) == (aiko, mara) and entered(tab) == ("Broken", "knee loops")
    jump(tab, 2)
    expect named(tab) == (bruno, ilya) and entered(tab) == ("", "")
    jump(tab, -2)
    expect named(tab) == (aiko, mara) and entered(tab) == ("Broken", "knee loops")
  })
}

// ## Any steps at all

type Distance = Int where 1 <= it <= 3

// Each form is opened from the session list or the board, so the forms are two steps apart.
type Step =
  | open_another(is_blank: Bool)
  | give_verdict(Verdict)
  | write_note
  | name(Corner, OneOfThree)
  | save
  | go(is_back: Bool, forms: Distance, is_at_once: Bool)
  | reload
  | post(OneOfThree)

data PaperForm { named: (Int?, Int?), verdict: Text = "", note: Text = "" }

// A tab, beside the forms that its history should have.
data Desk { tab: BrowserTab, dee: TestClient, forms: List<PaperForm> = [], at: Int = -1 }

// The tab is on the screen that follows the present form.
fn Desk.press_check_in(edit self, is_blank: Bool) {
  @tab.click(if is_blank { "Check in" } else { css(".bouts li:first-child a.button") })
  @forms.truncate(@at + 1)
  @forms.push(PaperForm { named: named(@tab) })
  @at += 1
}

fn Desk.send_report(edit self) {
  form = copy @forms[@at]
  (some(first), some(second)) = form.named else return
  if form.verdict == "" { return }
  for corner in Corner.all { choose_version(@tab, corner, 1) }
  @tab.click("Save report")
  wait(10s)
  report = copy @dee.send(Server.pairings.record(first, second)).reports[0]
  expect (report.verdict.name, report.note) == (form.verdict.lower_ascii(), form.note)

  @forms[@at] = PaperForm { named: form.named }
  @press_check_in(is_blank: @tab.address() == "/")
}

fn Desk.return_to(edit self, position: Int, is_at_once: Bool) {
  steps = 2 * (position - @at)
  @at = position
  if is_at_once { return jump(@tab, steps) }
  for _ in 0..steps.abs() {
    if steps < 0 { @tab.back() } else { @tab.forward() }
    wait(5s)
  }
}

fn Desk.take_step(edit self, step: Step, number: Int) {
  match step {
    :open_another(is_blank) => {
      go_to(@tab, if is_blank { "Board" } else { "Session" })
      @press_check_in(is_blank)
    }
    :give_verdict(verdict) => {
      @forms[@at].verdict = if verdict is :sound { "Sound" } else { "Broken" }
      @tab.click(@forms[@at].verdict)
    }
    :write_note => {
      @forms[@at].note = "note {number}"
      write_notes(@tab, @forms[@at].note)
    }
    :name(corner, fighter) => {
      name_fighter(@tab, corner, fighter_name(fighter))
      edit named = @forms[@at].named
      if corner is :first { named.0 = fighter } else { named.1 = fighter }
    }
    :save => @send_report()
    :go(is_back, forms, is_at_once) => @return_to(
      if is_back { max(@at - forms, 0) } else { min(@at + forms, @forms.size - 1) },
      is_at_once,
    )
    :reload => @tab.reload()
    :post(fighter) => change(@dee, fighter)
  }

  wait(5s)
}

fn Desk.check(self) {
  form = @forms[@at]
  expect named(@tab) == form.named and entered(@tab) == (form.verdict, form.note)
  expect not @tab.screen().contains("You had typed")
}

test "a form shows and saves just what was entered on it, whatever the way there" (
  steps: [Step; 18],
) with scenarios, test_tabs {
  set_time_limit(5m)
  play(() => {
    (dee, tom) = three_fighters()

    // The reports are all on v1, so the session list always has a bout.
    for fighter in all_three { change(dee, fighter) }
    var desk = Desk { tab: tom.open_tab("/session"), dee }
    desk.press_check_in(is_blank: false)
    for number, step in steps {
      desk.take_step(step, number)
      desk.check()
    }

    for position in 0..desk.forms.size {
      desk.return_to(position, is_at_once: true)
      desk.check()
    }
  })
}
