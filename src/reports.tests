import test_tabs { css }
import server/scenarios { becomes_true, wait }
import ./main { play }
import ./pairings
import ./testing/accounts { joined }
import ./testing/form { choose_version, filled_in, name_fighter, named, write_notes }
import ./testing/game { add_fighter, change, latest, take_bout }
import ./testing/teams { aiko, bruno, ilya, two_fighters }

test "a tester checks in, and is told how the pairing stands" with scenarios, test_tabs {
  play(() => {
    (_, tom) = two_fighters()
    tab = filled_in(tom, "Aiko", "Bruno", "Broken")
    tab.click("Save report")
    expect tab.is_visible("Checked in. That pairing is broken.")

    // It's the same pairing the other way round, and Sound doesn't clear it.
    again = filled_in(tom, "Bruno", "Aiko", "Sound")
    again.click("Save report")
    expect again.is_visible("Checked in. That pairing is broken.")
  })
}

test "a change that's posted while the form is open doesn't move the report, even after a reload"
    with scenarios, test_tabs {
  play(() => {
    (dee, tom) = two_fighters()
    tab = filled_in(tom, "Aiko", "Bruno", "Sound")
    change(dee, aiko)
    wait(5s)
    if each(false, true) {
      tab.reload()
      tab.click("Sound")
    }

    expect tab.has_text(css(".alert"), "Aiko is now at v2. Your report will be saved for v1")
    tab.click("Save report")
    expect tab.is_visible("Checked in. That pairing is outdated.")
  })
}

test "naming a fighter after a change doesn't move the report to the new version"
    with scenarios, test_tabs {
  play(() => {
    (dee, tom) = two_fighters()
    tab = tom.open_tab("/pairings/{aiko}/{bruno}")
    tab.click("Check in")
    change(dee, aiko)
    wait(5s)

    // Tom makes it a mirror match, swaps the corners, or passes over Bruno with the arrow keys.
    (first, second) = each(("Aiko", "Aiko"), ("Bruno", "Aiko"), ("Aiko", "Bruno"))
    name_fighter(tab, :second, second)
    for name in ["Bruno", first] { name_fighter(tab, :first, name) }
    tab.click("Sound")
    tab.click("Save report")
    expect tab.is_visible("Checked in. That pairing is outdated.")
  })
}

test "a change that overtakes a report on its way doesn't move it" with scenarios, test_tabs {
  play(() => {
    (dee, tom) = two_fighters()
    tab = filled_in(tom, "Aiko", "Bruno", "Sound")
    tab.set_network(:late_request(2s))
    tab.click("Save report")
    change(dee, bruno)
    expect becomes_true(5s, () => tab.is_visible("Checked in. That pairing is outdated."))
  })
}

test "a tester who did play the new version says so, once for both sides of a mirror match"
    with scenarios, test_tabs {
  play(() => {
    (dee, tom) = two_fighters()
    tab = filled_in(tom, "Aiko", "Aiko", "Sound")
    change(dee, aiko, "Faster jab")
    wait(5s)
    choose_version(tab, each(:first, :second), 2)
    expect tab.texts(css(".corner .note")) == ["Faster jab", "Faster jab"]
    tab.click("Save report")
    expect tab.is_visible("Checked in. That pairing is fresh.")
  })
}

test "a version that the tester chose lasts through a new opponent and a reload, with their notes"
    with scenarios, test_tabs {
  play(() => {
    (dee, tom) = two_fighters()
    if each(false, true) { take_bout(tom, aiko, bruno) }

    for _ in 0..2 { change(dee, aiko) }
    tab = filled_in(tom, "Aiko", "Aiko", "Broken")
    write_notes(tab, "Endless knee")
    choose_version(tab, :first, 2)
    name_fighter(tab, each(:first, :second), "Bruno")
    tab.reload()
    tab.click("Save report")
    saved = copy tom.send(Server.pairings.record(aiko, bruno)).reports[0]
    expect (saved.title, saved.note) == ("Aiko v2 vs Bruno v1", "Endless knee")
  })
}

test "a fighter who is added and changed while the form is open starts at v1 there"
    with scenarios, test_tabs {
  play(() => {
    (dee, tom) = two_fighters()
    tab = filled_in(tom, "Aiko", "Bruno", "Sound")
    abe = add_fighter(dee, "Abe")
    change(dee, abe)
    wait(5s)
    name_fighter(tab, :second, "Abe")
    expect named(tab) == (aiko, abe)
    expect tab.texts(css(".corner:last-child select:not([aria-label]) option"))
      == ["Abe", "Aiko", "Bruno"]
    expect tab.has_text(css(".alert"), "Abe is now at v2. Your report will be saved for v1")
  })
}

test "a report needs two fighters and a verdict" with scenarios, test_tabs {
  play(() => {
    tab = two_fighters().1.open_tab("/check-in")
    name_fighter(tab, :first, "Aiko")
    if each(false, true) { tab.click("Sound") } else { name_fighter(tab, :second, "Bruno") }
    tab.click("Save report")
    expect tab.count(css(".field-error")) == 1 and tab.address().starts_with("/check-in")
  })
}

test "a report on versions that were never in the game is refused, as is a stranger's"
    with scenarios {
  play(() => {
    (dee, tom) = two_fighters()
    change(dee, aiko)
    real = latest(tom, aiko)
    for (other, refusal) in [
      (Side { fighter: bruno, version: 2 }, "That fighter has no such version."),
      (Side { fighter: ilya, version: 1 }, "There's no such fighter."),
      (Side { fighter: aiko, version: 1 }, "A mirror match has the same version on both sides."),
    ] {
      expect tom.send(Server.reports.check_in(real, other, :sound, "")) fails e
        and e.message == refusal
    }

    expect joined("mal").send(Server.reports.check_in(real, real, :sound, "")) fails e
      and e.kind is :forbidden
  })
}

test "a tester is warned of a version that may be newer than their bout" with scenarios, test_tabs {
  play(() => {
    (dee, tom) = two_fighters()
    change(dee, aiko)
    wait(2h)
    change(dee, bruno)
    wait(10m)
    expect filled_in(tom, "Aiko", "Bruno", "Sound").texts(css(".corner:last-child .alert"))
      == ["v2 is less than an hour old. If you played before it was posted, choose v1."]
    expect filled_in(tom, "Aiko", "Aiko", "Sound").count(css(".alert")) == 0
  })
}
