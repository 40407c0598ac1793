// Until the tester chooses a version, a bout that they've taken is at the versions that it had
// then.
import test_tabs { css }
import server/scenarios { kill, start, wait }
import ../main { play }
import ../pairings
import ../reports { matchup_of }
import ../testing/form {
  asked, choose_version, filled_in, name_fighter, open_blank_form, save, versions,
}
import ../testing/form_steps { FormStep, saved_versions, take_form_steps, three_at_v2 }
import ../testing/game {
  change, join_sheet_one, latest, start_playtest, take_bout, title_and_status,
}
import ../testing/screens { session_list }
import ../testing/teams { OneOfThree, after_a_patch, aiko, mara }

test "a bout keeps the versions that it was taken at, through a change and a restart"
    with scenarios, test_tabs {
  play(() => {
    (dee, tom) = after_a_patch()
    tom.open_tab("/session").click("Take Aiko v1 vs Mara v2")
    change(dee, mara)
    kill()
    start([])

    phone = tom.open_tab("/session", browser: "phone")
    expect session_list(phone)[0] == "Aiko v1 vs Mara v3"
    expect phone.has_text(css(".own-bouts"), "a fighter has been changed since")
    expect not phone.is_visible("Check in Aiko v1 vs Mara v3")
    phone.click("Check in Aiko v1 vs Mara v2")
    save(phone)

    expect tom.send(Server.pairings.record(aiko, mara)).reports[0].title == "Aiko v1 vs Mara v2"
    expect phone.count(css(".own-bouts")) == 0

    // Mara v3 is still unplayed, and it's now her mirror match that has waited longest.
    expect session_list(phone) == ["Bruno v3 vs Ilya v1", "Mara v3 vs Mara v3"]
  })
}

test "a bout keeps its versions when it's checked in on a blank form" with scenarios, test_tabs {
  play(() => {
    (dee, tom) = after_a_patch()
    tom.open_tab("/session").click("Take Aiko v1 vs Mara v2")
    change(dee, mara)
    filled_in(tom, "Mara", "Aiko", "Sound").click("Save report")
    expect tom.send(Server.pairings.record(aiko, mara)).reports[0].title == "Aiko v1 vs Mara v2"
  })
}

test "a tester who chooses other versions is reminded of those that they took"
    with scenarios, test_tabs {
  play(() => {
    (dee, tom) = after_a_patch()
    tom.open_tab("/session").click("Take Aiko v1 vs Mara v2")
    change(dee, mara)
    tab = filled_in(tom, "Mara", "Aiko", "Sound")
    choose_version(tab, :first, 3)
    expect tab.is_visible("You took this bout as Aiko v1 vs Mara v2.")
    tab.click("Use those versions")
    tab.click("Save report")
    expect tom.send(Server.pairings.record(aiko, mara)).reports[0].title == "Aiko v1 vs Mara v2"
  })
}

test "a taken bout isn't asked about, though another opponent is" with scenarios, test_tabs {
  set_time_limit(2m)
  play(() => {
    (dee, tom) = after_a_patch()
    tab = tom.open_tab("/session")
    version = each(2, 3)
    title = "Aiko v1 vs Mara v{version}"
    if version == 2 { tab.click("Take {title}") }
    change(dee, mara)
    wait(5s)
    if version == 3 { tab.click("Take {title}") }
    if each(false, true) {
      tab.click("Check in {title}")
    } else {
      open_blank_form(tab, "Aiko", "Mara")
    }

    expect asked(tab) == [] and versions(tab) == (1, version)

    tab.reload()
    name_fighter(tab, :first, "Bruno")
    expect asked(tab) == ["Mara"]
    name_fighter(tab, :first, "Aiko")
    save(tab)
    expect title_and_status(tom, mara, aiko).0 == title
  })
}

test "a taken bout comes before the sheet" with scenarios, test_tabs {
  play(() => {
    (dee, tom) = after_a_patch()
    join_sheet_one(tom, start_playtest(dee))
    change(dee, mara)
    take_bout(tom, aiko, mara)
    tab = tom.open_tab("/playtest")
    expect tab.is_visible("You took this bout as Aiko v1 vs Mara v3.")
    tab.click("Check in Aiko v1 vs Mara v2")
    expect versions(tab) == (1, 3)
  })
}

// ## Any steps at all

test "a bout is reported as it was taken, unless the tester chooses a version" (
  posted_before: [OneOfThree; 2],
  steps: [FormStep; 10],
  first: OneOfThree,
  second: OneOfThree,
) with scenarios, test_tabs {
  set_time_limit(2m)
  play(() => {
    (dee, tom) = three_at_v2()
    taken = matchup_of(latest(tom, first), latest(tom, second))
    take_bout(tom, first, second)
    for fighter in posted_before { change(dee, fighter) }

    tab = tom.open_tab("/check-in")
    take_form_steps(tab, dee, steps.filter(step => step is not :choose_version(_, _)))
    expect saved_versions(tab, tom, first, second) == taken
  })
}
