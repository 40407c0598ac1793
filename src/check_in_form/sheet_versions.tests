// The check-in form starts at the versions of a bout that's left on the tester's own sheet.
// Sheet 1 has Mara v2 against Aiko, Ilya and herself.
import test_tabs { css }
import server/scenarios { wait }
import ../main { play }
import ../playtests
import ../testing/accounts { tester }
import ../testing/form {
  asked, choose_version, name_both, name_fighter, save, version_in, versions,
}
import ../testing/form_steps { FormStep, saved_versions, take_form_steps }
import ../testing/game { change, join_sheet_one, report_on, start_playtest, title_and_status }
import ../testing/screens { session_list }
import ../testing/teams {
  OneOfThree, after_a_patch, aiko, all_three, bruno, ilya, mara, three_fighters,
}

test "a new tab starts at the sheet's versions, and an older one still asks"
    with scenarios, test_tabs {
  play(() => {
    (dee, tom) = after_a_patch()
    join_sheet_one(tom, start_playtest(dee))
    earlier = tom.open_tab("/playtest")
    change(dee, mara)
    tab = tom.open_tab("/check-in")
    name_both(tab, "Mara", "Aiko")
    expect asked(tab) == [] and versions(tab) == (2, 1)
    save(tab)
    expect title_and_status(tom, mara, aiko) == ("Aiko v1 vs Mara v2", :outdated)
    expect tab.is_visible("1 of 6 played")
    tab.click("Session")
    expect session_list(tab) == ["Bruno v3 vs Ilya v1", "Mara v3 vs Mara v3"]
    expect tab.texts(css(".bouts .on-sheet")) == ["Sheet 2"]

    earlier.click("Check in Ilya v1 vs Mara v2")
    expect asked(earlier) == ["Mara"] and versions(earlier) == (1, none)

    hers = tester("noor").open_tab("/check-in")
    name_both(hers, "Mara", "Ilya")
    expect versions(hers) == (3, 1)
  })
}

test "every way to the form starts at the sheet's versions" with scenarios, test_tabs {
  play(() => {
    (dee, tom) = after_a_patch()
    join_sheet_one(tom, start_playtest(dee))
    change(dee, mara)
    tab = tom.open_tab("/session")
    tab.click("Check in Aiko v1 vs Mara v3")
    expect versions(tab) == (1, 2)
    tab.visit("/pairings/{mara}/{mara}")
    tab.click("Check in")
    expect versions(tab) == (2, 2)
    tab.visit("/check-in?a={mara}&av=1&b={ilya}&bv=1")
    expect versions(tab) == (2, 1)

    // It only starts there.
    choose_version(tab, :first, 3)
    tab.reload()
    name_fighter(tab, :second, "Aiko")
    save(tab)
    expect title_and_status(tom, mara, aiko) == ("Aiko v1 vs Mara v3", :fresh)
  })
}

test "only a bout that's left, on the tester's own sheet of an open playtest, gives its versions"
    with scenarios, test_tabs {
  play(() => {
    (dee, tom) = after_a_patch()
    join_sheet_one(tom, start_playtest(dee))
    for fighter in [mara, bruno] { change(dee, fighter) }
    _ = report_on(dee, (mara, each(2, 3)), (aiko, 1))
    tab = tom.open_tab("/check-in")
    for (first, second, version) in [
      ("Mara", "Ilya", 2), ("Mara", "Aiko", 3), ("Mara", "Mara", 2), ("Mara", "Bruno", 3),
      ("Bruno", "Ilya", 4),
    ] {
      name_both(tab, first, second)
      expect version_in(tab, :first) == version
    }

    dee.send(Server.playtests.end(1))
    wait(5s)
    name_both(tab, "Mara", "Ilya")
    expect versions(tab) == (3, 1)
  })
}

test "a sheet doesn't put a report on a change that was posted while the form was open"
    with scenarios, test_tabs {
  play(() => {
    (dee, tom) = after_a_patch()
    tab = tom.open_tab("/check-in")
    change(dee, mara)
    join_sheet_one(tom, start_playtest(dee))
    wait(5s)
    name_both(tab, "Mara", "Aiko")
    expect versions(tab) == (2, 1) and tab.has_text(css(".corner .warning"), "Mara is now at v3.")
  })
}

// ## Any steps at all

// The sheet has every pairing, at v2. The form is opened either before v2 was posted, or last.
test "a report is at the sheet's versions if the tab knew of them, and never at any that it didn't" (
  is_opened_early: Bool,
  posted_after_start: [OneOfThree; 2],
  steps: [FormStep; 8],
  first: OneOfThree,
  second: OneOfThree,
) with scenarios, test_tabs {
  set_time_limit(2m)
  play(() => {
    (dee, tom) = three_fighters()
    early = if is_opened_early { some(tom.open_tab("/check-in")) } else { none }
    for fighter in all_three { change(dee, fighter) }
    join_sheet_one(tom, start_playtest(dee, 1, 6))
    for fighter in posted_after_start { change(dee, fighter) }
    wait(5s)

    tab = early else tom.open_tab("/check-in")
    take_form_steps(tab, dee, steps.filter(step => step is not :choose_version(_, _)))
    played = saved_versions(tab, tom, first, second)
    expected = if is_opened_early { 1 } else { 2 }
    expect (played.low.version, played.high.version) == (expected, expected)
  })
}
