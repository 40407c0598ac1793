// A version that the tester chose stays until they choose another, or its fighter leaves the form.
import test_tabs { BrowserTab, css }
import server/scenarios { TestClient, wait }
import ./bouts
import ./changes { change }
import ./fighters
import ./main { play }
import ./planning { aiko, bruno, mara, playtest_night, start_playtest }
import ./playtests
import ./reports { latest, matchup_of }
import ./version_question { asked, outcome, save, versions }

fn take_bout(tester: TestClient, a: Int, b: Int) {
  tester.send(Server.bouts.take_on(matchup_of(latest(tester, a), latest(tester, b))))
}

// Sheet 1 has Aiko against Mara.
fn join_sheet_one(dee: TestClient, tom: TestClient) {
  tom.send(Server.playtests.join(start_playtest(dee), 1))
}

// The page only treats a choice as a person's if the list was clicked first.
pub fn pick(tab: BrowserTab, list: Str, option: Str) {
  tab.click(list)
  tab.type(list, option)
}

test "a chosen version stays while the other list passes a bout that has the same one"
    with scenarios, test_tabs {
  set_time_limit(2m)
  play(() => {
    (dee, tom) = playtest_night()
    if each(false, true) { join_sheet_one(dee, tom) } else { take_bout(tom, aiko, mara) }
    early = if each(false, true) { some(tom.open_tab("/")) } else { none }
    is_asked = early is not none
    change(dee, mara)
    wait(5s)
    tab = early else tom.open_tab("/")
    tab.click("Check in")
    pick(tab, "First fighter", "Mara")
    expect asked(tab).has("Mara") == is_asked
    pick(tab, "First fighter's version", "v2")
    for opponent in ["Aiko", "Bruno"] { pick(tab, "Second fighter", opponent) }
    expect asked(tab) == [] and versions(tab) == ("2", "3")
    save(tab)
    expect outcome(tom, bruno, mara) == ("Bruno v3 vs Mara v2", :outdated)
    expect tom.send(Server.fighters.one(mara)).is_unplayed
  })
}

test "a chosen version stays after a reload or Back, though the bout has another"
    with scenarios, test_tabs {
  set_time_limit(2m)
  play(() => {
    (dee, tom) = playtest_night()
    change(dee, mara)
    is_on_sheet = each(false, true)
    if is_on_sheet { join_sheet_one(dee, tom) } else { take_bout(tom, aiko, mara) }
    tab = tom.open_tab("/")
    tab.click("Check in")
    pick(tab, "First fighter", "Mara")
    pick(tab, "First fighter's version", "v2")
    if each(false, true) {
      tab.reload()
    } else {
      tab.click("Playtest")
      tab.back()
    }

    pick(tab, "Second fighter", "Aiko")
    save(tab)
    expect outcome(tom, aiko, mara) == ("Aiko v1 vs Mara v2", :outdated)
    expect tom.send(Server.playtests.progress())
      == (if is_on_sheet { some("0 of 6 played") } else { none })
  })
}

test "a version follows the bout until it's chosen, and again once its fighter has left"
    with scenarios, test_tabs {
  play(() => {
    (dee, tom) = playtest_night()
    take_bout(tom, aiko, mara)
    change(dee, mara)
    tab = tom.open_tab("/")
    tab.click("Check in")
    pick(tab, "First fighter", "Mara")
    expect tab.value("First fighter's version") == "3"
    pick(tab, "Second fighter", "Aiko")
    expect versions(tab) == ("2", "1")
    pick(tab, "Second fighter", "Bruno")
    expect versions(tab) == ("3", "3")

    for version in ["v2", "v3 (latest)"] { pick(tab, "First fighter's version", version) }
    pick(tab, "Second fighter", "Aiko")
    expect versions(tab) == ("3", "1")
      and tab.has_text(css(".alert.warning"), "You took this bout as Aiko v1 vs Mara v2.")

    tab.click("Use those versions")
    pick(tab, "Second fighter", "Bruno")
    expect versions(tab) == ("2", "3")

    if each(false, true) { tab.reload() }
    for name in ["Ilya", "Mara"] { pick(tab, "First fighter", name) }
    expect versions(tab) == ("3", "3")
  })
}
