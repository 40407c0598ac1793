// A version that the tester chose stays until they choose another, or its fighter leaves the form.
import test_tabs { BrowserTab, css }
import server/scenarios { TestClient, wait }
import ../share/pairing { Side }
import ./board { three_fighters }
import ./check_in_form { Name }
import ./fighters
import ./main { play }
import ./pairings
import ./playtests
import ./reports { matchup_of }
import ./testing/form {
  Corner, asked, choose_version, enter, entered, fighter_in, name_fighter, reload_or_go_back, save,
  version_in, versions,
}
import ./testing/game { change, join_sheet_one, start_playtest, take_bout, title_and_status }
import ./testing/screens { go_to }
import ./testing/teams { after_a_patch, aiko, bruno, mara }

test "a chosen version stays while the other list passes a bout that has the same one"
    with scenarios, test_tabs {
  set_time_limit(2m)
  play(() => {
    (dee, tom) = after_a_patch()
    if each(false, true) {
      join_sheet_one(tom, start_playtest(dee))
    } else {
      take_bout(tom, aiko, mara)
    }

    early = if each(false, true) { some(tom.open_tab("/")) } else { none }
    is_asked = early is not none
    change(dee, mara)
    wait(5s)
    tab = early else tom.open_tab("/")
    tab.click("Check in")
    name_fighter(tab, :first, "Mara")
    expect asked(tab).has("Mara") == is_asked
    choose_version(tab, :first, 2)
    for opponent in ["Aiko", "Bruno"] { name_fighter(tab, :second, opponent) }
    expect asked(tab) == [] and versions(tab) == (2, 3)
    save(tab)
    expect title_and_status(tom, bruno, mara) == ("Bruno v3 vs Mara v2", :outdated)
    expect tom.send(Server.fighters.one(mara)).is_unplayed
  })
}

test "a chosen version stays after a reload or Back, though the bout has another"
    with scenarios, test_tabs {
  set_time_limit(2m)
  play(() => {
    (dee, tom) = after_a_patch()
    change(dee, mara)
    is_on_sheet = each(false, true)
    if is_on_sheet { join_sheet_one(tom, start_playtest(dee)) } else { take_bout(tom, aiko, mara) }
    tab = tom.open_tab("/")
    tab.click("Check in")
    name_fighter(tab, :first, "Mara")
    choose_version(tab, :first, 2)
    reload_or_go_back(tab, "Playtest")
    name_fighter(tab, :second, "Aiko")
    save(tab)
    expect title_and_status(tom, aiko, mara) == ("Aiko v1 vs Mara v2", :outdated)
    expect tom.send(Server.playtests.progress())
      == (if is_on_sheet { some("0 of 6 played") } else { none })
  })
}

test "a version follows the bout until it's chosen, and again once its fighter has left"
    with scenarios, test_tabs {
  play(() => {
    (dee, tom) = after_a_patch()
    take_bout(tom, aiko, mara)
    change(dee, mara)
    tab = tom.open_tab("/")
    tab.click("Check in")
    name_fighter(tab, :first, "Mara")
    expect version_in(tab, :first) == 3
    name_fighter(tab, :second, "Aiko")
    expect versions(tab) == (2, 1)
    name_fighter(tab, :second, "Bruno")
    expect versions(tab) == (3, 3)

    expect tab.texts(css(".corner:first-child select[aria-label] option"))
      == ["v3 (latest)", "v2", "v1"]
    for version in [2, 3] { choose_version(tab, :first, version) }
    name_fighter(tab, :second, "Aiko")
    expect versions(tab) == (3, 1)
      and tab.has_text(css(".alert.warning"), "You took this bout as Aiko v1 vs Mara v2.")

    tab.click("Use those versions")
    name_fighter(tab, :second, "Bruno")
    expect versions(tab) == (2, 3)

    if each(false, true) { tab.reload() }
    for name in ["Ilya", "Mara"] { name_fighter(tab, :first, name) }
    expect versions(tab) == (3, 3)
  })
}

test "a form that's returned to keeps its versions, though the tab now remembers later ones"
    with scenarios, test_tabs {
  play(() => {
    (dee, tom) = after_a_patch()
    tab = tom.open_tab("/check-in")
    name_fighter(tab, :first, "Mara")
    change(dee, mara)
    tab.click("Activity")
    tab.reload()
    tab.back()
    name_fighter(tab, :second, "Aiko")
    expect versions(tab) == (2, 1)
  })
}

// ## Any steps at all

type PastVersion = Int where 1 <= it <= 3

type Step =
  | name(Corner, Name)
  | choose(Corner, PastVersion)
  | use_taken_versions
  | post(Name)
  | reload
  | leave_and_go_back

// What holds when the form opens. The tab remembers everyone at v3. The taken bouts are at v1, as
// is Mara in the link, and the sheet has every pairing at v2.
data Opening { taken: [(Name, Name); 2], is_on_sheet: Bool, asked: Name?, is_from_a_link: Bool }

fn load_form(dee: TestClient, tom: TestClient, opening: Opening) -> BrowserTab {
  for (a, b) in opening.taken { take_bout(tom, a.id, b.id) }
  for name in Name.all { change(dee, name.id) }
  if opening.is_on_sheet { join_sheet_one(tom, start_playtest(dee, 1, 6)) }

  for name in Name.all { change(dee, name.id) }
  tab = tom.open_tab("/")
  if opening.asked is some(name) { change(dee, name.id) }
  tab.visit(if opening.is_from_a_link { "/check-in?a=1&av=1&b=2&bv=3" } else { "/check-in" })
  tab
}

// The form as NOTES.md describes it, for which a reload, Back and a post are nothing.
data PaperForm { opening: Opening, corners: Map<Corner, Name>, chosen: Map<Name, Int> = Map() }

fn PaperForm.name(edit self, corner: Corner, name: Name) {
  @corners[corner] = name
  named = @corners.values()
  @chosen.retain((fighter, _) => named.has(fighter))
}

fn PaperForm.is_taken(self) -> Bool {
  named = @corners.values()
  @opening.taken.any(((a, b)) => named == [a, b] or named == [b, a])
}

fn PaperForm.version(self, name: Name) -> Int? {
  if @chosen.get(name) is some(version) { return version }
  if @is_taken() { return 1 }
  if @opening.asked == name { return none }
  if @opening.is_on_sheet and @corners.size == 2 { return 2 }
  if @opening.is_from_a_link and name is :mara { 1 } else { 3 }
}

fn take_step(tab: BrowserTab, dee: TestClient, edit paper: PaperForm, step: Step) {
  match step {
    :name(corner, name) => {
      name_fighter(tab, corner, name.label)
      paper.name(corner, name)
    }
    :choose(corner, version) => {
      name = paper.corners.get(corner) else return

      // A browser says nothing of a list that's left as it was, so this goes by way of another.
      if paper.version(name) == version { choose_version(tab, corner, version % 3 + 1) }

      choose_version(tab, corner, version)
      paper.chosen[name] = version
    }
    :use_taken_versions => if tab.is_visible("Use those versions") {
      tab.click("Use those versions")
      for name in paper.corners.values() { paper.chosen[name] = 1 }
    }
    :post(name) => change(dee, name.id)
    :reload => tab.reload()
    :leave_and_go_back => {
      go_to(tab, "Activity")
      tab.back()
    }
  }

  wait(5s)
}

test "a fighter is at the version last chosen since they came on the form, or else the usual one" (
  opening: Opening,
  steps: [Step; 24],
) with scenarios, test_tabs {
  set_time_limit(5m)
  play(() => {
    (dee, tom) = three_fighters()
    tab = load_form(dee, tom, opening)
    var paper = PaperForm { opening, corners: Map() }
    if opening.is_from_a_link {
      paper.name(:first, :mara)
      paper.name(:second, :bruno)
    }

    enter(tab, "Broken", "leg lock")
    for step in steps {
      take_step(tab, dee, edit paper, step)
      expect entered(tab) == ("Broken", "leg lock")
      for corner, name in paper.corners {
        expect fighter_in(tab, corner) == name.id
        expect version_in(tab, corner) == paper.version(name)
      }
    }

    // What's saved is what was shown.
    first = paper.corners.get(:first) else return
    second = paper.corners.get(:second) else return
    played = matchup_of(
      Side { fighter: first.id, version: paper.version(first) else return },
      Side { fighter: second.id, version: paper.version(second) else return },
    )

    tab.click("Save report")
    expect tom.send(Server.pairings.record(first.id, second.id)).reports.map(it => it.played)
      == [played]
  })
}
