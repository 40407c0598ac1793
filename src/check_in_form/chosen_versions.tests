// A version that the tester chose stays until they choose another, or its fighter leaves the form.
import test_tabs { BrowserTab, css }
import server/scenarios { TestClient, wait }
import ../../share/pairing { Side }
import ../fighters
import ../main { play }
import ../pairings
import ../playtests
import ../reports { matchup_of }
import ../testing/form {
  Corner, asked, choose_version, enter, entered, fighter_in, filled_in, name_fighter,
  open_blank_form, reload_or_go_back, save, version_in, versions, write_notes,
}
import ../testing/game { change, join_sheet_one, start_playtest, take_bout, title_and_status }
import ../testing/screens { go_to }
import ../testing/teams {
  OneOfThree, after_a_patch, aiko, all_three, bruno, fighter_name, mara, three_fighters,
  two_fighters,
}

test "a chosen version stays while the other list passes a bout that has the same one"
    with scenarios, test_tabs {
  set_time_limit(2m)
  play(() => {
    (dee, tom) = after_a_patch()
    if each(false, true) {
      join_sheet_one(tom, start_playtest(dee))
    } else {
      take_bout(tom, aiko, mara)
    }

    early = if each(false, true) { some(tom.open_tab("/")) } else { none }
    is_asked = early is not none
    change(dee, mara)
    wait(5s)
    tab = early else tom.open_tab("/")
    tab.click("Check in")
    name_fighter(tab, :first, "Mara")
    expect asked(tab).has("Mara") == is_asked
    choose_version(tab, :first, 2)
    for opponent in ["Aiko", "Bruno"] { name_fighter(tab, :second, opponent) }
    expect asked(tab) == [] and versions(tab) == (2, 3)
    save(tab)
    expect title_and_status(tom, bruno, mara) == ("Bruno v3 vs Mara v2", :outdated)
    expect tom.send(Server.fighters.one(mara)).is_unplayed
  })
}

test "a chosen version stays after a reload or Back, though the bout has another"
    with scenarios, test_tabs {
  set_time_limit(2m)
  play(() => {
    (dee, tom) = after_a_patch()
    change(dee, mara)
    is_on_sheet = each(false, true)
    if is_on_sheet { join_sheet_one(tom, start_playtest(dee)) } else { take_bout(tom, aiko, mara) }
    tab = tom.open_tab("/")
    tab.click("Check in")
    name_fighter(tab, :first, "Mara")
    choose_version(tab, :first, 2)
    reload_or_go_back(tab, "Playtest")
    name_fighter(tab, :second, "Aiko")
    save(tab)
    expect title_and_status(tom, aiko, mara) == ("Aiko v1 vs Mara v2", :outdated)
    expect tom.send(Server.playtests.progress())
      == (if is_on_sheet { some("0 of 6 played") } else { none })
  })
}

test "a version follows the bout until it's chosen, and again once its fighter has left"
    with scenarios, test_tabs {
  play(() => {
    (dee, tom) = after_a_patch()
    take_bout(tom, aiko, mara)
    change(dee, mara)
    tab = tom.open_tab("/")
    tab.click("Check in")
    name_fighter(tab, :first, "Mara")
    expect version_in(tab, :first) == 3
    name_fighter(tab, :second, "Aiko")
    expect versions(tab) == (2, 1)
    name_fighter(tab, :second, "Bruno")
    expect versions(tab) == (3, 3)

    expect tab.texts(css(".corner:first-child select[aria-label] option"))
      == ["v3 (latest)", "v2", "v1"]
    for version in [2, 3] { choose_version(tab, :first, version) }
    name_fighter(tab, :second, "Aiko")
    expect versions(tab) == (3, 1)
      and tab.has_text(css(".alert.warning"), "You took this bout as Aiko v1 vs Mara v2.")

    tab.click("Use those versions")
    name_fighter(tab, :second, "Bruno")
    expect versions(tab) == (2, 3)

    if each(false, true) { tab.reload() }
    for name in ["Ilya", "Mara"] { name_fighter(tab, :first, name) }
    expect versions(tab) == (3, 3)
  })
}

test "a tester who did play the new version says so, once for both sides of a mirror match"
    with scenarios, test_tabs {
  play(() => {
    (dee, tom) = two_fighters()
    tab = filled_in(tom, "Aiko", "Aiko", "Sound")
    change(dee, aiko, "Faster jab")
    wait(5s)
    choose_version(tab, each(:first, :second), 2)
    expect tab.texts(css(".corner .note")) == ["Faster jab", "Faster jab"]
    tab.click("Save report")
    expect tab.is_visible("Checked in. That pairing is fresh.")
  })
}

test "a version that the tester chose lasts through a new opponent and a reload, with their notes"
    with scenarios, test_tabs {
  play(() => {
    (dee, tom) = two_fighters()
    if each(false, true) { take_bout(tom, aiko, bruno) }

    for _ in 0..2 { change(dee, aiko) }
    tab = filled_in(tom, "Aiko", "Aiko", "Broken")
    write_notes(tab, "Endless knee")
    choose_version(tab, :first, 2)
    name_fighter(tab, each(:first, :second), "Bruno")
    tab.reload()
    tab.click("Save report")
    saved = copy tom.send(Server.pairings.record(aiko, bruno)).reports[0]
    expect (saved.title, saved.note) == ("Aiko v2 vs Bruno v1", "Endless knee")
  })
}

test "an answer lasts through a reload or Back, and doesn't pass to the next fighter in that corner"
    with scenarios, test_tabs {
  play(() => {
    (dee, tom) = after_a_patch()
    tab = tom.open_tab("/")
    for fighter in [mara, bruno] { change(dee, fighter) }
    open_blank_form(tab, "Mara", "Aiko")
    choose_version(tab, :first, 3)
    reload_or_go_back(tab, "Activity")
    expect asked(tab) == [] and versions(tab) == (3, 1)
    name_fighter(tab, :first, "Bruno")
    expect asked(tab) == ["Bruno"] and versions(tab) == (none, 1)
  })
}

test "an answer for a mirror match stays with its fighter, in either corner"
    with scenarios, test_tabs {
  play(() => {
    (dee, tom) = after_a_patch()
    tab = tom.open_tab("/")
    change(dee, mara)
    open_blank_form(tab, "Mara", "Mara")
    expect asked(tab) == ["Mara"]
    choose_version(tab, :second, 1)
    expect versions(tab) == (1, 1)
    name_fighter(tab, :second, "Ilya")
    expect asked(tab) == [] and versions(tab) == (1, 1)

    name_fighter(tab, :second, "Mara")
    name_fighter(tab, :first, "Aiko")
    save(tab)
    expect title_and_status(tom, aiko, mara) == ("Aiko v1 vs Mara v1", :outdated)
  })
}

// ## Any steps at all

type PastVersion = Int where 1 <= it <= 3

type Step =
  | name(Corner, OneOfThree)
  | choose(Corner, PastVersion)
  | use_taken_versions
  | post(OneOfThree)
  | reload
  | leave_and_go_back

// What holds when the form opens. The tab remembers everyone at v3. The taken bouts are at v1, as
// is Aiko in the link, and the sheet has every pairing at v2.
data Opening {
  taken: [(OneOfThree, OneOfThree); 2],
  is_on_sheet: Bool,
  asked: OneOfThree?,
  is_from_a_link: Bool,
}

fn load_form(dee: TestClient, tom: TestClient, opening: Opening) -> BrowserTab {
  for (a, b) in opening.taken { take_bout(tom, a, b) }
  for fighter in all_three { change(dee, fighter) }
  if opening.is_on_sheet { join_sheet_one(tom, start_playtest(dee, 1, 6)) }

  for fighter in all_three { change(dee, fighter) }
  tab = tom.open_tab("/")
  if opening.asked is some(fighter) { change(dee, fighter) }
  tab.visit(
    if opening.is_from_a_link { "/check-in?a={aiko}&av=1&b={bruno}&bv=3" } else { "/check-in" }
  )
  tab
}

// The form as NOTES.md describes it, for which a reload, Back and a post are nothing.
data PaperForm {
  opening: Opening,
  corners: Map<Corner, OneOfThree>,
  chosen: Map<OneOfThree, Int> = Map(),
}

fn PaperForm.name(edit self, corner: Corner, fighter: OneOfThree) {
  @corners[corner] = fighter
  named = @corners.values()
  @chosen.retain((it, _) => named.has(it))
}

fn PaperForm.is_taken(self) -> Bool {
  named = @corners.values()
  @opening.taken.any(((a, b)) => named == [a, b] or named == [b, a])
}

fn PaperForm.version(self, fighter: OneOfThree) -> Int? {
  if @chosen.get(fighter) is some(version) { return version }
  if @is_taken() { return 1 }
  if @opening.asked == fighter { return none }
  if @opening.is_on_sheet and @corners.size == 2 { return 2 }
  if @opening.is_from_a_link and fighter == aiko { 1 } else { 3 }
}

fn take_step(tab: BrowserTab, dee: TestClient, edit paper: PaperForm, step: Step) {
  match step {
    :name(corner, fighter) => {
      name_fighter(tab, corner, fighter_name(fighter))
      paper.name(corner, fighter)
    }
    :choose(corner, version) => {
      fighter = paper.corners.get(corner) else return

      // A browser says nothing of a list that's left as it was, so this goes by way of another.
      if paper.version(fighter) == version { choose_version(tab, corner, version % 3 + 1) }

      choose_version(tab, corner, version)
      paper.chosen[fighter] = version
    }
    :use_taken_versions => if tab.is_visible("Use those versions") {
      tab.click("Use those versions")
      for fighter in paper.corners.values() { paper.chosen[fighter] = 1 }
    }
    :post(fighter) => change(dee, fighter)
    :reload => tab.reload()
    :leave_and_go_back => {
      go_to(tab, "Activity")
      tab.back()
    }
  }

  wait(5s)
}

test "a fighter is at the version last chosen since they came on the form, or else the usual one" (
  opening: Opening,
  steps: [Step; 24],
) with scenarios, test_tabs {
  set_time_limit(5m)
  play(() => {
    (dee, tom) = three_fighters()
    tab = load_form(dee, tom, opening)
    var paper = PaperForm { opening, corners: Map() }
    if opening.is_from_a_link {
      paper.name(:first, aiko)
      paper.name(:second, bruno)
    }

    enter(tab, "Broken", "leg lock")
    for step in steps {
      take_step(tab, dee, edit paper, step)
      expect entered(tab) == ("Broken", "leg lock")
      for corner, fighter in paper.corners {
        expect fighter_in(tab, corner) == fighter
        expect version_in(tab, corner) == paper.version(fighter)
      }
    }

    // What's saved is what was shown.
    first = paper.corners.get(:first) else return
    second = paper.corners.get(:second) else return
    played = matchup_of(
      Side { fighter: first, version: paper.version(first) else return },
      Side { fighter: second, version: paper.version(second) else return },
    )

    tab.click("Save report")
    expect tom.send(Server.pairings.record(first, second)).reports.map(it => it.played) == [played]
  })
}
