import test_tabs { css }
import server/scenarios { anonymous, wait }
import ./main { play }
import ./session
import ./testing/accounts { designer, joined, tester }
import ./testing/form { filled_in }
import ./testing/game { add_fighter, change, spar }
import ./testing/screens { drawn, session_list }
import ./testing/teams { after_a_patch, aiko, bruno, mara, two_fighters }

test "a designer adds fighters, and can't use a name twice" with scenarios, test_tabs {
  play(() => {
    tab = designer("dee").open_tab("/fighters")
    expect tab.is_visible("There are no fighters yet.")
    tab.click("Add a fighter")
    for name in ["Aiko", "Abe", " aiko"] {
      tab.type("Name", name)
      tab.click("Add")
    }

    expect tab.is_visible("There's already a fighter called Aiko.")
    tab.click("Done")
    expect tab.texts(css("tbody td:first-child")) == ["Abe", "Aiko"]
  })
}

test "a name is refused if it can't be seen, or reads as another fighter's" with scenarios {
  play(() => {
    dee = designer("dee")
    _ = add_fighter(dee, "Old Wen")
    expect add_fighter(dee, each("Old  Wen", "Old\u{a0}Wen", "Old Wen\u{200b}")) fails e
      and e.message == "There's already a fighter called Old Wen."
    expect add_fighter(dee, each("\u{200b}", "\u{3164}", "\u{0}")) fails e and e.kind is :invalid
  })
}

// What a browser draws as one space, or as nothing.
const spaces: [Str] = [" ", "  ", "\t", "\n", "\u{a0}", "\u{2009}", " \u{200b} "]
const unseen: [Str] = ["", "\u{ad}", "\u{200b}", "\u{200e}", "\u{2060}", "\u{fe0f}", "\u{feff}"]

type Pick = Int where 0 <= it <= 6

test "however a taken name is typed, it can't be given to a new fighter or an old one" (
  space: Pick,
  marks: [Pick; 3],
  is_shouted: Bool,
) with scenarios {
  play(() => {
    dee = two_fighters().0
    wen = add_fighter(dee, "Old Wen")
    (before, inside, after) = (unseen[marks[0]], unseen[marks[1]], unseen[marks[2]])
    typed = "{before}Old{spaces[space]}W{inside}{if is_shouted { "EN" } else { "en" }}{after}"
    for name in [typed, "{before}{spaces[space]}{after}{inside}"] {
      profile = Profile { name: FighterName.of(name) else continue, style: "" }
      expect dee.send(Server.fighters.add(profile)) fails e and e.kind is :invalid
      renaming = Edit.of(Profile { name: "Aiko", style: "" }, profile)
      expect dee.send(Server.fighters.update(aiko, renaming)) fails e and e.kind is :invalid
    }

    // Its own fighter may have it, and a name that reads differently is free.
    own = Edit.of(Profile { name: "Old Wen", style: "" }, Profile { name: typed, style: "" })
    expect dee.send(Server.fighters.update(wen, own)).name == typed
    for name in ["OldWen", "Old Wén", "老文"] { _ = add_fighter(dee, name) }
  })
}

test "only a designer adds a fighter, and only the team sees the roster" with scenarios, test_tabs {
  play(() => {
    (tom, stranger) = (tester("tom"), joined("mal"))
    expect not tom.open_tab("/fighters").is_visible("Add a fighter")
    expect add_fighter(tom, "Aiko") fails e and e.message == "Only a designer can do that."
    expect add_fighter(stranger, "Aiko") fails e and e.kind is :forbidden
    expect stranger.send(Server.fighters.list()) fails e and e.kind is :forbidden
    expect anonymous().send(Server.fighters.list()) fails e and e.kind is :signed_out
    expect tom.send(Server.fighters.list()).is_empty()
  })
}

test "the roster and a fighter's screen show what has been played" with scenarios, test_tabs {
  play(() => {
    (dee, tom) = two_fighters()
    abe = add_fighter(dee, "Abe")
    spar(tom, bruno, aiko)
    change(dee, bruno)
    spar(tom, bruno, abe, :broken)
    change(dee, aiko)
    spar(tom, abe, abe)
    tab = tom.open_tab("/fighters")
    expect tab.texts(css("tbody td:nth-child(3)")) == ["v1", "v2", "v2"]
    expect tab.texts(css("tbody .badge")) == ["Played", "Not played", "Played"]
    expect tab.texts(css(".coverage")) == ["1 of 3 fresh", "0 of 3 fresh", "0 of 3 fresh"]

    tab.click("Bruno")
    expect tab.texts(css(".opponents strong")) == ["Abe", "Aiko", "Mirror match"]
    for position, status in ["Broken", "Outdated", "Never tried"] {
      expect tab.name_of(css(".opponents li:nth-child({position + 1}) .square")) == status
    }
  })
}

test "renaming a fighter outdates nothing, and doesn't undo another designer's edit"
    with scenarios, test_tabs {
  play(() => {
    (dee, tom) = two_fighters()
    spar(tom, aiko, bruno)
    tab = dee.open_tab("/fighters/{aiko}")
    tab.click("More for Aiko")
    tab.click("Edit name and style")
    tab.type("Name", "BRUNO")
    tab.click("Save")
    expect tab.has_text(css("dialog"), "There's already a fighter called Bruno.")
    tab.type("Name", "Yuki")
    tab.click("Save")
    expect tab.texts(css("h1")) == ["Yuki v1"] and drawn(tom.open_tab("/")) == ["nf", "fn"]

    late = Edit.of(Profile { name: "Aiko", style: "" }, Profile { name: "Aika", style: "" })
    expect designer("dan").send(Server.fighters.update(aiko, late)) fails e
      and e.code == "changed_elsewhere"
  })
}

test "a retired fighter leaves the board, and comes back with a report that arrived meanwhile"
    with scenarios, test_tabs {
  play(() => {
    (dee, tom) = two_fighters()
    (toms, dees) =
      (filled_in(tom, "Aiko", "Bruno", "Sound"), dee.open_tab("/fighters/{aiko}", browser: "dee"))
    dees.click("More for Aiko")
    dees.click("Retire")
    dees.click("Retire Aiko")
    wait(5s)
    expect toms.texts(css(".corner:first-child select:not([aria-label]) option"))
      == ["Aiko", "Bruno"]
    expect toms.texts(css(".corner:last-child select:not([aria-label]) option")) == ["Bruno"]
    expect tom.send(Server.session.plan(false)).bouts.map(it => copy it.title)
      == ["Bruno v1 vs Bruno v1"]
    toms.click("Save report")
    expect drawn(toms) == ["n"]

    dees.click("More for Aiko")
    dees.click("Bring back")
    wait(5s)
    expect drawn(toms) == ["nf", "fn"]
  })
}

test "a fighter who is changed while retired is only waiting to be played once they're back"
    with scenarios, test_tabs {
  play(() => {
    (dee, tom) = after_a_patch()
    (tab, session_tab) = (dee.open_tab("/fighters/{mara}"), tom.open_tab("/session"))
    expect tab.texts(css(".alert")) == ["Nobody has played Mara v2 yet."]
    for button in ["More for Mara", "Retire", "Retire Mara"] { tab.click(button) }
    retired = "Mara is retired, and isn't on the board or the session list."
    expect tab.texts(css(".alert")) == [retired]
    change(dee, mara)
    wait(5s)
    expect tab.texts(css(".alert")) == [retired]
      and session_list(session_tab) == ["Bruno v3 vs Ilya v1"]

    for button in ["More for Mara", "Bring back"] { tab.click(button) }
    wait(5s)
    expect tab.texts(css(".alert")) == ["Nobody has played Mara v3 yet."]
    expect session_list(session_tab) == ["Aiko v1 vs Mara v3", "Bruno v3 vs Ilya v1"]
  })
}

test "a tester can't rename or retire a fighter" with scenarios, test_tabs {
  play(() => {
    (_, tom) = two_fighters()
    expect not tom.open_tab("/fighters/{aiko}").is_visible("More for Aiko")
    renaming = Edit.of(Profile { name: "Aiko", style: "" }, Profile { name: "Tom", style: "" })
    expect tom.send(Server.fighters.update(aiko, renaming)) fails e and e.kind is :forbidden
    expect tom.send(Server.fighters.set_retired(aiko, true)) fails e and e.kind is :forbidden
  })
}
