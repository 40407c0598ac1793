// Leaving fighters out of a playtest. Each test starts from `after_a_patch`.
import test_tabs { BrowserTab, browser_only, css, role }
import server/scenarios { TestClient, kill, start, wait }
import ./board
import ./fighters
import ./main { play }
import ./pairings
import ./planning
import ./playtests
import ./session
import ./testing/accounts { signed_in }
import ./testing/form { save }
import ./testing/game { add_fighter, open_sheets, rename, spar, start_playtest }
import ./testing/teams { after_a_patch, aiko, bruno, ilya, mara, two_sheets_of_three }

const without_ilya: List<List<Text>> = [
  ["Aiko v1 vs Mara v2", "Mara v2 vs Mara v2", "Bruno v3 vs Bruno v3"],
  ["Aiko v1 vs Bruno v3", "Bruno v3 vs Mara v2"],
]

// The preview gives the reason that Start does, and nothing is started.
fn expect_refusal(designer: TestClient, leave_out: List<Int>, reason: Str) {
  expect designer.send(Server.planning.preview(2, 3, leave_out)) == :refused(reason)
  expect start_playtest(designer, leave_out: leave_out) fails e and e.message == reason
  expect open_sheets(designer) is none
}

test "other bouts fill the room, and the board and other playtests stay as they were"
    with scenarios {
  play(() => {
    (dee, tom) = after_a_patch()
    dee.send(Server.playtests.end(start_playtest(dee)))
    (grid, earlier) = (tom.send(Server.board.grid()), tom.send(Server.playtests.one(1)))
    expect dee.send(Server.planning.preview(2, 3, [ilya])) == :sheets(without_ilya)

    id = start_playtest(dee, leave_out: [ilya])
    expect open_sheets(tom) == without_ilya
    expect tom.send(Server.board.grid()) == grid and tom.send(Server.playtests.one(1)) == earlier
    plan = tom.send(Server.session.plan(false))
    expect plan.bouts.map(it => (copy it.title, it.sheet))
      == [("Aiko v1 vs Mara v2", some(1)), ("Bruno v3 vs Ilya v1", none)]
    expect plan.fixes.map(it => copy it.title) == ["Ilya v1 vs Mara v2"]

    dee.send(Server.playtests.end(id))
    _ = start_playtest(dee)
    expect open_sheets(tom) == two_sheets_of_three
  })
}

test "Start says when there's nothing to play because of who is left out" with scenarios {
  play(() => {
    (dee, tom) = after_a_patch()
    for (a, b) in [(aiko, mara), (mara, mara), (bruno, bruno), (aiko, bruno), (bruno, mara)] {
      spar(tom, a, b)
    }

    nothing = "There's nothing to play without the fighters who are left out."
    expect_refusal(dee, [ilya], nothing)
    expect_refusal(dee, [aiko, bruno, ilya, mara], nothing)
    expect dee.send(Server.planning.preview(1, 3))
      == :sheets([["Ilya v1 vs Mara v2", "Ilya v1 vs Ilya v1", "Bruno v3 vs Ilya v1"]])

    // Now unticking him wouldn't help.
    for opponent in [mara, ilya, bruno] { spar(tom, ilya, opponent) }
    expect_refusal(
      dee,
      [ilya],
      "There's nothing to play, since no pairing is outdated or never tried.",
    )
  })
}

test "a fighter who has never existed can't be left out" with scenarios {
  play(() => {
    (dee, _) = after_a_patch()
    for id in [-1, 0, 5] {
      expect_refusal(dee, [ilya, id], "There's no such fighter to leave out.")
    }
  })
}

test "a recently changed fighter can't be left out until they're played or retired" with scenarios {
  play(() => {
    (dee, tom) = after_a_patch()
    untick = "Every recently changed fighter has to play, so untick"
    expect_refusal(dee, [mara, ilya, bruno], "{untick} Bruno, Mara.")
    wen = add_fighter(dee, "Wen")
    expect_refusal(dee, [wen], "{untick} Wen.")

    spar(tom, mara, mara)
    dee.send(Server.fighters.set_retired(wen, true))
    _ = start_playtest(dee, 1, 30, [wen, mara])
    expect open_sheets(tom) == [
      ["Bruno v3 vs Ilya v1", "Ilya v1 vs Ilya v1", "Aiko v1 vs Bruno v3", "Bruno v3 vs Bruno v3"],
    ]
  })
}

fn left_out_in(tab: BrowserTab) -> List<Text> { tab.texts(css(".left-out")) }

test "a playtest names who is left out, and anyone can still play them" with scenarios, test_tabs {
  play(() => {
    (dee, tom) = after_a_patch()
    id = start_playtest(dee, leave_out: [ilya])
    (tab, session_tab) = (tom.open_tab("/playtest"), tom.open_tab("/session"))
    expect tab.is_visible("0 of 5 played") and left_out_in(tab) == ["Left out: Ilya"]

    session_tab.click("Take Bruno v3 vs Ilya v1")
    session_tab.click("Check in Bruno v3 vs Ilya v1")
    save(session_tab)
    wait(5s)
    expect tom.send(Server.pairings.record(bruno, ilya)).standing.status is :fresh
    expect tab.is_visible("0 of 5 played")

    dee.send(Server.playtests.end(id))
    rename(dee, ilya, "Ilya", "Ilyas")
    tab.visit("/playtest/{id}")
    expect left_out_in(tab) == ["Left out: Ilyas"]
    kill()
    start([])
    tab.reload()
    expect left_out_in(tab) == ["Left out: Ilyas"]
  })
}

test "each is named once, in the board's present order, even if they're retired later"
    with scenarios, test_tabs {
  play(() => {
    (dee, tom) = after_a_patch()
    _ = start_playtest(dee, leave_out: [ilya, aiko, ilya])
    tab = tom.open_tab("/playtest")
    expect left_out_in(tab) == ["Left out: Aiko and Ilya"]

    rename(dee, aiko, "Aiko", "Yuki")
    dee.send(Server.fighters.set_retired(ilya, true))
    wait(5s)
    expect left_out_in(tab) == ["Left out: Ilya and Yuki"]
  })
}

// ## The planning form

fn offered(tab: BrowserTab) -> List<Text> { tab.texts(css("[role=option]")) }
fn ticked(tab: BrowserTab) -> List<Text> { tab.texts(css("[role=option][aria-checked=true]")) }
fn toggle(tab: BrowserTab, name: Str) { tab.click(role(:option, name)) }

fn previewed(tab: BrowserTab) -> List<List<Text>> {
  List.filled_by(tab.count(css(".station")), i => tab.texts(css("#sheet-{i + 1} li")))
}

test "the preview follows a tick, and its removal" with scenarios, test_tabs {
  play(() => {
    (dee, _) = after_a_patch()
    tab = dee.open_tab("/playtest/new?sheets=2&size=3")
    expect offered(tab) == ["Aiko", "Bruno", "Ilya", "Mara"] and ticked(tab) == []
    toggle(tab, "Aiko")
    expect ticked(tab) == ["Aiko"]
      and previewed(tab) == [
        ["Bruno v3 vs Ilya v1", "Ilya v1 vs Mara v2", "Bruno v3 vs Mara v2"],
        ["Mara v2 vs Mara v2", "Ilya v1 vs Ilya v1", "Bruno v3 vs Bruno v3"],
      ]

    toggle(tab, "Mara")
    expect tab.texts(css(".alert"))
      == ["Every recently changed fighter has to play, so untick Mara."]
    for name in ["Mara", "Aiko"] { toggle(tab, name) }
    expect ticked(tab) == [] and previewed(tab) == two_sheets_of_three
    tab.click("Start")
    expect open_sheets(dee) == two_sheets_of_three
    expect tab.is_visible("0 of 6 played") and left_out_in(tab) == []
  })
}

test "Start leaves out those who are ticked, and the next form has no ticks"
    with scenarios, test_tabs {
  play(() => {
    (dee, _) = after_a_patch()
    tab = dee.open_tab("/playtest/new?sheets=1&size=1")
    for name in ["Ilya", "Aiko"] { toggle(tab, name) }
    expect previewed(tab) == [["Bruno v3 vs Mara v2"]]
    tab.reload()
    expect ticked(tab) == ["Aiko", "Ilya"]
    tab.type("Bouts a sheet", "3")
    tab.click("Start")
    expect open_sheets(dee)
      == [["Mara v2 vs Mara v2", "Bruno v3 vs Bruno v3", "Bruno v3 vs Mara v2"]]
    expect tab.address() == "/playtest" and left_out_in(tab) == ["Left out: Aiko and Ilya"]

    tab.click("End playtest")
    tab.click("End it")
    tab.click("Playtest")
    tab.click("Plan a playtest")
    expect offered(tab).size == 4 and ticked(tab) == []
  })
}

test "Start goes by the ticks, even if the preview is behind" with scenarios, test_tabs {
  play(() => {
    (dee, _) = after_a_patch()
    tab = dee.open_tab("/playtest/new?sheets=2&size=3")
    tab.set_network(:late_request(5s))
    for name in ["Aiko", "Ilya", "Aiko"] { toggle(tab, name) }
    expect ticked(tab) == ["Ilya"]
    tab.click("Start")
    wait(1m)
    expect open_sheets(dee) == without_ilya
  })
}

test "a ticked fighter who is retired before Start is ignored" with scenarios, test_tabs {
  play(() => {
    ((dee, _), lead) = (after_a_patch(), signed_in("admin"))
    tab = dee.open_tab("/playtest/new?sheets=2&size=3")
    toggle(tab, "Ilya")
    lead.send(Server.fighters.set_retired(ilya, true))
    wait(5s)
    expect offered(tab) == ["Aiko", "Bruno", "Mara"] and left_out_in(tab) == []
    tab.click("Start")
    expect open_sheets(dee) == without_ilya

    lead.send(Server.fighters.set_retired(ilya, false))
    wait(5s)
    expect tab.is_visible("0 of 5 played") and left_out_in(tab) == []
  })
}

test "a search narrows the list, and keeps the ticks that it hides" with scenarios, test_tabs {
  play(() => {
    (dee, _) = after_a_patch()
    _ = add_fighter(dee, "chidi")
    tab = dee.open_tab("/playtest/new")
    expect offered(tab) == ["Aiko", "Bruno", "chidi", "Ilya", "Mara"]
    toggle(tab, "Aiko")
    tab.type("Leave out", "il")
    tab.press("enter")
    expect offered(tab) == ["Ilya"] and left_out_in(tab) == ["Left out: Aiko and Ilya"]
  })
}

test "on a phone, a large roster scrolls, and leaves Start in sight" with scenarios, test_tabs {
  browser_only()
  play(() => {
    (dee, _) = after_a_patch()
    names = List.filled_by(86, i => Text("{"W".repeat(28)}{i.zero_pad(2)}"))
    for name in names { _ = add_fighter(dee, name) }
    tab = dee.open_tab("/playtest/new")
    tab.resize(390, 844)
    toggle(tab, names[85])
    expect ticked(tab) == [copy names[85]] and not tab.overflows_horizontally(css("[role=listbox]"))
    expect tab.bounding_box("Start").y - tab.bounding_box(css("h1")).y < 600.0
  })
}
