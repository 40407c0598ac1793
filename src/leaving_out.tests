// Leaving fighters out of a playtest. Each test starts from `playtest_night`.
import calls { Edit }
import test_tabs { BrowserTab, css }
import server/scenarios { TestClient, kill, start, wait }
import ./board
import ./fighters { add_fighter }
import ./main { play }
import ./planning {
  aiko, bruno, ilya, mara, open_sheets, playtest_night, start_playtest, two_sheets_of_three,
}
import ./playtests
import ./reports { spar }
import ./rows { Profile }
import ./session
import ./pairings

const without_ilya: List<List<Text>> = [
  ["Aiko v1 vs Mara v2", "Mara v2 vs Mara v2", "Bruno v3 vs Bruno v3"],
  ["Aiko v1 vs Bruno v3", "Bruno v3 vs Mara v2"],
]

// The preview gives the reason that Start does, and nothing is started.
fn expect_refusal(designer: TestClient, leave_out: List<Int>, reason: Str) {
  expect designer.send(Server.planning.preview(2, 3, leave_out)) == :refused(reason)
  expect start_playtest(designer, leave_out: leave_out) fails e and e.message == reason
  expect open_sheets(designer) is none
}

test "other bouts fill the room, and the board and other playtests stay as they were"
    with scenarios {
  play(() => {
    (dee, tom) = playtest_night()
    dee.send(Server.playtests.end(start_playtest(dee)))
    (grid, earlier) = (tom.send(Server.board.grid()), tom.send(Server.playtests.one(1)))
    expect dee.send(Server.planning.preview(2, 3, [ilya])) == :sheets(without_ilya)

    id = start_playtest(dee, leave_out: [ilya])
    expect open_sheets(tom) == without_ilya
    expect tom.send(Server.board.grid()) == grid and tom.send(Server.playtests.one(1)) == earlier
    plan = tom.send(Server.session.plan(false))
    expect plan.bouts.map(it => (copy it.title, it.sheet))
      == [("Aiko v1 vs Mara v2", some(1)), ("Bruno v3 vs Ilya v1", none)]
    expect plan.fixes.map(it => copy it.title) == ["Ilya v1 vs Mara v2"]

    dee.send(Server.playtests.end(id))
    _ = start_playtest(dee)
    expect open_sheets(tom) == two_sheets_of_three
  })
}

test "Start says when there's nothing to play because of who is left out" with scenarios {
  play(() => {
    (dee, tom) = playtest_night()
    for (a, b) in [(aiko, mara), (mara, mara), (bruno, bruno), (aiko, bruno), (bruno, mara)] {
      spar(tom, a, b)
    }

    nothing = "There's nothing to play without the fighters who are left out."
    expect_refusal(dee, [ilya], nothing)
    expect_refusal(dee, [aiko, bruno, ilya, mara], nothing)
    expect dee.send(Server.planning.preview(1, 3))
      == :sheets([["Ilya v1 vs Mara v2", "Ilya v1 vs Ilya v1", "Bruno v3 vs Ilya v1"]])

    // Now unticking him wouldn't help.
    for opponent in [mara, ilya, bruno] { spar(tom, ilya, opponent) }
    expect_refusal(
      dee,
      [ilya],
      "There's nothing to play, since no pairing is outdated or never tried.",
    )
  })
}

test "a fighter who has never existed can't be left out" with scenarios {
  play(() => {
    (dee, _) = playtest_night()
    for id in [-1, 0, 5] {
      expect_refusal(dee, [ilya, id], "There's no such fighter to leave out.")
    }
  })
}

test "a recently changed fighter can't be left out until they're played or retired" with scenarios {
  play(() => {
    (dee, tom) = playtest_night()
    untick = "Every recently changed fighter has to play, so untick"
    expect_refusal(dee, [mara, ilya, bruno], "{untick} Bruno, Mara.")
    wen = add_fighter(dee, "Wen")
    expect_refusal(dee, [wen], "{untick} Wen.")

    spar(tom, mara, mara)
    dee.send(Server.fighters.set_retired(wen, true))
    _ = start_playtest(dee, 1, 30, [wen, mara])
    expect open_sheets(tom) == [
      ["Bruno v3 vs Ilya v1", "Ilya v1 vs Ilya v1", "Aiko v1 vs Bruno v3", "Bruno v3 vs Bruno v3"],
    ]
  })
}

fn left_out_in(tab: BrowserTab) -> List<Text> { tab.texts(css(".left-out")) }

fn rename(designer: TestClient, fighter: Int, was: Str, name: Str) {
  renaming = Edit.of(Profile { name: was, style: "" }, Profile { name, style: "" })
  _ = designer.send(Server.fighters.update(fighter, renaming))
}

test "a playtest names who is left out, and anyone can still play them" with scenarios, test_tabs {
  play(() => {
    (dee, tom) = playtest_night()
    id = start_playtest(dee, leave_out: [ilya])
    (tab, session_tab) = (tom.open_tab("/playtest"), tom.open_tab("/session"))
    expect tab.is_visible("0 of 5 played") and left_out_in(tab) == ["Left out: Ilya"]

    session_tab.click("Take Bruno v3 vs Ilya v1")
    session_tab.click("Check in Bruno v3 vs Ilya v1")
    session_tab.click("Sound")
    session_tab.click("Save report")
    wait(5s)
    expect tom.send(Server.pairings.record(bruno, ilya)).standing.status is :fresh
    expect tab.is_visible("0 of 5 played")

    dee.send(Server.playtests.end(id))
    rename(dee, ilya, "Ilya", "Ilyas")
    tab.visit("/playtest/{id}")
    expect left_out_in(tab) == ["Left out: Ilyas"]
    kill()
    start([])
    tab.reload()
    expect left_out_in(tab) == ["Left out: Ilyas"]
  })
}

test "each is named once, in the board's present order, even if they're retired later"
    with scenarios, test_tabs {
  play(() => {
    (dee, tom) = playtest_night()
    _ = start_playtest(dee, leave_out: [ilya, aiko, ilya])
    tab = tom.open_tab("/playtest")
    expect left_out_in(tab) == ["Left out: Aiko and Ilya"]

    rename(dee, aiko, "Aiko", "Yuki")
    dee.send(Server.fighters.set_retired(ilya, true))
    wait(5s)
    expect left_out_in(tab) == ["Left out: Ilya and Yuki"]
  })
}
