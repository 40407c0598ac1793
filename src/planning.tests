import tasks
import test_tabs { css }
import server/scenarios { TestClient, wait }
import ../share/status { Verdict }
import ./bouts
import ./main { play }
import ./playtests
import ./reports { matchup_of }
import ./testing/accounts { designer, joined, signed_in, tester }
import ./testing/game { add_fighter, change, latest, open_sheets, spar, start_playtest }

pub const aiko = 1
pub const bruno = 2
pub const ilya = 3
pub const mara = 4

// Mara is at v2 and Bruno at v3. All but Ilya's mirror match was played at v1. Returns Dee and Tom.
pub fn playtest_night() -> (TestClient, TestClient) {
  (dee, tom) = (designer("dee"), tester("tom"))
  for name in ["Aiko", "Bruno", "Ilya", "Mara"] { _ = add_fighter(dee, name) }
  played: [(Int, Int, Verdict)] = [
    (aiko, mara, :sound), (bruno, ilya, :sound), (mara, mara, :sound), (aiko, bruno, :sound),
    (bruno, mara, :sound), (bruno, bruno, :sound), (ilya, mara, :broken), (aiko, ilya, :broken),
    (aiko, aiko, :sound),
  ]

  for (a, b, verdict) in played {
    spar(tom, a, b, verdict)
    wait(1m)
  }

  change(dee, mara, "Slower knee")
  change(dee, bruno, "Taller")
  change(dee, bruno, "Shorter jab")
  wait(25h)
  (dee, tom)
}

pub const two_sheets_of_three: List<List<Text>> = [
  ["Aiko v1 vs Mara v2", "Ilya v1 vs Mara v2", "Mara v2 vs Mara v2"],
  ["Bruno v3 vs Ilya v1", "Ilya v1 vs Ilya v1", "Aiko v1 vs Bruno v3"],
]

test "Start deals the bouts that were previewed, whoever has taken one" with scenarios {
  play(() => {
    (dee, tom) = playtest_night()
    tom.send(Server.bouts.take_on(matchup_of(latest(tom, aiko), latest(tom, mara))))
    grid = tom.send(Server.board.grid())
    expect dee.send(Server.planning.preview(2, 3)) == :sheets(two_sheets_of_three)
    expect open_sheets(tom) is none

    _ = start_playtest(dee, 2, 3)
    expect open_sheets(tom) == two_sheets_of_three and tom.send(Server.board.grid()) == grid
  })
}

test "empty sheets are dropped, and too few bouts are refused" with scenarios {
  play(() => {
    (dee, _) = playtest_night()
    expect dee.send(Server.planning.preview(3, 30)) == :sheets([
      ["Aiko v1 vs Mara v2", "Ilya v1 vs Ilya v1", "Bruno v3 vs Mara v2"],
      ["Bruno v3 vs Ilya v1", "Mara v2 vs Mara v2", "Bruno v3 vs Bruno v3"],
      ["Ilya v1 vs Mara v2", "Aiko v1 vs Bruno v3"],
    ])

    expect dee.send(Server.planning.preview(12, 1)) is :sheets(sheets)
      and sheets.map(it => it.size) == List.filled(8, 1)
    expect dee.send(Server.planning.preview(1, 1)) == :sheets([["Bruno v3 vs Mara v2"]])

    change(dee, aiko)
    too_few = "2 bouts are needed to play every changed fighter."
    expect dee.send(Server.planning.preview(1, 1)) == :refused(too_few)
    expect start_playtest(dee, 1, 1) fails e and e.message == too_few
    expect open_sheets(dee) is none
  })
}

test "Start is refused for a size that's out of range" with scenarios {
  play(() => {
    (dee, _) = playtest_night()
    for (sheets, size) in [(0, 3), (13, 3), (2, 0), (2, 31), (12, 30)] {
      expect open_sheets(dee) is none
      reply = dee.post("/_calls/planning/start", "\{\"sheets\": {sheets}, \"size\": {size}}")
      expect reply.status() == (if sheets == 12 { 200 } else { 400 })
    }
  })
}

test "only a designer or a lead plans a playtest, or ends it" with scenarios {
  play(() => {
    (dee, tom) = playtest_night()
    expect tom.send(Server.planning.preview(2, 3)) fails e and e.kind is :forbidden
    expect start_playtest(tom) fails e and e.kind is :forbidden

    id = start_playtest(dee)
    expect joined("mal").send(Server.playtests.current()) fails e and e.kind is :forbidden
    expect tom.send(Server.playtests.end(id)) fails e and e.kind is :forbidden
    signed_in("admin").send(Server.playtests.end(id))
    expect open_sheets(tom) is none

    // A late End doesn't reach the next one.
    _ = start_playtest(dee)
    expect dee.send(Server.playtests.end(id)) fails e and e.message == "That playtest has ended."
    expect open_sheets(tom) == two_sheets_of_three
  })
}

test "of two who press Start together, one is told that a playtest is open" with scenarios {
  simulate(only: [], () => play(() => {
    starters = [designer("dee"), signed_in("admin")]
    _ = add_fighter(starters[0], "Mara")
    told = tasks.map_index(2, i => {
      id = start_playtest(starters[i]) catch e { return copy e.message }
      Text("Started {id}.")
    })

    expect told.sorted() == ["A playtest is already open.", "Started 1."]
    expect starters[0].send(Server.playtests.current())?.id == 1
  }))
}

test "Start is refused when there's nothing to play" with scenarios {
  play(() => {
    nothing = "There's nothing to play, since no pairing is outdated or never tried."
    expect start_playtest(signed_in("admin")) fails e and e.message == nothing

    (dee, tom) = playtest_night()
    dee.send(Server.playtests.end(start_playtest(dee)))
    due = tom.send(Server.board.grid()).standings.filter(it => it.status.is_due())
    expect due.size == 8
    for it in due { spar(tom, it.matchup.low.fighter, it.matchup.high.fighter) }
    expect start_playtest(dee) fails e and e.message == nothing
  })
}

test "the form previews the sheets as things change, and starts them" with scenarios, test_tabs {
  play(() => {
    (dee, tom) = playtest_night()
    expect not tom.open_tab("/playtest").is_visible("Plan a playtest")
    tab = dee.open_tab("/playtest")
    tab.click("Plan a playtest")
    tab.type("Sheets", "12")
    tab.type("Bouts a sheet", "1")
    expect tab.is_visible("8 bouts on 8 sheets") and tab.count(css(".station")) == 8
    tab.type("Sheets", "1")
    expect tab.texts(css(".station li")) == ["Bruno v3 vs Mara v2"]

    change(dee, aiko)
    wait(5s)
    tab.click("Start")
    expect tab.texts(css(".alert")) == ["2 bouts are needed to play every changed fighter."]
    expect tab.has_text(css(".toast"), "2 bouts are needed")
    wait(30s)
    expect open_sheets(dee) is none

    tab.type("Sheets", "2")
    tab.type("Bouts a sheet", "3")
    previewed = [1, 2].map(sheet => tab.texts(css("#sheet-{sheet} li")))
    expect not tab.screen().contains("bouts are needed")
    tab.set_network(each(:ok, :lost_reply(1)))
    tab.click("Start")
    wait(1m)
    expect tab.address() == "/playtest" and open_sheets(dee) == previewed
  })
}

test "the form says so if someone else has started a playtest first" with scenarios, test_tabs {
  play(() => {
    (dee, _) = playtest_night()
    tab = dee.open_tab("/playtest/new")
    tab.set_network(:late_request(5s))
    tab.click("Start")
    _ = start_playtest(signed_in("admin"))
    wait(1m)
    expect tab.is_visible("A playtest is already open.") and open_sheets(dee) == two_sheets_of_three
  })
}
