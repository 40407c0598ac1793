import tasks
import test_tabs { css }
import server/scenarios { wait }
import ./main { play }
import ./playtests
import ./testing/accounts { designer, joined, signed_in }
import ./testing/game { add_fighter, change, open_sheets, spar, start_playtest, take_bout }
import ./testing/teams { after_a_patch, aiko, mara, two_sheets_of_three }

test "Start deals the bouts that were previewed, whoever has taken one" with scenarios {
  play(() => {
    (dee, tom) = after_a_patch()
    take_bout(tom, aiko, mara)
    grid = tom.send(Server.board.grid())
    expect dee.send(Server.planning.preview(2, 3)) == :sheets(two_sheets_of_three)
    expect open_sheets(tom) is none

    _ = start_playtest(dee, 2, 3)
    expect open_sheets(tom) == two_sheets_of_three and tom.send(Server.board.grid()) == grid
  })
}

test "empty sheets are dropped, and too few bouts are refused" with scenarios {
  play(() => {
    (dee, _) = after_a_patch()
    expect dee.send(Server.planning.preview(3, 30)) == :sheets([
      ["Aiko v1 vs Mara v2", "Ilya v1 vs Ilya v1", "Bruno v3 vs Mara v2"],
      ["Bruno v3 vs Ilya v1", "Mara v2 vs Mara v2", "Bruno v3 vs Bruno v3"],
      ["Ilya v1 vs Mara v2", "Aiko v1 vs Bruno v3"],
    ])

    expect dee.send(Server.planning.preview(12, 1)) is :sheets(sheets)
      and sheets.map(it => it.size) == List.filled(8, 1)
    expect dee.send(Server.planning.preview(1, 1)) == :sheets([["Bruno v3 vs Mara v2"]])

    change(dee, aiko)
    too_few = "2 bouts are needed to play every changed fighter."
    expect dee.send(Server.planning.preview(1, 1)) == :refused(too_few)
    expect start_playtest(dee, 1, 1) fails e and e.message == too_few
    expect open_sheets(dee) is none
  })
}

test "Start is refused for a size that's out of range" with scenarios {
  play(() => {
    (dee, _) = after_a_patch()
    for (sheets, size) in [(0, 3), (13, 3), (2, 0), (2, 31), (12, 30)] {
      expect open_sheets(dee) is none
      reply = dee.post("/_calls/planning/start", "\{\"sheets\": {sheets}, \"size\": {size}}")
      expect reply.status() == (if sheets == 12 { 200 } else { 400 })
    }
  })
}

test "only a designer or a lead plans a playtest, or ends it" with scenarios {
  play(() => {
    (dee, tom) = after_a_patch()
    expect tom.send(Server.planning.preview(2, 3)) fails e and e.kind is :forbidden
    expect start_playtest(tom) fails e and e.kind is :forbidden

    id = start_playtest(dee)
    expect joined("mal").send(Server.playtests.current()) fails e and e.kind is :forbidden
    expect tom.send(Server.playtests.end(id)) fails e and e.kind is :forbidden
    signed_in("admin").send(Server.playtests.end(id))
    expect open_sheets(tom) is none

    // A late End doesn't reach the next one.
    _ = start_playtest(dee)
    expect dee.send(Server.playtests.end(id)) fails e and e.message == "That playtest has ended."
    expect open_sheets(tom) == two_sheets_of_three
  })
}

test "of two who press Start together, one is told that a playtest is open" with scenarios {
  simulate(only: [], () => play(() => {
    starters = [designer("dee"), signed_in("admin")]
    _ = add_fighter(starters[0], "Aiko")
    told = tasks.map_index(2, i => {
      id = start_playtest(starters[i]) catch e { return copy e.message }
      Text("Started {id}.")
    })

    expect told.sorted() == ["A playtest is already open.", "Started 1."]
    expect starters[0].send(Server.playtests.current())?.id == 1
  }))
}

test "Start is refused when there's nothing to play" with scenarios {
  play(() => {
    nothing = "There's nothing to play, since no pairing is outdated or never tried."
    expect start_playtest(signed_in("admin")) fails e and e.message == nothing

    (dee, tom) = after_a_patch()
    dee.send(Server.playtests.end(start_playtest(dee)))
    due = tom.send(Server.board.grid()).standings.filter(it => it.status.is_due())
    expect due.size == 8
    for it in due { spar(tom, it.matchup.low.fighter, it.matchup.high.fighter) }
    expect start_playtest(dee) fails e and e.message == nothing
  })
}

test "the form previews the sheets as things change, and starts them" with scenarios, test_tabs {
  play(() => {
    (dee, tom) = after_a_patch()
    expect not tom.open_tab("/playtest").is_visible("Plan a playtest")
    tab = dee.open_tab("/playtest")
    tab.click("Plan a playtest")
    tab.type("Sheets", "12")
    tab.type("Bouts a sheet", "1")
    expect tab.is_visible("8 bouts on 8 sheets") and tab.count(css(".station")) == 8
    tab.type("Sheets", "1")
    expect tab.texts(css(".station li")) == ["Bruno v3 vs Mara v2"]

    change(dee, aiko)
    wait(5s)
    tab.click("Start")
    expect tab.texts(css(".alert")) == ["2 bouts are needed to play every changed fighter."]
    expect tab.has_text(css(".toast"), "2 bouts are needed")
    wait(30s)
    expect open_sheets(dee) is none

    tab.type("Sheets", "2")
    tab.type("Bouts a sheet", "3")
    previewed = [1, 2].map(sheet => tab.texts(css("#sheet-{sheet} li")))
    expect not tab.screen().contains("bouts are needed")
    tab.set_network(each(:ok, :lost_reply(1)))
    tab.click("Start")
    wait(1m)
    expect tab.address() == "/playtest" and open_sheets(dee) == previewed
  })
}

test "the form says so if someone else has started a playtest first" with scenarios, test_tabs {
  play(() => {
    (dee, _) = after_a_patch()
    tab = dee.open_tab("/playtest/new")
    tab.set_network(:late_request(5s))
    tab.click("Start")
    _ = start_playtest(signed_in("admin"))
    wait(1m)
    expect tab.is_visible("A playtest is already open.") and open_sheets(dee) == two_sheets_of_three
  })
}
