import server/scenarios { TestClient, kill, move_clock, start }
import ./fighters
import ./main { play }
import ./pairings
import ./playtests
import ./reports
import ./testing/accounts { tester }
import ./testing/game { change, open_sheets, report_on, spar, start_playtest }
import ./testing/teams { after_a_patch, aiko, bruno, ilya, mara, two_sheets_of_three }

fn progress_now(client: TestClient) -> Text? { client.send(Server.playtests.progress()) }

test "a bout is played by anyone's report on exactly its versions" with scenarios {
  play(() => {
    ((dee, tom), noor) = (after_a_patch(), tester("noor"))
    _ = start_playtest(dee)
    expect progress_now(tom) == "0 of 6 played"
    hers = report_on(noor, (mara, 2), (aiko, 1))
    spar(dee, bruno, ilya, :broken)
    spar(tom, bruno, ilya, :sound)
    _ = report_on(tom, (mara, 1), (ilya, 1))
    expect progress_now(tom) == "2 of 6 played, 1 broken"
    noor.send(Server.reports.withdraw(hers))
    expect progress_now(tom) == "1 of 6 played, 1 broken"
  })
}

test "a bout isn't needed while a fighter is retired, or later versions have a report"
    with scenarios {
  play(() => {
    (dee, tom) = after_a_patch()
    _ = start_playtest(dee)
    change(dee, mara)
    later = report_on(tom, (mara, 3), (mara, 3))
    dee.send(Server.fighters.set_retired(ilya, true))
    expect progress_now(tom) == "0 of 2 played, 4 not needed"
    expect open_sheets(tom) == two_sheets_of_three
    dee.send(Server.fighters.set_retired(ilya, false))
    expect progress_now(tom) == "0 of 5 played, 1 not needed"
    tom.send(Server.reports.withdraw(later))
    expect progress_now(tom) == "0 of 6 played"

    // Aiko is later here than on the sheet, but Bruno is earlier.
    change(dee, aiko)
    _ = report_on(tom, (aiko, 2), (bruno, 2))
    expect progress_now(tom) == "0 of 6 played"

    // Being played outranks both reasons.
    _ = report_on(tom, (aiko, 2), (bruno, 3), :broken)
    expect progress_now(tom) == "0 of 5 played, 1 not needed"
    dee.send(Server.fighters.set_retired(bruno, true))
    _ = report_on(tom, (aiko, 1), (bruno, 3))
    expect progress_now(tom) == "1 of 5 played, 1 not needed"
  })
}

test "a past playtest counts the reports from before its end, until they're withdrawn"
    with scenarios {
  play(() => {
    (dee, tom) = after_a_patch()
    id = start_playtest(dee)
    first = report_on(tom, (aiko, 1), (mara, 2))

    // It's the order of saving that counts, even if the clock is set back.
    step = each(0s, -10m)
    move_clock(step)
    dee.send(Server.playtests.end(id))
    move_clock(step)
    spar(tom, bruno, ilya)
    expect tom.send(Server.pairings.record(bruno, ilya)).standing.status is :fresh
    expect tom.send(Server.playtests.one(id)).progress == "1 of 6 played"
    expect progress_now(tom) is none
    kill()
    start([])
    expect tom.send(Server.playtests.one(id)).progress == "1 of 6 played"

    _ = start_playtest(dee, 1, 2)
    next: List<List<Text>> = [["Ilya v1 vs Mara v2", "Ilya v1 vs Ilya v1"]]
    expect open_sheets(tom) == next
    tom.send(Server.reports.withdraw(first))
    expect tom.send(Server.playtests.one(id)).progress == "0 of 6 played"
    expect open_sheets(tom) == next

    spar(tom, ilya, mara, :broken)
    dee.send(Server.fighters.set_retired(ilya, true))
    expect progress_now(tom) == "1 of 1 played, 1 broken, 1 not needed"
    expect tom.send(Server.playtests.one(id)).progress == "0 of 6 played"
  })
}
