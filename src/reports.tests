// What the server does with a report. The form's tests are in check_in_form/.
import tasks
import server/scenarios
import ./main { play }
import ./pairings
import ./people
import ./testing/accounts { invited, joined, signed_in, tester }
import ./testing/game { change, latest, spar }
import ./testing/teams { aiko, bruno, ilya, two_fighters }

test "a report on versions that were never in the game is refused, as is a stranger's"
    with scenarios {
  play(() => {
    (dee, tom) = two_fighters()
    change(dee, aiko)
    real = latest(tom, aiko)
    for (other, refusal) in [
      (Side { fighter: bruno, version: 2 }, "That fighter has no such version."),
      (Side { fighter: ilya, version: 1 }, "There's no such fighter."),
      (Side { fighter: aiko, version: 1 }, "A mirror match has the same version on both sides."),
    ] {
      expect tom.send(Server.reports.check_in(real, other, :sound, "")) fails e
        and e.message == refusal
    }

    expect joined("mal").send(Server.reports.check_in(real, real, :sound, "")) fails e
      and e.kind is :forbidden
  })
}

test "a report is saved once, even if the server crashes or its disk fails" with scenarios {
  play(() => {
    (_, tom) = two_fighters()
    side = latest(tom, aiko)
    (same_call, checking_in) =
      (tom.with_header("idempotency-key", "k1"), Server.reports.check_in(side, side, :sound, ""))
    _ = simulate(() => same_call.post_call(checking_in))
    _ = same_call.send(checking_in)
    expect tom.send(Server.pairings.record(aiko, aiko)).reports.size == 1
  })
}

test "testers who check in just as a designer posts all report on what they were shown"
    with scenarios {
  play(() => {
    (dee, tom) = two_fighters()
    (first, second) = (latest(tom, bruno), latest(tom, aiko))
    testers = [copy tom, tester("noor"), tester("raj")]
    simulate(only: [], () => {
      _ = tasks.map_index(4, i => {
        if i == 3 { return change(dee, aiko) }
        _ = testers[i].send(Server.reports.check_in(first, second, :sound, ""))
      })
    })

    record = tom.send(Server.pairings.record(aiko, bruno))
    expect record.standing.status is :outdated and record.reports.size == 3
    expect record.reports.all(report => report.title == "Aiko v1 vs Bruno v1")
  })
}

test "only its tester or a lead can withdraw a report, and the first to do so is named"
    with scenarios {
  play(() => {
    (dee, tom) = two_fighters()
    spar(tom, aiko, bruno, :broken)
    for other in [dee, tester("noor")] {
      report = copy other.send(Server.pairings.record(aiko, bruno)).reports[0]
      expect not report.may_withdraw
      expect other.send(Server.reports.withdraw(report.id)) fails e
        and e.message == "Only its tester or a lead can withdraw a report."
    }

    withdrawing =
      Server.reports.withdraw(tom.send(Server.pairings.record(aiko, bruno)).reports[0].id)
    signed_in("admin").send(withdrawing)
    tom.send(withdrawing)
    expect tom.send(Server.pairings.record(aiko, bruno)).reports[0].withdrawn_by == "Team lead"
  })
}

test "someone who is taken off the team can't withdraw their report, which still counts"
    with scenarios {
  play(() => {
    ((dee, _), (noor, noor_id)) = (two_fighters(), invited("noor"))
    spar(noor, aiko, bruno, :broken)
    id = copy noor.send(Server.pairings.record(aiko, bruno)).reports[0].id
    signed_in("admin").send(Server.people.set_role(noor_id, :waiting))
    expect noor.send(Server.reports.withdraw(id)) fails e and e.kind is :forbidden
    expect dee.send(Server.pairings.record(aiko, bruno)).standing.status is :broken
  })
}
