import tasks
import test_tabs { css }
import server/scenarios { wait }
import ./main { play }
import ./people
import ./testing/accounts { invited, signed_in, tester }
import ./testing/form { filled_in, save }
import ./testing/game { change, latest, spar }
import ./testing/teams { aiko, bruno, two_fighters }

test "a pairing lists its own reports, and just the changes since they last met"
    with scenarios, test_tabs {
  play(() => {
    (dee, tom) = two_fighters()
    spar(tom, aiko, bruno)
    change(dee, aiko, "Played already")
    spar(dee, bruno, aiko, :broken, "Endless knee")
    change(dee, bruno, "Taller")
    wait(48h)
    change(dee, aiko, "Slower knee")
    spar(tom, aiko, aiko)

    tab = tom.open_tab("/")
    tab.click(each("Aiko vs Bruno: Outdated, was broken", "Bruno vs Aiko: Outdated, was broken"))
    expect tab.texts(css(".banner strong")) == ["Outdated, was broken"]
    expect tab.texts(css(".banner small")) == ["Last played 2 days ago"]
    expect tab.texts(css(".change .note")) == ["Slower knee", "Taller"]
    expect tab.texts(css(".report h3"))
      == ["Broken: Aiko v2 vs Bruno v1", "Sound: Aiko v1 vs Bruno v1"]
    expect tab.count(css(".report"), showing: "superseded") == 2

    tab.click("Check in")
    save(tab)
    tab.visit("/pairings/{bruno}/{aiko}")
    expect tab.texts(css("h1")) == ["Bruno v2 vs Aiko v3"]
    expect tab.texts(css(".banner strong")) == ["Fresh"] and tab.count(css(".change")) == 0
    expect tab.count(css(".report"), showing: "superseded") == 2
  })
}

test "withdrawing a mistaken report puts the pairing back as it was" with scenarios, test_tabs {
  play(() => {
    (dee, tom) = two_fighters()
    spar(dee, aiko, bruno)
    change(dee, aiko)
    spar(tom, aiko, bruno, :broken)
    tab = tom.open_tab("/pairings/{aiko}/{bruno}")
    tab.click("Withdraw tom's report on Aiko v2 vs Bruno v1")
    tab.click("Withdraw it")
    expect tab.texts(css(".banner strong")) == ["Outdated"] and tab.count(css(".change")) == 1
    expect tab.has_text(css(".withdrawn"), "withdrawn by tom")
    expect tab.count(css(".report button")) == 0
  })
}

test "only its tester or a lead can withdraw a report, and the first to do so is named"
    with scenarios {
  play(() => {
    (dee, tom) = two_fighters()
    spar(tom, aiko, bruno, :broken)
    for other in [dee, tester("noor")] {
      report = copy other.send(Server.pairings.record(aiko, bruno)).reports[0]
      expect not report.may_withdraw
      expect other.send(Server.reports.withdraw(report.id)) fails e
        and e.message == "Only its tester or a lead can withdraw a report."
    }

    withdrawing =
      Server.reports.withdraw(tom.send(Server.pairings.record(aiko, bruno)).reports[0].id)
    signed_in("admin").send(withdrawing)
    tom.send(withdrawing)
    expect tom.send(Server.pairings.record(aiko, bruno)).reports[0].withdrawn_by == "Team lead"
  })
}

test "a report is saved once, whatever the network does" with scenarios, test_tabs {
  play(() => {
    (_, tom) = two_fighters()
    tab = filled_in(tom, "Aiko", "Bruno", "Sound")
    tab.set_network(each(:lost_request(1), :lost_reply(1), :repeat(5s)))
    tab.click("Save report")
    wait(45s)
    expect tom.send(Server.pairings.record(aiko, bruno)).reports.size == 1 and tab.address() == "/"
  })
}

test "a report is saved once, even if the server crashes or its disk fails" with scenarios {
  play(() => {
    (_, tom) = two_fighters()
    side = latest(tom, aiko)
    (same_call, checking_in) =
      (tom.with_header("idempotency-key", "k1"), Server.reports.check_in(side, side, :sound, ""))
    _ = simulate(() => same_call.post_call(checking_in))
    _ = same_call.send(checking_in)
    expect tom.send(Server.pairings.record(aiko, aiko)).reports.size == 1
  })
}

test "testers who check in just as a designer posts all report on what they were shown"
    with scenarios {
  play(() => {
    (dee, tom) = two_fighters()
    (first, second) = (latest(tom, bruno), latest(tom, aiko))
    testers = [copy tom, tester("noor"), tester("raj")]
    simulate(only: [], () => {
      _ = tasks.map_index(4, i => {
        if i == 3 { return change(dee, aiko) }
        _ = testers[i].send(Server.reports.check_in(first, second, :sound, ""))
      })
    })

    record = tom.send(Server.pairings.record(aiko, bruno))
    expect record.standing.status is :outdated and record.reports.size == 3
    expect record.reports.all(report => report.title == "Aiko v1 vs Bruno v1")
  })
}

test "someone who is taken off the team can't withdraw their report, which still counts"
    with scenarios {
  play(() => {
    ((dee, _), (noor, noor_id)) = (two_fighters(), invited("noor"))
    spar(noor, aiko, bruno, :broken)
    id = copy noor.send(Server.pairings.record(aiko, bruno)).reports[0].id
    signed_in("admin").send(Server.people.set_role(noor_id, :waiting))
    expect noor.send(Server.reports.withdraw(id)) fails e and e.kind is :forbidden
    expect dee.send(Server.pairings.record(aiko, bruno)).standing.status is :broken
  })
}
