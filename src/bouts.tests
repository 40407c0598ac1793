import tasks
import test_tabs { css }
import server/scenarios { kill, start, wait }
import ../share/pairing { Side }
import ./main { play }
import ./pairings
import ./reports { small_team }
import ./session { after_a_patch }
import ./testing/accounts { tester }
import ./testing/form { choose_version, filled_in, save }
import ./testing/game { change }
import ./testing/screens { listed }

test "a bout keeps the versions that it was taken at, through a change and a restart"
    with scenarios, test_tabs {
  play(() => {
    (dee, tom) = after_a_patch()
    tom.open_tab("/session").click("Take Bruno v2 vs Ilya v1")
    change(dee, 2)
    kill()
    start([])

    phone = tom.open_tab("/session", browser: "phone")
    expect listed(phone)[0] == "Bruno v3 vs Ilya v1"
    expect phone.has_text(css(".own-bouts"), "a fighter has been changed since")
    expect not phone.is_visible("Check in Bruno v3 vs Ilya v1")
    phone.click("Check in Bruno v2 vs Ilya v1")
    save(phone)

    expect tom.send(Server.pairings.record(2, 4)).reports[0].title == "Bruno v2 vs Ilya v1"
    expect phone.count(css(".own-bouts")) == 0

    // Bruno v3 is still unplayed, and it's now Aiko that he has gone longest without meeting.
    expect listed(phone)[0] == "Bruno v3 vs Aiko v1"
  })
}

test "a bout keeps its versions when it's checked in on a blank form" with scenarios, test_tabs {
  play(() => {
    (dee, tom) = after_a_patch()
    tom.open_tab("/session").click("Take Bruno v2 vs Ilya v1")
    change(dee, 2)
    filled_in(tom, "Ilya", "Bruno", "Sound").click("Save report")
    expect tom.send(Server.pairings.record(2, 4)).reports[0].title == "Bruno v2 vs Ilya v1"
  })
}

test "a tester who chooses other versions is reminded of those that they took"
    with scenarios, test_tabs {
  play(() => {
    (dee, tom) = after_a_patch()
    tom.open_tab("/session").click("Take Bruno v2 vs Ilya v1")
    change(dee, 2)
    tab = filled_in(tom, "Ilya", "Bruno", "Sound")
    choose_version(tab, :second, 3)
    expect tab.is_visible("You took this bout as Bruno v2 vs Ilya v1.")
    tab.click("Use those versions")
    tab.click("Save report")
    expect tom.send(Server.pairings.record(2, 4)).reports[0].title == "Bruno v2 vs Ilya v1"
  })
}

test "the others see who is on a bout, until it's put back, changed or forgotten"
    with scenarios, test_tabs {
  play(() => {
    (dee, tom) = after_a_patch()
    (toms, dees) = (tom.open_tab("/session"), dee.open_tab("/session", browser: "dee"))
    toms.click("Take Mara v2 vs Aiko v1")
    wait(5s)
    expect dees.texts(css(".takers")) == ["Taken by tom"] and toms.count(css(".takers")) == 0

    // This only reaches Dee's own bouts, and she has none.
    dee.send(Server.bouts.put_back(Pairing.between(1, 3)))
    expect dee.send(Server.bouts.mine()).is_empty() and tom.send(Server.bouts.mine()).size == 1

    match each(1, 2, 3) {
      1 => toms.click("Put back Mara v2 vs Aiko v1")
      2 => change(dee, 1)
      else => {
        // Half a day is slow to simulate with a tab that's following changes.
        toms.close()
        dees.visit("/forgot-password")
        wait(12h)
        dees.visit("/session")
      }
    }

    wait(5s)
    expect listed(dees).size == 2 and dees.count(css(".takers")) == 0
  })
}

test "the others see who is on a bout for just 12 hours, and the tester keeps it" with scenarios {
  play(() => {
    (dee, tom) = after_a_patch()
    tom.send(Server.bouts.take_on(tom.send(Server.session.plan(false)).bouts[0].matchup))
    wait(12h - 1m)
    expect dee.send(Server.session.plan(false)).bouts[0].taken_by == ["tom"]
    wait(2m)
    expect dee.send(Server.session.plan(false)).bouts[0].taken_by.is_empty()
    expect tom.send(Server.bouts.mine()).size == 1
  })
}

test "taking a bout again doesn't move it, and one that never existed can't be taken"
    with scenarios {
  play(() => {
    (_, tom) = after_a_patch()
    for version in [1, 2] { tom.send(Server.bouts.take_on(mara_mirror(version))) }
    expect tom.send(Server.bouts.mine()).map(bout => bout.matchup) == [mara_mirror(1)]
    expect tom.send(Server.bouts.take_on(mara_mirror(3))) fails e
      and e.message == "That fighter has no such version."
  })
}

fn mara_mirror(version: Int) -> Matchup {
  Matchup { low: Side { fighter: 1, version }, high: Side { fighter: 1, version } }
}

test "any pairing can be taken from its own screen" with scenarios, test_tabs {
  play(() => {
    (dee, tom) = after_a_patch()
    tom.send(Server.bouts.take_on(mara_mirror(2)))
    tab = tom.open_tab("/pairings/4/3")
    tab.click("Take this bout")
    change(dee, 4)
    wait(5s)
    expect tab.texts(css("h1")) == ["Ilya v2 vs Aiko v1"]
    expect tab.texts(css(".own-bouts h3")) == ["Aiko v1 vs Ilya v1"]
      and tab.count(css("main > header .button")) == 0
  })
}

test "people who take a bout as its fighter is changed each keep the versions that they were shown"
    with scenarios {
  play(() => {
    (dee, tom) = small_team()
    takers = [tom, tester("noor")]
    simulate(only: [], () => {
      _ = tasks.map_index(3, i => {
        if i == 2 { return change(dee, 1) }
        takers[i].send(Server.bouts.take_on(mara_mirror(1)))
      })
    })

    for taker in takers {
      expect taker.send(Server.bouts.mine()).map(it => (it.matchup, it.is_current))
        == [(mara_mirror(1), false)]
    }
  })
}
