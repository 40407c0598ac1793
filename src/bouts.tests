// Taking a bout and putting it back. check_in_form/taken_bouts.tests checks one in.
import tasks
import test_tabs { css }
import server/scenarios { wait }
import ../share/pairing { Side }
import ./main { play }
import ./session
import ./testing/accounts { tester }
import ./testing/game { change, take_bout }
import ./testing/screens { session_list }
import ./testing/teams { after_a_patch, aiko, ilya, mara, two_fighters }

test "the others see who is on a bout, until it's put back, changed or forgotten"
    with scenarios, test_tabs {
  play(() => {
    (dee, tom) = after_a_patch()
    (toms, dees) = (tom.open_tab("/session"), dee.open_tab("/session", browser: "dee"))
    toms.click("Take Aiko v1 vs Mara v2")
    wait(5s)
    expect dees.texts(css(".takers")) == ["Taken by tom"] and toms.count(css(".takers")) == 0

    // This only reaches Dee's own bouts, and she has none.
    dee.send(Server.bouts.put_back(Pairing.between(aiko, mara)))
    expect dee.send(Server.bouts.mine()).is_empty() and tom.send(Server.bouts.mine()).size == 1

    match each(1, 2, 3) {
      1 => toms.click("Put back Aiko v1 vs Mara v2")
      2 => change(dee, mara)
      else => {
        // Half a day is slow to simulate with a tab that's following changes.
        toms.close()
        dees.visit("/forgot-password")
        wait(12h)
        dees.visit("/session")
      }
    }

    wait(5s)
    expect session_list(dees).size == 2 and dees.count(css(".takers")) == 0
  })
}

test "the others see who is on a bout for just 12 hours, and the tester keeps it" with scenarios {
  play(() => {
    (dee, tom) = after_a_patch()
    tom.send(Server.bouts.take_on(tom.send(Server.session.plan(false)).bouts[0].matchup))
    wait(12h - 1m)
    expect dee.send(Server.session.plan(false)).bouts[0].taken_by == ["tom"]
    wait(2m)
    expect dee.send(Server.session.plan(false)).bouts[0].taken_by.is_empty()
    expect tom.send(Server.bouts.mine()).size == 1
  })
}

fn mirror(fighter: Int, version: Int) -> Matchup {
  Matchup { low: Side { fighter, version }, high: Side { fighter, version } }
}

test "taking a bout again doesn't move it, and one that never existed can't be taken"
    with scenarios {
  play(() => {
    (_, tom) = after_a_patch()
    for version in [1, 2] { tom.send(Server.bouts.take_on(mirror(mara, version))) }
    expect tom.send(Server.bouts.mine()).map(bout => bout.matchup) == [mirror(mara, 1)]
    expect tom.send(Server.bouts.take_on(mirror(mara, 3))) fails e
      and e.message == "That fighter has no such version."
  })
}

test "any pairing can be taken from its own screen" with scenarios, test_tabs {
  play(() => {
    (dee, tom) = after_a_patch()
    take_bout(tom, mara, mara)
    tab = tom.open_tab("/pairings/{ilya}/{aiko}")
    tab.click("Take this bout")
    change(dee, ilya)
    wait(5s)
    expect tab.texts(css("h1")) == ["Ilya v2 vs Aiko v1"]
    expect tab.texts(css(".own-bouts h3")) == ["Aiko v1 vs Ilya v1"]
      and tab.count(css("main > header .button")) == 0
  })
}

test "people who take a bout as its fighter is changed each keep the versions that they were shown"
    with scenarios {
  play(() => {
    (dee, tom) = two_fighters()
    takers = [tom, tester("noor")]
    simulate(only: [], () => {
      _ = tasks.map_index(3, i => {
        if i == 2 { return change(dee, aiko) }
        takers[i].send(Server.bouts.take_on(mirror(aiko, 1)))
      })
    })

    for taker in takers {
      expect taker.send(Server.bouts.mine()).map(it => (it.matchup, it.is_current))
        == [(mirror(aiko, 1), false)]
    }
  })
}
