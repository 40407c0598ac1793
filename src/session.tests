import test_tabs { css }
import server/scenarios { TestClient, wait }
import ../share/status { Verdict }
import ./board { three_fighters }
import ./main { play }
import ./pairings
import ./reports { small_team }
import ./testing/form { save }
import ./testing/game { add_fighter, change, latest, spar }
import ./testing/screens { listed }

// Mara, Bruno, Aiko and Ilya have played every pairing, a day apart in this order. Mara and Bruno
// have been changed since.
pub fn after_a_patch() -> (TestClient, TestClient) {
  (dee, tom) = small_team()
  for name in ["Aiko", "Ilya"] { _ = add_fighter(dee, name) }
  for (a, b) in [(3, 4), (4, 2), (2, 3), (1, 3), (1, 2), (1, 4), (1, 1), (2, 2), (3, 3), (4, 4)] {
    spar(tom, a, b, if (a, b) == (1, 4) { :broken } else { :sound })
    wait(24h)
  }

  change(dee, 1, "Slower knee")
  change(dee, 2, "Taller")
  (dee, tom)
}

test "a tester works down the list until every changed fighter is played"
    with scenarios, test_tabs {
  play(() => {
    tab = after_a_patch().1.open_tab("/")
    expect tab.texts(css(".next-session h3")) == ["Bruno v2 vs Ilya v1", "Mara v2 vs Aiko v1"]
    tab.click("Open the session list")
    expect tab.is_visible("2 bouts to play 2 changed fighters.")
    expect listed(tab) == ["Bruno v2 vs Ilya v1", "Mara v2 vs Aiko v1"]
    expect tab.texts(css(".bouts .note")) == ["Taller", "Slower knee"]
    expect tab.texts(css(".fixes h3")) == ["Mara v2 vs Ilya v1"]
    expect tab.texts(css(".extras h3")) == [
      "Bruno v2 vs Aiko v1",
      "Mara v2 vs Bruno v2",
      "Mara v2 vs Mara v2",
      "Bruno v2 vs Bruno v2",
    ]

    for (title, verdict) in [("Bruno v2 vs Ilya v1", "Sound"), ("Mara v2 vs Aiko v1", "Broken")] {
      expect listed(tab)[0] == title
      tab.click("Check in {title}")
      save(tab, verdict)
    }

    expect tab.is_visible("No fighter is waiting to be played.") and listed(tab).is_empty()
    tab.click("Board")
    expect tab.texts(css(".broken-now h3")) == ["Mara vs Aiko"]
  })
}

test "a fix to confirm is marked when it's one of the session's bouts" with scenarios, test_tabs {
  play(() => {
    (dee, tom) = small_team()
    spar(tom, 1, 2, :broken)
    wait(1h)
    spar(tom, 1, 1)
    change(dee, 1)
    tab = tom.open_tab("/session")
    expect listed(tab) == ["Mara v2 vs Bruno v1"]
    expect tab.count(css(".bout .was-broken")) == 1
  })
}

test "the session screen marks each of the grid's fixes once, whichever list it's in" (
  verdicts: [Verdict; 6],
  is_changed: [Bool; 3],
  fewest: Bool,
) with scenarios, test_tabs {
  set_time_limit(2m)
  play(() => {
    (dee, tom) = three_fighters()
    for i, (a, b) in [(1, 2), (3, 3), (1, 3), (2, 2), (2, 3), (1, 1)] {
      spar(tom, a, b, verdicts[i])
      wait(1s)
    }

    for i in 0..3 {
      if is_changed[i] { change(dee, i + 1) }
    }

    fixes = tom.send(Server.board.grid()).standings.filter(it => it.has_fix_to_confirm)
    tab = tom.open_tab("/session?fewest={fewest}")
    expect tab.count(css(".was-broken")) == fixes.size
    for fix in fixes {
      (low, high) = (fix.matchup.low.fighter, fix.matchup.high.fighter)
      expect tab.count(css("li:has([href='/pairings/{low}/{high}']) .was-broken")) == 1
    }
  })
}

test "a tester who is short of time gets the fewest bouts" with scenarios, test_tabs {
  play(() => {
    tab = after_a_patch().1.open_tab("/session")
    tab.click("Fewest bouts (1)")
    expect listed(tab) == ["Mara v2 vs Bruno v2"]
    expect tab.is_visible("1 bout to play 2 changed fighters.")

    // The choice lasts through a check-in.
    tab.click("Check in Mara v2 vs Bruno v2")
    save(tab)
    expect tab.attribute("Fewest bouts (0)", "aria-pressed") == "true"
  })
}

test "neither a report on an old version nor a withdrawn one takes a fighter off the list"
    with scenarios {
  play(() => {
    (_, tom) = after_a_patch()
    _ = tom.send(
      Server.reports.check_in(Side { fighter: 1, version: 1 }, latest(tom, 2), :sound, "")
    )
    plan = tom.send(Server.session.plan(false))
    expect plan.bouts.map(bout => copy bout.title) == ["Mara v2 vs Aiko v1"]

    tom.send(Server.reports.withdraw(tom.send(Server.pairings.record(1, 2)).reports[0].id))
    expect tom.send(Server.session.plan(false)).changed_count == 2
  })
}

test "a new roster is paired off, and only five more bouts are offered" with scenarios, test_tabs {
  play(() => {
    (dee, tom) = small_team()
    for name in ["Aiko", "Ilya"] { _ = add_fighter(dee, name) }
    tab = tom.open_tab("/session")
    expect listed(tab) == ["Bruno v1 vs Aiko v1", "Mara v1 vs Ilya v1"]
    expect tab.count(css(".extras h3")) == 5
  })
}
