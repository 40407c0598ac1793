import test_tabs { css }
import server/scenarios { wait }
import ../share/status { Verdict }
import ./main { play }
import ./testing/form { save }
import ./testing/game { add_fighter, change, report_on, spar }
import ./testing/screens { session_list }
import ./testing/teams {
  after_a_patch, aiko, all_three, bruno, ilya, mara, three_fighters, two_fighters,
}

test "a tester works down the list until every changed fighter is played"
    with scenarios, test_tabs {
  play(() => {
    (_, tom) = after_a_patch()

    // After this late report, the order of neglect isn't that of the names or the ids.
    _ = report_on(tom, (bruno, 1), (ilya, 1))
    tab = tom.open_tab("/")
    expect tab.texts(css(".next-session h3")) == ["Aiko v1 vs Mara v2", "Aiko v1 vs Bruno v3"]
    tab.click("Open the session list")
    expect tab.is_visible("2 bouts to play 2 changed fighters.")
    expect session_list(tab) == ["Aiko v1 vs Mara v2", "Aiko v1 vs Bruno v3"]
    expect tab.texts(css(".bouts .note")) == ["Slower knee", "Shorter jab"]
    expect tab.texts(css(".fixes h3")) == ["Ilya v1 vs Mara v2"]
    expect tab.texts(css(".extras h3")) == [
      "Ilya v1 vs Ilya v1",
      "Mara v2 vs Mara v2",
      "Bruno v3 vs Mara v2",
      "Bruno v3 vs Bruno v3",
      "Bruno v3 vs Ilya v1",
    ]

    for (title, verdict) in [("Aiko v1 vs Mara v2", "Sound"), ("Aiko v1 vs Bruno v3", "Broken")] {
      expect session_list(tab)[0] == title
      tab.click("Check in {title}")
      save(tab, verdict)
    }

    expect tab.is_visible("No fighter is waiting to be played.") and session_list(tab).is_empty()
    tab.click("Board")
    expect tab.texts(css(".broken-now h3")) == ["Aiko vs Bruno", "Aiko vs Ilya"]
  })
}

test "a fix to confirm is marked when it's one of the session's bouts" with scenarios, test_tabs {
  play(() => {
    (dee, tom) = two_fighters()
    spar(tom, aiko, bruno, :broken)
    wait(1h)
    spar(tom, aiko, aiko)
    change(dee, aiko)
    tab = tom.open_tab("/session")
    expect session_list(tab) == ["Aiko v2 vs Bruno v1"]
    expect tab.count(css(".bout .was-broken")) == 1
  })
}

test "the session screen marks each of the grid's fixes once, whichever list it's in" (
  verdicts: [Verdict; 6],
  is_changed: [Bool; 3],
  fewest: Bool,
) with scenarios, test_tabs {
  set_time_limit(2m)
  play(() => {
    (dee, tom) = three_fighters()
    played = [
      (aiko, bruno),
      (ilya, ilya),
      (aiko, ilya),
      (bruno, bruno),
      (bruno, ilya),
      (aiko, aiko),
    ]
    for i, (a, b) in played {
      spar(tom, a, b, verdicts[i])
      wait(1s)
    }

    for i, fighter in all_three {
      if is_changed[i] { change(dee, fighter) }
    }

    fixes = tom.send(Server.board.grid()).standings.filter(it => it.has_fix_to_confirm)
    tab = tom.open_tab("/session?fewest={fewest}")
    expect tab.count(css(".was-broken")) == fixes.size
    for fix in fixes {
      (low, high) = (fix.matchup.low.fighter, fix.matchup.high.fighter)
      expect tab.count(css("li:has([href='/pairings/{low}/{high}']) .was-broken")) == 1
    }
  })
}

test "a tester who is short of time gets the fewest bouts" with scenarios, test_tabs {
  play(() => {
    tab = after_a_patch().1.open_tab("/session")
    tab.click("Fewest bouts (1)")
    expect session_list(tab) == ["Bruno v3 vs Mara v2"]
    expect tab.is_visible("1 bout to play 2 changed fighters.")

    // The choice lasts through a check-in.
    tab.click("Check in Bruno v3 vs Mara v2")
    save(tab)
    expect tab.attribute("Fewest bouts (0)", "aria-pressed") == "true"
  })
}

test "neither a report on an old version nor a withdrawn one takes a fighter off the list"
    with scenarios {
  play(() => {
    (_, tom) = after_a_patch()
    late = report_on(tom, (mara, 1), (bruno, 3))
    plan = tom.send(Server.session.plan(false))
    expect plan.bouts.map(bout => copy bout.title) == ["Aiko v1 vs Mara v2"]

    tom.send(Server.reports.withdraw(late))
    expect tom.send(Server.session.plan(false)).changed_count == 2
  })
}

test "a new roster is paired off, and only five more bouts are offered" with scenarios, test_tabs {
  play(() => {
    (dee, tom) = two_fighters()
    for name in ["Abe", "Chidi"] { _ = add_fighter(dee, name) }
    tab = tom.open_tab("/session")
    expect session_list(tab) == ["Aiko v1 vs Abe v1", "Bruno v1 vs Chidi v1"]
    expect tab.count(css(".extras h3")) == 5
  })
}
