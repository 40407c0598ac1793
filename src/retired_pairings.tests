// Every pairing can be checked in by following the screens, whoever is retired.
import test_tabs { BrowserTab, css }
import server/scenarios { wait }
import ./fighters
import ./main { play }
import ./testing/form { save }
import ./testing/game { title_and_status }
import ./testing/screens { drawn }
import ./testing/teams { after_a_patch, all_three, bruno, fighter_name, ilya, three_fighters }

// Goes to the fighter's screen, and returns the pairings that it lists.
fn open_fighter(tab: BrowserTab, name: Str) -> List<Text> {
  tab.click("Fighters")
  tab.click(name)
  tab.texts(css(".opponents strong"))
}

fn check_in_against(tab: BrowserTab, opponent: Str, verdict: Str) {
  tab.click(css(".opponents strong", text: opponent))
  tab.click("Check in")
  save(tab, verdict)
}

test "a retired fighter's screen leads to their mirror match, and to another who is retired"
    with scenarios, test_tabs {
  play(() => {
    (dee, tom) = after_a_patch()
    for fighter in [ilya, bruno] { dee.send(Server.fighters.set_retired(fighter, true)) }
    tab = tom.open_tab("/check-in")
    for corner in ["first", "last"] {
      expect tab.texts(css(".corner:{corner}-child option")) == ["Choose…", "Aiko", "Mara"]
    }

    expect open_fighter(tab, "Aiko") == ["Mirror match", "Mara"]
    for (opponent, verdict) in [("Mirror match", "Sound"), ("Bruno", "Broken")] {
      expect open_fighter(tab, "Ilya") == ["Aiko", "Bruno", "Mirror match", "Mara"]
      check_in_against(tab, opponent, verdict)
    }

    expect drawn(tab) == ["fo", "oo"]
    for fighter in [ilya, bruno] { dee.send(Server.fighters.set_retired(fighter, false)) }
    wait(5s)
    expect drawn(tab) == ["fobo", "oobo", "bbfo", "oooo"]
    expect title_and_status(tom, ilya, ilya) == ("Ilya v1 vs Ilya v1", :fresh)
    expect title_and_status(tom, bruno, ilya) == ("Bruno v3 vs Ilya v1", :broken)
  })
}

test "every pairing can be checked in from one of its fighters' screens" with scenarios, test_tabs {
  set_time_limit(2m)
  play(() => {
    (dee, tom) = three_fighters()
    is_retired = [each(false, true), each(false, true), each(false, true)]
    for i, fighter in all_three {
      dee.send(Server.fighters.set_retired(fighter, is_retired[i]))
    }

    tab = tom.open_tab("/")
    for i, first in all_three {
      for second in all_three[i..] {
        (own, other) = if is_retired[i] { (first, second) } else { (second, first) }
        _ = open_fighter(tab, fighter_name(own))
        check_in_against(
          tab,
          if own == other { "Mirror match" } else { fighter_name(other) },
          "Sound",
        )
        expect title_and_status(tom, first, second).1 is :fresh
      }
    }
  })
}
