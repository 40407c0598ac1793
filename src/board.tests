import test_tabs { css }
import server/scenarios { kill, start, wait }
import ./main { play }
import ./testing/accounts { designer, tester }
import ./testing/game { add_fighter, change, spar }
import ./testing/screens { drawn }
import ./testing/teams { after_a_patch, aiko, bruno, ilya, three_fighters, two_fighters }

test "a change outdates its fighter's row and column, and nothing else" with scenarios, test_tabs {
  play(() => {
    (dee, tom) = two_fighters()
    abe = add_fighter(dee, "Abe")
    tab = tom.open_tab("/")
    expect drawn(tab) == ["nnn", "nnn", "nnn"]
    spar(tom, bruno, aiko)
    spar(tom, abe, aiko)
    spar(tom, abe, bruno, :broken)
    spar(tom, abe, abe)
    wait(5s)
    expect tab.texts(css(".grid tbody a:not(.square)")) == ["Abe", "Aiko", "Bruno"]
    expect tab.texts(css(".grid thead th")) == ["Abe", "Aiko", "Bruno"]
    expect drawn(tab) == ["ffb", "fnf", "bfn"]
    expect tab.texts(css(".tally button")) == ["3 Fresh", "0 Outdated", "1 Broken", "2 Never tried"]
    expect tab.is_visible("Fresh: 3 of 6 pairings")
    expect tab.texts(css(".broken-now h3")) == ["Bruno vs Abe"]

    change(dee, bruno)
    wait(5s)
    expect drawn(tab) == ["ffo", "fno", "oon"]
    expect tab.texts(css(".grid tbody small")) == ["v1", "v1", "v2"]
    expect tab.is_visible("Bruno vs Abe: Outdated, was broken")
    expect tab.is_visible("Aiko vs Bruno: Outdated")

    kill()
    start([])
    tab.reload()
    expect drawn(tab) == ["ffo", "fno", "oon"]
  })
}

test "a designer posts a change from the board" with scenarios, test_tabs {
  play(() => {
    (dee, tom) = two_fighters()
    for fighter in [aiko, add_fighter(dee, "Abe")] { spar(tom, fighter, fighter) }
    tab = dee.open_tab("/")
    tab.click("Post a change")
    tab.type("Fighter", "Aiko")
    tab.type("What changed?", "Faster jab")
    tab.click("Post")
    expect drawn(tab) == ["fnn", "non", "nnn"]
  })
}

test "pressing a count picks out its squares, and the arrows move among them"
    with scenarios, test_tabs {
  play(() => {
    (_, tom) = three_fighters()
    spar(tom, ilya, bruno)
    tab = tom.open_tab("/")
    tab.click("1 Fresh")
    expect tab.count(css(".dimmed")) == 7 and tab.count(css(".dimmed[data-status=fresh]")) == 0
    tab.click("1 Fresh")
    expect tab.count(css(".dimmed")) == 0

    tab.focus("Aiko vs Aiko: Never tried")
    for key in ["up", "down", "right", "right", "right"] { tab.press(key) }
    expect tab.is_focused("Bruno vs Ilya: Fresh")
    tab.press("home")
    expect tab.is_focused(css("#square-1-0"))
  })
}

test "the grid leaves the browser's shortcuts alone, such as Alt+Left for Back"
    with scenarios, test_tabs {
  play(() => {
    tab = three_fighters().1.open_tab("/")
    tab.focus(css("#square-1-1"))
    for held in ["alt", "ctrl", "meta"] {
      for key in ["left", "right", "up", "down", "home", "end", "pageup", "pagedown"] {
        tab.press("{held}+{key}")
        expect tab.is_focused(css("#square-1-1"))
      }
    }
  })
}

test "an empty board says what comes first" with scenarios, test_tabs {
  play(() => {
    expect designer("dee").open_tab("/").is_visible("Set up the roster")
    tab = tester("tom").open_tab("/")
    expect tab.is_visible("The mat is empty") and not tab.is_visible("Set up the roster")
  })
}

test "an address with nothing at it says so, and leads to the board" with scenarios, test_tabs {
  play(() => {
    (_, tom) = after_a_patch()
    for (address, message) in [
      ("/fighters/99", "There's no such fighter."),
      ("/pairings/1/99", "There's no such fighter."),
      ("/playtest/1", "There's no such playtest."),
    ] {
      tab = tom.open_tab(address)
      expect tab.texts(css("h1")) == [message]
      tab.click("Go to the board")
      expect tab.address() == "/" and drawn(tab).size == 4
    }
  })
}
