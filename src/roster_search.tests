// The roster's search goes by a row's name, style, version and "Since then", as they're shown.
import test_tabs { BrowserTab, css }
import server/scenarios { TestClient, wait }
import ./changes { change }
import ./fighters
import ./main { play }
import ./planning { aiko, bruno, playtest_night }
import ./rows { Profile }

// Bruno is retired, and Jan has been added. It's March 2027. Returns Dee.
fn five_fighters() -> TestClient {
  (dee, _) = playtest_night()
  dee.send(Server.fighters.set_retired(bruno, true))
  _ = dee.send(Server.fighters.add(Profile { name: "Jan", style: "Muay Thai" }))
  dee
}

fn names(tab: BrowserTab) -> List<Text> { tab.texts(css("tbody .row-link")) }

fn search(tab: BrowserTab, words: Str) -> List<Text> {
  tab.type(css("input[type=search]"), words)
  wait(1s)
  names(tab)
}

test "the search finds what the rows say, and not when they were changed"
    with scenarios, test_tabs {
  play(() => {
    tab = five_fighters().open_tab("/fighters")
    expect search(tab, "Retired") == ["Bruno"]
    expect search(tab, "not played") == ["Jan", "Mara"]
    expect search(tab, "v2") == ["Mara"] and search(tab, "Mar") == ["Mara"]
    expect search(tab, "thai jan") == ["Jan"]
    expect search(tab, "2027") == []
  })
}

test "the roster sorts versions as numbers, and the unplayed last" with scenarios, test_tabs {
  play(() => {
    dee = five_fighters()
    tab = dee.open_tab("/fighters")
    tab.click(css("th button", text: "Since then"))
    expect names(tab) == ["Aiko", "Ilya", "Bruno", "Jan", "Mara"]
    for _ in 2..=10 { change(dee, aiko) }
    wait(5s)
    tab.click(css("th button", text: "Version"))
    expect names(tab) == ["Ilya", "Jan", "Mara", "Bruno", "Aiko"]
  })
}
