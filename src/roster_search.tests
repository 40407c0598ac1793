// The roster's search goes by a row's name, style, version and "Since then", as they're shown.
import test_tabs { BrowserTab, css }
import server/scenarios { TestClient, wait }
import ./fighters
import ./main { play }
import ./rows { Profile }
import ./testing/game { change }
import ./testing/teams { after_a_patch, aiko, bruno }

// Bruno is retired, and Jan has been added. It's March 2027. Returns Dee.
fn five_fighters() -> TestClient {
  (dee, _) = after_a_patch()
  dee.send(Server.fighters.set_retired(bruno, true))
  _ = dee.send(Server.fighters.add(Profile { name: "Jan", style: "Muay Thai" }))
  dee
}

fn names(tab: BrowserTab) -> List<Text> { tab.texts(css("tbody .row-link")) }

fn search(tab: BrowserTab, words: Str) -> List<Text> {
  tab.type(css("input[type=search]"), words)
  wait(1s)
  names(tab)
}

test "the search finds what the rows say, and not when they were changed"
    with scenarios, test_tabs {
  play(() => {
    tab = five_fighters().open_tab("/fighters")
    expect search(tab, "Retired") == ["Bruno"]
    expect search(tab, "not played") == ["Jan", "Mara"]
    expect search(tab, "v2") == ["Mara"] and search(tab, "Mar") == ["Mara"]
    expect search(tab, "thai jan") == ["Jan"]
    expect search(tab, "no") == ["Bruno", "Jan", "Mara"]
    for words in ["2027", "fresh", "true", "false", "yes"] { expect search(tab, words) == [] }
  })
}

test "the roster sorts versions as numbers, and the unplayed last" with scenarios, test_tabs {
  play(() => {
    dee = five_fighters()
    tab = dee.open_tab("/fighters")
    tab.click(css("th button", text: "Since then"))
    expect names(tab) == ["Aiko", "Ilya", "Bruno", "Jan", "Mara"]
    for _ in 2..=10 { change(dee, aiko) }
    wait(5s)
    tab.click(css("th button", text: "Version"))
    expect names(tab) == ["Ilya", "Jan", "Mara", "Bruno", "Aiko"]
  })
}

// ## Any words at all

// What a row's fields hold, or its other cells show, that the search might go by.
const unsought: [Str] = [
  "Mar", "2027", "3/2", "ago", "now", "fresh", "of", "true", "false", "yes", "no", "4", "5",
]

// Part of a word, which is picked from the table or from `unsought`.
data Fragment { word: u8, is_whole: Bool, start: u8, is_shouted: Bool }

fn Fragment.text(self, words: [Text]) -> Text {
  word = words[Int(@word) % words.size]
  part = if @is_whole { word[..] } else { word[Int(@start) % word.size..] }
  if @is_shouted { part.upper_ascii() } else { Text(part) }
}

// Each row's name, style, version and "Since then", in lower case.
fn sought_cells(tab: BrowserTab) -> List<Text> {
  List.filled_by(tab.count(css("tbody tr")), row => {
    cells = [1, 2, 3, 5].flat_map(
      column => tab.texts(css("tbody tr:nth-child({row + 1}) td:nth-child({column})"))
    )
    cells.join(" ").lower_ascii()
  })
}

test "a search lists just the rows that show all of its words" (
  searches: [(Fragment, Fragment?); 12],
) with scenarios, test_tabs {
  set_time_limit(2m)
  play(() => {
    tab = five_fighters().open_tab("/fighters")
    (everyone, rows) = (names(tab), sought_cells(tab))
    var words = unsought.map(it => Text(it))
    for row in rows {
      for word in row.words() { words.push(word) }
    }

    for (first, second) in searches {
      typed = [some(first), second].filter_map(it => it?.text(words))
      var expected = List<Text>()
      for position, row in rows {
        if typed.all(word => row.contains(word.lower_ascii())) { expected.push(everyone[position]) }
      }

      expect search(tab, typed.join(" ")) == expected
    }
  })
}
