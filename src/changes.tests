import tasks
import test_tabs { browser_only, css }
import server/scenarios { kill, start }
import ./fighters
import ./main { play }
import ./testing/accounts { designer }
import ./testing/game { change }
import ./testing/teams { after_a_patch, aiko, mara, two_fighters }

test "a designer posts a change, and rewords it without making a version"
    with scenarios, test_tabs {
  play(() => {
    tab = two_fighters().0.open_tab("/fighters/{aiko}")
    tab.click("Post a change")
    tab.type("What changed?", " ")
    tab.click("Post")
    expect tab.is_visible("Say what changed, in up to 2,000 characters.")
    tab.type("What changed?", "Faster jba")
    tab.click("Post")
    tab.click("Reword Aiko v2")
    tab.type("Note", "Faster jab")
    tab.click("Save")

    expect tab.texts(css("h1")) == ["Aiko v2"]
    expect tab.texts(css(".change .note")) == ["Faster jab", "Joined the roster."]
    expect tab.count(css(".change"), showing: "reworded") == 1
  })
}

test "a note that's saved as it was isn't reworded, and Escape drops a new one"
    with scenarios, test_tabs {
  play(() => {
    tab = after_a_patch().0.open_tab("/fighters/{mara}")
    tab.click("Reword Mara v2")
    tab.click("Save")
    expect tab.texts(css(".change .note"))[0] == "Slower knee"
    expect tab.count(css(".change"), showing: "reworded") == 0

    tab.click("Post a change")
    tab.type("What changed?", "Faster knee")
    tab.press("escape")
    tab.click("Post a change")
    expect tab.value("What changed?") == ""
  })
}

test "a stray click outside the form doesn't lose a designer's note" with scenarios, test_tabs {
  browser_only()
  play(() => {
    tab = two_fighters().0.open_tab("/fighters/{aiko}")
    tab.click("Post a change")
    tab.type("What changed?", "Faster jab")
    tab.point_at(css("dialog"), -20.0, -20.0)
    tab.pointer_down()
    tab.pointer_up()
    tab.click("Post")
    expect tab.texts(css(".change .note"))[0] == "Faster jab"
  })
}

test "a tester can't post a change, and only its author can reword one" with scenarios, test_tabs {
  play(() => {
    ((dee, tom), dan) = (two_fighters(), designer("dan"))
    expect not tom.open_tab("/fighters/{aiko}").is_visible("Post a change")
    expect change(tom, aiko) fails e and e.message == "Only a designer can do that."
    expect change(dee, 99) fails e and e.message == "There's no such fighter."

    expect not dan.open_tab("/fighters/{aiko}", browser: "dan").is_visible("Reword Aiko v1")
    rewording = Edit<ChangeNote>.of("Joined the roster.", "Mine now")
    expect dan.send(Server.changes.correct(Side { fighter: aiko, version: 1 }, rewording)) fails e
      and e.message == "Only the designer who posted a note can reword it."
  })
}

test "designers who post at once each get a version of their own" with scenarios {
  play(() => {
    designers = [two_fighters().0, designer("dan"), designer("di")]
    versions = tasks.map_index(3, i => designers[i].send(Server.changes.post(aiko, "Change {i}")))
    expect versions.sorted() == [2, 3, 4]
  })
}

test "a change that's sent again after a restart is posted once" with scenarios {
  play(() => {
    (dee, _) = two_fighters()
    same_call = dee.with_header("idempotency-key", "k1")
    change(same_call, aiko)
    kill()
    start([])
    change(same_call, aiko)
    expect dee.send(Server.fighters.one(aiko)).version == 2
  })
}
