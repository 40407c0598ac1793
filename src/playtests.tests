import calls { Edit }
import tasks
import test_tabs { BrowserTab, browser_only, css }
import server/scenarios { TestClient, wait }
import ./account { UserName }
import ./fighters
import ./main { play }
import ./testing/accounts { designer, tester }
import ./testing/form { save }
import ./testing/game { add_fighter, change, rename, report_on, spar, start_playtest }
import ./testing/screens { go_to, session_list }
import ./testing/teams { after_a_patch, aiko, bruno, ilya, mara, two_fighters, two_sheets_of_three }

fn titles(tab: BrowserTab, sheet: Int) -> List<Text> { tab.texts(css("#sheet-{sheet} h3")) }
fn outcomes_in(tab: BrowserTab) -> Text { tab.texts(css(".outcome")).join(", ") }
fn progress_in(tab: BrowserTab) -> List<Text> { tab.texts(css(".played-so-far")) }

test "the playtest and the board follow its progress" with scenarios, test_tabs {
  play(() => {
    (dee, tom) = after_a_patch()
    (board_tab, tab) = (tom.open_tab("/"), tom.open_tab("/"))
    tab.click("Playtest")
    expect tab.is_visible("No playtest is open.") and progress_in(board_tab) == []

    _ = start_playtest(dee)
    wait(5s)
    expect [titles(tab, 1), titles(tab, 2)] == two_sheets_of_three
    expect progress_in(board_tab) == ["0 of 6 played"] and not tab.is_visible("End playtest")

    spar(tom, mara, aiko)
    spar(dee, bruno, ilya, :broken)
    dee.send(Server.fighters.set_retired(ilya, true))
    wait(5s)
    expect outcomes_in(tab) == "Sound, Not needed, Left, Broken, Not needed, Left"
    for it in [board_tab, tab] {
      expect progress_in(it) == ["2 of 4 played, 1 broken, 2 not needed"]
    }
  })
}

test "a designer ends a playtest after confirming, and it's listed among the past ones"
    with scenarios, test_tabs {
  play(() => {
    (dee, tom) = after_a_patch()
    _ = start_playtest(dee)
    spar(tom, aiko, mara)
    spar(tom, mara, mara, :broken)
    (tab, past) = (dee.open_tab("/playtest"), tom.open_tab("/playtest/past"))
    tab.click("End playtest")
    tab.click("Cancel")
    wait(2h)
    expect past.is_visible("No playtest has ended yet.")

    tab.click("End playtest")
    tab.click("End it")
    expect tab.address() == "/playtest/1" and not tab.is_visible("End playtest")
    tab.close()
    spar(tom, bruno, ilya)
    wait(1h)
    dee.send(Server.playtests.end(start_playtest(dee)))
    _ = start_playtest(dee)
    wait(5s)
    expect past.texts(css(".past-playtests a")) == ["Playtest 2", "Playtest 1"]
    expect past.texts(css(".past-playtests small")) == [
      "Started Mar 2, 2027, 1:09 PM · ended Mar 2, 2027, 1:09 PM",
      "Started Mar 2, 2027, 10:09 AM · ended Mar 2, 2027, 12:09 PM",
    ]

    past.click("Playtest 1")
    expect progress_in(past) == ["2 of 6 played, 1 broken"]
    expect outcomes_in(past) == "Sound, Not played, Broken, Not played, Not played, Not played"
    expect past.count(css(".sheets button")) + past.count(css(".sheets .button")) == 0
  })
}

test "on a phone, the link to past playtests lines up with the heading" with scenarios, test_tabs {
  browser_only()
  play(() => {
    (dee, tom) = after_a_patch()
    id = start_playtest(dee)
    if each(false, true) { dee.send(Server.playtests.end(id)) }
    for client in [dee, tom] {
      tab = client.open_tab("/playtest/{id}")
      tab.resize(390, 700)
      (heading, link) = (tab.bounding_box(css("h1")), tab.bounding_box("Past playtests"))

      // A wider link would have its words in the middle.
      expect link.x == heading.x and link.width < 120.0
    }
  })
}

fn seating(tab: BrowserTab) -> List<Text> { tab.texts(css(".station hgroup > *")) }

test "people share a sheet, move and leave, and see their own first" with scenarios, test_tabs {
  play(() => {
    (dee, tom) = after_a_patch()
    _ = start_playtest(dee)
    (his, hers) = (tom.open_tab("/playtest"), tester("noor").open_tab("/playtest"))
    for tab in [his, hers] { tab.click("Join sheet 1") }
    wait(5s)
    expect seating(his) == ["Sheet 1", "noor and tom", "Sheet 2", "Nobody on it"]
    expect tom.send(Server.bouts.mine()) == []

    his.click("Join sheet 2")
    wait(5s)
    expect seating(his) == ["Sheet 2", "tom", "Sheet 1", "noor"]
    expect his.is_focused(css("#sheet-2 h2"))
    expect seating(hers) == ["Sheet 1", "noor", "Sheet 2", "tom"]
    his.click("Leave sheet 2")
    expect seating(his) == ["Sheet 1", "noor", "Sheet 2", "Nobody on it"]
  })
}

fn people_in(client: TestClient, id: Int) -> List<Text> {
  client.send(Server.playtests.one(id)).sheets.map(sheet => sheet.people.join(" "))
}

test "nobody joins a sheet that was dropped, or a playtest that has ended" with scenarios {
  play(() => {
    (dee, tom) = after_a_patch()
    id = start_playtest(dee, 12, 1)
    for sheet in [0, 9] {
      expect tom.send(Server.playtests.join(id, sheet)) fails e and e.kind is :not_found
    }

    tom.send(Server.playtests.join(id, 2))
    dee.send(Server.playtests.end(id))
    next = start_playtest(dee)
    ended = "That playtest has ended."
    expect tom.send(Server.playtests.join(id, 1)) fails e and e.message == ended
    expect tom.send(Server.playtests.leave(id)) fails e and e.message == ended
    expect people_in(dee, id)[1] == "tom" and people_in(tom, next) == ["", ""]
  })
}

test "a past playtest's sheet shows its people's present names" with scenarios {
  play(() => {
    (dee, tom) = after_a_patch()
    id = start_playtest(dee)
    tom.send(Server.playtests.join(id, 2))
    dee.send(Server.playtests.end(id))
    _ = tom.send(Server.account.rename(Edit<UserName>.of("tom", "Thomas")))
    expect people_in(dee, id) == ["", "Thomas"]
  })
}

test "of those who join as a playtest ends, it has just the ones who weren't refused"
    with scenarios {
  simulate(only: [], () => play(() => {
    ((dee, tom), noor) = (two_fighters(), tester("noor"))
    id = start_playtest(dee)
    sent = [
      tom.new_call(Server.playtests.join(id, 1)),
      dee.new_call(Server.playtests.end(id)),
      noor.new_call(Server.playtests.join(id, 2)),
    ]

    statuses = tasks.map_index(3, i => sent[i].send().status())
    seated = people_in(dee, id).map(names => if names == "" { 400 } else { 200 })
    expect statuses == [seated[0], 200, seated[1]]
  }))
}

// Its notes and its links to the rest. `position` counts from 1.
fn notes_of(tab: BrowserTab, sheet: Int, position: Int) -> List<Text> {
  bout = "#sheet-{sheet} li:nth-child({position})"
  tab.texts(css("{bout} .note, {bout} .footnote"))
}

test "a bout that's left shows each fighter's notes that the pairing hasn't played"
    with scenarios, test_tabs {
  play(() => {
    (dee, tom) = after_a_patch()
    _ = start_playtest(dee)
    change(dee, mara, "Faster knee")
    tab = tom.open_tab("/playtest")
    expect notes_of(tab, 2, 3) == ["Shorter jab", "Taller"]
    expect notes_of(tab, 2, 2) == [] and notes_of(tab, 1, 3) == ["Slower knee"]
    expect titles(tab, 1) == two_sheets_of_three[0]
    expect tab.texts(css(".station .badge")) == List.filled(3, Text("Mara now v3"))

    id = report_on(tom, (aiko, 1), (bruno, 2))
    _ = report_on(tom, (aiko, 1), (bruno, 1))
    spar(tom, ilya, ilya)
    wait(5s)
    expect notes_of(tab, 2, 3) == ["Shorter jab"] and notes_of(tab, 2, 2) == []
    expect notes_of(tab, 2, 1) == ["Shorter jab", "Taller"]
    tom.send(Server.reports.withdraw(id))
    wait(5s)
    expect notes_of(tab, 2, 3) == ["Shorter jab", "Taller"]
  })
}

test "a fighter has three notes at most, and a link to the rest" with scenarios, test_tabs {
  play(() => {
    (dee, tom) = after_a_patch()
    for note in ["A2", "A3", "A4"] { change(dee, aiko, note) }
    for note in ["M3", "M4", "M5"] { change(dee, mara, note) }
    _ = start_playtest(dee)
    tab = tom.open_tab("/playtest")
    expect titles(tab, 1)[0] == "Aiko v4 vs Mara v5"
    expect notes_of(tab, 1, 1) == ["A4", "A3", "A2", "M5", "M4", "M3", "1 earlier note on Mara"]
    tab.click(css("#sheet-1 li:first-child .footnote"))
    expect tab.address() == "/fighters/{mara}" and tab.is_visible("Slower knee")
  })
}

test "a sheet neither shows nor counts a fighter's v1 note" with scenarios, test_tabs {
  play(() => {
    (dee, tom) = after_a_patch()
    id = start_playtest(dee)
    tab = tom.open_tab("/playtest")
    expect titles(tab, 2)[1] == "Ilya v1 vs Ilya v1" and notes_of(tab, 2, 2) == []

    dee.send(Server.playtests.end(id))
    changed_to = each(2, 4, 5)
    for version in 2..=changed_to { change(dee, ilya, "I{version}") }
    _ = start_playtest(dee)
    wait(5s)
    expect titles(tab, 1)[0] == "Ilya v{changed_to} vs Ilya v{changed_to}"
    expect notes_of(tab, 1, 1).join(", ") == match changed_to {
      2 => "I2"
      4 => "I4, I3, I2"
      else => "I5, I4, I3, 1 earlier note on Ilya"
    }

    tab.visit("/fighters/{ilya}")
    expect tab.is_visible("Joined the roster.")
  })
}

test "a bout is taken and checked in at its own versions, which returns to the playtest"
    with scenarios, test_tabs {
  play(() => {
    (dee, tom) = after_a_patch()
    _ = start_playtest(dee)
    change(dee, mara)
    (tab, title) = (tom.open_tab("/playtest"), "Aiko v1 vs Mara v2")
    tab.click("Take {title}")
    expect tom.send(Server.bouts.mine()).map(it => copy it.title) == [title]
    expect dee.open_tab("/playtest").texts(css(".takers")) == ["Taken by tom"]
    if each(false, true) {
      tab.click("Put back {title}")
      expect tom.send(Server.bouts.mine()) == []
    }

    tab.click("Check in {title}")
    save(tab)
    expect tab.address() == "/playtest"
      and outcomes_in(tab) == "Sound, Left, Left, Left, Left, Left"
    expect not tab.is_visible("Check in {title}") and not tab.is_visible("Take {title}")
  })
}

test "a bout that was taken keeps its versions, and follows a fighter's new name"
    with scenarios, test_tabs {
  play(() => {
    (dee, tom) = after_a_patch()
    _ = start_playtest(dee, 2, 3)
    tab = tom.open_tab("/playtest")
    tab.click("Join sheet 1")
    tab.click("Take Aiko v1 vs Mara v2")
    expect tab.is_focused("Put back Aiko v1 vs Mara v2")
    change(dee, mara)
    rename(dee, mara, "Mara", "Abe")
    wait(5s)
    expect titles(tab, 1) == ["Aiko v1 vs Abe v2", "Ilya v1 vs Abe v2", "Abe v2 vs Abe v2"]
    for position in 1..=3 {
      expect tab.texts(css("#sheet-1 li:nth-child({position}) .badge")) == ["Abe now v3"]
    }

    go_to(tab, "Board")
    expect tab.texts(css(".grid thead th")) == ["Abe", "Aiko", "Bruno", "Ilya"]
    expect tab.texts(css(".own-bouts :is(h2, h3)")) == ["You're playing", "Aiko v1 vs Abe v2"]
    expect tab.has_text(css(".own-bouts"), "a fighter has been changed since")
  })
}

test "the session list names the sheet that has a bout at the same versions"
    with scenarios, test_tabs {
  play(() => {
    (dee, tom) = after_a_patch()
    id = start_playtest(dee)
    tab = tom.open_tab("/session")
    expect session_list(tab) == ["Aiko v1 vs Mara v2", "Bruno v3 vs Ilya v1"]
    expect tab.texts(css(".bouts .on-sheet")) == ["Sheet 1", "Sheet 2"]
    expect tab.texts(css("aside .on-sheet")) == ["Sheet 1", "Sheet 2", "Sheet 1", "Sheet 2"]

    change(dee, mara)
    wait(5s)
    expect session_list(tab) == ["Aiko v1 vs Mara v3", "Bruno v3 vs Ilya v1"]
    expect tab.texts(css(".bouts .on-sheet")) == ["Sheet 2"]

    dee.send(Server.playtests.end(id))
    wait(5s)
    expect tab.count(css(".on-sheet")) == 0
  })
}

test "a tab follows the largest playtest, with the longest notes" with scenarios, test_tabs {
  set_time_limit(5m)
  play(() => {
    dee = designer("dee")
    for number in 1..=27 {
      fighter = add_fighter(dee, "Fighter {number.zero_pad(2)}")
      for _ in 0..3 { change(dee, fighter, "拳".repeat(2_000)) }
    }

    _ = start_playtest(dee, 12, 30)
    tab = dee.open_tab("/playtest")
    spar(dee, aiko, bruno)
    wait(3s)
    expect progress_in(tab) == ["1 of 360 played"]
  })
}
