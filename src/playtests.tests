import test_tabs { BrowserTab, css }
import server/scenarios { wait }
import ./fighters
import ./main { play }
import ./planning { aiko, bruno, ilya, mara, playtest_night, start_playtest, two_sheets_of_three }
import ./reports { spar }

fn titles(tab: BrowserTab, sheet: Int) -> List<Text> { tab.texts(css("#sheet-{sheet} h3")) }
fn outcomes_in(tab: BrowserTab) -> Text { tab.texts(css(".outcome")).join(", ") }
fn progress_in(tab: BrowserTab) -> List<Text> { tab.texts(css(".played-so-far")) }

test "the playtest and the board follow its progress" with scenarios, test_tabs {
  play(() => {
    (dee, tom) = playtest_night()
    (board_tab, tab) = (tom.open_tab("/"), tom.open_tab("/"))
    tab.click("Playtest")
    expect tab.is_visible("No playtest is open.") and progress_in(board_tab) == []

    _ = start_playtest(dee)
    wait(5s)
    expect [titles(tab, 1), titles(tab, 2)] == two_sheets_of_three
    expect progress_in(board_tab) == ["0 of 6 played"] and not tab.is_visible("End playtest")

    spar(tom, mara, aiko)
    spar(dee, bruno, ilya, :broken)
    dee.send(Server.fighters.set_retired(ilya, true))
    wait(5s)
    expect outcomes_in(tab) == "Sound, Not needed, Left, Broken, Not needed, Left"
    for it in [board_tab, tab] {
      expect progress_in(it) == ["2 of 4 played, 1 broken, 2 not needed"]
    }
  })
}

test "a designer ends a playtest after confirming, and it's listed among the past ones"
    with scenarios, test_tabs {
  play(() => {
    (dee, tom) = playtest_night()
    _ = start_playtest(dee)
    spar(tom, aiko, mara)
    spar(tom, mara, mara, :broken)
    (tab, past) = (dee.open_tab("/playtest"), tom.open_tab("/playtest/past"))
    tab.click("End playtest")
    tab.click("Cancel")
    wait(2h)
    expect past.is_visible("No playtest has ended yet.")

    tab.click("End playtest")
    tab.click("End it")
    expect tab.address() == "/playtest/1" and not tab.is_visible("End playtest")
    tab.close()
    spar(tom, bruno, ilya)
    wait(1h)
    dee.send(Server.playtests.end(start_playtest(dee)))
    _ = start_playtest(dee)
    wait(5s)
    expect past.texts(css(".past-playtests a")) == ["Playtest 2", "Playtest 1"]
    expect past.texts(css(".past-playtests small")) == [
      "Started Mar 2, 2027, 1:09 PM · ended Mar 2, 2027, 1:09 PM",
      "Started Mar 2, 2027, 10:09 AM · ended Mar 2, 2027, 12:09 PM",
    ]

    past.click("Playtest 1")
    expect progress_in(past) == ["2 of 6 played, 1 broken"]
    expect outcomes_in(past) == "Sound, Not played, Broken, Not played, Not played, Not played"
    expect past.count(css(".sheets button")) + past.count(css(".sheets .button")) == 0
  })
}
