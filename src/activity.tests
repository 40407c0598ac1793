import test_tabs { css }
import server/scenarios { wait }
import ./main { play }
import ./testing/game { change, spar }
import ./testing/teams { after_a_patch, aiko, bruno, two_fighters }

test "changes are listed newest first, and the second page starts where the first ends"
    with scenarios, test_tabs {
  play(() => {
    (dee, tom) = two_fighters()
    for number in 1..=30 {
      wait(1s)
      change(dee, if number % 2 == 0 { aiko } else { bruno }, "Change {number}")
    }

    tab = tom.open_tab("/activity")
    expect tab.texts(css(".note")) == List.filled_by(30, i => Text("Change {30 - i}"))
    tab.click("Older")
    expect tab.texts(css(".change h3")) == ["Bruno v1", "Aiko v1"] and not tab.is_visible("Older")
  })
}

test "reports are listed newest first, as they come in" with scenarios, test_tabs {
  play(() => {
    (dee, tom) = two_fighters()
    tab = dee.open_tab("/activity")
    tab.click("Reports")
    expect tab.is_visible("There are no reports yet.")
    spar(tom, bruno, bruno)
    spar(dee, bruno, aiko, :broken)
    wait(5s)
    expect tab.texts(css(".report h3"))
      == ["Broken: Aiko v1 vs Bruno v1", "Sound: Bruno v1 vs Bruno v1"]
    expect tab.texts(css(".report small")).map(line => Text(line.cut(' ').0)) == ["dee", "tom"]
  })
}

test "a second page of reports begins with the 31st" with scenarios, test_tabs {
  play(() => {
    (_, tom) = after_a_patch()
    for _ in 0..21 { spar(tom, aiko, aiko) }
    tab = tom.open_tab("/activity")
    tab.click("Reports")
    expect tab.count(css(".report")) == 30 and not tab.is_visible("Older")

    spar(tom, aiko, aiko)
    wait(5s)
    newest = tab.texts(css(".report h3"))
    tab.click("Older")
    expect tab.texts(css(".report h3")) == ["Sound: Aiko v1 vs Mara v1"]
    tab.click("Newest")
    expect tab.texts(css(".report h3")) == newest and newest.size == 30
  })
}
