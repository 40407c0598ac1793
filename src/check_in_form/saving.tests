// What Save needs, and what it does. reports.tests has what the server accepts.
import test_tabs { css }
import server/scenarios { wait }
import ../main { play }
import ../pairings
import ../testing/form { enter, entered, filled_in, name_fighter, versions, write_notes }
import ../testing/game { title_and_status }
import ../testing/teams { after_a_patch, aiko, bruno, mara, two_fighters }

test "a tester checks in, and is told how the pairing stands" with scenarios, test_tabs {
  play(() => {
    (_, tom) = two_fighters()
    tab = filled_in(tom, "Aiko", "Bruno", "Broken")
    tab.click("Save report")
    expect tab.is_visible("Checked in. That pairing is broken.")

    // It's the same pairing the other way round, and Sound doesn't clear it.
    again = filled_in(tom, "Bruno", "Aiko", "Sound")
    again.click("Save report")
    expect again.is_visible("Checked in. That pairing is broken.")
  })
}

test "a report needs two fighters and a verdict" with scenarios, test_tabs {
  play(() => {
    tab = two_fighters().1.open_tab("/check-in")
    name_fighter(tab, :first, "Aiko")
    if each(false, true) { tab.click("Sound") } else { name_fighter(tab, :second, "Bruno") }
    tab.click("Save report")
    expect tab.count(css(".field-error")) == 1 and tab.address().starts_with("/check-in")
  })
}

test "a report is saved once, whatever the network does" with scenarios, test_tabs {
  play(() => {
    (_, tom) = two_fighters()
    tab = filled_in(tom, "Aiko", "Bruno", "Sound")
    tab.set_network(each(:lost_request(1), :lost_reply(1), :repeat(5s)))
    tab.click("Save report")
    wait(45s)
    expect tom.send(Server.pairings.record(aiko, bruno)).reports.size == 1 and tab.address() == "/"
  })
}

test "notes that are too long are refused, and kept through a reload" with scenarios, test_tabs {
  set_time_limit(2m)
  play(() => {
    (_, tom) = after_a_patch()
    tab = tom.open_tab("/session")
    tab.click("Check in Aiko v1 vs Mara v2")
    enter(tab, "Broken", "拳".repeat(2_001))
    tab.click("Save report")
    expect tab.is_visible("Keep it to 2,000 characters.")
    expect tom.send(Server.pairings.record(aiko, mara)).reports.size == 1

    tab.reload()
    expect versions(tab) == (1, 2) and entered(tab) == ("Broken", "拳".repeat(2_001))
    write_notes(tab, "拳".repeat(2_000))
    tab.click("Save report")
    expect tom.send(Server.pairings.record(aiko, mara)).reports.map(it => copy it.note)
      == ["拳".repeat(2_000), ""]
    expect title_and_status(tom, aiko, mara) == ("Aiko v1 vs Mara v2", :broken)
    expect tab.address() == "/session"
  })
}
