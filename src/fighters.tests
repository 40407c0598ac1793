import test_tabs { css }
import server/scenarios { TestClient, anonymous }
import ./account { joined }
import ./main { play }
import ./people { designer, tester }

// Returns the new fighter's id.
pub fn add_fighter(designer: TestClient, name: Str) -> Int {
  designer.send(Server.fighters.add(Profile { name, style: "" }))
}

test "a designer adds fighters, and can't use a name twice" with scenarios, test_tabs {
  play(() => {
    tab = designer("dee").open_tab("/fighters")
    expect tab.is_visible("There are no fighters yet.")
    tab.click("Add a fighter")
    for name in ["Mara", "Bruno", " mara"] {
      tab.type("Name", name)
      tab.click("Add")
    }

    expect tab.is_visible("There's already a fighter called Mara.")
    tab.click("Done")
    expect tab.texts(css("tbody td:first-child")) == ["Bruno", "Mara"]
  })
}

test "only a designer adds a fighter, and only the team sees the roster" with scenarios, test_tabs {
  play(() => {
    (tom, stranger) = (tester("tom"), joined("mal"))
    expect not tom.open_tab("/fighters").is_visible("Add a fighter")
    expect add_fighter(tom, "Mara") fails e and e.message == "Only a designer can do that."
    expect add_fighter(stranger, "Mara") fails e and e.kind is :forbidden
    expect stranger.send(Server.fighters.list()) fails e and e.kind is :forbidden
    expect anonymous().send(Server.fighters.list()) fails e and e.kind is :signed_out
    expect tom.send(Server.fighters.list()).is_empty()
  })
}
