import test_tabs { css, in_row, open_tab }
import server/scenarios { anonymous, becomes_true, checkpoint, wait }
import ./main { play }
import ./pairings
import ./reset
import ./testing/accounts { designer, id_of, invited, join_by_form, joined, mailed_code, signed_in }
import ./testing/teams { after_a_patch, aiko, ilya }

test "a lead invites someone as a lead, demotes them, and disables them" with scenarios, test_tabs {
  play(() => {
    (office, since) = (signed_in("admin").open_tab("/"), checkpoint())
    office.click("People")
    office.click("Invite someone")
    office.type("Their name", "ann")
    office.type("Their email", "ann@example.com")
    office.type("Their role", "lead")
    office.click("Invite")
    anonymous().send(Server.reset.set_password(mailed_code("ann", since), "a-password"))

    ann = signed_in("ann")
    expect ann.send(Server.people.list()).size == 2
    office.click("Manage ann@example.com")
    office.click("Make a tester")
    expect ann.send(Server.people.list()) fails e and e.kind is :forbidden
    office.click("Manage ann@example.com")
    office.click("Disable")
    expect ann.send(Server.people.list()) fails e and e.kind is :signed_out
  })
}

test "a lead withdraws an invitation" with scenarios, test_tabs {
  play(() => {
    _ = after_a_patch()
    admin = signed_in("admin")
    admin.send(Server.people.invite("Ann", "ann@example.com", :tester))
    office = admin.open_tab("/people")
    office.click("Manage ann@example.com")
    office.click("Withdraw the invitation")
    expect office.texts(css("tbody td:nth-child(2)")).sorted()
      == ["admin@example.com", "dee@example.com", "tom@example.com"]
  })
}

test "a disabled tester's reports still count, and they can be enabled again"
    with scenarios, test_tabs {
  play(() => {
    (dee, _) = after_a_patch()
    office = signed_in("admin").open_tab("/people")
    office.click("Manage tom@example.com")
    office.click("Disable")
    expect office.texts(in_row("tom@example.com", css(".badge"))) == ["Disabled"]
    record = dee.send(Server.pairings.record(aiko, ilya))
    expect record.standing.status is :broken and record.reports[0].tester == "tom"

    office.click("Manage tom@example.com")
    office.click("Enable")
    expect office.count(css("tbody .badge")) == 0
    expect signed_in("tom").send(Server.account.me()).role is :tester
  })
}

test "the team's search finds the badges that its rows show" with scenarios, test_tabs {
  play(() => {
    admin = signed_in("admin")
    admin.send(Server.people.set_disabled(invited("tom").1, true))
    admin.send(Server.people.invite("ann", "ann@example.com", :designer))
    tab = admin.open_tab("/people")
    for (words, email) in [
      ("Disabled", "tom@example.com"), ("invited designer", "ann@example.com"),
      ("lead", "admin@example.com"),
    ] {
      tab.type(css("input[type=search]"), words)
      wait(1s)
      expect tab.texts(css("tbody td:nth-child(2)")) == [email]
    }
  })
}

test "a designer can't invite anyone or give a role" with scenarios {
  play(() => {
    (dee, (_, tom_id)) = (designer("dee"), invited("tom"))
    expect dee.send(Server.people.invite("cy", "cy@example.com", :tester)) fails e
      and e.kind is :forbidden
    expect dee.send(Server.people.set_role(tom_id, :waiting)) fails e and e.kind is :forbidden
    expect dee.send(Server.people.set_disabled(tom_id, true)) fails e and e.kind is :forbidden
  })
}

test "a lead can disable another, even the first, but not themselves" with scenarios {
  play(() => {
    ((ann, ann_id), first) = (invited("ann", :lead), signed_in("admin"))
    ann.send(Server.people.set_disabled(id_of(ann, "admin"), true))
    expect first.send(Server.people.list()) fails e and e.kind is :signed_out
    expect ann.send(Server.people.set_disabled(ann_id, true)) fails e and e.kind is :forbidden
  })
}

test "a newcomer waits, and gets the board as soon as a lead lets them in"
    with scenarios, test_tabs {
  play(() => {
    (tab, _) = (open_tab("/"), joined("mal"))
    join_by_form(tab, "ann")
    expect tab.is_visible("A team lead has to let you in first.")

    office = signed_in("admin").open_tab("/people", browser: "office")
    expect office.texts(css(".waiting-count")) == ["2"]
    office.click("Turn mal@example.com away")
    office.click("Let ann@example.com in as a designer")
    expect office.count(css(".waiting-count")) == 0
    expect becomes_true(15s, () => tab.is_visible("Set up the roster"))
  })
}
