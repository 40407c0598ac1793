// The check-in form asks which version was played, if a fighter was changed while the tab was open.
import calls { Edit }
import test_tabs { css }
import server/scenarios { wait }
import ../../share/pairing { Side }
import ../changes
import ../main { play }
import ../pairings
import ../people
import ../rows { ChangeNote }
import ../testing/accounts { invited, signed_in }
import ../testing/form {
  asked, choose_version, name_both, name_fighter, open_blank_form, save, versions,
}
import ../testing/game { add_fighter, change, title_and_status }
import ../testing/screens { session_list }
import ../testing/teams { after_a_patch, aiko, bruno, mara }

test "a tester whose card changed while they played is asked, until they report on the new version"
    with scenarios, test_tabs {
  set_time_limit(2m)
  play(() => {
    (dee, tom) = after_a_patch()
    tab = tom.open_tab("/session")
    expect session_list(tab)[0] == "Aiko v1 vs Mara v2"
    change(dee, mara, "Faster knee")
    wait(2h)
    tab.click("Check in Aiko v1 vs Mara v3")
    save(tab)
    expect title_and_status(tom, mara, aiko) == ("Aiko v1 vs Mara v1", :outdated)
    expect asked(tab) == ["Mara"] and versions(tab) == (1, none)
    expect tab.texts(css(".corner:last-child .note")) == ["Faster knee"]
    expect tab.texts(css(".corner:last-child .note + small")) == ["v3 · dee · 2 hours ago"]

    choose_version(tab, :second, 2)
    tab.click("Save report")
    expect title_and_status(tom, mara, aiko) == ("Aiko v1 vs Mara v2", :outdated)
    expect session_list(tab).any(title => title.contains("Mara v3"))

    open_blank_form(tab, "Mara", "Bruno")
    expect asked(tab) == ["Mara"] and versions(tab) == (none, 3)
    choose_version(tab, :first, 3)
    save(tab)
    expect title_and_status(tom, mara, bruno) == ("Bruno v3 vs Mara v3", :fresh)

    open_blank_form(tab, "Mara", "Aiko")
    expect asked(tab) == [] and versions(tab) == (3, 1)

    // A report on an older version doesn't put the remembered one back.
    choose_version(tab, :first, 1)
    save(tab)
    open_blank_form(tab, "Mara", "Aiko")
    expect asked(tab) == [] and versions(tab) == (3, 1)
  })
}

test "swapping the corners, reloading and a new opponent answer nothing" with scenarios, test_tabs {
  play(() => {
    (dee, tom) = after_a_patch()
    tab = tom.open_tab("/")
    change(dee, mara, "Faster knee")
    change(dee, mara, "Longer reach")
    change(dee, bruno, "Shorter")
    open_blank_form(tab, "Bruno", "Mara")
    expect asked(tab) == ["Bruno", "Mara"]
    expect tab.texts(css(".corner .note")) == ["Shorter", "Longer reach", "Faster knee"]

    name_both(tab, "Mara", "Bruno")
    tab.reload()
    expect asked(tab) == ["Mara", "Bruno"] and versions(tab) == (none, none)
    expect tab.texts(css(".corner .note")) == ["Longer reach", "Faster knee", "Shorter"]
    name_fighter(tab, :second, "Aiko")
    expect asked(tab) == ["Mara"] and versions(tab) == (none, 1)

    name_fighter(tab, :second, "Bruno")
    choose_version(tab, :first, 4)
    save(tab)
    expect title_and_status(tom, mara, bruno) == ("Bruno v1 vs Mara v1", :outdated)
    expect tab.count(css(".field-error")) == 1
  })
}

test "a mirror match is asked about once" with scenarios, test_tabs {
  play(() => {
    (dee, tom) = after_a_patch()
    tab = tom.open_tab("/pairings/{mara}/{mara}")

    // The button may still have v2 in its link, if the news hasn't reached the screen.
    is_behind = each(false, true)
    if is_behind { tab.set_network(:offline) }
    change(dee, mara, "Faster knee")
    wait(5s)
    expect tab.texts(css("h1"))
      == [if is_behind { "Mara v2 vs Mara v2" } else { "Mara v3 vs Mara v3" }]
    tab.set_network(:ok)
    tab.click("Check in")
    expect asked(tab) == ["Mara"] and versions(tab) == (none, none)
    expect tab.texts(css(".corner .note")) == ["Faster knee"]
    choose_version(tab, each(:first, :second), 2)
    save(tab, "Broken")
    expect title_and_status(tom, mara, mara) == ("Mara v2 vs Mara v2", :outdated)
    expect tom.send(Server.pairings.record(mara, mara)).standing.has_fix_to_confirm
  })
}

test "there's no question for someone else's change, a rewording, or a post after the form opened"
    with scenarios, test_tabs {
  play(() => {
    (dee, tom) = after_a_patch()
    tab = tom.open_tab("/session")
    change(dee, bruno)
    reworded = Edit<ChangeNote>.of("Slower knee", "Slower clinch knee")
    _ = dee.send(Server.changes.correct(Side { fighter: mara, version: 2 }, reworded))
    wait(5s)
    tab.click("Check in Aiko v1 vs Mara v2")
    expect asked(tab) == [] and versions(tab) == (1, 2)

    change(dee, mara)
    wait(5s)
    if each(false, true) {
      tab.reload()
      name_both(tab, "Mara", "Aiko")
    }

    expect asked(tab) == []
    save(tab)
    expect title_and_status(tom, mara, aiko) == ("Aiko v1 vs Mara v2", :outdated)

    // The reload forgot nothing.
    open_blank_form(tab, "Mara", "Bruno")
    expect asked(tab) == ["Mara", "Bruno"]
  })
}

test "a fighter who is added later is remembered at v1" with scenarios, test_tabs {
  play(() => {
    (dee, tom) = after_a_patch()
    tab = tom.open_tab("/activity")
    change(dee, add_fighter(dee, "Chidi"), "Lower stance")
    _ = add_fighter(dee, "Wen")
    open_blank_form(tab, "Chidi", "Wen")
    expect asked(tab) == ["Chidi"] and versions(tab) == (none, 1)
    expect tab.texts(css(".corner:first-child .note")) == ["Lower stance"]
  })
}

test "a newcomer's tab remembers from when they're let in" with scenarios, test_tabs {
  play(() => {
    (dee, _) = after_a_patch()
    (ann, id) = invited("ann", :waiting)
    tab = ann.open_tab(each("/", "/account"))
    change(dee, bruno)
    signed_in("admin").send(Server.people.set_role(id, :tester))
    wait(15s)
    change(dee, mara)
    open_blank_form(tab, "Mara", "Bruno")
    expect asked(tab) == ["Mara"] and versions(tab) == (none, 4)
  })
}

test "a reload answers nothing in a browser that can't store anything" with scenarios, test_tabs {
  play(() => {
    (dee, tom) = after_a_patch()
    tab = tom.open_tab("/forgot-password")
    tab.set_storage_full(true)
    tab.visit("/")
    change(dee, mara)
    open_blank_form(tab, "Bruno", "Aiko")
    tab.reload()
    name_fighter(tab, :first, "Mara")
    expect asked(tab) == ["Mara"] and versions(tab) == (none, 1)
  })
}
