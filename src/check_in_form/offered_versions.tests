// With no choice, bout, question or sheet to go by, the form offers the version that the tab
// remembers, or an older one that's in its link.
import test_tabs { css }
import server/scenarios { wait }
import ../main { play }
import ../testing/form { asked, filled_in, name_fighter, named, open_blank_form, versions }
import ../testing/game { add_fighter, change }
import ../testing/teams { after_a_patch, aiko, bruno, mara, two_fighters }

test "a new tab starts afresh, as does a reload of another screen" with scenarios, test_tabs {
  play(() => {
    (dee, tom) = after_a_patch()
    earlier = tom.open_tab("/session")
    change(dee, mara)
    wait(10m)
    is_reloaded = each(false, true)
    if is_reloaded { earlier.reload() }
    tab = if is_reloaded { earlier } else { tom.open_tab(each("/", "/check-in")) }
    open_blank_form(tab, "Mara", "Aiko")
    expect asked(tab) == [] and versions(tab) == (3, 1)
    expect tab.texts(css(".alert"))
      == ["v3 is less than an hour old. If you played before it was posted, choose v2."]

    open_blank_form(earlier, "Mara", "Aiko")
    expect asked(earlier).is_empty() == is_reloaded
  })
}

test "a tester is warned of a version that may be newer than their bout" with scenarios, test_tabs {
  play(() => {
    (dee, tom) = two_fighters()
    change(dee, aiko)
    wait(2h)
    change(dee, bruno)
    wait(10m)
    expect filled_in(tom, "Aiko", "Bruno", "Sound").texts(css(".corner:last-child .alert"))
      == ["v2 is less than an hour old. If you played before it was posted, choose v1."]
    expect filled_in(tom, "Aiko", "Aiko", "Sound").count(css(".alert")) == 0
  })
}

test "a fighter who is added and changed while the form is open starts at v1 there"
    with scenarios, test_tabs {
  play(() => {
    (dee, tom) = two_fighters()
    tab = filled_in(tom, "Aiko", "Bruno", "Sound")
    abe = add_fighter(dee, "Abe")
    change(dee, abe)
    wait(5s)
    name_fighter(tab, :second, "Abe")
    expect named(tab) == (aiko, abe)
    expect tab.texts(css(".corner:last-child select:not([aria-label]) option"))
      == ["Abe", "Aiko", "Bruno"]
    expect tab.has_text(css(".alert"), "Abe is now at v2. Your report will be saved for v1")
  })
}

test "a form that's returned to keeps its versions, though the tab now remembers later ones"
    with scenarios, test_tabs {
  play(() => {
    (dee, tom) = after_a_patch()
    tab = tom.open_tab("/check-in")
    name_fighter(tab, :first, "Mara")
    change(dee, mara)
    tab.click("Activity")
    tab.reload()
    tab.back()
    name_fighter(tab, :second, "Aiko")
    expect versions(tab) == (2, 1)
  })
}
