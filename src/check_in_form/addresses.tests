// People have the form's addresses in their history and bookmarks, so these are spelled out.
import test_tabs { css }
import server/scenarios
import ../main { play }
import ../testing/form {
  asked, choose_version, name_fighter, named, open_blank_form, save, versions,
}
import ../testing/game { change, title_and_status }
import ../testing/teams { after_a_patch, aiko, bruno, mara }

test "a link keeps an older version, gives way on a later one, and says where to go next"
    with scenarios, test_tabs {
  play(() => {
    (_, tom) = after_a_patch()
    tab = tom.open_tab("/check-in?a=4&av=9&b=2&bv=1&then=session")
    expect named(tab) == (mara, bruno) and versions(tab) == (2, 1)
    expect tab.has_text(css(".corner .warning"), "Bruno is now at v3.")
    save(tab)
    expect tab.address() == "/session"
    expect title_and_status(tom, bruno, mara) == ("Bruno v1 vs Mara v2", :outdated)
  })
}

test "a link with two versions of one fighter opens at the first" with scenarios, test_tabs {
  play(() => {
    tab = after_a_patch().1.open_tab("/check-in?a=4&av=1&b=4&bv=2")
    expect named(tab) == (mara, mara) and versions(tab) == (1, 1)
  })
}

test "a link to a fighter who doesn't exist leaves that corner empty" with scenarios, test_tabs {
  play(() => {
    tab = after_a_patch().1.open_tab("/check-in?a=99&av=1&b=2&bv=3")
    expect named(tab) == (none, bruno)
    save(tab)
    expect tab.count(css(".field-error")) == 1 and tab.address().starts_with("/check-in")
  })
}

test "an open form's address has its questions, choices and offers" with scenarios, test_tabs {
  play(() => {
    (dee, tom) = after_a_patch()
    tab = tom.open_tab("/")
    change(dee, aiko)
    open_blank_form(tab, "Mara", "Bruno")
    choose_version(tab, :second, 2)
    id = (tab.address().cut_text("opened=").1 else "").first_bytes(36)
    expect tab.address()
      == "/check-in?ask=1&opened={id}&a=4&av=2&offers=4v2&b=2&bv=2&offers=2v3&chosen=2"
  })
}

test "an address from before the form kept its offers is still the same form"
    with scenarios, test_tabs {
  play(() => {
    tab = after_a_patch().1.open_tab("/check-in?a=4&av=1&b=2&bv=2&ask=3&opened=true")
    expect versions(tab) == (1, 2)
    name_fighter(tab, :second, "Ilya")
    expect asked(tab) == ["Ilya"] and versions(tab) == (1, none)
  })
}
