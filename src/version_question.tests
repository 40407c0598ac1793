// The check-in form asks which version was played, if a fighter was changed while the tab was open.
import calls { Edit }
import test_tabs { BrowserTab, css }
import server/scenarios { TestClient, wait }
import ../share/pairing { Side }
import ./board { three_fighters }
import ./changes
import ./main { play }
import ./pairings
import ./people
import ./rows { ChangeNote }
import ./testing/accounts { invited, signed_in }
import ./testing/game { add_fighter, change, spar, title_and_status }
import ./testing/screens { listed }

const mara = 1
const bruno = 2
const aiko = 3

// Mara and Bruno are at v2. Every pairing was played at v1, and Mara against Aiko longest ago.
fn a_day_after_a_patch() -> (TestClient, TestClient) {
  (dee, tom) = three_fighters()
  for (a, b) in [(1, 3), (2, 3), (1, 2), (1, 1), (2, 2), (3, 3)] {
    spar(tom, a, b)
    wait(1m)
  }

  change(dee, mara, "Slower knee")
  change(dee, bruno, "Taller")
  wait(25h)
  (dee, tom)
}

// The fighters whom the form is asking about, from left to right.
pub fn asked(tab: BrowserTab) -> List<Text> {
  question = " was changed while this page was open. Which version did you play?"
  tab.texts(css(".corner .alert"))
    .filter_map(it => it.strip_suffix(question).map(name => Text(name)))
}

// A version that hasn't been chosen is "".
pub fn versions(tab: BrowserTab) -> (Text, Text) {
  (tab.value("First fighter's version"), tab.value("Second fighter's version"))
}

pub fn save(tab: BrowserTab, verdict: Str = "Sound") {
  tab.click(verdict)
  tab.click("Save report")
  wait(10s)  // for its toast to go, which in a real browser can cover the next form's button
}

// Goes by links, since loading another screen would start afresh.
fn open_blank_form(tab: BrowserTab, first: Str, second: Str) {
  tab.click("Board")
  tab.click("Check in")
  name_both(tab, first, second)
}

pub fn name_both(tab: BrowserTab, first: Str, second: Str) {
  tab.type("First fighter", first)
  tab.type("Second fighter", second)
}

test "a tester whose card changed while they played is asked, until they report on the new version"
    with scenarios, test_tabs {
  set_time_limit(2m)
  play(() => {
    (dee, tom) = a_day_after_a_patch()
    tab = tom.open_tab("/session")
    expect listed(tab)[0] == "Mara v2 vs Aiko v1"
    change(dee, mara, "Faster knee")
    wait(2h)
    tab.click("Check in Mara v3 vs Aiko v1")
    save(tab)
    expect title_and_status(tom, mara, aiko) == ("Mara v1 vs Aiko v1", :outdated)
    expect asked(tab) == ["Mara"] and versions(tab) == ("", "1")
    expect tab.texts(css(".corner:first-child .note")) == ["Faster knee"]
    expect tab.texts(css(".corner:first-child .note + small")) == ["v3 · dee · 2 hours ago"]

    tab.type("First fighter's version", "v2")
    tab.click("Save report")
    expect title_and_status(tom, mara, aiko) == ("Mara v2 vs Aiko v1", :outdated)
    expect listed(tab).any(title => title.contains("Mara v3"))

    open_blank_form(tab, "Mara", "Bruno")
    expect asked(tab) == ["Mara"] and versions(tab) == ("", "2")
    tab.type("First fighter's version", "v3 (latest)")
    save(tab)
    expect title_and_status(tom, mara, bruno) == ("Mara v3 vs Bruno v2", :fresh)

    open_blank_form(tab, "Mara", "Aiko")
    expect asked(tab) == [] and versions(tab) == ("3", "1")

    // A report on an older version doesn't put the remembered one back.
    tab.type("First fighter's version", "v1")
    save(tab)
    open_blank_form(tab, "Mara", "Aiko")
    expect asked(tab) == [] and versions(tab) == ("3", "1")
  })
}

test "swapping the corners, reloading and a new opponent answer nothing" with scenarios, test_tabs {
  play(() => {
    (dee, tom) = a_day_after_a_patch()
    tab = tom.open_tab("/")
    change(dee, mara, "Faster knee")
    change(dee, mara, "Longer reach")
    change(dee, bruno, "Shorter")
    open_blank_form(tab, "Bruno", "Mara")
    expect asked(tab) == ["Bruno", "Mara"]
    expect tab.texts(css(".corner .note")) == ["Shorter", "Longer reach", "Faster knee"]

    name_both(tab, "Mara", "Bruno")
    tab.reload()
    expect asked(tab) == ["Mara", "Bruno"] and versions(tab) == ("", "")
    expect tab.texts(css(".corner .note")) == ["Longer reach", "Faster knee", "Shorter"]
    tab.type("Second fighter", "Aiko")
    expect asked(tab) == ["Mara"] and versions(tab) == ("", "1")

    tab.type("Second fighter", "Bruno")
    tab.type("First fighter's version", "v4 (latest)")
    save(tab)
    expect title_and_status(tom, mara, bruno) == ("Mara v1 vs Bruno v1", :outdated)
    expect tab.count(css(".field-error")) == 1
  })
}

test "an answer lasts through a reload or Back, and doesn't pass to the next fighter in that corner"
    with scenarios, test_tabs {
  play(() => {
    (dee, tom) = a_day_after_a_patch()
    tab = tom.open_tab("/")
    for fighter in [mara, bruno] { change(dee, fighter) }
    open_blank_form(tab, "Mara", "Aiko")
    tab.type("First fighter's version", "v3 (latest)")
    if each(false, true) {
      tab.reload()
    } else {
      tab.click("Activity")
      tab.back()
    }

    expect asked(tab) == [] and versions(tab) == ("3", "1")
    tab.type("First fighter", "Bruno")
    expect asked(tab) == ["Bruno"] and versions(tab) == ("", "1")
  })
}

test "a mirror match is asked about once" with scenarios, test_tabs {
  play(() => {
    (dee, tom) = a_day_after_a_patch()
    tab = tom.open_tab("/pairings/1/1")

    // The button may still have v2 in its link, if the news hasn't reached the screen.
    is_behind = each(false, true)
    if is_behind { tab.set_network(:offline) }
    change(dee, mara, "Faster knee")
    wait(5s)
    expect tab.texts(css("h1"))
      == [if is_behind { "Mara v2 vs Mara v2" } else { "Mara v3 vs Mara v3" }]
    tab.set_network(:ok)
    tab.click("Check in")
    expect asked(tab) == ["Mara"] and versions(tab) == ("", "")
    expect tab.texts(css(".corner .note")) == ["Faster knee"]
    tab.type(each("First fighter's version", "Second fighter's version"), "v2")
    save(tab, "Broken")
    expect title_and_status(tom, mara, mara) == ("Mara v2 vs Mara v2", :outdated)
    expect tom.send(Server.pairings.record(mara, mara)).standing.has_fix_to_confirm
  })
}

test "a taken bout isn't asked about, though another opponent is" with scenarios, test_tabs {
  set_time_limit(2m)
  play(() => {
    (dee, tom) = a_day_after_a_patch()
    tab = tom.open_tab("/session")
    version = each(2, 3)
    title = "Mara v{version} vs Aiko v1"
    if version == 2 { tab.click("Take {title}") }
    change(dee, mara)
    wait(5s)
    if version == 3 { tab.click("Take {title}") }
    if each(false, true) {
      tab.click("Check in {title}")
    } else {
      open_blank_form(tab, "Mara", "Aiko")
    }

    expect asked(tab) == [] and versions(tab) == ("{version}", "1")

    tab.reload()
    tab.type("Second fighter", "Bruno")
    expect asked(tab) == ["Mara"]
    tab.type("Second fighter", "Aiko")
    save(tab)
    expect title_and_status(tom, mara, aiko).0 == title
  })
}

test "there's no question for someone else's change, a rewording, or a post after the form opened"
    with scenarios, test_tabs {
  play(() => {
    (dee, tom) = a_day_after_a_patch()
    tab = tom.open_tab("/session")
    change(dee, bruno)
    reworded = Edit<ChangeNote>.of("Slower knee", "Slower clinch knee")
    _ = dee.send(Server.changes.correct(Side { fighter: mara, version: 2 }, reworded))
    wait(5s)
    tab.click("Check in Mara v2 vs Aiko v1")
    expect asked(tab) == [] and versions(tab) == ("2", "1")

    change(dee, mara)
    wait(5s)
    if each(false, true) {
      tab.reload()
      name_both(tab, "Aiko", "Mara")
    }

    expect asked(tab) == []
    save(tab)
    expect title_and_status(tom, mara, aiko) == ("Mara v2 vs Aiko v1", :outdated)

    // The reload forgot nothing.
    open_blank_form(tab, "Mara", "Bruno")
    expect asked(tab) == ["Mara", "Bruno"]
  })
}

test "a new tab starts afresh, as does a reload of another screen" with scenarios, test_tabs {
  play(() => {
    (dee, tom) = a_day_after_a_patch()
    earlier = tom.open_tab("/session")
    change(dee, mara)
    wait(10m)
    is_reloaded = each(false, true)
    if is_reloaded { earlier.reload() }
    tab = if is_reloaded { earlier } else { tom.open_tab(each("/", "/check-in")) }
    open_blank_form(tab, "Mara", "Aiko")
    expect asked(tab) == [] and versions(tab) == ("3", "1")
    expect tab.texts(css(".alert"))
      == ["v3 is less than an hour old. If you played before it was posted, choose v2."]

    open_blank_form(earlier, "Mara", "Aiko")
    expect asked(earlier).is_empty() == is_reloaded
  })
}

test "a fighter who is added later is remembered at v1" with scenarios, test_tabs {
  play(() => {
    (dee, tom) = a_day_after_a_patch()
    tab = tom.open_tab("/activity")
    change(dee, add_fighter(dee, "Ilya"), "Lower stance")
    _ = add_fighter(dee, "Wen")
    open_blank_form(tab, "Ilya", "Wen")
    expect asked(tab) == ["Ilya"] and versions(tab) == ("", "1")
    expect tab.texts(css(".corner:first-child .note")) == ["Lower stance"]
  })
}

test "a newcomer's tab remembers from when they're let in" with scenarios, test_tabs {
  play(() => {
    (dee, _) = a_day_after_a_patch()
    (ann, id) = invited("ann", :waiting)
    tab = ann.open_tab(each("/", "/account"))
    change(dee, bruno)
    signed_in("admin").send(Server.people.set_role(id, :tester))
    wait(15s)
    change(dee, mara)
    open_blank_form(tab, "Mara", "Bruno")
    expect asked(tab) == ["Mara"] and versions(tab) == ("", "3")
  })
}

test "a reload answers nothing in a browser that can't store anything" with scenarios, test_tabs {
  play(() => {
    (dee, tom) = a_day_after_a_patch()
    tab = tom.open_tab("/forgot-password")
    tab.set_storage_full(true)
    tab.visit("/")
    change(dee, mara)
    open_blank_form(tab, "Bruno", "Aiko")
    tab.reload()
    tab.type("First fighter", "Mara")
    expect asked(tab) == ["Mara"] and versions(tab) == ("", "1")
  })
}
