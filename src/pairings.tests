import test_tabs { css }
import server/scenarios { wait }
import ./main { play }
import ./testing/form { save }
import ./testing/game { change, report_on, spar }
import ./testing/teams { after_a_patch, aiko, bruno, ilya, two_fighters }

test "a pairing lists its own reports, and just the changes since they last met"
    with scenarios, test_tabs {
  play(() => {
    (dee, tom) = two_fighters()
    spar(tom, aiko, bruno)
    change(dee, aiko, "Played already")
    spar(dee, bruno, aiko, :broken, "Endless knee")
    change(dee, bruno, "Taller")
    wait(48h)
    change(dee, aiko, "Slower knee")
    spar(tom, aiko, aiko)

    tab = tom.open_tab("/")
    tab.click(each("Aiko vs Bruno: Outdated, was broken", "Bruno vs Aiko: Outdated, was broken"))
    expect tab.texts(css(".banner strong")) == ["Outdated, was broken"]
    expect tab.texts(css(".banner small")) == ["Last played 2 days ago"]
    expect tab.texts(css(".change .note")) == ["Slower knee", "Taller"]
    expect tab.texts(css(".report h3"))
      == ["Broken: Aiko v2 vs Bruno v1", "Sound: Aiko v1 vs Bruno v1"]
    expect tab.count(css(".report"), showing: "superseded") == 2

    tab.click("Check in")
    save(tab)
    tab.visit("/pairings/{bruno}/{aiko}")
    expect tab.texts(css("h1")) == ["Bruno v2 vs Aiko v3"]
    expect tab.texts(css(".banner strong")) == ["Fresh"] and tab.count(css(".change")) == 0
    expect tab.count(css(".report"), showing: "superseded") == 2
  })
}

test "withdrawing a mistaken report puts the pairing back as it was" with scenarios, test_tabs {
  play(() => {
    (dee, tom) = two_fighters()
    spar(dee, aiko, bruno)
    change(dee, aiko)
    spar(tom, aiko, bruno, :broken)
    tab = tom.open_tab("/pairings/{aiko}/{bruno}")
    tab.click("Withdraw tom's report on Aiko v2 vs Bruno v1")
    tab.click("Withdraw it")
    expect tab.texts(css(".banner strong")) == ["Outdated"] and tab.count(css(".change")) == 1
    expect tab.has_text(css(".withdrawn"), "withdrawn by tom")
    expect tab.count(css(".report button")) == 0
  })
}

test "a mirror match lists each change once, and none if it was never tried"
    with scenarios, test_tabs {
  play(() => {
    (dee, tom) = after_a_patch()
    tab = tom.open_tab("/pairings/{bruno}/{bruno}")
    expect tab.is_visible("Changed since they last met")
    expect tab.texts(css(".change h3")) == ["Bruno v3", "Bruno v2"]
    _ = report_on(tom, (bruno, 2), (bruno, 2))
    wait(5s)
    expect tab.texts(css(".banner strong")) == ["Outdated"]
    expect tab.texts(css(".change h3")) == ["Bruno v3"]

    change(dee, ilya)
    tab.visit("/pairings/{ilya}/{ilya}")
    expect tab.texts(css(".banner strong")) == ["Never tried"]
    expect not tab.is_visible("Changed since they last met")
    expect tab.is_visible("Nobody has checked in yet.")
  })
}
