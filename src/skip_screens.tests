// The screens for skipping a week.
import test_tabs { css }
import server/scenarios { becomes_true, wait }
import ./main { play }
import ./testing/farm { kale_plan, new_farm, post_week, set_share }
import ./testing/screens { table_rows, tiles }
import ./testing/vegetables { corn, giving, kale, leek, taking }

test "a member skips a week once they've confirmed, and gets their box after all"
    with scenarios, test_tabs {
  play(() => {
    farm = new_farm()
    _ = post_week(farm.farmer, kale_plan(11))
    _ = farm.swap(farm.ann, [giving(1, leek), giving(1, corn), taking(1, kale)])
    tab = farm.ann.open_tab("/")
    tab.click("Skip this week")
    expect tab.is_visible("Skip your box for Thursday, Mar 4?")
    tab.click("Cancel")
    expect tiles(tab, ".crate") == ["Corn ×3", "Kale ×3"]

    tab.click("Skip this week")
    tab.click("Skip it")
    expect tab.texts(css("h2")) == ["Skipped", "Your swaps"]
      and not tab.is_visible("Skip this week")
    expect tab.count(css(".tile")) == 0
    tab.click("Other weeks")
    expect tab.texts(css("[role=menuitemradio]")) == ["Mar 11, 2027", "Mar 4, 2027 Skipped"]
    tab.press("escape")

    tab.click("Get my box after all")
    expect tiles(tab, ".crate") == ["Corn ×4", "Kale ×2", "Leek ×1"]
    expect tiles(tab, ".cloth") == ["Kale ×1", "Leek ×2"] and tab.is_visible("0 points to spend")
    expect tab.texts(css(".history del")) == ["Gave 1 × Leek and 1 × Corn for 1 × Kale"]
    expect tab.is_visible("Undone") and tab.is_visible("Skip this week")
  })
}

test "a swap that arrives after its member has skipped is refused" with scenarios, test_tabs {
  play(() => {
    farm = new_farm()
    tab = farm.cy.open_tab("/")
    tab.click("Give Kale")
    tab.set_network(:late_request(2s))
    tab.click("Make this swap")
    farm.skip(farm.cy)
    tab.set_network(:ok)
    expect becomes_true(10s, () => tab.screen().contains("You've skipped that week."))
    expect becomes_true(10s, () => tab.is_visible("Skipped"))
    expect farm.slips() == ["Ann: ", "Bo: ", "Di: "]
  })
}

test "a member is told why they can't skip" with scenarios, test_tabs {
  play(() => {
    farm = new_farm()
    _ = farm.swap(farm.ann, [giving(1, corn)])
    _ = farm.swap(farm.bo, [giving(1, leek), taking(1, corn)])
    tab = farm.ann.open_tab("/")
    tab.click("Skip this week")
    tab.click("Skip it")
    expect tab.screen().contains("The table no longer has all the Corn that you gave.")
    expect tiles(tab, ".crate") == ["Corn ×3", "Kale ×2", "Leek ×1"]
  })
}

test "the buttons about skipping aren't offered after the cutoff, or without a share"
    with scenarios, test_tabs {
  play(() => {
    farm = new_farm()
    _ = farm.swap(farm.ann, [giving(1, corn)])
    set_share(farm.farmer, "Ann", false)
    tab = farm.ann.open_tab("/")
    expect tab.is_visible("On the swap table") and not tab.is_visible("Skip this week")

    farm.skip(farm.cy)
    wait(1h)
    (away, home) = (farm.cy.open_tab("/"), farm.bo.open_tab("/"))
    expect away.texts(css("h2")) == ["Skipped"] and not away.is_visible("Get my box after all")
    expect home.is_visible("In your box") and not home.is_visible("Skip this week")
  })
}

test "the farmer sees who has skipped, and the lists leave them out" with scenarios, test_tabs {
  set_time_limit(2m)
  play(() => {
    farm = new_farm()
    tab = farm.farmer.open_tab("/weeks/{farm.week}")
    expect not tab.is_visible("Skipped this week")
    farm.skip(farm.cy)
    tab.reload()
    expect tab.texts(css(".skipped li")) == ["#3 Cy"] and tab.texts(css(".stats dd"))[0] == "3"
    expect table_rows(tab) == [
      "Corn ear | 12 | 1 | 4 | 0 | 0 | 0 | 0",
      "Kale bunch | 7 | 3 | 2 | 1 | 0 | 0 | 1",
      "Leek piece | 5 | 2 | 1 | 2 | 0 | 0 | 2",
    ]

    tab.click("Packing")
    expect tab.is_visible("Fill 3 standard boxes")
    expect tab.texts(css(".names span")) == ["#1 Ann", "#2 Bo", "#4 Di"]

    for member in [farm.di, farm.ann, farm.bo] { farm.skip(member) }

    tab.visit("/weeks/{farm.week}")
    expect tab.texts(css(".skipped li")) == ["#1 Ann", "#2 Bo", "#3 Cy", "#4 Di"]
    expect not tab.screen().contains("Nobody has a share yet")
  })
}
