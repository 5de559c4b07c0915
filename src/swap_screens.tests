// A member's screen for putting a swap together and making it.
import test_tabs { css }
import server/scenarios { becomes_true, wait }
import ../share/produce { Offer }
import ./main { play }
import ./testing/farm { dill_plan, in_box, new_farm, set_offers }
import ./testing/screens { tiles }
import ./testing/vegetables { dill, giving, taking, tomatoes }

test "a member builds a swap, and another sees what they gave" with scenarios, test_tabs {
  play(() => {
    farm = new_farm(dill_plan(4))
    (ann, bo) = (farm.ann.open_tab("/"), farm.bo.open_tab("/"))
    expect tiles(ann, ".crate") == ["Dill ×2", "Onions ×3"]
    expect ann.texts(css(".cloth small")) == ["bulb · 1 pt", "pint · 5 pts"]
    expect ann.texts(css("nav a")) == ["My box"]
    ann.click("Take Tomatoes")
    expect ann.texts(css(".picked .verb")) == ["Take 1 of 2"]
    ann.click("Give Dill")
    expect ann.is_visible("You need to give up 2 more points.")
      and ann.is_disabled("Make this swap")
    ann.click("Give Dill")
    expect ann.is_disabled("Give Dill")
    expect ann.texts(css(".tray h3")) == ["You give 6 points", "You take 5 points"]
    expect ann.texts(css(".picks button")) == ["2 × Dill", "1 × Tomatoes"]
    expect ann.is_visible("You'll have 1 point to spend.")
    ann.click("Make this swap")

    expect tiles(ann, ".crate") == ["Onions ×3", "Tomatoes ×1"]
    expect ann.is_visible("1 point to spend") and not ann.is_visible("Make this swap")
    expect becomes_true(3s, () => tiles(bo, ".cloth") == ["Dill ×2", "Onions ×1", "Tomatoes ×1"])
    expect tiles(bo, ".crate") == ["Dill ×2", "Onions ×3"] and bo.is_visible("0 points to spend")

    ann.click("Take Onions")
    expect ann.is_visible("You'll have 0 points to spend.")
    ann.click("One fewer Onions")
    expect not ann.is_visible("Make this swap")
  })
}

test "of two who reach for the last onion, the slower is told and gives nothing"
    with scenarios, test_tabs {
  play(() => {
    farm = new_farm(dill_plan(4))
    (ann, bo) = (farm.ann.open_tab("/"), farm.bo.open_tab("/"))
    for tab in [ann, bo] {
      tab.click("Give Dill")
      tab.click("Take Onions")
    }

    bo.set_network(:late_request(2s))
    bo.click("Make this swap")
    ann.click("Make this swap")
    expect becomes_true(
      9s,
      () => bo.is_visible("Nothing was swapped. The table has run out of Onions."),
    )
    expect in_box(farm.bo) == [2, 3, 0] and in_box(farm.ann) == [1, 4, 0]
    expect bo.is_enabled("One fewer Onions")
  })
}

test "a tray is stopped if the farmer changes what it's worth" with scenarios, test_tabs {
  play(() => {
    farm = new_farm(dill_plan(4))
    tab = farm.ann.open_tab("/")
    tab.click("Give Dill")
    set_offers(farm.farmer, farm.week, [Offer { ..dill, points: 1 }])
    expect becomes_true(3s, () => tab.is_disabled("Make this swap"))
    expect tab.is_visible("The farm has just changed Dill, so please take another look.")
  })
}

test "a swap is made once, whatever the network does" with scenarios, test_tabs {
  play(() => {
    farm = new_farm(dill_plan(4))
    tab = farm.ann.open_tab("/")
    tab.click("Give Dill")
    tab.set_network(each(:lost_request(1), :lost_reply(1), :repeat(5s)))
    tab.click("Make this swap")
    wait(45s)
    expect in_box(farm.ann) == [1, 3, 0] and tab.is_visible("3 points to spend")
  })
}

test "whatever is pressed while a swap is being sent, the tray shows what's swapped"
    with scenarios, test_tabs {
  play(() => {
    farm = new_farm(dill_plan(4))
    tab = farm.ann.open_tab("/")
    tab.click("Give Dill")
    tab.set_network(:late_request(5s))
    tab.click("Make this swap")
    pressed = each("Take Onions", "Give Dill", "Tomatoes for 2 × Dill", "One fewer Dill", "Clear")
    if tab.is_enabled(pressed) { tab.click(pressed) }
    expect tab.texts(css(".picks button")) == ["1 × Dill"]
    expect becomes_true(30s, () => tab.is_visible("Swapped!"))
    wait(10s)  // for the page's second try to arrive too
    expect in_box(farm.ann) == [1, 3, 0] and tab.is_enabled("Take Onions")
  })
}

test "at the cutoff, a screen that's open shows the final box" with scenarios, test_tabs {
  play(() => {
    farm = new_farm(dill_plan(4))
    _ = farm.swap(farm.ann, [giving(2, dill), taking(1, tomatoes)])
    wait(58m)
    tab = farm.ann.open_tab("/")
    tab.click("Give Onions")
    expect becomes_true(3m, () => tab.is_visible("Closed")) and not tab.is_visible("Make this swap")
    expect tiles(tab, ".crate") == ["Dill ×0", "Onions ×3", "Tomatoes ×1"]
    expect tab.texts(css(".tile .badge")) == ["You gave 2", "You took 1"]
  })
}
