import calls { Edit }
import test_tabs { css }
import server/scenarios { becomes_true, wait }
import ../share/produce { Offer }
import ../share/shelves { expected_refusal }
import ./main { play }
import ./market { Attempt, market_after }
import ./planning { Plan }
import ./testing/farm {
  close_swaps, dill_plan, in_box, kale_plan, march, new_farm, post_week, set_offers,
}
import ./testing/screens { table_rows, tiles }
import ./testing/vegetables { dill, giving, taking, tomatoes }

test "the page expects just the refusal that the market gives" (
  earlier: List<Attempt>,
  next: Attempt,
) {
  (market, member) = (market_after(earlier), next.member())
  expected =
    expected_refusal(shelves_for(market, member), market.spare_points(member), next.moves())
  expect expected == market.refusal(member, next.moves())
}

test "a member builds a swap, and another sees what they gave" with scenarios, test_tabs {
  play(() => {
    farm = new_farm(dill_plan(4))
    (ann, bo) = (farm.ann.open_tab("/"), farm.bo.open_tab("/"))
    expect tiles(ann, ".crate") == ["Dill ×2", "Onions ×3"]
    expect ann.texts(css(".cloth small")) == ["bulb · 1 pt", "pint · 5 pts"]
    expect ann.texts(css("nav a")) == ["My box"]
    ann.click("Take Tomatoes")
    expect ann.texts(css(".picked .verb")) == ["Take 1 of 2"]
    ann.click("Give Dill")
    expect ann.is_visible("You need to give up 2 more points.")
      and ann.is_disabled("Make this swap")
    ann.click("Give Dill")
    expect ann.is_disabled("Give Dill")
    expect ann.texts(css(".tray h3")) == ["You give 6 points", "You take 5 points"]
    expect ann.texts(css(".picks button")) == ["2 × Dill", "1 × Tomatoes"]
    expect ann.is_visible("You'll have 1 point to spend.")
    ann.click("Make this swap")

    expect tiles(ann, ".crate") == ["Onions ×3", "Tomatoes ×1"]
    expect ann.is_visible("1 point to spend") and not ann.is_visible("Make this swap")
    expect becomes_true(3s, () => tiles(bo, ".cloth") == ["Dill ×2", "Onions ×1", "Tomatoes ×1"])
    expect tiles(bo, ".crate") == ["Dill ×2", "Onions ×3"] and bo.is_visible("0 points to spend")

    ann.click("Take Onions")
    expect ann.is_visible("You'll have 0 points to spend.")
    ann.click("One fewer Onions")
    expect not ann.is_visible("Make this swap")
  })
}

test "of two who reach for the last onion, the slower is told and gives nothing"
    with scenarios, test_tabs {
  play(() => {
    farm = new_farm(dill_plan(4))
    (ann, bo) = (farm.ann.open_tab("/"), farm.bo.open_tab("/"))
    for tab in [ann, bo] {
      tab.click("Give Dill")
      tab.click("Take Onions")
    }

    bo.set_network(:late_request(2s))
    bo.click("Make this swap")
    ann.click("Make this swap")
    expect becomes_true(
      9s,
      () => bo.is_visible("Nothing was swapped. The table has run out of Onions."),
    )
    expect in_box(farm.bo) == [2, 3, 0] and in_box(farm.ann) == [1, 4, 0]
    expect bo.is_enabled("One fewer Onions")
  })
}

test "a tray is stopped if the farmer changes what it's worth" with scenarios, test_tabs {
  play(() => {
    farm = new_farm(dill_plan(4))
    tab = farm.ann.open_tab("/")
    tab.click("Give Dill")
    set_offers(farm.farmer, farm.week, [Offer { ..dill, points: 1 }])
    expect becomes_true(3s, () => tab.is_disabled("Make this swap"))
    expect tab.is_visible("The farm has just changed Dill, so please take another look.")
  })
}

test "a swap is made once, whatever the network does" with scenarios, test_tabs {
  play(() => {
    farm = new_farm(dill_plan(4))
    tab = farm.ann.open_tab("/")
    tab.click("Give Dill")
    tab.set_network(each(:lost_request(1), :lost_reply(1), :repeat(5s)))
    tab.click("Make this swap")
    wait(45s)
    expect in_box(farm.ann) == [1, 3, 0] and tab.is_visible("3 points to spend")
  })
}

test "at the cutoff, a screen that's open shows the final box" with scenarios, test_tabs {
  play(() => {
    farm = new_farm(dill_plan(4))
    _ = farm.swap(farm.ann, [giving(2, dill), taking(1, tomatoes)])
    wait(58m)
    tab = farm.ann.open_tab("/")
    tab.click("Give Onions")
    expect becomes_true(3m, () => tab.is_visible("Closed")) and not tab.is_visible("Make this swap")
    expect tiles(tab, ".crate") == ["Dill ×0", "Onions ×3", "Tomatoes ×1"]
    expect tab.texts(css(".tile .badge")) == ["You gave 2", "You took 1"]
  })
}

test "the next open week is shown first, and points stay in their own week"
    with scenarios, test_tabs {
  play(() => {
    farm = new_farm(dill_plan(4))
    _ = post_week(farm.farmer, Plan { ..dill_plan(11), note: "Frost is coming." })
    _ = farm.swap(farm.ann, [giving(2, dill)])
    tab = farm.ann.open_tab("/")
    expect tab.is_visible("Your box for Thursday, Mar 4") and tab.is_visible("6 points to spend")
    tab.click("Take Tomatoes")
    tab.click("Other weeks")
    tab.click("Mar 11, 2027")
    expect tab.is_visible("Frost is coming.") and not tab.is_visible("Your swaps")
    expect tab.is_visible("Your box for Thursday, Mar 11") and tab.is_visible("0 points to spend")
    expect not tab.is_visible("Make this swap")
  })
}

test "when every week has closed, a member is shown the next to be picked up" with scenarios {
  play(() => {
    farm = new_farm(dill_plan(4))
    _ = post_week(farm.farmer, dill_plan(11))
    wait(1h)
    expect farm.ann.send(Server.boxes.mine(none))?.week.id == farm.week
  })
}

test "the farmer sees what has moved, with the same amounts to harvest" with scenarios, test_tabs {
  play(() => {
    farm = new_farm(dill_plan(4))
    _ = farm.swap(farm.ann, [giving(2, dill), taking(1, tomatoes)])
    tab = farm.farmer.open_tab("/weeks/{farm.week}")
    expect tab.texts(css(".stats dd")) == ["4", "1", "9", "4"] and not tab.is_visible("Delete")
    expect table_rows(tab) == [
      "Dill bunch | 8 | 3 | 2 | 0 | 2 | 0 | 2",
      "Onions bulb | 13 | 1 | 3 | 1 | 0 | 0 | 1",
      "Tomatoes pint | 2 | 5 | 0 | 2 | 0 | 1 | 1",
    ]
  })
}

test "a vegetable that's swapped while the farmer edits it gets its terms back"
    with scenarios, test_tabs {
  play(() => {
    farm = new_farm(dill_plan(4))
    tab = farm.farmer.open_tab("/weeks/{farm.week}/edit")
    tab.type("Points for Dill", "9")
    _ = farm.swap(farm.ann, [giving(1, dill)])
    expect becomes_true(3s, () => tab.is_disabled("Points for Dill"))
    expect tab.value("Points for Dill") == "3" and tab.is_enabled("Extras of Dill")
  })
}

test "an unsaved edit is listed to copy if its vegetable was swapped while the farmer was away"
    with scenarios, test_tabs {
  play(() => {
    farm = new_farm(dill_plan(4))
    tab = farm.farmer.open_tab("/weeks/{farm.week}/edit")
    tab.type("Points for Dill", "9")
    tab.type("Note to members", "Frost is coming.")
    tab.click("People")
    _ = farm.swap(farm.ann, [giving(1, dill)])
    tab.back()
    expect tab.value("Points for Dill") == "3" and tab.is_visible("Frost is coming.")
  })
}

test "whatever is pressed while a swap is being sent, the tray shows what's swapped"
    with scenarios, test_tabs {
  play(() => {
    farm = new_farm(dill_plan(4))
    tab = farm.ann.open_tab("/")
    tab.click("Give Dill")
    tab.set_network(:late_request(5s))
    tab.click("Make this swap")
    pressed = each("Take Onions", "Give Dill", "Tomatoes for 2 × Dill", "One fewer Dill", "Clear")
    if tab.is_enabled(pressed) { tab.click(pressed) }
    expect tab.texts(css(".picks button")) == ["1 × Dill"]
    expect becomes_true(30s, () => tab.is_visible("Swapped!"))
    wait(10s)  // for the page's second try to arrive too
    expect in_box(farm.ann) == [1, 3, 0] and tab.is_enabled("Take Onions")
  })
}

// Each of these makes another week the one that a member is first shown.
type Event = cutoff | closed_early | sooner_posted | later_moved_up

test "someone who has begun to pick isn't moved to another week's box" with scenarios, test_tabs {
  play(() => {
    farm = new_farm(dill_plan(4))
    later = Plan { ..dill_plan(11), cutoff: march(9).start_of_day() }
    (next, sooner) = (post_week(farm.farmer, later), dill_plan(3))
    wait(59m)
    tab = farm.ann.open_tab("/")
    tab.click(each("Give Dill", "Onions for 1 × Dill"))
    event = each(Event.cutoff, Event.closed_early, Event.sooner_posted, Event.later_moved_up)
    match event {
      :cutoff => wait(1m)
      :closed_early => close_swaps(farm.farmer, farm.week)
      :sooner_posted => _ = post_week(farm.farmer, sooner)
      :later_moved_up => _ = farm.farmer.send(Server.planning.revise(next, Edit.of(later, sooner)))
    }

    wait(5s)
    expect tab.is_visible("Your box for Thursday, Mar 4")
    expect tab.is_visible(
      if event is :cutoff | :closed_early { "Closed" } else { "One fewer Dill" }
    )
  })
}

test "nor are they once they've pressed My box or the logo" with scenarios, test_tabs {
  set_time_limit(2m)
  (link, picks_more, is_early) =
    (each("My box", "Swap Table"), each(true, false), each(true, false))
  play(() => {
    farm = new_farm()
    _ = post_week(farm.farmer, Plan { ..kale_plan(11), cutoff: march(9).start_of_day() })
    wait(59m)
    tab = farm.ann.open_tab("/")
    tab.click("Give Kale")
    tab.click(link)
    if picks_more { tab.click("Take Leek") }
    expect tab.count(css(".picks button")) == if picks_more { 2 } else { 1 }
    if is_early { close_swaps(farm.farmer, farm.week) } else { wait(1m) }
    wait(5s)
    expect tab.is_visible("Your box for Thursday, Mar 4") and tab.is_visible("Closed")

    tab.click("My box")
    expect tab.is_visible("Your box for Thursday, Mar 11") and not tab.is_visible("Make this swap")
  })
}

test "nor if the week closes while My box is waiting for the network" with scenarios, test_tabs {
  play(() => {
    farm = new_farm(dill_plan(4))
    _ = post_week(farm.farmer, dill_plan(11))
    tab = farm.ann.open_tab("/")
    if each(true, false) { tab.click("Give Dill") }
    tab.set_network(:offline)
    for pressed in ["Give Dill", "My box", "Take Onions"] { tab.click(pressed) }
    close_swaps(farm.farmer, farm.week)
    tab.set_network(:ok)
    wait(20s)
    expect tab.is_visible("Your box for Thursday, Mar 4") and tab.is_visible("Closed")
  })
}

test "My box leads from a later week to the next, whatever is in the tray"
    with scenarios, test_tabs {
  play(() => {
    farm = new_farm(dill_plan(4))
    later = post_week(farm.farmer, dill_plan(11))
    tab = farm.ann.open_tab("/?week={later}")
    for pressed in ["Give Dill", "My box"] { tab.click(pressed) }
    expect tab.is_visible("Your box for Thursday, Mar 4") and not tab.is_visible("Make this swap")
  })
}

test "a first pick lasts through a gap in the network" with scenarios, test_tabs {
  play(() => {
    farm = new_farm(dill_plan(4))
    tab = farm.ann.open_tab("/")
    tab.set_network(:offline)
    tab.click("Give Dill")
    wait(40s)
    tab.click("Take Onions")
    tab.set_network(:ok)
    wait(10s)
    tab.click("Make this swap")
    expect in_box(farm.ann) == [1, 4, 0]
  })
}
