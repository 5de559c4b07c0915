import calls { Edit }
import test_tabs { css }
import server/scenarios { wait }
import ./account { signed_in }
import ./main { play }
import ./people { invited }
import ./planning
import ./testing/farm { dill_plan, march, new_farm, post_week }
import ./testing/screens { table_rows }
import ./testing/vegetables { dill, giving, taking, tomatoes }

test "a farmer reads a draft's harvest list, posts it and closes it" with scenarios, test_tabs {
  play(() => {
    (farmer, _, _) = (signed_in("farmer"), invited("ann"), invited("bo"))
    id = farmer.send(Server.planning.create(dill_plan(4)))
    tab = farmer.open_tab("/weeks/{id}")
    expect tab.is_visible("Draft")
    expect tab.texts(css(".stats dd")) == ["2", "0", "9", "3"]
    expect table_rows(tab) == [
      "Dill bunch | 4 | 3 | 2 | 0 | 0 | 0 | 0",
      "Onions bulb | 7 | 1 | 3 | 1 | 0 | 0 | 1",
      "Tomatoes pint | 2 | 5 | 0 | 2 | 0 | 0 | 2",
    ]

    tab.click("Post to members")
    expect tab.is_visible("Open for swaps")
    expect tab.is_visible("Swaps close on Monday, Mar 1 at 10:00 AM")
    tab.click("Close swaps now")
    tab.click("Close them")
    expect tab.is_visible("Closed") and not tab.is_visible("Delete")
  })
}

test "the weeks are listed latest first, and one can be deleted" with scenarios, test_tabs {
  play(() => {
    (farmer, _) = (signed_in("farmer"), invited("ann"))
    expect farmer.open_tab("/weeks").is_visible("No week has been planned yet.")
    _ = post_week(farmer, dill_plan(4))
    _ = farmer.send(Server.planning.create(dill_plan(11)))
    tab = farmer.open_tab("/weeks")
    expect table_rows(tab) == [
      "Thursday, March 11, 2027 | Draft |  | 1 | 0",
      "Thursday, March 4, 2027 | Open for swaps |  | 1 | 0",
    ]

    expect tab.count(css("[role=img][aria-label='Dill and Onions']")) == 2
    tab.click("Thursday, March 4, 2027")
    tab.click("Delete")
    tab.click("Delete it")
    expect tab.address() == "/weeks" and table_rows(tab).size == 1
  })
}

test "swaps aren't closed if the plan changes while the farmer is being asked"
    with scenarios, test_tabs {
  play(() => {
    (farmer, plan) = (signed_in("farmer"), dill_plan(4))
    id = post_week(farmer, plan)
    tab = invited("fay", :farmer).0.open_tab("/weeks/{id}")
    tab.click("Close swaps now")
    put_off = Plan { ..plan, pickup: march(11), cutoff: march(9).start_of_day() }
    _ = farmer.send(Server.planning.revise(id, Edit.of(plan, put_off)))
    wait(each(0s, 5s))  // The page may or may not have heard.
    tab.click("Close them")
    expect farmer.send(Server.overview.one(id)).heading.stage is :open
  })
}

test "the farmer sees what has moved, with the same amounts to harvest" with scenarios, test_tabs {
  play(() => {
    farm = new_farm(dill_plan(4))
    _ = farm.swap(farm.ann, [giving(2, dill), taking(1, tomatoes)])
    tab = farm.farmer.open_tab("/weeks/{farm.week}")
    expect tab.texts(css(".stats dd")) == ["4", "1", "9", "4"] and not tab.is_visible("Delete")
    expect table_rows(tab) == [
      "Dill bunch | 8 | 3 | 2 | 0 | 2 | 0 | 2",
      "Onions bulb | 13 | 1 | 3 | 1 | 0 | 0 | 1",
      "Tomatoes pint | 2 | 5 | 0 | 2 | 0 | 1 | 1",
    ]
  })
}
