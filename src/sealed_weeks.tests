// A week that has had a tick or a shortfall stays closed, even if the clock is set back.
import calls { Edit, Seen }
import test_tabs
import server/scenarios { TestClient, kill, move_clock, start }
import ./boxes
import ./main { play }
import ./overview
import ./planning { Plan }
import ./shortfalls { packing_list, record_in, recorded_id, set_tick, slips, take_back_in }
import ./skips
import ./testing/farm { Farm, close_swaps, march, new_farm, set_share }
import ./testing/vegetables { giving, kale, short }

fn expect_closed(farm: Farm) {
  plan = farm.farmer.send(Server.overview.one(farm.week)).plan
  edit_plan = Edit.of(plan, Plan { ..plan, cutoff: march(2).start_of_day() })
  expect farm.cy.send(Server.skips.skip_week(farm.week)) fails e
    and e.message.contains("have closed")
  expect farm.swap(farm.bo, [giving(2, kale)]) fails e and e.message.contains("have closed")
  expect farm.farmer.send(Server.planning.revise(farm.week, edit_plan)) fails e
    and e.message.contains("have closed")
  expect farm.farmer.send(Server.planning.delete(farm.week, Seen.of(plan))) fails e
    and e.message.contains("have closed")
}

test "a week that's being packed stays closed, and packing goes on" with scenarios, test_tabs {
  set_time_limit(2m)
  play(() => {
    farm = new_farm()
    close_swaps(farm.farmer, farm.week)
    _ = record_in(farm, short(5, "Kale"))
    set_tick(farm, "Bo", true)
    move_clock(-10m)
    if each(false, true) {
      kill()
      start([])
    }

    expect_closed(farm)
    expect slips(farm) == ["Ann: -1 Kale", "Bo: -1 Kale", "Cy: -1 Kale", "Di: -1 Kale"]
    expect farm.bo.open_tab("/").is_visible("Closed")
    expect farm.farmer.open_tab("/weeks/{farm.week}").is_visible("Closed")

    packing = farm.farmer.open_tab("/packing")
    packing.click("#1 Ann")
    expect packing.is_visible("Closed")
    expect packing_list(farm).boxes.map(box => box.packed_by is not none)
      == [true, true, false, false]
    take_back_in(farm, recorded_id(farm, short(1, "Leek")))
  })
}

test "one tick or one shortfall is enough, even if it's taken back" with scenarios {
  play(() => {
    farm = new_farm()
    close_swaps(farm.farmer, farm.week)
    is_taken_back = each(false, true)
    if each(true, false) {
      set_tick(farm, "Bo", true)
      if is_taken_back { set_tick(farm, "Bo", false) }
    } else {
      id = recorded_id(farm, short(5, "Kale"))
      if is_taken_back { take_back_in(farm, id) }
    }

    move_clock(-10m)
    expect_closed(farm)
  })
}

test "shares that start or end leave its boxes alone" with scenarios {
  play(() => {
    farm = new_farm()
    close_swaps(farm.farmer, farm.week)
    set_tick(farm, "Bo", true)
    move_clock(-10m)
    set_share(farm.farmer, "Bo", false)
    set_share(farm.farmer, "Farmer", true)
    expect slips(farm) == ["Ann: ", "Bo: ", "Cy: ", "Di: "]
  })
}

test "a week that has had neither goes by the clock" with scenarios {
  play(() => {
    farm = new_farm()
    close_swaps(farm.farmer, farm.week)
    expect record_in(farm, short(10, "Kale")) fails _
    set_tick(farm, "Bo", false)
    move_clock(-10m)
    expect farm.bo.send(Server.boxes.mine(farm.week))?.week.stage is some(:open)
  })
}
