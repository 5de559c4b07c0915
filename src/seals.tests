// A week that has had a tick or a shortfall stays closed, even if the clock is set back.
import calls { Edit, Seen }
import test_tabs { css }
import server/scenarios { kill, move_clock, start }
import ./boxes
import ./main { play }
import ./overview
import ./planning { Plan }
import ./swaps
import ./testing/farm { Farm, close_swaps, march, new_farm, set_share }
import ./testing/vegetables { giving, kale, short }

fn expect_closed(farm: Farm) {
  plan = farm.farmer.send(Server.overview.one(farm.week)).plan
  edit_plan = Edit.of(plan, Plan { ..plan, cutoff: march(2).start_of_day() })
  expect farm.skip(farm.cy) fails e and e.message.contains("have closed")
  expect farm.swap(farm.bo, [giving(2, kale)]) fails e and e.message.contains("have closed")
  expect farm.farmer.send(Server.planning.revise(farm.week, edit_plan)) fails e
    and e.message.contains("have closed")
  expect farm.farmer.send(Server.planning.delete(farm.week, Seen.of(plan))) fails e
    and e.message.contains("have closed")
}

test "a week that's being packed stays closed if the clock goes back, and packing goes on"
    with scenarios, test_tabs {
  set_time_limit(2m)
  play(() => {
    farm = new_farm()
    close_swaps(farm.farmer, farm.week)
    _ = farm.record(short(5, "Kale"))
    farm.set_tick("Bo", true)
    move_clock(-10m)
    if each(false, true) {
      kill()
      start([])
    }

    expect_closed(farm)
    expect farm.slips() == ["Ann: -1 Kale", "Bo: -1 Kale", "Cy: -1 Kale", "Di: -1 Kale"]
    expect farm.bo.open_tab("/").is_visible("Closed")
    expect farm.farmer.open_tab("/weeks/{farm.week}").is_visible("Closed")

    packing = farm.farmer.open_tab("/packing")
    packing.click("#1 Ann")
    expect packing.is_visible("Closed")
    expect farm.packing_list().boxes.map(box => box.packed_by is not none)
      == [true, true, false, false]
    farm.take_back(farm.record(short(1, "Leek")).id)
  })
}

test "one tick or one shortfall seals a week, even if it's taken back" with scenarios {
  play(() => {
    farm = new_farm()
    close_swaps(farm.farmer, farm.week)
    is_taken_back = each(false, true)
    if each(true, false) {
      farm.set_tick("Bo", true)
      if is_taken_back { farm.set_tick("Bo", false) }
    } else {
      id = farm.record(short(5, "Kale")).id
      if is_taken_back { farm.take_back(id) }
    }

    move_clock(-10m)
    expect_closed(farm)
  })
}

test "a sealed week's skips and swaps are final, even if the clock goes back"
    with scenarios, test_tabs {
  play(() => {
    farm = new_farm()
    farm.skip(farm.cy)
    gift = farm.swap(farm.ann, [giving(1, kale)])
    close_swaps(farm.farmer, farm.week)
    farm.set_tick("Bo", true)
    move_clock(-10m)
    expect farm.get_box(farm.cy) fails e
      and e.message == "Swaps have closed, so this week can't be changed."
    expect farm.ann.send(Server.swaps.undo(farm.week, gift)) fails e
      and e.message == "Swaps have closed, so your box is final."
    expect farm.ann.open_tab("/").texts(css(".history .badge")) == ["Final"]
  })
}

test "shares that start or end leave a sealed week's boxes alone" with scenarios {
  play(() => {
    farm = new_farm()
    close_swaps(farm.farmer, farm.week)
    farm.set_tick("Bo", true)
    move_clock(-10m)
    set_share(farm.farmer, "Bo", false)
    set_share(farm.farmer, "Farmer", true)
    expect farm.slips() == ["Ann: ", "Bo: ", "Cy: ", "Di: "]
  })
}

test "a week that has had no tick or shortfall reopens if the clock goes back" with scenarios {
  play(() => {
    farm = new_farm()
    close_swaps(farm.farmer, farm.week)
    expect farm.record(short(10, "Kale")) fails _
    farm.set_tick("Bo", false)
    move_clock(-10m)
    expect farm.bo.send(Server.boxes.mine(farm.week))?.week.stage is some(:open)
  })
}
