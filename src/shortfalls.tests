import tasks
import server/scenarios { kill, start, wait }
import ../share/produce { Item }
import ./account { take_name }
import ./boxes
import ./main { play }
import ./overview
import ./packing { PackingList }
import ./people { invited }
import ./planning { Plan }
import ./testing/farm { Farm, farm_at_cutoff, farm_with_swaps, kale_plan, march, post_week }
import ./testing/vegetables { chard, corn, giving, kale, leek, short, taking }

// Saves a shortfall as the page would, and says what it did to each box, as in "Bo -1 +2".
pub fn record_in(farm: Farm, report: Report) -> List<Text> {
  shown = farm.farmer.send(Server.shortfalls.preview(farm.week, report))
  _ = farm.farmer.send(Server.shortfalls.record(farm.week, report, shown))
  described(shown.changes)
}

fn described(changes: [BoxChange]) -> List<Text> {
  changes.map(it => "{it.name} -{it.lost}" + if it.received > 0 { " +{it.received}" } else { "" })
}

pub fn set_tick(farm: Farm, name: Str, is_packed: Bool) {
  box = packing_list(farm).boxes.first_where(it => it.name == name) else panic("no box")
  farm.farmer.send(
    Server.packing.set_packed(box.member, farm.week, is_packed, box.packed_by, box.differences)
  )
}

pub fn packing_list(farm: Farm) -> PackingList {
  farm.farmer.send(Server.packing.list(farm.week)) else panic("no list")
}

// Each box's differences from the standard one, as in "Bo: -2 Kale, 1 Leek".
pub fn slips(farm: Farm) -> List<Text> {
  packing_list(farm).boxes.map(box => {
    "{box.name}: " + box.differences.map(line => "{line.change} {line.name}").join(", ")
  })
}

test "the leftovers go first, and a box that took more goes last" with scenarios {
  play(() => {
    farm = farm_at_cutoff()
    expect record_in(farm, short(1, "Kale")).is_empty()
    expect record_in(farm, short(2, "Kale")) == ["Bo -1", "Cy -1"]
    kill()
    start([])
    expect slips(farm)
      == ["Ann: -1 Corn, 1 Kale, -1 Leek", "Bo: -2 Kale, 1 Leek", "Cy: -1 Kale", "Di: "]
    expect packing_list(farm).tallies.map(it => (it.in_boxes, it.on_table))
      == [(15, 1), (6, 0), (4, 2)]
    bo = farm.bo.send(Server.boxes.mine(farm.week)) else never
    expect bo.spare_points == 1
      and bo.swaps.map(swap => swap.moves) == [[giving(1, kale), taking(1, leek)]]
  })
}

test "points lost count across vegetables, whatever came instead" with scenarios {
  play(() => {
    farm = farm_at_cutoff()
    expect record_in(farm, short(5, "Leek", instead: kale.item()))
      == ["Bo -1 +1", "Cy -1 +1", "Di -1 +1"]
    expect slips(farm)[1..] == ["Bo: ", "Cy: 1 Kale, -1 Leek", "Di: 1 Kale, -1 Leek"]
    expect farm.farmer.send(Server.overview.one(farm.week)).tallies.map(it => it.picked)
      == [0, 2, 0]
    for offer in [leek, corn] {
      expect record_in(farm, short(4, "Corn", instead: offer.item())) fails e
        and e.message == "{offer.name} is short this week, so it can't be a substitute."
    }

    expect record_in(farm, short(4, "Corn")) == ["Ann -3"]
  })
}

test "all of a vegetable can be missing, and then some of its substitute" with scenarios {
  play(() => {
    farm = farm_at_cutoff()
    expect record_in(farm, short(10, "Kale")) fails e
      and e.message == "The leftovers and unticked boxes hold only 9 × Kale."
    expect record_in(farm, short(9, "Kale", instead: chard))
      == ["Ann -3 +5", "Bo -1 +2", "Cy -2 +3", "Di -2 +3"]
    expect record_in(farm, short(1, "Chard")) == ["Bo -1"]
    expect farm.farmer.send(Server.planning.latest())?.offers == [corn, kale, leek]
  })
}

test "a ticked box doesn't go short" with scenarios {
  play(() => {
    farm = farm_at_cutoff()
    for name in ["Cy", "Di"] { set_tick(farm, name, true) }
    expect record_in(farm, short(6, "Kale")) fails e and e.message.contains("only 5 × Kale")
    expect record_in(farm, short(4, "Kale")) == ["Ann -2", "Bo -1"]
    shared = slips(farm)
    set_tick(farm, "Cy", false)
    expect slips(farm) == shared
  })
}

test "a save is refused if the boxes that it would change aren't as shown" with scenarios {
  play(() => {
    (farm, report) = (farm_at_cutoff(), short(3, "Kale"))
    preview = Server.shortfalls.preview(farm.week, report)
    stale = farm.farmer.send(preview)
    expect described(stale.changes) == ["Bo -1", "Cy -1"]
    set_tick(farm, "Cy", true)
    expect farm.farmer.send(Server.shortfalls.record(farm.week, report, stale)) fails e
      and e.message.contains("Nothing was saved")

    fresh = farm.farmer.send(preview)
    expect described(fresh.changes) == ["Bo -1", "Di -1"]
    take_name(farm.bo, "Boris")
    _ = farm.farmer.send(Server.shortfalls.record(farm.week, report, fresh))
  })
}

test "whoever last went short longest ago goes first, by pickup day" with scenarios {
  play(() => {
    first = farm_with_swaps()

    // The third week is planned before the second.
    third = Farm { ..first, week: post_week(first.farmer, kale_plan(18)) }
    second = Farm { ..first, week: post_week(first.farmer, kale_plan(11)) }
    wait(1h)
    expect record_in(first, short(3, "Kale")) == ["Bo -1", "Cy -1"]
    expect record_in(second, short(4, "Kale")) == ["Ann -1", "Bo -1", "Di -1"]
    expect record_in(third, short(3, "Kale")) == ["Ann -1", "Cy -1"]

    // Losses in later weeks don't count, or Di would go before Ann.
    expect record_in(first, short(2, "Corn")) == ["Ann -1"]
  })
}

const no_changes = Preview { recorded: [], changes: [] }

test "only a farmer records a shortfall, from the cutoff until noon after pickup" with scenarios {
  play(() => {
    (farm, (pat, _), report) = (farm_with_swaps(), invited("pat", :packer), short(1, "Corn"))
    draft = farm.farmer.send(Server.planning.create(kale_plan(11)))
    saving = Server.shortfalls.record(farm.week, report, no_changes)
    expect farm.farmer.send(saving) fails e and e.message.contains("swaps have closed")
    wait(1h)
    expect farm.farmer.send(Server.shortfalls.record(draft, report, no_changes)) fails e
      and e.message.contains("swaps have closed")
    for person in [farm.ann, pat] {
      expect person.send(saving) fails e and e.kind is :forbidden
      expect person.send(Server.shortfalls.preview(farm.week, report)) fails e
        and e.kind is :forbidden
    }

    for (count, status) in [(0, 400), (-1, 400), (1, 200)] {
      shown = `"shown": {"recorded": [], "changes": []}`
      body = `{"week_id": "` + farm.week + `", ` + shown + `, "report": {"vegetable": "Corn", `
      expect farm.farmer.post("/_calls/shortfalls/record", body + "\"missing\": {count}}}").status()
        == status
    }

    noon = march(5).start_of_day() + 12h
    wait(noon - 1s - Clock.now())
    expect record_in(farm, short(1, "Leek")).is_empty()
    wait(noon - Clock.now())
    expect record_in(farm, short(1, "Leek")) fails e and e.message.contains("pickup is over")
  })
}

pub fn take_back_in(farm: Farm, id: Str) {
  farm.farmer.send(Server.shortfalls.take_back(farm.week, id))
}

pub fn recorded_id(farm: Farm, report: Report) -> Text {
  shown = farm.farmer.send(Server.shortfalls.preview(farm.week, report))
  farm.farmer.send(Server.shortfalls.record(farm.week, report, shown))
}

test "the latest shortfall can be taken back, unless a box that it changed is ticked"
    with scenarios {
  play(() => {
    farm = farm_at_cutoff()
    at_cutoff = (packing_list(farm), farm.farmer.send(Server.overview.one(farm.week)))
    of_leek = recorded_id(farm, short(5, "Leek", instead: kale.item()))
    of_corn = recorded_id(farm, short(4, "Corn"))
    expect take_back_in(farm, of_leek) fails e and e.message.contains("latest shortfall")
    for name in ["Ann", "Bo"] { set_tick(farm, name, true) }
    expect take_back_in(farm, of_corn) fails e and e.message.contains("box #1, which is ticked")

    // Bo's box only stops the shortfall that changed it.
    set_tick(farm, "Ann", false)
    take_back_in(farm, of_corn)
    expect take_back_in(farm, of_corn) fails e and e.message.contains("already been taken back")
    expect take_back_in(farm, of_leek) fails e and e.message.contains("box #2, which is ticked")
    set_tick(farm, "Bo", false)
    take_back_in(farm, of_leek)
    expect (packing_list(farm), farm.farmer.send(Server.overview.one(farm.week))) == at_cutoff
  })
}

test "one that's taken back leaves no substitute, and no loss for a later week" with scenarios {
  play(() => {
    farm = farm_with_swaps()
    next = Farm { ..farm, week: post_week(farm.farmer, kale_plan(11)) }
    wait(1h)
    take_back_in(farm, recorded_id(farm, short(2, "Corn", instead: chard)))
    expect record_in(next, short(2, "Kale")) == ["Ann -1"]
    expect record_in(farm, short(2, "Kale", instead: Item { ..chard, points: 1 })) == ["Bo -1 +3"]
  })
}

test "only a farmer takes one back, and only until noon after pickup" with scenarios {
  play(() => {
    (farm, (pat, _)) = (farm_at_cutoff(), invited("pat", :packer))
    taking_back = Server.shortfalls.take_back(farm.week, recorded_id(farm, short(3, "Kale")))
    for person in [farm.bo, pat] {
      expect person.send(taking_back) fails e and e.kind is :forbidden
    }

    wait(march(5).start_of_day() + 12h - Clock.now())
    expect farm.farmer.send(taking_back) fails e and e.message.contains("pickup is over")
  })
}

test "if two farmers' saves race a packer's tick, just one of the three is accepted"
    with scenarios {
  play(() => {
    (farm, report) = (farm_at_cutoff(), short(3, "Kale"))
    people = [farm.farmer, invited("fay", :farmer).0, invited("pat", :packer).0]
    shown = farm.farmer.send(Server.shortfalls.preview(farm.week, report))
    tick = Server.packing.set_packed(packing_list(farm).boxes[2].member, farm.week, true, none, [])
    replies = simulate(only: [], () => tasks.map_index(3, i => {
      if i == 2 { return people[i].post_call(tick) }
      people[i].post_call(Server.shortfalls.record(farm.week, report, shown))
    }))

    expect replies.map(reply => reply.status()).sorted() == [200, 400, 400]
    expect slips(farm)[2..]
      == [if replies[2].status() == 200 { "Cy: " } else { "Cy: -1 Kale" }, "Di: "]
  })
}

test "if two farmers race to save one that changes no box, just one is accepted" with scenarios {
  play(() => {
    (farm, report) = (farm_at_cutoff(), short(1, "Leek"))
    farmers = [farm.farmer, invited("fay", :farmer).0]
    call = Server.shortfalls.record(farm.week, report, no_changes)
    replies = simulate(only: [], () => tasks.map_index(2, i => farmers[i].post_call(call)))
    expect replies.map(reply => reply.status()).sorted() == [200, 400]
    expect packing_list(farm).tallies.map(tally => tally.missing) == [0, 0, 1]
  })
}

test "a save is refused if a shortfall has been taken back or replaced since" with scenarios {
  play(() => {
    (farm, report) = (farm_at_cutoff(), short(1, "Leek"))
    earlier = recorded_id(farm, short(1, "Corn"))
    stale = farm.farmer.send(Server.shortfalls.preview(farm.week, report))
    take_back_in(farm, earlier)
    if each(false, true) { _ = recorded_id(farm, short(1, "Kale")) }
    expect farm.farmer.send(Server.shortfalls.record(farm.week, report, stale)) fails e
      and e.message.contains("shortfalls have changed")
  })
}

test "a shortfall is saved once, even if the server crashes or its disk fails" with scenarios {
  play(() => {
    farm = farm_at_cutoff()
    same_call = farm.farmer.with_header("idempotency-key", "first-shortfall")
    call = Server.shortfalls.record(farm.week, short(1, "Leek"), no_changes)
    _ = simulate(() => same_call.post_call(call))
    _ = same_call.send(call)
    kill()
    start([])
    expect packing_list(farm).tallies.map(tally => tally.missing) == [0, 0, 1]
  })
}

test "a tick is accepted if its box changed and then changed back" with scenarios {
  play(() => {
    farm = farm_at_cutoff()
    shown = packing_list(farm).boxes[1]
    tick = Server.packing.set_packed(shown.member, farm.week, true, none, shown.differences)
    id = recorded_id(farm, short(2, "Kale"))
    expect farm.farmer.send(tick) fails e and e.message.contains("has changed")
    take_back_in(farm, id)
    farm.farmer.send(tick)
    expect packing_list(farm).boxes[1].packed_by == "Farmer"
  })
}
