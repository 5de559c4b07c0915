import tasks
import server/scenarios { kill, start, wait }
import ../share/produce { Item }
import ./account { take_name }
import ./main { play }
import ./overview
import ./packing
import ./people { invited }
import ./planning
import ./testing/farm {
  Farm, box_of, described, farm_at_cutoff, farm_with_swaps, kale_plan, march, post_week,
}
import ./testing/vegetables { chard, corn, giving, kale, leek, short, taking }

test "a shortfall takes the leftovers first, and from a box that took more last" with scenarios {
  play(() => {
    farm = farm_at_cutoff()
    expect farm.record(short(1, "Kale")).changes.is_empty()
    expect farm.record(short(2, "Kale")).changes == ["Bo -1", "Cy -1"]
    kill()
    start([])
    expect farm.slips()
      == ["Ann: -1 Corn, 1 Kale, -1 Leek", "Bo: -2 Kale, 1 Leek", "Cy: -1 Kale", "Di: "]
    expect farm.packing_list().tallies.map(it => (it.in_boxes, it.on_table))
      == [(15, 1), (6, 0), (4, 2)]
    bo = box_of(farm.bo, farm.week)
    expect bo.spare_points == 1
      and bo.swaps.map(swap => swap.moves) == [[giving(1, kale), taking(1, leek)]]
  })
}

test "the points that a box has lost count across shortfalls, whatever came instead"
    with scenarios {
  play(() => {
    farm = farm_at_cutoff()
    expect farm.record(short(5, "Leek", instead: kale.item())).changes
      == ["Bo -1 +1", "Cy -1 +1", "Di -1 +1"]
    expect farm.slips()[1..] == ["Bo: ", "Cy: 1 Kale, -1 Leek", "Di: 1 Kale, -1 Leek"]
    expect farm.farmer.send(Server.overview.one(farm.week)).tallies.map(it => it.picked)
      == [0, 2, 0]
    for offer in [leek, corn] {
      expect farm.record(short(4, "Corn", instead: offer.item())) fails e
        and e.message == "{offer.name} is short this week, so it can't be a substitute."
    }

    expect farm.record(short(4, "Corn")).changes == ["Ann -3"]
  })
}

test "all of a vegetable can be missing, and then some of its substitute" with scenarios {
  play(() => {
    farm = farm_at_cutoff()
    expect farm.record(short(10, "Kale")) fails e
      and e.message == "The leftovers and unticked boxes hold only 9 × Kale."
    expect farm.record(short(9, "Kale", instead: chard)).changes
      == ["Ann -3 +5", "Bo -1 +2", "Cy -2 +3", "Di -2 +3"]
    expect farm.record(short(1, "Chard")).changes == ["Bo -1"]
    expect farm.farmer.send(Server.planning.latest())?.offers == [corn, kale, leek]
  })
}

test "a ticked box doesn't go short" with scenarios {
  play(() => {
    farm = farm_at_cutoff()
    for name in ["Cy", "Di"] { farm.set_tick(name, true) }
    expect farm.record(short(6, "Kale")) fails e and e.message.contains("only 5 × Kale")
    expect farm.record(short(4, "Kale")).changes == ["Ann -2", "Bo -1"]
    shared = farm.slips()
    farm.set_tick("Cy", false)
    expect farm.slips() == shared
  })
}

test "a shortfall is refused if the boxes that it would change aren't as in its preview"
    with scenarios {
  play(() => {
    (farm, report) = (farm_at_cutoff(), short(3, "Kale"))
    preview = Server.shortfalls.preview(farm.week, report)
    stale = farm.farmer.send(preview)
    expect described(stale.changes) == ["Bo -1", "Cy -1"]
    farm.set_tick("Cy", true)
    expect farm.farmer.send(Server.shortfalls.record(farm.week, report, stale)) fails e
      and e.message.contains("Nothing was saved")

    fresh = farm.farmer.send(preview)
    expect described(fresh.changes) == ["Bo -1", "Di -1"]
    take_name(farm.bo, "Boris")
    _ = farm.farmer.send(Server.shortfalls.record(farm.week, report, fresh))
  })
}

test "a shortfall first reaches whoever last went short longest ago, by pickup day" with scenarios {
  play(() => {
    first = farm_with_swaps()

    // The third week is planned before the second.
    third = Farm { ..first, week: post_week(first.farmer, kale_plan(18)) }
    second = Farm { ..first, week: post_week(first.farmer, kale_plan(11)) }
    wait(1h)
    expect first.record(short(3, "Kale")).changes == ["Bo -1", "Cy -1"]
    expect second.record(short(4, "Kale")).changes == ["Ann -1", "Bo -1", "Di -1"]
    expect third.record(short(3, "Kale")).changes == ["Ann -1", "Cy -1"]

    // Losses in later weeks don't count, or Di would go before Ann.
    expect first.record(short(2, "Corn")).changes == ["Ann -1"]
  })
}

const no_changes = Preview { recorded: [], changes: [] }

test "only a farmer records a shortfall, from the cutoff until noon after pickup" with scenarios {
  play(() => {
    (farm, (pat, _), report) = (farm_with_swaps(), invited("pat", :packer), short(1, "Corn"))
    draft = farm.farmer.send(Server.planning.create(kale_plan(11)))
    saving = Server.shortfalls.record(farm.week, report, no_changes)
    expect farm.farmer.send(saving) fails e and e.message.contains("swaps have closed")
    wait(1h)
    expect farm.farmer.send(Server.shortfalls.record(draft, report, no_changes)) fails e
      and e.message.contains("swaps have closed")
    for person in [farm.ann, pat] {
      expect person.send(saving) fails e and e.kind is :forbidden
      expect person.send(Server.shortfalls.preview(farm.week, report)) fails e
        and e.kind is :forbidden
    }

    for (count, status) in [(0, 400), (-1, 400), (1, 200)] {
      shown = `"shown": {"recorded": [], "changes": []}`
      body = `{"week_id": "` + farm.week + `", ` + shown + `, "report": {"vegetable": "Corn", `
      expect farm.farmer.post("/_calls/shortfalls/record", body + "\"missing\": {count}}}").status()
        == status
    }

    noon = march(5).start_of_day() + 12h
    wait(noon - 1s - Clock.now())
    expect farm.record(short(1, "Leek")).changes.is_empty()
    wait(noon - Clock.now())
    expect farm.record(short(1, "Leek")) fails e and e.message.contains("pickup is over")
  })
}

test "the latest shortfall can be taken back, unless a box that it changed is ticked"
    with scenarios {
  play(() => {
    farm = farm_at_cutoff()
    at_cutoff = (farm.packing_list(), farm.farmer.send(Server.overview.one(farm.week)))
    of_leek = farm.record(short(5, "Leek", instead: kale.item())).id
    of_corn = farm.record(short(4, "Corn")).id
    expect farm.take_back(of_leek) fails e and e.message.contains("latest shortfall")
    for name in ["Ann", "Bo"] { farm.set_tick(name, true) }
    expect farm.take_back(of_corn) fails e and e.message.contains("box #1, which is ticked")

    // Bo's box only stops the shortfall that changed it.
    farm.set_tick("Ann", false)
    farm.take_back(of_corn)
    expect farm.take_back(of_corn) fails e and e.message.contains("already been taken back")
    expect farm.take_back(of_leek) fails e and e.message.contains("box #2, which is ticked")
    farm.set_tick("Bo", false)
    farm.take_back(of_leek)
    expect (farm.packing_list(), farm.farmer.send(Server.overview.one(farm.week))) == at_cutoff
  })
}

test "a shortfall that's taken back leaves no substitute, and no loss for a later week"
    with scenarios {
  play(() => {
    farm = farm_with_swaps()
    next = Farm { ..farm, week: post_week(farm.farmer, kale_plan(11)) }
    wait(1h)
    farm.take_back(farm.record(short(2, "Corn", instead: chard)).id)
    expect next.record(short(2, "Kale")).changes == ["Ann -1"]
    expect farm.record(short(2, "Kale", instead: Item { ..chard, points: 1 })).changes
      == ["Bo -1 +3"]
  })
}

test "only a farmer takes back a shortfall, and only until noon after pickup" with scenarios {
  play(() => {
    (farm, (pat, _)) = (farm_at_cutoff(), invited("pat", :packer))
    taking_back = Server.shortfalls.take_back(farm.week, farm.record(short(3, "Kale")).id)
    for person in [farm.bo, pat] {
      expect person.send(taking_back) fails e and e.kind is :forbidden
    }

    wait(march(5).start_of_day() + 12h - Clock.now())
    expect farm.farmer.send(taking_back) fails e and e.message.contains("pickup is over")
  })
}

test "if two farmers' shortfalls race a packer's tick, just one of the three is accepted"
    with scenarios {
  play(() => {
    (farm, report) = (farm_at_cutoff(), short(3, "Kale"))
    people = [farm.farmer, invited("fay", :farmer).0, invited("pat", :packer).0]
    shown = farm.farmer.send(Server.shortfalls.preview(farm.week, report))
    tick = Server.packing.set_packed(farm.packing_list().boxes[2].member, farm.week, true, none, [])
    replies = simulate(only: [], () => tasks.map_index(3, i => {
      if i == 2 { return people[i].post_call(tick) }
      people[i].post_call(Server.shortfalls.record(farm.week, report, shown))
    }))

    expect replies.map(reply => reply.status()).sorted() == [200, 400, 400]
    expect farm.slips()[2..]
      == [if replies[2].status() == 200 { "Cy: " } else { "Cy: -1 Kale" }, "Di: "]
  })
}

test "if two farmers race to save a shortfall that changes no box, just one is accepted"
    with scenarios {
  play(() => {
    (farm, report) = (farm_at_cutoff(), short(1, "Leek"))
    farmers = [farm.farmer, invited("fay", :farmer).0]
    call = Server.shortfalls.record(farm.week, report, no_changes)
    replies = simulate(only: [], () => tasks.map_index(2, i => farmers[i].post_call(call)))
    expect replies.map(reply => reply.status()).sorted() == [200, 400]
    expect farm.packing_list().tallies.map(tally => tally.missing) == [0, 0, 1]
  })
}

test "a shortfall is refused if another has been taken back or replaced since its preview"
    with scenarios {
  play(() => {
    (farm, report) = (farm_at_cutoff(), short(1, "Leek"))
    earlier = farm.record(short(1, "Corn")).id
    stale = farm.farmer.send(Server.shortfalls.preview(farm.week, report))
    farm.take_back(earlier)
    if each(false, true) { _ = farm.record(short(1, "Kale")) }
    expect farm.farmer.send(Server.shortfalls.record(farm.week, report, stale)) fails e
      and e.message.contains("shortfalls have changed")
  })
}

test "a shortfall is saved once, even if the server crashes or its disk fails" with scenarios {
  play(() => {
    farm = farm_at_cutoff()
    same_call = farm.farmer.with_header("idempotency-key", "first-shortfall")
    call = Server.shortfalls.record(farm.week, short(1, "Leek"), no_changes)
    _ = simulate(() => same_call.post_call(call))
    _ = same_call.send(call)
    kill()
    start([])
    expect farm.packing_list().tallies.map(tally => tally.missing) == [0, 0, 1]
  })
}

test "a tick is accepted if its box changed and then changed back" with scenarios {
  play(() => {
    farm = farm_at_cutoff()
    shown = farm.packing_list().boxes[1]
    tick = Server.packing.set_packed(shown.member, farm.week, true, none, shown.differences)
    id = farm.record(short(2, "Kale")).id
    expect farm.farmer.send(tick) fails e and e.message.contains("has changed")
    farm.take_back(id)
    farm.farmer.send(tick)
    expect farm.packing_list().boxes[1].packed_by == "Farmer"
  })
}
