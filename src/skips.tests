import calls { Seen }
import tasks
import server/scenarios { anonymous, kill, start, wait }
import ../share/produce { Offer }
import ./account { signed_in }
import ./boxes
import ./main { play }
import ./overview
import ./packing
import ./people { id_of, invited }
import ./planning { Plan }
import ./swaps
import ./testing/farm {
  Farm, box_of, dill_plan, in_box, kale_plan, mailed_by, march, new_farm, on_table, post_week,
  set_offers, set_share,
}
import ./testing/vegetables { corn, dill, giving, kale, leek, short, taking }

// This has the Corn, the Kale and then the Leek.
fn to_harvest(farm: Farm) -> List<Int> {
  farm.farmer.send(Server.overview.one(farm.week)).tallies.map(tally => tally.harvest)
}

fn skipped(farm: Farm) -> List<Text> {
  farm.farmer.send(Server.overview.one(farm.week)).skipped.map(it => "#{it.number} {it.name}")
}

test "a skipped box isn't picked or packed, and skipping again does nothing" with scenarios {
  play(() => {
    farm = new_farm()
    expect to_harvest(farm) == [16, 9, 6]
    for phone in [farm.cy, signed_in("Cy")] {
      expect mailed_by(() => farm.skip(phone)).is_empty()
      for _ in 0..2 {
        expect to_harvest(farm) == [12, 7, 5] and on_table(farm.ann) == [0, 1, 2]
        expect farm.slips() == ["Ann: ", "Bo: ", "Di: "] and skipped(farm) == ["#3 Cy"]
        box = box_of(phone, farm.week)
        expect box.week.is_skipped and box.shelves.is_empty() and box.contents.is_empty()
        expect farm.swap(phone, [giving(1, kale)]) fails e
          and e.message == "You've skipped that week."
        kill()
        start([])
      }
    }
  })
}

test "a skip leaves the member's share, number and other weeks alone" with scenarios {
  play(() => {
    farm = new_farm()
    (second, swapped) =
      (post_week(farm.farmer, kale_plan(11)), post_week(farm.farmer, kale_plan(25)))
    _ = farm.cy.send(Server.swaps.make(swapped, [giving(1, kale)]))
    before = [second, swapped].map(week => box_of(farm.cy, week))
    farm.skip(farm.cy)
    expect farm.cy.send(Server.account.me()).has_share
    expect farm.cy.send(Server.boxes.my_weeks()).map(week => week.is_skipped)
      == [true, false, false]
    expect [second, swapped].map(week => box_of(farm.cy, week)) == before
    expect before[0].number == 3 and before[0].shelves.map(shelf => shelf.in_box) == [4, 2, 1]

    var third = ""
    expect mailed_by(() => third = post_week(farm.farmer, kale_plan(18)))
      == ["ann", "bo", "cy", "di"]
    expect box_of(farm.cy, third).shelves.map(shelf => shelf.in_box) == [4, 2, 1]
  })
}

test "a skip outlasts a change of plan, and the box then comes back as it now is" with scenarios {
  play(() => {
    farm = new_farm()
    farm.skip(farm.cy)
    set_offers(farm.farmer, farm.week, [kale, leek, Offer { ..corn, per_box: 5 }])
    expect to_harvest(farm) == [15, 7, 5] and skipped(farm) == ["#3 Cy"]

    expect mailed_by(() => farm.get_box(farm.cy)).is_empty()
    expect in_box(farm.cy) == [5, 2, 1]
      and to_harvest(farm) == [20, 9, 6]
      and skipped(farm).is_empty()
    _ = farm.swap(farm.cy, [giving(1, kale), taking(1, leek)])

    // A second press doesn't make it standard again.
    farm.get_box(signed_in("Cy"))
    expect in_box(farm.cy) == [5, 1, 2] and to_harvest(farm) == [20, 9, 6]
  })
}

test "a skip calls off its member's swaps, which stay in their history" with scenarios {
  play(() => {
    farm = new_farm()
    swap = farm.swap(farm.ann, [giving(1, leek), giving(1, corn), taking(1, kale)])
    expect on_table(farm.bo) == [1, 0, 3]
    farm.skip(farm.ann)
    expect on_table(farm.bo) == [0, 1, 2] and to_harvest(farm) == [12, 7, 5]

    farm.get_box(farm.ann)
    box = box_of(farm.ann, farm.week)
    expect in_box(farm.ann) == [4, 2, 1] and box.spare_points == 0
    expect box.swaps.map(it => (it.id, it.standing)) == [(swap, :undone)]
    expect farm.ann.send(Server.swaps.undo(farm.week, swap)) fails e
      and e.message.contains("already been undone")
  })
}

test "a member can't skip while another has their gift and the table has no more" with scenarios {
  play(() => {
    farm = new_farm()
    _ = farm.swap(farm.ann, [giving(1, leek), giving(1, corn), taking(1, kale)])
    _ = farm.swap(farm.bo, [giving(1, leek), taking(1, corn)])
    before = box_of(farm.ann, farm.week)
    expect farm.skip(farm.ann) fails e and e.message.contains("no longer has all the Corn")
    expect box_of(farm.ann, farm.week) == before and to_harvest(farm) == [16, 9, 6]

    _ = farm.swap(farm.cy, [giving(1, corn)])
    farm.skip(farm.ann)
    expect in_box(farm.bo) == [5, 2, 0] and on_table(farm.bo) == [0, 1, 3]
  })
}

test "if a skip races someone who is taking its gift, just one of them is accepted" with scenarios {
  play(() => {
    farm = new_farm()
    _ = farm.swap(farm.ann, [giving(1, corn)])
    racing = [
      farm.ann.new_call(Server.skips.skip_week(farm.week)),
      farm.bo.new_call(Server.swaps.make(farm.week, [giving(1, leek), taking(1, corn)])),
    ]

    accepted =
      simulate(only: [], () => tasks.map_index(racing.size, i => racing[i].send().status() == 200))
    if accepted == [true, false] {
      expect to_harvest(farm) == [12, 7, 5] and on_table(farm.bo) == [0, 1, 2]
    } else {
      expect accepted == [false, true]
      expect to_harvest(farm) == [16, 9, 6] and on_table(farm.bo) == [0, 1, 3]
    }
  })
}

test "a skip is saved whole, even if the server crashes or its disk fails" with scenarios {
  play(() => {
    farm = new_farm(dill_plan(4))
    for _ in 0..2 { _ = farm.swap(farm.ann, [giving(1, dill)]) }
    _ = simulate(() => farm.ann.post_call(Server.skips.skip_week(farm.week)))
    kill()
    start([])
    box = box_of(farm.ann, farm.week)
    expect box.swaps.map(swap => swap.standing is :undone) == List.filled(2, box.week.is_skipped)
    expect on_table(farm.bo)[0] == if box.week.is_skipped { 0 } else { 2 }
  })
}

test "skips are final at the cutoff, and no tick or shortfall reaches one" with scenarios {
  play(() => {
    farm = new_farm()
    farm.skip(farm.cy)
    wait(1h)
    expect farm.get_box(farm.cy) fails e and e.message.contains("Swaps have closed")
    expect farm.skip(farm.di) fails e and e.message.contains("Swaps have closed")
    tick = Server.packing.set_packed(id_of(farm.farmer, "Cy"), farm.week, true, none, [])
    expect farm.farmer.send(tick) fails e and e.message == "They have no box that week."
    expect farm.record(short(8, "Kale")) fails e and e.message.contains("only 7 × Kale")
    expect mailed_by(() => {
      expect farm.record(short(3, "Kale")).changes == ["Ann -1", "Bo -1"]
    }) == ["ann", "bo"]
  })
}

test "ending a share forgets its skip, but starting it twice doesn't" with scenarios {
  play(() => {
    farm = new_farm()
    farm.skip(farm.cy)
    set_share(farm.farmer, "Cy", true)
    expect farm.slips() == ["Ann: ", "Bo: ", "Di: "]

    set_share(farm.farmer, "Cy", false)
    expect skipped(farm).is_empty()
    expect farm.get_box(farm.cy) fails e and e.kind is :not_found
    set_share(farm.farmer, "Cy", true)
    expect farm.slips() == ["Ann: ", "Bo: ", "Cy: ", "Di: "]
  })
}

test "disabling an account forgets its skips too, but not in a week that has closed"
    with scenarios {
  play(() => {
    closed = new_farm()
    open = Farm {
      ..closed,
      week: post_week(closed.farmer, Plan { ..kale_plan(11), cutoff: march(9).start_of_day() }),
    }

    for farm in [closed, open] { farm.skip(closed.cy) }
    wait(1h)
    open.farmer.send(Server.people.set_disabled(id_of(open.farmer, "Cy"), true))
    expect skipped(closed) == ["#3 Cy"] and skipped(open).is_empty()
  })
}

test "nobody skips without a share, or skips a draft" with scenarios {
  play(() => {
    (farm, (pat, _)) = (new_farm(), invited("pat", :packer))
    draft = Farm { ..farm, week: farm.farmer.send(Server.planning.create(kale_plan(11))) }
    for (asked, person) in [
      (farm, pat),
      (farm, farm.farmer),
      (draft, farm.ann),
      (draft, farm.farmer),
    ] {
      expect asked.skip(person) fails e and e.kind is :not_found
      expect asked.get_box(person) fails e and e.kind is :not_found
    }

    expect farm.skip(anonymous()) fails e and e.kind is :signed_out

    // Her box has outlasted her share.
    _ = farm.swap(farm.ann, [giving(1, kale)])
    set_share(farm.farmer, "Ann", false)
    expect farm.skip(farm.ann) fails e and e.message.contains("don't have a share")
    expect farm.packing_list().boxes.size == 4
  })
}

test "a week that has only been skipped can still be deleted" with scenarios {
  play(() => {
    farm = new_farm()
    farm.skip(farm.cy)
    plan = farm.farmer.send(Server.planning.get(farm.week)).plan
    farm.farmer.send(Server.planning.delete(farm.week, Seen.of(plan)))
    expect farm.cy.send(Server.boxes.my_weeks()).is_empty()
  })
}
