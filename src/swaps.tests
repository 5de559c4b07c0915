import calls { Seen }
import tasks
import test_tabs { css }
import server/scenarios { anonymous, kill, start, wait }
import ../share/produce { Offer }
import ./account { joined }
import ./boxes
import ./main { play }
import ./planning
import ./testing/farm {
  Farm, box_of, dill_plan, in_box, new_farm, on_table, post_week, set_offers, set_share,
}
import ./testing/vegetables { dill, giving, onions, taking, tomatoes }

test "a swap that can't be made whole changes nothing, and says why" with scenarios {
  play(() => {
    farm = new_farm(dill_plan(4))
    attempts: List<(List<Move>, Text)> = [
      ([giving(1, dill), taking(1, tomatoes)], "You need to give up 2 more points."),
      ([giving(2, dill), taking(2, onions)], "The table has only 1 × Onions left."),
      ([giving(3, onions), taking(1, dill)], "The table has run out of Dill."),
      ([taking(1, tomatoes), giving(3, dill)], "Your box has only 2 × Dill."),
      ([giving(1, tomatoes)], "Your box has no Tomatoes."),
      ([], "Choose something to give or take."),
    ]

    for (moves, reason) in attempts {
      expect farm.swap(farm.ann, moves) fails e and e.message == "Nothing was swapped. {reason}"
    }

    expect in_box(farm.ann) == [2, 3, 0] and on_table(farm.ann) == [0, 1, 2]
  })
}

test "a swap isn't made at points that the member didn't see" with scenarios {
  play(() => {
    farm = new_farm(dill_plan(4))
    set_offers(farm.farmer, farm.week, [Offer { ..dill, points: 1 }])
    expect farm.swap(farm.ann, [giving(1, dill)]) fails e
      and e.message.contains("just changed Dill")
  })
}

test "nobody swaps without a box, in a draft, or after the cutoff" with scenarios {
  play(() => {
    (farm, gift) = (new_farm(dill_plan(4)), giving(1, dill))
    expect farm.swap(anonymous(), [gift]) fails e and e.kind is :signed_out
    expect farm.swap(joined("stranger"), [gift]) fails e and e.kind is :not_found
    expect farm.swap(farm.farmer, [gift]) fails e and e.kind is :not_found

    draft = farm.farmer.send(Server.planning.create(dill_plan(11)))
    expect farm.ann.send(Server.swaps.make(draft, [gift])) fails e and e.kind is :not_found
    expect farm.ann.send(Server.boxes.mine(draft)) fails e and e.kind is :not_found

    wait(1h)
    expect farm.swap(farm.ann, [gift]) fails e and e.message.contains("Swaps have closed")
  })
}

test "a week can't be deleted once someone has swapped" with scenarios {
  play(() => {
    farm = new_farm(dill_plan(4))
    _ = farm.swap(farm.ann, [giving(1, dill)])
    deleting = Server.planning.delete(farm.week, Seen.of(dill_plan(4)))
    expect farm.farmer.send(deleting) fails e and e.message.contains("begun to swap")
  })
}

test "four members race for two pints of tomatoes, and the losers keep their dill" with scenarios {
  play(() => {
    farm = new_farm(dill_plan(4))
    members = [farm.ann, farm.bo, farm.cy, farm.di]
    call = Server.swaps.make(farm.week, [giving(2, dill), taking(1, tomatoes)])
    _ = simulate(only: [], () => tasks.map_index(members.size, i => members[i].post_call(call)))
    expect members.map(it => in_box(it)).sorted() == [[0, 3, 1], [0, 3, 1], [2, 3, 0], [2, 3, 0]]
    expect on_table(farm.ann) == [4, 1, 0]
  })
}

test "a swap is made once, even if the server crashes or its disk fails" with scenarios {
  play(() => {
    farm = new_farm(dill_plan(4))

    // While the posting's mail is going out, there are too many faults to try every one.
    wait(each(0s, 1m))
    same_call = farm.ann.with_header("idempotency-key", "first-swap")
    call = Server.swaps.make(farm.week, [giving(1, dill)])
    _ = simulate(() => same_call.post_call(call))
    _ = same_call.send(call)
    kill()
    start([])
    expect in_box(farm.ann) == [1, 3, 0] and on_table(farm.bo) == [1, 1, 2]
  })
}

// Ann gives a bunch of dill and takes it back, until she has made 500 swaps. Returns the last's id.
fn use_up_swaps(farm: Farm) -> Text {
  var last = ""
  for _ in 0..250 {
    _ = farm.swap(farm.ann, [giving(1, dill)])
    last = farm.swap(farm.ann, [taking(1, dill)])
  }

  last
}

test "after 500 swaps in a week, a member can only undo" with scenarios, test_tabs {
  set_time_limit(2m)
  play(() => {
    (farm, gift) = (new_farm(dill_plan(4)), giving(1, dill))
    last = use_up_swaps(farm)
    farm.ann.send(Server.swaps.undo(farm.week, last))
    expect farm.swap(farm.ann, [gift]) fails e and e.message.contains("500 swaps")

    tab = farm.ann.open_tab("/")
    expect tab.is_visible("0 swaps you can afford") and tab.is_disabled("Give Onions")
    expect tab.has_text(css(".alert"), "500 swaps")

    // Nobody else is held up, and nor is her next box.
    _ = farm.swap(farm.bo, [gift])
    next = post_week(farm.farmer, dill_plan(11))
    _ = farm.ann.send(Server.swaps.make(next, [gift]))
  })
}

test "a member can skip after 500 swaps, but gets no more by it" with scenarios {
  set_time_limit(2m)
  play(() => {
    farm = new_farm(dill_plan(4))
    _ = use_up_swaps(farm)
    farm.skip(farm.ann)
    farm.get_box(farm.ann)
    history = box_of(farm.ann, farm.week).swaps
    expect history.count(swap => swap.standing is :undone) == 500
    expect farm.swap(farm.ann, [giving(1, dill)]) fails e and e.message.contains("500 swaps")
  })
}

test "a box that goes and comes back has no more swaps than it had" with scenarios {
  set_time_limit(2m)
  play(() => {
    farm = new_farm(dill_plan(4))
    last = use_up_swaps(farm)
    set_share(farm.farmer, "Ann", false)
    expect farm.ann.send(Server.boxes.mine(none)) is none
    set_share(farm.farmer, "Ann", true)
    expect farm.swap(farm.ann, [giving(1, dill)]) fails e and e.message.contains("500 swaps")
    farm.ann.send(Server.swaps.undo(farm.week, last))
    expect in_box(farm.ann) == [1, 3, 0]
  })
}
