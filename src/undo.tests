import calls
import tasks
import test_tabs { css }
import server/scenarios { becomes_true, kill, start, wait }
import ../share/produce { Offer }
import ./main { play }
import ./swaps
import ./testing/farm { Farm, box_of, dill_plan, in_box, new_farm, on_table, set_offers }
import ./testing/vegetables { dill, giving, onions, taking, tomatoes }

fn undo(farm: Farm, id: Str) -> calls.ExportCall<()> { Server.swaps.undo(farm.week, id) }

test "a swap is undone once, by its own member, before the cutoff" with scenarios {
  play(() => {
    farm = new_farm(dill_plan(4))
    first = farm.swap(farm.ann, [giving(1, dill)])
    second = farm.swap(farm.ann, [giving(1, dill)])
    expect farm.bo.send(undo(farm, first)) fails e and e.kind is :not_found
    farm.ann.send(undo(farm, first))
    expect farm.ann.send(undo(farm, first)) fails e and e.message.contains("already been undone")
    wait(1h)
    expect farm.ann.send(undo(farm, second)) fails e and e.message.contains("Swaps have closed")
    expect in_box(farm.ann) == [1, 3, 0] and on_table(farm.ann) == [1, 1, 2]
  })
}

test "a swap can't be undone while any of what it gave is missing from the table" with scenarios {
  play(() => {
    farm = new_farm(dill_plan(4))
    anns = farm.swap(farm.ann, [giving(2, dill), taking(1, tomatoes)])
    bos = farm.swap(farm.bo, [giving(3, onions), taking(1, dill)])
    expect farm.ann.send(undo(farm, anns)) fails e
      and e.message.contains("The table no longer has all the Dill")
    expect in_box(farm.ann) == [0, 3, 1]

    farm.bo.send(undo(farm, bos))
    farm.ann.send(undo(farm, anns))
    expect in_box(farm.ann) == [2, 3, 0] and on_table(farm.ann) == [0, 1, 2]
  })
}

test "a swap can't be undone if a later one has used what it brought" with scenarios {
  play(() => {
    farm = new_farm(dill_plan(4))
    gift = farm.swap(farm.ann, [giving(2, dill)])
    purchase = farm.swap(farm.ann, [taking(1, tomatoes)])
    expect farm.ann.send(undo(farm, gift)) fails e and e.message.contains("spent the points")
    _ = farm.swap(farm.ann, [giving(1, tomatoes)])
    expect farm.ann.send(undo(farm, purchase)) fails e
      and e.message.contains("given away the Tomatoes")
  })
}

test "a member who has taken back their own gift isn't told that someone else has it"
    with scenarios {
  play(() => {
    farm = new_farm(dill_plan(4))
    gift = farm.swap(farm.ann, [giving(2, dill)])
    _ = farm.swap(farm.ann, [taking(1, dill)])
    expect farm.ann.send(undo(farm, gift)) fails e
      and e.message.ends_with("The table no longer has all the Dill that you gave.")
  })
}

test "a farmer can't take a member's gift off the table in place of an extra" with scenarios {
  play(() => {
    farm = new_farm(dill_plan(4))
    _ = farm.swap(farm.bo, [giving(1, dill), taking(1, onions)])
    gift = farm.swap(farm.ann, [giving(1, onions)])
    expect set_offers(farm.farmer, farm.week, [dill, Offer { ..onions, extras: 0 }]) fails e
      and e.message.contains("already taken 1 of the extra Onions")
    farm.ann.send(undo(farm, gift))
  })
}

test "when an undo races someone who wants the same dill, just one of them gets it" with scenarios {
  play(() => {
    farm = new_farm(dill_plan(4))
    gift = farm.swap(farm.ann, [giving(1, dill)])
    grab = Server.swaps.make(farm.week, [giving(3, onions), taking(1, dill)])
    _ = simulate(only: [], () => tasks.map_index(2, i => {
      if i == 0 { farm.ann.post_call(undo(farm, gift)) } else { farm.bo.post_call(grab) }
    }))

    expect (in_box(farm.ann)[0], in_box(farm.bo)[0]) is (2, 2) | (1, 3)
  })
}

test "of two undos of one swap at the same time, just one is made" with scenarios {
  play(() => {
    // With two bunches on the table, only the history can stop the second undo.
    farm = new_farm(dill_plan(4))
    gift = farm.swap(farm.ann, [giving(1, dill)])
    _ = farm.swap(farm.ann, [giving(1, dill)])
    replies =
      simulate(only: [], () => tasks.map_index(2, _ => farm.ann.post_call(undo(farm, gift))))
    expect replies.count(reply => reply.contains("already been undone")) == 1
    expect in_box(farm.ann) == [1, 3, 0] and on_table(farm.ann) == [1, 1, 2]
  })
}

test "an undo is saved whole and once, even if the server crashes or its disk fails"
    with scenarios {
  play(() => {
    farm = new_farm(dill_plan(4))
    gift = farm.swap(farm.ann, [giving(1, dill)])
    _ = farm.swap(farm.ann, [giving(1, dill)])
    same_call = farm.ann.with_header("idempotency-key", "first-undo")
    _ = simulate(() => same_call.post_call(undo(farm, gift)))
    same_call.send(undo(farm, gift))
    kill()
    start([])
    box = box_of(farm.ann, none)
    expect box.swaps.map(swap => swap.standing) == [:can_undo, :undone]
    expect in_box(farm.ann) == [1, 3, 0] and on_table(farm.bo) == [1, 1, 2]
  })
}

test "the history offers Undo only where it would work" with scenarios, test_tabs {
  play(() => {
    farm = new_farm(dill_plan(4))
    _ = farm.swap(farm.ann, [giving(1, dill), giving(2, onions), taking(1, tomatoes)])
    _ = farm.swap(farm.ann, [giving(1, onions)])
    tab = farm.ann.open_tab("/")
    first = "Gave 1 × Dill and 2 × Onions for 1 × Tomatoes"
    expect tab.texts(css(".history p")) == ["Gave 1 × Onions", first]
    tab.click("Undo: Gave 1 × Onions")
    expect tab.is_visible("Undone") and in_box(farm.ann) == [1, 1, 1]

    _ = farm.swap(farm.bo, [giving(3, onions), taking(1, dill)])
    expect becomes_true(3s, () => tab.count(css(".history button")) == 0)
    expect tab.is_visible("Can't be undone. The table no longer has all the Dill that you gave.")
    expect tab.count(css(".history li")) == 2
  })
}
