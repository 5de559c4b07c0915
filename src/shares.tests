import calls
import tasks
import test_tabs { css }
import server/scenarios { TestClient, becomes_true, wait }
import ../share/produce { Offer }
import ./account { joined, signed_in }
import ./boxes
import ./main { play }
import ./overview
import ./people { id_of, invited }
import ./planning
import ./swaps
import ./testing/farm {
  Farm, box_of, close_swaps, dill_plan, in_box, kale_plan, new_farm, post_draft, post_week,
  set_offers, set_share,
}
import ./testing/vegetables { corn, dill, giving, kale, leek, taking }

test "someone who joins has no share until a farmer gives them one" with scenarios, test_tabs {
  play(() => {
    (ann, farmer) = (joined("ann"), signed_in("farmer"))
    tab = ann.open_tab("/")
    expect tab.is_visible("You don't have a share yet")
    expect ann.send(Server.shares.set(id_of(farmer, "ann"), true)) fails e and e.kind is :forbidden

    office = farmer.open_tab("/people")
    office.click("Weekly box for ann@example.com")
    expect office.is_visible("1 person gets a box each week.")
    expect becomes_true(15s, () => tab.is_visible("Nothing has been picked yet"))
  })
}

test "an invited member has a share until their account is disabled" with scenarios {
  play(() => {
    ((ann, ann_id), farmer) = (invited("ann"), signed_in("farmer"))
    expect ann.send(Server.account.me()).has_share
    expect not invited("pat", :packer).0.send(Server.account.me()).has_share

    farmer.send(Server.people.set_disabled(ann_id, true))
    expect farmer.send(Server.people.list()).all(person => not person.has_share)
    expect farmer.send(Server.shares.set(ann_id, true)) fails e and e.message.contains("Enable")
  })
}

test "a share changes the weeks that are open, but no box that's swapped or final" with scenarios {
  play(() => {
    farmer = signed_in("farmer")
    week = post_week(farmer, dill_plan(4))
    ((ann, ann_id), (bo, bo_id), (cy, cy_id)) = (invited("ann"), invited("bo"), invited("cy"))
    _ = ann.send(Server.swaps.make(week, [giving(1, dill)]))
    for id in [ann_id, copy bo_id] { farmer.send(Server.shares.set(id, false)) }
    wait(1h)
    farmer.send(Server.shares.set(bo_id, true))
    farmer.send(Server.shares.set(cy_id, false))
    expect [ann, bo, cy].map(it => it.send(Server.boxes.my_weeks()).size) == [1, 0, 1]
  })
}

fn weeks_of(member: TestClient) -> List<Text> {
  member.send(Server.boxes.my_weeks()).map(week => week.id)
}

test "starting or ending a share reaches every open week, and no other" with scenarios {
  play(() => {
    Farm { farmer, week: closed, .. } = new_farm()
    close_swaps(farmer, closed)
    open = [11, 18, 25].map(day => post_week(farmer, kale_plan(day)))
    draft = farmer.send(Server.planning.create(kale_plan(31)))
    (eve, _) = invited("eve")
    expect weeks_of(eve) == open

    _ = eve.send(Server.swaps.make(open[1], [giving(1, kale)]))
    set_share(farmer, "eve", false)
    expect weeks_of(eve) == [open[1]]

    // A box in the draft would only show once that's posted.
    post_draft(farmer, draft)
    expect weeks_of(eve) == [open[1]]
  })
}

fn listed_names(farm: Farm) -> List<Text> { farm.packing_list().boxes.map(box => box.name) }

// For the corn, the kale and the leeks, how many are on the table, and how many to harvest.
fn totals(farm: Farm) -> List<(Int, Int)> {
  farm.farmer.send(Server.overview.one(farm.week)).tallies.map(it => (it.on_table, it.harvest))
}

test "a box that's standard again goes with its share, and comes back with its history"
    with scenarios {
  play(() => {
    farm = new_farm()
    gift = farm.swap(farm.ann, [giving(1, kale)])
    farm.ann.send(Server.swaps.undo(farm.week, gift))
    _ = farm.swap(farm.bo, [giving(1, leek)])
    taken_back = farm.swap(farm.bo, [taking(1, leek)])
    for name in ["Ann", "Bo"] { set_share(farm.farmer, name, false) }
    expect listed_names(farm) == ["Cy", "Di"] and totals(farm) == [(0, 8), (1, 5), (2, 4)]
    expect farm.swap(farm.ann, [giving(1, kale)]) fails e and e.kind is :not_found
    expect farm.bo.send(Server.swaps.undo(farm.week, taken_back)) fails e and e.kind is :not_found
    expect set_offers(farm.farmer, farm.week, [Offer { ..kale, points: 4 }, leek, corn]) fails e
      and e.message.contains("already swapped Kale")

    scenarios.kill()
    scenarios.start([])
    set_share(farm.farmer, "Ann", true)
    history = box_of(farm.ann, farm.week).swaps
    expect history.map(swap => (swap.id, swap.standing)) == [(gift, :undone)]
    expect in_box(farm.ann) == [4, 2, 1] and totals(farm) == [(0, 12), (1, 7), (2, 5)]
  })
}

test "disabling an account or withdrawing an invitation also removes a standard box"
    with scenarios {
  play(() => {
    farm = new_farm()
    farm.farmer.send(Server.people.invite("eve", "eve@example.com", :member))
    farm.ann.send(Server.swaps.undo(farm.week, farm.swap(farm.ann, [giving(1, kale)])))
    _ = farm.swap(farm.bo, [giving(1, kale)])
    for name in ["Ann", "Bo"] {
      farm.farmer.send(Server.people.set_disabled(id_of(farm.farmer, name), true))
    }

    farm.farmer.send(Server.people.withdraw(id_of(farm.farmer, "eve")))
    expect listed_names(farm) == ["Bo", "Cy", "Di"] and totals(farm) == [(0, 12), (2, 7), (2, 5)]
  })
}

test "if a swap races the end of its share, the box stays exactly when it's made" with scenarios {
  play(() => {
    farm = new_farm()
    racing = [
      farm.ann.new_call(Server.swaps.make(farm.week, [giving(1, kale)])),
      farm.farmer.new_call(Server.shares.set(id_of(farm.farmer, "Ann"), false)),
    ]

    statuses =
      simulate(only: [], () => tasks.map_index(racing.size, i => racing[i].send().status()))
    if statuses == [200, 200] {
      expect listed_names(farm) == ["Ann", "Bo", "Cy", "Di"]
        and totals(farm) == [(0, 16), (2, 9), (2, 6)]
    } else {
      expect statuses == [404, 200]
      expect listed_names(farm) == ["Bo", "Cy", "Di"] and totals(farm) == [(0, 12), (1, 7), (2, 5)]
    }
  })
}

test "a changed box outlasts its share, even once it's standard again" with scenarios, test_tabs {
  play(() => {
    farm = new_farm()
    swap = farm.swap(farm.ann, [giving(1, kale), taking(1, leek)])
    office = farm.farmer.open_tab("/people")
    office.click("Weekly box for ann@example.com")
    expect in_box(farm.ann) == [4, 1, 2]
    expect office.texts(css("[role=switch] + small")) == ["Still has a box for Mar 4"]

    farm.ann.send(Server.swaps.undo(farm.week, swap))
    office.reload()
    expect office.is_visible("Still has a box for Mar 4")
    office.click("Packing")
    expect office.is_visible("Fill 4 standard boxes")
  })
}

test "disabling an account removes a standard box that outlasted its share" with scenarios {
  play(() => {
    farm = new_farm()
    swap = farm.swap(farm.ann, [giving(1, kale), taking(1, leek)])
    set_share(farm.farmer, "Ann", false)
    farm.ann.send(Server.swaps.undo(farm.week, swap))
    expect listed_names(farm) == ["Ann", "Bo", "Cy", "Di"]
    farm.farmer.send(Server.people.set_disabled(id_of(farm.farmer, "Ann"), true))
    expect listed_names(farm) == ["Bo", "Cy", "Di"]
  })
}

test "People has each open week in which someone has a box but no share" with scenarios, test_tabs {
  play(() => {
    farm = new_farm()
    later = [25, 18, 11].map(day => post_week(farm.farmer, kale_plan(day)))
    for week in [farm.week, later[0], later[2]] {
      for member in [farm.ann, farm.bo] {
        _ = member.send(Server.swaps.make(week, [giving(1, kale)]))
      }
    }

    for name in ["Ann", "Cy"] { set_share(farm.farmer, name, false) }
    close_swaps(farm.farmer, farm.week)
    keepers = farm.farmer.send(Server.people.list()).filter(it => not it.kept_boxes.is_empty())
    expect keepers.map(it => it.name) == ["Ann"]
    expect farm.farmer.open_tab("/people").is_visible("Still has a box for Mar 11 and Mar 25")
  })
}
