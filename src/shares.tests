import calls { Seen }
import tasks
import test_tabs { css }
import server/scenarios { TestClient, becomes_true, wait }
import ../share/produce { Offer }
import ./account { joined, signed_in }
import ./boxes
import ./main { play }
import ./overview
import ./packing
import ./people { id_of, invited }
import ./planning { Plan, march, post_week, set_offers, small_plan }
import ./swaps { Farm, in_box }
import ./testing/vegetables { dill, giving, taking }

pub const one_kale = Offer { name: "Kale", unit: "bunch", points: 2, per_box: 1, extras: 1 }
pub const one_leek = Offer { name: "Leek", unit: "piece", points: 2, per_box: 1, extras: 2 }

pub fn leek_plan(day: Int) -> Plan {
  Plan { ..small_plan(), pickup: march(day), offers: [one_kale, one_leek] }
}

// Ann, Bo and Cy were invited in that order, and each has a box for March 4.
pub fn leek_farm() -> Farm {
  (farmer, (ann, _), (bo, _), _) =
    (signed_in("farmer"), invited("ann"), invited("bo"), invited("cy"))
  week = post_week(farmer, leek_plan(4))
  Farm { farmer, ann, bo, week }
}

pub fn set_share(farmer: TestClient, name: Str, has_share: Bool) {
  farmer.send(Server.shares.set(id_of(farmer, name), has_share))
}

test "someone who joins has no share until a farmer gives them one" with scenarios, test_tabs {
  play(() => {
    (ann, farmer) = (joined("ann"), signed_in("farmer"))
    tab = ann.open_tab("/")
    expect tab.is_visible("You don't have a share yet")
    expect ann.send(Server.shares.set(id_of(farmer, "ann"), true)) fails e and e.kind is :forbidden

    office = farmer.open_tab("/people")
    office.click("Weekly box for ann@example.com")
    expect office.is_visible("1 person gets a box each week.")
    expect becomes_true(15s, () => tab.is_visible("Nothing has been picked yet"))
  })
}

test "an invited member has a share until their account is disabled" with scenarios {
  play(() => {
    ((ann, ann_id), farmer) = (invited("ann"), signed_in("farmer"))
    expect ann.send(Server.account.me()).has_share
    expect not invited("pat", :packer).0.send(Server.account.me()).has_share

    farmer.send(Server.people.set_disabled(ann_id, true))
    expect farmer.send(Server.people.list()).all(person => not person.has_share)
    expect farmer.send(Server.shares.set(ann_id, true)) fails e and e.message.contains("Enable")
  })
}

test "a share changes the weeks that are open, but no box that's swapped or final" with scenarios {
  play(() => {
    farmer = signed_in("farmer")
    week = post_week(farmer, small_plan())
    ((ann, ann_id), (bo, bo_id), (cy, cy_id)) = (invited("ann"), invited("bo"), invited("cy"))
    _ = ann.send(Server.swaps.make(week, [giving(1, dill)]))
    for id in [ann_id, copy bo_id] { farmer.send(Server.shares.set(id, false)) }
    wait(1h)
    farmer.send(Server.shares.set(bo_id, true))
    farmer.send(Server.shares.set(cy_id, false))
    expect [ann, bo, cy].map(it => it.send(Server.boxes.my_weeks()).size) == [1, 0, 1]
  })
}

fn weeks_of(member: TestClient) -> List<Text> {
  member.send(Server.boxes.my_weeks()).map(week => week.id)
}

test "starting or ending a share reaches every open week, and no other" with scenarios {
  play(() => {
    Farm { farmer, week: closed, .. } = leek_farm()
    farmer.send(Server.planning.close_now(closed, Seen.of(leek_plan(4))))
    open = [11, 18, 25].map(day => post_week(farmer, leek_plan(day)))
    draft = farmer.send(Server.planning.create(leek_plan(31)))
    (di, _) = invited("di")
    expect weeks_of(di) == open

    _ = di.send(Server.swaps.make(open[1], [giving(1, one_kale)]))
    set_share(farmer, "di", false)
    expect weeks_of(di) == [open[1]]

    // A box in the draft would only show once that's posted.
    farmer.send(Server.planning.post(draft, Seen.of(leek_plan(31))))
    expect weeks_of(di) == [open[1]]
  })
}

fn listed_names(farm: Farm) -> List<Text> {
  (farm.farmer.send(Server.packing.list(farm.week)) else never).boxes.map(box => box.name)
}

// For the kale and then the leeks, how many are on the table, and how many to harvest.
fn totals(farm: Farm) -> List<(Int, Int)> {
  farm.farmer.send(Server.overview.one(farm.week)).tallies.map(it => (it.on_table, it.harvest))
}

test "a box that's standard again goes with its share, and comes back with its history"
    with scenarios {
  play(() => {
    farm = leek_farm()
    gift = farm.swap(farm.ann, [giving(1, one_kale)])
    farm.ann.send(Server.swaps.undo(farm.week, gift))
    _ = farm.swap(farm.bo, [giving(1, one_leek)])
    taken_back = farm.swap(farm.bo, [taking(1, one_leek)])
    for name in ["ann", "bo"] { set_share(farm.farmer, name, false) }
    expect listed_names(farm) == ["cy"] and totals(farm) == [(1, 2), (2, 3)]
    expect farm.swap(farm.ann, [giving(1, one_kale)]) fails e and e.kind is :not_found
    expect farm.bo.send(Server.swaps.undo(farm.week, taken_back)) fails e and e.kind is :not_found
    expect set_offers(farm.farmer, farm.week, [Offer { ..one_kale, points: 3 }, one_leek]) fails e
      and e.message.contains("already swapped Kale")

    scenarios.kill()
    scenarios.start([])
    set_share(farm.farmer, "ann", true)
    history = (farm.ann.send(Server.boxes.mine(farm.week)) else never).swaps
    expect history.map(swap => (swap.id, swap.standing)) == [(gift, :undone)]
    expect in_box(farm.ann) == [1, 1] and totals(farm) == [(1, 3), (2, 4)]
  })
}

test "disabling an account or withdrawing an invitation also removes a standard box"
    with scenarios {
  play(() => {
    farm = leek_farm()
    farm.farmer.send(Server.people.invite("di", "di@example.com", :member))
    farm.ann.send(Server.swaps.undo(farm.week, farm.swap(farm.ann, [giving(1, one_kale)])))
    _ = farm.swap(farm.bo, [giving(1, one_kale)])
    for name in ["ann", "bo"] {
      farm.farmer.send(Server.people.set_disabled(id_of(farm.farmer, name), true))
    }

    farm.farmer.send(Server.people.withdraw(id_of(farm.farmer, "di")))
    expect listed_names(farm) == ["bo", "cy"] and totals(farm) == [(2, 3), (2, 4)]
  })
}

test "if a swap races the end of its share, the box stays exactly when it's made" with scenarios {
  play(() => {
    farm = leek_farm()
    racing = [
      farm.ann.new_call(Server.swaps.make(farm.week, [giving(1, one_kale)])),
      farm.farmer.new_call(Server.shares.set(id_of(farm.farmer, "ann"), false)),
    ]

    statuses =
      simulate(only: [], () => tasks.map_index(racing.size, i => racing[i].send().status()))
    if statuses == [200, 200] {
      expect listed_names(farm) == ["ann", "bo", "cy"] and totals(farm) == [(2, 4), (2, 5)]
    } else {
      expect statuses == [404, 200]
      expect listed_names(farm) == ["bo", "cy"] and totals(farm) == [(1, 3), (2, 4)]
    }
  })
}

test "a changed box outlasts its share, even once it's standard again" with scenarios, test_tabs {
  play(() => {
    farm = leek_farm()
    swap = farm.swap(farm.ann, [giving(1, one_kale), taking(1, one_leek)])
    office = farm.farmer.open_tab("/people")
    office.click("Weekly box for ann@example.com")
    expect in_box(farm.ann) == [0, 2]
    expect office.texts(css("[role=switch] + small")) == ["Still has a box for Mar 4"]

    farm.ann.send(Server.swaps.undo(farm.week, swap))
    office.reload()
    expect office.is_visible("Still has a box for Mar 4")
    office.click("Packing")
    expect office.is_visible("Fill 3 standard boxes")
  })
}

test "disabling an account removes a standard box that outlasted its share" with scenarios {
  play(() => {
    farm = leek_farm()
    swap = farm.swap(farm.ann, [giving(1, one_kale), taking(1, one_leek)])
    set_share(farm.farmer, "ann", false)
    farm.ann.send(Server.swaps.undo(farm.week, swap))
    expect listed_names(farm) == ["ann", "bo", "cy"]
    farm.farmer.send(Server.people.set_disabled(id_of(farm.farmer, "ann"), true))
    expect listed_names(farm) == ["bo", "cy"]
  })
}

test "People has each open week in which someone has a box but no share" with scenarios, test_tabs {
  play(() => {
    farm = leek_farm()
    later = [25, 18, 11].map(day => post_week(farm.farmer, leek_plan(day)))
    for week in [farm.week, later[0], later[2]] {
      for member in [farm.ann, farm.bo] {
        _ = member.send(Server.swaps.make(week, [giving(1, one_kale)]))
      }
    }

    for name in ["ann", "cy"] { set_share(farm.farmer, name, false) }
    farm.farmer.send(Server.planning.close_now(farm.week, Seen.of(leek_plan(4))))
    keepers = farm.farmer.send(Server.people.list()).filter(it => not it.kept_boxes.is_empty())
    expect keepers.map(it => it.name) == ["ann"]
    expect farm.farmer.open_tab("/people").is_visible("Still has a box for Mar 11 and Mar 25")
  })
}
