import test_tabs
import server/scenarios { becomes_true, wait }
import ./account { joined, signed_in }
import ./main { play }
import ./market { giving, kale }
import ./people { id_of, invited }
import ./planning { post_week, small_plan }
import ./swaps
import ./boxes

test "someone who joins has no share until a farmer gives them one" with scenarios, test_tabs {
  play(() => {
    (ann, farmer) = (joined("ann"), signed_in("farmer"))
    tab = ann.open_tab("/")
    expect tab.is_visible("You don't have a share yet")
    expect ann.send(Server.shares.set(id_of(farmer, "ann"), true)) fails e and e.kind is :forbidden

    office = farmer.open_tab("/people")
    office.click("Weekly box for ann@example.com")
    expect office.is_visible("1 person gets a box each week.")
    expect becomes_true(15s, () => tab.is_visible("Nothing has been picked yet"))
  })
}

test "an invited member has a share until their account is disabled" with scenarios {
  play(() => {
    ((ann, ann_id), farmer) = (invited("ann"), signed_in("farmer"))
    expect ann.send(Server.account.me()).has_share
    expect not invited("pat", :packer).0.send(Server.account.me()).has_share

    farmer.send(Server.people.set_disabled(ann_id, true))
    expect farmer.send(Server.people.list()).all(person => not person.has_share)
    expect farmer.send(Server.shares.set(ann_id, true)) fails e and e.message.contains("Enable")
  })
}

test "a share changes the weeks that are open, but no box that's swapped or final" with scenarios {
  play(() => {
    farmer = signed_in("farmer")
    week = post_week(farmer, small_plan())
    ((ann, ann_id), (bo, bo_id), (cy, cy_id)) = (invited("ann"), invited("bo"), invited("cy"))
    _ = ann.send(Server.swaps.make(week, [giving(1, kale)]))
    for id in [ann_id, copy bo_id] { farmer.send(Server.shares.set(id, false)) }
    wait(1h)
    farmer.send(Server.shares.set(bo_id, true))
    farmer.send(Server.shares.set(cy_id, false))
    expect [ann, bo, cy].map(it => it.send(Server.boxes.my_weeks()).size) == [1, 0, 1]
  })
}
