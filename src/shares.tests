import test_tabs
import server/scenarios { becomes_true }
import ./account { joined, signed_in }
import ./main { play }
import ./people { id_of, invited }

test "someone who joins has no share until a farmer gives them one" with scenarios, test_tabs {
  play(() => {
    (ann, farmer) = (joined("ann"), signed_in("farmer"))
    tab = ann.open_tab("/")
    expect tab.is_visible("You don't have a share yet")
    expect ann.send(Server.shares.set(id_of(farmer, "ann"), true)) fails e and e.kind is :forbidden

    office = farmer.open_tab("/people")
    office.click("Weekly box for ann@example.com")
    expect office.is_visible("1 person gets a box each week.")
    expect becomes_true(15s, () => tab.is_visible("Nothing has been picked yet"))
  })
}

test "an invited member has a share until their account is disabled" with scenarios {
  play(() => {
    ((ann, ann_id), farmer) = (invited("ann"), signed_in("farmer"))
    expect ann.send(Server.account.me()).has_share
    expect not invited("pat", :packer).0.send(Server.account.me()).has_share

    farmer.send(Server.people.set_disabled(ann_id, true))
    expect farmer.send(Server.people.list()).all(person => not person.has_share)
    expect farmer.send(Server.shares.set(ann_id, true)) fails e and e.message.contains("Enable")
  })
}
