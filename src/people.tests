import test_tabs
import server/scenarios { TestClient, anonymous, checkpoint }
import ./account { mailed_code, signed_in }
import ./main { play }
import ./packing
import ./people
import ./reset
import ./roles { Role }
import ./testing/farm { new_farm, set_share }

// Returns someone whom the farmer has invited, and their account's id.
pub fn invited(name: Str, role: Role = :member) -> (TestClient, Text) {
  (farmer, since) = (signed_in("farmer"), checkpoint())
  farmer.send(Server.people.invite(name, "{name.lower_ascii()}@example.com", role))
  anonymous().send(Server.reset.set_password(mailed_code(name, since), "a-password"))
  (signed_in(name), id_of(farmer, name))
}

pub fn id_of(farmer: TestClient, name: Str) -> Text {
  everyone = farmer.send(Server.people.list())
  copy (everyone.first_where(it => it.email == "{name.lower_ascii()}@example.com")
    else panic("not listed")).id
}

test "a farmer invites another, demotes them, and disables them" with scenarios, test_tabs {
  play(() => {
    (office, since) = (signed_in("farmer").open_tab("/account"), checkpoint())
    office.click("People")
    office.click("Invite someone")
    office.type("Their name", "ann")
    office.type("Their email", "ann@example.com")
    office.type("Their role", "farmer")
    office.click("Invite")
    anonymous().send(Server.reset.set_password(mailed_code("ann", since), "a-password"))

    ann = signed_in("ann")
    expect ann.send(Server.people.list()).size == 2
    office.click("Change ann@example.com")
    office.click("Make a member")
    expect ann.send(Server.people.list()) fails e and e.kind is :forbidden
    office.click("Change ann@example.com")
    office.click("Disable account")
    expect ann.send(Server.people.list()) fails e and e.kind is :signed_out
  })
}

test "a packer can't invite anyone, give a role or disable an account" with scenarios {
  play(() => {
    ((ann, _), (_, bo_id)) = (invited("ann", :packer), invited("bo"))
    inviting = Server.people.invite("cy", "cy@example.com", :member)
    expect ann.send(inviting) fails e and e.kind is :forbidden
    expect ann.send(Server.people.set_role(bo_id, :packer)) fails e and e.kind is :forbidden
    expect ann.send(Server.people.set_disabled(bo_id, true)) fails e and e.kind is :forbidden
  })
}

test "a farmer can disable another, even the first, but not themselves" with scenarios {
  play(() => {
    ((ann, ann_id), first) = (invited("ann", :farmer), signed_in("farmer"))
    ann.send(Server.people.set_disabled(id_of(ann, "farmer"), true))
    expect first.send(Server.people.list()) fails e and e.kind is :signed_out
    expect ann.send(Server.people.set_disabled(ann_id, true)) fails e and e.kind is :forbidden
  })
}

// Returns the code in the link that she's sent.
fn invite_eve(farmer: TestClient, address: Str, role: Role) -> Text {
  since = checkpoint()
  farmer.send(Server.people.invite("eve", address, role))
  mailed_code("eve", since)
}

fn box_numbers(farmer: TestClient) -> List<Int> {
  (farmer.send(Server.packing.list(none)) else never).boxes.map(box => box.number)
}

test "inviting someone again sends a new link, and leaves their share as it is" with scenarios {
  play(() => {
    farmer = new_farm().farmer
    lost = invite_eve(farmer, "eve@example.com", :member)
    set_share(farmer, "eve", false)
    expect invite_eve(farmer, each("eve@example.com", "Eve@Example.com"), :member) != lost
    expect not farmer.send(Server.people.list()).any(it => it.name == "eve" and it.has_share)
    expect box_numbers(farmer) == [1, 2, 3, 4]

    set_share(farmer, "eve", true)
    code = invite_eve(farmer, "eve@example.com", :packer)
    anonymous().send(Server.reset.set_password(code, "a-password"))
    eve = signed_in("eve").send(Server.account.me())
    expect eve.has_share and eve.may_pack and box_numbers(farmer) == [1, 2, 3, 4, 5]
  })
}
