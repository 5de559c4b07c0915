import server/access_test { Customer }
import server/scenarios { anonymous }
import server/two_worlds
import ./account { joined, signed_in }
import ./main { play }
import ./people { invited }

// This fails if a user can see or change what's another's, or use what's only for staff. It finds
// each export by itself.
test "each route keeps users apart" with scenarios {
  set_time_limit(5m)
  access_test.run(play, set_up_users, [
    :shared("/_calls/account/join"),
    :shared("/_calls/reset/*"),
  ])
}

// This plays a scene twice, changing only a secret, and fails if any route then sends an outsider
// something different.
test "only a farmer can tell what a member's email address is" with scenarios {
  set_time_limit(5m)
  two_worlds.run(play, worlds => {
    (farmer, (bo, _), (pat, _)) = (signed_in("farmer"), invited("bo"), invited("pat", :packer))
    _ = worlds.secretly_either(
      owner: farmer,
      outsiders: [bo, pat, anonymous()],
      () => farmer.post_call(Server.people.invite("Ann", "ann@example.com", :member)),
      () => farmer.post_call(Server.people.invite("Ann", "amy@example.com", :member)),
    )
  })
}

const only_for_farmers = "/_calls/people/* /_calls/planning/* /_calls/overview/* /_calls/shares/*"

// This is called for each of two users, on one server.
fn set_up_users(name: Str) -> Customer {
  ((user, _), signed_out, farmer) = (invited(name), joined("old-{name}"), signed_in("farmer"))
  expect signed_out.post("/_calls/sign_out", "").status() == 204
  (packer, _) = invited("packer-{name}", :packer)
  (leaver, leaver_id) = invited("left-{name}", :packer)
  Customer {
    people: [user],
    staff: [copy farmer, copy packer],
    staff_only: [only_for_farmers],
    refused: [(signed_out, "/_calls/account/me"), (packer, only_for_farmers)],
    leavers: [(leaver, farmer.new_call(Server.people.set_disabled(leaver_id, true)))],
  }
}
