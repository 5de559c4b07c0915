import server/access_test { Customer }
import server/scenarios { anonymous, wait }
import server/two_worlds
import ./account { joined, signed_in }
import ./main { play }
import ./overview
import ./packing
import ./people { invited }
import ./planning { Plan }
import ./shares
import ./shortfalls
import ./skips
import ./swaps
import ./testing/farm { dill_plan, farm_at_cutoff, new_farm, post_week, set_share }
import ./testing/vegetables { chard, dill, giving, kale, onions, short, taking }

// This fails if a user can see or change what's another's, or use what's only for staff. It finds
// each export by itself.
test "each route keeps users apart" with scenarios {
  set_time_limit(5m)
  access_test.run(play, set_up_users, [
    :shared("/_calls/account/join"),
    :shared("/_calls/reset/*"),
  ])
}

// This plays a scene twice, changing only a secret, and fails if any route then sends an outsider
// something different.
test "only a farmer can tell what a member's email address is" with scenarios {
  set_time_limit(5m)
  two_worlds.run(play, worlds => {
    (farmer, (bo, _), (pat, _)) = (signed_in("farmer"), invited("bo"), invited("pat", :packer))
    _ = worlds.secretly_either(
      owner: farmer,
      outsiders: [bo, pat, anonymous()],
      () => farmer.post_call(Server.people.invite("Ann", "ann@example.com", :member)),
      () => farmer.post_call(Server.people.invite("Ann", "amy@example.com", :member)),
    )
  })
}

test "a member can't tell what anyone else's number is" with scenarios {
  set_time_limit(5m)
  two_worlds.run(play, worlds => {
    farm = new_farm(dill_plan(4))
    ids = ["eve", "fay"].map(name => invited(name, :packer).1)
    _ = worlds.secretly_either(
      owner: farm.farmer,
      outsiders: [farm.ann, joined("stranger"), anonymous()],
      () => farm.farmer.post_call(Server.shares.set(ids[0], true)),
      () => farm.farmer.post_call(Server.shares.set(ids[1], true)),
    )

    // Both now have boxes, and only their numbers differ between the worlds.
    for id in ids { farm.farmer.send(Server.shares.set(id, true)) }
  })
}

test "a member can't tell who put something on the table" with scenarios {
  set_time_limit(5m)
  two_worlds.run(play, worlds => {
    farm = new_farm(dill_plan(4))
    gift = Server.swaps.make(farm.week, [giving(1, dill)])
    _ = worlds.secretly_either(
      owner: farm.ann,
      outsiders: [farm.cy, joined("stranger"), anonymous()],
      () => farm.ann.post_call(gift),
      () => farm.bo.post_call(gift),
    )
  })
}

test "a member can't tell who took what they gave, even when it stops their undo" with scenarios {
  set_time_limit(5m)
  two_worlds.run(play, worlds => {
    farm = new_farm(dill_plan(4))
    gift = farm.swap(farm.cy, [giving(1, dill)])
    grab = Server.swaps.make(farm.week, [giving(3, onions), taking(1, dill)])
    _ = worlds.secretly_either(
      owner: farm.ann,
      outsiders: [farm.cy, joined("stranger"), anonymous()],
      () => farm.ann.post_call(grab),
      () => farm.bo.post_call(grab),
    )

    // These refusals are compared too.
    expect farm.cy.post_call(Server.swaps.undo(farm.week, gift))
      .contains("no longer has all the Dill")
    expect farm.cy.post_call(grab).contains("run out of Dill")
  })
}

test "a member can't tell who undid a swap" with scenarios {
  set_time_limit(5m)
  two_worlds.run(play, worlds => {
    farm = new_farm(dill_plan(4))
    undos = [farm.ann, farm.bo].map(member => Server.swaps.undo(farm.week, farm.swap(member, [
      giving(1, dill),
    ])))
    _ = worlds.secretly_either(
      owner: farm.ann,
      outsiders: [farm.cy, joined("stranger"), anonymous()],
      () => farm.ann.post_call(undos[0]),
      () => farm.bo.post_call(undos[1]),
    )

    for undo in undos {
      expect farm.cy.post_call(undo).contains("isn't one of your swaps")
    }
  })
}

test "only a farmer can tell that there's a draft, or what's in it" with scenarios {
  set_time_limit(5m)
  two_worlds.run(play, worlds => {
    (farm, (pat, pat_id)) = (new_farm(dill_plan(4)), invited("pat", :packer))

    // It has the next pickup, so it would be the week that's shown first.
    plan = Plan { ..dill_plan(3), note: "A surprise" }
    reply = worlds.secretly(
      owner: farm.farmer,
      outsiders: [farm.ann, copy pat, joined("stranger"), anonymous()],
      () => farm.farmer.post_call(Server.planning.create(plan)),
    )

    draft = reply.text_at("")
    expect farm.ann.post_call(Server.swaps.make(draft, [giving(1, dill)])).status() == 404
    expect pat.post_call(Server.packing.set_packed(pat_id, draft, true, none, [])).status() == 404
  })
}

test "someone who has no box can't tell what's on the table" with scenarios {
  set_time_limit(5m)
  two_worlds.run(play, worlds => {
    farm = new_farm(dill_plan(4))
    set_share(farm.farmer, "Cy", false)
    _ = worlds.secretly(
      owner: farm.ann,
      outsiders: [farm.cy, joined("stranger"), anonymous()],
      () => farm.ann.post_call(Server.swaps.make(farm.week, [giving(1, dill)])),
    )
  })
}

test "a member can't tell who else went short, or what they got instead" with scenarios {
  set_time_limit(5m)
  two_worlds.run(play, worlds => {
    farm = farm_at_cutoff()

    // Bo loses a Kale in one world, and Bo and Cy do in the other. Only there do they get Chard.
    savings = [short(2, "Kale"), short(3, "Kale", instead: chard)].map(report => {
      shown = farm.farmer.send(Server.shortfalls.preview(farm.week, report))
      Server.shortfalls.record(farm.week, report, shown)
    })

    _ = worlds.secretly_either(
      owner: farm.farmer,
      outsiders: [farm.ann, farm.di, joined("stranger"), anonymous()],
      () => farm.farmer.post_call(savings[0]),
      () => farm.farmer.post_call(savings[1]),
    )

    expect farm.ann.post_call(Server.shortfalls.preview(farm.week, short(1, "Kale"))).status()
      == 403
  })
}

test "a member can't tell who else has skipped" with scenarios {
  set_time_limit(5m)
  two_worlds.run(play, worlds => {
    farm = new_farm()
    skipping = Server.skips.skip_week(farm.week)
    _ = worlds.secretly_either(
      owner: farm.cy,
      outsiders: [farm.bo, joined("stranger"), anonymous()],
      () => farm.cy.post_call(skipping),
      () => farm.di.post_call(skipping),
    )
  })
}

test "someone who has skipped can't tell what's on the table" with scenarios {
  set_time_limit(5m)
  two_worlds.run(play, worlds => {
    farm = new_farm()
    farm.skip(farm.cy)
    _ = worlds.secretly(
      owner: farm.ann,
      outsiders: [farm.cy],
      () => farm.ann.post_call(Server.swaps.make(farm.week, [giving(1, kale)])),
    )

    // Until the cutoff, he could get his box after all, and the table with it.
    wait(1h)
  })
}

const only_for_farmers =
  "/_calls/people/* /_calls/planning/* /_calls/overview/* /_calls/shares/* /_calls/shortfalls/*"

// This is called for each of two users, on one server.
fn set_up_users(name: Str) -> Customer {
  ((user, user_id), signed_out, farmer) = (invited(name), joined("old-{name}"), signed_in("farmer"))
  expect signed_out.post("/_calls/sign_out", "").status() == 204
  (packer, _) = invited("packer-{name}", :packer)
  (leaver, leaver_id) = invited("left-{name}")

  // A share that has ended keeps only its swapped boxes, so each customer gets a week of their own.
  day = 4 + farmer.send(Server.overview.weeks()).size
  week = post_week(farmer, Plan { ..dill_plan(day), note: "For {name}" })
  for member in [copy user, copy leaver] {
    member.send(Server.skips.skip_week(week))
    member.send(Server.skips.get_box(week))
    _ = member.send(Server.swaps.make(week, [giving(1, dill)]))
  }

  for id in [user_id, copy leaver_id] { farmer.send(Server.shares.set(id, false)) }

  Customer {
    people: [user],
    staff: [copy farmer, copy packer],
    staff_only: [only_for_farmers, "/_calls/packing/*"],
    refused: [(signed_out, "/_calls/account/me"), (packer, only_for_farmers)],
    leavers: [(leaver, farmer.new_call(Server.people.set_disabled(leaver_id, true)))],
  }
}
