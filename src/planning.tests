import server/scenarios { wait }
import ./account { signed_in }
import ./main { play }
import ./testing/farm { close_swaps, dill_plan, kale_plan, march, post_week, set_offers }
import ./testing/vegetables { dill, tomatoes }

test "a plan's mistakes are explained" with scenarios {
  play(() => {
    (farmer, plan) = (signed_in("farmer"), dill_plan(4))
    _ = farmer.send(Server.planning.create(Plan { ..plan, pickup: march(11) }))
    mistakes: List<(Plan, Text)> = [
      (Plan { ..plan, cutoff: march(1).start_of_day() }, "already passed"),
      (Plan { ..plan, cutoff: march(6).start_of_day() }, "before the boxes are picked up"),
      (Plan { ..plan, pickup: march(11) }, "already a box for that day"),
      (Plan { ..plan, offers: [tomatoes] }, "at least one vegetable"),
      (Plan { ..plan, offers: [dill, Offer { ..dill, name: "dill " }] }, "listed twice"),
    ]

    for (mistaken, words) in mistakes {
      expect farmer.send(Server.planning.create(mistaken)) fails e and e.message.contains(words)
    }
  })
}

pub const too_far =
  "The pickup day can't be more than 31 days after the day that swaps close, in UTC."

fn plan_for(pickup: Str) -> Plan {
  cutoff = march(8).start_of_day() + 20h
  Plan { ..dill_plan(4), pickup: time.Date.parse(pickup) else panic("no such day"), cutoff }
}

test "a pickup that's over 31 days after its cutoff is refused, in a new plan or an edit"
    with scenarios {
  play(() => {
    (farmer, plan) = (signed_in("farmer"), plan_for("2027-03-11"))
    id = post_week(farmer, plan)
    for mistyped in [plan_for("2072-03-11"), plan_for("2027-04-09")] {
      expect farmer.send(Server.planning.create(mistyped)) fails e and e.message == too_far
      expect farmer.send(Server.planning.revise(id, Edit.of(plan, mistyped))) fails e
        and e.message == too_far
      expect farmer.send(Server.planning.latest()) == plan
    }
  })
}

test "a week whose pickup is 31 days after its cutoff can be posted, and closed early"
    with scenarios {
  play(() => {
    farmer = signed_in("farmer")
    close_swaps(farmer, post_week(farmer, plan_for("2027-04-08")))
    closed = farmer.send(Server.planning.latest()) else never
    expect "{closed.pickup}" == "2027-04-08" and time.date(closed.cutoff) == march(1)
  })
}

test "a farmer can't post, delete or overwrite a plan that another has just changed"
    with scenarios {
  play(() => {
    (farmer, plan) = (signed_in("farmer"), dill_plan(4))
    id = farmer.send(Server.planning.create(plan))
    set_offers(farmer, id, [dill])
    noted = Edit.of(plan, Plan { ..plan, note: "Hello" })
    expect farmer.send(Server.planning.revise(id, noted)) fails e and e.code == "changed_elsewhere"
    expect farmer.send(Server.planning.post(id, Seen.of(plan))) fails e
      and e.code == "changed_elsewhere"
    expect farmer.send(Server.planning.delete(id, Seen.of(plan))) fails e
      and e.code == "changed_elsewhere"
  })
}

test "a draft whose cutoff has passed needs a new one before it's posted" with scenarios {
  play(() => {
    (farmer, plan) = (signed_in("farmer"), dill_plan(4))
    id = farmer.send(Server.planning.create(plan))
    wait(1h)
    expect farmer.send(Server.planning.post(id, Seen.of(plan))) fails e
      and e.message.contains("cutoff has passed")
    later = Plan { ..plan, cutoff: plan.cutoff + 1h }
    _ = farmer.send(Server.planning.revise(id, Edit.of(plan, later)))
    farmer.send(Server.planning.post(id, Seen.of(later)))
  })
}

test "a draft's swaps can't be closed" with scenarios {
  play(() => {
    farmer = signed_in("farmer")
    draft = farmer.send(Server.planning.create(kale_plan(11)))
    expect close_swaps(farmer, draft) fails e and e.message == "That week hasn't been posted yet."
  })
}

test "a week that has closed can't be reopened or deleted" with scenarios {
  play(() => {
    (farmer, plan) = (signed_in("farmer"), dill_plan(4))
    id = post_week(farmer, plan)
    if each(true, false) { wait(1h) } else { close_swaps(farmer, id) }

    reopening = Edit.of(plan, Plan { ..plan, cutoff: plan.cutoff + 5h })
    expect farmer.send(Server.planning.revise(id, reopening)) fails e
      and e.message.contains("have closed")
    expect farmer.send(Server.planning.delete(id, Seen.of(plan))) fails e
      and e.message.contains("have closed")
  })
}
