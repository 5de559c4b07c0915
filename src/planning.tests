import server/scenarios { TestClient, wait }
import ./account { signed_in }
import ./main { play }
import ./market { kale, onions, tomatoes }

// A scene starts on Monday, March 1, just after 09:00 UTC.
pub fn march(day: Int) -> time.Date { time.Date.of(2027, 3, day) else panic("no such day") }

// Swaps close at 10:00 on the day that the scene starts.
pub fn small_plan() -> Plan {
  Plan {
    pickup: march(4),
    cutoff: march(1).start_of_day() + 10h,
    note: "",
    offers: [kale, onions, tomatoes],
  }
}

// Returns the week's id.
pub fn post_week(farmer: TestClient, plan: Plan) -> Text {
  id = farmer.send(Server.planning.create(plan))
  farmer.send(Server.planning.post(id, Seen.of(farmer.send(Server.planning.get(id)).plan)))
  id
}

pub fn set_offers(farmer: TestClient, id: Str, offers: List<Offer>) {
  plan = farmer.send(Server.planning.get(id)).plan
  _ = farmer.send(Server.planning.revise(id, Edit.of(plan, Plan { ..plan, offers })))
}

test "a plan's mistakes are explained" with scenarios {
  play(() => {
    (farmer, plan) = (signed_in("farmer"), small_plan())
    _ = farmer.send(Server.planning.create(Plan { ..plan, pickup: march(11) }))
    mistakes: List<(Plan, Text)> = [
      (Plan { ..plan, cutoff: march(1).start_of_day() }, "already passed"),
      (Plan { ..plan, cutoff: march(6).start_of_day() }, "before the boxes are picked up"),
      (Plan { ..plan, pickup: march(11) }, "already a box for that day"),
      (Plan { ..plan, offers: [tomatoes] }, "at least one vegetable"),
      (Plan { ..plan, offers: [kale, Offer { ..kale, name: "kale " }] }, "listed twice"),
    ]

    for (mistaken, words) in mistakes {
      expect farmer.send(Server.planning.create(mistaken)) fails e and e.message.contains(words)
    }
  })
}

test "a farmer can't post, delete or overwrite a plan that another has just changed"
    with scenarios {
  play(() => {
    (farmer, plan) = (signed_in("farmer"), small_plan())
    id = farmer.send(Server.planning.create(plan))
    set_offers(farmer, id, [kale])
    noted = Edit.of(plan, Plan { ..plan, note: "Hello" })
    expect farmer.send(Server.planning.revise(id, noted)) fails e and e.code == "changed_elsewhere"
    expect farmer.send(Server.planning.post(id, Seen.of(plan))) fails e
      and e.code == "changed_elsewhere"
    expect farmer.send(Server.planning.delete(id, Seen.of(plan))) fails e
      and e.code == "changed_elsewhere"
  })
}

test "a draft whose cutoff has passed needs a new one before it's posted" with scenarios {
  play(() => {
    (farmer, plan) = (signed_in("farmer"), small_plan())
    id = farmer.send(Server.planning.create(plan))
    wait(1h)
    expect farmer.send(Server.planning.post(id, Seen.of(plan))) fails e
      and e.message.contains("cutoff has passed")
    later = Plan { ..plan, cutoff: plan.cutoff + 1h }
    _ = farmer.send(Server.planning.revise(id, Edit.of(plan, later)))
    farmer.send(Server.planning.post(id, Seen.of(later)))
  })
}

test "a week that has closed can't be reopened or deleted" with scenarios {
  play(() => {
    (farmer, plan) = (signed_in("farmer"), small_plan())
    id = post_week(farmer, plan)
    if each(true, false) { wait(1h) } else { farmer.send(Server.planning.close_now(id)) }
    reopening = Edit.of(plan, Plan { ..plan, cutoff: plan.cutoff + 5h })
    expect farmer.send(Server.planning.revise(id, reopening)) fails e
      and e.message.contains("have closed")
    expect farmer.send(Server.planning.delete(id, Seen.of(plan))) fails e
      and e.message.contains("have closed")
  })
}
