import test_tabs { BrowserTab, css, open_blank_tab }
import server/scenarios { wait }
import ./account { sign_in_by_form, signed_in }
import ./main { play }
import ./testing/farm { close_swaps, dill_plan, march, post_week, set_offers }
import ./testing/vegetables { dill, kale, tomatoes }

test "a plan's mistakes are explained" with scenarios {
  play(() => {
    (farmer, plan) = (signed_in("farmer"), dill_plan(4))
    _ = farmer.send(Server.planning.create(Plan { ..plan, pickup: march(11) }))
    mistakes: List<(Plan, Text)> = [
      (Plan { ..plan, cutoff: march(1).start_of_day() }, "already passed"),
      (Plan { ..plan, cutoff: march(6).start_of_day() }, "before the boxes are picked up"),
      (Plan { ..plan, pickup: march(11) }, "already a box for that day"),
      (Plan { ..plan, offers: [tomatoes] }, "at least one vegetable"),
      (Plan { ..plan, offers: [dill, Offer { ..dill, name: "dill " }] }, "listed twice"),
    ]

    for (mistaken, words) in mistakes {
      expect farmer.send(Server.planning.create(mistaken)) fails e and e.message.contains(words)
    }
  })
}

const too_far = "The pickup day can't be more than 31 days after the day that swaps close, in UTC."

fn plan_for(pickup: Str) -> Plan {
  cutoff = march(8).start_of_day() + 20h
  Plan { ..dill_plan(4), pickup: time.Date.parse(pickup) else panic("no such day"), cutoff }
}

test "a pickup that's over 31 days after its cutoff is refused, in a new plan or an edit"
    with scenarios {
  play(() => {
    (farmer, plan) = (signed_in("farmer"), plan_for("2027-03-11"))
    id = post_week(farmer, plan)
    for mistyped in [plan_for("2072-03-11"), plan_for("2027-04-09")] {
      expect farmer.send(Server.planning.create(mistyped)) fails e and e.message == too_far
      expect farmer.send(Server.planning.revise(id, Edit.of(plan, mistyped))) fails e
        and e.message == too_far
      expect farmer.send(Server.planning.latest()) == plan
    }
  })
}

test "one that's 31 days after can be posted, and closed early" with scenarios {
  play(() => {
    farmer = signed_in("farmer")
    close_swaps(farmer, post_week(farmer, plan_for("2027-04-08")))
    closed = farmer.send(Server.planning.latest()) else never
    expect "{closed.pickup}" == "2027-04-08" and time.date(closed.cutoff) == march(1)
  })
}

test "a farmer can't post, delete or overwrite a plan that another has just changed"
    with scenarios {
  play(() => {
    (farmer, plan) = (signed_in("farmer"), dill_plan(4))
    id = farmer.send(Server.planning.create(plan))
    set_offers(farmer, id, [dill])
    noted = Edit.of(plan, Plan { ..plan, note: "Hello" })
    expect farmer.send(Server.planning.revise(id, noted)) fails e and e.code == "changed_elsewhere"
    expect farmer.send(Server.planning.post(id, Seen.of(plan))) fails e
      and e.code == "changed_elsewhere"
    expect farmer.send(Server.planning.delete(id, Seen.of(plan))) fails e
      and e.code == "changed_elsewhere"
  })
}

test "a draft whose cutoff has passed needs a new one before it's posted" with scenarios {
  play(() => {
    (farmer, plan) = (signed_in("farmer"), dill_plan(4))
    id = farmer.send(Server.planning.create(plan))
    wait(1h)
    expect farmer.send(Server.planning.post(id, Seen.of(plan))) fails e
      and e.message.contains("cutoff has passed")
    later = Plan { ..plan, cutoff: plan.cutoff + 1h }
    _ = farmer.send(Server.planning.revise(id, Edit.of(plan, later)))
    farmer.send(Server.planning.post(id, Seen.of(later)))
  })
}

test "a week that has closed can't be reopened or deleted" with scenarios {
  play(() => {
    (farmer, plan) = (signed_in("farmer"), dill_plan(4))
    id = post_week(farmer, plan)
    if each(true, false) { wait(1h) } else { close_swaps(farmer, id) }

    reopening = Edit.of(plan, Plan { ..plan, cutoff: plan.cutoff + 5h })
    expect farmer.send(Server.planning.revise(id, reopening)) fails e
      and e.message.contains("have closed")
    expect farmer.send(Server.planning.delete(id, Seen.of(plan))) fails e
      and e.message.contains("have closed")
  })
}

// ## Through the page

test "a farmer plans their first week, and corrects a mistake" with scenarios, test_tabs {
  play(() => {
    farmer = signed_in("farmer")
    tab = farmer.open_tab("/weeks/new")
    for typed in ["kal", "Okra", "leeks"] {
      tab.type("Add a vegetable", typed)
      tab.press("enter")
    }

    tab.click("Remove Leeks")
    tab.type("Kale per box", "2")
    tab.type("Extras of Okra", "6")
    tab.type("Points for Okra", "0")
    tab.click("Save draft")
    expect tab.is_visible("Choose from 1 to 99 points.")
    tab.type("Points for Okra", "4")
    expect tab.is_visible("A standard box is worth 10 points.")
    tab.click("Save draft")

    okra = Offer { name: "Okra", unit: "piece", points: 4, per_box: 1, extras: 6 }
    cutoff = march(6).start_of_day() + 20h
    expect farmer.send(Server.planning.latest())
      == Plan { pickup: march(8), cutoff, note: "", offers: [Offer { ..kale, extras: 0 }, okra] }
  })
}

fn farmer_in(zone: Str, address: Str) -> BrowserTab {
  tab = open_blank_tab()
  tab.set_time_zone(zone)
  tab.visit(address)
  sign_in_by_form(tab, "farmer", "a-password")
  tab
}

test "a new week repeats the latest, at the same local time after the clocks change"
    with scenarios, test_tabs {
  play(() => {
    farmer = signed_in("farmer")
    cutoff = march(9).start_of_day() + 23h
    _ = post_week(farmer, Plan { ..dill_plan(11), cutoff, note: "Old news" })
    tab = farmer_in("America/New_York", "/weeks")
    tab.click("Plan a week")
    expect tab.value("Pickup day") == "2027-03-18"
      and tab.value("Swaps close") == "2027-03-16T18:00"
    expect tab.texts(css(".offer b")) == ["Dill", "Onions", "Tomatoes"]
    expect tab.value("Note to members") == ""
  })
}

test "a week that's planned on the morning of its cutoff isn't skipped" with scenarios, test_tabs {
  play(() => {
    farmer = signed_in("farmer")
    _ = post_week(farmer, dill_plan(4))
    wait(168h)
    expect farmer.open_tab("/weeks/new").value("Pickup day") == "2027-03-11"
  })
}

test "a farmer edits a week that's open" with scenarios, test_tabs {
  play(() => {
    farmer = signed_in("farmer")
    tab = farmer.open_tab("/weeks/{post_week(farmer, dill_plan(4))}/edit")
    tab.type("Note to members", "The tomatoes are early!")
    tab.type("Swaps close", "2027-02-27T10:00")
    tab.click("Save")
    expect tab.is_visible("That time has already passed.")
    tab.type("Swaps close", "2027-03-02T18:30")
    tab.click("Save")
    expect tab.is_visible("Swaps close on Tuesday, Mar 2 at 6:30 PM")
    expect tab.is_visible("The tomatoes are early!")
  })
}

test "a plan that isn't saved yet lasts through a reload, until it's canceled"
    with scenarios, test_tabs {
  play(() => {
    farmer = signed_in("farmer")
    id = post_week(farmer, dill_plan(4))
    address: Text = if each(true, false) { "/weeks/new" } else { "/weeks/{id}/edit" }
    tab = farmer.open_tab(address)
    tab.type("Add a vegetable", "Okra")
    tab.press("enter")
    tab.click("Remove Onions")
    tab.type("Points for Okra", "4")
    tab.reload()
    expect tab.texts(css(".offer b")) == ["Dill", "Tomatoes", "Okra"]
    expect tab.value("Points for Okra") == "4"

    tab.click("Cancel")
    tab.visit(address)
    expect tab.texts(css(".offer b")) == ["Dill", "Onions", "Tomatoes"]
  })
}

test "a mistyped year is refused at its field" with scenarios, test_tabs {
  play(() => {
    farmer = signed_in("farmer")
    id = post_week(farmer, dill_plan(4))
    (address, save) = each((Text("/weeks/new"), "Save draft"), (Text("/weeks/{id}/edit"), "Save"))
    tab = farmer.open_tab(address)
    tab.type("Pickup day", "2072-03-11")
    tab.click(save)
    expect farmer.send(Server.planning.latest()) == dill_plan(4)
    expect tab.is_visible(too_far) and tab.attribute("Pickup day", "aria-invalid") == "true"
  })
}

const too_late = "Swaps have to close on or before the pickup day."

test "a cutoff after the pickup day is refused at its field, and what was typed stays"
    with scenarios, test_tabs {
  play(() => {
    (farmer, earlier) = (signed_in("farmer"), dill_plan(3))
    id = post_week(farmer, earlier)
    (address, save) = each((Text("/weeks/new"), "Save draft"), (Text("/weeks/{id}/edit"), "Save"))
    tab = farmer_in("America/New_York", address)
    tab.type("Pickup day", "2027-03-04")
    tab.type("Swaps close", "2027-03-05T00:00")
    tab.type("Note to members", "Leeks soon")
    tab.click(save)
    expect farmer.send(Server.planning.latest()) == earlier
    expect tab.is_visible(too_late) and tab.attribute("Swaps close", "aria-invalid") == "true"
    expect ["Pickup day", "Swaps close", "Note to members"].map(field => tab.value(field))
      == ["2027-03-04", "2027-03-05T00:00", "Leeks soon"]

    tab.type("Swaps close", "2027-03-04T23:59")
    tab.click(save)
    cutoff = march(5).start_of_day() + 4h + 59m
    expect farmer.send(Server.planning.latest())
      == Plan { ..dill_plan(4), cutoff, note: "Leeks soon" }
  })
}

test "in any zone, a cutoff can be as late as the pickup day's last minute, and no later"
    with scenarios, test_tabs {
  set_time_limit(3m)
  zone = each("Etc/GMT+12", "America/New_York", "UTC", "Asia/Kolkata", "Pacific/Kiritimati")
  play(() => {
    farmer = signed_in("farmer")
    id = post_week(farmer, dill_plan(4))
    tab = farmer_in(zone, "/")

    // New York's clocks change on March 14.
    forms: List<(Text, Text, Int)> = [
      ("/weeks/{id}/edit", "Save", 13),
      ("/weeks/new", "Save draft", 14),
    ]
    for (address, save, pickup) in forms {
      tab.visit(address)
      for (day, time_of_day) in [(pickup + 1, "09:00"), (pickup + 1, "00:00"), (pickup, "23:59")] {
        tab.type("Swaps close", "{march(day)}T{time_of_day}")
        tab.type("Pickup day", "{march(pickup)}")
        tab.click(save)
        expect (farmer.send(Server.planning.latest())?.pickup == march(pickup)) == (day <= pickup)
        expect tab.is_visible(too_late) == (day > pickup)
      }
    }
  })
}
