// A farmer's screens for planning a week and editing it.
import test_tabs { BrowserTab, css, open_blank_tab }
import server/scenarios { becomes_true, wait }
import ../share/produce { Offer }
import ./account { sign_in_by_form, signed_in }
import ./main { play }
import ./planning { Plan, too_far }
import ./testing/farm { dill_plan, kale_plan, march, new_farm, post_week }
import ./testing/vegetables { dill, giving, kale }

test "a farmer plans their first week, and corrects a mistake" with scenarios, test_tabs {
  play(() => {
    farmer = signed_in("farmer")
    tab = farmer.open_tab("/weeks/new")
    for typed in ["kal", "Okra", "leeks"] {
      tab.type("Add a vegetable", typed)
      tab.press("enter")
    }

    tab.click("Remove Leeks")
    tab.type("Kale per box", "2")
    tab.type("Extras of Okra", "6")
    tab.type("Points for Okra", "0")
    tab.click("Save draft")
    expect tab.is_visible("Choose from 1 to 99 points.")
    tab.type("Points for Okra", "4")
    expect tab.is_visible("A standard box is worth 10 points.")
    tab.click("Save draft")

    okra = Offer { name: "Okra", unit: "piece", points: 4, per_box: 1, extras: 6 }
    cutoff = march(6).start_of_day() + 20h
    expect farmer.send(Server.planning.latest())
      == Plan { pickup: march(8), cutoff, note: "", offers: [Offer { ..kale, extras: 0 }, okra] }
  })
}

fn farmer_in(zone: Str, address: Str) -> BrowserTab {
  tab = open_blank_tab()
  tab.set_time_zone(zone)
  tab.visit(address)
  sign_in_by_form(tab, "farmer", "a-password")
  tab
}

test "a new week repeats the latest, at the same local time after the clocks change"
    with scenarios, test_tabs {
  play(() => {
    farmer = signed_in("farmer")
    cutoff = march(9).start_of_day() + 23h
    _ = post_week(farmer, Plan { ..dill_plan(11), cutoff, note: "Old news" })
    tab = farmer_in("America/New_York", "/weeks")
    tab.click("Plan a week")
    expect tab.value("Pickup day") == "2027-03-18"
      and tab.value("Swaps close") == "2027-03-16T18:00"
    expect tab.texts(css(".offer b")) == ["Dill", "Onions", "Tomatoes"]
    expect tab.value("Note to members") == ""
  })
}

test "a week that's planned on the morning of its cutoff isn't skipped" with scenarios, test_tabs {
  play(() => {
    farmer = signed_in("farmer")
    _ = post_week(farmer, dill_plan(4))
    wait(168h)
    expect farmer.open_tab("/weeks/new").value("Pickup day") == "2027-03-11"
  })
}

test "a farmer edits a week that's open" with scenarios, test_tabs {
  play(() => {
    farmer = signed_in("farmer")
    tab = farmer.open_tab("/weeks/{post_week(farmer, dill_plan(4))}/edit")
    tab.type("Note to members", "The tomatoes are early!")
    tab.type("Swaps close", "2027-02-27T10:00")
    tab.click("Save")
    expect tab.is_visible("That time has already passed.")
    tab.type("Swaps close", "2027-03-02T18:30")
    tab.click("Save")
    expect tab.is_visible("Swaps close on Tuesday, Mar 2 at 6:30 PM")
    expect tab.is_visible("The tomatoes are early!")
  })
}

test "a plan that isn't saved yet lasts through a reload, until it's canceled"
    with scenarios, test_tabs {
  play(() => {
    farmer = signed_in("farmer")
    id = post_week(farmer, dill_plan(4))
    address: Text = if each(true, false) { "/weeks/new" } else { "/weeks/{id}/edit" }
    tab = farmer.open_tab(address)
    tab.type("Add a vegetable", "Okra")
    tab.press("enter")
    tab.click("Remove Onions")
    tab.type("Points for Okra", "4")
    tab.reload()
    expect tab.texts(css(".offer b")) == ["Dill", "Tomatoes", "Okra"]
    expect tab.value("Points for Okra") == "4"

    tab.click("Cancel")
    tab.visit(address)
    expect tab.texts(css(".offer b")) == ["Dill", "Onions", "Tomatoes"]
  })
}

test "a note can have 600 characters, and no more" with scenarios, test_tabs {
  play(() => {
    farmer = signed_in("farmer")
    draft = farmer.send(Server.planning.create(Plan { ..kale_plan(11), note: "a".repeat(599) }))
    for size in [600, 601] {
      tab = farmer.open_tab("/weeks/{draft}/edit")
      tab.press_in("Note to members", "a")
      tab.click("Save")
      expect tab.is_visible("Keep the note to 600 characters.") == (size > 600)
      expect farmer.send(Server.planning.get(draft)).plan.note == "a".repeat(600)
    }
  })
}

test "a pickup day with a mistyped year is refused at its field" with scenarios, test_tabs {
  play(() => {
    farmer = signed_in("farmer")
    id = post_week(farmer, dill_plan(4))
    (address, save) = each((Text("/weeks/new"), "Save draft"), (Text("/weeks/{id}/edit"), "Save"))
    tab = farmer.open_tab(address)
    tab.type("Pickup day", "2072-03-11")
    tab.click(save)
    expect farmer.send(Server.planning.latest()) == dill_plan(4)
    expect tab.is_visible(too_far) and tab.attribute("Pickup day", "aria-invalid") == "true"
  })
}

const too_late = "Swaps have to close on or before the pickup day."

test "a cutoff after the pickup day is refused at its field, and what was typed stays"
    with scenarios, test_tabs {
  play(() => {
    (farmer, earlier) = (signed_in("farmer"), dill_plan(3))
    id = post_week(farmer, earlier)
    (address, save) = each((Text("/weeks/new"), "Save draft"), (Text("/weeks/{id}/edit"), "Save"))
    tab = farmer_in("America/New_York", address)
    tab.type("Pickup day", "2027-03-04")
    tab.type("Swaps close", "2027-03-05T00:00")
    tab.type("Note to members", "Leeks soon")
    tab.click(save)
    expect farmer.send(Server.planning.latest()) == earlier
    expect tab.is_visible(too_late) and tab.attribute("Swaps close", "aria-invalid") == "true"
    expect ["Pickup day", "Swaps close", "Note to members"].map(field => tab.value(field))
      == ["2027-03-04", "2027-03-05T00:00", "Leeks soon"]

    tab.type("Swaps close", "2027-03-04T23:59")
    tab.click(save)
    cutoff = march(5).start_of_day() + 4h + 59m
    expect farmer.send(Server.planning.latest())
      == Plan { ..dill_plan(4), cutoff, note: "Leeks soon" }
  })
}

test "in any zone, a cutoff can be as late as the pickup day's last minute, and no later"
    with scenarios, test_tabs {
  set_time_limit(3m)
  zone = each("Etc/GMT+12", "America/New_York", "UTC", "Asia/Kolkata", "Pacific/Kiritimati")
  play(() => {
    farmer = signed_in("farmer")
    id = post_week(farmer, dill_plan(4))
    tab = farmer_in(zone, "/")

    // New York's clocks change on March 14.
    forms: List<(Text, Text, Int)> = [
      ("/weeks/{id}/edit", "Save", 13),
      ("/weeks/new", "Save draft", 14),
    ]
    for (address, save, pickup) in forms {
      tab.visit(address)
      for (day, time_of_day) in [(pickup + 1, "09:00"), (pickup + 1, "00:00"), (pickup, "23:59")] {
        tab.type("Swaps close", "{march(day)}T{time_of_day}")
        tab.type("Pickup day", "{march(pickup)}")
        tab.click(save)
        expect (farmer.send(Server.planning.latest())?.pickup == march(pickup)) == (day <= pickup)
        expect tab.is_visible(too_late) == (day > pickup)
      }
    }
  })
}

test "a vegetable that's swapped while the farmer edits it gets its terms back"
    with scenarios, test_tabs {
  play(() => {
    farm = new_farm(dill_plan(4))
    tab = farm.farmer.open_tab("/weeks/{farm.week}/edit")
    tab.type("Points for Dill", "9")
    _ = farm.swap(farm.ann, [giving(1, dill)])
    expect becomes_true(3s, () => tab.is_disabled("Points for Dill"))
    expect tab.value("Points for Dill") == "3" and tab.is_enabled("Extras of Dill")
  })
}

test "an unsaved edit is listed to copy if its vegetable was swapped while the farmer was away"
    with scenarios, test_tabs {
  play(() => {
    farm = new_farm(dill_plan(4))
    tab = farm.farmer.open_tab("/weeks/{farm.week}/edit")
    tab.type("Points for Dill", "9")
    tab.type("Note to members", "Frost is coming.")
    tab.click("People")
    _ = farm.swap(farm.ann, [giving(1, dill)])
    tab.back()
    expect tab.value("Points for Dill") == "3" and tab.is_visible("Frost is coming.")
  })
}
