import test_tabs { css }
import server/scenarios { becomes_true, kill, start, wait }
import ./account { take_name }
import ./main { play }
import ./people { id_of, invited }
import ./planning
import ./testing/farm { dill_plan, farm_at_cutoff, new_farm, post_week, set_share }
import ./testing/screens { table_rows }
import ./testing/vegetables { dill, giving, kale, leek, onions, short, taking, tomatoes }

test "a packer sees how many boxes are standard, and what differs in the rest"
    with scenarios, test_tabs {
  play(() => {
    (farm, _) = (new_farm(dill_plan(4)), invited("al"))
    _ = farm.swap(farm.ann, [giving(2, dill), taking(1, tomatoes)])
    _ = farm.swap(farm.bo, [giving(3, onions), taking(1, dill)])

    // Cy ends up with the standard box again.
    for move in [giving(1, dill), taking(1, dill)] { _ = farm.swap(farm.cy, [move]) }

    tab = invited("pat", :packer).0.open_tab("/")
    tab.click("Packing")
    expect tab.texts(css(".stats dd")) == ["3", "2", "5"]
      and tab.is_visible("Fill 3 standard boxes")
    expect tab.texts(css(".recipe b")) == ["2 × Dill", "3 × Onions"]
    expect tab.texts(css(".names span")) == ["#5 al", "#3 Cy", "#4 Di"]
    expect tab.texts(css(".slip h3")) == ["#1 Ann", "#2 Bo"]
      and tab.is_visible("Pack 2 changed boxes")
    expect tab.texts(css(".slip li > *")).chunks(3).map(line => line.join(", ")) == [
      "Take out 2, Dill bunch, 0 in box",
      "Add 1, Tomatoes pint, 1 in box",
      "Take out 3, Onions bulb, 0 in box",
      "Add 1, Dill bunch, 3 in box",
    ]

    expect table_rows(tab)
      == ["Dill bunch | 9 | 1 | 10", "Onions bulb | 12 | 4 | 16", "Tomatoes pint | 1 | 1 | 2"]
    expect tab.count(css("[type=checkbox]")) == 0
  })
}

test "two packers share their ticks, which last through a restart" with scenarios, test_tabs {
  play(() => {
    (farm, (pat, _)) = (new_farm(dill_plan(4)), invited("pat", :packer))
    _ = farm.swap(farm.ann, [giving(1, dill)])
    wait(1h)
    (shed, office) = (pat.open_tab("/packing"), farm.farmer.open_tab("/packing"))
    for label in ["#1 Ann", "#2 Bo", "#2 Bo"] { shed.click(label) }
    expect becomes_true(3s, () => office.is_checked("#1 Ann") and not office.is_checked("#2 Bo"))
    kill()
    start([])
    office.reload()
    expect office.is_visible("Packed by pat") and office.texts(css(".stats dd")) == ["3", "1", "3"]
    for label in ["#2 Bo", "#3 Cy", "#4 Di"] { office.click(label) }
    expect office.texts(css(".stats dd")) == ["3", "1", "0"]
  })
}

test "a late untick doesn't erase a tick that its packer never saw" with scenarios, test_tabs {
  play(() => {
    (farm, (pat, _)) = (new_farm(dill_plan(4)), invited("pat", :packer))
    wait(1h)
    shed = pat.open_tab("/packing")
    shed.set_network(:late_request(1s))
    for _ in 0..2 { shed.click("#1 Ann") }
    farm.farmer.send(
      Server.packing.set_packed(id_of(farm.farmer, "Ann"), farm.week, true, none, [])
    )
    wait(10s)
    expect pat.send(Server.packing.list(none))?.boxes[0].packed_by == "Farmer"

    // Now that Pat can see it, they can take it off.
    shed.set_network(:ok)
    shed.click("#1 Ann")
    expect pat.send(Server.packing.list(none))?.boxes[0].packed_by is none
  })
}

test "a tick is refused if it's early, by a member, for no box or a second time" with scenarios {
  play(() => {
    (farm, (pat, pat_id)) = (new_farm(dill_plan(4)), invited("pat", :packer))
    tick = Server.packing.set_packed(id_of(farm.farmer, "Ann"), farm.week, true, none, [])
    expect pat.send(tick) fails e and e.message.contains("Swaps are still open")
    wait(1h)
    expect farm.ann.send(tick) fails e and e.kind is :forbidden
    expect pat.send(Server.packing.set_packed(pat_id, farm.week, true, none, [])) fails e
      and e.kind is :not_found
    pat.send(tick)
    expect farm.farmer.send(tick) fails e and e.message == "pat has already packed that box."
  })
}

test "packers stay on a week until its pickup day is over, and never see a draft" with scenarios {
  play(() => {
    pat = invited("pat", :packer).0
    expect pat.send(Server.packing.list(none)) is none
    farm = new_farm(dill_plan(4))
    today = post_week(farm.farmer, dill_plan(1))
    draft = farm.farmer.send(Server.planning.create(dill_plan(3)))
    expect pat.send(Server.packing.list(draft)) fails e and e.kind is :not_found
    wait(12h)
    expect pat.send(Server.packing.list(none))?.week.id == today
    wait(16h)
    expect pat.send(Server.packing.list(none))?.week.id == farm.week
  })
}

test "a final box keeps its name and number if the invitation is withdrawn" with scenarios {
  play(() => {
    farmer = new_farm(dill_plan(4)).farmer
    farmer.send(Server.people.invite("Eve", "eve@example.com", :member))
    wait(1h)
    farmer.send(Server.people.withdraw(id_of(farmer, "Eve")))
    list = farmer.send(Server.packing.list(none)) else never
    expect list.boxes.map(box => "{box.number} {box.name}")
      == ["1 Ann", "2 Bo", "3 Cy", "4 Di", "5 Eve"]
  })
}

test "packers can tell three Sam Lees apart" with scenarios, test_tabs {
  play(() => {
    farm = new_farm()
    for member in [farm.ann, farm.bo] { take_name(member, "Sam Lee") }
    _ = farm.swap(farm.bo, [giving(1, kale), taking(1, leek)])
    wait(1h)
    take_name(farm.cy, "Sam Lee")

    tab = farm.farmer.open_tab("/packing")
    tab.set_printing(each(false, true))
    expect tab.texts(css(".names > *")) == ["#4 Di", "#1 Sam Lee", "#3 Sam Lee"]
    expect tab.texts(css(".slip h3")) == ["#2 Sam Lee"]
  })
}

test "equal names are listed by number, whichever box was added first" with scenarios {
  play(() => {
    farm = new_farm()
    for member in [farm.ann, farm.cy] { take_name(member, "Sam Lee") }
    for has_share in [false, true] { set_share(farm.farmer, "Ann", has_share) }
    list = farm.farmer.send(Server.packing.list(none)) else never
    expect list.boxes.map(box => box.number) == [2, 4, 1, 3]
  })
}

test "a tick is refused if the box has changed since the screen showed it"
    with scenarios, test_tabs {
  play(() => {
    (farm, (pat, _)) = (farm_at_cutoff(), invited("pat", :packer))
    shed = pat.open_tab("/packing")
    shed.set_network(:late_request(5s))
    for label in ["#4 Di", "#1 Ann"] { shed.click(label) }
    expect farm.record(short(4, "Kale")).changes == ["Bo -1", "Cy -1", "Di -1"]
    wait(10s)
    shed.set_network(:ok)
    expect shed.screen().contains("Box #4 has changed") and not shed.is_checked("#4 Di")
    expect farm.packing_list().boxes.map(box => box.packed_by is not none)
      == [true, false, false, false]

    // Now that Pat can see it, they can tick it.
    shed.click("#4 Di")
    expect farm.packing_list().boxes[3].packed_by == "pat"
  })
}
