// A farmer's screens for recording a shortfall and taking it back.
import test_tabs { BrowserTab, css }
import server/scenarios { wait }
import ./main { play }
import ./people { invited }
import ./testing/farm {
  Farm, close_swaps, farm_at_cutoff, farm_with_swaps, mailed_by, march, new_farm,
}
import ./testing/screens { table_rows }
import ./testing/vegetables { short }

fn begin(farm: Farm, missing: Str, vegetable: Str) -> BrowserTab {
  tab = farm.farmer.open_tab("/weeks/{farm.week}")
  tab.click("Record a shortfall")
  tab.type("Vegetable", vegetable)
  tab.type("How many are missing", missing)
  tab
}

test "a farmer sees each box that a shortfall would change, saves it, and reads what more to pick"
    with scenarios, test_tabs {
  play(() => {
    farm = farm_at_cutoff()
    tab = begin(farm, "0", "Kale")
    tab.click("See who goes short")
    expect tab.is_visible("Enter how many are missing, which is at least 1.")
    tab.type("How many are missing", "10")
    tab.click("See who goes short")
    expect tab.is_visible("The leftovers and unticked boxes hold only 9 × Kale.")

    tab.type("How many are missing", "9")
    tab.type("Substitute", "A new vegetable")
    for (label, text) in [("Name", "Chard "), ("Unit", "bunch"), ("Points", "2")] {
      tab.type(label, text)
    }

    tab.click("See who goes short")
    expect tab.texts(css("thead th")) == ["Number", "Member", "Loses Kale", "Gets Chard"]
    expect table_rows(tab)
      == ["#1 | Ann | 3 | 5", "#2 | Bo | 1 | 2", "#3 | Cy | 2 | 3", "#4 | Di | 2 | 3"]
    expect farm.packing_list().shortfalls.is_empty()

    tab.click("Save this shortfall")
    expect tab.texts(css("thead th"))[1..4] == ["More to pick", "Missing", "Total"]
    expect table_rows(tab) == [
      "Chard bunch | 13 | 0 | 13 | 2 | 0 | 0 | 0 | 0 | 0",
      "Corn ear | 0 | 0 | 16 | 1 | 4 | 0 | 1 | 0 | 1",
      "Kale bunch | 0 | 9 | 0 | 3 | 2 | 1 | 1 | 1 | 0",
      "Leek piece | 0 | 0 | 6 | 2 | 1 | 2 | 1 | 1 | 2",
    ]

    // The next one starts blank.
    tab.click("Record a shortfall")
    expect tab.value("How many are missing") == "" and tab.is_visible("9 × Kale missing")
  })
}

test "a farmer picks one of the week's vegetables as a substitute, and takes the shortfalls back"
    with scenarios, test_tabs {
  play(() => {
    farm = farm_at_cutoff()
    at_cutoff = table_rows(farm.farmer.open_tab("/weeks/{farm.week}"))
    tab = begin(farm, "5", "Leek")
    tab.type("Substitute", "Kale (bunch, 3 points)")
    tab.click("See who goes short")
    tab.click("Save this shortfall")
    expect table_rows(tab)[1] == "Kale bunch | 2 | 0 | 11 | 3 | 2 | 1 | 1 | 1 | 0"

    _ = farm.record(short(4, "Corn"))
    tab.reload()
    for left in [1, 0] {
      tab.click("Take back")
      tab.click("Take it back")
      expect tab.count(css(".shortfalls li")) == left
    }

    expect table_rows(tab) == at_cutoff
  })
}

test "a shortfall is refused and shown afresh if a packer has ticked a box in its preview"
    with scenarios, test_tabs {
  play(() => {
    farm = farm_at_cutoff()
    tab = begin(farm, "3", "Kale")
    tab.click("See who goes short")
    expect table_rows(tab) == ["#2 | Bo | 1", "#3 | Cy | 1"]
    farm.set_tick("Cy", true)
    wait(each(0s, 5s))  // The page may or may not have heard.
    tab.click("Save this shortfall")
    expect tab.screen().contains("Nothing was saved") and farm.packing_list().shortfalls.is_empty()
    expect table_rows(tab) == ["#2 | Bo | 1", "#4 | Di | 1"]
    tab.click("Save this shortfall")
    expect farm.slips()[2..] == ["Cy: ", "Di: -1 Kale"]
  })
}

// Both farmers have previewed the same shortfall, and neither has saved it.
fn two_previews(farm: Farm, missing: Str, vegetable: Str) -> (BrowserTab, BrowserTab) {
  other = Farm { ..farm, farmer: invited("fay", :farmer).0 }
  (first, second) = (begin(farm, missing, vegetable), begin(other, missing, vegetable))
  for tab in [first, second] { tab.click("See who goes short") }
  (first, second)
}

fn corn_in_boxes(farm: Farm) -> List<Int> {
  farm.packing_list().boxes.map(box => box.differences.first()?.in_box else 4)
}

const have_changed = "Nothing was saved, since this week's shortfalls have changed."

test "of two farmers who preview one shortfall, the second is refused and shown it afresh"
    with scenarios, test_tabs {
  set_time_limit(2m)
  play(() => {
    farm = new_farm()
    close_swaps(farm.farmer, farm.week)
    (first, second) = two_previews(farm, "8", "Corn")
    mailed = mailed_by(() => {
      first.click("Save this shortfall")
      wait(each(0s, 5s))  // The other page may or may not have heard.
      second.click("Save this shortfall")
      expect corn_in_boxes(farm) == [2, 2, 2, 2]
      expect second.screen().contains(have_changed)
      expect second.texts(css(".shortfalls b")) == ["8 × Corn missing"]
    })

    expect mailed == ["ann", "bo", "cy", "di"]
    expect table_rows(second) == ["#1 | Ann | 2", "#2 | Bo | 2", "#3 | Cy | 2", "#4 | Di | 2"]
    second.click("Save this shortfall")
    expect corn_in_boxes(farm) == [0, 0, 0, 0]
  })
}

test "a second farmer's shortfall that changes no box is refused, unless the first's is taken back"
    with scenarios, test_tabs {
  play(() => {
    farm = new_farm()
    close_swaps(farm.farmer, farm.week)
    (first, second) = two_previews(farm, "1", "Leek")
    first.click("Save this shortfall")
    is_taken_back = each(false, true)
    if is_taken_back {
      for pressed in ["Take back", "Take it back"] { first.click(pressed) }
    }

    second.click("Save this shortfall")
    expect farm.packing_list().tallies.map(tally => tally.on_table) == [0, 1, 1]
    expect second.screen().contains(have_changed) != is_taken_back
  })
}

test "a second farmer is told of the first's shortfall, even if that left too few for theirs"
    with scenarios, test_tabs {
  play(() => {
    (first, second) = two_previews(farm_at_cutoff(), "9", "Kale")
    for tab in [first, second] { tab.click("Save this shortfall") }
    expect second.screen().contains(have_changed) and not second.is_visible("Save this shortfall")
    expect second.texts(css(".shortfalls b")) == ["9 × Kale missing"]
  })
}

test "if too few are left by the time that a shortfall is saved, the farmer is back at the form"
    with scenarios, test_tabs {
  play(() => {
    farm = farm_at_cutoff()
    tab = begin(farm, "9", "Kale")
    tab.click("See who goes short")
    farm.set_tick("Cy", true)
    tab.click("Save this shortfall")
    expect tab.screen().contains("hold only 7 × Kale") and tab.value("How many are missing") == "9"
    expect not tab.is_visible("Save this shortfall")
  })
}

test "the question about taking back a shortfall goes if another is recorded meanwhile"
    with scenarios, test_tabs {
  play(() => {
    farm = farm_at_cutoff()
    _ = farm.record(short(3, "Kale"))
    tab = farm.farmer.open_tab("/weeks/{farm.week}")
    tab.click("Take back")
    expect tab.is_visible("Take back the shortfall of 3 × Kale?")
    _ = farm.record(short(4, "Corn"))
    wait(5s)
    expect not tab.is_visible("Take it back") and tab.count(css(".shortfalls li")) == 2
  })
}

test "a shortfall's buttons are only there in its hours" with scenarios, test_tabs {
  play(() => {
    farm = farm_with_swaps()
    early = farm.farmer.open_tab("/weeks/{farm.week}")
    expect early.is_visible("Open for swaps") and not early.is_visible("Record a shortfall")
    early.close()
    wait(1h)
    _ = farm.record(short(3, "Kale"))
    wait(march(5).start_of_day() + 12h - Clock.now())
    tab = farm.farmer.open_tab("/weeks/{farm.week}")
    expect tab.is_visible("3 × Kale missing")
    expect not tab.is_visible("Record a shortfall") and not tab.is_visible("Take back")
  })
}
