// The packing list in a week that has shortfalls.
import test_tabs { BrowserTab, css }
import server/scenarios { wait }
import ../share/produce { Offer }
import ./main { play }
import ./planning { Plan }
import ./testing/farm { Farm, farm_at_cutoff, farm_with_swaps, kale_plan, post_week }
import ./testing/screens { table_rows }
import ./testing/vegetables { chard, kale, short }

fn packing_tab(farm: Farm) -> BrowserTab { farm.farmer.open_tab("/packing?week={farm.week}") }

// The headings, and what goes in the standard box and each batch, and whose those are.
fn outline(tab: BrowserTab) -> List<Text> {
  tab.texts(css("main h2, .recipe b, .names > *, .slip h3"))
}

test "the packing list begins with the shortfalls, on screen and in print"
    with scenarios, test_tabs {
  play(() => {
    farm = farm_at_cutoff()
    for missing in [1, 2] { _ = farm.record(short(missing, "Kale")) }
    tab = packing_tab(farm)
    tab.set_printing(each(false, true))
    expect tab.texts(css(".shortfalls b, .shortfalls small")) == [
      "1 × Kale missing",
      "All from the leftovers, so no box changed.",
      "2 × Kale missing",
      "0 from the leftovers, and 2 from 2 boxes.",
    ]

    expect outline(tab).join(", ")
      == "Short this week, "
        + "Fill 1 standard box, 4 × Corn, 2 × Kale, 1 × Leek, #4 Di, "
        + "Fill a batch of 1 box, 4 × Corn, 1 × Kale, 1 × Leek, #3 Cy, "
        + "Pack 2 changed boxes, #1 Ann, #2 Bo, Check your totals"
    expect tab.texts(css(".stats dd")) == ["1", "1", "2", "4"]
    expect table_rows(tab)
      == ["Corn ear | 15 | 1 | 16", "Kale bunch | 6 | 0 | 6", "Leek piece | 4 | 2 | 6"]
  })
}

test "a batch has its whole contents and its ticks, and a slip has net differences"
    with scenarios, test_tabs {
  play(() => {
    farm = farm_at_cutoff()
    _ = farm.record(short(9, "Kale", instead: chard))
    tab = packing_tab(farm)
    expect tab.texts(css(".shortfalls small"))
      == ["1 from the leftovers, and 8 from 4 boxes. 13 × Chard instead, with 13 more to pick."]
    expect tab.is_visible("Fill 0 standard boxes")
    expect tab.texts(css(".batch h2, .batch .recipe b, .batch .names > *")).join(", ")
      == "Fill a batch of 2 boxes, 3 × Chard, 4 × Corn, 1 × Leek, #3 Cy, #4 Di"
    expect tab.texts(css(".slip:last-child li > *")).chunks(3).map(line => line.join(", ")) == [
      "Take out 2, Kale bunch, 0 in box",
      "Add 2, Chard bunch, 2 in box",
      "Add 1, Leek piece, 2 in box",
    ]

    expect table_rows(tab)[0] == "Chard bunch | 13 | 0 | 13"
    tab.click("#4 Di")
    tab.reload()
    expect tab.is_checked("#4 Di") and not tab.is_checked("#3 Cy")
  })
}

test "a box whose swaps and shortfalls cancel out is standard" with scenarios, test_tabs {
  play(() => {
    farm = farm_at_cutoff()
    _ = farm.record(short(5, "Leek", instead: kale.item()))
    expect outline(packing_tab(farm)).join(", ")
      == "Short this week, "
        + "Fill 1 standard box, 4 × Corn, 2 × Kale, 1 × Leek, #2 Bo, "
        + "Fill a batch of 2 boxes, 4 × Corn, 3 × Kale, #3 Cy, #4 Di, "
        + "Pack 1 changed box, #1 Ann, Check your totals"
  })
}

test "a box that was swapped stays out of a batch that has the same contents"
    with scenarios, test_tabs {
  play(() => {
    farm = farm_at_cutoff()
    _ = farm.record(short(3, "Kale"))
    _ = farm.record(short(2, "Leek"))
    for name in ["Cy", "Di"] { farm.set_tick(name, true) }
    expect farm.record(short(1, "Leek")).changes == ["Bo -1"]
    farm.set_tick("Di", false)
    farm.set_tick("Ann", true)
    expect farm.record(short(2, "Kale")).changes == ["Di -2"]

    // Bo and Di now both have 4 Corn and 1 Leek.
    expect packing_tab(farm).texts(css(".batch h2, .batch .names > *, .slip h3")).join(", ")
      == "Fill a batch of 1 box, #3 Cy, Fill a batch of 1 box, #4 Di, #1 Ann, #2 Bo"
  })
}

test "in a week with no swaps, those who go short are one batch" with scenarios, test_tabs {
  play(() => {
    first = farm_with_swaps()
    second = Farm { ..first, week: post_week(first.farmer, kale_plan(11)) }
    wait(1h)
    _ = first.record(short(3, "Kale"))
    _ = second.record(short(4, "Kale"))
    expect outline(packing_tab(second)).join(", ")
      == "Short this week, "
        + "Fill 1 standard box, 4 × Corn, 2 × Kale, 1 × Leek, #3 Cy, "
        + "Fill a batch of 3 boxes, 4 × Corn, 1 × Kale, 1 × Leek, #1 Ann, #2 Bo, #4 Di, "
        + "Check your totals"
  })
}

test "a batch of boxes that have lost everything says so" with scenarios, test_tabs {
  play(() => {
    first = farm_with_swaps()
    plan = Plan { ..kale_plan(11), offers: [Offer { ..kale, extras: 0 }] }
    farm = Farm { ..first, week: post_week(first.farmer, plan) }
    wait(1h)
    _ = farm.record(short(8, "Kale"))
    expect packing_tab(farm).texts(css(".batch .recipe b")) == ["Nothing"]
  })
}
