import ./testing/vegetables { chard, corn, giving, kale, leek, short, taking }

const everyone: List<Text> = ["ann", "bo", "cy", "di"]

// Ann has 3 Kale and 3 Corn, and Bo has 1 Kale, 2 Leek and 4 Corn. That leaves 1, 2 and 1 over.
pub fn market_at_cutoff() -> Market {
  var market = Market().with_offers([kale, leek, corn])
  for member in everyone { market.add_box(member) }
  market.swap("ann", [giving(1, leek), giving(1, corn), taking(1, kale)])
  market.swap("bo", [giving(1, kale), taking(1, leek)])
  market
}

fn harvest_after(reports: [Report], queue: [Text] = everyone) -> Harvest {
  var harvest = Harvest { market: market_at_cutoff(), shortfalls: [] }
  for report in reports {
    harvest.shortfalls.push(harvest.share_out("", report, queue))
  }

  harvest
}

// How many are in each of the four boxes, and then how many are left over.
fn Harvest.counts(self, name: Str) -> List<Int> {
  everyone.map(member => @in_box(name, member)) + [@left_over(name)]
}

test "missing items come out of the leftovers, and then from the boxes in the queue" {
  expect harvest_after([short(1, "Kale")]).counts("Kale") == [3, 1, 2, 2, 0]
  expect harvest_after([short(3, "Kale")]).counts("Kale") == [2, 0, 2, 2, 0]
  expect harvest_after([short(4, "Kale")], queue: ["di", "cy"]).counts("Kale") == [3, 1, 1, 0, 0]
}

test "a shortfall of more than the leftovers and the queue's boxes hold is refused" {
  expect harvest_after([short(10, "Kale")]) fails ReportRefusal.too_few("Kale", 9)
  expect harvest_after([short(Int.max_value(), "Kale")]) fails ReportRefusal.too_few("Kale", 9)
  expect harvest_after([short(2, "Kale")], queue: []) fails ReportRefusal.too_few("Kale", 1)
  expect harvest_after([short(1, "Chard")]) fails ReportRefusal.not_this_week("Chard")
}

test "a substitute covers each box's loss, and comes from the leftovers first" {
  harvest = harvest_after([short(9, "Kale", instead: leek.item())])
  expect harvest.counts("Leek") == [5, 4, 4, 4, 0] and harvest.shortfalls[0].picked == 11

  plenty = harvest_after([short(2, "Corn", instead: leek.item())])
  expect plenty.counts("Leek") == [1, 2, 1, 1, 1] and plenty.shortfalls[0].picked == 0
}

test "a new substitute becomes one of the week's vegetables, and can run short too" {
  harvest = harvest_after([short(9, "Kale", instead: chard), short(2, "Chard")])
  expect harvest.sorted_crops().map(crop => Text(crop.offer.name))
    == ["Chard", "Corn", "Kale", "Leek"]
  expect harvest.counts("Chard") == [5, 0, 3, 3, 0]
  expect everyone.map(member => harvest.points_lost(member)) == [9, 7, 6, 6]
}

test "a substitute can't be a vegetable that's short, however it's spelled" {
  for item in [kale.item(), Item { ..chard, name: " kale" }] {
    expect harvest_after([short(1, "Kale", instead: item)]) fails ReportRefusal.substitute_is_short(
      "Kale"
    )
    expect harvest_after([
      short(1, "Kale"),
      short(1, "Corn", instead: item),
    ]) fails ReportRefusal.substitute_is_short("Kale")
  }
}

test "a substitute that the week already has keeps its name, unit and points" {
  other = each(
    Item { ..chard, name: "chard" },
    Item { ..chard, unit: "bag" },
    Item { ..chard, points: 9 },
  )
  expect harvest_after([
    short(9, "Kale", instead: chard),
    short(3, "Leek", instead: other),
  ]) fails ReportRefusal.substitute_differs(chard)
}
