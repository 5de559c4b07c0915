// Runs drawn shortfalls through the server, and compares what people are shown with a plain shed.
// The shed has real boxes, takes items out of them one at a time, and keeps a copy to go back to.
import server/scenarios { TestClient, kill, start, wait }
import ../share/produce { Item }
import ./boxes
import ./main { play }
import ./testing/farm { Farm, farm_with_swaps, kale_plan, post_week }
import ./testing/vegetables { chard, corn, kale, leek, short }

const names: List<Text> = ["Ann", "Bo", "Cy", "Di"]
const items: List<Item> = [chard, corn.item(), kale.item(), leek.item()]
const standard = [0, 4, 2, 1]
const planned = [0, 16, 9, 6]

type Member = Int where 0 <= it < 4
type Vegetable = Int where 0 <= it < 4
type Count = Int where 1 <= it <= 8

// The first is picked up first, and has the swaps.
type WeekNumber = Int where 0 <= it < 3

type Action =
  | record(Vegetable, Count)
  | replace(vegetable: Vegetable, count: Count, substitute: Vegetable)
  | take_back
  | toggle_tick(Member)
  | go_to(WeekNumber)

type Actions = List<Action> where it.size <= 14

data Stock {
  boxes: List<[Int; 4]>,
  left_over: [Int; 4],
  points_lost: [Int; 4] = [0; 4],
  missing: [Int; 4] = [0; 4],
  picked: [Int; 4] = [0; 4],
  has_chard: Bool = false,
}

// `history` has each shortfall's id, and the stock from before it.
data Shed {
  farm: Farm,
  stock: Stock,
  history: List<(Text, Stock)> = [],
  ticks: [Bool; 4] = [false; 4],
}

fn Shed.at_cutoff(self) -> Stock { @history.first()?.1 else @stock }

fn worth(box: [Int]) -> Int { [0, 1, 2, 3].sum(i => box[i] * items[i].points) }

// Returns none if it should be refused.
fn shared_out(earlier: [Shed], shed: Shed, vegetable: Int, count: Int, substitute: Int?) -> Stock? {
  var stock = copy shed.stock
  if vegetable == 0 and not stock.has_chard { return none }
  for _ in 0..count {
    stock.missing[vegetable] += 1
    if stock.left_over[vegetable] > 0 {
      stock.left_over[vegetable] -= 1
      continue
    }

    with_any = [0, 1, 2, 3].filter(who => not shed.ticks[who] and stock.boxes[who][vegetable] > 0)
    loser = try with_any.min_by(
      who => (
        stock.points_lost[who],
        shed.at_cutoff().boxes[who][vegetable] > standard[vegetable],
        earlier.find_last_where(week => week.stock.points_lost[who] > 0) else -1,
        who,
      )
    )

    stock.boxes[loser][vegetable] -= 1
    stock.points_lost[loser] += items[vegetable].points
  }

  given = substitute else return stock
  if stock.missing[given] > 0 { return none }
  if given == 0 { stock.has_chard = true }
  for who in 0..4 {
    while worth(stock.boxes[who]) < worth(shed.stock.boxes[who]) {
      stock.boxes[who][given] += 1
      if stock.left_over[given] > 0 {
        stock.left_over[given] -= 1
      } else {
        stock.picked[given] += 1
      }
    }
  }

  stock
}

fn try_recording(edit sheds: List<Shed>, at: Int, vegetable: Int, count: Count, substitute: Int?) {
  expected = shared_out(sheds[..at], sheds[at], vegetable, count, substitute)
  report = short(count, items[vegetable].name, instead: substitute.map(i => items[i]))
  edit shed = sheds[at]
  if expected is some(stock) {
    shed.history.push((shed.farm.record(report).id, shed.stock))
    shed.stock = stock
  } else {
    expect shed.farm.record(report) fails e and e.kind is :invalid
  }
}

fn try_taking_back(edit shed: Shed) {
  (id, before) = copy shed.history.last() else return
  if [0, 1, 2, 3].any(who => shed.ticks[who] and before.boxes[who] != shed.stock.boxes[who]) {
    expect shed.farm.take_back(id) fails e and e.kind is :invalid
    return
  }

  shed.farm.take_back(id)
  shed.stock = before
  _ = shed.history.pop()
}

fn compare(shed: Shed, members: [TestClient]) {
  (list, stock) = (shed.farm.packing_list(), shed.stock)
  expect list.shortfalls.map(it => it.id) == shed.history.map(it => it.0)
  expect list.tallies.map(it => (it.in_boxes, it.on_table, it.picked, it.harvest))
    == [0, 1, 2, 3]
      .filter(i => i > 0 or stock.has_chard)
      .map(
        i => (
          stock.boxes.sum(box => box[i]),
          stock.left_over[i],
          stock.picked[i],
          planned[i] - stock.missing[i] + stock.picked[i],
        )
      )

  for who, box in stock.boxes {
    expect list.boxes[who].was_standard == (shed.at_cutoff().boxes[who] == standard)
    expect list.boxes[who].differences.map(it => (it.name, it.change, it.in_box))
      == [0, 1, 2, 3]
        .filter(i => box[i] != standard[i])
        .map(i => (Text(items[i].name), box[i] - standard[i], box[i]))

    mine = members[who].send(Server.boxes.mine(shed.farm.week)) else never
    expect mine.contents.filter(it => it.count != 0).map(it => (it.item, it.count))
      == [0, 1, 2, 3].filter(i => box[i] > 0).map(i => (items[i], box[i]))
    expect mine.shortages.sum(it => it.lost * it.vegetable.points) == stock.points_lost[who]
    expect mine.shelves.map(shelf => shelf.in_box) == shed.at_cutoff().boxes[who][1..]
  }
}

fn run_weeks(actions: [Action]) {
  farm = farm_with_swaps()
  members = [farm.ann, farm.bo, farm.cy, farm.di]
  swapped = Stock {
    boxes: [[0, 3, 3, 0], [0, 4, 1, 2], standard, standard],
    left_over: [0, 1, 1, 2],
  }

  unswapped = Stock { boxes: List.filled(4, standard), left_over: [0, 0, 1, 2] }

  // The last week is planned before the second, so that their ids aren't in order of pickup.
  var sheds: List<Shed> = [Shed { farm, stock: swapped }], at = 0
  for day in [18, 11] {
    later = Farm { ..farm, week: post_week(farm.farmer, kale_plan(day)) }
    sheds.insert(1, Shed { farm: later, stock: unswapped })
  }

  wait(1h)
  for action in actions {
    match action {
      :record(vegetable, count) => try_recording(edit sheds, at, vegetable, count, none)
      :replace(vegetable, count, given) => try_recording(edit sheds, at, vegetable, count, given)
      :take_back => try_taking_back(edit sheds[at])
      :toggle_tick(who) => {
        sheds[at].ticks[who] = not sheds[at].ticks[who]
        sheds[at].farm.set_tick(names[who], sheds[at].ticks[who])
      }
      :go_to(week) => at = week
    }

    compare(sheds[at], members)
  }

  kill()
  start([])
  for shed in sheds { compare(shed, members) }
}

test "shortfalls, ticks and takings back follow a plain shed" (actions: Actions) with scenarios {
  set_time_limit(5m)
  play(() => run_weeks(actions))
}

test "shortfalls follow the shed through three weeks, and substitutes that run short"
    with scenarios {
  actions: List<Action> = [
    :go_to(1),
    :record(3, 3),
    :go_to(0),
    :replace(2, 3, 0),
    :toggle_tick(2),
    :replace(0, 1, 1),
    :replace(1, 8, 3),
    :take_back,
    :take_back,
    :take_back,
    :go_to(2),
    :record(2, 2),
    :record(1, 5),
    :replace(2, 3, 3),
  ]

  play(() => run_weeks(actions))
}
