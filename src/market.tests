import ./testing/vegetables { dill, giving, onions, taking, tomatoes }

pub fn small_market() -> Market {
  var market = Market().with_offers([dill, onions, tomatoes])
  for member in ["ann", "bo"] { market.add_box(member) }
  market
}

fn on_table(market: Market) -> List<Int> { market.crops.values().map(crop => crop.on_table) }

fn in_box(market: Market, member: Str) -> List<Int> {
  market.crops.values().map(crop => crop.in_box(member))
}

test "what one member gives, another can take" {
  var market = small_market()
  market.swap("ann", [giving(2, dill), taking(1, tomatoes)])
  market.swap("bo", [taking(1, dill), giving(3, onions)])
  expect in_box(market, "ann") == [0, 3, 1] and market.spare_points("ann") == 1
  expect in_box(market, "bo") == [3, 0, 0] and market.spare_points("bo") == 0
  expect on_table(market) == [1, 4, 1]
}

test "points that are left over can be spent later, but only once" {
  var market = small_market()
  market.swap("ann", [giving(2, dill)])
  market.swap("ann", [taking(1, tomatoes)])
  expect market.swap("ann", [taking(1, tomatoes)]) fails :too_few_points(4)
}

test "a refused swap says what's wrong with it" {
  var market = small_market()
  expect market.swap("cy", [giving(1, dill)]) fails :no_box
  expect market.swap("ann", []) fails :nothing_to_swap
  expect market.swap("ann", [giving(2, dill), giving(2, dill)]) fails :listed_twice
  expect market.swap("ann", [giving(3, dill)]) fails :not_in_box("Dill", 2)
  expect market.swap("ann", [giving(1, dill), taking(2, onions)]) fails :not_on_table("Onions", 1)
  expect market.swap("ann", [giving(1, Offer { ..dill, points: 9 })]) fails :terms_changed("Dill")
  expect market.swap("ann", [giving(1, Offer { ..dill, name: "Figs" })]) fails :terms_changed(
    "Figs"
  )
  expect market == small_market()
}

test "only the extras of a swapped vegetable can change, even once the swap is reversed" {
  var market = small_market()
  market.swap("ann", [giving(2, dill)])
  if each(false, true) { market.swap("ann", [taking(2, dill)]) }

  changed =
    each(Offer { ..dill, points: 1 }, Offer { ..dill, per_box: 3 }, Offer { ..dill, unit: "leaf" })
  expect market.with_offers([changed, onions]) fails :already_swapped("Dill")
  expect market.with_offers([onions]) fails :already_swapped("Dill")

  allowed = [Offer { ..dill, extras: 4 }, Offer { ..onions, points: 7, per_box: 1 }]
  expect market.with_offers(allowed).offers() == allowed
}

test "a farmer can take back extras, but not those that have been taken" {
  var market = small_market()
  market.swap("ann", [giving(2, dill), taking(1, tomatoes)])
  expect market.with_offers([dill, Offer { ..tomatoes, extras: 0 }]) fails :extras_taken(
    "Tomatoes",
    1,
  )

  fewer = market.with_offers([dill, onions, Offer { ..tomatoes, extras: 1 }])
  expect on_table(fewer) == [2, 1, 0] and in_box(fewer, "ann") == [0, 3, 1]
}

test "a box is only removed if it's standard" {
  var market = small_market()
  market.swap("ann", [giving(1, dill)])
  if each(false, true) {
    for move in [giving(1, onions), taking(1, onions)] { market.swap("bo", [move]) }
  }

  for member in ["ann", "bo"] { market.remove_standard_box(member) }
  expect market.members.has("ann") and not market.members.has("bo")
}

test "a skip puts back what its member took, and takes off what they gave" {
  var market = small_market()
  market.swap("ann", [giving(2, dill), taking(1, tomatoes)])
  market.swap("bo", [giving(1, onions)])
  market.skip("ann")
  expect on_table(market) == [0, 2, 2] and in_box(market, "bo") == [2, 2, 0]
  expect market.members.keys() == ["bo"] and market.skipped.keys() == ["ann"]
  expect market.with_offers([onions, tomatoes]) fails :already_swapped("Dill")
}

test "a skip is refused until the table has all that its member gave" {
  var market = small_market()
  market.swap("ann", [giving(2, dill), taking(1, tomatoes)])
  market.swap("bo", [giving(3, onions), taking(1, dill)])
  before = copy market
  expect market.skip("ann") fails :not_on_table("Dill", 1)
  expect market == before

  market = market.with_offers([Offer { ..dill, extras: 1 }, onions, tomatoes])
  market.skip("ann")
  expect on_table(market) == [0, 4, 2] and in_box(market, "bo") == [3, 0, 0]
}

test "someone who has skipped gets no box until that's forgotten, and fixes no terms" {
  var market = small_market()
  market.skip("ann")
  market = market.with_offers([Offer { ..dill, per_box: 5 }])
  market.add_box("ann")
  expect market.swap("ann", [giving(1, dill)]) fails :no_box

  market.forget_skip("ann")
  expect not market.members.has("ann")
  market.add_box("ann")
  expect market.members.has("ann") and in_box(market, "ann") == [5] and not market.has_swaps()
}

pub type Step = Int where -3 <= it <= 3

// A swap of dill, onions and tomatoes that Ann or Bo tries, for generated tests.
pub data Attempt { is_ann: Bool, counts: [Step; 3] }

pub fn Attempt.member(self) -> Text {
  if @is_ann { "ann" } else { "bo" }
}

pub fn Attempt.moves(self) -> List<Move> {
  var moves = List<Move>()
  for i, offer in [dill, onions, tomatoes] {
    if @counts[i] != 0 { moves.push(taking(@counts[i], offer)) }
  }

  moves
}

pub fn market_after(attempts: [Attempt]) -> Market {
  var market = small_market()
  for attempt in attempts {
    market.swap(attempt.member(), attempt.moves()) catch _ {}
  }

  market
}

test "any run of swaps matches a plain count of each box and the table" (attempts: List<Attempt>) {
  var market = small_market(), table = [0, 1, 2], boxes = [[2, 3, 0], [2, 3, 0]]
  for attempt in attempts {
    (member, moves) = (attempt.member(), attempt.moves())
    at = if attempt.is_ann { 0 } else { 1 }
    var box = boxes[at], rest = table
    for i, count in attempt.counts {
      box[i] += count
      rest[i] -= count
    }

    is_fair = 3 * box[0] + box[1] + 5 * box[2] <= 9
    if not moves.is_empty() and is_fair and box.all(n => n >= 0) and rest.all(n => n >= 0) {
      market.swap(member, moves)
      boxes[at] = box
      table = rest
    } else {
      expect market.swap(member, moves) fails _
    }

    expect on_table(market) == table
    expect in_box(market, "ann") == boxes[0] and in_box(market, "bo") == boxes[1]
  }
}
