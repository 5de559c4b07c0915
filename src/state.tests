// These tests break each rule in `State.rules` on purpose. The mutations never do, so nothing else
// would notice if a rule were weakened or removed.
import ../share/produce { Offer }
import ./harvest { Harvest }
import ./market { Market, small_market }
import ./testing/vegetables { dill, giving, onions, short, taking, tomatoes }

const cutoff = Moment.epoch() + 1h
const last_moment = cutoff - 1ms

// There's one open week, in which Ann has given a bunch of dill.
fn sample_state() -> State {
  var sample = State {}, market = small_market()
  market.swap("ann", [giving(1, dill)])
  record_swap(edit sample, "ann", "0", is_undone: true)
  record_swap(edit sample, "ann", "1")
  sample.weeks.insert("w", Week {
    pickup: time.date(cutoff),
    cutoff,
    note: "",
    is_posted: true,
    market,
  })

  sample
}

// Returns whether the rules let this user make this edit.
fn is_allowed(
  user_id: Str,
  role: Role,
  now: Moment = last_moment,
  make_edit: fn(edit State),
) -> Bool {
  broken_rule(user_id, role, now: now, make_edit) is none
}

// Rules overlap, so a test that names the first to be broken shows that this one did the refusing.
fn broken_rule(
  user_id: Str,
  role: Role,
  now: Moment = last_moment,
  before: State = sample_state(),
  make_edit: fn(edit State),
) -> Text? {
  var after = copy before, tx = saved_state.fake_tx(user_id, now, role.rank())
  make_edit(edit after)
  saved_state.run_rules(before, after, edit tx)
  tx.broken_rule.map(problem => Text(problem.text()))
}

test "only a farmer sets someone else's name" {
  expect is_allowed("ann", :member, db => db.names.put("ann", "Ann"))
  expect not is_allowed("bo", :packer, db => db.names.put("ann", "Ann"))
  expect is_allowed("bo", :farmer, db => db.names.put("ann", "Ann"))
}

test "only a farmer starts or ends a share" {
  expect is_allowed("bo", :farmer, db => db.shares.put("bo", Moment.epoch()))
  expect not is_allowed("bo", :packer, db => db.shares.put("bo", Moment.epoch()))
}

test "a member number is never changed or removed" {
  rule = "a member number is never changed or removed"
  var before = sample_state()
  before.numbers.insert("ann", 1)
  expect broken_rule("cy", :farmer, before: before, db => db.numbers.put("bo", 2)) is none
  expect broken_rule("cy", :farmer, before: before, db => db.numbers.put("ann", 2)) == rule
  expect broken_rule("cy", :farmer, before: before, db => db.numbers.remove("ann")) == rule
}

fn edit_week(edit db: State, change: fn(edit Week)) {
  _ = db.weeks.update("w", week => change(edit week))
}

// The sample's market as it would be with these offers. It's built anew, so that it can have terms
// that `with_offers` would refuse.
fn market_of(offers: [Offer]) -> Market {
  var market = Market().with_offers(offers) catch _ { never }
  for member in ["ann", "bo"] { market.add_box(member) }
  market.swap("ann", [giving(1, offers[0])]) catch _ { never }
  market
}

test "only a farmer sets a week's terms" {
  (role, part) = (each(Role.member, Role.packer, Role.farmer), each(0..10))
  allowed = is_allowed("ann", role, db => edit_week(edit db, week => {
    match part {
      0 => week.cutoff = cutoff + 1h
      1 => week.note = "Hello"
      2 => week.is_posted = false
      3 => week.market.add_box("cy")
      4 => week.pickup = time.date(cutoff + 24h)
      5 => week.market = market_of([dill, onions])
      6 => week.market = market_of([dill, onions, tomatoes, Offer { ..dill, name: "Chard" }])
      7 => week.market = market_of([dill, Offer { ..onions, points: 2 }, tomatoes])
      8 => week.market = market_of([dill, Offer { ..onions, per_box: 4 }, tomatoes])
      else => week.market = market_of([Offer { ..dill, extras: 1 }, onions, tomatoes])
    }
  }))

  // Not even a farmer can make it a draft again.
  expect allowed == (role is :farmer and part != 2)
}

const near_rule = "a pickup is planned within 31 days of its cutoff"

test "a pickup is planned within 31 days of its cutoff" {
  days = each(31, 32)
  broken = broken_rule("cy", :farmer, db => edit_week(edit db, week => {
    week.pickup = time.date(cutoff + 24h * days)
  }))

  expect broken == if days == 31 { none } else { some(near_rule) }
}

test "a saved week with a far pickup can be swapped in or closed, but not moved or posted" {
  var before = sample_state()
  edit_week(edit before, week => week.pickup = time.date(cutoff + 24h * 99))
  expect broken_rule("bo", :member, before: before, db => give_dill(edit db, "bo")) is none
  moved = each(last_moment, cutoff + 1h)
  expect broken_rule(
    "cy",
    :farmer,
    before: before,
    db => edit_week(edit db, week => week.cutoff = moved),
  ) == if moved == last_moment { none } else { some(near_rule) }

  edit_week(edit before, week => week.is_posted = false)
  expect broken_rule(
    "cy",
    :farmer,
    before: before,
    db => edit_week(edit db, week => week.is_posted = true),
  ) == near_rule
}

test "a vegetable that has been swapped keeps its terms" {
  changed =
    each(Offer { ..dill, points: 1 }, Offer { ..dill, unit: "leaf" }, Offer { ..dill, per_box: 3 })
  broken = broken_rule("cy", :farmer, db => edit_week(edit db, week => {
    week.market = market_of([changed, onions, tomatoes])
  }))

  expect broken == "a vegetable that has been swapped keeps its terms"
}

test "a farmer can't wipe out a swapped vegetable, even if only they have swapped it" {
  rule = "a vegetable that has been swapped keeps its terms"
  fresh = each(small_market(), Market())
  expect broken_rule("ann", :farmer, db => edit_week(edit db, week => week.market = fresh)) == rule
  expect broken_rule("ann", :farmer, db => db.weeks.remove("w")) == rule
}

test "a posted week never becomes a draft again" {
  expect broken_rule("cy", :farmer, db => edit_week(edit db, week => week.is_posted = false))
    == "a posted week never becomes a draft again"
}

// This changes the box and the table, and leaves the history alone.
fn move_items(edit db: State, member: Str, moves: [Move]) {
  edit_week(edit db, week => week.market.swap(member, moves) catch _ { never })
}

fn give_dill(edit db: State, member: Str) {
  move_items(edit db, member, [giving(1, dill)])
  record_swap(edit db, member, "2")
}

test "nobody makes or undoes someone else's swaps" {
  expect is_allowed("bo", :member, db => give_dill(edit db, "bo"))
  expect broken_rule("cy", :farmer, db => move_items(edit db, each("ann", "bo"), [giving(1, dill)]))
    == "nobody makes or undoes someone else's swaps"
  expect not is_allowed("cy", :farmer, db => db.weeks.remove("w"))
}

test "a posted week doesn't change after its cutoff" {
  expect is_allowed("bo", :farmer, now: cutoff - 1ms, db => give_dill(edit db, "bo"))
  expect broken_rule("bo", :farmer, now: cutoff, db => give_dill(edit db, "bo"))
    == "a posted week doesn't change after its cutoff"
}

fn gift_of_dill() -> Swap { Swap { moves: [giving(1, dill)], made_at: last_moment } }

fn record_swap(edit db: State, member: Str, id: Str, is_undone: Bool = false) {
  record(edit db, member, id, Swap { ..gift_of_dill(), is_undone })
}

fn record(edit db: State, member: Str, id: Str, swap: Swap) {
  db.swaps.put((member, "w", id), Private(member, swap))
}

test "a swap stays in its own member's history" {
  rule = "a swap stays in its own member's history"
  expect broken_rule("bo", :farmer, db => record_swap(edit db, "ann", "2")) == rule
  expect broken_rule("ann", :farmer, db => db.swaps.remove(("ann", "w", "1"))) == rule
}

// Ann takes back her dill, and saves this in place of the swap that gave it.
fn undo_as(edit db: State, swap: Swap) {
  move_items(edit db, "ann", [taking(1, dill)])
  record(edit db, "ann", "1", Swap { ..swap, is_undone: true })
}

test "a swap that has been undone stays undone" {
  expect is_allowed("ann", :member, db => undo_as(edit db, gift_of_dill()))
  expect broken_rule("ann", :member, db => record_swap(edit db, "ann", "0"))
    == "a swap that has been undone stays undone"
}

test "a swap isn't rewritten, backdated or first recorded as undone" {
  rule = "a swap is recorded as it's made, and can only be undone"
  backdated = Swap { ..gift_of_dill(), made_at: Moment.epoch() }
  rewritten = each(Swap { ..gift_of_dill(), moves: [giving(2, dill)] }, backdated)
  expect broken_rule("ann", :member, db => record(edit db, "ann", "1", rewritten)) == rule
  expect broken_rule("ann", :member, db => undo_as(edit db, rewritten)) == rule
  expect broken_rule("ann", :member, db => record(edit db, "ann", "2", backdated)) == rule
  expect broken_rule("ann", :member, db => record_swap(edit db, "ann", "2", is_undone: true))
    == rule
}

test "a swap isn't recorded or marked undone unless its items move" {
  rule = "a swap or an undo moves just what the history says"
  expect broken_rule("ann", :member, db => record_swap(edit db, "ann", "2")) == rule
  expect broken_rule("ann", :member, db => record_swap(edit db, "ann", "1", is_undone: true))
    == rule
}

test "the history has just the moves that were made" {
  made: List<Move> = [giving(1, dill), taking(1, onions)]
  claimed: List<List<Move>> = [
    made,
    [giving(1, dill)],
    [giving(2, dill), taking(1, onions)],
    [taking(1, dill), giving(1, onions)],
    [giving(1, Offer { ..dill, points: 9 }), taking(1, onions)],
    [giving(1, Offer { ..dill, unit: "leaf" }), taking(1, onions)],
    made + [giving(1, dill)],
    made + [taking(1, tomatoes)],
  ]

  for moves in claimed {
    allowed = is_allowed("bo", :member, db => {
      move_items(edit db, "bo", made)
      record(edit db, "bo", "2", Swap { moves, made_at: last_moment })
    })

    expect allowed == (moves == made)
  }
}

test "a swap isn't made or reversed behind the history's back" {
  move = each(giving(1, dill), taking(1, dill), giving(1, onions))
  expect broken_rule("ann", :farmer, db => move_items(edit db, "ann", [move]))
    == "a box only changes along with its member's history"
}

test "one move can't be recorded as two swaps" {
  broken = broken_rule("bo", :member, db => {
    give_dill(edit db, "bo")
    record_swap(edit db, "bo", "3")
  })

  expect broken == "swaps are made and undone one at a time"
}

// Ann has also given an onion, and there's a second week, in which she has given a bunch of dill.
fn before_skips() -> State {
  var sample = sample_state()
  week = sample.weeks.get("w") else never
  sample.weeks.insert("x", Week { ..week, pickup: time.date(cutoff + 24h) })
  sample.swaps.put(("ann", "x", "1"), Private("ann", gift_of_dill()))
  move_items(edit sample, "ann", [giving(1, onions)])
  record(edit sample, "ann", "2", gift_of_onion())
  for member in ["ann", "bo"] { sample.shares.put(member, Moment.epoch()) }
  sample
}

fn gift_of_onion() -> Swap { Swap { ..gift_of_dill(), moves: [giving(1, onions)] } }

// This leaves the history alone.
fn skip_box(edit db: State, member: Str) {
  edit_week(edit db, week => week.market.skip(member) catch _ { never })
}

fn end_skip(edit db: State, member: Str, has_box: Bool) {
  edit_week(edit db, week => {
    week.market.forget_skip(member)
    if has_box { week.market.add_box(member) }
  })
}

const own_skip_rule = "only its member skips a box or gets it after all"

test "only its member skips a box, while they have a share and before the cutoff" {
  var before = before_skips()
  expect broken_rule("bo", :member, before: before, db => skip_box(edit db, "bo")) is none
  expect broken_rule(
    "ann",
    each(Role.member, Role.farmer),
    before: before,
    db => skip_box(edit db, "bo"),
  ) == own_skip_rule
  expect broken_rule("bo", :member, now: cutoff, before: before, db => skip_box(edit db, "bo"))
    == "a posted week doesn't change after its cutoff"
  before.shares.remove("bo")
  expect broken_rule("bo", :member, before: before, db => skip_box(edit db, "bo")) == own_skip_rule
}

test "a skip only ends when its member gets their box, or their share ends" {
  var before = before_skips()
  skip_box(edit before, "bo")
  (user, has_box, has_share) = (each("ann", "bo"), each(false, true), each(false, true))
  broken = broken_rule(user, :farmer, before: before, db => {
    end_skip(edit db, "bo", has_box)
    if not has_share { db.shares.remove("bo") }
  })

  is_right = if has_share { user == "bo" and has_box } else { not has_box }
  expect broken == if is_right { none } else { some(own_skip_rule) }
}

test "a skip calls off all of its member's swaps that week, and no others" {
  (is_whole, reaches_other_week) = (each(false, true), each(false, true))
  broken = broken_rule("ann", :member, before: before_skips(), db => {
    skip_box(edit db, "ann")
    record_swap(edit db, "ann", "1", is_undone: true)
    if is_whole {
      record(edit db, "ann", "2", Swap { ..gift_of_onion(), is_undone: true })
    }

    if reaches_other_week {
      db.swaps.put(("ann", "x", "1"), Private("ann", Swap { ..gift_of_dill(), is_undone: true }))
    }
  })

  match (is_whole, reaches_other_week) {
    (true, false) => expect broken is none
    (true, true) => expect broken == "a swap or an undo moves just what the history says"
    (false, _) => expect broken == "a skip calls off all of its member's swaps"
  }
}

test "a member makes only so many swaps in a week, and can undo one however many there are" {
  earlier = each(499, 500, 600)
  var before = sample_state()
  for number in 2..earlier {
    record_swap(edit before, "ann", "old {number}", is_undone: true)
  }

  expect broken_rule("ann", :member, before: before, db => undo_as(edit db, gift_of_dill())) is none
  expect broken_rule("ann", :member, before: before, db => give_dill(edit db, "ann"))
    == if earlier < 500 { none } else { some("a member makes only so many swaps in a week") }
}

fn seal_week(edit db: State) { edit_week(edit db, week => week.is_sealed = true) }

fn tick(edit db: State, member: Str, packer: Str) {
  db.packed.put(("w", member), packer)
  seal_week(edit db)
}

test "only packers tick off boxes, and only after the cutoff" {
  expect is_allowed("pat", :packer, now: cutoff, db => tick(edit db, "ann", "pat"))
  expect not is_allowed("pat", :packer, now: cutoff - 1ms, db => tick(edit db, "ann", "pat"))
  expect not is_allowed("ann", :member, now: cutoff, db => tick(edit db, "ann", "ann"))
}

test "a sealed week never changes, even before its cutoff, but can be packed" {
  var before = sample_state()
  tick(edit before, "ann", "pat")
  change = each(0..3)
  broken = broken_rule("bo", :farmer, before: before, db => match change {
    0 => give_dill(edit db, "bo")
    1 => edit_week(edit db, week => week.is_sealed = false)
    else => edit_week(edit db, week => week.note = "Hello")
  })

  expect broken == "a sealed week never changes"
  expect broken_rule("pat", :packer, before: before, db => tick(edit db, "bo", "pat")) is none
  expect broken_rule("cy", :farmer, before: before, db => go_short(edit db, "bo")) is none
}

test "a tick or a shortfall seals its week, and nothing else does" {
  rule = "a tick or a shortfall seals its week"
  expect broken_rule("cy", :farmer, now: cutoff, db => db.packed.put(("w", "ann"), "cy")) == rule
  expect broken_rule("cy", :farmer, now: cutoff, db => {
    go_short(edit db, "ann")
    edit_week(edit db, week => week.is_sealed = false)
  }) == rule

  expect broken_rule("cy", :farmer, now: each(last_moment, cutoff), db => seal_week(edit db))
    == "nothing else seals a week"
}

test "nothing else changes in a week as it's sealed" {
  expect broken_rule("cy", :farmer, now: cutoff, db => {
    tick(edit db, "ann", "cy")
    edit_week(edit db, week => week.note = "Hello")
  }) == "a posted week doesn't change after its cutoff"
}

test "a tick is for a real box, and names whoever made it" {
  (member, packer) = each(("cy", "pat"), ("ann", "bo"))
  expect broken_rule("pat", :packer, now: cutoff, db => tick(edit db, member, packer))
    == "a tick is for a real box, and names whoever made it"
}

test "everyone decides about their own mail" {
  expect is_allowed("ann", :member, db => db.unsubscribed.put("ann", cutoff))
  expect not is_allowed("bo", :farmer, db => db.unsubscribed.put("ann", cutoff))
}

// Records that one bunch of dill is missing from this member's box, after the table's have gone.
fn go_short(edit db: State, member: Str) {
  var recorded = db.shortfalls.get("w") else []
  harvest = Harvest { market: (db.weeks.get("w") else never).market, shortfalls: recorded }
  report = short(harvest.left_over("Dill") + 1, "Dill")
  recorded.push(harvest.share_out(member, report, [member]) catch _ { never })
  db.shortfalls.put("w", recorded)
  seal_week(edit db)
}

test "only a farmer changes shortfalls, and only in their hours" {
  noon = Moment.epoch() + 36h
  (role, now) = (each(Role.packer, Role.farmer), each(last_moment, cutoff, noon - 1ms, noon))
  expect broken_rule("cy", role, now: now, db => go_short(edit db, "ann"))
    == if role is :farmer and cutoff <= now < noon {
      none
    } else {
      some("only a farmer changes shortfalls, and only in their hours")
    }
}

test "only a week's latest shortfall comes or goes" {
  var before = sample_state()
  for member in ["ann", "bo"] { go_short(edit before, member) }
  saved = before.shortfalls.get("w") else never
  (first, second) = (saved[0], saved[1])
  after: List<Shortfall> = each([first], [second], [second, first], [], [first, first, second])
  expect broken_rule(
    "cy",
    :farmer,
    now: cutoff,
    before: before,
    db => db.shortfalls.put("w", after),
  ) == if after == [first] { none } else { some("only a week's latest shortfall comes or goes") }
}

test "a box's contents never change while it's ticked" {
  (ticked, is_taking_back) = (each("ann", "bo"), each(false, true))
  var before = sample_state()
  if is_taking_back { go_short(edit before, "ann") }
  before.packed.put(("w", ticked), "pat")
  broken = broken_rule("cy", :farmer, now: cutoff, before: before, db => {
    if is_taking_back { db.shortfalls.remove("w") } else { go_short(edit db, "ann") }
  })

  expect broken
    == if ticked == "bo" { none } else { some("a box's contents never change while it's ticked") }
}
