// Runs drawn weeks through the server, and compares what people are shown with a plain ledger. The
// ledger has only the list of swaps, and works out every box from that.
import server/scenarios { TestClient, kill, start, wait }
import ../share/produce { Move, Offer }
import ./boxes
import ./main { play }
import ./overview
import ./people { id_of }
import ./shares
import ./skips
import ./swaps
import ./testing/farm { Farm, dill_plan, new_farm, on_table, set_offers, set_share }
import ./testing/vegetables { dill, onions, taking, tomatoes }

const offers = [dill, onions, tomatoes]

type Member = ann | bo
type Vegetable = Int where 0 <= it < 3
type Few = Int where 0 <= it <= 3

type Action =
  | give(Member, Vegetable)
  | spend(Member, Vegetable)
  | trade(member: Member, given: Vegetable, count: Few, taken: Vegetable)
  | undo(Few)
  | set_extras(Vegetable, Few)
  | set_share(Member, Bool)
  | skip_week(Member)
  | get_box(Member)
  | restart

type Actions = List<Action> where it.size <= 16

data Entry { id: Text, member: Member, counts: [Int; 3], is_undone: Bool = false }

data Ledger {
  entries: List<Entry> = [],
  extras: [Int; 3] = [0, 1, 2],
  has_box: [Bool; 2] = [true, true],
  has_share: [Bool; 2] = [true, true],
  has_skipped: [Bool; 2] = [false, false],
  is_open: Bool = true,
  restocks: List<Restock> = [],
}

// Extras were added to a vegetable, of which this many had been taken, and the boxes had gained
// this many.
data Restock { vegetable: Int, taken: Int, gained: List<Int> }

fn Ledger.gained(self, member: Member, vegetable: Int) -> Int {
  @entries.filter(it => it.member == member and not it.is_undone).sum(it => it.counts[vegetable])
}

fn Ledger.box(self, member: Member) -> List<Int> {
  List.filled_by(3, i => offers[i].per_box + @gained(member, i))
}

fn Ledger.on_table(self) -> List<Int> {
  List.filled_by(3, i => @extras[i] - @gained(:ann, i) - @gained(:bo, i))
}

// What boxes have gained since the extras were added counts as extras, but never more than those
// boxes have over the standard one.
fn Ledger.extras_taken(self, vegetable: Int) -> Int {
  over = Member.all.sum(member => max(0, @gained(member, vegetable)))
  last = @restocks.last_where(it => it.vegetable == vegetable)
    else Restock { vegetable, taken: 0, gained: [0, 0] }
  since = Member.all.sum(member => max(0, @gained(member, vegetable) - last.gained[Int(member)]))
  min(@extras[vegetable], min(over, last.taken + since))
}

// Whether nothing has run out, and no box is worth more than the standard one's 9 points.
fn Ledger.is_fair(self) -> Bool {
  both = Member.all.map(member => @box(member))
  @on_table().all(count => count >= 0)
    and both.all(box => box.all(count => count >= 0) and worth(box) <= 9)
}

fn Ledger.can_undo(self, at: Int) -> Bool {
  var after = copy self
  after.entries[at].is_undone = true
  @is_open and not @entries[at].is_undone and after.is_fair()
}

// Everything that's true to say of why a standing swap can't be undone.
fn Ledger.true_reasons(self, at: Int) -> List<Text> {
  var after = copy self, reasons = List<Text>()
  after.entries[at].is_undone = true
  box = after.box(@entries[at].member)
  for i, offer in offers {
    if after.on_table()[i] < 0 {
      reasons.push("The table no longer has all the {offer.name} that you gave.")
    }

    if box[i] < 0 {
      reasons.push("You've since given away the {offer.name} that you took.")
    }
  }

  if worth(box) > 9 {
    reasons.push("You've since spent the points that it gave you.")
  }

  reasons
}

fn worth(box: [Int]) -> Int { 3 * box[0] + box[1] + 5 * box[2] }

fn moves_of(counts: [Int]) -> List<Move> {
  [0, 1, 2].filter(i => counts[i] != 0).map(i => taking(counts[i], offers[i]))
}

fn client(farm: Farm, member: Member) -> TestClient {
  if member is :ann { farm.ann } else { farm.bo }
}

fn try_swap(farm: Farm, edit ledger: Ledger, member: Member, parts: [(Int, Int)]) {
  var counts = [0, 0, 0], after = copy ledger
  for (vegetable, count) in parts { counts[vegetable] += count }
  id = farm.swap(client(farm, member), moves_of(counts)) catch e {
    expect e.kind is :invalid | :not_found
    ""
  }

  after.entries.push(Entry { id, member, counts })
  may_swap = ledger.is_open and ledger.has_box[Int(member)]
  expect (id != "") == (may_swap and counts != [0, 0, 0] and after.is_fair())
  if id != "" { ledger = after }
}

fn try_undo(farm: Farm, edit ledger: Ledger, at: Int) {
  member = client(farm, ledger.entries[at].member)
  call = Server.swaps.undo(farm.week, ledger.entries[at].id)
  if not ledger.has_box[Int(ledger.entries[at].member)] {
    expect member.send(call) fails e and e.kind is :not_found
  } else if ledger.can_undo(at) {
    member.send(call)
    ledger.entries[at].is_undone = true
  } else {
    expect member.send(call) fails e and e.kind is :invalid
  }
}

fn try_extras(farm: Farm, edit ledger: Ledger, vegetable: Int, count: Int) {
  var after = copy ledger
  after.extras[vegetable] = count
  revised = List.filled_by(3, i => Offer { ..offers[i], extras: after.extras[i] })
  taken = ledger.extras_taken(vegetable)
  if count > ledger.extras[vegetable] {
    gained = Member.all.map(member => ledger.gained(member, vegetable))
    after.restocks.push(Restock { vegetable, taken, gained })
  }

  if ledger.is_open and count >= taken {
    set_offers(farm.farmer, farm.week, revised)
    ledger = after
  } else {
    expect set_offers(farm.farmer, farm.week, revised) fails e and e.kind is :invalid
  }
}

fn try_skip(farm: Farm, edit ledger: Ledger, member: Member, is_skipping: Bool) {
  var after = copy ledger
  after.has_skipped[Int(member)] = is_skipping
  after.has_box[Int(member)] = not is_skipping
  for edit entry in after.entries {
    if is_skipping and entry.member == member { entry.is_undone = true }
  }

  call = if is_skipping {
    Server.skips.skip_week(farm.week)
  } else {
    Server.skips.get_box(farm.week)
  }

  if ledger.is_open and ledger.has_share[Int(member)] and after.is_fair() {
    client(farm, member).send(call)
    ledger = after
  } else {
    expect client(farm, member).send(call) fails e and e.kind is :invalid | :not_found
  }
}

fn act(farm: Farm, edit ledger: Ledger, action: Action) {
  match action {
    :give(member, given) => try_swap(farm, edit ledger, member, [(given, -1)])
    :spend(member, taken) => try_swap(farm, edit ledger, member, [(taken, 1)])
    :trade(member, given, count, taken) =>
      try_swap(farm, edit ledger, member, [(given, -count), (taken, 1)])
    :undo(nth) => if ledger.entries.size > 0 {
      try_undo(farm, edit ledger, nth % ledger.entries.size)
    }
    :set_extras(vegetable, count) => try_extras(farm, edit ledger, vegetable, count)
    :set_share(member, has_share) => {
      farm.farmer.send(Server.shares.set(id_of(farm.farmer, member.name), has_share))
      differs = ledger.box(member) != [2, 3, 0]
      at = Int(member)
      ledger.has_share[at] = has_share
      if ledger.is_open {
        if not has_share { ledger.has_skipped[at] = false }
        ledger.has_box[at] = (has_share and not ledger.has_skipped[at]) or differs
      }
    }
    :skip_week(member) => try_skip(farm, edit ledger, member, true)
    :get_box(member) => try_skip(farm, edit ledger, member, false)
    :restart => {
      kill()
      start([])
    }
  }

  for member in Member.all { compare_box(farm, ledger, member) }
  compare_packing(farm, ledger)
}

fn compare_box(farm: Farm, ledger: Ledger, member: Member) {
  call = Server.boxes.mine(farm.week)
  has_skipped = ledger.has_skipped[Int(member)]
  if not ledger.has_box[Int(member)] and not has_skipped {
    expect client(farm, member).send(call) fails e and e.kind is :not_found
    return
  }

  box = client(farm, member).send(call) else never
  expect box.week.is_skipped == has_skipped
  if has_skipped {
    expect box.shelves.is_empty() and box.contents.is_empty()
  } else {
    expect box.shelves.map(shelf => shelf.in_box) == ledger.box(member)
    expect box.shelves.map(shelf => shelf.on_table) == ledger.on_table()
  }

  expect box.spare_points == -[0, 1, 2].sum(i => offers[i].points * ledger.gained(member, i))
  expect box.swaps.map(swap => swap.id)
    == ledger.entries.filter(entry => entry.member == member).map(entry => entry.id).reversed()
  for at, entry in ledger.entries {
    swap = box.swaps.first_where(it => it.id == entry.id) else continue
    expect swap.moves == moves_of(entry.counts)
    expect (swap.standing is :undone) == entry.is_undone
    expect (swap.standing is :can_undo) == ledger.can_undo(at)
    expect (swap.standing is :final) == (not ledger.is_open and not entry.is_undone)
    if swap.standing is :stuck(reason) { expect ledger.true_reasons(at).has(reason) }
  }
}

fn compare_packing(farm: Farm, ledger: Ledger) {
  list = farm.packing_list()
  members = Member.all.filter(member => ledger.has_box[Int(member)])
  expect list.boxes.map(box => box.name.lower_ascii()) == members.map(member => Text(member.name))
  for at, member in members {
    changes = List.filled_by(3, i => (Text(offers[i].name), ledger.gained(member, i)))
    expect list.boxes[at].differences.map(line => (line.name, line.change))
      == changes.filter(change => change.1 != 0)
  }

  expect list.tallies.map(tally => tally.on_table) == ledger.on_table()
  expect list.tallies.map(tally => tally.in_boxes)
    == List.filled_by(3, i => members.sum(member => ledger.box(member)[i]))

  office = farm.farmer.send(Server.overview.one(farm.week))
  expect office.skipped.map(it => it.name.lower_ascii())
    == Member.all.filter(member => ledger.has_skipped[Int(member)]).map(member => Text(member.name))
  expect office.tallies.map(tally => tally.harvest)
    == List.filled_by(3, i => members.size * offers[i].per_box + ledger.extras[i])
}

fn run_week(actions: [Action], too_late: [Action]) {
  farm = new_farm(dill_plan(4))
  for name in ["Cy", "Di"] { set_share(farm.farmer, name, false) }  // so that a week can be empty
  var ledger = Ledger {}
  for action in actions { act(farm, edit ledger, action) }
  wait(1h)
  ledger.is_open = false
  for action in too_late { act(farm, edit ledger, action) }
}

test "boxes, histories and the packing list follow a plain ledger" (
  actions: Actions,
  too_late: Action,
) with scenarios {
  set_time_limit(5m)
  play(() => run_week(actions, [too_late]))
}

test "boxes and histories follow the ledger through undos that are blocked and then freed"
    with scenarios {
  actions: List<Action> = [
    :trade(:ann, 0, 2, 2),
    :trade(:bo, 1, 3, 0),
    :undo(0),
    :set_extras(0, 1),
    :set_share(:ann, false),
    :restart,
    :undo(0),
    :undo(0),
    :set_extras(0, 0),
    :set_share(:ann, false),
  ]

  play(() => run_week(actions, [:undo(1), :give(:ann, 0)]))
}

test "boxes and histories follow the ledger through a skip of swaps that can't each be undone"
    with scenarios {
  actions: List<Action> = [
    :trade(:ann, 0, 1, 1),
    :trade(:bo, 1, 3, 0),
    :skip_week(:ann),
    :give(:bo, 0),
    :trade(:ann, 1, 3, 0),
    :undo(0),
    :skip_week(:ann),
    :undo(0),
    :set_share(:ann, true),
    :restart,
    :get_box(:ann),
    :undo(0),
    :skip_week(:bo),
  ]

  play(() => run_week(actions, [:get_box(:bo), :skip_week(:ann), :set_share(:bo, false)]))
}
