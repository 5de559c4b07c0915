// How a member changes a market.
part of market

pub fn Market.swap(edit self, member: Str, moves: [Move]) {
  // A swap is accepted exactly when it's possible and the member can pay for it.
  claim succeeds == (old self).allows(member, moves)

  // It fails whole, or else every move is made and nothing else changes.
  claim if fails { identical(self, old self) }
  claim identical(@members, old @members) and @crops.keys() == (old @crops).keys()
  claim if succeeds {
    every name, was in old @crops {
      @crops.get(name) is some(crop) and crop.is_after_move(was, member, count_of(moves, name))
    }
  }

  claim keeps_others_swaps(old self, self, member)
  claim if succeeds { has_moved(old self, self, member, moves, is_undone: false) }

  // The member is charged just what the moves cost.
  claim if succeeds {
    points_gained(@crops, member)
      == points_gained(old @crops, member) + moves.sum(move => move.points * move.count)
  }

  // The farm has as much of each vegetable as it had.
  claim every name, was in old @crops {
    @crops.get(name) is some(crop) and crop.total(@members.size) == was.total(@members.size)
  }

  if @refusal(member, moves) is some(refusal) { fail refusal }

  // A member may be short of points partway through, so the moves are made on a copy.
  var crops = copy @crops
  for done, move in moves {
    invariant crops.keys() == @crops.keys()
    invariant every name, was in @crops {
      crops.get(name) is some(crop)
        and crop.is_after_move(was, member, count_of(moves[..done], name))
    }

    invariant every who in @members {
      points_gained(crops, who)
        == points_gained(@crops, who)
          + if who == member { moves[..done].sum(made => made.cost()) } else { 0 }
    }

    make_move(edit crops, member, move)
  }

  proof counts_each_move(moves)
  @crops = crops
}

fn make_move(edit crops: Map<Text, Crop>, member: Str, move: Move) {
  proved require crops.get(move.name)?.offer.points == move.points
  claim crops.keys() == (old crops).keys()
  claim every name, was in old crops {
    crops.get(name) is some(crop)
      and crop.is_after_move(was, member, if name == move.name { move.count } else { 0 })
  }

  claim every who: Text {
    points_gained(crops, who) - points_gained(old crops, who)
      == if who == member { move.cost() } else { 0 }
  }

  edit crop = crops.get(move.name) else panic("a swap's vegetables have been checked")
  crop.move(member, move.count)
}

spec fn count_of(moves: [Move], name: Str) -> Int {
  moves.sum(move => if move.name == name { move.count } else { 0 })
}

pub spec fn Market.allows(self, member: Str, moves: [Move]) -> Bool {
  are_possible = every move in moves {
    @crops.get(move.name) is some(crop)
      and move.unit == crop.offer.unit
      and move.points == crop.offer.points
      and crop.on_table - move.count >= 0
      and crop.offer.per_box + (crop.changes.get(member) else 0) + move.count >= 0
  }

  is_paid_for = points_gained(@crops, member) + moves.sum(move => move.points * move.count) <= 0

  @members.has(member) and moves.size > 0 and are_possible and are_distinct(moves) and is_paid_for
}

spec fn are_distinct(moves: [Move]) -> Bool {
  every i in 0..moves.size {
    every j in 0..i { moves[j].name != moves[i].name }
  }
}

// Returns why a swap would be refused, or none if it would be made.
pub fn Market.refusal(self, member: Str, moves: [Move]) -> Refusal? {
  claim (result is none) == @allows(member, moves)

  if not @members.has(member) { return :no_box }
  if moves.is_empty() { return :nothing_to_swap }
  if @first_refusal(member, moves) is some(refusal) { return refusal }

  short = cost(moves) - @spare_points(member)
  if short > 0 { :too_few_points(short) } else { none }
}

// Returns what's wrong with the first move that can't be made.
pub fn Market.first_refusal(self, member: Str, moves: [Move]) -> Refusal? {
  claim (result is none) == every i in 0..moves.size { @refusal_at(member, moves, i) is none }
  claim if result is not none {
    any i in 0..moves.size {
      result == @refusal_at(member, moves, i)
        and every j in 0..i { @refusal_at(member, moves, j) is none }
    }
  }

  for i in 0..moves.size {
    if @refusal_at(member, moves, i) is some(refusal) { return refusal }
  }

  none
}

pub fn Market.refusal_at(self, member: Str, moves: [Move], at: Int) -> Refusal? {
  require 0 <= at < moves.size

  move = moves[at]
  name = move.name
  if moves[..at].any(earlier => earlier.name == name) { return :listed_twice }
  crop = @crops.get(name) else return :terms_changed(name)
  if move.unit != crop.offer.unit or move.points != crop.offer.points {
    return :terms_changed(name)
  }

  if move.count > crop.on_table { return :not_on_table(name, crop.on_table) }
  if -move.count > crop.in_box(member) { return :not_in_box(name, crop.in_box(member)) }
  none
}

// Reverses a swap that had these moves.
pub fn Market.undo(edit self, member: Str, moves: [Move]) {
  // It's refused unless all that the member gave is on the table.
  claim if succeeds {
    every move in moves {
      (old @crops).get(move.name) is some(was) and was.on_table >= -move.count
    }
  }

  // It's accepted exactly when everything can go back, and the member wouldn't then owe points.
  claim succeeds == (old self).allows_undo(member, moves)

  // It fails whole, or else puts back all that the swap moved and changes nothing else.
  claim if fails { identical(self, old self) }
  claim identical(@members, old @members) and @crops.keys() == (old @crops).keys()
  claim if succeeds {
    every name, was in old @crops {
      @crops.get(name) is some(crop) and crop.is_after_move(was, member, -count_of(moves, name))
    }
  }

  claim keeps_others_swaps(old self, self, member)
  claim if succeeds { has_moved(old self, self, member, moves, is_undone: true) }

  @swap(member, opposite(moves))
}

pub spec fn Market.allows_undo(self, member: Str, moves: [Move]) -> Bool {
  can_go_back = every move in moves {
    @crops.get(move.name) is some(crop)
      and move.unit == crop.offer.unit
      and move.points == crop.offer.points
      and crop.on_table + move.count >= 0
      and crop.offer.per_box + (crop.changes.get(member) else 0) - move.count >= 0
  }

  is_paid_for = points_gained(@crops, member) - moves.sum(move => move.points * move.count) <= 0

  @members.has(member) and moves.size > 0 and can_go_back and are_distinct(moves) and is_paid_for
}

// Until something else happens, any swap can be undone, and the box and the table are then as they
// were. Nothing calls this, but it's proved.
pub fn can_undo_at_once(market: Market, member: Str, moves: [Move]) -> ProofOnly<Bool> {
  claim result

  var after = copy market
  after.swap(member, moves) catch _ { return proof_only(true) }
  proof counts_each_move(moves)
  prove every move in moves {
    market.crops.get(move.name) is some(was)
      and after.crops.get(move.name) is some(crop)
      and crop.is_after_move(was, member, move.count)
  }

  prove points_gained(market.crops, member) <= 0
  prove every _, was in market.crops {
    was.on_table >= 0 and was.offer.per_box + (was.changes.get(member) else 0) >= 0
  }

  prove after.allows_undo(member, moves)
  after.undo(member, moves) catch _ { return proof_only(false) }
  proof_only(
    every name,
    was in market.crops {
      after.crops.get(name) is some(crop) and crop.is_after_move(was, member, 0)
    },
  )
}

proof fn counts_each_move(moves: [Move]) {
  require are_distinct(moves)
  claim every move in moves { count_of(moves, move.name) == move.count }

  if moves.size > 0 { counts_each_move(moves[..moves.size - 1]) }
}
