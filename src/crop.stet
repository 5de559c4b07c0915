// One vegetable in one week, and where all of it is.
import server/store
import ../share/produce { Count, Offer }

// A snapshot of a vegetable from when extras were last added to it: how many of those on the table
// were members' gifts, and its `changes`. Lowering the extras doesn't take a new one.
pub data Restocking { gifts: Int = 0, changes: Map<Text, Int> = Map() } where gifts >= 0

fn Restocking.change_for(self, member: Str) -> Int { @changes.get(member) else 0 }

// Adds up what boxes have less of than they had then.
fn Restocking.given_since(self, changes: Map<Text, Int>) -> Int {
  changes.entry_list().sum(it => max(0, @change_for(it.key) - it.value))
}

// `changes` says how many more each member has than the standard box, or how many fewer. A member
// who has ever swapped this vegetable stays in it, even at 0.
pub type Crop {
  pub readonly offer: Offer,
  pub readonly on_table: Int,
  pub readonly changes: Map<Text, Int>,
  pub readonly restocked: Restocking = Restocking {},  // as it was when extras were last added
}
  // Whatever the boxes have gained came from the table, and whatever they've lost is on it.
  claim @on_table + @changes.values().sum() == @offer.extras
  // Nothing is taken that isn't there.
  claim @on_table >= 0
  claim every _, change in @changes { @offer.per_box + change >= 0 }
  claim every member, _ in @restocked.changes { @changes.has(member) }

pub Crop is store.Row

pub fn Crop.new(offer: Offer) -> Crop { Crop { offer, on_table: offer.extras, changes: Map() } }

pub fn Crop.change_for(self, member: Str) -> Int { @changes.get(member) else 0 }

pub fn Crop.in_box(self, member: Str) -> Int { @offer.per_box + @change_for(member) }

// These add up what boxes have less of than the standard one, and what they have more of, whether
// that came from an extra or a gift.
pub fn Crop.under_standard(self) -> Int { @changes.values().sum(change => max(0, -change)) }
pub fn Crop.over_standard(self) -> Int { @changes.values().sum(change => max(0, change)) }

pub fn Crop.is_swapped(self) -> Bool { @changes.size > 0 }

// How many of those on the table count as members' gifts. Extras count as taken before gifts do, so
// that a farmer can't remove a gift in place of one. So this is as many as could be gifts.
fn Crop.gifts_on_table(self) -> Int {
  // A gift that its member has taken back is no longer one.
  still_given = @under_standard()

  // A gift that had gone before the extras were added doesn't come back with them.
  recently_given = @restocked.gifts + @restocked.given_since(@changes)

  // Once the extras have run out, all that's left on the table is gifts.
  min(@on_table, min(still_given, recently_given))
}

// The extras that are no longer on the table. A farmer can lower the extras as far as this.
pub fn Crop.extras_taken(self) -> Int {
  extras_on_table = @on_table - @gifts_on_table()
  @offer.extras - extras_on_table
}

pub fn Crop.with_extras(self, extras: Count) -> Crop {
  require extras >= @extras_taken()

  // Adding extras takes none, so they can be taken off again until something leaves the table.
  claim if result.extras_taken() returns taken { taken == @extras_taken() }

  Crop {
    offer: Offer { ..@offer, extras },
    on_table: @on_table + extras - @offer.extras,
    changes: @changes,
    restocked: if extras > @offer.extras {
      Restocking { gifts: @gifts_on_table(), changes: @changes }
    } else {
      @restocked
    },
  }
}

// Moves `count` from the table to a box, or the other way if it's negative.
pub fn Crop.move(edit self, member: Str, count: Int) {
  require -@in_box(member) <= count <= @on_table
  claim @is_after_move(old self, member, count)
  claim @points_gained(member) == (old self).points_gained(member) + @offer.points * count

  // No more extras count as taken than have left the table. Unless the member is only reversing
  // what they did, extras go first, and a gift frees none.
  spec net = (old self).change_for(member)
  spec since = net - (old @restocked).change_for(member)
  spec is_reversing = if count > 0 { min(net, since) < 0 } else { max(net, since) > 0 }
  claim if (old self).extras_taken() returns was and @extras_taken() returns taken {
    taken <= was + max(0, count)
      and (is_reversing or taken == min(@offer.extras, was + max(0, count)))
  }

  @changes[member] = @change_for(member) + count
  @on_table -= count
}

// Whether `count` has gone from the table to this member's box, and nothing else has happened.
pub spec fn Crop.is_after_move(self, was: Crop, member: Str, count: Int) -> Bool {
  @offer == was.offer
    and identical(@restocked, was.restocked)
    and @on_table == was.on_table - count
    and @change_for(member) == was.change_for(member) + count
    and @changes.size >= was.changes.size
    and every other: Text {
      other == member or @changes.get(other) == was.changes.get(other)
    }
}

pub spec fn Crop.points_gained(self, member: Str) -> Int {
  @offer.points * (@changes.get(member) else 0)
}

// How many there are in all the boxes and on the table.
pub spec fn Crop.total(self, boxes: Int) -> Int {
  boxes * @offer.per_box + @changes.values().sum() + @on_table
}
