// What packers see: how many standard boxes to fill, and what differs in each of the others.
import calls
import unicode
import server/backend { Now, Tx, User }
import ./access
import ./account
import ./crop { Crop }
import ./market { Market }
import ./numbers { number_of }
import ./roles { Role }
import ./state { State }
import ./tally { Tally, are_tallies_of, tallies }
import ./week { Heading, next_pickup }

// `change` is how many more this box has than the standard one, or how many fewer.
pub data Difference { key name: Text, unit: Text, change: Int, in_box: Int }

pub data PackingBox {
  key member: Text,
  number: Int,
  name: Text,
  differences: List<Difference>,
  packed_by: Text?,
}

pub data PackingList { week: Heading, boxes: List<PackingBox>, tallies: List<Tally> }

export query weeks(user: User, db: State, now: Now) -> List<Heading> {
  access.weeks_to_pack(db, user, now)
}

// With no id, this is for the next pickup, or else the latest, if any week has been posted.
export query list(user: User, db: State, now: Now, week_id: Text?) -> PackingList? {
  claim if succeeds { user.role >= Role.packer.rank() }
  claim if succeeds and result is some(packing) {
    db.weeks.row(packing.week.id) is some(saved)
      and (week_id is none or week_id == packing.week.id)
      and saved.is_posted
      and are_boxes_of(packing.boxes, saved.market)
      and packing.boxes.all(box => db.numbers.row(box.member) == box.number)
      and are_tallies_of(packing.tallies, saved.market, saved.market.members.size)
  }

  // A packer who asks for a posted week gets its list.
  claim if week_id is some(asked) and db.weeks.row(asked)?.is_posted == true {
    (succeeds and result is not none) == (user.role >= Role.packer.rank())
  }

  id = week_id else try next_pickup(access.weeks_to_pack(db, user, now), now)
  week = access.week_to_pack(db, user.role, id)
  PackingList {
    week: week.heading(id, now),
    boxes: boxes_to_pack(db, id, week.market),
    tallies: tallies(week.market, week.market.members.size),
  }
}

fn boxes_to_pack(db: State, week_id: Str, market: Market) -> List<PackingBox> {
  claim are_boxes_of(result, market)
  claim every box in result { db.numbers.row(box.member) == box.number }

  crops = market.sorted_crops()
  var boxes = market.members.keys().map(member => PackingBox {
    member,
    number: number_of(db, member),
    name: account.name_of(db, member),
    differences: differences(crops, member),
    packed_by: db.packed.get((week_id, member)).map(packer => account.name_of(db, packer)),
  })

  spec unsorted = boxes
  boxes.sort_by(box => (unicode.name_key(box.name), box.number))
  proof permutation_map(boxes, unsorted, box => box.member)
  boxes
}

// Whether each member has one box, nobody else has any, and each box's differences are right.
spec fn are_boxes_of(boxes: [PackingBox], market: Market) -> Bool {
  is_permutation(boxes.map(box => box.member), market.members.keys())
    and every box in boxes { are_differences_of(box.differences, market, box.member) }
}

// Whether the standard box plus these lines is the member's box. No line is for a change of 0, so
// a box is counted as standard exactly when it is.
spec fn are_differences_of(lines: [Difference], market: Market, member: Str) -> Bool {
  are_right = every i, line in lines {
    market.crops.get(line.name) is some(crop)
      and line.unit == crop.offer.unit
      and line.change != 0
      and crop.changes.get(member) == line.change
      and line.in_box == crop.offer.per_box + line.change
      and every j in 0..i { lines[j].name != line.name }
  }

  are_right and every name, crop in market.crops {
    (crop.changes.get(member) else 0) == 0 or any line in lines { line.name == name }
  }
}

fn differences(crops: [Crop], member: Str) -> List<Difference> {
  claim every market: Market {
    if market.has_just(crops) { are_differences_of(result, market, member) }
  }

  crops.filter(crop => crop.change_for(member) != 0).map(crop => Difference {
    name: crop.offer.name,
    unit: crop.offer.unit,
    change: crop.change_for(member),
    in_box: crop.in_box(member),
  })
}

// `shown_packer` is the box's `packed_by`, as the caller's screen had it.
export mutation set_packed(
  edit db: State,
  edit tx: Tx,
  member: Text,
  week_id: Text,
  is_packed: Bool,
  shown_packer: Text?,
) {
  // It sets just this box's tick, and someone else's only goes if the caller had seen it.
  claim if succeeds {
    db.packed.differs_only_at((old db).packed, (week_id, member))
      and (db.packed.row((week_id, member)) is not none) == is_packed
  }

  claim if succeeds and (old db).packed.row((week_id, member)) is some(earlier) {
    earlier == tx.user_id or shown_packer == account.name_of(db, earlier)
  }

  week = access.week_to_pack(db, tx.role, week_id)
  if week.stage(tx.now) is not :closed {
    fail calls.invalid("Swaps are still open, so that box may change yet.")
  }

  if not week.market.members.has(member) { fail calls.not_found("They have no box that week.") }

  key = (week_id, member)
  if db.packed.get(key) is some(packer) and packer != tx.user_id {
    name = account.name_of(db, packer)
    if is_packed or shown_packer != name {
      fail calls.invalid("{name} has already packed that box.")
    }
  }

  if is_packed { db.packed.put(key, tx.user_id) } else { db.packed.remove(key) }
}
