// What packers see: how many standard boxes to fill, and what differs in each of the others.
import calls
import unicode
import server/backend { Now, Tx, User }
import ./access
import ./account
import ./amounts { real_box }
import ./crop { Crop }
import ./harvest { Harvest }
import ./numbers { number_of }
import ./roles { Role }
import ./seals
import ./shortfall_rules { saved_harvest }
import ./state { State }
import ./tally { ShortfallTally, Tally, are_tallies_of, shortfall_tallies, tallies }
import ./week { Heading, next_pickup }

// `change` is how many more this box has than the standard one, or how many fewer.
pub data Difference { key name: Text, unit: Text, change: Int, in_box: Int }

pub data PackingBox {
  key member: Text,
  number: Int,
  name: Text,
  differences: List<Difference>,
  was_standard: Bool,  // at the cutoff
  packed_by: Text?,
}

pub data PackingList {
  week: Heading,
  shortfalls: List<ShortfallTally>,
  boxes: List<PackingBox>,
  tallies: List<Tally>,
}

export query weeks(user: User, db: State, now: Now) -> List<Heading> {
  access.weeks_to_pack(db, user, now)
}

// With no id, this is for the next pickup, or else the latest, if any week has been posted.
export query list(user: User, db: State, now: Now, week_id: Text?) -> PackingList? {
  claim if succeeds { user.role >= Role.packer.rank() }
  claim if succeeds and result is some(packing) {
    db.weeks.row(packing.week.id) is some(saved)
      and (week_id is none or week_id == packing.week.id)
      and saved.is_posted
      and are_boxes_of(packing.boxes, saved_harvest(db, packing.week.id, saved))
      and packing.boxes.all(box => not saved.market.skipped.has(box.member))
      and packing.boxes.all(box => db.numbers.row(box.member) == box.number)
      and are_tallies_of(
        packing.tallies,
        saved_harvest(db, packing.week.id, saved),
        saved.market.members.size,
      )
  }

  // A packer who asks for a posted week gets its list.
  claim if week_id is some(asked) and db.weeks.row(asked)?.is_posted == true {
    (succeeds and result is not none) == (user.role >= Role.packer.rank())
  }

  id = week_id else try next_pickup(access.weeks_to_pack(db, user, now), now)
  week = access.week_to_pack(db, user.role, id)
  heading = week.heading(id, now)
  harvest = access.harvest_of(db, id, week)
  PackingList {
    week: heading,
    shortfalls: shortfall_tallies(harvest),
    boxes: boxes_to_pack(db, id, harvest),
    tallies: tallies(harvest, harvest.market.members.size),
  }
}

fn boxes_to_pack(db: State, week_id: Str, harvest: Harvest) -> List<PackingBox> {
  claim are_boxes_of(result, harvest)
  claim every box in result { db.numbers.row(box.member) == box.number }

  crops = harvest.sorted_crops()
  var boxes = harvest.market.members.keys().map(member => PackingBox {
    member,
    number: number_of(db, member),
    name: account.name_of(db, member),
    differences: differences(harvest, crops, member),
    was_standard: harvest.market.is_standard(member),
    packed_by: db.packed.get((week_id, member)).map(packer => account.name_of(db, packer)),
  })

  spec unsorted = boxes
  boxes.sort_by(box => (unicode.name_key(box.name), box.number))
  proof permutation_map(boxes, unsorted, box => box.member)
  boxes
}

// Whether each member has one box, nobody else has any, and each box's differences are right.
spec fn are_boxes_of(boxes: [PackingBox], harvest: Harvest) -> Bool {
  is_permutation(boxes.map(box => box.member), harvest.market.members.keys())
    and every box in boxes {
      swapped = any _, crop in harvest.market.crops { (crop.changes.get(box.member) else 0) != 0 }
      box.was_standard != swapped and are_differences_of(box.differences, harvest, box.member)
    }
}

// Whether the standard box plus these lines is the member's box. No line is for a change of 0, so
// a box is counted as standard exactly when it is.
spec fn are_differences_of(lines: [Difference], harvest: Harvest, member: Str) -> Bool {
  are_right = every i, line in lines {
    harvest.crop(line.name) is some(crop)
      and line.unit == crop.offer.unit
      and line.change != 0
      and line.in_box == real_box(harvest, line.name, member)
      and line.in_box == crop.offer.per_box + line.change
      and every j in 0..i { lines[j].name != line.name }
  }

  are_right and every name: Text {
    if harvest.crop(name) is some(crop) and real_box(harvest, name, member) != crop.offer.per_box {
      any line in lines { line.name == name }
    }
  }
}

fn differences(harvest: Harvest, crops: [Crop], member: Str) -> List<Difference> {
  proved require harvest.has_just(crops)
  claim are_differences_of(result, harvest, member)

  crops.filter_map(crop => {
    (offer, change) = (crop.offer, harvest.change_for(crop, member))
    if change == 0 { return none }
    some(Difference { name: offer.name, unit: offer.unit, change, in_box: offer.per_box + change })
  })
}

// `shown_packer` and `shown` are the box's `packed_by` and `differences`, as the caller's screen
// had them.
export mutation set_packed(
  edit db: State,
  edit tx: Tx,
  member: Text,
  week_id: Text,
  is_packed: Bool,
  shown_packer: Text?,
  shown: List<Difference>,
) {
  // It sets just this box's tick, and someone else's only goes if the caller had seen it.
  claim if succeeds {
    db.packed.differs_only_at((old db).packed, (week_id, member))
      and (db.packed.row((week_id, member)) is not none) == is_packed
  }

  claim if succeeds and (old db).packed.row((week_id, member)) is some(earlier) {
    earlier == tx.user_id or shown_packer == account.name_of(db, earlier)
  }

  // A box is only ticked if it has just what the caller had seen.
  claim if succeeds and is_packed {
    db.weeks.row(week_id) is some(saved)
      and are_differences_of(shown, saved_harvest(db, week_id, saved), member)
  }

  week = access.week_to_pack(db, tx.role, week_id)
  if week.stage(tx.now) is not :closed {
    fail calls.invalid("Swaps are still open, so that box may change yet.")
  }

  if not week.market.members.has(member) { fail calls.not_found("They have no box that week.") }

  key = (week_id, member)
  if db.packed.get(key) is some(packer) and packer != tx.user_id {
    name = account.name_of(db, packer)
    if is_packed or shown_packer != name {
      fail calls.invalid("{name} has already packed that box.")
    }
  }

  if not is_packed { return db.packed.remove(key) }
  harvest = access.harvest_of(db, week_id, week)
  if differences(harvest, harvest.sorted_crops(), member) != shown {
    fail calls.invalid(
      "Box #{number_of(db, member)} has changed, so check it against the list again."
    )
  }

  db.packed.put(key, tx.user_id)
  seals.seal(edit db, week_id)
}
