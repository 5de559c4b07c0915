// What packers see: how many standard boxes to fill, and what differs in each of the others.
import calls
import unicode
import server/backend { Now, Tx, User }
import ./access
import ./account
import ./crop { Crop }
import ./state { State }
import ./tally { Tally, tallies }
import ./week { Heading, next_pickup }

// `change` is how many more this box has than the standard one, or how many fewer.
pub data Difference { key name: Text, unit: Text, change: Int, in_box: Int }

pub data PackingBox {
  key member: Text,
  name: Text,
  differences: List<Difference>,
  packed_by: Text?,
}

pub data PackingList { week: Heading, boxes: List<PackingBox>, tallies: List<Tally> }

export query weeks(user: User, db: State, now: Now) -> List<Heading> {
  access.weeks_to_pack(db, user, now)
}

// With no id, this is for the next pickup, or else the latest, if any week has been posted.
export query list(user: User, db: State, now: Now, week_id: Text?) -> PackingList? {
  id = week_id else try next_pickup(access.weeks_to_pack(db, user, now), now)
  week = access.week_to_pack(db, user.role, id)
  crops = week.market.sorted_crops()
  var boxes = List<PackingBox>()
  for member in week.market.members {
    boxes.push(PackingBox {
      member,
      name: account.name_of(db, member),
      differences: differences(crops, member),
      packed_by: db.packed.get((id, member)).map(packer => account.name_of(db, packer)),
    })
  }

  boxes.sort_by(box => unicode.name_key(box.name))
  PackingList {
    week: week.heading(id, now),
    boxes,
    tallies: tallies(week.market, week.market.members.size),
  }
}

fn differences(crops: [Crop], member: Str) -> List<Difference> {
  crops.filter(crop => crop.change_for(member) != 0).map(crop => Difference {
    name: crop.offer.name,
    unit: crop.offer.unit,
    change: crop.change_for(member),
    in_box: crop.in_box(member),
  })
}

export mutation set_packed(
  edit db: State,
  edit tx: Tx,
  member: Text,
  week_id: Text,
  is_packed: Bool,
) {
  week = access.week_to_pack(db, tx.role, week_id)
  if week.stage(tx.now) is not :closed {
    fail calls.invalid("Swaps are still open, so that box may change yet.")
  }

  if not week.market.members.has(member) { fail calls.not_found("They have no box that week.") }

  key = (week_id, member)
  if not is_packed { return db.packed.remove(key) }
  if db.packed.get(key) is some(packer) and packer != tx.user_id {
    fail calls.invalid("{account.name_of(db, packer)} has already packed that box.")
  }

  db.packed.put(key, tx.user_id)
}
