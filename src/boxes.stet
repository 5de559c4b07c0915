// What a member sees of a week: their own box, and the table.
import server/backend { Now, User }
import ../share/produce { Move, max_swaps, opposite }
import ../share/refusal { why_not_undo }
import ../share/shelves { Shelf, are_different }
import ../share/shortage { Shortage }
import ./access
import ./contents { Portion, are_contents_of, are_shortages_of, contents_for, shortages_for }
import ./market { Market }
import ./numbers { number_of }
import ./shortfall_rules { saved_harvest }
import ./state { State, Swap }
import ./week { Heading, Week, next_pickup }
import ./week_rules { is_open }

pub type Standing = can_undo | stuck(reason: Text) | undone | final
pub data PastSwap { key id: Text, moves: List<Move>, made_at: Moment, standing: Standing }

// After the cutoff, only `contents` and `shortages` change. The table's leftovers would tell a
// member about other boxes. A week that they've skipped has no shelves or contents.
pub data MyBox {
  week: Heading,
  number: Int,
  note: Text,
  shelves: List<Shelf>,
  spare_points: Int,
  has_swaps_left: Bool,
  swaps: List<PastSwap>,
  contents: List<Portion>,
  shortages: List<Shortage>,
}

export query my_weeks(user: User, db: State, now: Now) -> List<Heading> {
  access.own_weeks(db, user, now)
}

// With no id, this is the next week that's open, or else the next to be picked up.
export query mine(user: User, db: State, now: Now, week_id: Text?) -> MyBox? {
  // It's the user's own box, in a posted week, with what's really there. If they've skipped it,
  // they're told so, and are sent no box and no table.
  claim if succeeds and result is some(box) {
    db.weeks.row(box.week.id) is some(saved)
      and (week_id is none or week_id == box.week.id)
      and saved.is_posted
      and box.week.is_skipped == saved.market.skipped.has(user.id)
      and db.numbers.row(user.id) == box.number
      and (box.week.stage is :open) == is_open(saved, now)
      and box.spare_points == saved.market.spare_points(user.id)
      and box.has_swaps_left == (db.swaps.count_under((user.id, box.week.id)) < max_swaps)
      and are_shortages_of(box.shortages, saved_harvest(db, box.week.id, saved), user.id)
      and if box.week.is_skipped {
        box.shelves.is_empty() and box.contents.is_empty()
      } else {
        saved.market.members.has(user.id)
          and are_shelves_of(box.shelves, saved.market, user.id)
          and are_contents_of(box.contents, saved_harvest(db, box.week.id, saved), user.id)
      }
  }

  // Whoever has a box or a skip in a posted week gets it when they ask for that week.
  claim if week_id is some(asked) and db.weeks.row(asked) is some(saved) and saved.is_posted {
    (succeeds and result is not none)
      == (saved.market.members.has(user.id) or saved.market.skipped.has(user.id))
  }

  id = week_id else try usual_week(access.own_weeks(db, user, now), now)
  week = access.own_week(db, user.id, id)
  harvest = access.harvest_of(db, id, week)
  is_skipped = week.market.skipped.has(user.id)
  MyBox {
    week: week.heading(id, now, member: user.id),
    number: number_of(db, user.id),
    note: week.note,
    shelves: if is_skipped { [] } else { shelves_for(week.market, user.id) },
    spare_points: week.market.spare_points(user.id),
    has_swaps_left: access.has_swaps_left(db, user.id, id),
    swaps: access.own_swaps(db, user, id).map((swap_id, swap) => PastSwap {
      id: swap_id,
      moves: swap.moves,
      made_at: swap.made_at,
      standing: standing(swap, week, user.id, now),
    }),
    contents: if is_skipped { [] } else { contents_for(harvest, user.id) },
    shortages: shortages_for(harvest, user.id),
  }
}

fn standing(swap: Swap, week: Week, member: Str, now: Moment) -> Standing {
  if swap.is_undone { return :undone }
  if week.stage(now) is not :open { return :final }
  refusal = week.market.refusal(member, opposite(swap.moves)) else return :can_undo
  :stuck(why_not_undo(refusal))
}

fn usual_week(weeks: [Heading], now: Moment) -> Text? {
  if weeks.first_where(week => week.stage is :open) is some(open) { return open.id }
  next_pickup(weeks, now)
}

pub fn shelves_for(market: Market, member: Str) -> List<Shelf> {
  claim are_shelves_of(result, market, member)

  market.sorted_crops().map(crop => Shelf {
    name: crop.offer.name,
    unit: crop.offer.unit,
    points: crop.offer.points,
    standard: crop.offer.per_box,
    in_box: crop.in_box(member),
    on_table: crop.on_table,
  })
}

// Whether each vegetable has one shelf, with its terms and how much is in this box and on the
// table.
pub spec fn are_shelves_of(shelves: [Shelf], market: Market, member: Str) -> Bool {
  are_true = every shelf in shelves {
    market.crops.get(shelf.name) is some(crop)
      and shelf.unit == crop.offer.unit
      and shelf.points == crop.offer.points
      and shelf.standard == crop.offer.per_box
      and shelf.in_box == crop.offer.per_box + (crop.changes.get(member) else 0)
      and shelf.on_table == crop.on_table
  }

  are_true and are_different(shelves) and every name, _ in market.crops {
    any shelf in shelves { shelf.name == name }
  }
}
