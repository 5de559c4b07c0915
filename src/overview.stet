// What a farmer sees of their weeks.
import fields
import time
import server/backend { Now, Staff }
import ./access
import ./account
import ./numbers { number_of }
import ./planning { Plan, plan_of }
import ./shortfall_rules { saved_harvest }
import ./state { State }
import ./tally { ShortfallTally, Tally, are_tallies_of, shortfall_tallies, tallies }
import ./week { Heading, Stage, Week }

pub data ListedWeek {
  key id: Text,
  pickup: time.Date,
  stage: Stage,
  in_box: List<Text>,
  boxes: Int,
  changed_boxes: Int,
}

pub ListedWeek is fields.Fields

export query weeks(farmer: Staff, db: State, now: Now) -> List<ListedWeek> {
  access.all_weeks(db, farmer).map(((id, week)) => {
    ListedWeek {
      id,
      pickup: week.pickup,
      stage: week.stage(now),
      in_box: week.market.offers()
        .filter(offer => offer.per_box > 0)
        .map(offer => Text(offer.name)),
      boxes: box_count(db, week),
      changed_boxes: changed_box_count(week),
    }
  })
}

pub data Skipper { key number: Int, name: Text }

pub data Overview {
  heading: Heading,
  plan: Plan,
  boxes: Int,
  changed_boxes: Int,
  skipped: List<Skipper>,
  has_swaps: Bool,
  tallies: List<Tally>,
  shortfalls: List<ShortfallTally>,
  may_change_shortfalls: Bool,
}

export query one(farmer: Staff, db: State, now: Now, id: Text) -> Overview {
  // A posted week's harvest is for just its boxes, so nothing is picked for those who've skipped.
  claim if succeeds and db.weeks.row(id) is some(saved) and saved.is_posted {
    result.boxes == saved.market.members.size
      and are_tallies_of(result.tallies, saved_harvest(db, id, saved), saved.market.members.size)
  }

  week = access.any_week(db, farmer, id)
  boxes = box_count(db, week)
  harvest = access.harvest_of(db, id, week)
  Overview {
    heading: week.heading(id, now),
    plan: plan_of(week),
    boxes,
    changed_boxes: changed_box_count(week),
    skipped: skippers(db, week),
    has_swaps: week.market.has_swaps(),
    tallies: tallies(harvest, boxes),
    shortfalls: shortfall_tallies(harvest),
    may_change_shortfalls: access.may_share_out(week, now),
  }
}

// These are in order of number.
fn skippers(db: State, week: Week) -> List<Skipper> {
  listed = week.market.skipped.keys()
    .map(member => Skipper { number: number_of(db, member), name: account.name_of(db, member) })

  listed.sorted_by(skipper => skipper.number)
}

// A draft has no boxes yet, so it counts those that it would get.
fn box_count(db: State, week: Week) -> Int {
  if week.is_posted { week.market.members.size } else { db.shares.size() }
}

fn changed_box_count(week: Week) -> Int {
  week.market.members.count(member => not week.market.is_standard(member))
}
