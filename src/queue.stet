// The order in which boxes go short, among those that have lost equally few points this week.
import time
import ./amounts { points_lost_by, real_box }
import ./harvest { Harvest }
import ./numbers { number_of }
import ./shortfall { Shortfall }
import ./shortfall_rules { saved_harvest }
import ./state { State }
import ./week { Week }

// Returns the members whose boxes aren't ticked.
pub fn queue_for(
  db: State,
  week_id: Str,
  pickup: time.Date,
  harvest: Harvest,
  vegetable: Str,
) -> List<Text> {
  claim harvest.is_queue(result)
  claim every member in harvest.market.members {
    result.has(member) == (db.packed.row((week_id, member)) is none)
  }

  claim every j, second in result {
    every i in 0..j { is_ahead(result[i], second, db, pickup, harvest, vegetable) }
  }

  earlier = short_weeks_before(db, pickup)
  unticked = harvest.market.members.keys().filter(member => not db.packed.has((week_id, member)))
  var places = Map<Text, Place>()
  for done, member in unticked {
    invariant every i in 0..done { places.has(unticked[i]) }
    invariant every who, place in places {
      place.member == who and place.is_true(db, pickup, harvest, vegetable)
    }

    places[member] = place_of(member, db, earlier, pickup, harvest, vegetable)
  }

  queue = unticked.sorted_by(member => places[member].rank())
  prove every j, second in queue {
    every i in 0..j { is_ahead(queue[i], second, db, pickup, harvest, vegetable) }
  } by {
    lower_rank_is_ahead(places[queue[i]], places[second], db, pickup, harvest, vegetable)
  }

  queue
}

// `last_loss` only means anything if they have lost.
data Place { member: Text, had_more: Bool, has_lost: Bool, last_loss: time.Date, number: Int }

fn Place.rank(self) -> (Bool, Bool, time.Date, Int) { (@had_more, @has_lost, @last_loss, @number) }

fn place_of(
  member: Str,
  db: State,
  earlier: [ShortWeek],
  pickup: time.Date,
  harvest: Harvest,
  vegetable: Str,
) -> Place {
  proved require are_short_weeks_before(earlier, db, pickup)
  claim result.member == member and result.is_true(db, pickup, harvest, vegetable)

  days = earlier.filter_map(week => {
    if week.shortfalls.any(it => it.losses.has(member)) { some(week.pickup) } else { none }
  })

  last_loss = days.max()
  Place {
    member,
    had_more: (harvest.market.crops.get(vegetable)?.change_for(member) else 0) > 0,
    has_lost: last_loss is not none,
    last_loss: last_loss else pickup,
    number: number_of(db, member),
  }
}

spec fn Place.is_true(
  self,
  db: State,
  pickup: time.Date,
  harvest: Harvest,
  vegetable: Str,
) -> Bool {
  is_a_loss = if @has_lost {
    @last_loss < pickup and any id: Text { day_of_loss(db, id, @member) == @last_loss }
  } else {
    @last_loss == pickup
  }

  is_the_last = every id: Text {
    if day_of_loss(db, id, @member) is some(day) and day < pickup {
      @has_lost and day <= @last_loss
    }
  }

  is_a_loss
    and is_the_last
    and db.numbers.row(@member) == @number
    and @had_more == ((harvest.market.crops.get(vegetable)?.changes.get(@member) else 0) > 0)
}

data ShortWeek { id: Text, pickup: time.Date, shortfalls: List<Shortfall> }

fn short_weeks_before(db: State, pickup: time.Date) -> List<ShortWeek> {
  claim are_short_weeks_before(result, db, pickup)

  weeks = db.shortfalls.all().to_list().map(((id, shortfalls)) => ShortWeek {
    id,
    pickup: db.weeks.read(id, week => week.pickup) else panic("a closed week is never deleted"),
    shortfalls,
  })

  weeks.filter(week => week.pickup < pickup)
}

spec fn are_short_weeks_before(listed: [ShortWeek], db: State, pickup: time.Date) -> Bool {
  are_right = every week in listed {
    db.weeks.row(week.id)?.pickup == week.pickup
      and week.pickup < pickup
      and identical(db.shortfalls.row(week.id), some(week.shortfalls))
  }

  are_right and every id: Text {
    if db.shortfalls.row(id) is not none
        and db.weeks.row(id) is some(saved)
        and saved.pickup < pickup {
      any week in listed { week.id == id }
    }
  }
}

// Whether no box lost an item while an unticked one that still has some
// should have gone first.
pub spec fn is_shared_fairly(shortfall: Shortfall, db: State, week_id: Str, week: Week) -> Bool {
  harvest = saved_harvest(db, week_id, week)
  (name, points) = (shortfall.vegetable.name, shortfall.vegetable.points)
  every loser, loss in shortfall.losses {
    every other in week.market.members {
      is_unticked = db.packed.row((week_id, other)) is none
      if is_unticked and shortfall.lost_by(other) < real_box(harvest, name, other) {
        last = points_lost_by(harvest, loser) + (loss.lost - 1) * points
        next = points_lost_by(harvest, other) + shortfall.lost_by(other) * points
        last < next or (last == next and is_ahead(loser, other, db, week.pickup, harvest, name))
      }
    }
  }
}

// This goes by having had more than the standard amount, then the last loss, and then the number.
spec fn is_ahead(
  first: Str,
  second: Str,
  db: State,
  pickup: time.Date,
  harvest: Harvest,
  vegetable: Str,
) -> Bool {
  first_had_more = (harvest.market.crops.get(vegetable)?.changes.get(first) else 0) > 0
  second_had_more = (harvest.market.crops.get(vegetable)?.changes.get(second) else 0) > 0
  if first_had_more != second_had_more { return second_had_more }
  lost_no_later(first, second, db, pickup)
    and (not lost_no_later(second, first, db, pickup)
      or (db.numbers.row(first) else 0) <= (db.numbers.row(second) else 0))
}

// Whether, for each earlier week in which `one` lost anything, `other` did then or has since.
spec fn lost_no_later(one: Str, other: Str, db: State, pickup: time.Date) -> Bool {
  every id: Text {
    if day_of_loss(db, id, one) is some(day) and day < pickup {
      any other_id: Text {
        day_of_loss(db, other_id, other) is some(later) and day <= later < pickup
      }
    }
  }
}

// The week's pickup day, if the member lost anything in it.
spec fn day_of_loss(db: State, id: Str, member: Str) -> time.Date? {
  has_lost = any shortfall in (db.shortfalls.row(id) else []) { shortfall.losses.has(member) }
  if has_lost { db.weeks.row(id)?.pickup } else { none }
}

proof fn lower_rank_is_ahead(
  first: Place,
  second: Place,
  db: State,
  pickup: time.Date,
  harvest: Harvest,
  vegetable: Str,
) {
  require first.is_true(db, pickup, harvest, vegetable)
    and second.is_true(db, pickup, harvest, vegetable)
  require first.rank() <= second.rank()
  claim is_ahead(first.member, second.member, db, pickup, harvest, vegetable)
}
