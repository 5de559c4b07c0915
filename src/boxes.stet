// What a member sees of a week: their own box, and the table.
import server/backend { Now, User }
import ../share/shelves { Shelf }
import ./access
import ./market { Market }
import ./state { State }
import ./week { Heading }

pub data MyBox { week: Heading, note: Text, shelves: List<Shelf>, spare_points: Int }

export query my_weeks(user: User, db: State, now: Now) -> List<Heading> {
  access.weeks_with_box(db, user, now)
}

// With no id, this is the next week that's open, or else the latest, if the member has any.
export query mine(user: User, db: State, now: Now, week_id: Text?) -> MyBox? {
  id = week_id else try usual_week(access.weeks_with_box(db, user, now))
  week = access.week_with_box(db, user.id, id)
  MyBox {
    week: week.heading(id, now),
    note: week.note,
    shelves: shelves_for(week.market, user.id),
    spare_points: week.market.spare_points(user.id),
  }
}

fn usual_week(weeks: [Heading]) -> Text? {
  if weeks.first_where(week => week.stage is :open) is some(open) { return open.id }
  weeks.last()?.id
}

pub fn shelves_for(market: Market, member: Str) -> List<Shelf> {
  market.sorted_crops().map(crop => Shelf {
    name: crop.offer.name,
    unit: crop.offer.unit,
    points: crop.offer.points,
    standard: crop.offer.per_box,
    in_box: crop.in_box(member),
    on_table: crop.on_table,
  })
}
