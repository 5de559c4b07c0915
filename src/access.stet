// Who may see and do what. Queries and mutations get their rows from these functions, and don't
// test the user themselves.
import calls
import server/backend { Staff, User }
import server/private_rows { Private }
import ../share/produce { max_swaps }
import ./harvest { Harvest }
import ./roles { Role }
import ./shortfall_rules { is_in_hours }
import ./state { State, Swap }
import ./week { Heading, Week, end_of_day }

pub fn may_pack(user: User) -> Bool { user.role >= Role.packer.rank() }
pub fn may_farm(user: User) -> Bool { user.role >= Role.farmer.rank() }

// Whoever may have a week may have this too, and takes the same part of it.
pub fn harvest_of(db: State, id: Str, take week: Week) -> Harvest {
  Harvest { market: week.market, shortfalls: db.shortfalls.get(id) else [] }
}

// ## Members
// A Week has everyone's boxes, so a member's query takes only their own part of it.

pub fn own_weeks(db: State, user: User, now: Moment) -> List<Heading> {
  headings(db, now, member: user.id, week => is_own(week, user.id))
}

// These are in order of pickup.
fn headings(
  db: State,
  now: Moment,
  member: Str? = none,
  is_wanted: fn(Week) -> Bool,
) -> List<Heading> {
  var found = List<Heading>()
  for row in db.weeks.all_by(it => it.pickup) {
    if row.read(week => is_wanted(week)) {
      found.push(row.read(week => week.heading(row.key(), now, member: member)))
    }
  }

  found
}

fn is_own(week: Week, member: Str) -> Bool {
  week.is_posted and (week.market.members.has(member) or week.market.skipped.has(member))
}

// The member has a box in this week, or has skipped it.
pub fn own_week(db: State, member: Str, id: Str) -> Week {
  if db.weeks.get(id) is some(week) and is_own(week, member) { return week }
  fail calls.not_found("You don't have a box that week.")
}

pub fn week_to_swap_in(db: State, member: Str, id: Str, now: Moment) -> Week {
  week = own_week(db, member, id)
  if week.market.skipped.has(member) { fail calls.not_found("You've skipped that week.") }
  if week.stage(now) is not :open {
    fail calls.invalid("Swaps have closed, so your box is final.")
  }

  week
}

// This is for getting a box after all, too.
pub fn week_to_skip(db: State, member: Str, id: Str, now: Moment) -> Week {
  week = own_week(db, member, id)
  if week.stage(now) is not :open {
    fail calls.invalid("Swaps have closed, so this week can't be changed.")
  }

  if not db.shares.has(member) { fail calls.invalid("You don't have a share any more.") }
  week
}

pub fn has_swaps_left(db: State, member: Str, week_id: Str) -> Bool {
  db.swaps.count_under((member, week_id)) < max_swaps
}

// Returns none if the row is someone else's.
pub fn own<T>(user: User, stored: Private<T>) -> read T? {
  from stored

  claim (result is not none) == (stored.owner == user.id)

  stored.read(private_rows.read_as(user.id))
}

pub fn own_swap(db: State, user: User, key: (Text, Text, Text)) -> Swap {
  if db.swaps.get(key) is some(stored) and own(user, stored) is some(swap) { return swap }
  fail calls.not_found("That isn't one of your swaps.")
}

// The user's swaps in one week, by id, latest first.
pub fn own_swaps(db: State, user: User, week_id: Str) -> Map<Text, Swap> {
  var found = Map<Text, Swap>()
  for row in db.swaps.all().under((user.id, week_id)).reversed() {
    stored = row.value()
    if own(user, stored) is some(swap) { found[row.key().2] = swap }
  }

  found
}

// ## Packers

fn check_packer(rank: Int) {
  if rank < Role.packer.rank() {
    fail calls.forbidden("Packing is only for packers and farmers.")
  }
}

pub fn weeks_to_pack(db: State, user: User, now: Moment) -> List<Heading> {
  check_packer(user.role)
  headings(db, now, week => week.is_posted)
}

pub fn week_to_pack(db: State, rank: Int, id: Str) -> Week {
  check_packer(rank)
  if db.weeks.get(id) is some(week) and week.is_posted { return week }
  fail calls.not_found("That week isn't posted.")
}

// ## Farmers

pub fn all_weeks(db: State, _farmer: Staff) -> List<(Text, Week)> { db.weeks.all().to_list() }

// These are in order of pickup.
pub fn open_weeks(db: State, _farmer: Staff, now: Moment) -> List<Week> {
  headings(db, now, week => week.stage(now) is :open).filter_map(open => db.weeks.get(open.id))
}

pub fn latest_week(db: State, _farmer: Staff) -> Week? {
  db.weeks.all_by(it => it.pickup).reversed().limit(1).values().first()
}

pub fn any_week(db: State, _farmer: Staff, id: Str) -> Week {
  db.weeks.get(id) else fail calls.not_found("That week has been deleted.")
}

pub fn week_to_change(db: State, farmer: Staff, id: Str, now: Moment) -> Week {
  week = any_week(db, farmer, id)
  if week.stage(now) is :closed {
    fail calls.invalid("Swaps have closed, so this week can't be changed.")
  }

  week
}

// This is for taking a shortfall back, too.
pub fn week_to_share_out(db: State, farmer: Staff, id: Str, now: Moment) -> Week {
  claim if succeeds {
    identical(db.weeks.row(id), some(result)) and is_in_hours(result, now)
  }

  week = any_week(db, farmer, id)
  if why_not_share_out(week, now) is some(reason) { fail calls.invalid(reason) }
  week
}

pub fn may_share_out(week: Week, now: Moment) -> Bool { why_not_share_out(week, now) is none }

fn why_not_share_out(week: Week, now: Moment) -> Literal? {
  if week.stage(now) is not :closed {
    return "Shortfalls are only for a posted week whose swaps have closed."
  }

  if now >= end_of_day(week.pickup) {
    return "That week's pickup is over, so its boxes can't be changed."
  }

  none
}
