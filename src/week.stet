// A week's box: when it's picked up, when swaps close, and its market.
import time
import ./market { Market }

pub type Note = Text where it.char_count() <= 600, "Keep the note to 600 characters."

pub data Week {
  pickup: time.Date,
  cutoff: Moment,
  note: Note,
  is_posted: Bool,
  market: Market,
  is_sealed: Bool = false,  // It has had a tick or a shortfall, so it's closed for good.
} where is_posted or (market.skipped.size == 0 and not is_sealed)

pub type Stage = draft | open | closed

pub fn Week.stage(self, now: Moment) -> Stage {
  if not @is_posted { return :draft }
  if now < @cutoff and not @is_sealed { :open } else { :closed }
}

// What each screen says about the week that it shows. Only a member's own has `is_skipped`.
pub data Heading { key id: Text, pickup: time.Date, cutoff: Moment, stage: Stage, is_skipped: Bool }

pub fn Week.heading(self, id: Str, now: Moment, member: Str? = none) -> Heading {
  is_skipped = member is some(who) and @market.skipped.has(who)
  Heading { id, pickup: @pickup, cutoff: @cutoff, stage: @stage(now), is_skipped }
}

// The server doesn't know the farm's time zone, so this is when the day is over everywhere.
pub fn end_of_day(day: time.Date) -> Moment { day.start_of_day() + 36h }

// The id of the next week to be picked up, or else of the last. `weeks` is in order of pickup.
pub fn next_pickup(weeks: [Heading], now: Moment) -> Text? {
  if weeks.first_where(week => now < end_of_day(week.pickup)) is some(next) { return next.id }
  weeks.last()?.id
}
