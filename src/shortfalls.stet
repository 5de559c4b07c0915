// A farmer records what came up short after a week's cutoff, and can take that back.
import calls
import fields
import server/backend { Now, Staff, Tx }
import ../share/shortage { counted }
import ./access
import ./account
import ./amounts { can_bear, is_sound }
import ./announcements
import ./harvest { Report, ReportRefusal }
import ./numbers { number_of }
import ./queue { is_shared_fairly, queue_for }
import ./seals
import ./shortfall { Shortfall }
import ./shortfall_rules { is_in_hours, saved_harvest }
import ./state { State }
import ./week { Week }

pub data BoxChange { key number: Int, name: Text, lost: Int, received: Int }
pub BoxChange is fields.Fields

// The ids of the week's shortfalls so far, and each box that one more would change, by number.
pub data Preview { recorded: List<Text>, changes: List<BoxChange> }

// A shortfall only gets an id as it's saved. A preview's is never saved or sent.
const no_id_yet = ""

export query preview(farmer: Staff, db: State, now: Now, week_id: Text, report: Report) -> Preview {
  claim if succeeds {
    are_ids_of(result.recorded, db.shortfalls.row(week_id) else [])
  }

  week = access.week_to_share_out(db, farmer, week_id, now)
  shortfall = shared_out(db, week_id, week, no_id_yet, report)
  Preview { recorded: recorded_ids(db, week_id), changes: box_changes(db, shortfall) }
}

fn recorded_ids(db: State, week_id: Str) -> List<Text> {
  (db.shortfalls.get(week_id) else []).map(shortfall => shortfall.id)
}

spec fn are_ids_of(ids: [Text], shortfalls: [Shortfall]) -> Bool {
  ids.size == shortfalls.size and every i, shortfall in shortfalls { ids[i] == shortfall.id }
}

// `shown` is the preview, as the farmer's screen had it. Returns the shortfall's id.
export mutation record(
  farmer: Staff,
  edit db: State,
  edit tx: Tx,
  week_id: Text,
  report: Report,
  shown: Preview,
) -> Text {
  // It adds the shortfall that was reported, after the others, seals the week, and changes nothing
  // else.
  spec earlier = (old db).shortfalls.row(week_id) else []
  claim if succeeds {
    db.shortfalls.row(week_id) is some(saved)
      and saved.last() is some(added)
      and identical(saved[..saved.size - 1], earlier[..])
      and added.id == result
      and report.is_recorded_as(added)
      and are_changes_of(shown.changes, added, old db)
      and (old db).weeks.row(week_id) is some(week)
      and is_shared_fairly(added, old db, week_id, week)
  }

  // It takes only what the others left.
  claim if succeeds and (old db).weeks.row(week_id) is some(week) {
    if is_sound(saved_harvest(old db, week_id, week)) { is_sound(saved_harvest(db, week_id, week)) }
  }

  // It only goes on top of the shortfalls that the week had at the preview.
  claim if succeeds { are_ids_of(shown.recorded, earlier) }

  claim db.shortfalls.differs_only_at((old db).shortfalls, week_id)
  claim if succeeds { seals.is_after_sealing(db, old db, week_id) }
  claim identical(db, State { ..old db, shortfalls: db.shortfalls, weeks: db.weeks })

  week = access.week_to_share_out(db, farmer, week_id, tx.now)

  // This comes before the sharing out, so that a farmer hears of another's shortfall even if that
  // left too few for their own.
  if recorded_ids(db, week_id) != shown.recorded {
    fail calls.invalid("Nothing was saved, since this week's shortfalls have changed.")
  }

  id = tx.new_id()
  shortfall = shared_out(db, week_id, week, id, report)
  if without_names(box_changes(db, shortfall)) != without_names(shown.changes) {
    fail calls.invalid("Nothing was saved, since this would now change the boxes differently.")
  }

  announcements.announce_change(edit tx, week_id, shortfall)
  var recorded = db.shortfalls.get(week_id) else []
  recorded.push(shortfall)
  db.shortfalls.put(week_id, recorded)
  seals.seal(edit db, week_id)
  id
}

export mutation take_back(farmer: Staff, edit db: State, edit tx: Tx, week_id: Text, id: Text) {
  spec earlier = (old db).shortfalls.row(week_id) else []
  claim succeeds
    == (is_in_hours((old db).weeks.row(week_id), tx.now)
      and earlier.last() is some(last)
      and last.id == id
      and every member, _ in last.losses { (old db).packed.row((week_id, member)) is none })

  // All that's saved is then as if it had never been recorded, except that the week stays sealed.
  claim if succeeds {
    db.shortfalls.row(week_id) is some(saved) and identical(saved[..], earlier[..earlier.size - 1])
  }

  claim db.shortfalls.differs_only_at((old db).shortfalls, week_id)
  claim identical(db, State { ..old db, shortfalls: db.shortfalls })

  _ = access.week_to_share_out(db, farmer, week_id, tx.now)  // to refuse it outside its hours
  var recorded = db.shortfalls.get(week_id) else []
  if not recorded.any(shortfall => shortfall.id == id) {
    fail calls.not_found("That shortfall has already been taken back.")
  }

  latest = recorded.pop() else panic("the shortfall is in the list")
  if latest.id != id {
    fail calls.invalid("Only the week's latest shortfall can be taken back.")
  }

  if latest.losses.keys().first_where(member => db.packed.has((week_id, member))) is some(member) {
    fail calls.invalid(
      "It changed box #{number_of(db, member)}, which is ticked. Untick that first."
    )
  }

  announcements.announce_change(edit tx, week_id, latest)
  db.shortfalls.put(week_id, recorded)
}

fn shared_out(db: State, week_id: Str, take week: Week, id: Str, report: Report) -> Shortfall {
  proved require identical(db.weeks.row(week_id), some(week))
  claim if succeeds {
    db.weeks.row(week_id) is some(saved)
      and can_bear(saved_harvest(db, week_id, saved), result)
      and is_shared_fairly(result, db, week_id, saved)
  }

  claim if succeeds { result.id == id and report.is_recorded_as(result) }
  claim if succeeds {
    every member, _ in result.losses { db.packed.row((week_id, member)) is none }
  }

  harvest = access.harvest_of(db, week_id, week)
  queue = queue_for(db, week_id, week.pickup, harvest, report.vegetable)
  harvest.share_out(id, report, queue) catch refusal { fail calls.invalid(explain(refusal)) }
}

fn explain(refusal: ReportRefusal) -> Text {
  match refusal {
    :not_this_week(name) => "{name} isn't one of this week's vegetables."
    :too_few(name, held) => "The leftovers and unticked boxes hold only {counted(held, name)}."
    :substitute_is_short(name) => "{name} is short this week, so it can't be a substitute."
    :substitute_differs(listed) =>
      "This week already has {listed.name}, so choose it from the list."
  }
}

fn box_changes(db: State, shortfall: Shortfall) -> List<BoxChange> {
  claim are_changes_of(result, shortfall, db)

  changes = shortfall.losses.map((member, loss) => BoxChange {
    number: number_of(db, member),
    name: account.name_of(db, member),
    lost: loss.lost,
    received: loss.received,
  })

  changes.sorted_by(change => change.number)
}

// Whether there's a line for each box that the shortfall changes, and for no other.
spec fn are_changes_of(changes: [BoxChange], shortfall: Shortfall, db: State) -> Bool {
  changes.size == shortfall.losses.size and every member, loss in shortfall.losses {
    any change in changes {
      db.numbers.row(member) == change.number
        and change.lost == loss.lost
        and change.received == loss.received
    }
  }
}

// A member who changes their name meanwhile doesn't stop the save.
fn without_names(changes: [BoxChange]) -> List<(Int, Int, Int)> {
  changes.map(change => (change.number, change.lost, change.received))
}
