// A farmer records what came up short after a week's cutoff, and can take that back.
import calls
import fields
import server/backend { Now, Staff, Tx }
import ../share/shortage { counted }
import ./access
import ./account
import ./announcements
import ./harvest { Report, ReportRefusal }
import ./numbers { number_of }
import ./queue { queue_for }
import ./shortfall { Shortfall }
import ./state { State }

pub data BoxChange { key number: Int, name: Text, lost: Int, received: Int }
pub BoxChange is fields.Fields

// Each box that recording this would change, by number.
export query preview(
  farmer: Staff,
  db: State,
  now: Now,
  week_id: Text,
  report: Report,
) -> List<BoxChange> {
  box_changes(db, shared_out(db, farmer, now, week_id, "", report))
}

// `shown` is the preview, as the farmer's screen had it. Returns the shortfall's id.
export mutation record(
  farmer: Staff,
  edit db: State,
  edit tx: Tx,
  week_id: Text,
  report: Report,
  shown: List<BoxChange>,
) -> Text {
  id = tx.new_id()
  shortfall = shared_out(db, farmer, tx.now, week_id, id, report)
  if without_names(box_changes(db, shortfall)) != without_names(shown) {
    fail calls.invalid("Nothing was saved, since this would now change the boxes differently.")
  }

  announcements.announce_change(edit tx, week_id, shortfall)
  var recorded = db.shortfalls.get(week_id) else []
  recorded.push(shortfall)
  db.shortfalls.put(week_id, recorded)
  id
}

export mutation take_back(farmer: Staff, edit db: State, edit tx: Tx, week_id: Text, id: Text) {
  _ = access.week_to_share_out(db, farmer, week_id, tx.now)
  var recorded = db.shortfalls.get(week_id) else []
  if not recorded.any(shortfall => shortfall.id == id) {
    fail calls.not_found("That shortfall has already been taken back.")
  }

  latest = recorded.pop() else panic("the shortfall is in the list")
  if latest.id != id {
    fail calls.invalid("Only the week's latest shortfall can be taken back.")
  }

  if latest.losses.keys().first_where(member => db.packed.has((week_id, member))) is some(member) {
    fail calls.invalid(
      "It changed box #{number_of(db, member)}, which is ticked. Untick that first."
    )
  }

  announcements.announce_change(edit tx, week_id, latest)
  db.shortfalls.put(week_id, recorded)
}

fn shared_out(
  db: State,
  farmer: Staff,
  now: Moment,
  week_id: Str,
  id: Str,
  report: Report,
) -> Shortfall {
  week = access.week_to_share_out(db, farmer, week_id, now)
  harvest = access.harvest_of(db, week_id, week)
  queue = queue_for(db, week_id, week.pickup, harvest, report.vegetable)
  harvest.share_out(id, report, queue) catch refusal { fail calls.invalid(explain(refusal)) }
}

fn explain(refusal: ReportRefusal) -> Text {
  match refusal {
    :not_this_week(name) => "{name} isn't one of this week's vegetables."
    :too_few(name, held) => "The leftovers and unticked boxes hold only {counted(held, name)}."
    :substitute_is_short(name) => "{name} is short this week, so it can't be a substitute."
    :substitute_differs(listed) =>
      "This week already has {listed.name}, so choose it from the list."
  }
}

fn box_changes(db: State, shortfall: Shortfall) -> List<BoxChange> {
  changes = shortfall.losses.map((member, loss) => BoxChange {
    number: number_of(db, member),
    name: account.name_of(db, member),
    lost: loss.lost,
    received: loss.received,
  })

  changes.sorted_by(change => change.number)
}

// A member who changes their name meanwhile doesn't stop the save.
fn without_names(changes: [BoxChange]) -> List<(Int, Int, Int)> {
  changes.map(change => (change.number, change.lost, change.received))
}
