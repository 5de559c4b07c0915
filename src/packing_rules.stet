// All that protects a ticked box. A tick seals its week, so that no swap, skip or plan can change
// the box, whatever the clock says. Only a shortfall could, and that has to spare it.
import server/saved_state { Tx }
import ./roles { Role }
import ./shortfall { Shortfall }
import ./state { State }
import ./week_rules { is_closed }

pub fn enforce(before: State, after: State, edit tx: Tx) {
  enforce_ticks(before, after, edit tx)
  enforce_seals(before, after, edit tx)

  spares_ticked = after.shortfalls.all_changes(before.shortfalls, (id, was, listed) => {
    spares_ticked_boxes(was else [], listed else [], before, id)
      and spares_ticked_boxes(was else [], listed else [], after, id)
  })

  kept_packed = tx.keeps_rule("a box's contents never change while it's ticked", spares_ticked)
  proved require kept_packed

  // This would have to read every row, so it's proved and never run.
  if not tx.skips_proof {
    proved require if are_ticked_weeks_sealed(before) {
      are_ticked_weeks_sealed(after) and keeps_ticked_weeks(before, after)
    }
  }
}

fn enforce_ticks(before: State, after: State, edit tx: Tx) {
  may_tick = after.packed.all_changes(before.packed, (key, _, _) => {
    tx.role >= Role.packer.rank()
      and before.weeks.get(key.0) is some(week)
      and is_closed(week, tx.now)
  })

  kept_ticks = tx.keeps_rule("only packers tick off boxes, and only after the cutoff", may_tick)
  proved require kept_ticks

  own_tick = after.packed.all_changes(before.packed, (key, _, packer) => {
    packer is none
      or (packer == tx.user_id
        and after.weeks.get(key.0) is some(week)
        and week.market.members.has(key.1))
  })

  kept_packer = tx.keeps_rule("a tick is for a real box, and names whoever made it", own_tick)
  proved require kept_packer
}

fn enforce_seals(before: State, after: State, edit tx: Tx) {
  none_sealed = after.weeks.all_old_rows(before.weeks, was => not was.is_sealed)
  kept_sealed = tx.keeps_rule("a sealed week never changes", none_sealed)
  proved require kept_sealed

  ticks_seal = after.packed.all_changes(before.packed, (key, _, packer) => {
    packer is none or is_sealed(after, key.0)
  })

  shortfalls_seal = after.shortfalls.all_changes(before.shortfalls, (id, was, _) => {
    was is not none or is_sealed(after, id)
  })

  kept_seals = tx.keeps_rule("a tick or a shortfall seals its week", ticks_seal and shortfalls_seal)
  proved require kept_seals

  for_cause = after.weeks.all_changes(before.weeks, (id, _, week) => {
    week?.is_sealed != true or has_tick_or_shortfall(after, id)
  })

  kept_cause = tx.keeps_rule("nothing else seals a week", for_cause)
  proved require kept_cause
}

fn is_sealed(db: State, id: Str) -> Bool { db.weeks.read(id, week => week.is_sealed) == true }

// A week's row of shortfalls stays when the last of them is taken back.
fn has_tick_or_shortfall(db: State, id: Str) -> Bool {
  db.shortfalls.has(id) or db.packed.count_under(id) > 0
}

// Whether the shortfall that was recorded or taken back reaches no ticked box.
fn spares_ticked_boxes(before: [Shortfall], after: [Shortfall], db: State, id: Str) -> Bool {
  longer = if after.size > before.size { after } else { before }
  latest = longer.last() else return true
  every member, _ in latest.losses { not db.packed.has((id, member)) }
}

// Whether each week that has a tick is sealed.
spec fn are_ticked_weeks_sealed(db: State) -> Bool {
  every key: (Text, Text) {
    db.packed.row(key) is none or db.weeks.row(key.0)?.is_sealed == true
  }
}

// Whether each week that had a ticked box has the same terms, boxes and table as it had.
spec fn keeps_ticked_weeks(before: State, after: State) -> Bool {
  every key: (Text, Text) {
    before.packed.row(key) is none or identical(after.weeks.row(key.0), before.weeks.row(key.0))
  }
}
