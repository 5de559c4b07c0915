// What the server saves, and the rules that it follows. Rows are held in memory, and each change is
// synced to a log on disk before the reply is sent.
import time
import server/members
import server/private_rows { Private }
import server/saved_state
import server/store
import ../share/produce { Move, max_swaps }
import ./swap_rules
import ./roles { Role }
import ./packing_rules { are_ticked_weeks_sealed, is_sealed, keeps_ticked_weeks }
import ./share_rules {
  are_numbers_distinct, ends_standard_boxes, has_box_for_each_share, has_share_for_each_skip,
  is_everyone_numbered,
}
import ./shortfall { Shortfall }
import ./shortfall_rules
import ./skip_rules { adds_only_own_skip, ends_only_own_skip, has_just_skipped, is_skipped }
import ./week { Week }
import ./week_rules

// A form shows the message that follows each `where`.
pub type UserName = Text
  where not it.is_blank() and it.char_count() <= 100, "Enter a name of up to 100 characters."

pub data WeekIndexes { pickup: store.Index<time.Date> }

pub WeekIndexes is store.Indexes<Text, Week> {
  fn add_keys(edit self, _id: Text, week: Week) { @pickup.add_unique(week.pickup) }
}

pub data Swap { moves: List<Move>, made_at: Moment, is_undone: Bool = false }

pub type State {
  // By user id. Show these to others, and not email addresses.
  pub names: store.Table<Text, UserName> = store.Table(),

  // The people who get a box each week, by user id, and when each began.
  pub shares: store.Table<Text, Moment> = store.Table(),
  pub weeks: store.Table<Text, Week, store.InMemory, WeekIndexes> = store.Table(),

  // By member, week and swap id.
  pub swaps: store.Table<(Text, Text, Text), Private<Swap>> = store.Table(),

  // Who packed each box, by week and member.
  pub packed: store.Table<(Text, Text), Text> = store.Table(),

  // Those who don't want mail about their box, by user id, and when each said so.
  pub unsubscribed: store.Table<Text, Moment> = store.Table(),

  // Member numbers, by user id. One outlasts its share and its account, so it's never used again.
  pub numbers: store.Table<Text, Int> = store.Table(),

  // By week, in the order that they were recorded. The week's own row stays as at its cutoff.
  pub shortfalls: store.Table<Text, List<Shortfall>> = store.Table(),
}

pub State is store.Tables

pub const database = saved_state.Database<State>.new()

// Users sign in with an email address that they've shown is theirs. Their session is in a cookie.
pub const store_options: saved_state.Options = saved_state.Options {
  members: members.Options {
    token_transport: :cookie,
    names: :confirmed_emails,
    top_role: Role.farmer.rank(),  // so that a farmer who leaves can be removed by another
  },
}

pub State is saved_state.Stored {
  keeps_members = true
  keeps_jobs = true
  staff_role = Role.farmer.rank()  // The lowest rank for an export that takes `Staff`.

  // This runs after every change. If a rule is broken, nothing is saved.
  fn rules(before: State, after: State, edit tx: saved_state.Tx) {
    State { names, shares, weeks, swaps, packed, unsubscribed, numbers, shortfalls } = after
    is_farmer = tx.role >= Role.farmer.rank()

    only_own_name = names.all_changes(before.names, (id, _, _) => id == tx.user_id)
    kept_names = tx.keeps_rule("only a farmer sets someone else's name", only_own_name or is_farmer)
    proved require kept_names

    by_farmer = shares.all_changes(before.shares, (_, _, _) => is_farmer)
    kept_shares = tx.keeps_rule("only a farmer starts or ends a share", by_farmer)
    proved require kept_shares

    only_added = numbers.all_old_rows(before.numbers, _ => false)
    kept_numbers = tx.keeps_rule("a member number is never changed or removed", only_added)
    proved require kept_numbers

    same_terms =
      weeks.all_changes(before.weeks, (_, was, week) => week_rules.has_same_terms(was, week))
    kept_terms = tx.keeps_rule("only a farmer sets a week's terms", is_farmer or same_terms)
    proved require kept_terms

    are_near = weeks.all_changes(
      before.weeks,
      (_, was, week) => week_rules.has_near_pickup(was, week, tx.now),
    )
    kept_near = tx.keeps_rule("a pickup is planned within 31 days of its cutoff", are_near)
    proved require kept_near

    are_fixed =
      weeks.all_changes(before.weeks, (_, was, week) => week_rules.keeps_swapped_terms(was, week))
    kept_fixed = tx.keeps_rule("a vegetable that has been swapped keeps its terms", are_fixed)
    proved require kept_fixed

    stays_posted = weeks.all_changes(
      before.weeks,
      (_, was, week) => was?.is_posted != true or week?.is_posted != false,
    )
    kept_posted = tx.keeps_rule("a posted week never becomes a draft again", stays_posted)
    proved require kept_posted

    only_own_box = weeks.all_changes(
      before.weeks,
      (_, was, week) => swap_rules.keeps_others_boxes(was, week, tx.user_id),
    )
    kept_boxes = tx.keeps_rule("nobody makes or undoes someone else's swaps", only_own_box)
    proved require kept_boxes

    in_time = weeks.all_changes(before.weeks, (_, earlier, week) => {
      some(was) = earlier else return true
      not was.is_posted or tx.now < was.cutoff or packing_rules.has_only_been_sealed(was, week)
    })

    kept_cutoff = tx.keeps_rule("a posted week doesn't change after its cutoff", in_time)
    proved require kept_cutoff

    none_sealed = weeks.all_old_rows(before.weeks, was => not was.is_sealed)
    kept_sealed = tx.keeps_rule("a sealed week never changes", none_sealed)
    proved require kept_sealed

    ticks_seal = packed.all_changes(before.packed, (key, _, packer) => {
      packer is none or is_sealed(after, key.0)
    })

    shortfalls_seal = shortfalls.all_changes(before.shortfalls, (id, was, _) => {
      was is not none or is_sealed(after, id)
    })

    kept_seals =
      tx.keeps_rule("a tick or a shortfall seals its week", ticks_seal and shortfalls_seal)
    proved require kept_seals

    for_cause = weeks.all_changes(before.weeks, (id, _, week) => {
      week?.is_sealed != true or packing_rules.has_tick_or_shortfall(after, id)
    })

    kept_cause = tx.keeps_rule("nothing else seals a week", for_cause)
    proved require kept_cause

    only_own_skip = weeks.all_changes(before.weeks, (_, was, week) => {
      adds_only_own_skip(was, week, tx.user_id, after)
        and ends_only_own_skip(was, week, tx.user_id, after)
    })

    kept_skips = tx.keeps_rule("only its member skips a box or gets it after all", only_own_skip)
    proved require kept_skips

    only_own_history = swaps.all_changes(
      before.swaps,
      (key, _, swap) => key.0 == tx.user_id and swap?.owner == tx.user_id,
    )
    kept_history = tx.keeps_rule("a swap stays in its own member's history", only_own_history)
    proved require kept_history

    reader = private_rows.read_as(tx.user_id)
    undone_once = swaps.all_old_rows(before.swaps, was => was.read(reader)?.is_undone == false)
    kept_undone = tx.keeps_rule("a swap that has been undone stays undone", undone_once)
    proved require kept_undone

    as_made = swaps.all_changes(before.swaps, (_, was, swap) => {
      swap_rules.is_made_or_undone(was?.read(reader), swap?.read(reader), tx.now)
    })

    kept_as_made = tx.keeps_rule("a swap is recorded as it's made, and can only be undone", as_made)
    proved require kept_as_made

    // These four keep each box equal to the standard one plus its member's standing swaps. A skip
    // leaves no box and no standing swap, so it needn't be matched move by move.
    called_off = weeks.all_changes(before.weeks, (id, was, week) => {
      not has_just_skipped(was, week, tx.user_id)
        or skip_rules.are_all_undone(after, tx.user_id, id, reader)
    })

    kept_called_off = tx.keeps_rule("a skip calls off all of its member's swaps", called_off)
    proved require kept_called_off

    is_skip = swaps.all_changes(before.swaps, (key, _, _) => {
      not is_skipped(before, key.1, tx.user_id) and is_skipped(after, key.1, tx.user_id)
    })

    carried_out = is_skip or swaps.all_changes(before.swaps, (key, _, swap) => {
      (was, week) = (before.weeks.get(key.1), weeks.get(key.1))
      swap_rules.is_carried_out(was, week, tx.user_id, swap?.read(reader))
    })

    kept_moves = tx.keeps_rule("a swap or an undo moves just what the history says", carried_out)
    proved require kept_moves

    recorded = weeks.all_changes(before.weeks, (id, was, week) => {
      has_same_history = swaps.all_changes(before.swaps, (key, _, _) => key.1 != id)
      not has_same_history
        or swap_rules.keeps_own_box(was, week, tx.user_id)
        or has_just_skipped(was, week, tx.user_id)
    })

    kept_record = tx.keeps_rule("a box only changes along with its member's history", recorded)
    proved require kept_record

    // Otherwise two equal swaps could be marked undone, with only one of them reversed.
    one_at_a_time = is_skip or swaps.all_changes(before.swaps, (key, _, _) => {
      swaps.all_changes(before.swaps, (other, _, _) => other == key)
    })

    kept_single = tx.keeps_rule("swaps are made and undone one at a time", one_at_a_time)
    proved require kept_single

    has_room = swaps.all_changes(before.swaps, (key, was, _) => {
      was is not none or swaps.count_under((key.0, key.1)) <= max_swaps
    })

    kept_limit = tx.keeps_rule("a member makes only so many swaps in a week", has_room)
    proved require kept_limit

    may_tick = packed.all_changes(before.packed, (key, _, _) => {
      tx.role >= Role.packer.rank()
        and before.weeks.get(key.0) is some(week)
        and week_rules.is_closed(week, tx.now)
    })

    kept_ticks = tx.keeps_rule("only packers tick off boxes, and only after the cutoff", may_tick)
    proved require kept_ticks

    own_tick = packed.all_changes(before.packed, (key, _, packer) => {
      packer is none
        or (packer == tx.user_id
          and weeks.get(key.0) is some(week)
          and week.market.members.has(key.1))
    })

    kept_packer = tx.keeps_rule("a tick is for a real box, and names whoever made it", own_tick)
    proved require kept_packer

    in_hours = shortfalls.all_changes(before.shortfalls, (id, _, _) => {
      is_farmer and shortfall_rules.is_in_hours(before.weeks.get(id), tx.now)
    })

    kept_hours =
      tx.keeps_rule("only a farmer changes shortfalls, and only in their hours", in_hours)
    proved require kept_hours

    only_latest = shortfalls.all_changes(before.shortfalls, (_, was, listed) => {
      shortfall_rules.differ_by_latest(was else [], listed else [])
    })

    kept_order = tx.keeps_rule("only a week's latest shortfall comes or goes", only_latest)
    proved require kept_order

    spares_ticked = shortfalls.all_changes(before.shortfalls, (id, was, listed) => {
      shortfall_rules.spares_ticked_boxes(was else [], listed else [], before, id)
        and shortfall_rules.spares_ticked_boxes(was else [], listed else [], after, id)
    })

    kept_packed = tx.keeps_rule("a box's contents never change while it's ticked", spares_ticked)
    proved require kept_packed

    own_choice = unsubscribed.all_changes(before.unsubscribed, (id, _, _) => id == tx.user_id)
    kept_choice = tx.keeps_rule("everyone decides about their own mail", own_choice)
    proved require kept_choice

    // These would have to read every row, so they're proved and never run.
    if not tx.skips_proof {
      proved require if has_box_for_each_share(before, tx.now) {
        has_box_for_each_share(after, tx.now)
      }

      proved require if has_share_for_each_skip(before, tx.now) {
        has_share_for_each_skip(after, tx.now)
      }

      proved require ends_standard_boxes(before, after, tx.now)
      proved require if is_everyone_numbered(before) { is_everyone_numbered(after) }
      proved require if are_numbers_distinct(before) { are_numbers_distinct(after) }
      proved require if shortfall_rules.are_shortfalls_sound(before) {
        shortfall_rules.are_shortfalls_sound(after)
      }

      proved require if are_ticked_weeks_sealed(before) {
        are_ticked_weeks_sealed(after) and keeps_ticked_weeks(before, after)
      }
    }
  }
}
