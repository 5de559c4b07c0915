// What the server saves, and the rules that it follows. Rows are held in memory, and each change is
// synced to a log on disk before the reply is sent.
import time
import server/members
import server/private_rows { Private }
import server/saved_state
import server/store
import ../share/produce { Move }
import ./packing_rules
import ./roles { Role }
import ./share_rules
import ./shortfall { Shortfall }
import ./shortfall_rules
import ./skip_rules
import ./swap_rules
import ./week { Week }
import ./week_rules

// A form shows the message that follows each `where`.
pub type UserName = Text
  where not it.is_blank() and it.char_count() <= 100, "Enter a name of up to 100 characters."

pub data WeekIndexes { pickup: store.Index<time.Date> }

pub WeekIndexes is store.Indexes<Text, Week> {
  fn add_keys(edit self, _id: Text, week: Week) { @pickup.add_unique(week.pickup) }
}

pub data Swap { moves: List<Move>, made_at: Moment, is_undone: Bool = false }

pub type State {
  // By user id. Show these to others, and not email addresses.
  pub names: store.Table<Text, UserName> = store.Table(),

  // The people who get a box each week, by user id, and when each began.
  pub shares: store.Table<Text, Moment> = store.Table(),
  pub weeks: store.Table<Text, Week, store.InMemory, WeekIndexes> = store.Table(),

  // By member, week and swap id.
  pub swaps: store.Table<(Text, Text, Text), Private<Swap>> = store.Table(),

  // Who packed each box, by week and member.
  pub packed: store.Table<(Text, Text), Text> = store.Table(),

  // Those who don't want mail about their box, by user id, and when each said so.
  pub unsubscribed: store.Table<Text, Moment> = store.Table(),

  // Member numbers, by user id. One outlasts its share and its account, so it's never used again.
  pub numbers: store.Table<Text, Int> = store.Table(),

  // By week, in the order that they were recorded. They seal the week's own row, and leave the rest
  // of it as it was at the cutoff.
  pub shortfalls: store.Table<Text, List<Shortfall>> = store.Table(),
}

pub State is store.Tables

pub const database = saved_state.Database<State>.new()

// Users sign in with an email address that they've shown is theirs. Their session is in a cookie.
pub const store_options: saved_state.Options = saved_state.Options {
  members: members.Options {
    token_transport: :cookie,
    names: :confirmed_emails,
    top_role: Role.farmer.rank(),  // so that a farmer who leaves can be removed by another
  },
}

pub State is saved_state.Stored {
  keeps_members = true
  keeps_jobs = true
  staff_role = Role.farmer.rank()  // The lowest rank for an export that takes `Staff`.

  // This runs after every change. If a rule is broken, nothing is saved. The checks in the files
  // of rules read the fields themselves, so that they share no mistake with the mutations.
  fn rules(before: State, after: State, edit tx: saved_state.Tx) {
    // A new table won't compile until it's listed here, which is the time to give it rules.
    State {
      names,
      shares: _,
      weeks: _,
      swaps: _,
      packed: _,
      unsubscribed,
      numbers: _,
      shortfalls: _,
    } = after

    reader = private_rows.read_as(tx.user_id)
    share_rules.enforce(before, after, edit tx)
    week_rules.enforce(before, after, edit tx)
    skip_rules.enforce(before, after, edit tx, reader)
    swap_rules.enforce(before, after, edit tx, reader)
    packing_rules.enforce(before, after, edit tx)
    shortfall_rules.enforce(before, after, edit tx)

    // At least one rule has to be written here. Only a function that has a `proved require` of its
    // own passes those of the functions that it calls on to each route and job.
    is_farmer = tx.role >= Role.farmer.rank()
    only_own_name = names.all_changes(before.names, (id, _, _) => id == tx.user_id)
    kept_names = tx.keeps_rule("only a farmer sets someone else's name", only_own_name or is_farmer)
    proved require kept_names

    own_choice = unsubscribed.all_changes(before.unsubscribed, (id, _, _) => id == tx.user_id)
    kept_choice = tx.keeps_rule("everyone decides about their own mail", own_choice)
    proved require kept_choice
  }
}
