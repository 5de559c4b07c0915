// Member numbers, which say whose box is whose when names don't.
import server/rules
import ./share_rules { is_everyone_numbered }
import ./state { database, State }

pub fn number_of(db: State, member: Str) -> Int {
  db.numbers.get(member) else panic("everyone who has a box has a number")
}

// Gives someone the next number, unless they have one already.
pub fn give(edit db: State, member: Str) {
  if not db.numbers.has(member) { db.numbers.insert(member, db.numbers.size() + 1) }
}

// Earlier releases saved shares and boxes without numbers, so this runs before anyone is served.
pub fn add_to_old_data() {
  database.change(rules.no_caller(), (db, _) => give_to_everyone(edit db))
}

fn give_to_everyone(edit db: State) {
  claim is_everyone_numbered(db)

  give_to_each(edit db, db.shares.all().keys())
  weeks = db.weeks.all().values()
  for done, week in weeks {
    invariant every who: Text {
      db.shares.row(who) is none or db.numbers.row(who) is not none
    }

    invariant every i in 0..done {
      every who in weeks[i].market.members { db.numbers.row(who) is not none }
    }

    give_to_each(edit db, week.market.members.keys())
  }
}

fn give_to_each(edit db: State, members: [Text]) {
  claim every who: Text {
    (db.numbers.row(who) is not none) == (members.has(who) or (old db).numbers.row(who) is not none)
  }

  for done, member in members {
    invariant every who: Text {
      (db.numbers.row(who) is not none)
        == (members[..done].has(who) or (old db).numbers.row(who) is not none)
    }

    give(edit db, member)
  }
}
