// What farmers do to other people's accounts. They can also demote or disable each other. Nobody
// can change their own account, so a farmer is always left.
//
// Nothing here sets a password or an address, since whoever can do that can sign in as anyone, and
// read what's private to them. People choose their own passwords, by a link that's mailed to them.
import fields
import time
import server/backend { After, Now, Staff, Tx }
import server/members
import server/password_reset
import ./access
import ./account
import ./account { UserName }
import ./account_mail
import ./roles
import ./roles { Role }
import ./shares
import ./state { database, State }

// If the role went to whoever joined first, a stranger could take over a new server. If no farmer
// can sign in, a new ADMIN_EMAIL adds another, who can then disable the old ones.
pub fn add_first_farmer() {
  members.add_admin_from_env_with(
    "ADMIN_EMAIL",
    "ADMIN_PASSWORD",
    database,
    Role.farmer.rank(),
    (draft, farmer) => { draft.state.names.insert(farmer.id, "Farmer") },
  )
}

pub data Person {
  key id: Text,
  name: Text,
  number: Int?,
  email: Text,
  role: Role,
  is_invited: Bool,
  is_disabled: Bool,
  has_share: Bool,
  kept_boxes: List<time.Date>,  // the pickups of the open weeks where they've a box but no share
  may_change: Bool,
}

pub Person is fields.Fields

export query list(staff: Staff, now: Now) -> List<Person> {
  accounts = database.members().list().items
  db = database.state()  // This is read second, so that it has every account's name.
  open_weeks = access.open_weeks(db, staff, now)
  accounts.map(member => {
    has_share = db.shares.has(member.id)
    kept = open_weeks.filter(week => not has_share and week.market.members.has(member.id))
    Person {
      id: member.id,
      name: account.name_of(db, member.id),
      number: db.numbers.get(member.id),
      email: member.name,
      role: roles.with_rank(member.role),
      is_invited: member.invited,
      is_disabled: member.disabled,
      has_share,
      kept_boxes: kept.map(week => week.pickup),
      may_change: member.id != staff.id,
    }
  })
}

// Adds an account, with a share if it's a member's, and mails them a link. Until they've used it,
// inviting them again sends a new one, and leaves their share as it is.
//
// Checking the mail settings needs a port, which a transaction can't use. So this returns `After`,
// and Invitation's `save` is the transaction.
export mutation invite(_: Staff, name: UserName, email: Text, role: Role) -> After<Invitation, ()> {
  account_mail.check_can_send()
  After(Invitation { name, email, role })
}

data Invitation { name: UserName, email: Text, role: Role }

Invitation is backend.Change {
  fn save(self, staff: Staff, edit db: State, edit tx: Tx) {
    member = password_reset.invite(edit tx, @email, members.as_staff(staff), database)
    members.set_role(edit tx, member.id, @role.rank(), members.as_staff(staff), database)
    is_new = not db.names.has(member.id)  // Every account is saved with a name.
    db.names.put(member.id, @name)
    if is_new and @role is :member { shares.start(edit db, member.id, tx.now) }
  }
}

// Removes someone who hasn't accepted, which ends their link and frees their address. Their name
// stays, since it may be on a box that's final.
export mutation withdraw(staff: Staff, edit db: State, edit tx: Tx, id: Text) {
  members.withdraw_invitation(edit tx, id, members.as_staff(staff), database)
  shares.end(edit db, id, tx.now)
}

export mutation set_role(staff: Staff, edit _db: State, edit tx: Tx, id: Text, role: Role) {
  members.set_role(edit tx, id, role.rank(), members.as_staff(staff), database)
}

// For someone who has left. They're signed out and can't sign in, and their share ends.
export mutation set_disabled(
  staff: Staff,
  edit db: State,
  edit tx: Tx,
  id: Text,
  is_disabled: Bool,
) {
  if is_disabled {
    members.disable(edit tx, id, members.as_staff(staff), database)
    shares.end(edit db, id, tx.now)
  } else {
    members.enable(edit tx, id, members.as_staff(staff), database)
  }
}
