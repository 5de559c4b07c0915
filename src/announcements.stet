// The mail that tells each member when their box has been posted, or changed by a shortfall.
import error
import json { Json }
import smtp
import time
import server/backend { Tx, User }
import server/jobs
import server/mail
import ../share/produce { Item }
import ./access
import ./contents { contents_for, shortages_for }
import ./mail_settings
import ./numbers { number_of }
import ./shortfall { Shortfall }
import ./state { database, State }
import ./week { Week }

// Whom to mail, and about which week's box. What the mail says depends on its queue.
data Recipient { week_id: Text, member: Text }
Recipient is Json { is_saved = true }

data Postings {}

Postings is jobs.Queue {
  name = "announcements"  // Mail that's waiting is saved under this name.
  Value = Recipient
}

data BoxChanges {}

BoxChanges is jobs.Queue {
  name = "box_changes"
  Value = Recipient
}

export query is_wanted(user: User, db: State) -> Bool { not db.unsubscribed.has(user.id) }

export mutation set_wanted(edit db: State, edit tx: Tx, is_on: Bool) {
  if is_on { db.unsubscribed.remove(tx.user_id) } else { db.unsubscribed.put(tx.user_id, tx.now) }
}

// Tells a member that their box has been posted.
pub fn announce_posting(edit tx: Tx, week_id: Str, member: Str) {
  Postings {}.add(edit tx, week_id, Recipient { week_id, member })
}

// Tells each member whose box a shortfall has changed, by being recorded or taken back.
pub fn announce_change(edit tx: Tx, week_id: Str, shortfall: Shortfall) {
  for member, _ in shortfall.losses {
    BoxChanges {}.add(edit tx, week_id, Recipient { week_id, member })
  }
}

// These send their mail until the server stops. It may be tried again much later, so each first
// sees whether it's still wanted.
pub fn send_postings() {
  Postings {}.run_calls(database, :one_peer, job => send_posting(job.value))
}

pub fn send_changes() {
  BoxChanges {}.run_calls(database, :one_peer, job => send_change(job.value))
}

fn send_posting(recipient: Recipient) {
  Recipient { week_id, member } = recipient
  week = database.state().weeks.get(week_id) else return
  if week.stage(Clock.now()) is not :open or not week.market.members.has(member) { return }

  contents = week.market.offers().filter(offer => offer.per_box > 0)
  send(
    recipient,
    title(week),
    [
      week.note,
      "The standard box has:",
      contents.map(offer => line(offer.per_box, offer.item())).join("\n"),
    ],
    link_text: "See the swap table, and when it closes:",
  )
}

// Jobs run in any order, so this describes the box as it is now, and not the change.
fn send_change(recipient: Recipient) {
  Recipient { week_id, member } = recipient
  db = database.state()
  week = db.weeks.get(week_id) else return
  if database.members().get(member)?.disabled == true { return }

  harvest = access.harvest_of(db, week_id, week)
  shortages = shortages_for(harvest, member).map(shortage => shortage.describe())
  contents = contents_for(harvest, member).filter(portion => portion.count > 0)
  send(
    recipient,
    "{title(week)} has changed",
    [
      if shortages.is_empty() {
        "Nothing in your box is short after all."
      } else {
        shortages.join("\n")
      },
      if contents.is_empty() { "Your box is now empty." } else { "Your box now has:" },
      contents.map(portion => line(portion.count, portion.item)).join("\n"),
    ],
    link_text: "See your box:",
  )
}

fn title(week: Week) -> Text {
  "Your box for {time.month_names[week.pickup.month - 1]} {week.pickup.day}"
}

fn line(count: Int, item: Item) -> Text { "- {count} x {item.name} ({item.unit})" }

// A server that has no mail settings says so as it starts.
fn send(recipient: Recipient, subject: Str, opening: List<Text>, link_text: Str) {
  Recipient { week_id, member } = recipient
  (mailer, site_url) = (mail_settings.mailer(), mail_settings.site_url()) catch _ { return }
  account = database.members().get(member) else return
  if database.state().unsubscribed.has(member) { return }

  box_link: Href = "{site_url}/?week={week_id}"
  account_link: Href = "{site_url}/account"
  closing: List<Text> = [
    "Your member number is {number_of(database.state(), member)}.",
    "{link_text}\n{box_link}",
    "To stop these emails:\n{account_link}\n",
  ]

  address = smtp.Address.parse_international(account.name)
    else fail jobs.give_up(error.other("bad address"))
  message = smtp.Mail {
    sender: smtp.Mailbox { name: "", address: mailer.sender },
    to: [smtp.Mailbox { name: "", address }],
    subject,
    text: (opening + closing).filter(paragraph => not paragraph.is_blank()).join("\n\n"),
  }

  with mail.Transport = mailer.relay { jobs.require_sent(mail.try_send("", message)) }
}
