// The mail that tells each member when their box has been posted.
import error
import json { Json }
import smtp
import time
import server/backend { Tx, User }
import server/jobs
import server/mail
import ./mail_settings
import ./numbers { number_of }
import ./state { database, State }
import ./week { Week }

data Announcement { week_id: Text, member: Text }
Announcement is Json { is_saved = true }

data Announcements {}

Announcements is jobs.Queue {
  name = "announcements"
  Value = Announcement
}

export query is_wanted(user: User, db: State) -> Bool { not db.unsubscribed.has(user.id) }

export mutation set_wanted(edit db: State, edit tx: Tx, is_on: Bool) {
  if is_on { db.unsubscribed.remove(tx.user_id) } else { db.unsubscribed.put(tx.user_id, tx.now) }
}

pub fn announce(edit tx: Tx, week_id: Str, member: Str) {
  Announcements {}.add(edit tx, week_id, Announcement { week_id, member })
}

// Sends the mail until the server stops.
pub fn send_all() {
  Announcements {}.run_calls(database, :one_peer, job => send(job.value))
}

// This may be tried again much later, so it first sees whether the mail is still wanted. A server
// that has no mail settings says so as it starts.
fn send(announcement: Announcement) {
  Announcement { week_id, member } = announcement
  (mailer, site_url) = (mail_settings.mailer(), mail_settings.site_url()) catch _ { return }
  week = database.state().weeks.get(week_id) else return
  account = database.members().get(member) else return
  is_news = week.stage(Clock.now()) is :open and week.market.members.has(member)
  if not is_news or database.state().unsubscribed.has(member) { return }

  address = smtp.Address.parse_international(account.name)
    else fail jobs.give_up(error.other("bad address"))
  message = smtp.Mail {
    sender: smtp.Mailbox { name: "", address: mailer.sender },
    to: [smtp.Mailbox { name: "", address }],
    subject: "Your box for {time.month_names[week.pickup.month - 1]} {week.pickup.day}",
    text: letter(week, week_id, number_of(database.state(), member), site_url),
  }

  with mail.Transport = mailer.relay { jobs.require_sent(mail.try_send("", message)) }
}

fn letter(week: Week, week_id: Str, number: Int, site_url: Href) -> Text {
  box_link: Href = "{site_url}/?week={week_id}"
  account_link: Href = "{site_url}/account"
  contents = week.market.offers().filter(offer => offer.per_box > 0)
  paragraphs: List<Text> = [
    week.note,
    "The standard box has:",
    contents.map(offer => "- {offer.per_box} x {offer.name} ({offer.unit})").join("\n"),
    "Your member number is {number}.",
    "See the swap table, and when it closes:\n{box_link}",
    "To stop these emails:\n{account_link}\n",
  ]

  paragraphs.filter(paragraph => not paragraph.is_blank()).join("\n\n")
}
