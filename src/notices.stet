// Mail that keeps a relay moving, since a turn can come weeks after signing up. It never has any of
// a passage in it.
import error
import json { Json }
import smtp
import time
import server/backend { Tx }
import server/jobs
import ./account
import ./mail_settings { Mailer }
import ./mailing
import ./state { State, database }

pub table News | subject: Str                         | sentence: Str {
  your_turn    | "It's your turn"                     | "The text has been handed to you."
  stalled      | "Nobody holds your relay's text"     | "You can hand the text on when someone is eligible, or end the relay."
  ended        | "The relay has ended"                | "See how the story changed along the way."
  reminder     | "Your turn ends soon"                | "This is a reminder that the text is still with you."
  more_time    | "You have more time"                 | "The host has extended your turn."
  unstuck      | "Someone can take your relay's text" | "Nobody could take the text, but now someone can. It's waiting to be handed on."
  too_late     | "You ran out of time"                | "You ran out of time, so your turn has ended. Only you can see your draft."
  lapsed       | "A turn in your relay ran out"       | "A player ran out of time, so their turn has ended."
}

News is Json { is_saved = true }

data Notice {
  relay_id: Text,
  recipient_id: Text,
  news: News,
  deadline: Moment? = none,  // of the recipient's open turn, as it was when there was this news
  details: Text? = none,
}

Notice is Json { is_saved = true }

data Notices {}

Notices is jobs.Queue {
  name = "notices"
  Value = Notice
}

// The mail is sent if this change is saved. Nobody is told of what they did themselves.
pub fn tell(
  edit tx: Tx,
  relay_id: Str,
  recipient_id: Str,
  news: News,
  deadline: Moment? = none,
  details: Text? = none,
) {
  if recipient_id == tx.user_id { return }
  Notices {}.add(edit tx, relay_id, Notice { relay_id, recipient_id, news, deadline, details })
}

pub fn tell_host(db: State, edit tx: Tx, relay_id: Str, news: News) {
  if db.relays.get(relay_id) is some(relay) { tell(edit tx, relay_id, relay.host_id, news) }
}

// Tells a late player and their host what happened. `next_id` is whoever was handed the passage.
pub fn tell_of_lapse(db: State, edit tx: Tx, relay_id: Str, late_id: Str, next_id: Text?) {
  relay = db.relays.get(relay_id) else panic("a relay is never removed")
  deadline = db.turns.get((relay_id, late_id))?.deadline else panic("they were late")
  outcome = if next_id is some(id) {
    "The text has been handed to {account.name_of(db, id)}."
  } else {
    "Nobody can take the text yet, so it waits to be handed on."
  }

  details = "{account.name_of(db, late_id)} had until {in_utc(deadline)}. {outcome}"
  tell(edit tx, relay_id, late_id, :too_late, details: details)
  tell(edit tx, relay_id, relay.host_id, :lapsed, details: details)
}

// Sends notices until the server stops. account_mail.stet logs what's wrong with the settings.
pub fn send_all() {
  (mailer, site_url) = mailing.read_settings() catch _ { return }
  Notices {}.run_calls(database, :one_peer, job => send(mailer, site_url, job.value))
}

fn send(mailer: Mailer, site_url: Href, notice: Notice) {
  recipient = database.members().get(notice.recipient_id) else return
  if recipient.disabled or notice.is_stale(database.state(), Clock.now()) { return }
  address = smtp.Address.parse_international(recipient.name)
    else fail jobs.give_up(error.other("bad address"))
  relay = database.state().relays.get(notice.relay_id) else panic("a relay is never removed")
  link: Href = "{site_url}/relays/{notice.relay_id}"
  text = "{relay.title}\n\n{notice.words()}\n\n{link}\n"
  mailing.send(mailer, address, notice.news.subject, text)
}

// A notice may have waited for the mail relay, or for the server to start again.
fn Notice.is_stale(self, db: State, now: Moment) -> Bool {
  if @news is :unstuck { return db.stalls.get(@relay_id)?.stage != :told }
  turn = db.turns.get((@relay_id, @recipient_id)) else return false
  @news is :reminder
    and (turn.status != :writing or turn.deadline != @deadline or turn.is_overdue(now))
}

fn Notice.words(self) -> Text {
  var words = Text(@news.sentence)
  if @deadline is some(deadline) { words += " You have until {in_utc(deadline)}." }
  if @details is some(details) { words += "\n\n{details}" }
  words
}

// The seconds are dropped, so that it's never later than the real deadline.
fn in_utc(moment: Moment) -> Text {
  (date, clock) = (time.date(moment), time.time_of_day(moment))
  month = time.month_names[date.month - 1]
  "{clock.hour.zero_pad(2)}:{clock.minute.zero_pad(2)} UTC on {month} {date.day}, {date.year}"
}

expect time.parse("2027-12-31T09:05:59.9Z").map(in_utc) == "09:05 UTC on December 31, 2027"
