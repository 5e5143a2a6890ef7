// Emails that bring people back to a question. Each is queued in the change that causes it, and is
// written only when it's sent, so one that's no longer wanted by then is dropped.
import error
import json { Json }
import smtp
import server/jobs
import server/mail
import server/saved_state { Tx }
import ./mail_settings
import ./state { State, database }

pub type News = handed | answered | commented | reminder | stopped | marked_away

pub News is Json { is_saved = true }

table News.headline(self) -> Str {
  :handed      => "A question for you"
  :answered    => "A new answer"
  :commented   => "A new comment"
  :reminder    => "Leaving your inbox within a day"
  :stopped     => "Nobody has your question"
  :marked_away => "You've been marked as away"
}

data Notice { news: News, question_id: Text, reader_id: Text }

Notice is Json { is_saved = true }

data Outbox {}

Outbox is jobs.Queue {
  name = "notices"
  Value = Notice
}

pub fn add(edit tx: Tx, news: News, question_id: Str, reader_id: Str) {
  Outbox {}.add(edit tx, reader_id, Notice { news, question_id, reader_id })
}

// Sends the notices until the server stops.
pub fn send_all() {
  Outbox {}.run_calls(database, :one_peer, job => send(job.value))
}

fn send(notice: Notice) {
  title = title_if_wanted(database.state(), notice, Clock.now()) else return
  reader = database.members().get(notice.reader_id) else return
  address = smtp.Address.parse_international(reader.name)
    else fail jobs.give_up(error.other("the reader's address isn't valid"))

  mailer = mail_settings.mailer()
  (subject, text) = write(notice, title, mail_settings.site_url())
  message = smtp.Mail {
    sender: smtp.Mailbox { name: "Ripple", address: mailer.sender },
    to: [smtp.Mailbox { name: "", address }],
    subject,
    text: "{text}\n\nYou can turn these emails off on your account's page.\n",
  }

  jobs.require_sent(mail.try_send_smtp(mailer.relay, "", message))
}

// Returns a mail's subject and its text.
fn write(notice: Notice, title: Str, site_url: Href) -> (Text, Text) {
  headline = notice.news.headline()
  if notice.news is :marked_away { return (Text(headline), "{site_url}\n\n{why_away}") }
  link: Href = "{site_url}/questions/{notice.question_id}"
  ("{headline}: {title.words().list().join(" ")}", "{link}\n\n{title}")
}

const why_away: Str = """
  Two questions ran out in your inbox with no reply, so you won't be handed any more for now.
  To get them again, open Ripple and press "I'm back", or choose the day that you will be.
  """

fn title_if_wanted(db: State, notice: Notice, now: Moment) -> Text? {
  reader = try db.helpers.get(notice.reader_id)
  question = try db.questions.get(notice.question_id)
  is_held = db.handoffs.get((notice.question_id, notice.reader_id))?.is_held_at(now) == true
  is_still_so = match notice.news {
    :handed | :reminder => is_held and question.status is not :withdrawn
    :answered | :commented => question.status is not :withdrawn
    :stopped => question.status is :open and question.pace is :stopped
    :marked_away => reader.away == :after_two_misses
  }

  if not is_still_so or reader.is_disabled or not reader.choices.wants_mail { return none }
  Text(question.wording.title)
}
