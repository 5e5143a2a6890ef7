// Emails that bring people back to a question. Each is queued in the change that causes it, and is
// written only when it's sent, so one that's no longer wanted by then is dropped.
import error
import json { Json }
import smtp
import server/jobs
import server/mail
import server/saved_state { Tx }
import ./mail_settings
import ./state { State, database }

pub type News = handed | answered | commented | reminder | stopped

pub News is Json { is_saved = true }

table News.headline(self) -> Str {
  :handed    => "A question for you"
  :answered  => "A new answer"
  :commented => "A new comment"
  :reminder  => "Leaving your inbox within a day"
  :stopped   => "Nobody has your question"
}

data Notice { news: News, question_id: Text, reader_id: Text }

Notice is Json { is_saved = true }

data Outbox {}

Outbox is jobs.Queue {
  name = "notices"
  Value = Notice
}

pub fn add(edit tx: Tx, news: News, question_id: Str, reader_id: Str) {
  Outbox {}.add(edit tx, reader_id, Notice { news, question_id, reader_id })
}

// Sends the notices until the server stops.
pub fn send_all() {
  Outbox {}.run_calls(database, :one_peer, job => send(job.value))
}

fn send(notice: Notice) {
  title = title_if_wanted(database.state(), notice, Clock.now()) else return
  reader = database.members().get(notice.reader_id) else return
  address = smtp.Address.parse_international(reader.name)
    else fail jobs.give_up(error.other("the reader's address isn't valid"))

  mailer = mail_settings.mailer()
  link: Href = "{mail_settings.site_url()}/questions/{notice.question_id}"
  message = smtp.Mail {
    sender: smtp.Mailbox { name: "Ripple", address: mailer.sender },
    to: [smtp.Mailbox { name: "", address }],
    subject: "{notice.news.headline()}: {title.words().list().join(" ")}",
    text: "{link}\n\n{title}\n\nYou can turn these emails off on your account's page.\n",
  }

  jobs.require_sent(mail.try_send_smtp(mailer.relay, "", message))
}

fn title_if_wanted(db: State, notice: Notice, now: Moment) -> Text? {
  reader = try db.helpers.get(notice.reader_id)
  question = try db.questions.get(notice.question_id)
  is_still_so = match notice.news {
    :handed | :reminder =>
      db.handoffs.get((notice.question_id, notice.reader_id))?.is_held_at(now) == true
    :stopped => question.status is :open and question.pace is :stopped
    :answered | :commented => true
  }

  is_stale = question.status is :withdrawn or not is_still_so
  if is_stale or reader.is_disabled or not reader.choices.wants_mail { return none }
  Text(question.wording.title)
}
