// The mail that reminds a student, and the queue that sends it.
import error
import json { Json }
import smtp
import tzdata
import zone
import server/backend { Tx }
import server/jobs
import server/mail
import ../share/points { Points, plain }
import ./access
import ./mail_settings { Mailer }
import ./state { database }

// One that's ahead has its date and time, in words.
pub type Deadline = not_set | ahead(Text) | passed

// This is saved until it has been sent, so the mail says what was true when the teacher confirmed.
pub data Reminder {
  exam_id: Text,
  student_id: Text,
  address: Text,
  name: Text,
  class_name: Text,
  title: Text,
  possible: Points,
  original: Points,
  recovered: Points,
  best: Points,
  deadline: Deadline,
}

pub Reminder is Json { is_saved = true }

// A zone that isn't known gives UTC.
pub fn time_in_words(at: Moment, zone_name: Str) -> Text {
  pattern = "%A, %B %-d, %Y at %-I:%M %p %Z"
  if zone_name != "UTC" and tzdata.load(zone_name) is some(local) {
    return "{local.format(pattern, at)} ({zone_name})"
  }

  zone.format(pattern, at)
}

fn Reminder.text(self, site_url: Href) -> Text {
  link: Href = "{site_url}/papers/{@exam_id}"
  when = match @deadline {
    :not_set => ""
    :ahead(due) => "The deadline is {due}.\n\n"
    :passed => "The deadline has passed, so you can only revise what was sent back.\n\n"
  }

  """
    Hello {@name},

    You can still earn points back on {@title}, in {@class_name}.

    Original score: {plain(@original)} out of {plain(@possible)}
    Recovered score: {plain(@recovered)} out of {plain(@possible)}
    Best score still within reach: {plain(@best)} out of {plain(@possible)}

    {when}Open your paper:
    {link}

    """
}

// ## Sending

data Outbox {}

Outbox is jobs.Queue {
  name = "reminders"
  Value = Reminder
}

// Each test's reminders take turns with the others', so a large class holds up nobody.
pub fn queue(edit tx: Tx, reminder: Reminder) { Outbox {}.add(edit tx, reminder.exam_id, reminder) }

// Sends them until the server stops. `account_mail.send_links` logs what's wrong with the settings.
pub fn send_queued() {
  (mailer, site_url) = mail_settings.read_all() catch _ { return }
  Outbox {}.run_calls(database, :one_peer, job => send(mailer, site_url, job))
}

// If this fails, it's called again later, when the student may have lost their place.
fn send(mailer: Mailer, site_url: Href, job: jobs.Job<Reminder>) {
  claim before mail.try_send_smtp(_, _, sent) {
    last access.may_be_mailed(_, _, job.value.exam_id, job.value.student_id) returned true
      and sent.to.size == 1
      and sent.cc.is_empty()
      and sent.bcc.is_empty()
  }

  reminder = job.value
  Reminder { exam_id, student_id, .. } = reminder
  if not access.may_be_mailed(database.state(), database.members(), exam_id, student_id) { return }

  address = smtp.Address.parse_international(reminder.address)
    else fail jobs.give_up(error.other("a student's address can't be mailed"))
  message = smtp.Mail {
    sender: smtp.Mailbox { name: "", address: mailer.sender },
    to: [smtp.Mailbox { name: "", address }],
    subject: "Corrections for {reminder.title}",
    text: reminder.text(site_url),
  }

  jobs.require_sent(mail.try_send_smtp(mailer.relay, job.idempotency_key, message))
}
