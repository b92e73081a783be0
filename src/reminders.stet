// Reminding the students who still have points to earn back.
import calls
import server/backend { After, Now, Tx, User }
import server/members { Members }
import ../share/scoring { Score }
import ./access
import ./account_mail
import ./reminder_mail { Deadline, Reminder }
import ./results
import ./roster { Student }
import ./state { State, database }

data Recipient { student: Student, score: Score }

// Those in the test's results who would be reminded now, in the same order.
fn recipients(
  db: State,
  accounts: Members,
  user: User,
  now: Moment,
  exam_id: Str,
) -> List<Recipient> {
  exam = access.taught_exam(db, user, exam_id)
  if exam.stage is not :open {
    fail calls.invalid("Students can only be reminded while a test is handed back and not closed.")
  }

  results.by_student(user, db, exam_id).filter_map(row => {
    score = try row.score
    if score.outlook(exam.timing(now)) is not :can_gain { return none }
    if not access.may_be_mailed(db, accounts, exam_id, row.student.id) { return none }
    Recipient { student: row.student, score }
  })
}

export query preview(user: User, now: Now, exam_id: Text) -> List<Student> {
  students = preview_in(database.state(), database.members(), user, now, exam_id)
  account_mail.check_can_send()  // so that nobody is asked to confirm what can't be done
  students
}

pub fn preview_in(
  db: State,
  accounts: Members,
  user: User,
  now: Moment,
  exam_id: Str,
) -> List<Student> {
  recipients(db, accounts, user, now, exam_id).map(it => it.student)
}

// `shown` has the ids of those whom the teacher was shown, and `zone_name` is their device's time
// zone. Returns how many were reminded. Checking the mail settings needs a port, so Mailing's
// `save` is the transaction.
export mutation send(
  _user: User,
  exam_id: Text,
  shown: List<Text>,
  zone_name: Text,
) -> After<Mailing, Int> {
  account_mail.check_can_send()
  After(Mailing { exam_id, shown, zone_name })
}

data Mailing { exam_id: Text, shown: List<Text>, zone_name: Text }

Mailing is backend.Change {
  fn save(self, user: User, edit db: State, edit tx: Tx) -> Int {
    reminders = @reminders(db, tx.members, user, tx.now)
    for reminder in reminders { reminder_mail.queue(edit tx, reminder) }
    reminders.size
  }
}

fn Mailing.reminders(
  self,
  db: State,
  accounts: Members,
  user: User,
  now: Moment,
) -> List<Reminder> {
  exam = access.taught_exam(db, user, @exam_id)
  deadline: Deadline = match exam.setup.deadline {
    none => :not_set
    some(_) if exam.setup.is_overdue(now) => :passed
    some(due) => :ahead(reminder_mail.time_in_words(due, @zone_name))
  }

  confirmed = recipients(db, accounts, user, now, @exam_id).filter(it => @shown.has(it.student.id))
  confirmed.map(it => Reminder {
    exam_id: @exam_id,
    student_id: it.student.id,
    address: it.student.email,
    name: it.student.name,
    class_name: db.class_name(exam),
    title: exam.setup.title,
    possible: it.score.possible,
    original: it.score.original,
    recovered: it.score.recovered,
    best: it.score.best(exam.timing(now)),
    deadline,
  })
}
