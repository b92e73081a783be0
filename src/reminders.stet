// Reminding the students who still have points to earn back.
import calls
import server/backend { After, Now, Tx, User }
import server/members { Members }
import ../share/scoring { Score }
import ./access
import ./mail_settings
import ./papers
import ./reminder_mail { Deadline, Reminder }
import ./results
import ./roles { Actor }
import ./roster { Student }
import ./state { State, database }

// ## What a reminder should be
// These go straight to the saved rows, and don't depend on who is asking.

spec fn may_remind(db: State, user: User, exam_id: Str) -> Bool {
  db.teaches_exam(Actor(user), exam_id) and db.exams.get(exam_id)?.stage == :open
}

spec fn qualifies(
  db: State,
  accounts: Members,
  now: Moment,
  exam_id: Str,
  student_id: Str,
) -> Bool {
  exam = db.exams.get(exam_id) else return false
  score = papers.saved_score(db, exam_id, student_id) else return false
  db.has_joined(exam.class_id, student_id)
    and accounts.get(student_id)?.disabled == false
    and score.best(exam.timing(now)) > score.hoped_for
}

spec fn is_as_saved(reminder: Reminder, db: State, now: Moment) -> Bool {
  exam = db.exams.get(reminder.exam_id) else return false
  seat = db.seat_for(reminder.exam_id, reminder.student_id) else return false
  score = papers.saved_score(db, reminder.exam_id, reminder.student_id) else return false
  (reminder.address == seat.email and seat.name == reminder.name)
    and db.classes.get(exam.class_id)?.name == reminder.class_name
    and reminder.title == exam.setup.title
    and (reminder.possible == score.possible and reminder.original == score.original)
    and (reminder.recovered == score.recovered and reminder.best == score.best(exam.timing(now)))
    and (reminder.deadline is :not_set) == (exam.setup.deadline is none)
    and (reminder.deadline is :passed) == (exam.setup.deadline is some(due) and now > due)
}

// ## Who would get one

data Recipient { student: Student, score: Score }

// Those in the test's results who would be reminded now, in the same order.
fn recipients(
  db: State,
  accounts: Members,
  user: User,
  now: Moment,
  exam_id: Str,
) -> List<Recipient> {
  claim succeeds == may_remind(db, user, exam_id)
  claim if succeeds {
    every id: Text {
      result.any(it => it.student.id == id) == qualifies(db, accounts, now, exam_id, id)
    }
  }

  claim if succeeds { result.all_distinct(it => it.student.id) }
  claim if succeeds {
    db.exams.get(exam_id) is some(saved) and every it in result {
      it.student.is_seated(db, saved.class_id)
        and papers.saved_score(db, exam_id, it.student.id) == it.score
        and it.score.is_in_order()
    }
  }

  exam = access.taught_exam(db, user, exam_id)
  if exam.stage is not :open {
    fail calls.invalid("Students can only be reminded while a test is handed back and not closed.")
  }

  results.by_student(user, db, exam_id).filter_map(row => {
    score = try row.score
    if score.outlook(exam.timing(now)) is not :can_gain { return none }
    if not access.may_be_mailed(db, accounts, exam_id, row.student.id) { return none }
    Recipient { student: row.student, score }
  })
}

export query preview(user: User, now: Now, exam_id: Text) -> List<Student> {
  students = preview_in(database.state(), database.members(), user, now, exam_id)
  mail_settings.check_can_send()  // so that nobody is asked to confirm what can't be done
  students
}

pub fn preview_in(
  db: State,
  accounts: Members,
  user: User,
  now: Moment,
  exam_id: Str,
) -> List<Student> {
  claim succeeds == may_remind(db, user, exam_id)
  claim if succeeds {
    every id: Text {
      result.any(it => it.id == id) == qualifies(db, accounts, now, exam_id, id)
    }
  }

  recipients(db, accounts, user, now, exam_id).map(it => it.student)
}

// ## Sending them

// `shown` has the ids of those whom the teacher was shown, and `zone_name` is their device's time
// zone. Returns how many were reminded. Checking the mail settings needs a port, so Mailing's
// `save` is the transaction.
export mutation send(
  _user: User,
  exam_id: Text,
  shown: List<Text>,
  zone_name: Text,
) -> After<Mailing, Int> {
  mail_settings.check_can_send()
  After(Mailing { exam_id, shown, zone_name })
}

data Mailing { exam_id: Text, shown: List<Text>, zone_name: Text }

Mailing is backend.Change {
  fn save(self, user: User, edit db: State, edit tx: Tx) -> Int {
    claim identical(db, old db)
    claim succeeds == may_remind(db, user, @exam_id)
    claim if succeeds { result == reminder_mail.queue.calls.size }
    claim before reminder_mail.queue(_, queued) {
      may_remind(old db, user, queued.exam_id)
        and queued.exam_id == @exam_id
        and @shown.has(queued.student_id)
        and qualifies(old db, (old tx).members, (old tx).now, queued.exam_id, queued.student_id)
        and is_as_saved(queued, old db, (old tx).now)
    }

    claim if succeeds {
      every id in @shown {
        if qualifies(old db, (old tx).members, (old tx).now, @exam_id, id) {
          any reminder_mail.queue(_, queued) returned _ { queued.student_id == id }
        }
      }
    }

    // Nobody is sent scores that they couldn't open, or is chased for points that they can't get.
    claim before reminder_mail.queue(_, queued) {
      (old db).has_been_handed_back(queued.exam_id, queued.student_id)
        and queued.original <= queued.recovered < queued.best <= queued.possible
    }

    reminders = @reminders(db, tx.members, user, tx.now)
    for reminder in reminders { reminder_mail.queue(edit tx, reminder) }
    reminders.size
  }
}

fn Mailing.reminders(
  self,
  db: State,
  accounts: Members,
  user: User,
  now: Moment,
) -> List<Reminder> {
  claim succeeds == may_remind(db, user, @exam_id)
  claim if succeeds {
    every id: Text {
      result.any(it => it.student_id == id)
        == (@shown.has(id) and qualifies(db, accounts, now, @exam_id, id))
    }
  }

  claim if succeeds { result.all_distinct(it => it.student_id) }
  claim if succeeds {
    every it in result { it.exam_id == @exam_id and is_as_saved(it, db, now) }
  }

  claim if succeeds {
    every it in result { it.original <= it.recovered < it.best <= it.possible }
  }

  exam = access.taught_exam(db, user, @exam_id)
  deadline: Deadline = match exam.setup.deadline {
    none => :not_set
    some(_) if exam.setup.is_overdue(now) => :passed
    some(due) => :ahead(reminder_mail.time_in_words(due, @zone_name))
  }

  confirmed = recipients(db, accounts, user, now, @exam_id).filter(it => @shown.has(it.student.id))
  confirmed.map(it => Reminder {
    exam_id: @exam_id,
    student_id: it.student.id,
    address: it.student.email,
    name: it.student.name,
    class_name: db.class_name(exam),
    title: exam.setup.title,
    possible: it.score.possible,
    original: it.score.original,
    recovered: it.score.recovered,
    best: it.score.best(exam.timing(now)),
    deadline,
  })
}
