// Entering each student's points, question by question.
import calls
import server/backend { User }
import ../share/points { Mark, plain, whole }
import ./access
import ./roles { Actor }
import ./roster { Student }
import ./setup { Question }
import ./state { AnswerKey, Exam, State }

// `marks` is in the order of the sheet's questions.
pub data SheetRow { student: Student, marks: List<Mark?> }
pub data Sheet { questions: List<Question>, rows: List<SheetRow> }

export query sheet(user: User, db: State, exam_id: Text) -> Sheet {
  claim if succeeds {
    db.exams.get(exam_id) is some(it)
      and every row in result.rows { row.student.is_seated(db, it.class_id) }
  }

  exam = access.taught_exam(db, user, exam_id)
  rows = roster.students(db, user, exam.class_id).map(student => SheetRow {
    student,
    marks: exam.setup.questions.map(question => db.mark(user, (exam_id, student.id, question.id))),
  })

  Sheet { questions: exam.setup.questions, rows }
}

// A change to one cell of the sheet. `was` is what the teacher saw there.
pub data Entry { student_id: Text, question_id: Int, was: Mark?, now: Mark? }

// If any entry is refused, none is saved.
export mutation enter(user: User, edit db: State, exam_id: Text, entries: List<Entry>) {
  // Each cell ends up with the last points that were entered for it.
  claim if succeeds { are_saved(db, exam_id, entries, entries.size) }

  claim if succeeds {
    every entry in entries {
      holds_an_entry(db, (exam_id, entry.student_id, entry.question_id), entries)
    }
  }

  // Nothing is saved that wasn't entered, so no other points change.
  claim every key: AnswerKey {
    db.saved_mark(key) == (old db).saved_mark(key) or any entry in entries {
      key == (exam_id, entry.student_id, entry.question_id) and db.saved_mark(key) == entry.now
    }
  }

  exam = access.taught_exam(db, user, exam_id)
  for done, entry in entries {
    invariant are_saved(db, exam_id, entries, done)
    invariant every it in entries[..done] {
      holds_an_entry(db, (exam_id, it.student_id, it.question_id), entries)
    }

    check_entry(db, user, exam_id, exam, entry)
    db.set_mark((exam_id, entry.student_id, entry.question_id), entry.now)
  }
}

spec fn holds_an_entry(db: State, key: AnswerKey, entries: [Entry]) -> Bool {
  any it in entries {
    it.student_id == key.1 and it.question_id == key.2 and db.saved_mark(key) == it.now
  }
}

spec fn are_saved(db: State, exam_id: Str, entries: [Entry], count: Int) -> Bool {
  every at, entry in entries {
    at >= count
      or db.saved_mark((exam_id, entry.student_id, entry.question_id)) == entry.now
      or any later, other in entries {
        at < later
          and other.student_id == entry.student_id
          and other.question_id == entry.question_id
      }
  }
}

fn check_entry(db: State, user: User, exam_id: Str, exam: Exam, entry: Entry) {
  proved require db.teaches_exam(Actor(user), exam_id)

  // Whatever else has happened, a teacher can enter any points that fit over those that they saw.
  spec is_up_to_date = db.saved_mark((exam_id, entry.student_id, entry.question_id)) == entry.was
  spec fits = entry.now is some(given) and exam.setup.fits(entry.question_id, given)
  claim if db.seats.has((exam.class_id, entry.student_id)) and is_up_to_date and fits { succeeds }

  roster.check_in_class(db, exam.class_id, entry.student_id)
  name = db.name_in_class(exam.class_id, entry.student_id)
  question = exam.setup.question(entry.question_id)
    else fail calls.invalid("That question is no longer on this test.")
  if entry.now is some(mark) and mark > whole(question.worth) {
    fail calls.invalid(
      "{name} can't have {plain(mark)} on question {question.label}, which is worth {question.worth}."
    )
  }

  if entry.now is none and db.has_corrections_from(user, exam_id, entry.student_id) {
    fail calls.invalid("{name} has sent a correction, so their points can't be left blank.")
  }

  saved = db.mark(user, (exam_id, entry.student_id, entry.question_id))
  if saved != entry.was and saved != entry.now {
    fail calls.invalid(
      "{name}'s points for question {question.label} have changed since you saw them. Check them, and try again."
    )
  }
}

// Brings the marks into line with a test whose questions have been edited. A removed student's
// can't be mended on the sheet, so one of theirs that no longer fits is dropped.
pub fn refit(edit db: State, user: User, exam_id: Str, exam: Exam) {
  proved require db.teaches_exam(Actor(user), exam_id)
  claim db.only_lost_marks(old db, exam_id)

  // A mark is kept exactly if it still fits.
  claim if succeeds {
    every key: AnswerKey {
      if key.0 == exam_id {
        (db.saved_mark(key) is not none) == has_fitting_mark(old db, exam, key)
      }
    }
  }

  keys = db.marked_keys(user, exam_id)
  for done, key in keys {
    invariant db.only_lost_marks(old db, exam_id)
    invariant every other: AnswerKey {
      if has_fitting_mark(old db, exam, other) { db.saved_mark(other) is not none }
    }

    invariant every at in 0..done {
      db.saved_mark(keys[at]) is none or has_fitting_mark(old db, exam, keys[at])
    }

    (_, student_id, question_id) = key
    if exam.setup.question(question_id) is some(question) {
      if db.mark(user, key) is some(mark) and mark <= whole(question.worth) { continue }
      if db.seats.has((exam.class_id, student_id)) {
        name = db.name_in_class(exam.class_id, student_id)
        fail calls.invalid(
          "{name} has more than {question.worth} on question {question.label}. Lower that first."
        )
      }
    }

    db.set_mark(key, none)
  }
}

spec fn has_fitting_mark(db: State, exam: Exam, key: AnswerKey) -> Bool {
  db.saved_mark(key) is some(mark) and exam.setup.fits(key.2, mark)
}
