// Setting up a test, handing it back and closing it.
import calls { Edit, Seen }
import server/backend { Now, Tx, User }
import ../share/scoring { Timing }
import ./access
import ./marks
import ./setup { Setup, only_worths_matter }
import ./state { AnswerKey, Exam, State }

pub type Stage = state.Stage

pub data ExamDetails {
  key id: Text,
  class_id: Text,
  class_name: Text,
  setup: Setup,
  stage: Stage,
  timing: Timing,
  has_corrections: Bool,
}

export query show(user: User, db: State, now: Now, id: Text) -> ExamDetails {
  claim if succeeds { db.exams.get(id)?.timing(now) == result.timing }

  exam = access.taught_exam(db, user, id)
  Exam { class_id, setup, stage } = exam
  ExamDetails {
    id,
    class_id,
    class_name: access.taught_class(db, user, class_id).name,
    setup,
    stage,
    timing: exam.timing(now),
    has_corrections: db.has_corrections(user, id),
  }
}

export mutation add(user: User, edit db: State, edit tx: Tx, class_id: Text, setup: Setup) -> Text {
  _ = access.taught_class(db, user, class_id)
  check_questions(setup)
  check_deadline(setup, tx.now)
  id = tx.new_id()
  db.exams.insert(id, Exam { class_id, setup })
  id
}

export mutation update(
  user: User,
  edit db: State,
  edit tx: Tx,
  id: Text,
  change: Edit<Setup>,
) -> Setup {
  claim if succeeds { db.exams.get(id)?.setup == result }

  // An edit only costs the points that no longer fit this test.
  claim if succeeds {
    every key: AnswerKey {
      if (old db).saved_mark(key) is some(mark) and (key.0 != id or result.fits(key.2, mark)) {
        db.saved_mark(key) == mark
      }
    }
  }

  exam = access.taught_exam(db, user, id)
  setup = change.over(exam.setup)
  check_questions(setup)
  if setup.deadline != exam.setup.deadline { check_deadline(setup, tx.now) }
  if db.has_corrections(user, id) { check_no_worse(exam.setup, setup) }

  // This is why the points still fit when `refit` is skipped.
  proof only_worths_matter(exam.setup, setup)
  edited = Exam { ..exam, setup }
  if setup.worths() != exam.setup.worths() { marks.refit(edit db, user, id, edited) }
  db.exams.put(id, edited)
  setup
}

fn check_questions(setup: Setup) {
  claim if succeeds { setup.questions.all_distinct(question => question.id) }

  var ids = Set<Int>(), labels = Set<Text>()
  for question in setup.questions {
    label = question.label.trim()
    if ids.has(question.id) or labels.has(label) {
      fail calls.invalid("Question {label} is on this test twice.")
    }

    ids.add(question.id)
    labels.add(label)
  }
}

fn check_deadline(setup: Setup, now: Moment) {
  if setup.is_overdue(now) {
    fail calls.invalid("That time has already passed.", field: "deadline")
  }
}

// Students have begun work on the strength of the old terms.
fn check_no_worse(was: Setup, now: Setup) {
  if now.terms.share < was.terms.share or now.terms.ceiling < was.terms.ceiling {
    fail calls.invalid(
      "Students have sent corrections, so the share and the ceiling can only go up."
    )
  }

  if now.worths() != was.worths() {
    fail calls.invalid(
      "Students have sent corrections, so the questions and their points are fixed."
    )
  }
}

export mutation set_stage(user: User, edit db: State, id: Text, seen: Seen<Stage>, stage: Stage) {
  exam = access.taught_exam(db, user, id)
  seen.check_unchanged(exam.stage)
  if stage is :draft and db.has_corrections(user, id) {
    fail calls.invalid("Students have sent corrections, so this test can't be hidden.")
  }

  db.exams.put(id, Exam { ..exam, stage })
}

export mutation delete(user: User, edit db: State, id: Text) {
  claim every key: AnswerKey {
    key.0 == id or db.saved_mark(key) == (old db).saved_mark(key)
  }

  _ = access.taught_exam(db, user, id)
  if db.has_corrections(user, id) {
    fail calls.invalid("Students have sent corrections, so this test can't be deleted.")
  }

  for key in db.marked_keys(user, id) { db.set_mark(key, none) }
  db.exams.remove(id)
}
