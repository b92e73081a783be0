// Who may see and do what. Queries and mutations get their rows from these functions, and don't
// test the user themselves.
import calls
import server/backend { User }
import server/private_rows
import ../share/points { Mark }
import ../share/correction { Correction }
import ./roles { Actor }
import ./state { AnswerKey, Class, Exam, Seat, State }

fn actor(user: User) -> Actor { Actor { id: user.id, rank: user.role } }

// ## Classes

pub fn check_may_start_class(user: User) {
  if not actor(user).is_teacher() { fail calls.forbidden("Only a teacher can start a class.") }
}

// Returns them by id, oldest first.
pub fn taught_classes(db: State, user: User) -> List<(Text, Class)> {
  started = db.classes.all_with_key(it => it.teacher, user.id).to_list()
  started.filter(((_, class)) => class.is_taught_by(actor(user)))
}

pub fn joined_classes(db: State, user: User) -> List<(Text, Class)> {
  seats = db.seats.all_with_key(it => it.student, user.id).keys()
  seats.filter_map(((class_id, _)) => some((class_id, try db.classes.get(class_id))))
}

// Anyone but its teacher is told that it isn't there, so that they can't tell what exists.
pub fn taught_class(db: State, user: User, id: Str) -> Class {
  claim succeeds == db.teaches(actor(user), id)

  if db.classes.get(id) is some(class) and class.is_taught_by(actor(user)) { return class }
  fail calls.not_found("That isn't a class that you teach. It may have been deleted.")
}

// Returns the id of the class that has this code.
pub fn class_to_join(db: State, user: User, code: Str) -> Text {
  (id, class) = db.classes.find(it => it.code, code)
    else fail calls.invalid("No class has that code. Check it with your teacher.", field: "code")
  if class.teacher_id == user.id {
    fail calls.invalid("You can't join a class that you started.", field: "code")
  }

  id
}

// Returns them by student id, but only to the class's teacher.
pub fn seats(db: State, user: User, class_id: Str) -> List<(Text, Seat)> {
  _ = taught_class(db, user, class_id)
  db.seats.all().under(class_id).map(row => (row.key().1, row.value()))
}

// ## Tests

pub fn taught_exam(db: State, user: User, id: Str) -> Exam {
  claim succeeds == db.teaches_exam(actor(user), id)

  if db.exams.get(id) is some(exam) and db.teaches(actor(user), exam.class_id) { return exam }
  fail calls.not_found("That isn't one of your tests. It may have been deleted.")
}

fn is_handed_back_to(db: State, user: User, exam: Exam) -> Bool {
  exam.stage is not :draft and db.seats.has((exam.class_id, user.id))
}

pub fn taken_exam(db: State, user: User, id: Str) -> Exam {
  if db.exams.get(id) is some(exam) and is_handed_back_to(db, user, exam) { return exam }
  fail calls.not_found("That test hasn't been handed back to you.")
}

// Those of a class's tests that the user may see, by id, newest first.
pub fn exams_in(db: State, user: User, class_id: Str) -> List<(Text, Exam)> {
  is_teacher = db.teaches(actor(user), class_id)
  newest_first = db.exams.all_with_key(it => it.class, class_id).reversed().to_list()
  newest_first.filter(((_, exam)) => is_teacher or is_handed_back_to(db, user, exam))
}

// ## Students' work

fn may_see_work(db: State, user: User, exam_id: Str, student_id: Str) -> Bool {
  // Nobody sees another's work, unless they're a teacher and the class is theirs.
  claim if result and student_id != user.id {
    user.role >= 1
      and db.exams.get(exam_id) is some(it)
      and db.classes.get(it.class_id)?.teacher_id == user.id
  }

  // A student sees nothing before the test is handed back.
  claim if result and user.role < 1 { db.exams.get(exam_id) is some(it) and it.stage != :draft }

  exam = db.exams.get(exam_id) else return false
  db.teaches(actor(user), exam.class_id)
    or (student_id == user.id and is_handed_back_to(db, user, exam))
}

// Returns none if it hasn't been entered, or if the user may not see it.
pub fn mark(db: State, user: User, key: AnswerKey) -> Mark? {
  claim if result is not none { may_see_work(db, user, key.0, key.1) }

  (exam_id, student_id, _) = key
  if not may_see_work(db, user, exam_id, student_id) { return none }
  stored = try db.marks.get(key)
  some(stored.read(private_rows.read_as(student_id)) else panic("a row is under its owner's id"))
}

// Returns none if there isn't one, or if the user may not see it.
pub fn correction(db: State, user: User, key: AnswerKey) -> Correction? {
  claim if result is not none { may_see_work(db, user, key.0, key.1) }

  (exam_id, student_id, _) = key
  if not may_see_work(db, user, exam_id, student_id) { return none }
  stored = try db.corrections.get(key)
  some(stored.read(private_rows.read_as(student_id)) else panic("a row is under its owner's id"))
}

// The corrections that are waiting for this teacher, from students who are still in the class.
pub fn waiting_keys(db: State, user: User) -> List<AnswerKey> {
  var found = List<AnswerKey>()
  for (class_id, _) in taught_classes(db, user) {
    for exam_id in db.exams.all_with_key(it => it.class, class_id).keys() {
      waiting = db.corrections.all_with_key(it => it.waiting, exam_id).keys()
      found.append(waiting.filter(key => db.seats.has((class_id, key.1))))
    }
  }

  found
}
