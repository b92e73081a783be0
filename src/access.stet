// Who may see and do what. Queries and mutations get their rows from these functions, and don't
// test the user themselves. Marks and corrections come from student_work.stet.
import calls
import server/backend { User }
import server/members { Members }
import ./roles { Actor }
import ./state { AnswerKey, Class, Exam, Seat, State }

// ## Classes

pub fn check_may_start_class(user: User) {
  if not Actor(user).is_teacher() { fail calls.forbidden("Only a teacher can start a class.") }
}

// Returns them by id, oldest first.
pub fn taught_classes(db: State, user: User) -> List<(Text, Class)> {
  started = db.classes.all_with_key(it => it.teacher, user.id).to_list()
  started.filter(((_, class)) => class.is_taught_by(Actor(user)))
}

pub fn joined_classes(db: State, user: User) -> List<(Text, Class)> {
  claim every joined in result { db.has_joined(joined.0, user.id) }
  claim every id: Text {
    if db.has_joined(id, user.id) and db.classes.get(id) is some(class) { result.has((id, class)) }
  }

  seats = db.seats.all_with_key(it => it.student, user.id).keys()
  seats.filter_map(((class_id, _)) => some((class_id, try db.classes.get(class_id))))
}

// Anyone but its teacher is told that it isn't there, so that they can't tell what exists.
pub fn taught_class(db: State, user: User, id: Str) -> Class {
  claim succeeds == db.teaches(Actor(user), id)

  if db.classes.get(id) is some(class) and class.is_taught_by(Actor(user)) { return class }
  fail calls.not_found("That isn't a class that you teach. It may have been deleted.")
}

// Returns them by id, oldest first, but only to an admin.
pub fn stranded_classes(db: State, accounts: Members, user: User) -> List<(Text, Class)> {
  claim succeeds == (user.role >= 5)
  claim if succeeds {
    every id: Text {
      if db.classes.get(id) is some(class) {
        result.has((id, class)) == class.is_stranded(accounts)
      }
    }
  }

  roles.check_at_least(user.role, :admin)
  db.classes.all().to_list().filter(((_, class)) => class.is_stranded(accounts))
}

pub fn stranded_class(db: State, accounts: Members, user: User, id: Str) -> Class {
  roles.check_at_least(user.role, :admin)
  if db.classes.get(id) is some(class) and class.is_stranded(accounts) { return class }
  fail calls.not_found("That isn't a stranded class. It may have been handed on already.")
}

// Returns the id of the class that has this code.
pub fn class_to_join(db: State, user: User, code: Str) -> Text {
  (id, class) = db.classes.find(it => it.code, code)
    else fail calls.invalid("No class has that code. Check it with your teacher.", field: "code")
  if class.teacher_id == user.id {
    fail calls.invalid("You can't join your own class.", field: "code")
  }

  id
}

// Returns them by student id, but only to the class's teacher.
pub fn seats(db: State, user: User, class_id: Str) -> List<(Text, Seat)> {
  claim if succeeds {
    every seat in result { db.seats.get((class_id, seat.0)) == seat.1 }
  }

  claim if succeeds {
    every id: Text {
      if db.seats.has((class_id, id)) { result.any(seat => seat.0 == id) }
    }
  }

  claim if succeeds { result.all_distinct(seat => seat.0) }

  _ = taught_class(db, user, class_id)
  db.seats.all().under(class_id).to_list().map(((key, seat)) => (key.1, seat))
}

// ## Tests

pub fn taught_exam(db: State, user: User, id: Str) -> Exam {
  claim succeeds == db.teaches_exam(Actor(user), id)
  claim if succeeds { db.exams.get(id) == result }

  if db.exams.get(id) is some(exam) and db.teaches(Actor(user), exam.class_id) { return exam }
  fail calls.not_found("That isn't one of your tests. It may have been deleted.")
}

pub fn is_handed_back_to(db: State, user: User, exam: Exam) -> Bool {
  exam.stage is not :draft and db.has_joined(exam.class_id, user.id)
}

pub fn taken_exam(db: State, user: User, id: Str) -> Exam {
  claim succeeds == db.has_been_handed_back(id, user.id)
  claim if succeeds { db.exams.get(id) == result }

  if db.exams.get(id) is some(exam) and is_handed_back_to(db, user, exam) { return exam }
  fail calls.not_found("That test hasn't been handed back to you.")
}

// A mail about a paper only goes to someone who could sign in and open it. So none goes to a listed
// student, whose address nobody has confirmed.
pub fn may_be_mailed(db: State, accounts: Members, exam_id: Str, student_id: Str) -> Bool {
  claim result
    == (db.has_been_handed_back(exam_id, student_id)
      and accounts.get(student_id) is some(account)
      and not account.disabled)

  exam = db.exams.get(exam_id) else return false
  exam.stage is not :draft
    and db.has_joined(exam.class_id, student_id)
    and accounts.get(student_id)?.disabled == false
}

// Those of a class's tests that the user may see, by id, newest first.
pub fn exams_in(db: State, user: User, class_id: Str) -> List<(Text, Exam)> {
  claim every id: Text {
    if db.exams.get(id) is some(exam) and exam.class_id == class_id {
      result.has((id, exam))
        == (db.teaches_exam(Actor(user), id) or db.has_been_handed_back(id, user.id))
    }
  }

  is_teacher = db.teaches(Actor(user), class_id)
  newest_first = db.exams.all_with_key(it => it.class, class_id).reversed().to_list()
  newest_first.filter(((_, exam)) => is_teacher or is_handed_back_to(db, user, exam))
}

// ## Students' work

// The corrections that are waiting for this teacher, from students who are still in the class.
pub fn waiting_keys(db: State, user: User) -> List<AnswerKey> {
  claim every key in result {
    db.teaches_exam(Actor(user), key.0) and db.takes_exam(key.0, key.1)
  }

  var found = List<AnswerKey>()
  for (class_id, _) in taught_classes(db, user) {
    for exam_id in db.exams.all_with_key(it => it.class, class_id).keys() {
      waiting = db.waiting_keys(user, exam_id)
      found.append(waiting.filter(key => db.seats.has((class_id, key.1))))
    }
  }

  found
}
