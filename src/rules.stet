// The rules about how saved rows may change. `State.rules` holds every change to each of them.
// They're inline so that the prover can follow them through a mutation's loops.
part of state

inline fn sets_own_name(before: State, after: State, actor: Actor) -> Bool {
  actor.is_teacher() or after.names.all_changes(before.names, (id, _, _) => id == actor.id)
}

inline fn changes_own_classes(
  before: State,
  after: State,
  actor: Actor,
  accounts: Members,
) -> Bool {
  after.classes.all_changes(before.classes, (id, old_class, new_class) => {
    if old_class is some(was) and new_class is some(now) and now.teacher_id != was.teacher_id {
      return actor.is_admin()
        and is_handed_on(was, now, accounts)
        and not after.seats.has((id, now.teacher_id))
        and accounts.get(now.teacher_id) is some(heir)
        and after.student_with_address(id, heir.name) is none
    }

    old_class?.is_taught_by(actor) != false and new_class?.is_taught_by(actor) != false
  })
}

fn is_handed_on(was: Class, now: Class, accounts: Members) -> Bool {
  was.is_stranded(accounts)
    and now == Class { ..was, teacher_id: now.teacher_id }
    and accounts.get(now.teacher_id) is some(heir)
    and roles.may_take_class(heir)
}

inline fn seats_are_chosen(before: State, after: State, actor: Actor, accounts: Members) -> Bool {
  after.seats.all_changes(before.seats, (key, old_seat, new_seat) => {
    (class_id, student_id) = key
    is_teacher = before.teaches(actor, class_id)
    now = new_seat else return is_teacher or taken_row(before, after, actor, class_id) == student_id
    if old_seat is some(was) {
      if now.is_listed != was.is_listed or now.listed_id != was.listed_id { return false }
      if now.email == was.email { return true }
    }

    if now.is_listed {
      return is_teacher and not is_address_of(accounts, actor.id, now)
    }

    // A teacher with a seat in their own class could accept their own corrections.
    old_seat is none
      and student_id == actor.id
      and after.classes.get(class_id) is some(class)
      and class.teacher_id != actor.id
  })
}

fn is_address_of(accounts: Members, id: Str, seat: Seat) -> Bool {
  accounts.get(id) is some(account) and seat.has_address(account.name)
}

// Returns the id of the listed row that the actor takes, if they join this class in this change.
fn taken_row(before: State, after: State, actor: Actor, class_id: Str) -> Text? {
  if before.seats.has((class_id, actor.id)) { return none }
  (try after.seats.get((class_id, actor.id))).listed_id
}

inline fn listed_rows_go_to_their_owners(before: State, after: State, accounts: Members) -> Bool {
  after.seats.all_changes(before.seats, (key, old_seat, new_seat) => {
    (class_id, student_id) = key
    now = new_seat else return true
    listed_id = now.listed_id else return true
    if old_seat is not none { return true }
    before.seats.get((class_id, listed_id)) is some(listed)
      and listed.is_listed
      and is_address_of(accounts, student_id, listed)
      and not after.seats.has((class_id, listed_id))
  })
}

inline fn teachers_change_seat_names(before: State, after: State, actor: Actor) -> Bool {
  after.seats.all_changes(before.seats, (key, old_seat, new_seat) => {
    (class_id, student_id) = key
    now = new_seat else return true
    if old_seat is none and now.is_listed { return now.name is not none }
    if old_seat is none and now.listed_id is some(listed_id) {
      return now.name == before.seats.get((class_id, listed_id))?.name
    }

    old_name = old_seat?.name else return now.name == before.names.get(student_id)
    now.name is some(name) and (name == old_name or before.teaches(actor, class_id))
  })
}

inline fn changes_own_exams(before: State, after: State, actor: Actor) -> Bool {
  after.exams.all_old_rows(before.exams, exam => before.teaches(actor, exam.class_id))
    and after.exams.all_new_values(
      before.exams,
      exam => exam.class_id,
      id => after.teaches(actor, id),
    )
}

// ## Marks

inline fn marks_own_exams(before: State, after: State, actor: Actor) -> Bool {
  after.marks.all_changes(before.marks, (key, _, _) => {
    before.teaches_exam(actor, key.0) or follows_its_student(before, after, actor, key)
  })
}

// Whether this is either end of a mark's move from a listed row to the student who takes that row.
fn follows_its_student(before: State, after: State, actor: Actor, key: AnswerKey) -> Bool {
  (exam_id, student_id, question_id) = key
  exam = before.exams.get(exam_id) else return false
  listed_id = taken_row(before, after, actor, exam.class_id) else return false
  source: AnswerKey = (exam_id, listed_id, question_id)
  target: AnswerKey = (exam_id, actor.id, question_id)
  (student_id == listed_id or student_id == actor.id)
    and before.marks.get(source) is some(was)
    and after.marks.get(target) is some(now)
    and contents(now) == contents(was)
    and not after.marks.has(source)
    and not before.marks.has(target)
}

// Either a new mark or an edit of its question could break this.
inline fn marks_fit(before: State, after: State) -> Bool {
  after.marks.all_changes(before.marks, (key, _, _) => mark_fits(after, key))
    and after.exams.all_changes(before.exams, (id, _, _) => {
      after.marks.all().under(id).keys().all(key => mark_fits(after, key))
    })
}

fn mark_fits(db: State, key: AnswerKey) -> Bool {
  (exam_id, student_id, question_id) = key
  stored = db.marks.get(key) else return true
  question = db.exams.get(exam_id)?.setup.question(question_id) else return false
  stored.owner == student_id and contents(stored) <= whole(question.worth)
}

// Every change is proved to keep this true, so `marks_fit` never has one to refuse.
pub spec fn State.all_marks_fit(self) -> Bool {
  every key: AnswerKey {
    if @marks.row(key) is some(stored) {
      stored.owner == key.1
        and @exams.row(key.0) is some(exam)
        and exam.setup.fits(key.2, contents(stored))
    }
  }
}

pub proof fn marks_fit_at_first() { claim State {}.all_marks_fit() }

// A rule may look inside anyone's row. main.stet makes sure that no query can call this.
fn contents<T: Copy + Owned>(stored: Private<T>) -> T {
  stored.read(private_rows.read_as(stored.owner)) else panic("its owner can read it")
}

// ## Corrections

inline fn keeps_history(before: State, after: State) -> Bool {
  after.corrections.all_changes(before.corrections, (_, old_row, new_row) => {
    match (old_row, new_row) {
      (_, none) => false
      (none, some(now)) => contents(now).earlier.is_empty() and contents(now).review is none
      (some(was), some(now)) => is_next_step(contents(was), contents(now))
    }
  })
}

// One that's waiting can get a review, and one that was sent back can get another attempt. Nothing
// follows an acceptance.
fn is_next_step(was: Correction, now: Correction) -> Bool {
  review = was.review else return now.earlier == was.earlier and now.latest == was.latest
  review.verdict is :sent_back
    and now.review is none
    and now.earlier == was.earlier + [Round { attempt: was.latest, review }]
}

inline fn has_right_authors(before: State, after: State, actor: Actor) -> Bool {
  after.corrections.all_changes(before.corrections, (key, _, new_row) => {
    (exam_id, student_id, _) = key
    row = new_row else return true
    if row.owner != student_id { return false }
    if contents(row).review is none {
      actor.id == student_id
    } else {
      before.teaches_exam(actor, exam_id)
    }
  })
}

inline fn sends_when_allowed(before: State, after: State, now: Moment) -> Bool {
  after.corrections.all_changes(before.corrections, (key, old_row, new_row) => {
    row = new_row else return true
    if contents(row).review is not none { return true }

    (exam_id, _, question_id) = key
    exam = before.exams.get(exam_id) else return false
    question = exam.setup.question(question_id) else return false
    mark = before.marks.get(key) else return false
    is_late = old_row is none and exam.setup.deadline is some(deadline) and now > deadline
    exam.stage is :open and not is_late and contents(mark) < whole(question.worth)
  })
}

inline fn senders_are_in_class(before: State, after: State) -> Bool {
  after.corrections.all_changes(before.corrections, (key, _, new_row) => {
    row = new_row else return true
    if contents(row).review is not none { return true }

    (exam_id, student_id, _) = key
    exam = before.exams.get(exam_id) else return false
    before.has_joined(exam.class_id, student_id) and before.is_all_entered(exam_id, student_id)
  })
}

inline fn keeps_terms(before: State, after: State) -> Bool {
  after.exams.all_changes(before.exams, (id, old_exam, new_exam) => {
    was = old_exam else return true
    if not before.is_corrected(id) { return true }
    now = new_exam else return false
    (now.stage is not :draft or was.stage is :draft)
      and now.class_id == was.class_id
      and now.setup.terms.share >= was.setup.terms.share
      and now.setup.terms.ceiling >= was.setup.terms.ceiling
      and now.setup.worths() == was.setup.worths()
  })
}
