// The rules about how saved rows may change. `State.rules` holds every change to each of them.
// They're inline so that the prover can follow them through a mutation's loops.
part of state

inline fn sets_own_name(before: State, after: State, actor: Actor) -> Bool {
  actor.is_teacher() or after.names.all_changes(before.names, (id, _, _) => id == actor.id)
}

inline fn changes_own_classes(
  before: State,
  after: State,
  actor: Actor,
  accounts: Members,
) -> Bool {
  after.classes.all_changes(before.classes, (id, old_class, new_class) => {
    if old_class is some(was) and new_class is some(now) and now.teacher_id != was.teacher_id {
      return may_hand_on(after, actor, accounts, id, was, now)
    }

    old_class?.is_taught_by(actor) != false and new_class?.is_taught_by(actor) != false
  })
}

// An admin gives a stranded class, as it was, to someone who may teach it and isn't on its roster.
fn may_hand_on(
  after: State,
  actor: Actor,
  accounts: Members,
  id: Str,
  was: Class,
  now: Class,
) -> Bool {
  actor.is_admin()
    and was.is_stranded(accounts)
    and now == Class { ..was, teacher_id: now.teacher_id }
    and accounts.get(now.teacher_id) is some(heir)
    and roles.may_take_class(heir)
    and not after.seats.has((id, now.teacher_id))
    and after.student_with_address(id, heir.name) is none
}

inline fn changes_own_exams(before: State, after: State, actor: Actor) -> Bool {
  after.exams.all_old_rows(before.exams, exam => before.teaches(actor, exam.class_id))
    and after.exams.all_new_values(
      before.exams,
      exam => exam.class_id,
      id => after.teaches(actor, id),
    )
}

// ## Seats

// What has happened to one row of a roster. When a student takes a listed row, that row is
// `removed`, and the new one under their account's id is `took_listed_row`.
type SeatChange =
  | listed(now: Seat)
  | joined(now: Seat)
  | took_listed_row(now: Seat, listed_id: Text)
  | edited(was: Seat, now: Seat)
  | removed

fn seat_change(old_seat: Seat?, new_seat: Seat?) -> SeatChange {
  match (old_seat, new_seat) {
    (_, none) => :removed
    (some(was), some(now)) => :edited(was, now)
    (none, some(now)) if now.is_listed => :listed(now)
    (none, some(now)) => if now.listed_id is some(id) {
      :took_listed_row(now, id)
    } else {
      :joined(now)
    }
  }
}

inline fn seats_are_chosen(before: State, after: State, actor: Actor, accounts: Members) -> Bool {
  after.seats.all_changes(before.seats, (key, old_seat, new_seat) => {
    (class_id, student_id) = key
    match seat_change(old_seat, new_seat) {
      :listed(now) => may_list(before, actor, accounts, class_id, now)
      :joined(_) | :took_listed_row(_, _) =>
        student_id == actor.id and may_join(after, actor, class_id)
      :edited(was, now) => now.is_listed == was.is_listed
        and now.listed_id == was.listed_id
        and (now.email == was.email or may_list(before, actor, accounts, class_id, now))
      :removed =>
        before.teaches(actor, class_id) or taken_row(before, after, actor, class_id) == student_id
    }
  })
}

// Only the teacher chooses a listed row's address, and it can't be their own.
fn may_list(before: State, actor: Actor, accounts: Members, class_id: Str, seat: Seat) -> Bool {
  seat.is_listed and before.teaches(actor, class_id) and not is_address_of(accounts, actor.id, seat)
}

// A teacher with a seat in their own class could accept their own corrections.
fn may_join(after: State, actor: Actor, class_id: Str) -> Bool {
  after.classes.get(class_id) is some(class) and class.teacher_id != actor.id
}

fn is_address_of(accounts: Members, id: Str, seat: Seat) -> Bool {
  accounts.get(id) is some(account) and seat.has_address(account.name)
}

// Returns the id of the listed row that the actor takes, if they join this class in this change.
fn taken_row(before: State, after: State, actor: Actor, class_id: Str) -> Text? {
  if before.seats.has((class_id, actor.id)) { return none }
  (try after.seats.get((class_id, actor.id))).listed_id
}

inline fn listed_rows_go_to_their_owners(before: State, after: State, accounts: Members) -> Bool {
  after.seats.all_changes(before.seats, (key, old_seat, new_seat) => {
    match seat_change(old_seat, new_seat) {
      :took_listed_row(_, listed_id) => goes_to_its_owner(before, after, accounts, key, listed_id)

      // Calling the new row listed is no way around this.
      :listed(now) => now.listed_id is not some(listed_id)
        or goes_to_its_owner(before, after, accounts, key, listed_id)
      :joined(_) | :edited(_, _) | :removed => true
    }
  })
}

// Whether a listed row has given way to the seat at `key`, whose account has that row's address.
fn goes_to_its_owner(
  before: State,
  after: State,
  accounts: Members,
  key: (Text, Text),
  listed_id: Str,
) -> Bool {
  (class_id, student_id) = key
  before.seats.get((class_id, listed_id)) is some(listed)
    and listed.is_listed
    and is_address_of(accounts, student_id, listed)
    and not after.seats.has((class_id, listed_id))
}

inline fn teachers_change_seat_names(before: State, after: State, actor: Actor) -> Bool {
  after.seats.all_changes(before.seats, (key, old_seat, new_seat) => {
    (class_id, student_id) = key
    match seat_change(old_seat, new_seat) {
      :listed(now) => now.name is not none
      :joined(now) => now.name == before.names.get(student_id)
      :took_listed_row(now, listed_id) => now.name == before.seats.get((class_id, listed_id))?.name

      // This was saved before seats had names, and `roster.name_old_seats` gives it the account's.
      :edited(was, now) if was.name is none => now.name == before.names.get(student_id)
      :edited(was, now) =>
        now.name is not none and (now.name == was.name or before.teaches(actor, class_id))
      :removed => true
    }
  })
}

// ## Marks

inline fn marks_own_exams(before: State, after: State, actor: Actor) -> Bool {
  after.marks.all_changes(before.marks, (key, _, _) => {
    before.teaches_exam(actor, key.0) or follows_its_student(before, after, actor, key)
  })
}

// Whether this is either end of a mark's move from a listed row to the student who takes that row.
fn follows_its_student(before: State, after: State, actor: Actor, key: AnswerKey) -> Bool {
  (exam_id, student_id, question_id) = key
  exam = before.exams.get(exam_id) else return false
  listed_id = taken_row(before, after, actor, exam.class_id) else return false
  source: AnswerKey = (exam_id, listed_id, question_id)
  target: AnswerKey = (exam_id, actor.id, question_id)
  (student_id == listed_id or student_id == actor.id)
    and before.marks.get(source) is some(was)
    and after.marks.get(target) is some(now)
    and contents(now) == contents(was)
    and not after.marks.has(source)
    and not before.marks.has(target)
}

// Either a new mark or an edit of its question could break this.
inline fn marks_fit(before: State, after: State) -> Bool {
  after.marks.all_changes(before.marks, (key, _, _) => mark_fits(after, key))
    and after.exams.all_changes(before.exams, (id, _, _) => {
      after.marks.all().under(id).keys().all(key => mark_fits(after, key))
    })
}

fn mark_fits(db: State, key: AnswerKey) -> Bool {
  (exam_id, student_id, question_id) = key
  stored = db.marks.get(key) else return true
  question = db.exams.get(exam_id)?.setup.question(question_id) else return false
  stored.owner == student_id and contents(stored) <= whole(question.worth)
}

// Every change is proved to keep this true, so `marks_fit` never has one to refuse.
pub spec fn State.all_marks_fit(self) -> Bool {
  every key: AnswerKey {
    if @marks.row(key) is some(stored) {
      stored.owner == key.1
        and @exams.row(key.0) is some(exam)
        and exam.setup.fits(key.2, contents(stored))
    }
  }
}

pub proof fn marks_fit_at_first() { claim State {}.all_marks_fit() }

// A rule may look inside anyone's row. main.stet makes sure that no query can call this.
fn contents<T: Copy + Owned>(stored: Private<T>) -> T {
  stored.read(private_rows.read_as(stored.owner)) else panic("its owner can read it")
}

// ## Corrections

inline fn keeps_history(before: State, after: State) -> Bool {
  after.corrections.all_changes(before.corrections, (_, old_row, new_row) => {
    match (old_row, new_row) {
      (_, none) => false
      (none, some(now)) => contents(now).earlier.is_empty() and contents(now).review is none
      (some(was), some(now)) => is_next_step(contents(was), contents(now))
    }
  })
}

// One that's waiting can get a review, and one that was sent back can get another attempt. Nothing
// follows an acceptance.
fn is_next_step(was: Correction, now: Correction) -> Bool {
  review = was.review else return now.earlier == was.earlier and now.latest == was.latest
  review.verdict is :sent_back
    and now.review is none
    and now.earlier == was.earlier + [Round { attempt: was.latest, review }]
}

inline fn has_right_authors(before: State, after: State, actor: Actor) -> Bool {
  after.corrections.all_changes(before.corrections, (key, _, new_row) => {
    (exam_id, student_id, _) = key
    row = new_row else return true
    if row.owner != student_id { return false }
    if contents(row).review is none {
      actor.id == student_id
    } else {
      before.teaches_exam(actor, exam_id)
    }
  })
}

inline fn sends_when_allowed(before: State, after: State, now: Moment) -> Bool {
  after.corrections.all_changes(before.corrections, (key, old_row, new_row) => {
    row = new_row else return true
    if contents(row).review is not none { return true }

    (exam_id, _, question_id) = key
    exam = before.exams.get(exam_id) else return false
    question = exam.setup.question(question_id) else return false
    mark = before.marks.get(key) else return false
    is_late = old_row is none and exam.setup.deadline is some(deadline) and now > deadline
    exam.stage is :open and not is_late and contents(mark) < whole(question.worth)
  })
}

inline fn senders_are_in_class(before: State, after: State) -> Bool {
  after.corrections.all_changes(before.corrections, (key, _, new_row) => {
    row = new_row else return true
    if contents(row).review is not none { return true }

    (exam_id, student_id, _) = key
    exam = before.exams.get(exam_id) else return false
    before.has_joined(exam.class_id, student_id) and before.is_all_entered(exam_id, student_id)
  })
}

inline fn keeps_terms(before: State, after: State) -> Bool {
  after.exams.all_changes(before.exams, (id, old_exam, new_exam) => {
    was = old_exam else return true
    if not before.is_corrected(id) { return true }
    now = new_exam else return false
    (now.stage is not :draft or was.stage is :draft)
      and now.class_id == was.class_id
      and now.setup.terms.share >= was.setup.terms.share
      and now.setup.terms.ceiling >= was.setup.terms.ceiling
      and now.setup.worths() == was.setup.worths()
  })
}
