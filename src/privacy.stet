// Proves that a student's work makes no difference to what a query tells anyone but them and their
// teacher, even by a count, an order or a refusal. Nothing calls this code. Each function asks
// the same thing of two stores, so add one for each new query.
import server/backend { Now, User }
import server/members { Members }
import ./class_list
import ./exams
import ./home
import ./marks
import ./papers
import ./points_preview
import ./reminders
import ./results
import ./reviews
import ./roles { Actor }
import ./roster
import ./state { AnswerKey, State }
import ./stranded

type Outcome<T, E> = replied(T) | refused(E)

fn outcome<T, E>(ask: fn() -> T fails E) -> Outcome<T, E> {
  :replied(ask() catch refusal { return :refused(refusal) })
}

// ## Whoever asks

pub fn own_paper(one: State, other: State, user: User, now: Now, exam_id: Text) -> ProofOnly<Bool>
    fails nothing {
  proved require one.differs_only_in_others_work(other, user)
  claim result

  proof same_work(one, other, user, exam_id, user.id)
  first = outcome(() => papers.mine(user, one, now, exam_id))
  second = outcome(() => papers.mine(user, other, now, exam_id))
  proof_only(identical(first, second))
}

pub fn own_classes(one: State, other: State, user: User, now: Now) -> ProofOnly<Bool>
    fails nothing {
  proved require one.differs_only_in_others_work(other, user)
  claim result

  prove every id: Text { has_same_work(one, other, id, user.id) }

  prove every id: Text {
    identical(home.saved_tiles(one, user, now, id), home.saved_tiles(other, user, now, id))
  }

  first = outcome(() => home.attended(user, one, now))
  second = outcome(() => home.attended(user, other, now))
  proof_only(identical(first, second))
}

pub fn students_paper(
  one: State,
  other: State,
  user: User,
  now: Now,
  exam_id: Text,
  student_id: Text,
) -> ProofOnly<Bool> fails nothing {
  proved require one.differs_only_in_others_work(other, user)
  claim result

  proof same_work(one, other, user, exam_id, student_id)
  first = outcome(() => papers.of_student(user, one, now, exam_id, student_id))
  second = outcome(() => papers.of_student(user, other, now, exam_id, student_id))
  proof_only(identical(first, second))
}

pub fn desk_detail(
  one: State,
  other: State,
  user: User,
  now: Now,
  key: AnswerKey,
) -> ProofOnly<Bool> fails nothing {
  proved require one.differs_only_in_others_work(other, user)
  claim result

  proof same_work(one, other, user, key.0, key.1)
  first = outcome(() => reviews.show(user, one, now, key.0, key.1, key.2))
  second = outcome(() => reviews.show(user, other, now, key.0, key.1, key.2))
  proof_only(identical(first, second))
}

pub fn exam_details(
  one: State,
  other: State,
  user: User,
  now: Now,
  exam_id: Text,
) -> ProofOnly<Bool> fails nothing {
  proved require one.differs_only_in_others_work(other, user)
  claim result

  first = outcome(() => exams.show(user, one, now, exam_id))
  second = outcome(() => exams.show(user, other, now, exam_id))
  proof_only(identical(first, second))
}

pub fn points_sheet(one: State, other: State, user: User, exam_id: Text) -> ProofOnly<Bool>
    fails nothing {
  proved require one.differs_only_in_others_work(other, user)
  claim result

  first = outcome(() => marks.sheet(user, one, exam_id))
  second = outcome(() => marks.sheet(user, other, exam_id))
  proof_only(identical(first, second))
}

pub fn class_roster(one: State, other: State, user: User, class_id: Text) -> ProofOnly<Bool>
    fails nothing {
  proved require one.differs_only_in_others_work(other, user)
  claim result

  first = outcome(() => roster.show(user, one, class_id))
  second = outcome(() => roster.show(user, other, class_id))
  proof_only(identical(first, second))
}

pub fn stranded_list(one: State, other: State, accounts: Members, user: User) -> ProofOnly<Bool>
    fails nothing {
  proved require one.differs_only_in_others_work(other, user)
  claim result

  first = outcome(() => stranded.list_in(one, accounts, user))
  second = outcome(() => stranded.list_in(other, accounts, user))
  proof_only(identical(first, second))
}

// ## When anyone but the test's teacher asks

pub fn exam_results(one: State, other: State, user: User, exam_id: Text) -> ProofOnly<Bool>
    fails nothing {
  proved require one.differs_only_in_others_work(other, user)
  proved require not one.teaches_exam(Actor(user), exam_id)
  claim result

  students = outcome(() => results.by_student(user, one, exam_id))
  other_students = outcome(() => results.by_student(user, other, exam_id))
  questions = outcome(() => results.by_question(user, one, exam_id))
  other_questions = outcome(() => results.by_question(user, other, exam_id))
  proof_only(identical(students, other_students) and identical(questions, other_questions))
}

pub fn points_to_import(
  one: State,
  other: State,
  user: User,
  exam_id: Text,
  text: Text,
) -> ProofOnly<Bool> fails nothing {
  proved require one.differs_only_in_others_work(other, user)
  proved require not one.teaches_exam(Actor(user), exam_id)
  claim result

  first = outcome(() => points_preview.show(user, one, exam_id, text))
  second = outcome(() => points_preview.show(user, other, exam_id, text))
  proof_only(identical(first, second))
}

pub fn students_to_remind(
  one: State,
  other: State,
  accounts: Members,
  user: User,
  now: Now,
  exam_id: Text,
) -> ProofOnly<Bool> fails nothing {
  proved require one.differs_only_in_others_work(other, user)
  proved require not one.teaches_exam(Actor(user), exam_id)
  claim result

  first = outcome(() => reminders.preview_in(one, accounts, user, now, exam_id))
  second = outcome(() => reminders.preview_in(other, accounts, user, now, exam_id))
  proof_only(identical(first, second))
}

// ## When anyone but the class's teacher asks

pub fn list_to_import(
  one: State,
  other: State,
  accounts: Members,
  user: User,
  class_id: Text,
  text: Text,
) -> ProofOnly<Bool> fails nothing {
  proved require one.differs_only_in_others_work(other, user)
  proved require not one.teaches(Actor(user), class_id)
  claim result

  first = outcome(() => class_list.preview_in(one, accounts, user, class_id, text))
  second = outcome(() => class_list.preview_in(other, accounts, user, class_id, text))
  proof_only(identical(first, second))
}

// ## When a student asks

pub fn teachers_lists(db: State, user: User) -> Bool {
  proved require user.role < 1
  claim succeeds and result

  home.taught(user, db).is_empty()
    and reviews.list(user, db).is_empty()
    and reviews.count(user, db) == 0
}

// ## Lemmas

proof fn same_work(one: State, other: State, user: User, exam_id: Str, student_id: Str) {
  require one.differs_only_in_others_work(other, user)
  claim if student_id == user.id or one.teaches_exam(Actor(user), exam_id) {
    has_same_work(one, other, exam_id, student_id)
  }
}

spec fn has_same_work(one: State, other: State, exam_id: Str, student_id: Str) -> Bool {
  one.has_every_mark(exam_id, student_id) == other.has_every_mark(exam_id, student_id)
    and identical(
      papers.saved_answers(one, exam_id, student_id),
      papers.saved_answers(other, exam_id, student_id),
    )
    and identical(
      papers.saved_score(one, exam_id, student_id),
      papers.saved_score(other, exam_id, student_id),
    )
}
