// These tests break each rule on purpose. The mutations never do, so nothing else would notice if a
// rule were weakened or removed.
import server/members
import server/saved_state
import server/scenarios
import ../share/points { Mark }
import ../share/correction { Attempt, Review, Verdict, Work }
import ./roles { Role }
import ./setup { Question, Setup }
import ./state { Class, Exam, Seat }

// Tess teaches Algebra to Ann, who has 6 of 10 and 5 of 5 on a quiz. Theo is another teacher.
fn school() -> State {
  var db = State {}
  for id in ["ann", "bo", "tess", "theo"] { db.names.insert(id, "Someone") }
  db.classes.insert("algebra", class_of("tess", code: "OLD"))
  db.seats.insert(("algebra", "ann"), anns_seat)
  db.exams.insert("quiz", quiz())
  put_mark(edit db, 1, 6)
  put_mark(edit db, 2, 5)
  db
}

fn put_mark(edit db: State, question_id: Int, mark: Mark) {
  db.marks.put(("quiz", "ann", question_id), Private("ann", mark))
}

fn quiz() -> Exam {
  questions: List<Question> = [
    Question { id: 1, label: "1", worth: 10 },
    Question { id: 2, label: "2", worth: 5 },
  ]
  Exam { class_id: "algebra", setup: Setup { title: "Quiz", questions }, stage: :open }
}

const seat = Seat { email: "someone@example.com", name: "Someone" }
const anns_seat = Seat { ..seat, email: "ann@example.com" }
const listed_cy = Seat { email: "cy@example.com", name: "Cy", is_listed: true }

fn class_of(teacher_id: Str, code: Str = "NEW") -> Class {
  Class { name: "Algebra", teacher_id, code }
}

// Returns whether the rules let `user_id` make this edit.
fn allows(before: State, user_id: Str, make_edit: fn(edit State)) -> Bool {
  role: Role = if user_id is "tess" | "theo" { :teacher } else { :student }
  var after = copy before, tx = saved_state.fake_tx(user_id, Moment.epoch(), role.rank())
  make_edit(edit after)
  saved_state.run_rules(before, after, edit tx)
  tx.broken_rule is none
}

test "only a teacher can set someone else's name" {
  expect allows(school(), each("ann", "tess"), db => db.names.put("ann", "Ann"))
  expect not allows(school(), "bo", db => db.names.put("ann", "Ann"))
}

test "only its teacher can start or change a class" {
  expect allows(school(), "theo", db => db.classes.put("new", class_of("theo")))
  expect not allows(school(), "ann", db => db.classes.put("new", class_of("ann")))
  expect not allows(school(), "theo", db => db.classes.put("new", class_of("tess")))
  expect not allows(
    school(),
    each("tess", "theo"),
    db => db.classes.put("algebra", class_of("theo")),
  )
  expect not allows(school(), "theo", db => db.classes.remove("algebra"))
}

// Hashing a password takes an open store, for its options.
fn some_password() -> members.PasswordHash {
  with saved_state.Store = database.open_in("data", store_options) {
    members.hash_password("a-password", database)
  }
}

fn add_member(
  edit tx: saved_state.Tx,
  name: Str,
  role: Role,
  password: members.PasswordHash,
) -> Text {
  id = members.add_account(edit tx, "{name}@example.com", password, database).id
  members.set_role(edit tx, id, role.rank(), members.allowed_by_app(), database)
  id
}

type Flaw =
  | no_flaw
  | by_teacher
  | not_stranded
  | to_student
  | to_invited
  | to_seated
  | to_listed
  | new_code

test "a class changes teacher only when an admin hands on a stranded one" with scenarios {
  flaw = each(Flaw.all)
  by: Role = if flaw is :by_teacher { :teacher } else { :admin }
  var tx = saved_state.fake_tx("someone", Moment.epoch(), by.rank())
  password = some_password()
  tess_role: Role = if flaw is :not_stranded { :teacher } else { :student }
  tom_role: Role = if flaw is :to_student { :student } else { :teacher }
  tom_password = if flaw is :to_invited { members.no_password() } else { password }
  tess = add_member(edit tx, "tess", tess_role, password)
  tom = add_member(edit tx, "tom", tom_role, tom_password)

  var before = school()
  before.classes.put("algebra", class_of(tess, code: "OLD"))
  if flaw is :to_seated { before.seats.put(("algebra", tom), seat) }
  if flaw is :to_listed {
    before.seats.put(("algebra", "listed"), Seat { ..listed_cy, email: "TOM@example.com" })
  }

  var after = copy before
  after.classes.put("algebra", class_of(tom, code: if flaw is :new_code { "NEW" } else { "OLD" }))
  saved_state.run_rules(before, after, edit tx)
  expect (tx.broken_rule is none) == (flaw is :no_flaw)
}

test "students join by themselves, and only the teacher removes them" {
  expect allows(school(), "bo", db => db.seats.put(("algebra", "bo"), seat))
  expect not allows(school(), each("ann", "tess"), db => db.seats.put(("algebra", "bo"), seat))
  expect not allows(school(), "tess", db => db.seats.put(("algebra", "tess"), seat))
  expect allows(school(), "tess", db => db.seats.remove(("algebra", "ann")))
  expect not allows(school(), each("ann", "bo", "theo"), db => db.seats.remove(("algebra", "ann")))
}

test "a name in a class begins as the account's, and only its teacher changes it" {
  anns = ("algebra", "ann")
  renamed = Seat { ..anns_seat, name: "Aa" }
  expect not allows(school(), "bo", db => db.seats.put(("algebra", "bo"), Seat {
    ..seat,
    name: "Aa",
  }))

  expect allows(school(), "tess", db => db.seats.put(anns, renamed))
  expect not allows(school(), each("ann", "bo", "theo", ""), db => db.seats.put(anns, renamed))
  expect not allows(school(), "tess", db => db.seats.put(anns, Seat { ..anns_seat, name: none }))
  expect not allows(school(), "tess", db => db.seats.put(anns, Seat {
    ..anns_seat,
    email: "a@b.c",
  }))
}

test "a seat that was saved with no name can only be given its account's" {
  anns = ("algebra", "ann")
  who = each("", "tess")
  var unnamed = school()
  unnamed.seats.put(anns, Seat { ..anns_seat, name: none })
  expect allows(unnamed, who, db => db.seats.put(anns, anns_seat))
  expect not allows(unnamed, who, db => db.seats.put(anns, Seat { ..anns_seat, name: "Aa" }))
}

fn with_listed_cy(take db: State) -> State {
  db.seats.insert(("algebra", "listed"), listed_cy)
  db.set_mark(("quiz", "listed", 1), 7)
  db
}

test "only the teacher lists a student or changes their address, and can't have them join" {
  (who, listed) = (each("tess", "theo", "bo"), with_listed_cy(school()))
  key = ("algebra", "listed")
  expect allows(school(), who, db => db.seats.put(key, listed_cy)) == (who == "tess")
  expect allows(listed, who, db => db.seats.put(key, Seat { ..listed_cy, email: "c@d.ef" }))
    == (who == "tess")
  expect not allows(listed, who, db => db.seats.put(key, Seat { ..listed_cy, is_listed: false }))
  expect not allows(school(), who, db => {
    db.seats.put(("algebra", "ann"), Seat { ..anns_seat, is_listed: true })
  })
}

type Slip =
  | no_slip
  | other_address
  | joined_row
  | own_name
  | row_stays
  | mark_lost
  | mark_raised
  | mark_doubled
  | mark_overwritten
  | classmates_mark

test "only the account with its address takes a listed row, with its name and points"
    with scenarios {
  slip = each(Slip.all)
  var accounts = saved_state.fake_tx("someone", Moment.epoch(), Role.admin.rank())
  cy = add_member(
    edit accounts,
    if slip is :other_address { "di" } else { "CY" },
    :student,
    some_password(),
  )
  var before = with_listed_cy(school())
  if slip is :joined_row {
    before.seats.put(("algebra", "listed"), Seat { ..listed_cy, is_listed: false })
  }

  if slip is :mark_overwritten { before.set_mark(("quiz", cy, 1), 2) }

  var after = copy before
  if slip is not :row_stays { after.seats.remove(("algebra", "listed")) }
  name: UserName = if slip is :own_name { "C" } else { "Cy" }
  after.seats.put(("algebra", cy), Seat { ..seat, name, listed_id: "listed" })
  if slip is not :mark_doubled { after.set_mark(("quiz", "listed", 1), none) }
  if slip is not :mark_lost {
    after.set_mark(("quiz", cy, 1), if slip is :mark_raised { 8 } else { 7 })
  }

  if slip is :classmates_mark { put_mark(edit after, 1, 0) }

  actor = Actor { id: cy, rank: 0 }
  is_allowed = seats_are_chosen(before, after, actor, accounts.members)
    and listed_rows_go_to_their_owners(before, after, accounts.members)
    and teachers_change_seat_names(before, after, actor)
    and marks_own_exams(before, after, actor)
  expect is_allowed == (slip is :no_slip)
}

test "nobody takes a listed row without an account that has its address" {
  expect not allows(with_listed_cy(school()), "bo", db => {
    db.seats.remove(("algebra", "listed"))
    db.seats.put(("algebra", "bo"), Seat { ..seat, name: "Cy", listed_id: "listed" })
  })
}

test "a listed row doesn't take the place of another" {
  expect not allows(with_listed_cy(school()), "tess", db => {
    db.seats.remove(("algebra", "listed"))
    db.seats.put(("algebra", "other"), Seat { ..listed_cy, listed_id: "listed" })
  })
}

test "only a class's teacher sets its tests" {
  expect allows(school(), "tess", db => db.exams.put("another", quiz()))
  expect not allows(school(), each("ann", "theo"), db => db.exams.put("another", quiz()))
  expect not allows(school(), each("ann", "theo"), db => db.exams.remove("quiz"))
}

test "only a test's teacher enters its points" {
  expect allows(school(), "tess", db => put_mark(edit db, 1, 10))
  expect not allows(school(), each("ann", "theo"), db => put_mark(edit db, 1, 10))
}

fn edit_quiz(edit db: State, change: fn(edit Exam)) {
  var exam = quiz()
  change(edit exam)
  db.exams.put("quiz", exam)
}

test "no question is on a test twice" {
  id = each(1, 2, 3)
  is_allowed = allows(school(), "tess", db => edit_quiz(edit db, it => {
    it.setup.questions.push(Question { id, label: "3", worth: 10 })
  }))

  expect is_allowed == (id == 3)
}

test "a test's class exists" {
  expect not allows(school(), "tess", db => db.classes.remove("algebra"))
  expect allows(with_geometry(school()), "tess", db => db.classes.remove("geometry"))
}

fn with_geometry(take db: State) -> State {
  db.classes.insert("geometry", class_of("tess"))
  db
}

test "nobody has more points than a question is worth" {
  expect not allows(school(), "tess", db => put_mark(edit db, 1, 10.01))
  expect not allows(school(), "tess", db => put_mark(edit db, 3, 0))
  expect allows(school(), "tess", db => edit_quiz(edit db, it => {
    it.setup.questions[0].worth = 6
  }))

  expect not allows(school(), "tess", db => edit_quiz(edit db, it => {
    it.setup.questions[0].worth = 5
  }))
}

// ## Corrections

fn attempt(solution: Str) -> Attempt {
  Attempt {
    work: Work { mistake: :slip, explanation: "A sign", solution },
    sent_at: Moment.epoch(),
  }
}

fn review_of(verdict: Verdict) -> Review {
  Review { verdict, note: "Look again.", at: Moment.epoch() }
}

fn first_try(verdict: Verdict? = none) -> Correction {
  Correction { latest: attempt("x = 1"), review: verdict.map(review_of) }
}

fn second_try(first_verdict: Verdict) -> Correction {
  Correction {
    earlier: [Round { attempt: attempt("x = 1"), review: review_of(first_verdict) }],
    latest: attempt("x = 2"),
  }
}

fn put(edit db: State, saved: Correction, question_id: Int = 1) {
  db.corrections.put(("quiz", "ann", question_id), Private("ann", saved))
}

fn school_with(saved: Correction) -> State {
  var db = school()
  put(edit db, saved)
  db
}

test "what's been sent or decided is never changed" {
  anyone = each("ann", "tess")
  (waiting, sent_back, accepted) = (
    school_with(first_try()),
    school_with(first_try(:sent_back)),
    school_with(first_try(:accepted)),
  )
  rewritten = Correction { latest: attempt("x = 2") }
  expect allows(sent_back, "ann", db => put(edit db, second_try(:sent_back)))
  expect not allows(sent_back, anyone, db => put(edit db, rewritten))
  expect not allows(waiting, anyone, db => put(edit db, rewritten))
  expect not allows(accepted, anyone, db => put(edit db, second_try(:accepted)))
  expect not allows(accepted, anyone, db => put(edit db, first_try(:sent_back)))
  expect not allows(accepted, anyone, db => db.corrections.remove(("quiz", "ann", 1)))
}

test "only the student writes a correction, and only their teacher decides on it" {
  expect allows(school(), "ann", db => put(edit db, first_try()))
  expect not allows(school(), each("bo", "tess"), db => put(edit db, first_try()))
  waiting = school_with(first_try())
  expect allows(waiting, "tess", db => put(edit db, first_try(:accepted)))
  expect not allows(waiting, each("ann", "theo"), db => put(edit db, first_try(:accepted)))
}

test "a correction is for lost points, and is sent in time" {
  expect not allows(school(), "ann", db => put(edit db, first_try(), question_id: 2))
  var overdue = school(), closed = school()
  edit_quiz(edit overdue, it => { it.setup.deadline = Moment.epoch() - 1ms })
  edit_quiz(edit closed, it => { it.stage = :closed })
  expect not allows(overdue, "ann", db => put(edit db, first_try()))
  expect not allows(closed, "ann", db => put(edit db, first_try()))
}

test "whoever sends a correction is in the class, and has all their points entered" {
  var removed = school(), removed_later = school_with(first_try(:sent_back)), unfinished = school()
  removed.seats.remove(("algebra", "ann"))
  removed_later.seats.remove(("algebra", "ann"))
  unfinished.marks.remove(("quiz", "ann", 2))
  expect not allows(removed, "ann", db => put(edit db, first_try()))
  expect not allows(removed_later, "ann", db => put(edit db, second_try(:sent_back)))
  expect not allows(unfinished, "ann", db => put(edit db, first_try()))

  var only_listed = school()
  only_listed.seats.put(("algebra", "ann"), Seat { ..anns_seat, is_listed: true })
  expect not allows(only_listed, "ann", db => put(edit db, first_try()))
}

test "a paper that has a correction has all its points" {
  key: AnswerKey = ("quiz", "ann", each(1, 2))
  expect allows(school(), "tess", db => db.marks.remove(key))
  expect not allows(school_with(first_try()), "tess", db => db.marks.remove(key))

  // Ann's correction doesn't hold Bo's points in place.
  var with_bo = school_with(first_try())
  with_bo.set_mark(("quiz", "bo", 1), 3)
  expect allows(with_bo, "tess", db => db.marks.remove(("quiz", "bo", 1)))
}

fn allows_after_correction(change: fn(edit Exam)) -> Bool {
  allows(school_with(first_try()), "tess", db => edit_quiz(edit db, change))
}

test "a test that has corrections never gets worse for its students" {
  expect allows_after_correction(it => { it.setup.terms.share = 51 })
  expect not allows_after_correction(it => { it.setup.terms.share = 49 })
  expect not allows_after_correction(it => { it.setup.terms.ceiling = 84 })
  expect not allows_after_correction(it => { it.setup.questions[0].worth = 9 })
  expect not allows_after_correction(it => { it.stage = :draft })

  // Moving it to another class would hide it too.
  expect not allows(with_geometry(school_with(first_try())), "tess", db => {
    edit_quiz(edit db, it => { it.class_id = "geometry" })
  })
}
