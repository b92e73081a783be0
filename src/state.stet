// What the server saves, and the rules that it follows. Rows are held in memory, and each change is
// synced to a log on disk before the reply is sent.
part class_specs
part invariants
part rules
part student_work

import server/backend { User }
import server/members { Members }
import server/private_rows { Private }
import server/saved_state
import server/store
import ../share/points { Mark, whole }
import ../share/correction { Correction, Round }
import ../share/matching { match_key }
import ../share/scoring { Timing }
import ./access
import ./roles { Actor, Role }
import ./setup { Setup }

// A form shows the message that follows each `where`.
pub type UserName = Text
  where not it.is_blank() and it.char_count() <= 100, "Enter a name of up to 100 characters."

pub type Title = Text
  where not it.is_blank() and it.char_count() <= 80, "Enter a name of up to 80 characters."

// Students join with its `code`.
pub data Class { name: Title, teacher_id: Text, code: Text }

pub data ClassIndexes { teacher: store.Index<Text>, code: store.Index<Text> }

pub ClassIndexes is store.Indexes<Text, Class> {
  fn add_keys(edit self, _id: Text, class: Class) {
    @teacher.add(class.teacher_id)
    @code.add_unique(class.code)
  }
}

pub fn Class.is_taught_by(self, actor: Actor) -> Bool {
  claim result == (@teacher_id == actor.id and actor.rank >= 1)

  actor.is_teacher() and @teacher_id == actor.id
}

pub fn Class.is_stranded(self, accounts: Members) -> Bool {
  claim result == (accounts.get(@teacher_id) is some(it) and (it.disabled or it.role < 1))

  teacher = accounts.get(@teacher_id) else return false
  teacher.disabled or teacher.role < Role.teacher.rank()
}

// A row of a class's roster. Its key is the class's id and the student's. One who is only listed
// has an id of their own, which gives way to their account's when they join.
pub data Seat {
  email: Text,
  name: UserName? = none,  // none only in an old row, until `roster.name_old_seats` has run
  is_listed: Bool = false,
  listed_id: Text? = none,  // the id that they had, if they were listed when they joined
} where name is not none or not is_listed

pub fn Seat.has_address(self, address: Str) -> Bool { match_key(@email) == match_key(address) }

pub data SeatIndexes { student: store.Index<Text>, address: store.Index<(Text, Text)> }

pub SeatIndexes is store.Indexes<(Text, Text), Seat> {
  fn add_keys(edit self, key: (Text, Text), seat: Seat) {
    if not seat.is_listed { @student.add(key.1) }
    @address.add_unique((key.0, match_key(seat.email)))
  }
}

// Students can't see a draft. An open test has been handed back, and takes corrections.
pub type Stage = draft | open | closed

pub data Exam { class_id: Text, setup: Setup, stage: Stage = :draft }

pub fn Exam.timing(self, now: Moment) -> Timing {
  claim (result is :closed) == (@stage != :open)
  claim (result is :overdue) == (@stage == :open and @setup.deadline is some(due) and now > due)

  if @stage is not :open { :closed } else if @setup.is_overdue(now) { :overdue } else { :in_time }
}

pub data ExamIndexes { class: store.Index<Text> }

pub ExamIndexes is store.Indexes<Text, Exam> {
  fn add_keys(edit self, _id: Text, exam: Exam) { @class.add(exam.class_id) }
}

// The ids of a test, a student and a question. So a question can't have two corrections.
pub type AnswerKey = (Text, Text, Int)

// `waiting` has the corrections that need a review, by their test's id.
pub data CorrectionIndexes { waiting: store.Index<Text> }

pub CorrectionIndexes is store.Indexes<AnswerKey, Private<Correction>> {
  fn add_keys(edit self, key: AnswerKey, stored: Private<Correction>) {
    if stored.read_for_index(@waiting).review is none { @waiting.add(key.0) }
  }
}

pub type State {
  pub names: store.Table<Text, UserName> = store.Table(),  // by user id
  pub classes: store.Table<Text, Class, store.InMemory, ClassIndexes> = store.Table(),
  pub seats: store.Table<(Text, Text), Seat, store.InMemory, SeatIndexes> = store.Table(),
  pub exams: store.Table<Text, Exam, store.InMemory, ExamIndexes> = store.Table(),

  // These rows belong to the student, and other modules go through student_work.stet for them.
  marks: store.Table<AnswerKey, Private<Mark>> = store.Table(),
  corrections: store.Table<AnswerKey, Private<Correction>, store.InMemory, CorrectionIndexes> =
    store.Table(),
}

pub State is store.Tables

// The rules and the mutations both call these, so only their claims would notice a mistake in them.
pub fn State.teaches(self, actor: Actor, class_id: Str) -> Bool {
  claim result == (actor.rank >= 1 and @classes.get(class_id)?.teacher_id == actor.id)

  @classes.get(class_id) is some(class) and class.is_taught_by(actor)
}

pub fn State.teaches_exam(self, actor: Actor, exam_id: Str) -> Bool {
  claim result
    == (actor.rank >= 1
      and @exams.get(exam_id) is some(it)
      and @classes.get(it.class_id)?.teacher_id == actor.id)

  @exams.get(exam_id) is some(exam) and @teaches(actor, exam.class_id)
}

pub fn State.class_name(self, exam: Exam) -> Text {
  @classes.get(exam.class_id)?.name else panic("a class that has tests isn't deleted")
}

// A listed student is on the roster, but isn't in the class.
pub fn State.has_joined(self, class_id: Str, student_id: Str) -> Bool {
  claim result == (@seats.row((class_id, student_id)) is some(seat) and not seat.is_listed)

  @seats.get((class_id, student_id))?.is_listed == false
}

pub fn State.is_listed(self, class_id: Str, student_id: Str) -> Bool {
  claim result == (@seats.row((class_id, student_id)) is some(seat) and seat.is_listed)

  @seats.get((class_id, student_id))?.is_listed == true
}

// Returns the id of whoever has this address on the roster, joined or listed.
pub fn State.student_with_address(self, class_id: Str, address: Str) -> Text? {
  claim if result is some(id) {
    @seats.row((class_id, id)) is some(seat) and seat.has_address(address)
  }

  claim every id: Text {
    if @seats.row((class_id, id)) is some(seat) and seat.has_address(address) { result == id }
  }

  (key, _) = try @seats.find(it => it.address, (class_id, match_key(address)))
  key.1
}

// All of a class's screens use this, and not the account's name, which the student can change.
pub fn State.name_in_class(self, class_id: Str, student_id: Str) -> UserName {
  proved require @seats.has((class_id, student_id))
  claim @seats.get((class_id, student_id))?.name == result

  @seats.get((class_id, student_id))?.name else panic("everyone in a class has a name in it")
}

fn State.is_corrected(self, exam_id: Str) -> Bool {
  claim every key: AnswerKey {
    if key.0 == exam_id and @corrections.has(key) { result }
  }

  claim if result {
    any key: AnswerKey { key.0 == exam_id and @corrections.has(key) }
  }

  @corrections.count_under(exam_id) > 0
}

pub const database = saved_state.Database<State>.new()

// Users sign in with an email address that they've shown is theirs. Their session is in a cookie.
pub const store_options: saved_state.Options = saved_state.Options {
  members: members.Options {
    token_transport: :cookie,
    names: :confirmed_emails,
    // So that an admin who leaves can be removed by another. Any admin can then demote or disable
    // the rest.
    top_role: Role.admin.rank(),
  },
}

pub State is saved_state.Stored {
  keeps_members = true
  keeps_jobs = true
  staff_role = Role.teacher.rank()  // The lowest rank for an export that takes `Staff`.

  // This runs after every change, whichever mutation, job or sign-up made it. If a rule is broken,
  // nothing is saved. Each `proved require` also shows that no mutation ever tries to break it.
  fn rules(before: State, after: State, edit tx: saved_state.Tx) {
    // A new table won't compile until it's listed here, which is the time to give it a rule.
    State { names: _, classes: _, seats: _, exams: _, marks: _, corrections: _ } = after
    actor = Actor { id: tx.user_id, rank: tx.role }

    names_kept = tx.keeps_rule(
      "only a teacher can set someone else's name",
      sets_own_name(before, after, actor),
    )
    proved require names_kept

    classes_kept = tx.keeps_rule(
      "only its teacher can start or change a class, unless an admin hands on a stranded one",
      changes_own_classes(before, after, actor, tx.members),
    )
    proved require classes_kept

    seats_kept = tx.keeps_rule(
      "students join by themselves, and only the teacher lists or removes them",
      seats_are_chosen(before, after, actor, tx.members),
    )
    proved require seats_kept

    listed_kept = tx.keeps_rule(
      "a listed row is only taken by the account with its address",
      listed_rows_go_to_their_owners(before, after, tx.members),
    )
    proved require listed_kept

    seat_names_kept = tx.keeps_rule(
      "a name in a class begins as the list's or the account's, and only its teacher changes it",
      teachers_change_seat_names(before, after, actor),
    )
    proved require seat_names_kept

    exams_kept = tx.keeps_rule(
      "only a class's teacher sets its tests",
      changes_own_exams(before, after, actor),
    )
    proved require exams_kept

    marks_kept = tx.keeps_rule(
      "only a test's teacher enters its points, which follow a listed student who joins",
      marks_own_exams(before, after, actor),
    )
    proved require marks_kept

    tx.guard_rule("nobody has more points than a question is worth", marks_fit(before, after))
    if not tx.skips_proof {
      proved require if before.all_marks_fit() { after.all_marks_fit() }
    }

    history_kept =
      tx.keeps_rule("what's been sent or decided is never changed", keeps_history(before, after))
    proved require history_kept

    authors_kept = tx.keeps_rule(
      "only the student writes a correction, and only their teacher decides on it",
      has_right_authors(before, after, actor),
    )
    proved require authors_kept

    timing_kept = tx.keeps_rule(
      "a correction is for lost points, and is sent in time",
      sends_when_allowed(before, after, tx.now),
    )
    proved require timing_kept

    senders_kept = tx.keeps_rule(
      "whoever sends a correction is in the class, and has all their points entered",
      senders_are_in_class(before, after),
    )
    proved require senders_kept

    terms_kept = tx.keeps_rule(
      "a test that has corrections never gets worse for its students",
      keeps_terms(before, after),
    )
    proved require terms_kept
  }

  // These are proved of every change too. A release doesn't start on rows that break one.
  fn invariants(before: State, after: State, edit checks: saved_state.Checks) {
    ids_kept =
      checks.keeps_rule("no question is on a test twice", question_ids_differ(before, after))
    proved require ids_kept

    classes_kept = checks.keeps_rule("a test's class exists", exams_have_classes(before, after))
    proved require classes_kept

    papers_kept = checks.keeps_rule(
      "a paper that has a correction has all its points",
      corrected_papers_stay_entered(before, after),
    )
    proved require papers_kept
    proved require if before.all_corrected_papers_are_entered() and checks.have_passed() {
      after.all_corrected_papers_are_entered()
    }
  }
}
