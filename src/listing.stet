// Students whom the teacher lists by address, so that their points can be entered before they join.
import calls { Edit, Seen }
import fields
import unicode
import server/account as accounts
import server/backend { Tx, User }
import server/members { Members }
import ../share/matching { match_key }
import ../share/pasted_cells { quoted }
import ./access
import ./roles { Actor }
import ./roster { Student }
import ./state { Exam, Seat, State, UserName }

// Only an address that's `new` can be listed.
pub type Standing = new | on_roster | own | removed_with_points

pub fn standing(db: State, everyone: Members, user: User, class_id: Str, address: Str) -> Standing {
  proved require db.teaches(Actor(user), class_id)

  if everyone.get(user.id) is some(own) and match_key(own.name) == match_key(address) {
    return :own
  }

  if db.student_with_address(class_id, address) is not none { return :on_roster }
  member = everyone.by_name(address) else return :new
  exam_ids = db.exams.all_with_key(it => it.class, class_id).keys()
  if exam_ids.any(id => db.mark_count(user, id, member.id) > 0) {
    :removed_with_points
  } else {
    :new
  }
}

pub data NewStudent { name: UserName, email: Text }

pub NewStudent is fields.Fields

pub type NewStudents = List<NewStudent> where it.size <= 200, "A list can have up to 200 students."

// Returns how many were listed. That leaves out any who have joined since the list was previewed.
export mutation add(
  user: User,
  edit db: State,
  edit tx: Tx,
  class_id: Text,
  students: NewStudents,
) -> Int {
  // Whoever was on a roster stays as they were, and anyone who is new is only listed.
  claim db.only_added_listed(old db, class_id)

  _ = access.taught_class(db, user, class_id)
  var added = 0
  for student in students {
    invariant db.only_added_listed(old db, class_id)

    NewStudent { name, email } = student
    check_address(email)
    if standing(db, tx.members, user, class_id, email) is not :new { continue }
    db.seats.insert((class_id, tx.new_id()), Seat { email, name, is_listed: true })
    added += 1
  }

  added
}

fn check_address(address: Str) {
  if not accounts.is_email(address) {
    fail calls.invalid("{quoted(address)} isn't an email address.")
  }
}

// ## Changing an address

fn listed_seat(db: State, class_id: Str, student_id: Str) -> Seat {
  if db.seats.get((class_id, student_id)) is some(seat) and seat.is_listed { return seat }
  fail calls.not_found("That isn't a listed student. They may have joined since.")
}

// A joined student's address is refused, since it takes `merge`, which the teacher confirms.
export mutation change_address(
  user: User,
  edit db: State,
  edit tx: Tx,
  class_id: Text,
  student_id: Text,
  change: Edit<Text>,
) -> Text {
  claim db.only_changed_seats(old db)
    and db.seats.differs_only_at((old db).seats, (class_id, student_id))
  claim if succeeds {
    (old db).seats.get((class_id, student_id)) is some(was)
      and was.is_listed
      and db.seats.get((class_id, student_id)) == Seat { ..was, email: result }
  }

  _ = access.taught_class(db, user, class_id)
  seat = listed_seat(db, class_id, student_id)
  email = Text(unicode.trim(change.over(seat.email)))
  check_address(email)
  found = standing(db, tx.members, user, class_id, email)
  is_this_rows = found is :on_roster and seat.has_address(email)
  if not is_this_rows and refusal(found) is some(reason) { fail calls.invalid(reason) }

  db.seats.put((class_id, student_id), Seat { ..seat, email })
  email
}

pub table refusal(found: Standing) -> Str? {
  :new                 => none
  :on_roster           => "Another student on the roster has that address."
  :own                 => "That's your own address."
  :removed_with_points => "That's the address of a removed student who has points here. They can rejoin with the class code."
}

// Makes one row of a listed student and one who has joined under another address.
export mutation merge(
  user: User,
  edit db: State,
  class_id: Text,
  seen: Seen<Student>,
  joined_id: Text,
) {
  spec shown = seen.value
  claim if succeeds { db.has_moved_marks(old db, class_id, shown.id, joined_id) }
  claim if succeeds {
    db.seats.get((class_id, joined_id))?.name == shown.name
      and not db.seats.has((class_id, shown.id))
  }

  claim db.keeps_joined_work(old db)

  claim if succeeds { share_no_exam(old db, class_id, shown.id, joined_id) }

  _ = access.taught_class(db, user, class_id)
  listed_id = seen.value.id
  email = listed_seat(db, class_id, listed_id).email
  name = db.name_in_class(class_id, listed_id)
  seen.check_unchanged(Student { ..seen.value, name, email })
  if not db.has_joined(class_id, joined_id) {
    fail calls.not_found("That student isn't in this class.")
  }

  joined_name = db.name_in_class(class_id, joined_id)
  if exam_in_common(db, user, class_id, listed_id, joined_id) is some(exam) {
    fail calls.invalid(
      "{name} and {joined_name} both have points on {exam.setup.title}, so their rows can't become one. Clear one row's points there first."
    )
  }

  db.move_marks(class_id, listed_id, joined_id)
  db.seats.remove((class_id, listed_id))
  _ = db.seats.update((class_id, joined_id), seat => { seat.name = name })
}

spec fn share_no_exam(db: State, class_id: Str, one_id: Str, other_id: Str) -> Bool {
  every id: Text {
    if db.exams.row(id)?.class_id == class_id {
      not db.has_any_mark(id, one_id) or not db.has_any_mark(id, other_id)
    }
  }
}

// Returns a test on which both students have points, if there is one.
fn exam_in_common(db: State, user: User, class_id: Str, one_id: Str, other_id: Str) -> Exam? {
  proved require db.teaches(Actor(user), class_id)
  claim (result is none) == share_no_exam(db, class_id, one_id, other_id)

  ids = db.exams.all_with_key(it => it.class, class_id).keys()
  prove every id: Text { ids.has(id) == (db.exams.row(id)?.class_id == class_id) }
  for done, id in ids {
    invariant every it in ids[..done] {
      not db.has_any_mark(it, one_id) or not db.has_any_mark(it, other_id)
    }

    if db.mark_count(user, id, one_id) > 0 and db.mark_count(user, id, other_id) > 0 {
      return db.exams.get(id)
    }
  }

  none
}
