// Students whom the teacher lists by address, so that their points can be entered before they join.
import calls { Edit, Seen }
import fields
import unicode
import server/account as accounts
import server/backend { Tx, User }
import server/members { Members }
import ../share/matching { match_key }
import ./access
import ./roles { Actor }
import ./roster { Student }
import ./spreadsheet { quoted }
import ./state { Seat, State, UserName }

// Only an address that's `new` can be listed.
pub type Standing = new | on_roster | own | removed_with_points

pub fn standing(db: State, everyone: Members, user: User, class_id: Str, address: Str) -> Standing {
  proved require db.teaches(Actor(user), class_id)

  if db.student_with_address(class_id, address) is not none { return :on_roster }
  if everyone.get(user.id) is some(own) and match_key(own.name) == match_key(address) {
    return :own
  }

  member = everyone.by_name(address) else return :new
  exam_ids = db.exams.all_with_key(it => it.class, class_id).keys()
  if exam_ids.any(id => db.mark_count(user, id, member.id) > 0) {
    :removed_with_points
  } else {
    :new
  }
}

pub data NewStudent { name: UserName, email: Text }

pub NewStudent is fields.Fields

pub type NewStudents = List<NewStudent> where it.size <= 200, "A list can have up to 200 students."

// Returns how many were listed. That leaves out any who have joined since the list was previewed.
export mutation add(
  user: User,
  edit db: State,
  edit tx: Tx,
  class_id: Text,
  students: NewStudents,
) -> Int {
  _ = access.taught_class(db, user, class_id)
  var added = 0
  for student in students {
    NewStudent { name, email } = student
    check_address(email)
    if standing(db, tx.members, user, class_id, email) is not :new { continue }
    db.seats.insert((class_id, tx.new_id()), Seat { email, name, is_listed: true })
    added += 1
  }

  added
}

fn check_address(address: Str) {
  if not accounts.is_email(address) {
    fail calls.invalid("{quoted(address)} isn't an email address.")
  }
}

// ## Changing an address

fn listed_seat(db: State, class_id: Str, student_id: Str) -> Seat {
  if db.seats.get((class_id, student_id)) is some(seat) and seat.is_listed { return seat }
  fail calls.not_found("That isn't a listed student. They may have joined since.")
}

// A joined student's address is refused, since it takes `merge`, which the teacher confirms.
export mutation change_address(
  user: User,
  edit db: State,
  edit tx: Tx,
  class_id: Text,
  student_id: Text,
  change: Edit<Text>,
) -> Text {
  _ = access.taught_class(db, user, class_id)
  seat = listed_seat(db, class_id, student_id)
  email = Text(unicode.trim(change.over(seat.email)))
  check_address(email)
  if not seat.has_address(email) {
    if refusal(standing(db, tx.members, user, class_id, email)) is some(reason) {
      fail calls.invalid(reason)
    }
  }

  db.seats.put((class_id, student_id), Seat { ..seat, email })
  email
}

pub table refusal(found: Standing) -> Str? {
  :new                 => none
  :on_roster           => "Another student on the roster has that address."
  :own                 => "That's your own address."
  :removed_with_points => "That's the address of a removed student who has points here. They can rejoin with the class code."
}

// Makes one row of a listed student and one who has joined under another address.
export mutation merge(
  user: User,
  edit db: State,
  class_id: Text,
  seen: Seen<Student>,
  joined_id: Text,
) {
  _ = access.taught_class(db, user, class_id)
  listed_id = seen.value.id
  email = listed_seat(db, class_id, listed_id).email
  name = db.name_in_class(class_id, listed_id)
  seen.check_unchanged(Student { ..seen.value, name, email })
  if not db.has_joined(class_id, joined_id) {
    fail calls.not_found("That student isn't in this class.")
  }

  for (id, exam) in db.exams.all_with_key(it => it.class, class_id).to_list() {
    if db.mark_count(user, id, listed_id) > 0 and db.mark_count(user, id, joined_id) > 0 {
      fail calls.invalid(
        "Both rows have points on {exam.setup.title}, so they can't become one. Clear one row's points there first."
      )
    }
  }

  db.move_marks(class_id, listed_id, joined_id)
  db.seats.remove((class_id, listed_id))
  _ = db.seats.update((class_id, joined_id), seat => { seat.name = name })
}
