// Students whom the teacher lists by address, so that their points can be entered before they join.
import calls
import server/account as accounts
import server/backend { Tx, User }
import server/members { Members }
import ../share/matching { match_key }
import ./access
import ./roles { Actor }
import ./spreadsheet { quoted }
import ./state { Seat, State, UserName }

// Only an address that's `new` can be listed.
pub type Standing = new | on_roster | own | removed_with_points

pub fn standing(db: State, everyone: Members, user: User, class_id: Str, address: Str) -> Standing {
  proved require db.teaches(Actor(user), class_id)

  if db.student_with_address(class_id, address) is not none { return :on_roster }
  if everyone.get(user.id) is some(own) and match_key(own.name) == match_key(address) {
    return :own
  }

  member = everyone.by_name(address) else return :new
  exam_ids = db.exams.all_with_key(it => it.class, class_id).keys()
  if exam_ids.any(id => db.mark_count(user, id, member.id) > 0) {
    :removed_with_points
  } else {
    :new
  }
}

pub data NewStudent { name: UserName, email: Text }
pub type NewStudents = List<NewStudent> where it.size <= 200, "A list can have up to 200 students."

// Returns how many were listed. That leaves out any who have joined since the list was previewed.
export mutation add(
  user: User,
  edit db: State,
  edit tx: Tx,
  class_id: Text,
  students: NewStudents,
) -> Int {
  _ = access.taught_class(db, user, class_id)
  var added = 0
  for student in students {
    NewStudent { name, email } = student
    check_address(email)
    if standing(db, tx.members, user, class_id, email) is not :new { continue }
    db.seats.insert((class_id, tx.new_id()), Seat { email, name, is_listed: true })
    added += 1
  }

  added
}

fn check_address(address: Str) {
  if not accounts.is_email(address) {
    fail calls.invalid("{quoted(address)} isn't an email address.")
  }
}
