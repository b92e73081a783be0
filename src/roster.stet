// Who is in a class.
import calls { Edit }
import fields
import extra/text_order
import server/backend { Tx, User }
import server/rules
import ./access
import ./class_code
import ./roles { Actor }
import ./state { AnswerKey, Seat, State, UserName, database }

// Anyone can give any name, so a teacher is also shown the address. A student who has joined has
// confirmed it. `id` changes when a listed student joins, so the sheet follows a row by `first_id`.
pub data Student { key id: Text, first_id: Text, name: UserName, email: Text, is_listed: Bool }

pub Student is fields.Fields

// Whether they're on this class's roster, under this name and address.
pub spec fn Student.is_seated(self, db: State, class_id: Str) -> Bool {
  db.seats.get((class_id, @id)) is some(seat)
    and seat.name == @name
    and seat.email == @email
    and seat.is_listed == @is_listed
}

pub data Roster { class_name: state.Title, code: Text, students: List<Student> }

// Returns them in order of name, and those with equal names in order of address.
pub fn students(db: State, user: User, class_id: Str) -> List<Student> {
  claim succeeds == db.teaches(Actor(user), class_id)
  claim if succeeds {
    every student in result { student.is_seated(db, class_id) }
  }

  claim if succeeds {
    every id: Text {
      if db.seats.has((class_id, id)) { result.any(student => student.id == id) }
    }
  }

  claim if succeeds { result.all_distinct(student => student.id) }

  access.seats(db, user, class_id)
    .map(((id, seat)) => Student {
      id,
      first_id: seat.listed_id else id,
      name: db.name_in_class(class_id, id),
      email: seat.email,
      is_listed: seat.is_listed,
    })
    .sorted_by(student => (text_order.sort_key(student.name), text_order.sort_key(student.email)))
}

pub fn check_in_class(db: State, class_id: Str, student_id: Str) {
  if not db.seats.has((class_id, student_id)) {
    fail calls.not_found("That student isn't in this class.")
  }
}

export query show(user: User, db: State, class_id: Text) -> Roster {
  claim if succeeds {
    every student in result.students { student.is_seated(db, class_id) }
  }

  class = access.taught_class(db, user, class_id)
  Roster {
    class_name: class.name,
    code: class_code.for_reading(class.code),
    students: students(db, user, class_id),
  }
}

export mutation join(user: User, edit db: State, edit tx: Tx, code: Text) {
  // This only ever puts someone in the class whose code they typed.
  claim every key: (Text, Text) {
    if db.seats.has(key) and not (old db).seats.has(key) {
      db.classes.get(key.0)?.code == class_code.from_typed(code)
    }
  }

  // If the account's address is listed there, they get that row's name and all its points.
  claim if succeeds {
    every key: (Text, Text) {
      if (old db).classes.get(key.0)?.code == class_code.from_typed(code)
          and (old db).seats.get(key) is some(listed)
          and (old tx).members.get(user.id) is some(account)
          and listed.has_address(account.name) {
        db.seats.get((key.0, user.id))?.name == listed.name
          and not db.seats.has(key)
          and db.has_moved_marks(old db, key.0, key.1, user.id)
      }
    }
  }

  claim db.keeps_joined_work(old db)

  class_id = access.class_to_join(db, user, class_code.from_typed(code))
  if db.seats.has((class_id, user.id)) {
    fail calls.invalid("You're already in that class.", field: "code")
  }

  // No account is made until its address has been confirmed.
  email = tx.members.get(user.id)?.name else panic("whoever is signed in has an account")
  var seat = Seat { email, name: db.names.get(user.id) }
  if db.student_with_address(class_id, email) is some(listed_id) {
    if not db.is_listed(class_id, listed_id) { panic("no two accounts have the same address") }
    seat = Seat { email, name: db.name_in_class(class_id, listed_id), listed_id }
    db.move_marks(class_id, listed_id, user.id)
    db.seats.remove((class_id, listed_id))
  }

  db.seats.insert((class_id, user.id), seat)
}

export mutation rename(
  user: User,
  edit db: State,
  class_id: Text,
  student_id: Text,
  change: Edit<UserName>,
) -> UserName {
  // Their account's name, and their names in other classes, stay as they were.
  claim identical(db.names, (old db).names)
  claim db.seats.differs_only_at((old db).seats, (class_id, student_id))
  claim if succeeds { db.seats.get((class_id, student_id))?.name == result }

  _ = access.taught_class(db, user, class_id)
  check_in_class(db, class_id, student_id)
  name = change.over(db.name_in_class(class_id, student_id))
  _ = db.seats.update((class_id, student_id), seat => { seat.name = name })
  name
}

// A joined student's work is kept, so that removing the wrong one loses nothing. A listed student
// has no account for their points to come back to.
export mutation remove(user: User, edit db: State, class_id: Text, student_id: Text) {
  claim every key: AnswerKey {
    if (old db).is_listed(class_id, student_id) and db.is_work_of(key, class_id, student_id) {
      fails or db.saved_mark(key) is none
    } else {
      db.saved_mark(key) == (old db).saved_mark(key)
    }
  }

  claim db.seats.differs_only_at((old db).seats, (class_id, student_id))
  claim if succeeds { not db.seats.has((class_id, student_id)) }

  _ = access.taught_class(db, user, class_id)
  if db.is_listed(class_id, student_id) { db.erase_marks(class_id, student_id) }
  db.seats.remove((class_id, student_id))
}

// Earlier releases saved no name with a seat, and showed the account's. This runs before any call
// is served, so those students keep the names that they had.
pub fn name_old_seats() {
  database.change(rules.no_caller(), (db, _) => {
    for key in db.seats.all().keys() {
      if db.seats.get(key) is some(seat) and seat.name is none {
        db.seats.put(key, Seat { ..seat, name: db.names.get(key.1) })
      }
    }
  })
}
