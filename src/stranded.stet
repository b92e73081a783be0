// Handing on a class whose teacher is disabled, or has been made a student.
import calls
import server/backend { Staff, Tx, User }
import server/members { Members }
import ./access
import ./account
import ./roles
import ./state { Class, State, database }

// This is all that an admin learns of a class that isn't theirs.
pub data StrandedClass { key id: Text, name: Text, teacher_name: Text }

export query list(user: User) -> List<StrandedClass> {
  list_in(database.state(), database.members(), user)
}

pub fn list_in(db: State, accounts: Members, user: User) -> List<StrandedClass> {
  claim succeeds == (user.role >= 5)
  claim if succeeds {
    every it in result {
      db.classes.get(it.id) is some(class) and class.is_stranded(accounts)
    }
  }

  access.stranded_classes(db, accounts, user).map(((id, class)) => StrandedClass {
    id,
    name: class.name,
    teacher_name: account.name_of(db, class.teacher_id),
  })
}

export mutation hand_on(user: User, edit db: State, edit tx: Tx, id: Text, teacher_id: Text) {
  spec accounts = (old tx).members
  claim succeeds
    == (user.role >= 5
      and (old db).classes.get(id) is some(it)
      and it.is_stranded(accounts)
      and accounts.get(teacher_id) is some(heir)
      and roles.may_take_class(heir)
      and not (old db).seats.has((id, teacher_id))
      and (old db).student_with_address(id, heir.name) is none)

  // Nothing changes but who teaches it.
  claim db.only_changed_class(old db, id)
  claim if succeeds {
    (old db).classes.get(id) is some(was) and db.classes.get(id) == Class { ..was, teacher_id }
  }

  class = access.stranded_class(db, tx.members, user, id)
  chosen = tx.members.get(teacher_id)
  if not (chosen is some(member) and roles.may_take_class(member)) {
    fail calls.invalid(
      "Choose a teacher or an admin who is enabled, and has accepted their invitation.",
      field: "teacher_id",
    )
  }

  is_on_roster = chosen is some(member) and db.student_with_address(id, member.name) is not none
  if is_on_roster or db.seats.has((id, teacher_id)) {
    fail calls.invalid(
      "They're a student in that class, so they can't teach it.",
      field: "teacher_id",
    )
  }

  db.classes.put(id, Class { ..class, teacher_id })
}
