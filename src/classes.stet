// Starting a class, and looking after it.
import calls { Edit }
import server/backend { After, Tx, User }
import ./access
import ./class_code
import ./state { Class, State }

pub type Title = state.Title

// A transaction can't draw random numbers, so the code is made first, and saved after.
export mutation start(_user: User, name: Title) -> After<NewClass, Text> {
  After(NewClass { name, code: class_code.random() })
}

data NewClass { name: Title, code: Text }

NewClass is backend.Change {
  fn save(self, user: User, edit db: State, edit tx: Tx) -> Text {
    access.check_may_start_class(user)
    id = tx.new_id()
    db.classes.insert(id, Class { name: @name, teacher_id: user.id, code: @code })
    id
  }
}

export mutation change_code(_user: User, id: Text) -> After<NewCode, ()> {
  After(NewCode { class_id: id, code: class_code.random() })
}

data NewCode { class_id: Text, code: Text }

NewCode is backend.Change {
  fn save(self, user: User, edit db: State, edit _tx: Tx) {
    class = access.taught_class(db, user, @class_id)
    db.classes.put(@class_id, Class { ..class, code: @code })
  }
}

export mutation rename(user: User, edit db: State, id: Text, change: Edit<Title>) -> Title {
  class = access.taught_class(db, user, id)
  name = change.over(class.name)
  db.classes.put(id, Class { ..class, name })
  name
}

export mutation delete(user: User, edit db: State, id: Text) {
  _ = access.taught_class(db, user, id)
  if db.exams.count_by(it => it.class, id) > 0 {
    fail calls.invalid("This class has tests, so it can't be deleted.")
  }

  for key in db.seats.all().under(id).keys() { db.seats.remove(key) }
  db.classes.remove(id)
}
