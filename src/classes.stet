// A teacher's classes.
import server/backend { Tx, User }
import ./access
import ./state { Class, State }

pub type Title = state.Title

pub data ListedClass { key id: Text, name: Text }

export query taught(user: User, db: State) -> List<ListedClass> {
  access.taught_classes(db, user).map(((id, class)) => ListedClass { id, name: class.name })
}

export mutation start(user: User, edit db: State, edit tx: Tx, name: Title) -> Text {
  access.check_may_start_class(user)
  id = tx.new_id()
  db.classes.insert(id, Class { name, teacher_id: user.id })
  id
}
