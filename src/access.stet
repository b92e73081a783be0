// Who may see and do what. Queries and mutations get their rows from these functions, and don't
// test the user themselves.
import calls
import server/backend { User }
import ./roles { Actor }
import ./state { Class, State }

fn actor(user: User) -> Actor { Actor { id: user.id, rank: user.role } }

// ## Classes

pub fn check_may_start_class(user: User) {
  if not actor(user).is_teacher() { fail calls.forbidden("Only a teacher can start a class.") }
}

// Returns them by id, oldest first.
pub fn taught_classes(db: State, user: User) -> List<(Text, Class)> {
  db.classes.all().to_list().filter(((_, class)) => class.is_taught_by(actor(user)))
}
