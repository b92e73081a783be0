// What the server saves, and the rules that it follows. Rows are held in memory, and each change is
// synced to a log on disk before the reply is sent.
import server/members
import server/saved_state
import server/store
import ./roles { Actor, Role }
import ./rules

// A form shows the message that follows each `where`.
pub type UserName = Text
  where not it.is_blank() and it.char_count() <= 100, "Enter a name of up to 100 characters."

pub type Title = Text
  where not it.is_blank() and it.char_count() <= 80, "Enter a name of up to 80 characters."

pub data Class { name: Title, teacher_id: Text }

pub fn Class.is_taught_by(self, actor: Actor) -> Bool {
  claim result == (@teacher_id == actor.id and actor.rank >= 1)

  actor.is_teacher() and @teacher_id == actor.id
}

pub type State {
  pub names: store.Table<Text, UserName> = store.Table(),  // by user id
  pub classes: store.Table<Text, Class> = store.Table(),
}

pub State is store.Tables

pub const database = saved_state.Database<State>.new()

// Users sign in with an email address that they've shown is theirs. Their session is in a cookie.
pub const store_options: saved_state.Options = saved_state.Options {
  members: members.Options {
    token_transport: :cookie,
    names: :confirmed_emails,
    // So that an admin who leaves can be removed by another. Any admin can then demote or disable
    // the rest, so say that in your README.
    top_role: Role.admin.rank(),
  },
}

pub State is saved_state.Stored {
  keeps_members = true
  keeps_jobs = true
  staff_role = Role.teacher.rank()  // The lowest rank for an export that takes `Staff`.

  // This runs after every change, whichever mutation, job or sign-up made it. If a rule is broken,
  // nothing is saved. Each `proved require` also shows that no mutation ever tries to break it.
  fn rules(before: State, after: State, edit tx: saved_state.Tx) {
    // A new table won't compile until it's listed here, which is the time to give it a rule.
    State { names: _, classes: _ } = after
    actor = Actor { id: tx.user_id, rank: tx.role }

    names_kept = tx.keeps_rule(
      "only a teacher can set someone else's name",
      rules.sets_own_name(before, after, actor),
    )
    proved require names_kept

    classes_kept = tx.keeps_rule(
      "only its teacher can start or change a class",
      rules.changes_own_classes(before, after, actor),
    )
    proved require classes_kept
  }
}
