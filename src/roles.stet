// Each account has one role, which is saved as its rank (`user.role`). An export that takes `Staff`
// in place of `User` refuses anyone whose rank is below a teacher's.
import calls
import server/backend { User }
import server/members { Member }

pub type Role = student | teacher | admin

// The gap is for roles that you add later, since a saved rank can't change its meaning.
pub table Role.rank(self) -> Int {
  :student => 0
  :teacher => 1
  :admin   => 5
}

pub fn with_rank(rank: Int) -> Role {
  Role.all.filter(role => role.rank() <= rank).max_by(role => role.rank()) else :student
}

pub fn check_at_least(rank: Int, least: Role) {
  if rank < least.rank() { fail calls.forbidden("You aren't allowed to do that.") }
}

pub fn may_take_class(member: Member) -> Bool {
  claim result == (member.role >= 1 and not member.disabled and not member.invited)

  member.role >= Role.teacher.rank() and not member.disabled and not member.invited
}

// Whoever is reading or making a change.
pub data Actor { id: Text, rank: Int }

pub fn Actor.new(user: User) -> Actor {
  claim result.id == user.id and result.rank == user.role

  Actor { id: user.id, rank: user.role }
}

pub fn Actor.is_teacher(self) -> Bool { @rank >= Role.teacher.rank() }
pub fn Actor.is_admin(self) -> Bool { @rank >= Role.admin.rank() }
