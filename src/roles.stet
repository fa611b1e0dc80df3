// Each account has one role, which is saved as its rank (`user.role`). An export that takes `Staff`
// in place of `User` refuses anyone whose rank is below the transcriber's.
import calls

pub type Role = teacher | transcriber | admin

// Accounts are saved with these numbers, so none of them can change.
pub table Role.rank(self) -> Int {
  :teacher     => 0
  :transcriber => 1
  :admin       => 5
}

// Every claim about what a teacher can't do or see is about those below the transcriber's rank.
claim Role.teacher.rank() < Role.transcriber.rank() < Role.admin.rank()

pub fn with_rank(rank: Int) -> Role {
  Role.all.filter(role => role.rank() <= rank).max_by(role => role.rank()) else :teacher
}

pub fn check_at_least(rank: Int, least: Role) {
  if rank < least.rank() { fail calls.forbidden("You aren't allowed to do that.") }
}
