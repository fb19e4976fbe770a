// Each account has one role, which is saved as its rank (`user.role`). An export that takes `Staff`
// in place of `User` refuses anyone whose rank is below an editor's.
import calls

// Authors and reviewers are members, since that depends on the manuscript. An admin is an editor
// who also gives out roles.
pub type Role = member | editor | admin

// The gap is for roles that you add later, since a saved rank can't change its meaning.
pub table Role.rank(self) -> Int {
  :member => 0
  :editor => 1
  :admin  => 5
}

// Anyone who joins has rank 0. The other claims say who is an editor by these ranks, so they'd all
// hold of a table that made everyone one.
claim 0 == Role.member.rank() < Role.editor.rank() < Role.admin.rank()

pub fn with_rank(rank: Int) -> Role {
  Role.all.filter(role => role.rank() <= rank).max_by(role => role.rank()) else :member
}

pub fn check_at_least(rank: Int, least: Role) {
  if rank < least.rank() { fail calls.forbidden("You aren't allowed to do that.") }
}
