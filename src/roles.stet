// Each account has one role, which is saved as its rank (`user.role`). A role may do all that the
// lower ones may. Those who join by themselves start at rank 0, and wait to be let in.
pub type Role = waiting | tester | designer | lead

// The gap is for roles that are added later, since a saved rank can't change its meaning.
pub table Role.rank(self) -> Int {
  :waiting  => 0
  :tester   => 1
  :designer => 2
  :lead     => 5
}

pub fn with_rank(rank: Int) -> Role {
  Role.all.filter(role => role.rank() <= rank).max_by(role => role.rank()) else :waiting
}

// The rules and the code both go by `rank`, so only this would notice a slip in it.
pub proof fn each_role_is_above_the_last() {
  claim 0 == Role.waiting.rank() < Role.tester.rank() < Role.designer.rank() < Role.lead.rank()
}
