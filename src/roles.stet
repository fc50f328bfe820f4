// An account's role says only whether it looks after the other accounts. It's saved as a rank
// (`user.role`), and an export that takes `Staff` refuses anyone but an admin. Being a trustee or a
// treasurer is an Office, since one person can be all three.
pub type Role = member | admin

// The gap is for roles that are added later, since a saved rank can't change its meaning.
pub table Role.rank(self) -> Int {
  :member => 0
  :admin  => 5
}

pub fn with_rank(rank: Int) -> Role {
  if rank >= Role.admin.rank() { :admin } else { :member }
}
