// The role that's saved with each member. Being an agent isn't one, since any member may be an
// agent.

pub const ordinary_role = 0  // what everyone has when they join
pub const supervisor_role = 1

// An admin is added with this role, and admins.stet then ranks them by giving them a higher one.
pub const unranked_admin_role = 2

pub fn is_admin(role: Int) -> Bool { role >= unranked_admin_role }

pub fn is_ranked_admin(role: Int) -> Bool { role > unranked_admin_role }
