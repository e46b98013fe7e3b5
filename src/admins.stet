// Adding admins at a start. Staff can only dismiss someone whose role is lower than their own, so
// each admin is given a higher role than every earlier one.
import server/members { Member }
import server/saved_state { Draft, Tx }
import ./roles { is_admin, is_ranked_admin, unranked_admin_role }
import ./state { database }

// Adds the admin whom the settings name, unless that name has been used. `earlier` has all the
// others.
pub fn add_from_env(earlier: List<Member>) {
  members.add_admin_from_env_with(
    "ADMIN_NAME",
    "ADMIN_PASSWORD",
    database,
    role: unranked_admin_role,
    (Draft { tx, .. }, added) => { _ = rank(edit tx, earlier + [added.to_member()]) },
  )
}

// Raises each admin who has no rank yet above all the others, in turn, and returns them all as
// they're left. A desk's only admin needs no rank.
pub fn rank(edit tx: Tx, take admins: List<Member>) -> List<Member> {
  if admins.size < 2 { return admins }
  var highest = admins.map(admin => admin.role).max() else panic("there are at least two")
  for edit admin in admins {
    if is_ranked_admin(admin.role) { continue }
    highest += 1
    admin.role = highest
    tx.allow_when_full()
    members.set_role(edit tx, admin.id, admin.role, members.allowed_by_app(), database)
  }

  admins
}

// Returns the admins in the order that they joined. Anyone may join, so this goes by pages, in case
// there's no memory for a list of everyone.
pub fn list() -> List<Member> {
  all = database.members()
  var admins = List<Member>(), after = ""
  loop {
    page = all.list(after, limit: 1_000)
    admins += page.items.filter(member => is_admin(member.role))
    after = page.next else return admins
  }
}
