// Adding admins at a start. Staff can only dismiss someone whose role is lower than their own, so
// each admin is given a higher role than every earlier one.
import server/members { Member }
import server/rules
import server/saved_state { Draft, Tx }
import ./state { admin_role, database }

// Adds the admin whom the settings name, unless that name has been used.
pub fn add_from_env() {
  // Earlier builds ranked nobody, so their admins go by when the machine's clock said they joined.
  earlier = list_admins(database.members())
  database.change(rules.no_caller(), (_, tx) => rank(edit tx, earlier))

  members.add_admin_from_env_with(
    "ADMIN_NAME",
    "ADMIN_PASSWORD",
    database,
    role: admin_role,
    (Draft { tx, .. }, added) => rank(edit tx, earlier + [added.to_member()]),
  )
}

// Raises each admin who has no rank yet above all the others, in turn. Those are the ones with just
// `admin_role`, which a desk's only admin keeps.
fn rank(edit tx: Tx, admins: [Member]) {
  if admins.size < 2 { return }
  var highest = admins.map(admin => admin.role).max() else panic("there are at least two")
  for admin in admins {
    if admin.role > admin_role { continue }
    highest += 1
    tx.allow_when_full()
    members.set_role(edit tx, admin.id, highest, members.allowed_by_app(), database)
  }
}

// Anyone may join, so this goes by pages, in case there's no memory for a list of everyone.
fn list_admins(all: members.Members) -> List<Member> {
  var admins = List<Member>(), after = ""
  loop {
    page = all.list(after, limit: 1_000)
    admins += page.items.filter(member => member.role >= admin_role)
    after = page.next else return admins
  }
}
