// What a read looks at. The state knows people by their ids, and the members have their names.
import server/members { Members }
import ./state { database, State }

pub type Snapshot { pub readonly state: Frozen<State>, pub readonly members: Frozen<Members> }

pub fn Snapshot.new() -> Snapshot {
  state = database.state()

  // These are read second, so that they have everyone whom the state names, even if someone joins
  // and opens a ticket in between.
  Snapshot { state, members: database.members() }
}

// Members are never removed, so an id that was stored always has a name.
pub fn name_of(all: Members, id: Str) -> Text {
  all.get(id)?.name else panic("a stored id is a member's")
}
