// Who may do what, beyond what a handler's first parameter says. Handlers don't test the caller
// themselves.
import error
import server/http
import server/members
import server/private_rows
import server/saved_state { Tx }
import server/store
import ./message { Message }
import ./paging { Paging }
import ./roles { is_admin, supervisor_role }
import ./skills { Grade }
import ./state { State }
import ./ticket { Event, Ticket }
import ./transfer { Transfer }

// Who is asking.
pub check Viewer { pub readonly id: Text, pub readonly is_supervisor: Bool }

pub fn viewer_for(caller: http.SignedIn<Text>) -> Viewer {
  claim result.id == caller.id and result.is_supervisor == (caller.role >= supervisor_role)

  Viewer { id: caller.id, is_supervisor: caller.role >= supervisor_role }
}

// Use this inside a change, so that a proof of the rules knows whom it's for.
pub fn writer_for(tx: Tx) -> Viewer {
  claim result.id == tx.user_id and result.is_supervisor == (tx.role >= supervisor_role)

  Viewer { id: tx.user_id, is_supervisor: tx.role >= supervisor_role }
}

pub fn require_admin(caller: http.Staff<Text>) {
  if not is_admin(caller.role) { fail error.forbidden() }
}

// Returns the id of the member with this name, if the viewer is that member or a supervisor. Anyone
// else gets 404, whether or not the name is taken.
pub fn member_id(viewer: Viewer, all: members.Members, name: Str) -> Text {
  claim if succeeds { viewer.is_supervisor or result == viewer.id }

  member = error.found(all.by_name(name))
  error.found(if viewer.is_supervisor or member.id == viewer.id { member.id } else { none })
}

// Returns a ticket that the viewer may see. Any other gets 404, as if it didn't exist.
pub fn ticket(state: State, viewer: Viewer, id: Str) -> Ticket {
  claim if succeeds { state.tickets.row(id) == some(result) }
  claim if succeeds {
    viewer.is_supervisor or result.terms.customer == viewer.id or result.agent == some(viewer.id)
  }

  claim if state.tickets.row(id) is some(stored)
      and (viewer.is_supervisor
        or stored.terms.customer == viewer.id
        or stored.agent == some(viewer.id)) {
    succeeds
  }

  found = error.found(state.tickets.get(id))
  may_see = viewer.is_customer(found) or viewer.is_agent(found) or viewer.is_supervisor
  if not may_see { fail error.not_found() }
  found
}

// The same for a ticket that the viewer may transfer. Someone who is only its customer gets 403.
pub fn ticket_to_handle(state: State, viewer: Viewer, id: Str) -> Ticket {
  claim if succeeds { state.tickets.row(id) == some(result) }
  claim succeeds
    == (state.tickets.row(id) is some(stored)
      and (viewer.is_supervisor or stored.agent == some(viewer.id)))

  found = ticket(state, viewer, id)
  if not viewer.handles(state, id) { fail error.forbidden() }
  found
}

// Returns whether the viewer is a supervisor or the ticket's present agent.
pub fn Viewer.handles(self, state: State, id: Str) -> Bool {
  @is_supervisor or (state.tickets.get(id) is some(stored) and @is_agent(stored))
}

fn Viewer.is_customer(self, of: Ticket) -> Bool { of.terms.customer == @id }

fn Viewer.is_agent(self, of: Ticket) -> Bool { of.agent == some(@id) }

// Fails unless the viewer may make this happen to the ticket.
pub fn Viewer.permit(self, event: Event, on: Ticket) {
  is_allowed = match event {
    :asked | :replied => @is_agent(on)
    :customer_wrote => @is_customer(on)
    :released => @is_agent(on) or @is_supervisor
    :withdrawn => @is_customer(on) or @is_supervisor
  }

  if not is_allowed { fail error.forbidden() }
}

// Only a supervisor may make a ticket's `min_grade` lower than it last was in the same topic.
pub fn Viewer.permit_min_grade(self, last: Grade, asked: Grade) {
  if asked.rank < last.rank and not @is_supervisor { fail error.forbidden() }
}

// This is the only way to read a message (see the claim in main.stet).
pub fn messages(state: State, viewer: Viewer, id: Str, paging: Paging) -> store.Page<Message> {
  claim before private_rows.read_as(owner) {
    owner == id and ticket(viewer: viewer, id: owner) returned _
  }

  _ = ticket(state, viewer, id)
  reader = private_rows.read_as(id)
  state.messages.all().under(id).page(paging.from, paging.limit, (_, stored) => stored.read(reader))
}

// Returns a ticket's transfers, each with its note. Only this and the next can read a note.
pub fn transfers(
  state: State,
  viewer: Viewer,
  id: Str,
  paging: Paging,
) -> store.Page<(Transfer, Text)> {
  claim if succeeds {
    viewer.is_supervisor or state.tickets.row(id)?.agent == some(viewer.id)
  }

  claim if succeeds {
    every (record, _) in result.items {
      any key: (Text, Int) {
        key.0 == id and state.transfers.row(key) is some(stored) and identical(stored, record)
      }
    }
  }

  claim if succeeds {
    every (record, note) in result.items { note == record.read_note() }
  }

  _ = ticket_to_handle(state, viewer, id)
  records = state.transfers.all().under(id)
  records.page(paging.from, paging.limit, (_, record) => (record, record.read_note()))
}

// Returns a ticket's latest transfer, if it has had one, and its note if the viewer may read that.
pub fn last_transfer(state: State, viewer: Viewer, id: Str) -> (Transfer, Text?)? {
  // A history is listed by position, so its last record is the one with none after it.
  claim if result is some((record, _)) {
    any last: (Text, Int) {
      last.0 == id
        and identical(state.transfers.row(last), some(record))
        and every key: (Text, Int) {
          if key.0 == id and key.1 > last.1 { state.transfers.row(key) is none }
        }
    }
  }

  claim if result is none {
    every key: (Text, Int) {
      if key.0 == id { state.transfers.row(key) is none }
    }
  }

  claim if result is some((record, note)) {
    if viewer.is_supervisor or state.tickets.row(id)?.agent == some(viewer.id) {
      note == some(record.read_note())
    } else {
      note is none
    }
  }

  (_, record) = try state.transfers.all().under(id).reversed().limit(1).to_list().first()
  note: Text? = if viewer.handles(state, id) { record.read_note() } else { none }
  (record, note)
}
