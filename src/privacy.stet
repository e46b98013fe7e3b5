// Proves that looking a ticket up by its id tells nobody about one that they may not see. Nothing
// calls this code.
import error
import ./access { Viewer }
import ./state { State }
import ./ticket { Ticket }

type Outcome = found(Ticket) | refused(error.Error)

// Every route under /tickets/:id starts with this lookup.
fn look_up(state: State, viewer: Viewer, id: Str) -> Outcome {
  :found(access.ticket(state, viewer, id) catch refusal { return :refused(refusal) })
}

// This doesn't call access.stet's tests, or a mistake there would change the rule too.
fn is_hidden(ticket: Ticket?, viewer: Viewer) -> Bool {
  not viewer.is_supervisor
    and ticket?.terms.customer != some(viewer.id)
    and ticket?.agent != some(viewer.id)
}

// Adding, changing or removing a hidden ticket makes no difference to any lookup, or to its
// refusal.
pub fn hidden_ticket_changes_no_lookup(
  edit state: State,
  viewer: Viewer,
  asked_id: Str,
  hidden_id: Str,
  replacement: Ticket?,
) -> ProofOnly<Bool> fails nothing {
  claim result

  if not is_hidden(state.tickets.get(hidden_id), viewer) or not is_hidden(replacement, viewer) {
    return proof_only(true)
  }

  before = look_up(state, viewer, asked_id)
  if replacement is some(ticket) {
    state.tickets.put(hidden_id, ticket)
  } else {
    state.tickets.remove(hidden_id)
  }

  after = look_up(state, viewer, asked_id)
  proof_only(identical(before, after))
}
