// The routes by which agents get their work.
import error
import json { Json }
import server/http { Request, Response, SignedIn }
import server/verbs { Verbs }
import ./access
import ./routing { Refusal }
import ./snapshot { Snapshot }
import ./views { Presenter, TicketView, Written }

pub fn add_routes(edit router: http.Router<Text>) {
  // The search looks at every lane of the agent's queues, and a full catalog can have 800,000.
  router.with(http.Options { cpu: 10s }, group => group.write("POST /next", take_next))
  router.read("GET /agents/:name/tickets", list_held)
}

fn take_next(caller: SignedIn<Text>, request: Request) -> Response {
  views.write(request, caller, (state, tx) => {
    now = state.advance_clock(tx.now)
    assigned = routing.assign_next(edit state, tx.user_id, now) catch e { fail error_for(e) }
    id = assigned else {
      tx.rollback()  // so that polling uses up no idempotency keys
      return none
    }

    Written { id, ticket: access.ticket(state, access.writer_for(tx), id), now }
  })
}

fn error_for(refusal: Refusal) -> error.Error {
  match refusal {
    :not_an_agent => error.forbidden("You aren't an agent.", code: "not_an_agent")
    :off_duty => error.conflict("You're off duty.", code: "off_duty")
    :no_room => error.conflict("You have no room for another ticket.", code: "no_room")
  }
}

data HeldTickets is Json { tickets: List<TicketView> }

// Lists an agent's open tickets, oldest first. Their capacity keeps that to one page.
fn list_held(caller: SignedIn<Text>, name: Str) -> HeldTickets {
  (desk, viewer) = (Snapshot(), access.viewer_for(caller))
  agent_id = access.member_id(viewer, desk.members, name)
  _ = error.found(desk.state.agents.get(agent_id))
  presenter = Presenter(desk, viewer)
  held = desk.state.tickets.all_with_key(it => it.agent, agent_id)
  HeldTickets { tickets: held.map(row => presenter.view(row.key(), row.value())) }
}
