// The routes by which agents get their work.
import error
import json { Json }
import server/http { Request, Response, SignedIn }
import server/verbs { Verbs }
import ./access
import ./routing { Refusal }
import ./state { database }
import ./tickets { TicketView }

pub fn add_routes(edit router: http.Router<Text>) {
  // The search looks at every lane of the agent's queues, and a full catalog can have 800,000.
  router.with(http.Options { cpu: 10s }, group => group.write("POST /next", take_next))
  router.read("GET /agents/:name/tickets", list_held)
}

fn take_next(caller: SignedIn<Text>, request: Request) -> Response {
  sent = database.write(request, caller, (state, tx) => {
    now = state.advance_clock(tx.now)
    assigned = routing.assign_next(edit state, tx.user_id, now) catch e { fail error_for(e) }
    id = assigned else {
      tx.rollback()  // so that polling uses up no idempotency keys
      return http.empty(204)
    }

    viewer = access.writer_for(tx)
    ticket = access.ticket(state, viewer, id)
    http.json_of(200, tickets.view(state, tx.members, viewer, id, ticket, now))
  })

  tickets.without_lost_note(caller, sent)
}

fn error_for(refusal: Refusal) -> error.Error {
  match refusal {
    :not_an_agent => error.forbidden("You aren't an agent.", code: "not_an_agent")
    :off_duty => error.conflict("You're off duty.", code: "off_duty")
    :no_room => error.conflict("You have no room for another ticket.", code: "no_room")
  }
}

data HeldTickets is Json { tickets: List<TicketView> }

// Lists an agent's open tickets, oldest first. Their capacity keeps that to one page.
fn list_held(caller: SignedIn<Text>, name: Str) -> HeldTickets {
  (state, all) = (database.state(), database.members())
  viewer = access.viewer_for(caller)
  agent_id = access.member_id(viewer, all, name)
  _ = error.found(state.agents.get(agent_id))
  now = state.business_time(Clock.now())
  held = state.tickets.all_with_key(it => it.agent, agent_id)
  HeldTickets {
    tickets: held.map(row => tickets.view(state, all, viewer, row.key(), row.value(), now)),
  }
}
