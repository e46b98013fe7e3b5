// The routes for opening tickets and looking at them.
import json { Json }
import system
import server/http { Request, Response, SignedIn }
import server/verbs { Verbs }
import ./access
import ./message { MessageText }
import ./paging { Paging }
import ./refusals
import ./skills { Code }
import ./snapshot { Snapshot }
import ./ticket { Terms, Ticket }
import ./views { Presenter, TicketView, Written }

pub fn add_routes(edit router: http.Router<Text>) {
  router.write("POST /tickets", open)
  router.read("GET /tickets", list_own)
  router.read("GET /tickets/:id", show)
}

data NewTicket is Json { topic: Code, language: Code, tier: Code, text: MessageText }

fn open(caller: SignedIn<Text>, request: Request, new: NewTicket) -> Response {
  views.write(request, caller, (state, tx) => {
    NewTicket { topic, language, tier, text } = new
    refusals.require_topic(state, topic)
    refusals.require_language(state, language)
    promised_hours = refusals.require_tier(state, tier)

    now = state.advance_clock(tx.now)
    terms = Terms { customer: tx.user_id, topic, language, tier, promised_hours, opened_at: tx.now }
    (id, ticket) = (tx.new_id(), Ticket(terms, now))
    state.tickets.insert(id, ticket)
    state.add_message(tx, id, :from_customer, text)
    Written { id, ticket, now, is_new: true }
  })
}

data TicketPage { tickets: List<TicketView>, next: Text? }
TicketPage is Json { writes_null = true }

// Lists the tickets that the caller opened, newest first.
fn list_own(caller: SignedIn<Text>, paging: Paging) -> TicketPage {
  (desk, viewer) = (Snapshot(), access.viewer_for(caller))
  presenter = Presenter(desk, viewer)
  rows = desk.state.tickets.all_with_key(it => it.customer, caller.id).reversed()
  page = rows.page(
    paging.from,
    paging.limit,
    (id, ticket) => presenter.view(id, ticket),
    max_bytes: system.no_limit,  // or long notes would end the page early
  )

  TicketPage { tickets: page.items, next: page.next }
}

fn show(caller: SignedIn<Text>, id: Str) -> TicketView {
  (desk, viewer) = (Snapshot(), access.viewer_for(caller))
  ticket = access.ticket(desk.state, viewer, id)
  Presenter(desk, viewer).view(id, ticket)
}
