// The routes for opening tickets and looking at them.
import error
import json { Json }
import system
import server/http { Created, Reply, Request, Response, SignedIn }
import server/members
import server/verbs { Verbs }
import ./access { Viewer }
import ./calendar { BusinessTime }
import ./message { MessageText }
import ./paging { Paging }
import ./skills { Code, Grade }
import ./staff { name_of }
import ./state { database, State }
import ./ticket { Terms, Ticket }
import ./transfers { TransferView }

pub fn add_routes(edit router: http.Router<Text>) {
  router.write("POST /tickets", open)
  router.read("GET /tickets", list_own)
  router.read("GET /tickets/:id", show)
}

type Stage = queued | assigned | awaiting_customer | replied | withdrawn

fn stage_of(ticket: Ticket) -> Stage {
  match ticket.status {
    :running(_) => if ticket.agent is none { :queued } else { :assigned }
    :awaiting_customer => :awaiting_customer
    :replied => :replied
    :withdrawn => :withdrawn
  }
}

pub data TicketView {
  id: Text,
  customer: Text,
  topic: Text,
  language: Text,
  tier: Text,
  opened_at: Moment,
  status: Stage,
  agent: Text?,
  min_grade: Grade,
  required_grade: Grade,
  minutes_used: Int,
  minutes_left: Int,
  is_late: Bool,
  last_transfer: TransferView?,
}

pub TicketView is Json { writes_null = true }

pub fn view(
  state: State,
  all: members.Members,
  viewer: Viewer,
  id: Str,
  ticket: Ticket,
  now: BusinessTime,
) -> TicketView {
  Terms { customer, topic, language, tier, opened_at, min_grade, .. } = ticket.terms
  latest = access.last_transfer(state, viewer, id)
  TicketView {
    id,
    customer: name_of(all, customer),
    topic,
    language,
    tier,
    opened_at,
    status: stage_of(ticket),
    agent: ticket.agent.map(agent => name_of(all, agent)),
    min_grade,
    required_grade: state.required_grade(ticket, now),
    minutes_used: ticket.minutes_used(now),
    minutes_left: ticket.minutes_left(now),
    is_late: ticket.is_late(now),
    last_transfer: latest.map(((record, note)) => transfers.view(all, record, note)),
  }
}

// A repeated write gets the ticket as it was first sent, and its agent may have lost it since. Each
// write that can leave a ticket with its caller passes its response through this.
pub fn without_lost_note(caller: SignedIn<Text>, take response: Response) -> Response {
  if not response.is_repeat or response.status != 200 { return response }
  var shown = json.decode<json.Tree>(response.bytes() else panic("a ticket has no token"))
  if shown.at("last_transfer").at("note").opt_text() is none { return response }
  if access.viewer_for(caller).handles(database.state(), shown.at("id").text()) { return response }

  _ = shown.put_at(["last_transfer", "note"], :null)
  http.json(200, shown.json()).as_repeat()
}

data NewTicket is Json { topic: Code, language: Code, tier: Code, text: MessageText }

fn open(caller: SignedIn<Text>, request: Request, new: NewTicket) -> Response {
  database.write(request, caller, (state, tx) => {
    NewTicket { topic, language, tier, text } = new
    _ = error.check_field("topic", state.topics.get(topic), "isn't offered")
    _ = error.check_field("language", state.languages.get(language), "isn't offered")
    promised_hours = error.check_field("tier", state.hours_offered(tier), "isn't offered")

    now = state.advance_clock(tx.now)
    terms = Terms { customer: tx.user_id, topic, language, tier, promised_hours, opened_at: tx.now }
    (id, ticket) = (tx.new_id(), Ticket(terms, now))
    state.tickets.insert(id, ticket)
    state.add_message(tx, id, :from_customer, text)
    Created(view(state, tx.members, access.writer_for(tx), id, ticket, now)).respond()
  })
}

data TicketPage { tickets: List<TicketView>, next: Text? }
TicketPage is Json { writes_null = true }

// Lists the tickets that the caller opened, newest first.
fn list_own(caller: SignedIn<Text>, paging: Paging) -> TicketPage {
  (state, all) = (database.state(), database.members())
  now = state.business_time(Clock.now())
  rows = state.tickets.all_with_key(it => it.customer, caller.id).reversed()
  viewer = access.viewer_for(caller)
  page = rows.page(
    paging.from,
    paging.limit,
    (id, ticket) => view(state, all, viewer, id, ticket, now),
    max_bytes: system.no_limit,  // or long notes would end the page early
  )

  TicketPage { tickets: page.items, next: page.next }
}

fn show(caller: SignedIn<Text>, id: Str) -> TicketView {
  (state, viewer) = (database.state(), access.viewer_for(caller))
  ticket = access.ticket(state, viewer, id)
  view(state, database.members(), viewer, id, ticket, state.business_time(Clock.now()))
}
