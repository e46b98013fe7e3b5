// The routes for transferring a ticket that's misfiled or too hard, and for reading why it was.
import error
import json { Json }
import server/http { Request, Response, SignedIn }
import server/saved_state { Tx }
import server/verbs { Verbs }
import ./access
import ./message { MessageText }
import ./paging { Paging }
import ./refusals
import ./roles { supervisor_role }
import ./skills { Code, Grade }
import ./snapshot { Snapshot }
import ./state { State }
import ./ticket { Needs, Ticket }
import ./transfer { Transfer }
import ./transfer_history { last_min_grade }
import ./views { TransferView, Written }

pub fn add_routes(edit router: http.Router<Text>) {
  router.write("POST /tickets/:id/transfer", post_transfer)
  router.read("GET /tickets/:id/transfers", list)
}

data TransferPage { transfers: List<TransferView>, next: Text? }
TransferPage is Json { writes_null = true }

fn list(caller: SignedIn<Text>, id: Str, paging: Paging) -> TransferPage {
  desk = Snapshot()
  page = access.transfers(desk.state, access.viewer_for(caller), id, paging)
  transfers = page.items.map(((record, note)) => views.of_transfer(desk.members, record, note))
  TransferPage { transfers, next: page.next }
}

data NewTransfer { note: MessageText, topic: Code?, language: Code?, min_grade: Grade? }
NewTransfer is Json { null_is_none = false }

// The desk's clock isn't saved, so a transfer costs no time even while the machine's is wrong.
fn post_transfer(caller: SignedIn<Text>, request: Request, id: Str, new: NewTransfer) -> Response {
  views.write(request, caller, (state, tx) => {
    moved = make_transfer(edit state, tx, id, new)
    Written { id, ticket: moved, now: state.business_time(tx.now) }
  })
}

// A ticket's agent can transfer it until it has had this many, and a supervisor until it has had
// the second number.
const max_for_agents = 10
const max_for_supervisors = 200

// Returns the ticket as it's left.
fn make_transfer(edit state: State, tx: Tx, id: Str, new: NewTransfer) -> Ticket {
  claim succeeds == is_allowed(old state, tx, id, new)
  claim if succeeds and (old state).tickets.row(id) is some(earlier) {
    state.tickets.row(id) == some(result) and is_as_asked(old state, id, new, earlier, result)
  }

  viewer = access.writer_for(tx)
  ticket = access.ticket_to_handle(state, viewer, id)
  if not ticket.is_open() { fail refusals.closed() }

  before = ticket.needs()
  (topic, language) = (new.topic else before.topic, new.language else before.language)
  last_grade = last_min_grade(state, id, ticket, topic)
  after = Needs { topic, language, min_grade: new.min_grade else last_grade }
  require_offered(state, before, after)
  viewer.permit_min_grade(last_grade, after.min_grade)
  if after == before {
    fail error.conflict("That would change nothing.", code: "no_change")
  }

  limit = if viewer.is_supervisor { max_for_supervisors } else { max_for_agents }
  position = state.transfers.count_under(id)
  if position >= limit {
    fail error.conflict("This ticket has had too many transfers.", code: "too_many_transfers")
  }

  moved = ticket.transferred(after)
  state.tickets.put(id, moved)
  state.transfers.insert((id, position), Transfer(tx, before, after, new.note))
  moved
}

// A ticket may keep a topic or a language that's no longer offered.
fn require_offered(state: State, before: Needs, after: Needs) {
  if after.topic != before.topic { refusals.require_topic(state, after.topic) }
  if after.language != before.language { refusals.require_language(state, after.language) }
}

// This and the next go by the request, and not by the needs that were worked out from it, so a
// mistake there would show.
spec fn is_allowed(state: State, tx: Tx, id: Str, new: NewTransfer) -> Bool {
  ticket = state.tickets.row(id) else return false
  terms = ticket.terms
  is_supervisor = tx.role >= supervisor_role
  has_new_topic = new.topic is some(topic) and topic != terms.topic
  has_new_language = new.language is some(language) and language != terms.language
  last_rank = last_min_grade(state, id, ticket, new.topic else terms.topic).rank
  asked_rank = new.min_grade?.rank else last_rank

  (is_supervisor or ticket.agent == some(tx.user_id))
    and ticket.is_open()
    and (not has_new_topic or (new.topic is some(topic) and state.topics.row(topic) is not none))
    and (not has_new_language
      or (new.language is some(language) and state.languages.row(language) is not none))
    and (is_supervisor or asked_rank >= last_rank)
    and (has_new_topic or has_new_language or asked_rank != terms.min_grade.rank)
    and state.transfers.count_under(id) < if is_supervisor { 200 } else { 10 }
}

spec fn is_as_asked(
  state: State,
  id: Str,
  new: NewTransfer,
  earlier: Ticket,
  later: Ticket,
) -> Bool {
  later.terms.topic == (new.topic else earlier.terms.topic)
    and later.terms.language == (new.language else earlier.terms.language)
    and later.terms.min_grade
      == (new.min_grade else last_min_grade(state, id, earlier, later.terms.topic))
}
