// The routes for what's said and done on a ticket once it's open.
import error
import json { Json }
import server/http { Request, Response, SignedIn }
import server/saved_state { Tx }
import server/verbs { Verbs }
import ./access
import ./message { MessageKind, MessageText }
import ./paging { Paging }
import ./refusals
import ./snapshot { name_of, Snapshot }
import ./state { State }
import ./ticket { Event }
import ./views { Written }

pub fn add_routes(edit router: http.Router<Text>) {
  router.read("GET /tickets/:id/messages", list)
  router.write("POST /tickets/:id/messages", add_from_customer)
  router.write("POST /tickets/:id/question", ask)
  router.write("POST /tickets/:id/reply", reply)
  router.write("POST /tickets/:id/release", release)
  router.write("POST /tickets/:id/withdraw", withdraw)
}

data MessageView { kind: MessageKind, author: Text, at: Moment, text: Text }
data MessagePage { messages: List<MessageView>, next: Text? }
MessagePage is Json { writes_null = true }

fn list(caller: SignedIn<Text>, id: Str, paging: Paging) -> MessagePage {
  desk = Snapshot()
  page = access.messages(desk.state, access.viewer_for(caller), id, paging)
  messages = page.items.map(message => MessageView {
    kind: message.kind,
    author: name_of(desk.members, message.author),
    at: message.at,
    text: message.text,
  })

  MessagePage { messages, next: page.next }
}

data Draft is Json { text: MessageText }

// If the customer owed an answer, this is it, and the clock goes on.
fn add_from_customer(caller: SignedIn<Text>, request: Request, id: Str, draft: Draft) -> Response {
  views.write(request, caller, (state, tx) => {
    is_owed = state.tickets.get(id)?.status == some(:awaiting_customer)
    written = apply(edit state, tx, id, :customer_wrote)
    if not is_owed {
      require_room(state.messages.count_under(id) - questions_on(state, id))
    }

    state.add_message(tx, id, :from_customer, draft.text)
    written
  })
}

// The agent asks the customer something, and the clock stops until they answer.
fn ask(caller: SignedIn<Text>, request: Request, id: Str, draft: Draft) -> Response {
  views.write(request, caller, (state, tx) => {
    written = apply(edit state, tx, id, :asked)
    require_room(questions_on(state, id))
    state.add_message(tx, id, :question, draft.text)
    written
  })
}

// The agent gives the reply that was promised, which closes the ticket.
fn reply(caller: SignedIn<Text>, request: Request, id: Str, draft: Draft) -> Response {
  views.write(request, caller, (state, tx) => {
    written = apply(edit state, tx, id, :replied)
    state.add_message(tx, id, :reply, draft.text)
    written
  })
}

fn release(caller: SignedIn<Text>, request: Request, id: Str) -> Response {
  views.write(request, caller, (state, tx) => apply(edit state, tx, id, :released))
}

fn withdraw(caller: SignedIn<Text>, request: Request, id: Str) -> Response {
  views.write(request, caller, (state, tx) => apply(edit state, tx, id, :withdrawn))
}

// Makes an event happen to a ticket, if the caller may, and returns the ticket as it's left.
fn apply(edit state: State, tx: Tx, id: Str, event: Event) -> Written {
  viewer = access.writer_for(tx)
  ticket = access.ticket(state, viewer, id)
  viewer.permit(event, ticket)

  now = state.advance_clock(tx.now)
  var changed = ticket.after(event, now) else fail refusals.closed()
  if state.is_stranded(changed) { changed.agent = none }  // An answer came while they're off duty.
  state.tickets.put(id, changed)
  Written { id, ticket: changed, now }
}

fn questions_on(state: State, id: Str) -> Int {
  state.messages.all_by(it => it.question).under(id).count()
}

// The customer and the agents each have this many on a ticket, so that neither can silence the
// other. An answer that's owed and the reply are let past it, so that no ticket gets stuck.
const max_messages = 200

fn require_room(already_sent: Int) {
  if already_sent >= max_messages {
    fail error.conflict("This ticket has too many messages.", code: "too_many_messages")
  }
}
