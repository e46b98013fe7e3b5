// The routes for what's said on a ticket.
import error
import json { Json }
import server/http { Request, Response, SignedIn }
import server/verbs { Verbs }
import ./access
import ./paging { Paging }
import ./staff { name_of }
import ./state { database, MessageKind, MessageText, State }
import ./tickets

pub fn add_routes(edit router: http.Router<Text>) {
  router.read("GET /tickets/:id/messages", list)
  router.write("POST /tickets/:id/messages", add_from_customer)
}

data MessageView { kind: MessageKind, author: Text, at: Moment, text: Text }
data MessagePage { messages: List<MessageView>, next: Text? }
MessagePage is Json { writes_null = true }

fn list(caller: SignedIn<Text>, id: Str, paging: Paging) -> MessagePage {
  (state, all) = (database.state(), database.members())
  page = access.messages(state, access.viewer_for(caller), id, paging)
  messages = page.items.map(message => MessageView {
    kind: message.kind,
    author: name_of(all, message.author),
    at: message.at,
    text: message.text,
  })

  MessagePage { messages, next: page.next }
}

data Draft is Json { text: MessageText }

fn add_from_customer(caller: SignedIn<Text>, request: Request, id: Str, draft: Draft) -> Response {
  database.write(request, caller, (state, tx) => {
    ticket = access.ticket(state, access.writer_for(tx), id, :speak_as_customer)
    require_room_for_message(state, id)
    state.add_message(tx, id, :from_customer, draft.text)
    http.json_of(200, tickets.view(state, tx.members, id, ticket, state.business_time(tx.now)))
  })
}

const max_messages = 200

fn require_room_for_message(state: State, id: Str) {
  if state.messages.count_under(id) >= max_messages {
    fail error.conflict("This ticket has too many messages.", code: "too_many_messages")
  }
}
