// How a ticket and its transfers are shown. Every route that shows one goes through here.
import json { Json }
import server/http { Created, Reply, Request, Response, SignedIn }
import server/members { Members }
import server/saved_state { Edit }
import ./access { Viewer }
import ./calendar { BusinessTime }
import ./skills { Grade }
import ./snapshot { name_of, Snapshot }
import ./state { database, State }
import ./ticket { Needs, Terms, Ticket }
import ./transfer { Transfer }

// The note is none for someone who may not read it.
pub data TransferView { by: Text, at: Moment, note: Text?, before: Needs, after: Needs }
pub TransferView is Json { writes_null = true }

pub fn of_transfer(all: Members, record: Transfer, take note: Text?) -> TransferView {
  TransferView {
    by: name_of(all, record.author),
    at: record.at,
    note,
    before: record.before,
    after: record.after,
  }
}

type Stage = queued | assigned | awaiting_customer | replied | withdrawn

fn stage_of(ticket: Ticket) -> Stage {
  match ticket.status {
    :running(_) => if ticket.agent is none { :queued } else { :assigned }
    :awaiting_customer => :awaiting_customer
    :replied => :replied
    :withdrawn => :withdrawn
  }
}

pub data TicketView {
  id: Text,
  customer: Text,
  topic: Text,
  language: Text,
  tier: Text,
  opened_at: Moment,
  status: Stage,
  agent: Text?,
  min_grade: Grade,
  required_grade: Grade,
  minutes_used: Int,
  minutes_left: Int,
  is_late: Bool,
  last_transfer: TransferView?,
}

pub TicketView is Json { writes_null = true }

// Shows tickets to one viewer, as they all are at one time.
pub type Presenter {
  state: read State,
  members: read Members,
  viewer: read Viewer,
  pub readonly now: BusinessTime,
}

// This is for a read. A write shows its ticket by `write`, below.
pub fn Presenter.new(desk: Snapshot, viewer: Viewer) -> Presenter {
  now = desk.state.business_time(Clock.now())
  Presenter { state: desk.state, members: desk.members, viewer, now }
}

pub fn Presenter.view(self, id: Str, ticket: Ticket) -> TicketView {
  Terms { customer, topic, language, tier, opened_at, min_grade, .. } = ticket.terms
  latest = access.last_transfer(@state, @viewer, id)
  TicketView {
    id,
    customer: name_of(@members, customer),
    topic,
    language,
    tier,
    opened_at,
    status: stage_of(ticket),
    agent: ticket.agent.map(agent => name_of(@members, agent)),
    min_grade,
    required_grade: @state.required_grade(ticket, @now),
    minutes_used: ticket.minutes_used(@now),
    minutes_left: ticket.minutes_left(@now),
    is_late: ticket.is_late(@now),
    last_transfer: latest.map(((record, note)) => of_transfer(@members, record, note)),
  }
}

// A ticket as a write leaves it, and what the desk's clock shows then.
pub data Written { id: Text, ticket: Ticket, now: BusinessTime, is_new: Bool = false }

// Makes a route's change, and responds with the ticket that it returns, or with 204 for none. Only
// this makes a `Presenter` inside a change, so no route can forget `without_lost_note`.
pub fn write(request: Request, caller: SignedIn<Text>, change: Edit<State, Written?>) -> Response {
  response = database.write(request, caller, (state, tx) => {
    Written { id, ticket, now, is_new } = change(edit state, edit tx) else return http.empty(204)
    viewer = access.writer_for(tx)
    shown = Presenter { state, members: tx.members, viewer, now }.view(id, ticket)
    if is_new { Created(shown).respond() } else { http.json_of(200, shown) }
  })

  without_lost_note(caller, response)
}

// A repeated write gets the ticket as it was first sent, and its agent may have lost it since.
fn without_lost_note(caller: SignedIn<Text>, take response: Response) -> Response {
  if not response.is_repeat or response.status != 200 { return response }
  var shown = json.decode<json.Tree>(response.bytes() else panic("a ticket has no token"))
  if shown.at("last_transfer").at("note").opt_text() is none { return response }
  if access.viewer_for(caller).handles(database.state(), shown.at("id").text()) { return response }

  _ = shown.put_at(["last_transfer", "note"], :null)
  http.json(200, shown.json()).as_repeat()
}
