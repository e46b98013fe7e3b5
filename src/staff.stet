// The routes for agents and supervisors, who are members like any other, and are known by name.
import error
import json { Json }
import server/http { Request, Response, SignedIn, Staff }
import server/members
import server/saved_state { Tx }
import server/verbs { Verbs }
import ./access
import ./paging { Paging }
import ./roles { ordinary_role, supervisor_role }
import ./routing
import ./skills { Agent, Capacity, Languages, Skills }
import ./snapshot { name_of, Snapshot }
import ./state { database, State }

pub fn add_routes(edit router: http.Router<Text>) {
  router.read("GET /agents", list_agents)
  router.read("GET /agents/:name", show_agent)
  router.write("PUT /agents/:name", set_profile)
  router.write("DELETE /agents/:name", remove_agent)
  router.write("PUT /agents/:name/duty", set_duty)
  router.write("PUT /supervisors/:name", appoint_supervisor)
  router.write("DELETE /supervisors/:name", dismiss_supervisor)
}

data AgentView is Json {
  name: Text,
  languages: Languages,
  skills: Skills,
  capacity: Capacity,
  is_on_duty: Bool,
}

fn view(all: members.Members, id: Str, agent: Agent) -> AgentView {
  Agent { languages, skills, capacity, is_on_duty } = agent
  AgentView { name: name_of(all, id), languages, skills, capacity, is_on_duty }
}

data AgentPage { agents: List<AgentView>, next: Text? }
AgentPage is Json { writes_null = true }

fn list_agents(_: Staff<Text>, paging: Paging) -> AgentPage {
  desk = Snapshot()
  agents = desk.state.agents.all()
  page = agents.page(paging.from, paging.limit, (id, agent) => view(desk.members, id, agent))
  AgentPage { agents: page.items, next: page.next }
}

fn show_agent(caller: SignedIn<Text>, name: Str) -> AgentView {
  desk = Snapshot()
  id = access.member_id(access.viewer_for(caller), desk.members, name)
  view(desk.members, id, error.found(desk.state.agents.get(id)))
}

// Nothing confirms that an email address is its member's, so server/members finds nobody by one.
// This has to go by the same test as that does, which is wider than `account.is_email`.
fn require_staff_name(name: Str) {
  if name.has('@') and not name.starts_with("@") {
    fail error.bad_request(
      "Staff need another kind of name than an email address.",
      code: "email_name",
    )
  }
}

data Profile is Json { languages: Languages, skills: Skills, capacity: Capacity }

// Makes a member an agent, who starts off duty, or replaces an agent's profile.
fn set_profile(caller: Staff<Text>, request: Request, name: Str, profile: Profile) -> Response {
  require_staff_name(name)
  database.write(request, caller, (state, tx) => {
    id = access.member_id(access.writer_for(tx), tx.members, name)
    Profile { languages, skills, capacity } = profile
    is_on_duty = state.agents.get(id)?.is_on_duty == true
    state.agents.put(id, Agent { languages, skills, capacity, is_on_duty })
    save_clock_and_recall(edit state, tx, id)
    http.empty(204)
  })
}

fn remove_agent(caller: Staff<Text>, request: Request, name: Str) -> Response {
  database.write(request, caller, (state, tx) => {
    id = access.member_id(access.writer_for(tx), tx.members, name)
    _ = error.found(state.agents.get(id))
    state.agents.remove(id)
    save_clock_and_recall(edit state, tx, id)
    tx.withhold_stored_responses(id)
    http.empty(204)
  })
}

// A recall doesn't need the desk's clock, so saving it makes no difference while the machine's
// clock is right. If that's wrong, saving it can cost every running ticket the error for good. A
// new profile and a removal run that risk, as opening a ticket does, and a change of duty doesn't.
fn save_clock_and_recall(edit state: State, tx: Tx, id: Str) {
  _ = state.advance_clock(tx.now)
  routing.recall_tickets(edit state, id)
}

data Duty is Json { is_on_duty: Bool }

fn set_duty(caller: SignedIn<Text>, request: Request, name: Str, duty: Duty) -> Response {
  database.write(request, caller, (state, tx) => {
    id = access.member_id(access.writer_for(tx), tx.members, name)
    _ = error.found(state.agents.get(id))
    change_duty(edit state, edit tx, id, duty.is_on_duty)
    http.empty(204)
  })
}

// Does nothing to a member who isn't an agent. It leaves the desk's clock unsaved, because going
// off duty must never cost a ticket time (see `duty_rules`).
pub fn change_duty(edit state: State, edit tx: Tx, id: Str, is_on_duty: Bool) {
  agent = state.agents.get(id) else return
  state.agents.put(id, Agent { ..agent, is_on_duty })
  tx.allow_when_full()  // Tickets take more memory in the queue.
  routing.recall_tickets(edit state, id)
}

fn appoint_supervisor(caller: Staff<Text>, request: Request, name: Str) -> Response {
  set_role(caller, request, name, supervisor_role)
}

fn dismiss_supervisor(caller: Staff<Text>, request: Request, name: Str) -> Response {
  set_role(caller, request, name, ordinary_role)
}

fn set_role(caller: Staff<Text>, request: Request, name: Str, role: Int) -> Response {
  access.require_admin(caller)
  if role >= supervisor_role { require_staff_name(name) }
  database.write(request, caller, (_, tx) => {
    member = error.found(tx.members.by_name(name))
    members.set_role(edit tx, member.id, role, members.as_staff(caller), database)
    if role < member.role { tx.withhold_stored_responses(member.id) }
    http.empty(204)
  })
}
