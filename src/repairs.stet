// Mends what earlier builds saved. These run at every start, and change nothing on data that this
// build has already started on.
import server/members { Member }
import server/rules
import ./admins
import ./routing
import ./state { database, State }

// Earlier builds ranked nobody, so their admins go by when the machine's clock said they joined.
// Returns them as they're left, since listing them again would read every member.
pub fn rank_admins(saved: List<Member>) -> List<Member> {
  database.change(rules.no_caller(), (_, tx) => admins.rank(edit tx, saved))
}

// Earlier builds let an agent go off duty with running tickets, so their data may have some. Each
// agent gets a change of their own, since one for all of them could be too large to save.
pub fn recall_stranded_tickets() {
  for id in agents_with_stranded_tickets(database.state()) {
    database.change(rules.no_caller(), (state, tx) => {
      tx.allow_when_full()
      routing.recall_tickets(edit state, id)
    })
  }
}

fn agents_with_stranded_tickets(state: State) -> List<Text> {
  state.agents.all().keys().filter(id => {
    state.tickets.all_with_key(it => it.agent, id).values().any(held => state.is_stranded(held))
  })
}
