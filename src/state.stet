// The stored data, and the rules that every change to it has to follow.
import server/saved_state { Tx }
import server/store

// Members' roles. Everyone else has role 0.
pub const supervisor_role = 1
pub const admin_role = 2

const max_topics = 200

// A topic or a language that new tickets may have. Its key is all there is to it.
pub data Offered {}

pub type State { pub topics: store.Table<Text, Offered> = store.Table() }
pub State is store.Tables

pub const database = saved_state.Database<State>.new()

pub State is saved_state.Stored {
  keeps_members = true

  // If one of these is broken, nothing is saved. A rule with a message is one that a request may
  // break, and gets 409. The others get 500, since only a bug could break them.
  fn rules(before: State, after: State, edit tx: Tx) {
    State { topics: _ } = after  // A new table won't compile until it's listed here.

    check_catalog(before, after, edit tx)
  }
}

fn check_catalog(before: State, after: State, edit tx: Tx) {
  is_unchanged = after.topics.all_changes(before.topics, (_, _, _) => false)
  tx.guard_rule("only supervisors change the catalog", is_unchanged or tx.role >= supervisor_role)

  is_small = after.topics.size() <= max_topics
  tx.guard_rule("the catalog is bounded", is_small, message: "The catalog is full.")
}
