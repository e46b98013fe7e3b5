// The stored data, and the rules that every change to it has to follow.
import server/saved_state { Tx }
import server/store
import ./calendar { BusinessTime, Calendar, DeskClock }
import ./skills { Agent, Schedule }

// Members' roles. Everyone else has role 0.
pub const supervisor_role = 1
pub const admin_role = 2

const max_topics = 200
const max_languages = 50
const max_tiers = 50
const max_agents = 2_000

// A topic or a language that new tickets may have. Its key is all there is to it.
pub data Offered {}

pub type Hours = Int where 1 <= it <= 10_000

// A tier that's withdrawn stays in its table, since its tickets still widen by its schedule.
pub data Tier { hours: Hours, widening: Schedule, is_offered: Bool }

pub type State {
  pub topics: store.Table<Text, Offered> = store.Table(),
  pub languages: store.Table<Text, Offered> = store.Table(),
  pub tiers: store.Table<Text, Tier> = store.Table(),
  pub calendar: Calendar = Calendar.standard(),
  pub readonly clock: DeskClock = DeskClock {},
  pub agents: store.Table<Text, Agent> = store.Table(),  // by member id
}

pub State is store.Tables

pub const database = saved_state.Database<State>.new()

// Returns what the desk's clock shows, for a read.
pub fn State.business_time(self, now: Moment) -> BusinessTime {
  @clock.advanced(@calendar, now).reading
}

// The same for a change, which also saves the reading, so that no later one can be lower.
pub fn State.advance_clock(edit self, now: Moment) -> BusinessTime {
  @clock = @clock.advanced(@calendar, now)
  @clock.reading
}

pub State is saved_state.Stored {
  keeps_members = true

  // If one of these is broken, nothing is saved. A rule with a message is one that a request may
  // break, and gets 409. The others get 500, since only a bug could break them.
  fn rules(before: State, after: State, edit tx: Tx) {
    // A new table won't compile until it's listed here.
    State { topics: _, languages: _, tiers: _, calendar: _, clock: _, agents: _ } = after

    check_catalog(before, after, edit tx)
    check_calendar(before, after, edit tx)
    check_agents(before, after, edit tx)
  }
}

fn check_catalog(before: State, after: State, edit tx: Tx) {
  is_unchanged = after.topics.all_changes(before.topics, (_, _, _) => false)
    and after.languages.all_changes(before.languages, (_, _, _) => false)
    and after.tiers.all_changes(before.tiers, (_, _, _) => false)
  tx.guard_rule("only supervisors change the catalog", is_unchanged or tx.role >= supervisor_role)

  is_small = after.topics.size() <= max_topics
    and after.languages.size() <= max_languages
    and after.tiers.size() <= max_tiers
  tx.guard_rule("the catalog is bounded", is_small, message: "The catalog is full.")

  tiers_stay = after.tiers.all_changes(before.tiers, (_, _, tier) => tier is not none)
  tx.guard_rule("a tier is never removed", tiers_stay)
}

fn check_calendar(before: State, after: State, edit tx: Tx) {
  is_unchanged = after.calendar == before.calendar
  tx.guard_rule("only supervisors change the calendar", is_unchanged or tx.role >= supervisor_role)

  is_counted = is_unchanged or after.clock == before.clock.advanced(before.calendar, tx.now)
  tx.guard_rule("a calendar applies only from when it's set", is_counted)
  tx.guard_rule("the desk's clock never goes back", after.clock.reading >= before.clock.reading)
}

fn check_agents(before: State, after: State, edit tx: Tx) {
  only_own_duty = after.agents.all_changes(before.agents, (id, was, now) => {
    id == tx.user_id
      and was is some(earlier)
      and now is some(later)
      and later == Agent { ..earlier, is_on_duty: later.is_on_duty }
  })

  tx.guard_rule("an agent changes only their own duty", only_own_duty or tx.role >= supervisor_role)

  is_small = after.agents.size() <= max_agents
  tx.guard_rule("the agents are bounded", is_small, message: "There are too many agents.")
}
