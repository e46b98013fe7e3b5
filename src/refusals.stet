// How routes refuse a ticket that's closed, or a choice that the catalog doesn't offer.
import error
import ./skills { Code }
import ./state { State }
import ./ticket { Hours }

pub fn closed() -> error.Error { error.conflict("This ticket is closed.", code: "closed") }

const not_offered: Literal = "isn't offered"

pub fn require_topic(state: State, topic: Code) {
  _ = error.check_field("topic", state.topics.get(topic), not_offered)
}

pub fn require_language(state: State, language: Code) {
  _ = error.check_field("language", state.languages.get(language), not_offered)
}

// Returns the hours that the tier promises.
pub fn require_tier(state: State, tier: Code) -> Hours {
  error.check_field("tier", state.hours_offered(tier), not_offered)
}
