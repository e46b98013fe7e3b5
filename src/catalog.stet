// The routes for what customers may choose from when they open a ticket. Withdrawing something only
// stops new tickets from having it.
import error
import json { Json }
import server/http { Request, Response, SignedIn, Staff }
import server/verbs { Verbs }
import ./skills { Code, Schedule }
import ./state { database, Offered, Tier }
import ./ticket { Hours }

pub fn add_routes(edit router: http.Router<Text>) {
  router.read("GET /catalog", show)
  router.write("PUT /topics/:topic", offer_topic)
  router.write("DELETE /topics/:topic", withdraw_topic)
  router.write("PUT /languages/:language", offer_language)
  router.write("DELETE /languages/:language", withdraw_language)
  router.read("GET /tiers/:tier", show_tier)
  router.write("PUT /tiers/:tier", set_tier)
}

data TierOffer { name: Text, hours: Hours }
data Catalog is Json { topics: List<Text>, languages: List<Text>, tiers: List<TierOffer> }

fn show(_: SignedIn<Text>, request: Request) -> Catalog {
  database.read(request, state => {
    tiers = state.tiers.all().to_list().filter_map(((name, tier)) => {
      if tier.is_offered { TierOffer { name, hours: tier.hours } } else { none }
    })

    Catalog { topics: state.topics.all().keys(), languages: state.languages.all().keys(), tiers }
  })
}

fn offer_topic(caller: Staff<Text>, request: Request, topic: Code) -> Response {
  database.write(request, caller, (state, _) => {
    state.topics.put(topic, Offered {})
    http.empty(204)
  })
}

fn withdraw_topic(caller: Staff<Text>, request: Request, topic: Code) -> Response {
  database.write(request, caller, (state, _) => {
    _ = error.found(state.topics.get(topic))
    state.topics.remove(topic)
    http.empty(204)
  })
}

fn offer_language(caller: Staff<Text>, request: Request, language: Code) -> Response {
  database.write(request, caller, (state, _) => {
    state.languages.put(language, Offered {})
    http.empty(204)
  })
}

fn withdraw_language(caller: Staff<Text>, request: Request, language: Code) -> Response {
  database.write(request, caller, (state, _) => {
    _ = error.found(state.languages.get(language))
    state.languages.remove(language)
    http.empty(204)
  })
}

data TierTerms { hours: Hours, widening: Schedule, is_offered: Bool? }
TierTerms is Json { null_is_none = false }

fn show_tier(_: Staff<Text>, tier: Code) -> TierTerms {
  Tier { hours, widening, is_offered } = error.found(database.state().tiers.get(tier))
  TierTerms { hours, widening, is_offered }
}

fn set_tier(caller: Staff<Text>, request: Request, tier: Code, terms: TierTerms) -> Response {
  database.write(request, caller, (state, _) => {
    is_offered = terms.is_offered else state.tiers.get(tier)?.is_offered else true
    state.tiers.put(tier, Tier { hours: terms.hours, widening: terms.widening, is_offered })
    http.empty(204)
  })
}
