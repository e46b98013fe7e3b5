// The desks that scenes start from. Each has an admin called boss. The first two have nobody else,
// and the rest are named for their agents, and have a customer called Ann.
import json { Json }
import ./scenes { appoint, hire, hire_as, log_in, set_duty, sign_up, with_server }

data Step is Json { after_minutes: Int, grade: Text }
data Tier { name: Text, hours: Int, widening: List<(Int, Text)> = [] }

fn with_catalog(topics: [Str], languages: [Str], tiers: [Tier], scene: fn()) {
  with_server(() => {
    boss = log_in("boss")
    for topic in topics { expect boss.put("/topics/{topic}", "").status() == 204 }
    for language in languages { expect boss.put("/languages/{language}", "").status() == 204 }
    for tier in tiers {
      steps = tier.widening.map(((after_minutes, grade)) => Step { after_minutes, grade })
      terms = json.object().put("hours", tier.hours).put("widening", steps).finish()
      expect boss.put("/tiers/{tier.name}", terms).status() == 204
    }

    scene()
  })
}

pub fn with_two_tiers(scene: fn()) {
  gold = Tier { name: "gold", hours: 2, widening: [(30, "advanced"), (90, "novice")] }
  with_catalog(["billing", "login"], ["en", "fr"], [gold, Tier { name: "basic", hours: 8 }], scene)
}

pub fn with_one_hour_tier(scene: fn()) {
  gold = Tier { name: "gold", hours: 1, widening: [(30, "advanced")] }
  with_catalog(["billing"], ["en"], [gold], scene)
}

// Max is an expert in billing.
pub fn with_one_agent(scene: fn()) {
  with_catalog(["billing"], ["en"], [Tier { name: "gold", hours: 2 }], () => {
    _ = (hire("max"), sign_up("ann"))
    scene()
  })
}

const quick_gold = Tier { name: "gold", hours: 2, widening: [(10, "advanced"), (20, "novice")] }

// Each agent has one topic. Max is an expert in billing, and Ida a novice. Eve is advanced in api,
// and alone speaks French too.
pub fn with_specialists(scene: fn()) {
  with_catalog(["billing", "api"], ["en", "fr"], [quick_gold], () => {
    eve = `{"languages":["en","fr"],"skills":{"api":"advanced"},"capacity":3}`
    _ = (hire("max"), hire("ida", "novice"), hire_as("eve", eve), sign_up("ann"))
    scene()
  })
}

// Max is an expert in both topics. Ida is a novice in billing, and is off duty. Sue is a
// supervisor.
pub fn with_generalist(scene: fn()) {
  with_catalog(["billing", "api"], ["en"], [quick_gold], () => {
    max = `{"languages":["en"],"skills":{"billing":"expert","api":"expert"},"capacity":3}`
    _ = (appoint("sue"), sign_up("ann"), hire_as("max", max))
    set_duty(hire("ida", "novice"), false)
    scene()
  })
}
