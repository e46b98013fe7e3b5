// The highest grade that anyone on duty has in each topic and language.
import ./skills { Agent, Code, Grade, Skills }
import ./state { State }

spec fn grade_in(skills: Skills, topic: Text) -> Grade? { skills.get(try Code.of(topic)) }

spec fn grade_on_duty(agent: Agent, topic: Text, language: Text) -> Grade? {
  if agent.is_on_duty and agent.languages.any(spoken => spoken == language) {
    grade_in(agent.skills, topic)
  } else {
    none
  }
}

spec fn rank(grade: Grade?) -> Int { grade?.rank else 0 }

// Nobody on duty has a higher grade than `best`, and someone has that one unless it's none.
pub spec fn is_best_grade(state: State, topic: Text, language: Text, best: Grade?) -> Bool {
  (every id: Text {
    if state.agents.row(id) is some(agent) {
      rank(grade_on_duty(agent, topic, language)) <= rank(best)
    }
  })
    and (best is none or any id: Text {
      state.agents.row(id) is some(agent) and grade_on_duty(agent, topic, language) == best
    })
}

pub type BestGrades { by_language: Map<Text, Map<Text, Grade>> = Map() }  // and then by topic

pub fn BestGrades.of(self, topic: Str, language: Str) -> Grade? {
  @by_language.get(language)?.get(topic)
}

pub spec fn BestGrades.describes(self, state: State) -> Bool {
  every topic: Text {
    every language: Text { is_best_grade(state, topic, language, @of(topic, language)) }
  }
}

pub fn on_duty(state: State) -> BestGrades {
  claim result.describes(state)

  var best = BestGrades {}
  for row in state.agents.all() {
    invariant every topic: Text {
      every language: Text {
        every id: Text {
          if state.agents.row(id) is some(agent) and not _rest.rows_left().has(id) {
            rank(grade_on_duty(agent, topic, language)) <= rank(best.of(topic, language))
          }
        }
      }
    }

    invariant every topic: Text {
      every language: Text {
        best.of(topic, language) is none or any id: Text {
          state.agents.row(id) is some(agent)
            and grade_on_duty(agent, topic, language) == best.of(topic, language)
        }
      }
    }

    best.add(row.value())
  }

  best
}

spec fn higher(a: Grade?, b: Grade?) -> Grade? {
  if rank(a) >= rank(b) { a } else { b }
}

fn BestGrades.add(edit self, agent: Agent) {
  claim every topic: Text {
    every language: Text {
      @of(topic, language)
        == higher((old self).of(topic, language), grade_on_duty(agent, topic, language))
    }
  }

  if not agent.is_on_duty { return }
  for done, spoken in agent.languages {
    invariant every topic: Text {
      every language: Text {
        @of(topic, language)
          == if agent.languages[..done].any(it => it == language) {
            higher((old self).of(topic, language), grade_in(agent.skills, topic))
          } else {
            (old self).of(topic, language)
          }
      }
    }

    raise_grades(edit @by_language.get_or_insert(spoken, Map()), agent.skills)
  }
}

fn raise_grades(edit by_topic: Map<Text, Grade>, skills: Skills) {
  claim every topic: Text {
    by_topic.get(topic) == higher((old by_topic).get(topic), grade_in(skills, topic))
  }

  for topic, grade in skills {
    if by_topic.get(topic) is some(known) and known.rank >= grade.rank { continue }
    by_topic[topic] = grade
  }
}
