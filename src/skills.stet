// What agents can do, and how a ticket widens to lower grades as it waits.
import json { Json }

// The name of a topic, a language or a tier. It has one spelling, so that `==` can compare it.
pub type Code = Text where is_code(it), "must have 1 to 40 lower-case letters, digits and hyphens"

fn is_code(text: Str) -> Bool {
  1 <= text.size <= 40 and text.bytes.all(byte => byte is 'a'..='z' | '0'..='9' | '-')
}

pub table Grade | rank: Int {
  novice        | 1
  intermediate  | 2
  advanced      | 3
  expert        | 4
}

pub Grade is Json

// One step of a schedule: a ticket whose clock shows this many minutes is open to this grade.
pub data Widening is Json { after_minutes: Delay, grade: Grade }

// A delay can't be 0, since a ticket starts out reserved for experts.
pub type Delay = Int where 1 <= it <= 1_000_000

pub type Schedule = List<Widening>
  where widens_in_order(it),
    "must go down from expert, with each step later and lower than the last"

fn widens_in_order(steps: [Widening]) -> Bool {
  steps.all(step => step.grade is not :expert) and every i in 1..steps.size {
    steps[i - 1].after_minutes < steps[i].after_minutes
      and steps[i - 1].grade.rank > steps[i].grade.rank
  }
}

// Returns the lowest grade that may take a ticket whose clock shows `minutes`.
pub fn required_grade(schedule: [Widening], minutes: Int) -> Grade {
  claim if minutes <= 0 { result is :expert }
  claim result is :expert
    or schedule.any(step => step.after_minutes <= minutes and step.grade == result)
  claim every step in schedule {
    if step.after_minutes <= minutes { result.rank <= step.grade.rank }
  }

  var lowest = Grade.expert
  for step in schedule {
    if step.after_minutes <= minutes and step.grade.rank < lowest.rank { lowest = step.grade }
  }

  lowest
}

// Waiting never shuts out an agent who could have had the ticket earlier.
pub proof fn waiting_only_widens(schedule: [Widening], earlier: Int, later: Int) {
  require earlier <= later
  claim required_grade(schedule, later).rank <= required_grade(schedule, earlier).rank
}

pub type Languages = List<Code> where 1 <= it.size <= 20
pub type Skills = Map<Code, Grade> where it.size <= 200  // by topic
pub type Capacity = Int where 1 <= it <= 100

pub data Agent { languages: Languages, skills: Skills, capacity: Capacity, is_on_duty: Bool }
