import ./backlog { backlog, backlog_size, cheaply, Order }
import ./skills { Grade }

test "finding the next ticket doesn't take longer because the queue is long" {
  state = backlog(:expert)
  eve = state.agents.get("eve") else panic("she's the agent")
  cheaply(() => { expect most_urgent(state, eve, backlog_size) == "00000" })
}

test "whoever asks and whenever, and whatever order a backlog is in, the answer is cheap" {
  (grade, order, minutes) = (each(Grade.expert, Grade.novice), each(Order.all), each(1, 30, 90))
  state = backlog(grade, order)
  first = if order is :newest_first { "09999" } else { "00000" }
  expected: Text? = if grade is :expert or minutes >= 30 { first } else { none }
  eve = state.agents.get("eve") else panic("she's the agent")
  cheaply(() => { expect most_urgent(state, eve, minutes * 60_000) == expected })
}

// The backlog's first quarter is kept for experts, its second for advanced agents, and so on.
test "tickets with a higher min_grade neither hide the rest of a queue nor slow the search" {
  (grade, first) = each(
    (Grade.expert, "00000"),
    (Grade.advanced, "02500"),
    (Grade.intermediate, "05000"),
    (Grade.novice, "07500"),
  )

  var state = backlog(grade)
  for i in 0..backlog_size {
    min_grade = Grade.all[3 - i * 4 / backlog_size]
    _ = state.tickets.update(i.zero_pad(5), ticket => ticket.terms.min_grade = min_grade)
  }

  eve = state.agents.get("eve") else panic("she's the agent")
  cheaply(() => { expect most_urgent(state, eve, 90 * 60_000) == first })
}
