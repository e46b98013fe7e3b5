import ./backlog { backlog, backlog_size, cheaply, Order }
import ./skills { Grade }

test "finding the next ticket doesn't take longer because the queue is long" {
  state = backlog(:expert)
  eve = state.agents.get("eve") else panic("she's the agent")
  cheaply(() => { expect most_urgent(state, eve, backlog_size) == "00000" })
}

test "whoever asks and whenever, and whatever order a backlog is in, the answer is cheap" {
  (grade, order, minutes) = (each(Grade.expert, Grade.novice), each(Order.all), each(1, 30, 90))
  state = backlog(grade, order)
  first = if order is :newest_first { "09999" } else { "00000" }
  expected: Text? = if grade is :expert or minutes >= 30 { first } else { none }
  eve = state.agents.get("eve") else panic("she's the agent")
  cheaply(() => { expect most_urgent(state, eve, minutes * 60_000) == expected })
}
