import ./backlog { backlog, backlog_size, cheaply }

test "finding the next ticket doesn't take longer because the queue is long" {
  state = backlog(:expert)
  eve = state.agents.get("eve") else panic("she's the agent")
  cheaply(() => { expect most_urgent(state, eve, backlog_size) == "00000" })
}
