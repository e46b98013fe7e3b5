import ./backlog { backlog, backlog_size, cheaply, Order }
import ./ticket { Event }

// Every third ticket is in French, and every fifth is about login. Every seventh is withdrawn, and
// half of the rest await their customers, since about when the others' clocks showed the same.
fn mixed_backlog(order: Order, now: BusinessTime) -> State {
  var state = backlog(:expert, order)
  for i in 0..backlog_size {
    _ = state.tickets.update(i.zero_pad(5), ticket => {
      if i % 3 == 0 { ticket.terms.language = "fr" }
      if i % 5 == 0 { ticket.terms.topic = "login" }
      if i % 7 == 0 or i % 2 == 0 {
        event: Event = if i % 7 == 0 { :withdrawn } else { :asked }
        ticket = ticket.after(event, now - i % 11) else panic("it's open")
      }
    })
  }

  state
}

test "the open list is what sorting every open ticket gives, whatever narrows it" {
  now = 60_000
  state = mixed_backlog(each(Order.all), now)
  every_open = state.tickets.all()
    .to_list()
    .filter(((_, ticket)) => ticket.is_open())
    .sorted_by(((_, ticket)) => -ticket.used_ms(now))
  for (topic, language) in [("", ""), ("login", ""), ("", "fr"), ("login", "en"), ("sales", "")] {
    filter = Filter { topic: Code.of(topic), language: Code.of(language) }
    expected = every_open
      .filter(
        ((_, it)) => it.terms.topic.starts_with(topic) and it.terms.language.starts_with(language)
      )
      .map(((id, _)) => id)
    for count in [1, 50, backlog_size] {
      found = open_tickets(state, now, filter, count)
      expect found.total == expected.size
      expect found.first.map(((_, id)) => id) == expected.first_items(count)
    }
  }
}

test "the start of the whole open list is cheap, however many tickets are open" {
  state = mixed_backlog(:oldest_first, 60_000)
  everything = Filter { topic: none, language: none }
  cheaply(() => {
    found = open_tickets(state, 60_000, everything, 50)
    expect found.first.size == 50 and found.total == 8_571
  })
}
