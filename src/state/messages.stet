// Storing a ticket's messages, and the allowance that they count against. This is a part of the
// state's module so that no other code can write to those two tables.
part of state

// Returns none if the ticket has no message at this position.
pub fn State.message_kind(self, ticket_id: Str, position: Int) -> MessageKind? {
  key = (ticket_id, position)
  if not @messages.has(key) { return none }
  if @messages.find(it => it.question, key) is not none { return :question }
  if @messages.find(it => it.reply, key) is not none { :reply } else { :from_customer }
}

// Messages stay in memory for good, so each customer has an allowance for them. An answer to a
// question is free, so that no ticket gets stuck at the limit.
pub fn State.add_message(
  edit self,
  tx: Tx,
  ticket_id: Str,
  kind: MessageKind,
  take text: MessageText,
) {
  spec position = (old self).messages.count_under(ticket_id)
  spec is_free =
    kind is not :from_customer or (old self).message_kind(ticket_id, position - 1) == :question
  spec total = ((old self).bytes_sent.row(tx.user_id) else 0) + (old text).size + 200
  claim succeeds == (is_free or total <= 20_000_000)
  claim if succeeds and not is_free { @bytes_sent.row(tx.user_id) == some(total) }

  is_answer = @message_kind(ticket_id, @messages.count_under(ticket_id) - 1) == :question
  if kind is :from_customer and not is_answer {
    use_allowance(edit @bytes_sent, tx.user_id, text.size + bytes_per_message)
  }

  @store_message(tx, ticket_id, kind, text)
}

fn State.store_message(
  edit self,
  tx: Tx,
  ticket_id: Str,
  kind: MessageKind,
  take text: MessageText,
) {
  claim @message_kind(ticket_id, (old self).messages.count_under(ticket_id)) == kind

  message = Message { kind, author: tx.user_id, at: tx.now, text }
  @messages.insert((ticket_id, @messages.count_under(ticket_id)), Private(ticket_id, message))
}

const max_bytes_each = 20_000_000
const bytes_per_message = 200  // about what one takes besides its text

fn use_allowance(edit bytes_sent: store.Table<Text, Size>, customer: Str, bytes: Size) {
  total = (bytes_sent.get(customer) else 0) + bytes
  if total > max_bytes_each {
    fail error.conflict("You've sent as much text as one customer may.", code: "too_much_text")
  }

  bytes_sent.put(customer, total)
}
