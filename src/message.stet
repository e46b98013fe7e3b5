// What's said on a ticket, as it's stored.
import json { Json }
import server/private_rows { Private }
import server/store

pub type MessageText = Text
  where not it.is_blank() and it.size <= 10_000, "must have 1 to 10,000 bytes, and not be blank"

pub type MessageKind = from_customer | question | reply
pub MessageKind is Json

pub data Message { kind: MessageKind, author: Text, at: Moment, text: MessageText }

// Tells the rules what kind each message is, without letting them read it. Most messages are a
// customer's, so those are left out.
pub data MessageIndexes { question: store.Index<(Text, Int)>, reply: store.Index<(Text, Int)> }

pub MessageIndexes is store.Indexes<(Text, Int), Private<Message>> {
  fn add_keys(edit self, key: (Text, Int), stored: Private<Message>) {
    match stored.read_for_index(@question).kind {
      :from_customer => {}
      :question => @question.add_unique(key)
      :reply => @reply.add_unique(key)
    }
  }
}

pub type Messages = store.Table<(Text, Int), Private<Message>, store.InMemory, MessageIndexes>
