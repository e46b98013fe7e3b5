// The record that a transfer leaves. It's in a module of its own to keep its note private.
import server/saved_state { Tx }
import server/store
import ./message { MessageText }
import ./ticket { Needs }

pub type Transfer {
  pub readonly author: Text,
  pub readonly at: Moment,
  pub readonly before: Needs,
  pub readonly after: Needs,
  note: MessageText,
}

pub Transfer is store.Row

pub fn Transfer.new(
  tx: Tx,
  take before: Needs,
  take after: Needs,
  take note: MessageText,
) -> Transfer {
  Transfer { author: tx.user_id, at: tx.now, before, after, note }
}

// Only access.stet may call this (see the claim in main.stet).
pub fn Transfer.read_note(self) -> Text { @note }
