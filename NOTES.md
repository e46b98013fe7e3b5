# Notes

## Open questions about the spec
- **Which reply keeps the promise?** The clock "stops" while the customer owes an answer, so it's
  taken to go on afterward from where it stopped. An agent's question therefore only pauses it, and
  the promise is kept by the reply that closes the ticket.
- **May a customer choose any tier?** The spec has no contracts or billing, so they may.
- **Is there one widening schedule, or several?** Each tier has its own, since a wait that suits a
  promise of a week would use up a promise of an hour.
- **Does a ticket that awaits its customer take up an agent's room?** It's still open, so it does.
  The agent can release it to make room.
- **When is a ticket late?** Once its clock shows more whole minutes than were promised. A reply at
  60 minutes and 59 seconds keeps a promise of one hour.

## Rules that must always hold
1. No ticket is ever with an agent who doesn't speak its language, however long it has waited.
2. No ticket goes to an agent whose grade in its topic is lower than the schedule allows by then.
3. An agent who asks gets the eligible ticket with the least time left, and is never told that
   there's none when there is one.
4. No ticket is handed to two agents, or to one who is off duty or has no room.
5. A ticket's clock counts only business time, stands still while the customer owes an answer, and
   never loses or gains time when the ticket changes.
6. A ticket is never lost, and what it was promised never changes.
7. A ticket is seen only by its customer, its agent and supervisors.
