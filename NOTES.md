# Notes

## Open questions about the spec
None.

## Rules that must always hold
1. No ticket is ever with an agent who doesn't speak its language, however long it has waited.
2. No ticket goes to an agent whose grade in its topic is lower than the schedule allows by then.
3. An agent who asks gets the eligible ticket with the least time left, and is never told that
   there's none when there is one.
4. No ticket is handed to two agents, or to one who is off duty or has no room.
5. A ticket's clock counts only business time, stands still while the customer owes an answer, and
   never loses or gains time when the ticket changes.
6. A ticket is never lost, and what it was promised never changes.
7. A ticket is seen only by its customer, its agent and supervisors.
8. Only its agent's question makes a ticket await its customer, and only the customer's message
   starts its clock again. Only its agent's reply closes it as replied.
9. Supervisors are shown every late ticket and every gap, and nothing else as one.
10. No ticket whose clock is running is ever with an agent who is off duty.
11. Going off duty never changes a ticket's clock, and takes no ticket from anyone else.
12. If an offered topic and language isn't on the gaps report, a new ticket in any offered tier has
    someone now on duty who qualifies before it's late.
13. No ticket is given to an agent whose grade in its topic is below its `min_grade`, however long it
    has waited.
14. A transfer never changes a ticket's promise or its clock, and always leaves a record that never
    changes. Nothing but a transfer changes a ticket's topic, language or `min_grade`.
15. A transfer's note is seen only by the ticket's present agent and supervisors.
16. In a first response, the transfer that's shown on a ticket is always the last one in that
    ticket's own history. A repeated write shows the ticket as it was then.
17. Showing it makes no difference to which ticket an agent gets, or to any ticket's clock.
18. No admin can dismiss one who was added later.
19. Only a supervisor ever makes a ticket's `min_grade` in a topic lower than it last was in that topic.
20. A withdrawn tier is offered again only when a supervisor asks for that.

## Other rules
- An agent's question only pauses a ticket's clock, which goes on from where it stopped. The promise
  is kept by the reply that closes the ticket.
- A ticket is late once its clock shows more whole minutes than were promised. A reply at 60 minutes
  and 59 seconds keeps a promise of one hour.
- The late list has only open tickets, so one that was answered late isn't on it.
- A customer may choose any tier on offer, and each tier has its own widening schedule.
- A ticket that awaits its customer takes up its agent's room. The agent can release it to make room.
- If its customer never answers, a ticket stays open for good. Supervisors find it on the open list.
- Anyone may join, up to 600 an hour from one address. No route shuts an account out, and nothing is
  erased, so a customer who reaches their limit of text or of tickets in all can't open another.
- The desk believes the machine's clock, and never takes back time that a write has counted. A
  `POST /next` that gets 204 saves nothing, so in that it's like a read.
- A ticket widens by its own clock, so not at night or while the customer owes an answer.
- Each step of a schedule is later and lower than the last. A grade below the last step never
  qualifies, and nor does an agent who has no grade in the topic.
- A tier's new schedule applies at once to its waiting tickets. Its new hours apply only to new ones.
- A new calendar applies from when it's set, so a holiday that's added afterward gives no time back.
- Parts of a minute are carried over when a clock stops, and decide between tickets that show the
  same minutes left. An exact tie goes to the oldest.
- Business time passes while the server is down.
- Tickets can be opened and taken outside business hours. A new agent starts off duty.
- An agent keeps their tickets when their grade or capacity is lowered. They lose those in a language
  that's taken from them, and all of them if they stop being an agent.
- When an agent goes off duty, at any hour and whoever asks, their running tickets go back to the
  queue as if released. Coming on duty gives nothing back.
- They keep the tickets that await a customer, and may still act on those. If the answer comes while
  they're off duty, the ticket goes to the queue. If they're back by then, it stays theirs.
- An agent's logout ends their session and their duty together. If it fails, as when the disk can't be
  written at all, it does neither.
- A start puts back in the queue any running ticket that an earlier build left with an off-duty agent.
- A released ticket may go to the same agent again, and an agent may get a ticket that they opened.
- A ticket's `min_grade` starts as `novice`, also in saved data. Its `required_grade` is the higher
  of that and what its schedule says.
- A transfer takes a ticket from its agent as a release does. It keeps its place by time left, and
  one that awaits its customer still does. It's accepted even if nobody on duty then qualifies.
- What a transfer leaves out stays, except that `min_grade` goes with the topic. Transfers that an
  earlier build saved count toward what it last was there, but change no ticket until its next one.
- A transfer has to change something, and a new topic or language has to be offered.
- Once a ticket has had 10 transfers, whoever made them, only a supervisor may make another. Once it
  has had 200, nobody may. A note is bounded like a message, and uses up none of the messages' limits.
- A ticket's transfers are kept when it closes. Wherever it's shown, it has the latest of them as
  `last_transfer`, also in saved data, or null if it has had none.
- The `note` in `last_transfer` is whole for the ticket's present agent and supervisors, and null for
  anyone else. A response goes by the ticket as it's left, so it's null for an agent who has just
  transferred, released or closed it.
- A null in a transfer is malformed, and so is an empty `topic` or `language` on the open list.
- The open list has every ticket that's queued, assigned or awaiting its customer, in the late list's
  order. A topic or a language narrows it, whether or not that's still offered.
- A closed ticket has no agent, so its last agent no longer sees it. It can't be reopened.
- A ticket that was already late when a question stopped its clock stays on the late list.
- A topic and language is a gap if a ticket in its queue has no qualified agent on duty, or if it's
  offered and nobody on duty has it at any grade. An agent who has no room still counts as qualified.
- An offered one is also a gap if, in some offered tier, a new ticket would be late before anyone now
  on duty qualified. A step at exactly the promised minutes is in time.
- A write that's repeated with its `idempotency-key` shows an agent the ticket as they saw it then,
  even if they've lost it since, though then without a transfer's note. That ends if they stop being
  an agent.
- A profile may name a topic or a language that isn't offered, so that its old tickets can be served.
- A member whose name is an email address can't be made an agent or a supervisor, since nothing
  confirms that the address is theirs. That's any name whose first @ isn't its first character, such
  as `joe@home`. Trying gets 400 `email_name`, whether or not anyone has the name.
- That goes for an admin who is named by an address too. If an earlier build made them an agent they
  stay one, and can set their duty or be removed, but their profile can't be changed.
- Admins rank in the order that they were added. Those that an earlier build added go by the time on
  the machine's clock then, which is all that it saved.
- An admin who is dismissed is never one again, and nor is one whom a later admin appoints as a
  supervisor. Either then has no rank, so any admin may appoint or dismiss them.
- A topic, a language or a tier is named by 1 to 40 lower-case letters, digits and hyphens.
- A desk has at most 200 topics, 50 languages, 50 tiers, 2,000 agents, 70 openings a week and 1,000
  holidays. A tier promises at most 10,000 hours, and a schedule's step is within 1,000,000 minutes.
- An agent has at most 20 languages, 200 topics and room for 100 tickets.
- A customer has at most 200 open tickets, and 10,000 in all. A message has at most 10,000 bytes. A
  ticket has at most 200 questions, and 200 messages from its customer. An answer that's owed is
  taken even past that.
- A customer may send 20,000,000 bytes in all, where a message counts as its text and 200 more. An
  answer that's owed is free, and so is whatever was saved by a build that had no such limit.
