# Notes

## Open questions about the spec
None.

## Rules that must always hold
1. **Language.** No ticket is ever with an agent who doesn't speak its language, however long it has
   waited.
2. **Grade.** No ticket is given to an agent whose grade in its topic is below its `min_grade`,
   however long it has waited, or below what its schedule allows by then.
3. **The next ticket.** An agent who asks gets the eligible ticket with the least time left, and is
   never told that there's none when there is one. No ticket is handed to two agents, or to one who
   has no room.
4. **Duty.** An agent who is off duty is never given a ticket, and never has one whose clock is
   running. Going off duty changes no ticket's clock, and takes no ticket from anyone else.
5. **Clocks.** A ticket's clock counts only business time, stands still while the customer owes an
   answer, and never loses or gains time when the ticket changes.
6. **Promises.** A ticket is never lost, and what it was promised never changes.
7. **Messages.** Only its agent's question makes a ticket await its customer, and only the customer's
   message starts its clock again. Only its agent's reply closes it as replied.
8. **Transfers.** Nothing but a transfer changes a ticket's topic, language or `min_grade`, and only a
   supervisor makes its `min_grade` in a topic lower than it last was there. A transfer changes neither
   the promise nor the clock, and leaves a record that never changes. A first response shows the last
   record in the ticket's own history, and a repeated write shows the ticket as it was then.
9. **Privacy.** A ticket is seen only by its customer, its agent and supervisors. A transfer's note is
   seen only by the ticket's present agent and supervisors.
10. **Reports.** Supervisors are shown every late ticket and every gap, and nothing else as one. If an
    offered topic and language isn't a gap, a new ticket in any offered tier has someone now on duty who
    qualifies before it's late.
11. **Admins.** No admin can dismiss one who was added later.
12. **Tiers.** A withdrawn tier is offered again only when a supervisor asks for that.

## Other rules

### Clocks
- The promise is kept by the reply that closes the ticket, and not by a question. Only whole minutes
  count, so a reply at 60 minutes and 59 seconds keeps a promise of one hour.
- Parts of a minute are carried over when a clock stops, and decide between tickets that show the
  same minutes left.
- The desk believes the machine's clock, and never takes back time that a write has counted. A
  `POST /next` that gets 204 saves nothing, so in that it's like a read.
- Business time passes while the server is down.
- A new calendar applies from when it's set, so a holiday that's added afterward gives no time back.
  One that leaves out `holidays` has none.
- Tickets can be opened and taken outside business hours.

### Tiers and widening
- A customer may choose any tier on offer.
- A ticket widens by its own clock, so not at night or while the customer owes an answer.
- Each step of a schedule is later and lower than the last. A grade below the last step never
  qualifies, and nor does an agent who has no grade in the topic.
- A tier's new schedule applies at once to its waiting tickets. Its new hours apply only to new ones.

### Agents and their tickets
- A new agent starts off duty.
- A ticket that awaits its customer takes up its agent's room, and they can release it to make room.
  They may still act on it while off duty, and if they're back on duty when the answer comes, it
  stays theirs. If no answer ever comes, it stays open for good.
- An agent keeps their tickets when their grade or capacity is lowered. They lose those in a language
  that's taken from them, and all of them if they stop being an agent.
- An agent's logout ends their session and their duty together. If it fails, as when the disk can't be
  written at all, it does neither.
- A released ticket may go to the same agent again, and an agent may get a ticket that they opened.
- A closed ticket has no agent, so its last agent no longer sees it.
- Once an agent is removed, repeating one of their earlier writes no longer shows them its ticket.
- A profile may name a topic or a language that isn't offered, so that its old tickets can be served.

### Transfers
- A ticket's `required_grade` is the higher of its `min_grade` and what its schedule says.
- A transfer keeps any topic or language that it leaves out, and a null in it is malformed. It's
  accepted even if nobody on duty then qualifies.
- Every transfer counts toward a ticket's limit, whoever made it. A note is bounded like a message,
  and uses up none of the messages' limits.
- A response goes by the ticket as it's left, so the `note` in `last_transfer` is null for an agent who
  has just transferred, released or closed it.

### Reports
- A ticket that was already late when a question stopped its clock stays on the late list.
- A topic or a language narrows the open list whether or not it's still offered. An empty one is
  malformed.
- For the gaps report, a schedule's step at exactly the promised minutes is in time.

### Staff
- The email addresses that staff can't be named by are all names whose first @ isn't their first
  character, such as `joe@home`. One is refused whether or not anyone has it.
- An admin who is dismissed is never one again, and nor is one whom a later admin appoints as a
  supervisor. Either then has no rank, so any admin may appoint or dismiss them.

### Data that an earlier build saved
- Admins who were saved without a rank go by the time on the machine's clock when each was added.
- An admin who is named by an email address, and was made an agent, stays one. They can set their duty
  or be removed, but their profile can't be changed.
- A ticket that has no `min_grade` has `novice`. Its saved transfers count toward what that last was in
  a topic, but change nothing until its next one.
- Messages from before there was a limit on a customer's text don't count toward it.
