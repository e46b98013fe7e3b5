# Reviews

## 2027-01-07, at 1a45c2b

**No bug found.**

### What was tried
All of this ran on the built server, except where it says simulated.
- About 110,000 random steps against a separate model of the rules, on the real clock and with
  kills: opening, taking, widening, questions, transfers, duty, profiles, the open list and the gaps.
- 24 callers at once, who retried with keys through 12 kills and stops. None of 10,106 tickets was
  lost, opened twice or handed out twice.
- A stranger and another agent on each of a ticket's routes, and on most of the staff's. Repeats by
  an agent who had lost the ticket and by a dismissed supervisor, after a restart. No note leaked.
- Odd names, codes, text, times, zones, holidays and cursors, the longest notes, and a huge `skip`.
- Simulated: the minute at which a ticket turns late, and 12 years of business time across Lord
  Howe's half-hour clock changes, which agreed with Python's count.
- 116,000 late tickets, and then 2,000 agents with full profiles. No report took over 0.3 s.
- A full desk, each data file cut short or missing, a second server on the same data, data from the
  first build, and README.md's example.

### For the owner to decide
Each of these was seen, and could be what's wanted. Those that could hurt most come first.
1. **The admin can't be shut out, even if their password leaks.** A new `ADMIN_PASSWORD` is ignored,
   and the old one still logs in. A new `ADMIN_NAME` adds a second admin, whose
   `DELETE /supervisors/boss` gets 403 `outranked`. The first still reads every ticket.
2. **A few strangers can stop customers from answering.** Ten accounts, each within its 20 MB, filled
   a server of 256 MB. An answer that was owed then got 507. Agents could still take and reply.
3. **A retry can lose its ticket's id.** Once memory was half full, a repeat of a `POST /next` whose
   ticket had a note of 3,000 bytes got 409 `already_done`, as README.md warns.
4. **A repeat can show a transfer that isn't the last, though rule 16 says "always".** Max takes A
   with a key. A supervisor transfers it, and Max takes it again. His repeat of the key shows the
   earlier transfer and its note. NOTES.md's rule on repeats allows that, so the two rules disagree.
5. **An agent can lower `min_grade` in two steps.** Max got 403 for lowering a supervisor's `expert`.
   He transferred the ticket to api, took it again, and sent it back to billing, where it was
   `novice`. Both steps are in the history.
6. **An agent keeps a ticket after its topic is taken from them altogether.** Max's `skills` became
   `{}` while his ticket awaited Ann. Her answer left it running with him.
7. **A customer sees who last transferred their ticket, when, and its earlier values.** The note is
   null for them, and also for an agent in the response to their own transfer. This is NOTES.md's
   open question.
8. **Withdrawn tiers count toward the 50 for good.** With one on offer and 49 withdrawn, a new one
   gets 409 "The catalog is full." An old name can be used again.
9. **One write while the machine's clock is a day slow costs running tickets a business day**
   (simulated), as README.md warns.

## 2027-01-07, second review, at 80a54e4

**No bug found.**

### What was tried
This looked where the review above didn't, on the built server except where it says otherwise.
- Data from three later builds (0d45813, 414f6c0 and 4b419f8), with their saved keys repeated after
  the upgrade, and going back to each. Those that would have dropped transfers refused to start.
- Ten kills while the store was rewriting its files. None of 117,993 transfers was lost. Writes that
  hit a limit on file size, a data folder replaced while in use, and one reached through a link.
- Business time in all 598 time zones, through 2027 and 2040, with openings around midnight and
  holidays on clock changes, by a caller of the calendar. It agreed with Python on the same zone files.
- Every page of 601 messages, of 200 transfers and of one customer's 10,000 tickets, across a kill.
- 420 exact ties, opened by eight callers while the desk was closed. They went out oldest first.
- 600 races on one ticket among a reply, a withdrawal, a question, a message, a transfer, going off
  duty, the agent's removal and `POST /next`. One key from two callers, and 16 times at once.
- 10,000 different promises in one queue, where `POST /next` took 11 ms. Repeated and misspelled JSON
  fields, 35 odd names for staff, an admin who demotes themselves, and text or tokens in the log.
- Simulated: a month with nobody signed in, a key a day later, and reads while the clock is wrong.

### For the owner to decide
Each of these was seen, could be what's wanted, and isn't in the list above. The worst come first.
1. **A full desk can refuse to remove an agent.** Strangers filled a server of 128 MB on which 200
   agents held 99 tickets each. The first 22 went off duty, and the other 178 got 507, as README.md
   warns. A supervisor's `DELETE /agents/:name` then got 507 too, so that agent stayed on duty.
2. **On a full desk, an agent can take tickets that they can't answer.** `POST /next` gave 200, and a
   reply of 3,000 bytes got 507. In another run, so did a question, a transfer and a release.
3. **An agent who logs out stays on duty.** Max, the only one on duty, took A and logged out. A stayed
   his, and the gaps report was empty. Simulated, such an agent still had the ticket and counted as
   cover 31 days later, when their session would have ended anyway.
4. **`/healthz` says `ok` while writes are refused.** It did so with memory full, and when the data
   folder had been replaced and every new ticket got 503.
5. **Polling with keys can stop an agent's other writes for a day.** README.md says to send a key with
   `POST /next`, and each 204 uses one. After 100,000, which is 14 hours at two a second, Max's reply
   with a key got 429 and a `retry-after` of 24 hours. Without a key it went through.
6. **A key lasts a day, which README.md doesn't say.** Simulated, a `POST /tickets` that was repeated
   after 25 hours opened a second ticket. Keys also do nothing for `/join`, whose repeat gets 409 `taken`.
7. **Changing a withdrawn tier's schedule offers it again,** unless the request repeats
   `"is_offered":false`. After a `PUT` with just `hours` and `widening`, it was back in the catalog.
8. **A stranger can take a name that looks like an agent's.** Beside `max`, `mаx` with a Cyrillic а
   could join, and a supervisor who was given that name could make them staff.
