# Reviews

## 2027-01-07, at 1a45c2b

**No bug found.**

### What was tried
All of this ran on the built server, except where it says simulated.
- About 110,000 random steps against a separate model of the rules, on the real clock and with
  kills: opening, taking, widening, questions, transfers, duty, profiles, the open list and the gaps.
- 24 callers at once, who retried with keys through 12 kills and stops. None of 10,106 tickets was
  lost, opened twice or handed out twice.
- A stranger and another agent on each of a ticket's routes, and on most of the staff's. Repeats by
  an agent who had lost the ticket and by a dismissed supervisor, after a restart. No note leaked.
- Odd names, codes, text, times, zones, holidays and cursors, the longest notes, and a huge `skip`.
- Simulated: the minute at which a ticket turns late, and 12 years of business time across Lord
  Howe's half-hour clock changes, which agreed with Python's count.
- 116,000 late tickets, and then 2,000 agents with full profiles. No report took over 0.3 s.
- A full desk, each data file cut short or missing, a second server on the same data, data from the
  first build, and README.md's example.

### For the owner to decide
Each of these was seen, and could be what's wanted. Those that could hurt most come first.
1. **The admin can't be shut out, even if their password leaks.** A new `ADMIN_PASSWORD` is ignored,
   and the old one still logs in. A new `ADMIN_NAME` adds a second admin, whose
   `DELETE /supervisors/boss` gets 403 `outranked`. The first still reads every ticket.
2. **A few strangers can stop customers from answering.** Ten accounts, each within its 20 MB, filled
   a server of 256 MB. An answer that was owed then got 507. Agents could still take and reply.
3. **A retry can lose its ticket's id.** Once memory was half full, a repeat of a `POST /next` whose
   ticket had a note of 3,000 bytes got 409 `already_done`, as README.md warns.
4. **A repeat can show a transfer that isn't the last, though rule 16 says "always".** Max takes A
   with a key. A supervisor transfers it, and Max takes it again. His repeat of the key shows the
   earlier transfer and its note. NOTES.md's rule on repeats allows that, so the two rules disagree.
5. **An agent can lower `min_grade` in two steps.** Max got 403 for lowering a supervisor's `expert`.
   He transferred the ticket to api, took it again, and sent it back to billing, where it was
   `novice`. Both steps are in the history.
6. **An agent keeps a ticket after its topic is taken from them altogether.** Max's `skills` became
   `{}` while his ticket awaited Ann. Her answer left it running with him.
7. **A customer sees who last transferred their ticket, when, and its earlier values.** The note is
   null for them, and also for an agent in the response to their own transfer. This is NOTES.md's
   open question.
8. **Withdrawn tiers count toward the 50 for good.** With one on offer and 49 withdrawn, a new one
   gets 409 "The catalog is full." An old name can be used again.
9. **One write while the machine's clock is a day slow costs running tickets a business day**
   (simulated), as README.md warns.
