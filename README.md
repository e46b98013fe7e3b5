# Support ticket skill routing

This is an HTTP service for a support desk. It decides which ticket each agent should work on next.

A customer opens a ticket with a topic, a language and a tier. The tier promises a reply within so
many business hours, and the ticket's clock counts those, except while the customer owes an answer.

An agent speaks some languages, and has a grade in each of their topics: `novice`, `intermediate`,
`advanced` or `expert`. When they ask for work, they get the ticket with the least time left among
those that they qualify for. A ticket starts out reserved for experts, and widens to lower grades on
its tier's schedule, but it never goes to an agent who doesn't speak its language.

A supervisor sets all of this up, and watches for late tickets and for skills that nobody on duty has.

## Running it

Build the server, and start it with a name and a password for its first supervisor, who is called an
admin:

    stet build
    ADMIN_NAME=boss ADMIN_PASSWORD='a long password' tmp/main

It listens on 127.0.0.1:8080 and keeps its data in data/. `HOST`, `PORT` and `DATA` change those.

Then run this in another terminal, with curl 7.82 or later. Boss sets up the new desk and makes Eve an
agent. Ann, who is a customer like anyone who has just joined, opens a ticket. Eve takes it and replies.

```sh
field() { sed "s/.*\"$1\":\"\([^\"]*\)\".*/\1/"; }
sign() { curl -s 127.0.0.1:8080/$1 --json "{\"name\":\"$2\",\"password\":\"a long password\"}" | field token; }
call() { curl -s -H "Authorization: Bearer $1" -X $2 127.0.0.1:8080$3 --json "${4-}"; }
boss=$(sign login boss) ann=$(sign join ann) eve=$(sign join eve)

call $boss PUT /topics/billing
call $boss PUT /languages/en
call $boss PUT /tiers/gold '{"hours":4,"widening":[{"after_minutes":60,"grade":"advanced"}]}'
call $boss PUT /agents/eve '{"languages":["en"],"skills":{"billing":"expert"},"capacity":3}'
call $eve PUT /agents/eve/duty '{"is_on_duty":true}'

call $ann POST /tickets '{"topic":"billing","language":"en","tier":"gold","text":"I paid twice."}'; echo
id=$(call $eve POST /next | field id)
call $eve POST /tickets/$id/reply '{"text":"We have refunded one."}'; echo
```

It prints the ticket twice, first with the status `queued` and then with `replied`.

To check a change to the program, run `stet prove --thorough` and `stet test --thorough --scripts`.
NOTES.md lists the rules that must always hold, and the finer ones that this page leaves out.

## API

Bodies are JSON, and an error has a code in `error` and a `message`. A member sends their token in the
header `Authorization: Bearer`. A list that has a `next` comes in pages. Pass that as `from` to get the
next page, with a `limit` of up to 200.

| Route | Who | What it does |
|-|-|-|
| `GET /healthz` | anyone | Says `ok` while the server is running, even if it's refusing writes |
| `POST /join`, `/login` | anyone | Takes `name` and `password`, and returns a bearer `token` |
| `POST /logout` | members | Ends the session. An agent also goes off duty, even if they have other sessions |
| `GET /catalog`, `/calendar` | members | The topics, languages and tiers on offer, and the business hours |
| `POST /tickets` | members | Opens a ticket with `topic`, `language`, `tier` and `text` |
| `GET /tickets` | members | The caller's own tickets, newest first |
| `GET /tickets/:id`, `/tickets/:id/messages` | its customer, its agent, supervisors | The ticket, and what's been said on it |
| `POST /tickets/:id/messages` | its customer | Adds `text`. If an answer was owed, the clock goes on, in the queue if its agent is off duty |
| `POST /tickets/:id/withdraw` | its customer, supervisors | Closes it without a reply |
| `POST /next` | agents | Takes the next ticket. It's 204 if none is eligible, and 409 for `off_duty` or `no_room` |
| `POST /tickets/:id/question` | its agent | Asks `text`, and stops the clock |
| `POST /tickets/:id/reply` | its agent | Replies with `text`, and closes it |
| `POST /tickets/:id/release` | its agent, supervisors | Takes it from its agent, and keeps its clock as it is |
| `POST /tickets/:id/transfer` | its agent, supervisors | Takes a `note`, and any of `topic`, `language` and `min_grade`. The ticket gets those, and is released |
| `GET /tickets/:id/transfers` | its agent, supervisors | Its `transfers`, oldest first, each with `by`, `at`, `note`, `before` and `after` |
| `GET /agents/:name`, `/agents/:name/tickets` | that agent, supervisors | Their profile, and their open tickets |
| `PUT /agents/:name/duty` | that agent, supervisors | Sets `is_on_duty`. Going off duty puts their running tickets back in the queue |
| `GET /agents` | supervisors | Every agent |
| `PUT`, `DELETE /agents/:name` | supervisors | Sets a member's `languages`, `skills` and `capacity`, or ends their being an agent |
| `PUT`, `DELETE /topics/:topic`, `/languages/:language` | supervisors | Offers it, or stops offering it |
| `GET`, `PUT /tiers/:tier` | supervisors | Its `hours`, its `widening` schedule, and `is_offered`. If that's left out, a new tier is offered, and any other stays as it was |
| `PUT /calendar` | supervisors | Replaces the business hours |
| `GET /reports/late` | supervisors | Open tickets that are late, most overdue first, by `skip` and `limit` |
| `GET /reports/open` | supervisors | Every open ticket, in the same order and shape. A `topic` and a `language` narrow it |
| `GET /reports/gaps` | supervisors | Each topic and language for which nobody on duty qualifies, or wouldn't before a new ticket was late |
| `PUT`, `DELETE /supervisors/:name` | admins | Appoints or dismisses a supervisor, or dismisses an earlier admin. For a later one it's 403 `outranked` |

The calendar starts as Monday to Friday, 09:00 to 17:00 UTC. A new one looks like this, and a day may
have several openings:

    {"time_zone":"Europe/Paris","hours":[{"day":"monday","opens":"08:30","closes":"24:00"}],"holidays":["2027-12-25"]}

### Tickets and transfers

A ticket shows its `status`, `agent`, `min_grade`, `required_grade`, `minutes_used`, `minutes_left` and
`is_late`. Its status is `queued`, `assigned` or `awaiting_customer` while it's open, and then `replied`
or `withdrawn`.

A transfer gives a ticket that's misfiled or too hard another topic, language or `min_grade`. A ticket
never widens below its `min_grade`, which starts as `novice` in each topic. A ticket that returns to a
topic gets the one that it had when it last left, unless the transfer gives one.

A ticket's `last_transfer` is the last transfer in its history, or null if it has had none. The `note`
is null for anyone but the ticket's present agent and supervisors, so a customer sees just the rest.

A well-formed transfer is refused for the first of these that applies:
1. It gets 404 if the caller may not see the ticket, and 403 if they're only its customer.
2. It gets 409 `closed` if the ticket is closed.
3. It gets 400 for a new topic, or else a new language, that isn't offered.
4. It gets 403 if anyone but a supervisor gives a lower `min_grade` than the ticket last had in that topic.
5. It gets 409 `no_change` if it would change nothing.
6. It gets 409 `too_many_transfers` once the ticket has had 10, or for a supervisor 200.

### Retrying a write

A write that repeats an `idempotency-key` header gets its first response again, so send one with
`POST /next` if you retry. That response shows the ticket as it was then, except that a transfer's note
is null if the agent has lost the ticket since. A `POST /next` that gets 204 uses up no key, so sending
that key again looks again.

### Shutting out an admin

A new `ADMIN_PASSWORD` alone changes nothing. To shut out an admin, as when their password has leaked:
1. Restart with a new password, and an `ADMIN_NAME` that no member has. That adds an admin who
   outranks every earlier one. If the name is taken, nobody is added, and the log says so.
2. Log in as the new admin, and send `DELETE /supervisors/boss`, with the old admin's name. They're
   then no longer a supervisor, even with a token that they had, or after a start with their name.
3. If `GET /agents` lists them, send `DELETE /agents/boss` too. Any other agents and supervisors that
   they appointed also stay until they're removed.

## Limits

**Sizes**
- A topic, a language or a tier is named by 1 to 40 lower-case letters, digits and hyphens.
- A desk has at most 200 topics, 50 languages and 50 tiers. Withdrawn tiers count toward the 50, though
  their names can be used again.
- A tier promises at most 10,000 hours, and each step of its schedule is within 1,000,000 minutes.
- A calendar has at most 70 openings a week and 1,000 holidays.
- A desk has at most 2,000 agents. Each has at most 20 languages, 200 topics and room for 100 tickets.
- A customer has at most 200 open tickets, and 10,000 in all.
- A message has at most 10,000 bytes. A ticket has at most 200 questions, and 200 messages from its
  customer, but an answer that's owed is taken even past that.
- A customer may send 20,000,000 bytes in all, where a message counts as its text and 200 more. An
  answer that's owed is free.
- Nothing is erased, so a customer who reaches their limit of text or of tickets in all can't open
  another ticket.

**Names and sessions**
- Anyone may join, up to 600 an hour from one address, and no route shuts an account out.
- One member's name can look like another's, as when it has a Cyrillic letter in place of a Latin one.
  So take care over a name that you paste in to make someone staff.
- Staff can't be named by an email address. `PUT /agents/:name` and `PUT /supervisors/:name` refuse one
  with 400 `email_name`.
- A session that merely expires leaves its agent on duty, and logging in doesn't put one back on duty.

**Idempotency keys**
- A key lasts a day, and one caller may use 100,000 in that time. Past that, a write with a new key
  gets 429.
- An `idempotency-key` does nothing for `/join`, whose repeat gets 409 `taken`.
- Once memory is half full, a response of over 2,000 bytes isn't kept for its key. So a retry of
  `POST /next` whose ticket has a long note then gets 409 `already_done`. It takes no second ticket, and
  the first is on the agent's list.

**The machine's clock**
- A write that's made while the machine's clock is wrong, whether it's fast or slow, can cost running
  tickets that time for good.

**A full desk**

Everything is kept in memory and nothing is erased, so enough accounts can fill the server. To make
room, raise `STET_MEMORY` and start it again.
- A full desk can refuse replies, questions, transfers and answers that are owed with 507, while
  `POST /next` still hands out tickets and `/healthz` says `ok`.
- Tickets take more memory in the queue, so it can also refuse to release a ticket, to remove an agent,
  or to put one off duty. That agent then stays on duty, and keeps their tickets.
- In that case the agent's logout still ends their session and gets 204, but they stay on duty too.
- The first start on an earlier build's data puts back the running tickets that off-duty agents held,
  so it may stop with "memory is full". With more memory, the next start goes on from there.

## What's proved

Stet's compiler proves the statements below, so they hold for every input. They take the machine's
clock and the library's store, sign-in and time zones on trust, and say nothing of a call that panics
or never ends.

They cover what's saved, and what each search or lookup finds, but not the response. That a route
gives a lookup the real caller and the present time, and sends what it found, is only tested. A write
that's repeated with its `idempotency-key` gets its first response again. So it can show an agent a
ticket that they've since lost, or a transfer that's no longer the last.

**Who gets a ticket**
- An agent on duty with room is given the eligible ticket with the least time left, and gets none
  only if no ticket is eligible. Eligible means that it's in the queue, they speak its language, and
  their grade in its topic is high enough for both its `min_grade` and its schedule so far.
- A tie goes to the lowest id. That this is the oldest ticket is only tested.
- No route gives an agent any other ticket than that one. They get one only by their own request,
  while they're on duty and have room.
- No route gives a ticket to an agent whose grade in its topic is below its `min_grade`, however long
  it has waited.
- No route leaves a ticket with an agent who doesn't speak its language. Taking those back after a
  profile changes takes none that the agent may keep.
- No route leaves a ticket running with an agent who is off duty. That a start puts back those that
  an earlier build left is only tested.
- A change of duty moves no clock and takes no ticket from anyone else. It leaves the agent every
  ticket that they may keep, which includes those that await a customer, and gives them none.

**Clocks**
- The business time between two moments is the number of milliseconds in which the time zone's wall
  clock shows an opening, on a day that isn't a holiday.
- The desk has one running count of business time. A change can only move it on by the business
  time since it was last saved, by the calendar that was in force. It never goes back.
- A ticket's clock starts at 0, and no change makes it jump. It shows whole minutes, and moves with
  the desk's unless the ticket awaits its customer or is closed.
- A clock stops for the customer only when the ticket's agent asks a question, and every question
  stops it. It goes on only when the customer writes, and every message of theirs leaves it running.

**A ticket's life**
- A new ticket is in the queue, belongs to whoever sent it, has a topic, a language and a tier that
  are offered, and is promised that tier's hours. Its `min_grade` is novice.
- A ticket is closed as replied only with its agent's reply, and every reply closes it. Only its
  customer or a supervisor withdraws it.
- Only its agent or a supervisor releases a ticket. It's also released when its agent may no longer
  keep it, as when the customer answers while they're off duty.
- No route removes a ticket or a message, changes what a ticket was promised, or changes a closed one.
- Each message from a customer counts against their 20 MB, unless it answers a question. That limit
  refuses exactly those that don't fit.

**Transfers**
- The function that makes a transfer accepts exactly those that none of the six refusals above applies
  to, and gives the ticket the values that were asked for. Which refusal is sent is only tested.
- If a transfer gives no `min_grade`, the ticket keeps its own within a topic. In another, it gets the
  one that its history shows when it last left that topic, or novice if it was never there.
- On no route does anyone but a supervisor make a ticket's `min_grade` in a topic lower than it last
  was in that topic.
- No route changes a ticket's topic, language or `min_grade` without adding a record of who did it,
  when, and all three values before and after. Only its agent or a supervisor can do that, and no
  route changes or removes a record. That the record has the note that was sent is only tested.
- A transfer takes the ticket from any agent, and changes nothing else about it but those three values.
  Its promise and its clock stay as they were, and one that awaits its customer still does.
- Looking up a ticket's last transfer gives the last in that ticket's own history, and none only if
  it has had none. It changes nothing, so it moves no clock and gives nobody a ticket.

**Reports**
- The late list has exactly the open tickets that are at least a minute past their promise, once each.
  The most overdue come first, and a tie goes to the lowest id. Cutting it into pages is only tested.
- The same tickets are picked out for the list's `total`, but counting them is only tested. What the
  store promises about its counts can't carry a proof, and counting one by one would slow the list.
- The gaps report lists a topic and language, once, in just two cases. One is that it has a stuck
  ticket, which is one in the queue that nobody on duty is eligible for. The other is that it's
  offered, and nobody on duty has it at a grade that every offered tier accepts within its promise.
- Each row of that report has its number of stuck tickets and the best grade on duty. The most stuck
  come first, and a tie goes by topic and then language.
- If an offered topic and language isn't on that report, then for a new ticket in any offered tier,
  someone now on duty becomes eligible before it's late. They may have no room for it.

**Who sees a ticket**
- Looking a ticket up by its id works for its customer, its agent and supervisors. For anyone else
  the refusal is the same whatever the ticket holds, and whether or not it exists. That each route
  for one ticket uses this lookup is only tested, and so is who sees a ticket in a list.
- A ticket's messages are read only for those same people. The store also reads each one, to record
  its kind.
- A ticket's history of transfers is read only for its present agent and supervisors, and has no other
  ticket's. Looking up its last transfer gives those people the whole note, and anyone else none.
  That a repeated write drops the note once the agent has lost the ticket is only tested.

## What's checked at run time

Who may change the catalog, the calendar and agents' profiles, and the limits on how many of those
and of tickets there are, is checked on every change. So are the proved rules in
src/state/rules.stet, except that the ticket given was the most urgent, which would take a second
search.

## What's only tested

Tests check the following on many examples, but nothing proves it for every input.

- That each route does what it's asked: it accepts a valid request, saves the text and the settings
  that were sent, and sends the right JSON. A server that refused everything would keep every rule
  above that's about all routes.
- That routes pass the real caller and the present time to the proved searches and lookups, and send
  what those find. That includes `POST /next` saying "none" only when no ticket was found.
- The open list: which tickets it has, their order, its filters and its `total`.
- That a ticket's transfers are all listed, oldest first, and that no reply gives a note away to the
  customer or an earlier agent, even when a write is repeated.
- That long notes don't shorten a page of tickets.
- Which names staff may have, who may use each route, and that the lists of a customer's and an
  agent's tickets have only theirs.
- That an admin can dismiss every earlier admin and no later one, also in an earlier build's data.
- That logging out puts an agent off duty, and ends their session even when memory is full. What
  follows from that change of duty is proved.
- That a withdrawn tier is offered again only by a request that says so.
- That a `POST /next` that gets 204 uses up no key.
- That no reply gives a ticket away to another customer, to an agent who can't be given it, or to an
  agent while another holds it. That's tested by playing a scene with and without the secret.
- The order of the grades, reading a calendar's JSON, the standard calendar, and the limits on a
  ticket's messages.
- That a long queue doesn't slow the search for the next ticket, or the first page of the late list
  or of the whole open list.
- That nothing acknowledged is lost in a crash, and that callers who act at once don't clash.

Generated histories also run the whole server against a plain model of the spec, by day and by
night, while tickets are transferred, and tiers, calendars, topics and agents change, and agents log
out.

## How fast it is on a large desk

With 1,600,000 tickets in one queue, `POST /next` and an empty late list took about 2 ms, and the
gaps report 0.8 s. The server took 10 s to start, and 940 MB. `POST /next` does grow with the
catalog, and other writes wait for it. It took about 0.5 s for an agent with 20 languages and 200
topics, when each of those queues had tickets in all of 50 tiers, and about 1 s when each tier's also
had every `min_grade`.

On that same queue of 1,600,000, a transfer and the open list's first page took about 1 ms. An open
list that's narrowed looks at every open ticket, and took 0.7 s. Its last page took 0.9 s.

A ticket's last transfer is found without reading the rest of its history. On 100,000 tickets, where
the first 200 had 200 transfers each and the longest notes, `POST /next` took about 1 ms. A page of
those 200 was 12 MB, and took 25 ms.

The first start on an earlier build's data took 7 s to put back 200,000 tickets that off-duty agents
held, which is the most there can be.
