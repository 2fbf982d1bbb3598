# Calls That Didn't Settle It

Short calls look efficient at an airline's reservations center, even when the customer has to ring
again. This HTTP service links each customer's calls into the problems behind them, and shows which
kinds of answer lead to another call. The phone and booking systems post what happened. Supervisors
then see how often each team settles a problem on the first call, and how many minutes a problem
takes in all. Agents see their own figures.

SPEC.md is the owner's brief. NOTES.md lists the rules that must always hold, and the finer points
that this page leaves out.

## Terms

- A **feed** is a phone or booking system that posts to the service.
- A **leg** is one agent's time on a call. A call has a first leg, and each **transfer** adds another.
  The agent who was on the call last **answers for** it, along with their team at the time. If several
  stay to the end, it's the one who joined last. A call is **handed over** if the team that answers
  for it isn't the team of its first leg.
- A call's **reason** is why the customer rang, and its **outcome** is the answer that they got. Each
  reason has a **topic**, such as money or baggage. [Codes](#codes) lists them all.
- A **disruption** is a change that the airline made to one of a booking's flights. It **separates**
  two calls if it was announced after the earlier one began, and by the time the later one did. A
  cancellation may be up to 30 minutes later than that, since customers hear of it at the gate.
- A call's **window** is the time after it ends in which another call counts as ringing again, up to
  and including its last moment. It lasts for PAYMENT_FOLLOW_UP_DAYS after a **payment call**, whose
  reason is `cancel_booking`, `refund`, `wrong_charge` or `compensation`, and for FOLLOW_UP_DAYS after
  any other. The later call's reason has no say in its length.
- A later call **follows up** an earlier one if they share a booking and a topic, it begins by the end
  of the earlier one's window, and no disruption separates them.
- A **problem** is a first call, and every call that follows up one of the problem's calls. It's `open`
  until all of their windows have passed, and is then `resolved`.
- A call's **verdict** says whether it settled the matter. It's `pending` until the call's own window
  has passed, even if the customer has rung again. It's then `called_again` if the next call in its
  problem began in that window. Otherwise it's `settled`, even if the problem is still open or has a
  later call. A call with no booking or no reason can't be linked, so it and its problem are `untracked`.
- A problem's **kind** says which others it's compared with. Problems are of one kind if they have the
  same first reason, the same `after_disruption`, and first calls with the same `handed_over`. A problem
  is `after_disruption` if its booking had a disruption in the FOLLOW_UP_DAYS before it began, or a
  cancellation in its first 30 minutes.

## Running it

You need `stet`, `curl` and `openssl`. Run these blocks in one Bash shell, from the project's folder.
The replies are shown with line breaks added.

First build the server, start it on an empty data folder, and wait until it's ready. It prints
`ready 8080`, and its log goes to tmp/server.log.

```sh
stet build
ADMIN=$(openssl rand -hex 24)
ADMIN_TOKENS=root:$ADMIN DATA=$(mktemp -d) tmp/main 2>tmp/server.log &
SERVER=$!
curl -s --retry 30 --retry-delay 1 --retry-connrefused -o /dev/null 127.0.0.1:8080/healthz
```

Issue a key to a feed and another to a supervisor. Then post a short call, and the long one that
followed it. Each post gets 204, and prints nothing.

```sh
api() { curl -sS -H "Authorization: Bearer $1" -X "$2" "127.0.0.1:8080$3" ${4:+--json "$4"}; }
key() { api $ADMIN POST /keys "$1" | sed 's/.*"key":"\([^"]*\)".*/\1/'; }
FEED=$(key '{"role": "feed", "name": "phones"}')
SUE=$(key '{"role": "supervisor", "name": "sue"}')

api $FEED PUT /calls/c1 '{"booking": "ABC123", "agent": "ann", "team": "red",
  "started_at": "2026-11-02T10:00:00Z", "ended_at": "2026-11-02T10:02:00Z"}'
api $FEED PUT /calls/c1/reason '{"reason": "refund"}'
api $FEED PUT /calls/c1/outcome '{"outcome": "told_to_wait"}'
api $FEED PUT /calls/c2 '{"booking": "ABC123", "agent": "bo", "team": "blue",
  "started_at": "2026-11-04T15:00:00Z", "ended_at": "2026-11-04T15:12:00Z"}'
api $FEED PUT /calls/c2/reason '{"reason": "voucher"}'
api $FEED PUT /calls/c2/outcome '{"outcome": "completed"}'
```

The team report shows that the red team's two-minute call was really a fourteen-minute problem.

```sh
api $SUE GET '/reports/teams?from=2026-11-01&to=2026-11-30'
```
```json
{"center":{"problems":1,"resolved_first_call":0,"called_again":1,"pending":0,"untracked":0,
   "first_call_resolution_percent":0.0,"minutes_per_first_call":2.0,"minutes_per_problem":14.0},
 "teams":[
  {"team":"red","problems":1,"resolved_first_call":0,"called_again":1,"pending":0,"untracked":0,
   "first_call_resolution_percent":0.0,"minutes_per_first_call":2.0,"minutes_per_problem":14.0,
   "expected_first_call_resolution_percent":0.0,"expected_minutes_per_problem":14.0}],
 "kinds":[
  {"reason":"refund","after_disruption":false,"handed_over":false,"problems":1,
   "resolved_first_call":0,"called_again":1,"pending":0,"untracked":0,
   "first_call_resolution_percent":0.0,"minutes_per_first_call":2.0,"minutes_per_problem":14.0}]}
```

The answer report shows which answer led to the second call.

```sh
api $SUE GET /reports/answers
```
```json
{"answers":[
  {"outcome":"told_to_wait","calls":1,"settled":0,"called_again":1,"pending":0,"untracked":0,
   "called_again_percent":100.0,"minutes_per_call":2.0,"minutes_with_later_calls":14.0,
   "expected_called_again_percent":100.0},
  {"outcome":"completed","calls":1,"settled":1,"called_again":0,"pending":0,"untracked":0,
   "called_again_percent":0.0,"minutes_per_call":12.0,"minutes_with_later_calls":12.0,
   "expected_called_again_percent":0.0}]}
```

To get from a figure to its calls, list the team's first calls that didn't settle it.

```sh
api $SUE GET '/reports/calls?team=red&first=true&verdict=called_again'
```
```json
{"total":1,"calls":[
  {"id":"c1","booking":"ABC123","started_at":"2026-11-02T10:00:00.000Z","agent":"ann",
   "team":"red","reason":"refund","outcome":"told_to_wait","minutes":2.0,"verdict":"called_again",
   "first":true,"after_disruption":false,"handed_over":false,"rang_again":true,"problem":"c1",
   "minutes_with_later_calls":14.0,"next_call":{"id":"c2","started_at":"2026-11-04T15:00:00.000Z",
   "agent":"bo","reason":"voucher"}}],
 "next":null}
```

From there, `/calls/c1/problem` shows the whole problem, and `/reports/agents?team=red` splits the
team's figures among its agents. When you've finished, stop the server.

```sh
kill $SERVER
```

### Settings

The settings are environment variables. The server refuses to start if a window is out of range.

| Setting | Default | Meaning |
|-|-|-|
| ADMIN_TOKENS | required | `name:token` pairs with commas between, for those who manage keys |
| FOLLOW_UP_DAYS | 7 | The ordinary window, from 1 to 365 |
| PAYMENT_FOLLOW_UP_DAYS | FOLLOW_UP_DAYS | The window after a payment call, from FOLLOW_UP_DAYS to 365 |
| HOST, PORT | 127.0.0.1, 8080 | Where it listens |
| DATA | data | The folder for its data |
| STET_MEMORY | the container's or the machine's | The most memory that it may use, such as `2G` |

## Routes

| Who | Route | Body or reply |
|-|-|-|
| admin | `POST /keys` | `role` (`feed`, `supervisor` or `agent`) and `name`. The `key` is shown once |
| admin | `GET /keys`, `DELETE /keys/:role/:name` | Lists the holders, or revokes a key |
| feed | `PUT /calls/:id` | The first agent's leg: `agent`, `team`, `started_at`, `ended_at`, and the `booking` if it's known |
| feed | `PUT /calls/:id/transfers/:transfer_id` | A further leg: `agent`, `team`, `started_at`, `ended_at` |
| feed | `PUT /calls/:id/reason` | `reason` |
| feed | `PUT /calls/:id/outcome` | `outcome` |
| feed | `PUT /bookings/:reference/flight-changes/:id` | `flight`, `kind`, `announced_at` |
| supervisor | `GET /calls/:id` | The call, its `legs`, and the transfers that are `set_aside` |
| supervisor | `GET /calls/:id/problem` | The call's problem, with its status, minutes and calls |
| supervisor | `GET /bookings/:reference/problems` | The booking's `problems`, and its `flight_changes` |
| supervisor | `GET /reports/teams` | First-call resolution and minutes per problem, for the center, each team and each kind of problem |
| supervisor | `GET /reports/answers` | For each outcome, how often the customer rang again, worst first |
| supervisor | `GET /reports/agents` | A row like a team's for each team and `agent`, sorted by both. `team` keeps one team's rows |
| that agent, or a supervisor | `GET /reports/agents/:agent` | One agent's figures. An agent's key has the name that the phone system gives them |
| supervisor | `GET /reports/calls` | The period's calls, newest first, a page at a time |
| that agent, or a supervisor | `GET /reports/agents/:agent/calls` | The same, for just the calls that the agent answers for |
| anyone | `GET /healthz` | 200 while the server is running |

## Posting

A feed may post to different paths in any order. Posting to the same path again replaces all that
was there, which is how to correct a mistake, and the last post to arrive wins. The exception is a
call's `booking`, which is kept if it's left out, and is cleared by `"booking": null`.

A retry never counts twice, but one that arrives after a correction undoes it. To prevent that, give
each post an `Idempotency-Key` header of its own, and send the same one with its retries.

A transfer is **set aside** if it begins more than 24 hours before or after the start of its call, or
if it ends at the very moment that it begins. It's stored, but is in no figure. Wherever a supervisor
sees the call's `legs`, it's listed in `set_aside` with its `id`. Correcting its times, or the call's if
it's too far off, can bring it back.

### Codes

| Topic | Reasons |
|-|-|
| booking | `new_booking`, `name_correction` |
| travel | `change_flight`, `rebooking`, `missed_connection`, `flight_status` |
| money | `cancel_booking`, `refund`, `voucher`, `wrong_charge`, `compensation` |
| baggage | `bag_allowance`, `delayed_bag`, `damaged_bag` |
| seating | `seat`, `upgrade` |
| each on its own | `special_assistance`, `loyalty`, `other` |

The outcomes are `completed`, `explained`, `refused`, `told_to_wait`, `callback_promised`,
`sent_to_website`, `referred_elsewhere` and `disconnected`. A flight change's `kind` is `cancellation`,
`delay`, `diversion` or `schedule_change`, which are disruptions, or `requested` if the customer asked
for it.

## Reading the figures

Reports take `from` and `to`, which are optional days in UTC, both included. On every report and list of
calls, an unknown or repeated parameter, or a bad value, gets 400 with a message that names it. A caller
who isn't allowed the report is refused for that first.

- Only calls that are `settled` or `called_again` are in the rates and the mean minutes, which are null
  if there are none. Rates and minutes are rounded to one decimal place.
- First-call resolution is the share of problems whose first call was settled. A problem belongs to
  the period in which it began and to the team that answers for its first call, along with all of its
  minutes so far.
- A team's `expected_…` figures are what it would have if each of its problems went like the center's
  average for that kind, in the same period. An outcome's is worked out in the same way, with each
  call going by its own reason, and by whether it was itself handed over.

A booking's `flight_changes` has every change that's stored for it, as last posted, even if it was
`requested` or the booking has no calls. Each has `id`, `flight`, `kind` and `announced_at`. They're
oldest first, and then in order of id. Look there to see why two calls weren't linked, since the change
that separates them isn't always a problem's `disruption`.

## Lists of calls

A list has `total`, which counts the matches on all pages, `calls` and `next`. Calls are newest first,
with ties in ascending order of id. `limit` is the size of a page, from 1 to 500, and 100 by default.
Unless `next` is null, send it as `after`, with the same filters, to get the next page. That still
works after new posts, corrections or a restart.

| A row has | Which is |
|-|-|
| `id`, `booking`, `started_at`, `reason`, `outcome`, `minutes`, `verdict`, `handed_over` | The call's own |
| `agent`, `team` | Those that answer for it |
| `first` | Whether it begins its problem |
| `after_disruption` | Its problem's |
| `rang_again` | Whether its problem has a later call. It shows at once, and may be true of a `pending` or a `settled` call |
| `problem` | Its problem's id |
| `minutes_with_later_calls` | Its minutes and those of its problem's later calls |
| `next_call` | The `id`, `started_at`, `agent` and `reason` of the call that follows it in its problem, or null |

The filters are `team`, `agent`, `reason`, `outcome` and `verdict`, and `first`, `after_disruption`,
`handed_over` and `rang_again`, which take `true` or `false`. A call has to match all that are given.
`reason=none` and `outcome=none` match calls that have none. An agent's list has no `agent` filter, and
leaves out the table's last three fields, whoever asks.

A report's count is the `total` of the list for the same period with these filters. Add `verdict` for
one of its parts, where `resolved_first_call` is `settled`.

| The count | Filters |
|-|-|
| The center's, a team's or an agent's `problems` | `first=true`, and the row's `team` and `agent` if it has them |
| A kind's `problems` | `first=true`, `reason`, `after_disruption` and `handed_over` |
| An outcome's `calls` | `outcome`, and `agent` if it's from an agent's report |

## Limits

The service believes what its feeds say, and nothing that was posted can be deleted.

- **A call's id has to be unique across feeds and for all time.** One that's used again replaces the
  earlier call, and takes on its reason, its outcome and, unless it gives one, its booking.
- **A call that's posted under two ids counts against its agent,** as if the customer had rung again.
  Posting the copy with `"booking": null` mends the rate, but leaves an extra untracked problem.
- **A repeat call that's refused or never arrives leaves the earlier one `settled`.** Nothing shows
  the gap, so a feed has to mend and resend whatever gets 400.
- **A flight change that's posted under the wrong booking has to be withdrawn there,** by posting it
  there again as `requested`. Posting it under the right booking doesn't move it.
- **Each announcement needs its own id,** even for the same flight. A cancellation that's replaced by a
  later change no longer excuses the call that it prompted.
- **A booking that isn't known has to be left out.** A stand-in such as `UNKNOWN` chains strangers' calls
  together, and looking up its problems gets 507 once it has some hundreds of thousands.

The data is kept in memory, and journaled to disk. On four cores, a million calls took about 200 MB,
and a report on all of them took 5 seconds. A report on a seventh of them took about one. A page of a list
takes about as long as the team report for its period, or much less if it's for one agent. Each
Idempotency-Key is remembered for a day, in about 400 bytes, and only memory limits how many there are.

STET_MEMORY sets the memory. As that fills, long reports fail before posts do, and `/healthz` stays 200.
In one trial with 128M, the all-time team report failed at 400,000 calls, and posts began to get 507
between 600,000 and 700,000. The same data opens whole if the server is restarted with more.

## What's proved, and what's only tested

The compiler checks a proof for every input, while a test only tries some. To run them all, use
`stet prove --thorough` and then `stet test --thorough --scripts`. `stet prove --list-claims` prints the
exact claims. The numbers in brackets are those of the rules in NOTES.md.

### SPEC.md's three promises are proved

- **Every call belongs to exactly one problem, and a transfer is part of the same call (1, 2).** Two
  stored calls are always in the same problem if one follows up the other, and a call only joins a
  problem by following up one of its calls. A call is made of its first leg and all of its transfers
  that aren't set aside, in whatever order they arrived. Those that are set aside change nothing about it.
- **A call prompted by a new flight cancellation never counts against the previous agent (3).** Two
  calls that a stored disruption separates are never in the same problem. A call only counts against its
  agent if another stored call follows it up.
- **No problem is called resolved until its follow-up window has passed (4).** A problem is resolved
  exactly when it has a booking and a reason, and each of its calls' own windows has passed. Its first
  call is `settled` exactly if the problem is resolved and has no other call.

The proofs start at what's stored, and end before a reply is written as JSON. They trust the store's
tables and indexes, and say nothing of a request that panics, or runs out of time or memory.

### These are proved too

- **The terms (2, 4, 5).** Who answers for a call, whether it was handed over, its verdict, and whether
  its problem is `after_disruption` are all as [Terms](#terms) says.
- **The payment window (11).** Outside the money topic, it makes no difference to whether one call
  follows up another, to whether a problem is `after_disruption`, or to its status and verdicts.
- **The supervisors' reports (6, 9).** The team report counts each of the period's problems once for
  the center, once for its team and once for its kind. `/reports/agents` counts each once, and a team's
  agents add up to the team. The answer report counts each of the period's calls once, under its
  outcome. Each is counted with its verdict, and rates and mean minutes are right to the nearest tenth.
- **Expected figures (5).** Apart from rounding, those of a team, an agent or an outcome are what its own
  mix would predict from the whole center's averages. A team or an agent that does as well as the center
  at each kind is never shown as worse than expected.
- **Lists (9, 10).** Each count in the team report and the answer report is the `total` of its list. A
  list has only calls that match its filters, and counts none twice. Of the matching calls that it
  finds, a page has exactly those from `after` to `next`, in order. So a call that's found throughout,
  and keeps its start, is on exactly one page, whatever else changes between pages.
- **Agents (7).** The check on an agent's report and list admits exactly that agent and supervisors. The
  report counts only calls that they were on, and none twice. Its outcomes and verdicts, and the rows and
  `next` of their list, are only those of calls that they answer for. But the report's minutes include
  colleagues' time on the same problems, and NOTES.md says what an agent can work out from that.
- **Flight changes.** A booking's `flight_changes` has each of its stored changes once, in order, and no
  others.
- **Writes (6).** No route removes a stored leg, reason, outcome or flight change, or stores a
  transfer's id twice in one call. A later post can still replace any of them, or replace or clear a
  call's booking.

The server also checks the rule about writes as it runs. It checks on every write that only a feed
changes calls and flights (8), and that only an admin changes keys, but those two aren't proved.

### These are only tested

- **Routes and settings.** A key signs in its own holder. Each route uses the right check, period, window
  and time, and stores what was sent. The two windows' settings and a query's parameters are read
  strictly, and `after` goes on from the same place even after a restart (10).
- **Posts (6, 12).** A call keeps its booking until a post gives another, or `null`. Replies otherwise
  depend only on the last post to each path. Crashes and simultaneous posts lose nothing, and a key that
  ends during a post saves nothing. A feed can use 150,000 Idempotency-Keys in a day, and each protects
  its retries for a day, even after a restart.
- **Finding every call (9, 10).** It's proved for the supervisors' reports, and for the lists behind the
  team and answer reports' counts. For other lists and an agent's report it's only tested, as is that an
  agent's counts are the totals of their lists.
- **What lookups and lists show.** A problem's status and its calls' ids and verdicts are proved, but
  the rest of a lookup is only tested. That includes `set_aside`, which disruption it names, and that it's
  for the right booking. A listed call's `problem`, `next_call`, `minutes` and `minutes_with_later_calls`
  are only tested, as is that the payment window changes no row outside the money topic (11).
- **Minutes, topics and order.** Tests cover adding up a call's minutes and an agent's, and
  `minutes_with_later_calls` for a call that isn't the first of its problem. They also cover which
  reasons have which topic, and the order of a report's rows.
- **Privacy (7).** An agent's replies, even refusals, stay the same through seven changes to other
  people's calls and flights, and their report and list do through generated ones. None of the generated
  calls begin at the same moment, since ids may settle an exact tie. How long a reply takes isn't tested.

Chaining, every figure of the reports and every field of a list are also compared with plain models, on
generated calls.
