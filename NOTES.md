# Notes

## Rules that must always hold
1. Every call belongs to exactly one problem.
2. A transfer is never taken for the customer ringing again. It's part of the same call, or else it's
   set aside and changes no figure.
3. A call prompted by a new flight cancellation never counts against the previous agent. So one
   that began no more than 30 minutes before a cancellation was announced never counts against the
   agent of a call that began before that announcement.
4. No problem is called resolved, or counted as resolved on its first call, until the follow-up window
   of each of its calls has passed. A call never counts against its agent because of one that began
   after its own window.
5. A team is compared with what its own mix of problems would predict, so hard problems don't make
   it look bad.
6. Nothing that was posted is lost or counted twice, in whatever order it arrives. So a transfer that's
   set aside is kept, and a call keeps its booking until a post gives another, or `null`.
7. An agent sees their own figures and nobody else's. Their list gives away nothing about the id, agent
   or outcome of anyone else's call, except that ids may settle an exact tie.
8. Only the phone and booking systems can change what the figures are made from.
9. Every report's count of problems, or of an outcome's calls, is the `total` of the list of calls
   with the matching filters. A team's agents add up to the team.
10. Paging never skips or repeats a call that keeps its start and matches throughout, even across new
    posts, corrections and restarts.
11. PAYMENT_FOLLOW_UP_DAYS changes no problem outside the money topic.
12. A feed is never refused for the number of Idempotency-Keys that it has used, while there's memory
    to hold them. Each protects its retries for a day.

## Other rules
These are the ones that neither SPEC.md nor README.md gives.

### Problems
- Each call in the 30 minutes before a cancellation is a problem by itself, and ends up settled even if
  the customer rings again.
- Any disruption between two calls separates them, whatever they're about. So a short delay excuses
  a second call about a lost bag, or about a refund whose window is open.
- A problem that a disruption cut short is resolved when its own window has passed, as if the later
  call had never been made.
- If several disruptions could have prompted a problem, its `disruption` is the one announced last.
- Related calls that overlap are one problem, and the one that began first is `called_again`, even
  if it ended last.
- If two related calls begin and end at the very same moments, the one whose id sorts first comes
  first in their problem, in an agent's list too. So an agent who knows of such a tie can tell whether
  the other call's id sorts before their own.
- A call with no booking or no reason is a problem by itself, and doesn't count against the booking's
  previous call.

### Calls and transfers
- A call's minutes are the sum of its legs, so two agents who are on at once both count, and time
  between legs doesn't.
- If two agents stay to the end of a call, a transfer counts as joining after the first agent, whatever
  its times say. If two transfers have just the same times, the agent whose name sorts last answers for
  the call.
- A first leg of no length is a call.
- `set_aside` is in the order that the transfers began, and then by id.
- A transfer, reason or outcome whose call hasn't been posted is kept, and is shown nowhere until it is.
- A transfer that was posted under the wrong call can't be withdrawn. Posting it there again with no
  length, or with a distant date, sets it aside.

### Figures and lists
- Figures always come from what's stored now. A late post, a correction, or a new FOLLOW_UP_DAYS or
  PAYMENT_FOLLOW_UP_DAYS changes past reports, and can reopen a problem or change its id, which is that
  of its first call.
- A team's own problems are in the average that it's compared with, so a team that's alone in
  handling a kind always does just as expected at it.
- The minutes of an agent's problems are their own figures, though they include colleagues' time on
  transfers and later calls. So an agent can work out how long the rest of a problem took, and
  their list shows which customers rang again. They aren't shown who took those calls, or what they
  answered.
- An agent's report has no expected figures, since those come from other people's calls.
- Filters and periods only choose a list's rows, and never change what a row says. A row may name a
  problem or a next call that's outside the period.
- `after` is a place in the order of calls, and never expires. A call whose start is corrected between
  pages may be missed, or shown twice.

### Requests
- A time more than 10 minutes ahead of the server's clock gets 400, as does a leg of over 24 hours,
  or a call that began before the year 0 in UTC. A call's 101st transfer gets 409, counting those that
  are set aside.
- Ids, booking references, flights and the names of agents and key holders are 1 to 128 ASCII
  letters, digits or `-_.@`, and don't begin with a dot. A path with any other gets 404. Only booking
  references ignore case. A team is any 1 to 128 bytes.
- In the query of a report or a list, an empty value is a bad one, as is a `team` or an `agent` that no
  post could have named.
- A holder has one key, and issuing another ends it. A supervisor sees every team.
- A report may use 60 seconds of CPU time. Past that it fails, and needs a shorter period.
