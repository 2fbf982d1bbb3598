# Notes

## Open questions for the owner
None.

## Rules that must always hold
1. Every call belongs to exactly one problem.
2. A transfer is part of the same call unless it's set aside, and is never taken for the customer
   ringing again.
3. A call prompted by a new flight cancellation never counts against the previous agent. So one
   that began no more than 30 minutes before a cancellation was announced never counts against the
   agent of a call that began before that announcement.
4. No problem is called resolved, or counted as resolved on its first call, until the follow-up window
   of each of its calls has passed.
5. A team is compared with what its own mix of problems would predict, so hard problems don't make
   it look bad.
6. Nothing that was posted is lost or counted twice, in whatever order it arrives.
7. An agent sees their own figures and nobody else's, and only the phone and booking systems can
   change what the figures are made from.
8. A call keeps its booking until a post gives another, or `null`.
9. A transfer that's set aside changes no figure, and is never lost, whichever post arrived first.
10. Every report's count of problems, or of an outcome's calls, is the `total` of the list of calls
    with the matching filters. A team's agents add up to the team.
11. Paging never skips or repeats a call that keeps its start and matches throughout, even across new
    posts, corrections and restarts.
12. An agent's list gives away nothing about the id, agent or outcome of anyone else's call, except that
    ids may settle an exact tie.
13. PAYMENT_FOLLOW_UP_DAYS changes no problem outside the money topic.
14. A feed is never refused for the number of Idempotency-Keys that it has used, while there's memory
    to hold them. Each protects its retries for a day.
15. A call never counts against its agent because of one that began after its own window.

## Other rules
- A call's follow-up window runs from its end, and includes its very last moment. It lasts for
  PAYMENT_FOLLOW_UP_DAYS after a payment call, whose reason is `cancel_booking`, `refund`,
  `wrong_charge` or `compensation`, and for FOLLOW_UP_DAYS after any other.
- A related call joins a problem if it begins in the window of any of its calls, whatever its own
  reason. So a `voucher` call doesn't cut an earlier refund's window short.
- Each tracked call is judged by its own window alone, even one that ended during a longer call. It's
  `pending` until that has passed, even if the customer has rung again. It's then `called_again` if the
  next call in its problem began in that window. Otherwise it's `settled`, even if its problem is still
  open or has a later call.
- Reasons are related if they have the same topic, in a fixed list that README.md gives. So a call
  for a refund doesn't follow up a call to rebook.
- A disruption separates two calls if it was announced after the earlier one began, and by the time
  the later one did. A cancellation may be up to 30 minutes later than that, so each call in the 30
  minutes before one is a problem by itself, and ends up settled even if the customer rings again.
- Any disruption between two calls separates them, whatever they're about. So a short delay excuses
  a second call about a lost bag, or about a refund that's still in its longer window.
- A problem's `disruption` is the latest one announced in the FOLLOW_UP_DAYS before its first call
  began, even if that's a payment call, or for a cancellation, up to 30 minutes after.
- A problem that a disruption cut short is resolved when its own window has passed, as if the later
  call had never been made.
- Related calls that overlap are one problem, and the one that began first is `called_again`, even
  if it ended last.
- If two related calls begin and end at the very same moments, the one whose id sorts first comes
  first in their problem, in an agent's list too. So an agent who knows of such a tie can tell whether
  the other call's id sorts before their own.
- A call with no booking or no reason is a problem by itself, is shown as untracked, and is in no
  rate. It doesn't count against the booking's previous call.
- A team's own problems are in the average that it's compared with, so a team that's alone in
  handling a kind always does just as expected at it.
- The minutes of an agent's problems are their own figures, though they include colleagues' time on
  transfers and later calls. So an agent can work out how long the rest of a problem took, and
  their list shows which customers rang again. They aren't shown who took those calls, or what they
  answered.
- A call's minutes are the sum of its legs, so two agents who are on at once both count, and time
  between legs doesn't.
- The agent who was on a call last answers for it, with their team at the time.
- If two agents stay to the end of a call, the one who joined later answers for it. A transfer always
  counts as joining after the first agent, whatever its times say. If two transfers have just the
  same times, it's the agent whose name sorts last.
- A transfer, reason or outcome whose call hasn't been posted is kept, and is shown nowhere until it is.
- A transfer is set aside if it ends at the very moment that it begins, or if it begins more than 24
  hours before or after its call's first leg began, even if other legs fill the time between. It still
  counts toward the call's 100. `set_aside` is in the order that they began, and then by id. A first
  leg of no length is still a call.
- A transfer that was posted under the wrong call can't be withdrawn, only corrected. It stays in that
  call's `set_aside`, and counts toward its 100. If it began within 24 hours of the wrong call, it
  counts there until it's posted there again with a distant date, or with no length.
- Figures always come from what's stored now. A late post, a correction, or a new FOLLOW_UP_DAYS or
  PAYMENT_FOLLOW_UP_DAYS changes past reports, and can reopen a problem or change its id, which is that
  of its first call.
- Nothing that was posted can be deleted. To withdraw a disruption, post it again as `requested`.
- A time more than 10 minutes ahead of the server's clock gets 400, as does a leg of over 24 hours,
  or a call that began before the year 0 in UTC. A call's 101st transfer gets 409.
- Ids, booking references, flights and the names of agents and key holders are 1 to 128 ASCII
  letters, digits or `-_.@`, and don't begin with a dot. A path with any other gets 404. Only booking
  references ignore case. A team is any 1 to 128 bytes.
- A holder has one key, and issuing another ends it. A supervisor sees every team.
- An agent's report has no expected figures, since those come from other people's calls.
- Filters and periods only choose a list's rows, and never change what a row says. A row may name a
  problem or a next call that's outside the period.
- `after` is a place in the order of calls, and never expires. It doesn't hold the filters, so they
  have to be sent with each page. A call whose start is corrected between pages may be missed, or
  shown twice.
- In the query of a report or a list, an empty value is a bad one, as is a `team` or an `agent` that no
  post could have named.
- Rates and minutes are rounded to one decimal place.
- A report may use 60 seconds of CPU time. Past that it fails, and needs a shorter period.
