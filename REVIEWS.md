# Reviews

The owner has since decided on the points below. The second review's 1 and 5, and the first's 2, 3 and 9,
are fixed. The others stay as the service behaves.

## 2027-01-09, a second review, of 00a6154
**No bug was found.** The code is that of 8169b37, so this looked where the review below didn't.

### What was tried, on the built server
- Upgrades. On 20 sets of 2,000 posts, mostly corrections, the first 1,200 went to a build of c6ea15c,
  and the rest to today's on the same data. All 336 replies were those of a fresh server. So were
  those of 8103822, from before the payment window, with that setting unset.
- The same replies before and after a kill, since a restart could hide an index that's out of date.
- 13,560 reads while 207,200 corrections moved calls between bookings and days. Every count was
  exact. A window that passed while the server ran changed lookups, reports and lists alike.
- Keys: 64 issued at once to one holder left one that worked. Also repeats of an issue and a revoke, a
  kill after a revoke, odd ADMIN_TOKENS, and 5,000 guesses. No key looked for was in the log or the data.
- Getting at another agent by the query, the path or HEAD. Forged cursors, misspelt and repeated
  fields, leap seconds, the year 0, 16 odd team names as filters, and README.md's example as written.
- Full memory, and a limit on file size in place of a full disk. Posts got 507, a key could still be
  revoked, and the acknowledged calls were all there after a kill.
- 300,000 calls by 20,000 agents in 1,500 teams, and a booking with 50,000 calls and 10,000
  cancellations. No reply took much over 2 seconds.

### For the owner to decide
Each follows README.md or NOTES.md, or is a limit of the server library's, so none is counted as a bug.
Those likeliest to matter come first. Days are in October 2026. The eleven below are still open.

1. **A feed that follows README.md's advice is shut out after 100,000 posts in a day.** With an
   `Idempotency-Key` on each, post 100,001 got 429 `too_many`, with a `Retry-After` of nearly 24 hours.
   At three posts a call, that's about 33,000 calls, which a busy day or a load of past calls could
   reach. A restart or a new key doesn't help. Posts without the header, or from another holder, still
   work. It's the library's default limit, and neither README.md nor NOTES.md mentions it.
2. **A repeat call that never arrives looks like a success, and nothing shows the gap.** Ann takes a
   `refund` call on the 1st. The repeat on the 2nd gets 400, since its agent is `bo smith`, but its
   reason and outcome get 204. Ann's call is `settled`, and the 2nd has no problems, not even untracked
   ones. No route counts the reasons and outcomes that are waiting for a call.
3. **A call id that's used again replaces the earlier call, and takes on its details.** Ann's `1001`,
   on the 1st, is a `refund` on booking P that she `refused`. Another feed posts its own `1001`, di's on
   the 20th, with no booking, and gets 204. Ann's call is gone, and di's is now a refused refund on P.
   README.md doesn't say that ids have to be unique across feeds, and for all time.
4. **As memory fills, reports stop before posts do, and nothing can be deleted to make room.** With
   STET_MEMORY=128M, the team report for all time got 503 at 500,000 calls, a week's at 600,000, and a
   day's once posts got 507, near 660,000. `/healthz` still gave 200. The same data opened whole with
   more memory, but README.md doesn't name that setting.
5. **A transfer of no length takes the blame.** Ann's call ends at 10:05, and a transfer to bo runs
   from 10:05 to 10:05, as if the line dropped. The customer rings again. Bo has 0.0 minutes handled and
   0.0% resolved, with the call's `told_to_wait` as his answer, and the call doesn't count against ann.
6. **A cancellation can't be moved to the right booking by posting it there.** With the same id, it
   also stays on the wrong one, whose two calls are still split and `settled`. It has to be posted there
   again as `requested`.

## 2027-01-09, of 8169b37
**No bug was found.**

### What was tried, on the built server
- A model written from README.md and NOTES.md, on 40 sets of 300 calls with ties, window edges,
  transfers, disruptions and corrections. They were posted shuffled by 16 senders, and read after a
  kill under each of four pairs of windows. Every problem, report, filtered list and page agreed.
- The payment window's last moment and a microsecond past it, and 20 good and bad settings.
- Odd times, names, bodies and queries, and each kind of caller on the routes, strangers included.
- Retries with an `Idempotency-Key` after a correction, a kill and a new key. 120 transfers at once
  on one call left exactly 100. Five kills during posts lost none of 16,847 acknowledged calls.
- Each data file cut, emptied, damaged and removed, a linked data folder, and a second server on the
  same data. It either had every call or refused to start.
- A million calls. A report took about 2 seconds, and posts took under 30 ms during 16 at once.

### For the owner to decide
Each follows README.md or NOTES.md, so none is a bug, but each could mislead someone. Those likeliest
to matter come first. PAYMENT_FOLLOW_UP_DAYS is 21, and days are in October 2026.

1. **Any disruption undoes the payment window.** A `refund` gets `told_to_wait` on the 1st, the flight
   has a `delay` on the 6th, and the customer rings about the refund on the 13th. Both calls are
   `settled`, and `told_to_wait` shows 0.0%, which is the flattering figure that the ticket set out to
   mend. Three weeks leave more time for this than one did. Should a delay or a schedule change excuse
   a call about a payment?
2. **Such a split can have no visible cause.** With a `schedule_change` on the 4th instead, they're
   still two problems, but both have a null `disruption`, since it's over 7 days before the second.
   No route shows that flight change, so to a supervisor it looks as if the setting doesn't work.
3. **A call in between takes the blame for a late refund.** Ann takes a `refund` call on the 1st, Bo
   completes a `voucher` call on the 3rd, and the customer rings about the refund on the 20th. Bo's
   call is `called_again`, ten days after its own window ended. NOTES.md's open question is real too:
   of a refund 15 days ago and vouchers 14 and 13 days ago, only the failure has a verdict.
4. **A call just before a cancellation can't fail.** A `rebooking` gets `told_to_wait` at 10:00, the
   cancellation is announced at 10:15, and the customer rings again at 13:00. Both are `settled`. So
   is an earlier call whenever a cancellation is announced again, under a new id, before the next.
5. **A repeat call with no reason raises the rate.** A `refund` on the 1st is `settled` if the call on
   the 13th has no reason, or has `other`. The agent who takes it can so spare a colleague, or themselves.
6. **A call posted under two ids counts against its agent,** who is `called_again` by the copy. It
   can't be deleted. Posting the copy with `"booking": null` mends the rate, but leaves an extra
   untracked problem. Likewise a stray transfer five hours after a call takes the call over.
7. **Of two calls that overlap, the first to begin is blamed.** One from 10:00 to 10:30 is
   `called_again` because of one from 10:01 to 10:06, though nobody rang after its answer.
8. **Reusing a flight change's id blames the previous agent.** When a `cancellation` between two calls
   was replaced by a `requested` change, the first went from `settled` to `called_again`.
9. **Three reports ignore a mistaken filter.** `/reports/teams?form=2027-01-01` and `?team=blue` give
   200 with the figures for all time and all teams. The answer report and an agent's are read the same way.
10. **An agent can work out a colleague's minutes.** With one 2-minute call, their report had
    `minutes_per_problem` 14.0, so the next agent took 12.
11. **A stand-in booking ends up breaking its lookups.** With 300,000 calls on `UNKNOWN`, the problem
    of any of them gets 507, as does the booking's list. They worked at 100,000. Reports still work.
