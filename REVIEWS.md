# Reviews

## 2027-01-09, of 8169b37
**No bug was found.**

### What was tried, on the built server
- A model written from README.md and NOTES.md, on 40 sets of 300 calls with ties, window edges,
  transfers, disruptions and corrections. They were posted shuffled by 16 senders, and read after a
  kill under each of four pairs of windows. Every problem, report, filtered list and page agreed.
- The payment window's last moment and a microsecond past it, and 20 good and bad settings.
- Odd times, names, bodies and queries, and each kind of caller on the routes, strangers included.
- Retries with an `Idempotency-Key` after a correction, a kill and a new key. 120 transfers at once
  on one call left exactly 100. Five kills during posts lost none of 16,847 acknowledged calls.
- Each data file cut, emptied, damaged and removed, a linked data folder, and a second server on the
  same data. It either had every call or refused to start.
- A million calls. A report took about 2 seconds, and posts took under 30 ms during 16 at once.

### For the owner to decide
Each follows README.md or NOTES.md, so none is a bug, but each could mislead someone. Those likeliest
to matter come first. PAYMENT_FOLLOW_UP_DAYS is 21, and days are in October 2026.

1. **Any disruption undoes the payment window.** A `refund` gets `told_to_wait` on the 1st, the flight
   has a `delay` on the 6th, and the customer rings about the refund on the 13th. Both calls are
   `settled`, and `told_to_wait` shows 0.0%, which is the flattering figure that the ticket set out to
   mend. Three weeks leave more time for this than one did. Should a delay or a schedule change excuse
   a call about a payment?
2. **Such a split can have no visible cause.** With a `schedule_change` on the 4th instead, they're
   still two problems, but both have a null `disruption`, since it's over 7 days before the second.
   No route shows that flight change, so to a supervisor it looks as if the setting doesn't work.
3. **A call in between takes the blame for a late refund.** Ann takes a `refund` call on the 1st, Bo
   completes a `voucher` call on the 3rd, and the customer rings about the refund on the 20th. Bo's
   call is `called_again`, ten days after its own window ended. NOTES.md's open question is real too:
   of a refund 15 days ago and vouchers 14 and 13 days ago, only the failure has a verdict.
4. **A call just before a cancellation can't fail.** A `rebooking` gets `told_to_wait` at 10:00, the
   cancellation is announced at 10:15, and the customer rings again at 13:00. Both are `settled`. So
   is an earlier call whenever a cancellation is announced again, under a new id, before the next.
5. **A repeat call with no reason raises the rate.** A `refund` on the 1st is `settled` if the call on
   the 13th has no reason, or has `other`. The agent who takes it can so spare a colleague, or themselves.
6. **A call posted under two ids counts against its agent,** who is `called_again` by the copy. It
   can't be deleted. Posting the copy with `"booking": null` mends the rate, but leaves an extra
   untracked problem. Likewise a stray transfer five hours after a call takes the call over.
7. **Of two calls that overlap, the first to begin is blamed.** One from 10:00 to 10:30 is
   `called_again` because of one from 10:01 to 10:06, though nobody rang after its answer.
8. **Reusing a flight change's id blames the previous agent.** When a `cancellation` between two calls
   was replaced by a `requested` change, the first went from `settled` to `called_again`.
9. **Three reports ignore a mistaken filter.** `/reports/teams?form=2027-01-01` and `?team=blue` give
   200 with the figures for all time and all teams. The answer report and an agent's are read the same way.
10. **An agent can work out a colleague's minutes.** With one 2-minute call, their report had
    `minutes_per_problem` 14.0, so the next agent took 12.
11. **A stand-in booking ends up breaking its lookups.** With 300,000 calls on `UNKNOWN`, the problem
    of any of them gets 507, as does the booking's list. They worked at 100,000. Reports still work.
