import ./codes { Reason }
import ./flights { ChangeKind }
import ./samples { at, call, call_at, change, change_at, slow_payments, week }

// Each problem as its calls' ids, such as "a b".
fn ids(problems: [Problem]) -> List<Text> {
  problems.map(problem => problem.calls.map(call => call.id).join(" ")).sorted()
}

test "related reasons are chained, past a call about something else" {
  calls = [call("c", :voucher, 9), call("a", :refund, 0), call("b", :seat, 5)]
  expect ids(chain(calls, [], week)) == ["a c", "b"]
}

// The rows of README.md's table.
const topics: List<Text> = [
  "new_booking name_correction",
  "change_flight rebooking missed_connection flight_status",
  "cancel_booking refund voucher wrong_charge compensation",
  "bag_allowance delayed_bag damaged_bag",
  "seat upgrade",
  "special_assistance",
  "loyalty",
  "other",
]

test "two reasons are chained exactly if README.md gives them the same topic" {
  (first, second) = (each(Reason.all), each(Reason.all))
  are_listed_together =
    topics.any(topic => topic.words().has(first.name) and topic.words().has(second.name))
  expect ids(chain([call("a", first, 0), call("b", second, 5)], [], week))
    == if are_listed_together { ["a b"] } else { ["a", "b"] }
}

test "the window runs from the end of a call, and each call starts it again" {
  first = call("a", :refund, 0)
  expect ids(chain([first, call("b", :refund, 169), call("c", :refund, 338)], [], week))
    == ["a b c"]
  expect ids(chain([first, call("b", :refund, 170)], [], week)) == ["a", "b"]
}

test "where calls overlap, the window runs from the one that ended last" {
  calls = [call("a", :refund, 0, 9h), call("b", :refund, 1)]
  expect chain(calls, [], week)[0].status(week, at(177)) == :open
  expect ids(chain(calls + [call("c", :refund, 177)], [], week)) == ["a b c"]
}

test "a call with no booking or no reason is a problem by itself, and is never resolved" {
  no_booking =
    [call("a", :refund, 0), call("b", :refund, 2)].map(it => Call { ..it, booking: none })
  problems = chain(
    if each(true, false) { no_booking } else { [call("a", none, 0), call("b", none, 2)] },
    [],
    week,
  )
  expect ids(problems) == ["a", "b"]
  expect problems.all(problem => problem.status(week, at(9000)) == :untracked)
}

test "a problem is open for as long as a call could still follow it up" {
  problem = chain([call("a", :refund, 0)], [], week)[0]
  expect problem.status(week, at(each(-9000, 0, 1, 169))) == :open
  expect problem.status(week, at(169) + 1us) == :resolved
}

test "a disruption between two calls starts a new problem, which later calls follow up" {
  calls = [call("a", :rebooking, 0), call("b", :rebooking, 5), call("c", :rebooking, 9)]
  disruption = change(each(:cancellation, :delay, :diversion, :schedule_change), 3)
  problems = chain(calls, [disruption], week)
  expect ids(problems) == ["a", "b c"]
  expect problems.map(problem => problem.disruption) == [none, disruption]
}

test "a disruption is fresh if it's announced after one call began, and by the start of the next" {
  calls = [call("a", :refund, 10, 3h), call("b", :refund, 20)]
  expect ids(chain(calls, [change(:cancellation, each(11, 13, 20))], week)) == ["a", "b"]
  expect ids(chain(calls, [change(:cancellation, each(9, 10, 21))], week)) == ["a b"]
}

test "calls in the 30 minutes before a cancellation are each a problem, even if they're tied" {
  calls = [call("a", :refund, 1), call_at("b", :refund, at(1) + each(0s, 10m), 5m)]
  cancellation = change_at(:cancellation, at(1) + 30m)
  problems = chain(calls + [call("c", :refund, 2)], [cancellation], week)
  expect ids(problems) == ["a", "b", "c"]
  expect problems.all(problem => problem.disruption == cancellation)
}

test "a change that the customer asked for doesn't start a problem" {
  calls = [call("a", :change_flight, 1), call("b", :change_flight, 5)]
  problems = chain(calls, [change(:requested, 0), change(:requested, 3)], week)
  expect ids(problems) == ["a b"] and problems[0].disruption is none
}

test "a problem is put down to the latest disruption in the window before it" {
  changes = [change(:delay, 2), change(:cancellation, 4), change(:delay, 3), change(:delay, 500)]
  expect chain([call("a", :refund, each(4, 172))], changes, week)[0].disruption == changes[1]
  expect chain([call("a", :refund, each(1, 173))], changes, week)[0].disruption is none
}

test "of a delay just before a call and a cancellation just after, the later is its disruption" {
  changes = [change_at(:cancellation, at(4) + 1m), change(:delay, 4), change_at(:delay, at(4) + 2m)]
  expect chain([call("a", :refund, 4)], changes, week)[0].disruption == changes[0]
}

test "the earlier call's reason says how far it reaches, up to the very last moment" {
  (first, second) = (each(Reason.all), each(Reason.all))
  is_payment = "cancel_booking refund wrong_charge compensation".words().has(first.name)
  last_moment = at(1) + if is_payment { 21 * 24h } else { 7 * 24h }
  for late_by in [0s, 1us] {
    calls = [call("a", first, 0), call_at("b", second, last_moment + late_by, 5m)]
    expect ids(chain(calls, [], slow_payments))
      == if first.topic == second.topic and late_by == 0s { ["a b"] } else { ["a", "b"] }
  }
}

test "a problem is open until the last of its calls' windows has passed" {
  (calls, last_hour) = each(
    ([call("a", :refund, 0), call("b", :voucher, 48)], 505),
    ([call("a", :refund, 0), call("b", :voucher, 500)], 669),
    ([call("a", :voucher, 0), call("b", :refund, 48)], 553),
    ([call("a", :refund, 0, 9h), call("b", :refund, 1)], 513),
    ([call("a", :voucher, 0, 9h), call("b", :refund, 1)], 506),
  )

  problem = chain(calls, [], slow_payments)[0]
  expect problem.status(slow_payments, at(last_hour)) == :open
  expect problem.status(slow_payments, at(last_hour) + 1us) == :resolved
  expect ids(chain(calls + [call("c", :voucher, last_hour)], [], slow_payments)) == ["a b c"]
  expect ids(chain(calls + [call("c", :refund, last_hour + 1)], [], slow_payments)) == ["a b", "c"]
}

test "a disruption separates calls in a payment's window, but only marks those in the week after" {
  disruption = change(each(:cancellation, :delay), 10)
  (hour, cause) = each((178, some(disruption)), (179, none))
  problems = chain([call("a", :refund, 0), call("b", :refund, hour)], [disruption], slow_payments)
  expect ids(problems) == ["a", "b"] and problems[1].disruption == cause
}

expect chain([], [], week).is_empty()

// A plain model, which calls nothing of the code's. Its times are a few quarters of an hour, so
// that ties are common.
type Quarter = Int where 0 <= it <= 20
type Quarters = Int where 0 <= it <= 4
type Subject = refund | voucher | seat | unknown
data Ring { subject: Subject, start: Quarter, length: Quarters }

fn Ring.is_related_to(self, other: Ring) -> Bool {
  match (@subject, other.subject) {
    (:refund | :voucher, :refund | :voucher) | (:seat, :seat) => true
    else => false
  }
}

// A call joins the problem of any earlier related call that ended at most three quarters before it,
// or `extra` more for a refund, unless the airline changed a flight in between, or canceled one in
// the next two quarters.
fn model(rings: [Ring], changes: [(ChangeKind, Quarter)], extra: Int) -> List<Text> {
  var groups = List<List<Int>>()
  for i in range_of(rings).sorted_by(i => (rings[i].start, rings[i].length, i)) {
    ring = rings[i]
    found = groups.find_where(group => group.any(earlier => {
      before = rings[earlier]
      reach = if before.subject == :refund { 3 + extra } else { 3 }
      before.is_related_to(ring)
        and ring.start <= before.start + before.length + reach
        and not changes.any(((kind, announced)) => match kind {
          :requested => false
          :cancellation => before.start < announced <= ring.start + 2
          else => before.start < announced <= ring.start
        })
    }))

    if found is some(position) { groups[position].push(i) } else { groups.push([i]) }
  }

  groups.map(group => group.map(i => i.zero_pad(6)).join(" ")).sorted()
}

fn range_of(rings: [Ring]) -> List<Int> { List.filled_by(rings.size, i => i) }

test "chaining agrees with a plain model, in either order" (
  rings: List<Ring>,
  announced: List<(ChangeKind, Quarter)>,
) {
  calls = range_of(rings).map(i => {
    Ring { subject, start, length } = rings[i]
    call_at(i.zero_pad(6), Reason.from_name(subject.name), at(0) + start * 15m, length * 15m)
  })

  changes = announced.map(((kind, quarter)) => change_at(kind, at(0) + quarter * 15m))
  for extra in [0, 1, 6] {
    window = Window { ordinary_length: 45m, payment_length: 45m + extra * 15m }
    expected = model(rings, announced, extra)
    expect ids(chain(calls, changes, window)) == expected
    expect ids(chain(calls.reversed(), changes, window)) == expected
  }
}
