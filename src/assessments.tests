import ./samples { at, call, change, slow_payments, week }

// The assessments in the earliest problem, as of this hour.
fn assessments_at(hour: Int, calls: [Call], changes: [FlightChange] = []) -> List<Assessment> {
  assessments_in(problems.chain(calls, changes, week)[0], week, at(hour))
}

test "each call is judged once its own window has passed" {
  calls = [call("a", :refund, 0), call("b", :refund, 50)]
  expect assessments_at(169, calls).map(it => it.verdict) == [:pending, :pending]
  expect assessments_at(170, calls).map(it => it.verdict) == [:called_again, :pending]
  expect assessments_at(220, calls).map(it => it.verdict) == [:called_again, :settled]
}

test "a payment call is pending for its longer window, and the other calls in its problem aren't" {
  calls = [call("a", :refund, 0), call("b", :voucher, 50), call("c", :voucher, 300)]
  problem = problems.chain(calls, [], slow_payments)[0]
  for (hour, verdicts) in [
    (219, "pending pending pending"),
    (220, "pending settled pending"),
    (469, "pending settled pending"),
    (470, "pending settled settled"),
    (505, "pending settled settled"),
    (506, "called_again settled settled"),
  ] {
    expect assessments_in(problem, slow_payments, at(hour)).map(it => it.verdict.name).join(" ")
      == verdicts
  }
}

test "a call that ended during a longer one is judged by its own window" {
  calls = [call("a", :seat, 0, 9h), call("b", :seat, 1)]
  expect assessments_at(170, calls).map(it => it.verdict) == [:pending, :pending]
  expect assessments_at(171, calls).map(it => it.verdict) == [:pending, :settled]
  for (hour, wanted) in [(170, Verdict.called_again), (171, :settled)] {
    expect assessments_at(900, calls + [call("c", :seat, hour)]).map(it => it.verdict)
      == [:called_again, wanted, :settled]
  }
}

test "an answer costs its own call and all the later ones" {
  calls = [call("a", :refund, 0, 2m), call("b", :voucher, 5, 10m), call("c", :refund, 9, 30m)]
  times = assessments_at(900, calls).map(it => (it.call_time, it.total_time))
  expect times == [(2m, 42m), (10m, 40m), (30m, 30m)]
}

test "a call prompted by a cancellation leaves the previous answer just as it was" {
  (first, prompted) = (call("a", :rebooking, 0), call("b", :rebooking, 5))
  hour = each(6, 169, 170, 900)
  expect assessments_at(hour, [first, prompted], [change(:cancellation, 3)])
    == assessments_at(hour, [first])
}

expect assessments_at(900, [call("a", none, 0)])[0].verdict == :untracked
