// The two follow-up windows: how far they reach, when they give a verdict, and their settings.
import io
import server/scenarios { TestClient, anonymous, start, wait }
import ./helpers {
  fields, ids, post_call, post_outcome, post_reason, slow_payments, verdicts, with_center,
  with_server,
}

with scenarios

// These are all the routes that depend on the window and the clock.
fn expect_only_call_is(sue: TestClient, resolved: Bool) {
  (status, settled) = if resolved { ("resolved", 1) } else { ("open", 0) }
  expect sue.get("/calls/c1/problem").text_at("status") == status
  expect sue.get("/bookings/ABC123/problems").text_at("problems.0.status") == status
  expect sue.get("/reports/teams").int_at("center.resolved_first_call") == settled
  expect sue.get("/reports/answers").int_at("answers.0.settled") == settled
  expect sue.get("/reports/calls?verdict=settled").int_at("total") == settled
  expect sue.get("/reports/agents/ann/calls?verdict=settled").int_at("total") == settled
  expect sue.get("/reports/agents").int_at("agents.0.resolved_first_call") == settled
  expect sue.get("/reports/agents/ann").int_at("first_calls.resolved_first_call") == settled
}

test "a problem isn't resolved until the window has passed, whatever the agent recorded" {
  (setting, payment_setting, days) = each(
    ("FOLLOW_UP_DAYS=2", "UNUSED=1", 2),
    ("FOLLOW_UP_DAYS=2", "PAYMENT_FOLLOW_UP_DAYS=", 2),
    ("FOLLOW_UP_DAYS=2", "PAYMENT_FOLLOW_UP_DAYS=3", 3),
    ("UNUSED=1", "UNUSED_TOO=1", 7),
  )

  with_center([setting, payment_setting], (feed, sue) => {
    post_call(feed, "c1", "ABC123", "refund", :march(1), "08:00", "09:00")
    post_outcome(feed, "c1", "completed")

    wait(days * 24h - 2m)
    expect_only_call_is(sue, resolved: false)
    wait(2m)
    expect_only_call_is(sue, resolved: true)
  })
}

fn load_late_refund(feed: TestClient) {
  post_call(feed, "a1", "a", "refund", :october(1), outcome: "told_to_wait")
  post_call(feed, "a2", "a", "refund", :october(13), outcome: "completed")
}

fn expect_late_refund_is_linked(sue: TestClient) {
  problem = sue.get("/calls/a2/problem")
  expect verdicts(sue, "a") == ["a1 called_again, a2 settled"]
  expect problem.json_at("minutes") == "10.0"
  expect problem.text_at("calls.0.verdict") == "called_again"
  expect problem.text_at("calls.1.verdict") == "settled"

  expect fields(sue.get("/reports/teams"), "center", ["problems", "first_call_resolution_percent"])
    == "1 0.0"
  expect fields(sue.get("/reports/answers"), "answers.0", ["outcome", "called_again_percent"])
    == `"told_to_wait" 100.0`
  expect fields(sue.get("/reports/calls"), "calls.1", ["id", "next_call.id"]) == `"a1" "a2"`

  one_day = "from=2026-10-13&to=2026-10-13"
  listed = sue.get("/reports/calls?{one_day}")
  expect ids(listed) == "a2" and listed.json_at("calls.0.first") == "false"
  expect sue.get("/reports/teams?{one_day}").int_at("center.problems") == 0
}

test "a customer who rings twelve days later about a refund is ringing again" {
  with_center(slow_payments, (feed, sue) => {
    load_late_refund(feed)
    expect_late_refund_is_linked(sue)
  })
}

test "the payment window applies to calls that are already stored" {
  with_center((feed, sue) => {
    load_late_refund(feed)
    expect verdicts(sue, "a") == ["a1 settled", "a2 settled"]
    expect ids(sue.get("/reports/calls?verdict=settled")) == "a2 a1"

    start(["PAYMENT_FOLLOW_UP_DAYS=21"])
    expect_late_refund_is_linked(sue)
  })
}

test "the very last moment of the payment window counts" {
  with_center(slow_payments, (feed, sue) => {
    post_call(feed, "b1", "b", "cancel_booking", :october(1))
    post_call(feed, "b2", "b", "refund", :october(22), "10:05", "10:10")
    expect verdicts(sue, "b") == ["b1 called_again, b2 settled"]

    post_call(feed, "b2", "b", "refund", :october(22), "10:05:01", "10:10")
    expect verdicts(sue, "b") == ["b1 settled", "b2 settled"]
  })
}

test "it's the earlier call that has to be a payment call" {
  with_center(slow_payments, (feed, sue) => {
    post_call(feed, "c1", "c", "voucher", :october(1))
    post_call(feed, "c2", "c", "refund", :october(13))
    expect verdicts(sue, "c") == ["c1 settled", "c2 settled"]

    post_reason(feed, "c1", "wrong_charge")
    expect verdicts(sue, "c") == ["c1 called_again, c2 settled"]

    post_call(feed, "d1", "d", "compensation", :october(1))
    post_call(feed, "d2", "d", "voucher", :october(13))
    expect verdicts(sue, "d") == ["d1 called_again, d2 settled"]
  })
}

test "a payment call reaches past the calls in between, which don't take on its window" {
  with_center(slow_payments, (feed, sue) => {
    post_call(feed, "e1", "e", "refund", :october(1))
    post_call(feed, "e2", "e", "voucher", :october(3))
    post_call(feed, "e3", "e", "voucher", :october(20))
    post_call(feed, "e4", "e", "voucher", :october(29))
    expect verdicts(sue, "e") == ["e1 called_again, e2 settled, e3 settled", "e4 settled"]
    expect sue.get("/calls/e1/problem").json_at("minutes") == "15.0"
  })
}

test "a voucher call isn't blamed for a call that only an earlier refund's window reaches" {
  with_center(slow_payments, (feed, sue) => {
    post_call(feed, "a1", "a", "refund", :october(1), outcome: "told_to_wait")
    post_call(feed, "a2", "a", "voucher", :october(3), agent: "bo", outcome: "completed")
    post_call(feed, "a3", "a", "refund", :october(20), outcome: "explained")

    expect verdicts(sue, "A") == ["a1 called_again, a2 settled, a3 settled"]
    expect fields(sue.get("/bookings/A/problems"), "problems.0", ["status", "minutes"])
      == `"resolved" 15.0`
    expect fields(sue.get("/reports/teams"), "center", [
      "problems", "first_call_resolution_percent",
    ]) == "1 0.0"

    rate = ["outcome", "called_again_percent"]
    expect fields(sue.get("/reports/answers"), "answers.1", rate) == `"completed" 0.0`
    expect fields(sue.get("/reports/agents/bo"), "answers.0", rate) == `"completed" 0.0`

    row = ["id", "rang_again", "next_call.id", "minutes_with_later_calls"]
    expect fields(sue.get("/reports/calls"), "calls.1", row) == `"a2" true "a3" 10.0`

    for (from, verdict) in [("10:05:00", "called_again"), ("10:05:01", "settled")] {
      post_call(feed, "a3", "A", "refund", :october(10), from, "10:10")
      expect verdicts(sue, "A") == ["a1 called_again, a2 {verdict}, a3 settled"]
    }
  })
}

test "a voucher call is settled as soon as it could fail, while its problem is still open" {
  with_center(slow_payments, (feed, sue) => {
    // These are 15, 14 and 13 days before the scene.
    for (id, reason, day) in [("b1", "refund", 14), ("b2", "voucher", 15), ("b3", "voucher", 16)] {
      post_call(feed, id, "B", reason, :february(day))
    }

    expect verdicts(sue, "B") == ["b1 pending, b2 called_again, b3 settled"]
    expect sue.get("/calls/b3/problem").text_at("status") == "open"
    shown = ["problems", "pending", "first_call_resolution_percent"]
    expect fields(sue.get("/reports/teams"), "center", shown) == "1 1 null"
  })
}

test "an ordinary window that isn't from 1 to 365 days is refused by name, before any data is made" {
  (refused, accepted) = (each("0", "366", "soon"), each(1, 365))
  with_server(["FOLLOW_UP_DAYS={refused}", "DATA=unmade"], autostart: false, () => {
    ended = scenarios.run_command("")
    expect ended.exit_code == 2 and ended.stderr.contains("FOLLOW_UP_DAYS")
    expect not ended.stderr.contains("PAYMENT") and not io.exists("unmade")

    start(["FOLLOW_UP_DAYS={accepted}"])
    expect anonymous().get("/healthz").status() == 200 and io.exists("unmade")
  })
}

test "a payment window that isn't a whole number from FOLLOW_UP_DAYS to 365 is refused by name" {
  (days, payment_days) = each(("", "6"), ("", "366"), ("", "soon"), ("", "21.5"), ("30", "21"))
  given = ["FOLLOW_UP_DAYS={days}", "PAYMENT_FOLLOW_UP_DAYS={payment_days}"]
  with_server(given.map(it => it[..]), autostart: false, () => {
    ended = scenarios.run_command("")
    expect ended.exit_code == 2 and ended.stderr.contains("PAYMENT_FOLLOW_UP_DAYS")
  })
}

test "the payment window may be as short as FOLLOW_UP_DAYS, or as long as a year" {
  with_server(() => {
    start(["PAYMENT_FOLLOW_UP_DAYS={each(7, 365)}"])
    expect anonymous().get("/healthz").status() == 200
  })
}
