// These tests run the real server on a simulated network, disk and clock.
import server/access_test { Customer }
import server/request_search
import server/scenarios { TestClient, anonymous, start, wait }
import ./scenes/centers { load_three_agents, load_two_teams, post_part }
import ./scenes/helpers {
  admin, fields, flight_change, ids, leg, post, post_call, post_outcome, post_reason, slow_payments,
  verdicts, with_center, with_key, with_server,
}

with scenarios

test "a booking's calls are chained, and chained again when one is late or corrected" {
  with_center((feed, sue) => {
    post_call(feed, "c3", "ABC123", "refund", :february(11), to: "10:10")
    post_call(feed, "c1", "abc123", "refund", :february(1), to: "10:04")
    expect sue.get("/bookings/abc123/problems").int_at("problems.size") == 2

    post_call(feed, "c2", "ABC123", "voucher", :february(6), to: "10:01")
    problem = sue.get("/calls/c3/problem")
    expect problem.text_at("id") == "c1" and problem.int_at("calls.size") == 3
    expect problem.json_at("minutes") == "15.0" and problem.text_at("status") == "resolved"
    expect problem.text_at("calls.1.id") == "c2"
    expect problem.text_at("calls.1.verdict") == "called_again"
    expect problem.text_at("calls.2.verdict") == "settled"

    post_call(feed, "c2", "XYZ789", "voucher", :february(6), to: "10:01")
    for id in ["c1", "c2", "c3"] { expect sue.get("/calls/{id}/problem").text_at("id") == id }
  })
}

test "a booking's problems are listed in the order that they began, whatever their topics" {
  with_center((feed, sue) => {
    for (id, reason, day) in [("c1", "refund", 20), ("c2", "seat", 2), ("c3", "refund", 1)] {
      post_call(feed, id, "ABC123", reason, :february(day))
    }

    listed = sue.get("/bookings/ABC123/problems")
    expect List.filled_by(listed.int_at("problems.size"), i => listed.text_at("problems.{i}.id"))
      == ["c3", "c2", "c1"]
  })
}

test "a problem isn't resolved until the window has passed, whatever the agent recorded" {
  (setting, payment_setting, days) = each(
    ("FOLLOW_UP_DAYS=2", "UNUSED=1", 2),
    ("FOLLOW_UP_DAYS=2", "PAYMENT_FOLLOW_UP_DAYS=", 2),
    ("FOLLOW_UP_DAYS=2", "PAYMENT_FOLLOW_UP_DAYS=3", 3),
    ("UNUSED=1", "UNUSED_TOO=1", 7),
  )

  with_center([setting, payment_setting], (feed, sue) => {
    post_call(feed, "c1", "ABC123", "refund", :march(1), "08:00", "09:00")
    post_outcome(feed, "c1", "completed")

    wait(days * 24h - 2m)
    expect_only_call_is(sue, resolved: false)
    wait(2m)
    expect_only_call_is(sue, resolved: true)
  })
}

// Each of these routes reads the window and the clock for itself.
fn expect_only_call_is(sue: TestClient, resolved: Bool) {
  (status, settled) = if resolved { ("resolved", 1) } else { ("open", 0) }
  expect sue.get("/calls/c1/problem").text_at("status") == status
  expect sue.get("/bookings/ABC123/problems").text_at("problems.0.status") == status
  expect sue.get("/reports/teams").int_at("center.resolved_first_call") == settled
  expect sue.get("/reports/answers").int_at("answers.0.settled") == settled
  expect sue.get("/reports/calls?verdict=settled").int_at("total") == settled
  expect sue.get("/reports/agents/ann/calls?verdict=settled").int_at("total") == settled
  expect sue.get("/reports/agents").int_at("agents.0.resolved_first_call") == settled
  expect sue.get("/reports/agents/ann").int_at("first_calls.resolved_first_call") == settled
}

test "a call with no booking has a problem of its own" {
  with_center((feed, sue) => {
    for part in 0..5 { expect post_part(feed, part).status() == 204 }
    problem = sue.get("/calls/c1/problem")
    expect problem.text_at("status") == "untracked" and problem.int_at("calls.size") == 1
  })
}

test "a supervisor gets each team's figures beside what its problems would predict" {
  with_center((feed, sue) => {
    load_two_teams(feed)
    report = sue.get("/reports/teams")
    counts = ["problems", "resolved_first_call", "called_again", "pending", "untracked"]
    rates = ["first_call_resolution_percent", "minutes_per_first_call", "minutes_per_problem"]
    expected = ["expected_first_call_resolution_percent", "expected_minutes_per_problem"]
    expect fields(report, "center", counts) == "6 3 2 1 0"
    expect fields(report, "center", rates) == "60.0 7.4 11.8"

    expect report.text_at("teams.0.team") == "blue" and report.text_at("teams.1.team") == "red"
    expect fields(report, "teams.0", rates) == "100.0 14.0 14.0"
    expect fields(report, "teams.0", expected) == "66.7 15.7"
    expect fields(report, "teams.1", rates) == "33.3 3.0 10.3"
    expect fields(report, "teams.1", expected) == "55.6 9.2"

    kind = ["reason", "after_disruption", "first_call_resolution_percent"]
    expect fields(report, "kinds.1", kind) == `"rebooking" true 100.0`
    expect fields(report, "kinds.3", kind) == `"seat" false null`
  })
}

test "a problem is reported whole, in the period in which it began" {
  with_center((feed, sue) => {
    load_two_teams(feed)
    shown = ["problems", "minutes_per_problem"]
    expect fields(sue.get("/reports/teams?to=2027-02-01"), "center", shown) == "2 13.0"
    expect fields(sue.get("/reports/teams?from=2027-02-02&to=2027-02-04"), "center", shown)
      == "2 6.5"
    expect fields(sue.get("/reports/teams?from=2027-02-28"), "center", shown) == "0 null"
    pending = sue.get("/reports/teams?from=2027-02-27")
    expect pending.json_at("teams.0.expected_minutes_per_problem") == "null"
    expect sue.get("/reports/teams?from=2027-02-02&to=2027-02-01").status() == 400
    expect sue.get("/reports/teams?from=2027-02-30").status() == 400
  })
}

test "the answers that lead to another call come first, with what they cost in the end" {
  with_center((feed, sue) => {
    load_two_teams(feed)
    report = sue.get("/reports/answers")
    rates = ["outcome", "calls", "called_again_percent", "expected_called_again_percent"]
    minutes = ["minutes_per_call", "minutes_with_later_calls"]
    expect fields(report, "answers.0", rates) == `"told_to_wait" 3 100.0 60.0`
    expect fields(report, "answers.0", minutes) == "2.3 12.7"
    expect fields(report, "answers.1", rates) == `"completed" 5 0.0 24.0`
    expect fields(report, "answers.1", minutes) == "10.4 10.4"
    expect fields(report, "answers.2", rates) == `"refused" 1 null null`

    // The call that followed this one is after the period, and still counts.
    one_day = sue.get("/reports/answers?from=2027-02-02&to=2027-02-02")
    expect fields(one_day, "answers.0", rates) == `"told_to_wait" 1 100.0 100.0`
  })
}

test "an agent sees their own figures, and a cancellation isn't held against them" {
  with_center((feed, sue) => {
    load_two_teams(feed)
    ann = with_key("agent", "ann")
    own = ann.get("/reports/agents/ann")
    expect own.int_at("calls_handled") == 4 and own.json_at("minutes_handled") == "12.0"
    shown = ["problems", "resolved_first_call", "called_again"]
    expect fields(own, "first_calls", shown) == "3 1 2"
    expect fields(own, "answers.0", ["outcome", "called_again"]) == `"told_to_wait" 3`

    // Her call on booking D was followed by one after its flight was canceled.
    one_day = ann.get("/reports/agents/ann?from=2027-02-02&to=2027-02-02")
    expect fields(one_day, "first_calls", shown) == "1 1 0"

    expect sue.get("/reports/agents/ann").body == own.body
  })
}

// Ten customers ring on the 2nd. Red completes six calls, and hands h0 to h3 to Cy of blue, who
// tells those customers to wait. Two of them ring again.
fn load_hard_refunds(feed: TestClient) {
  for number in 0..12 {
    (id, day) = ("h{number}", if number < 10 { 2 } else { 4 })
    outcome = if number < 4 { "told_to_wait" } else { "completed" }
    post_call(feed, id, "B{number % 10}", "refund", :november(day), outcome: outcome)
    if number < 4 {
      post(feed, "/calls/{id}/transfers/t1", leg("cy", "blue", :november(2), "10:05", "10:15"))
    }
  }
}

const resolution: List<Str> = [
  "team", "first_call_resolution_percent", "expected_first_call_resolution_percent",
]

test "a team that's handed the hard calls is compared with other calls that were handed over" {
  with_center((feed, sue) => {
    load_hard_refunds(feed)
    report = sue.get("/reports/teams")
    shown = resolution + ["minutes_per_problem", "expected_minutes_per_problem"]
    expect fields(report, "teams.0", shown) == `"blue" 50.0 50.0 17.5 17.5`
    expect fields(report, "teams.1", shown) == `"red" 100.0 100.0 5.0 5.0`
    expect report.json_at("center.first_call_resolution_percent") == "80.0"
    expect report.int_at("kinds.size") == 2
    expect fields(report, "kinds.0", ["problems", "handed_over"]) == "6 false"
    expect fields(report, "kinds.1", ["problems", "handed_over"]) == "4 true"

    answers = sue.get("/reports/answers")
    rates = ["outcome", "called_again_percent", "expected_called_again_percent"]
    expect fields(answers, "answers.0", rates) == `"told_to_wait" 50.0 50.0`
    expect fields(answers, "answers.1", rates) == `"completed" 0.0 0.0`
  })
}

test "a call that comes back to its first team wasn't handed over" {
  with_center((feed, sue) => {
    load_hard_refunds(feed)
    to_bo = leg("bo", "red", :november(2), "10:15", "10:20")
    post(feed, "/calls/h0/transfers/t2", to_bo)

    report = sue.get("/reports/teams")
    expect fields(report, "teams.0", resolution) == `"blue" 66.7 66.7`
    expect fields(report, "teams.1", resolution) == `"red" 85.7 85.7`
    expect fields(report, "kinds.0", ["problems", "handed_over"]) == "7 false"
    expect fields(report, "kinds.1", ["problems", "handed_over"]) == "3 true"
  })
}

test "each team's agents are compared with the whole center, even if one team is asked for" {
  with_center((feed, sue) => {
    load_three_agents(feed)
    report = sue.get("/reports/agents")
    shown = ["agent", "problems"] + resolution
    expect List.filled_by(report.int_at("agents.size"), i => fields(report, "agents.{i}", shown))
      == [
        `"ann" 1 "blue" 100.0 66.7`,
        `"bo" 2 "blue" 100.0 100.0`,
        `"ann" 3 "red" 50.0 83.3`,
        `"cy" 1 "red" 100.0 66.7`,
      ]

    counts = ["resolved_first_call", "called_again", "pending", "untracked"]
    minutes = ["minutes_per_first_call", "minutes_per_problem", "expected_minutes_per_problem"]
    expect fields(report, "agents.2", counts[..] + minutes) == "1 1 0 1 5.0 10.0 6.7"

    expect sue.get("/reports/agents?team=red").json_at("agents")
      == "[{report.json_at("agents.2")},{report.json_at("agents.3")}]"
    expect sue.get("/reports/agents?team=green").body == `{"agents":[]}`

    last_day = sue.get("/reports/agents?from=2026-11-07&to=2026-11-07")
    expect last_day.int_at("agents.size") == 1
    expect fields(last_day, "agents.0", shown) == `"ann" 1 "blue" 100.0 100.0`
  })
}

fn load_late_refund(feed: TestClient) {
  post_call(feed, "a1", "a", "refund", :october(1), outcome: "told_to_wait")
  post_call(feed, "a2", "a", "refund", :october(13), outcome: "completed")
}

fn expect_late_refund_is_linked(sue: TestClient) {
  problem = sue.get("/calls/a2/problem")
  expect verdicts(sue, "a") == ["a1 called_again, a2 settled"]
  expect problem.json_at("minutes") == "10.0"
  expect problem.text_at("calls.0.verdict") == "called_again"
  expect problem.text_at("calls.1.verdict") == "settled"

  expect fields(sue.get("/reports/teams"), "center", ["problems", "first_call_resolution_percent"])
    == "1 0.0"
  expect fields(sue.get("/reports/answers"), "answers.0", ["outcome", "called_again_percent"])
    == `"told_to_wait" 100.0`
  expect fields(sue.get("/reports/calls"), "calls.1", ["id", "next_call.id"]) == `"a1" "a2"`

  one_day = "from=2026-10-13&to=2026-10-13"
  listed = sue.get("/reports/calls?{one_day}")
  expect ids(listed) == "a2" and listed.json_at("calls.0.first") == "false"
  expect sue.get("/reports/teams?{one_day}").int_at("center.problems") == 0
}

test "a customer who rings twelve days later about a refund is ringing again" {
  with_center(slow_payments, (feed, sue) => {
    load_late_refund(feed)
    expect_late_refund_is_linked(sue)
  })
}

test "the payment window applies to calls that are already stored" {
  with_center((feed, sue) => {
    load_late_refund(feed)
    expect verdicts(sue, "a") == ["a1 settled", "a2 settled"]
    expect ids(sue.get("/reports/calls?verdict=settled")) == "a2 a1"

    start(["PAYMENT_FOLLOW_UP_DAYS=21"])
    expect_late_refund_is_linked(sue)
  })
}

test "the very last moment of the payment window counts" {
  with_center(slow_payments, (feed, sue) => {
    post_call(feed, "b1", "b", "cancel_booking", :october(1))
    post_call(feed, "b2", "b", "refund", :october(22), "10:05", "10:10")
    expect verdicts(sue, "b") == ["b1 called_again, b2 settled"]

    post_call(feed, "b2", "b", "refund", :october(22), "10:05:01", "10:10")
    expect verdicts(sue, "b") == ["b1 settled", "b2 settled"]
  })
}

test "it's the earlier call that has to be a payment call" {
  with_center(slow_payments, (feed, sue) => {
    post_call(feed, "c1", "c", "voucher", :october(1))
    post_call(feed, "c2", "c", "refund", :october(13))
    expect verdicts(sue, "c") == ["c1 settled", "c2 settled"]

    post_reason(feed, "c1", "wrong_charge")
    expect verdicts(sue, "c") == ["c1 called_again, c2 settled"]

    post_call(feed, "d1", "d", "compensation", :october(1))
    post_call(feed, "d2", "d", "voucher", :october(13))
    expect verdicts(sue, "d") == ["d1 called_again, d2 settled"]
  })
}

test "a payment call reaches past the calls in between, which don't take on its window" {
  with_center(slow_payments, (feed, sue) => {
    post_call(feed, "e1", "e", "refund", :october(1))
    post_call(feed, "e2", "e", "voucher", :october(3))
    post_call(feed, "e3", "e", "voucher", :october(20))
    post_call(feed, "e4", "e", "voucher", :october(29))
    expect verdicts(sue, "e") == ["e1 called_again, e2 settled, e3 settled", "e4 settled"]
    expect sue.get("/calls/e1/problem").json_at("minutes") == "15.0"
  })
}

test "a voucher call isn't blamed for a call that only an earlier refund's window reaches" {
  with_center(slow_payments, (feed, sue) => {
    post_call(feed, "a1", "a", "refund", :october(1), outcome: "told_to_wait")
    post_call(feed, "a2", "a", "voucher", :october(3), agent: "bo", outcome: "completed")
    post_call(feed, "a3", "a", "refund", :october(20), outcome: "explained")

    expect verdicts(sue, "A") == ["a1 called_again, a2 settled, a3 settled"]
    expect fields(sue.get("/bookings/A/problems"), "problems.0", ["status", "minutes"])
      == `"resolved" 15.0`
    expect fields(sue.get("/reports/teams"), "center", [
      "problems", "first_call_resolution_percent",
    ]) == "1 0.0"

    rate = ["outcome", "called_again_percent"]
    expect fields(sue.get("/reports/answers"), "answers.1", rate) == `"completed" 0.0`
    expect fields(sue.get("/reports/agents/bo"), "answers.0", rate) == `"completed" 0.0`

    row = ["id", "rang_again", "next_call.id", "minutes_with_later_calls"]
    expect fields(sue.get("/reports/calls"), "calls.1", row) == `"a2" true "a3" 10.0`

    for (from, verdict) in [("10:05:00", "called_again"), ("10:05:01", "settled")] {
      post_call(feed, "a3", "A", "refund", :october(10), from, "10:10")
      expect verdicts(sue, "A") == ["a1 called_again, a2 {verdict}, a3 settled"]
    }
  })
}

test "a voucher call is settled as soon as it could fail, while its problem is still open" {
  with_center(slow_payments, (feed, sue) => {
    // These are 15, 14 and 13 days before the scene.
    for (id, reason, day) in [("b1", "refund", 14), ("b2", "voucher", 15), ("b3", "voucher", 16)] {
      post_call(feed, id, "B", reason, :february(day))
    }

    expect verdicts(sue, "B") == ["b1 pending, b2 called_again, b3 settled"]
    expect sue.get("/calls/b3/problem").text_at("status") == "open"
    shown = ["problems", "pending", "first_call_resolution_percent"]
    expect fields(sue.get("/reports/teams"), "center", shown) == "1 1 null"
  })
}

test "a payment call doesn't chain calls about something else" {
  with_center(slow_payments, (feed, sue) => {
    post_call(feed, "f1", "f", "refund", :october(1))
    post_call(feed, "f2", "f", "seat", :october(2))
    post_call(feed, "f3", "f", "seat", :october(13))
    expect verdicts(sue, "f") == ["f1 settled", "f2 settled", "f3 settled"]
  })
}

test "a payment window that isn't a whole number from FOLLOW_UP_DAYS to 365 is refused by name" {
  (days, payment_days) = each(("", "6"), ("", "366"), ("", "soon"), ("", "21.5"), ("30", "21"))
  given = ["FOLLOW_UP_DAYS={days}", "PAYMENT_FOLLOW_UP_DAYS={payment_days}"]
  with_server(given.map(it => it[..]), autostart: false, () => {
    ended = scenarios.run_command("")
    expect ended.exit_code == 2 and ended.stderr.contains("PAYMENT_FOLLOW_UP_DAYS")
  })
}

test "the payment window may be as short as FOLLOW_UP_DAYS, or as long as a year" {
  with_server(() => {
    start(["PAYMENT_FOLLOW_UP_DAYS={each(7, 365)}"])
    expect anonymous().get("/healthz").status() == 200
  })
}

// There's one airline, so everything is shared, and only the roles differ.
fn set_up_center(name: Str) -> Customer {
  feed = with_key("feed", name)
  post_call(feed, name, name, "refund", :february(1), to: "10:04")
  transfer = leg(name, name, :february(1), "10:04", "10:09")
  post(feed, "/calls/{name}/transfers/t1", transfer)
  post_outcome(feed, name, "refused")
  post(feed, "/bookings/{name}/flight-changes/f1", flight_change("cancellation", :february(2)))

  (supervisor, agent) = (with_key("supervisor", name), with_key("agent", name))
  expect agent.get("/reports/agents/{name}").status() == 200
  expect supervisor.get("/bookings/{name}/problems").status() == 200
  expect supervisor.get("/calls/{name}/problem").status() == 200
  Customer { people: [admin(), feed, supervisor, agent] }
}

// This sends thousands of generated requests, and fails if one breaks a rule in state.stet, causes
// a panic or gets a 500.
test "no sequence of requests breaks a rule" (seed: request_search.Seed) {
  request_search.run(scene => with_server(scene), seed, set_up_center)
}
