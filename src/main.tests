// These tests run the real server on a simulated network, disk and clock.
import json
import random
import tasks
import server/access_test { Customer }
import server/request_search
import server/scenarios { Reply, TestClient, anonymous, power_loss, start, wait }
import ./flights { ChangeKind }
import ./scenes/centers { load_three_agents, load_two_teams, post_part }
import ./scenes/helpers {
  admin, at, fields, flight_change, ids, leg, leg_between, post, post_call, post_outcome,
  post_reason, slow_payments, verdicts, with_center, with_key, with_server,
}

with scenarios

test "a call is stored, corrected by posting it again, and kept through a power failure" {
  with_center((feed, sue) => {
    for agent in ["bo", "ann"] {
      call = leg_between(agent, "red", "2027-02-01T11:00:00+01:00", at(:february(1), "10:05"))
      post(feed, "/calls/c1", call.put("booking", "abc123"))
    }

    power_loss()
    start([])
    shown = sue.get("/calls/c1")
    expect shown.text_at("booking") == "ABC123" and shown.int_at("legs.size") == 1
    expect shown.text_at("legs.0.agent") == "ann"
    expect shown.text_at("legs.0.started_at") == "2027-02-01T10:00:00.000Z"
    expect sue.get("/calls/c2").status() == 404
  })
}

test "a call with impossible times is refused" {
  with_server(() => {
    feed = with_key("feed", "phones")
    for (started_at, ended_at, status, message) in [
      (at(:february(1), "10:00"), at(:february(1), "10:00"), 204, ""),
      (at(:february(1), "10:00"), at(:february(1), "09:59"), 400, "can't end before it starts"),
      (at(:february(1), "10:00"), at(:february(2), "10:00"), 204, ""),
      (at(:february(1), "10:00"), at(:february(2), "10:01"), 400, "can't last more than a day"),
      (at(:march(1), "09:00"), at(:march(1), "09:09"), 204, ""),
      (at(:march(1), "09:00"), at(:march(1), "09:12"), 400, "is in the future"),
    ] {
      reply = feed.put("/calls/c1", leg_between("ann", "red", started_at, ended_at).finish())
      expect reply.status() == status and reply.contains(message)
    }
  })
}

test "a call that no report could count is refused" {
  with_center((feed, sue) => {
    for (id, zone, status) in [("c1", "+00:01", 400), ("c2", "Z", 204)] {
      call = leg_between("ann", "red", "0000-01-01T00:00:00{zone}", "0000-01-01T00:05:00Z")
      expect feed.put("/calls/{id}", call.finish()).status() == status
    }

    expect sue.get("/calls/c1").status() == 404
    expect sue.get("/reports/teams").int_at("center.problems") == 1
  })
}

test "a transfer is part of its call, even if it's posted first, or twice" {
  with_center((feed, sue) => {
    transfer = leg("bo", "blue", :february(1), "10:05", "10:20")
    post(feed, "/calls/c1/transfers/t1", transfer)
    expect sue.get("/calls/c1").status() == 404

    post(feed, "/calls/c1", leg("ann", "red", :february(1)))
    expect sue.get("/calls/c1").int_at("legs.size") == 2

    post(feed, "/calls/c1/transfers/t1", transfer)
    shown = sue.get("/calls/c1")
    expect shown.text_at("agent") == "bo" and shown.text_at("team") == "blue"
    expect shown.int_at("legs.size") == 2 and shown.json_at("minutes") == "20.0"
  })
}

test "a call takes 100 transfers, even if they're set aside, and none from the future" {
  (call_day, until) = each((none, "10:20"), (1, "10:20"), (20, "10:20"), (1, "10:05"))
  with_server(() => {
    feed = with_key("feed", "phones")
    if call_day is some(day) { post_call(feed, "c1", "ABC123", "refund", :february(day)) }

    early = leg("bo", "blue", :march(1)).finish()
    expect feed.put("/calls/c1/transfers/t1", early).status() == 400

    transfer = leg("bo", "blue", :february(1), "10:05", until)
    for n in 1..=100 { post(feed, "/calls/c1/transfers/t{n}", transfer) }

    expect feed.put("/calls/c1/transfers/t101", transfer.finish()).status() == 409
    post(feed, "/calls/c1/transfers/t100", transfer)
  })
}

fn expect_whole_call(shown: Reply) {
  expect shown.text_at("reason") == "refund" and shown.text_at("outcome") == "told_to_wait"
  expect shown.int_at("legs.size") == 3 and shown.json_at("minutes") == "8.0"
}

test "parts of one call that are posted at the same time are all kept" {
  with_center((feed, sue) => {
    statuses = simulate(only: [], () => tasks.map_index(5, part => post_part(feed, part).status()))
    expect statuses.all(status => status == 204)
    expect_whole_call(sue.get("/calls/c1"))
  })
}

test "whatever fails, what was acknowledged is kept, and a retry counts once" {
  set_time_limit(120s)
  with_center((feed, sue) => {
    replies = simulate(() => tasks.map_index(5, part => post_part(feed, part)))
    for part, reply in replies {
      if reply.end is not :status(204) { expect post_part(feed, part).status() == 204 }
    }

    expect_whole_call(sue.get("/calls/c1"))
  })
}

test "an Idempotency-Key keeps a retry from undoing a correction for a day, even after a restart" {
  with_center((feed, sue) => {
    original = feed.with_header("idempotency-key", "original")
    expect post_part(feed, 2).status() == 204 and post_part(original, 0).status() == 204

    correction = feed.with_header("idempotency-key", "correction")
    post_reason(correction, "c1", "seat")
    power_loss()
    start([])
    wait(24h - 1m)
    expect post_part(original, 0).status() == 204
    expect sue.get("/calls/c1").text_at("reason") == "seat"
  })
}

test "an unknown reason or outcome is refused" {
  with_server(() => {
    feed = with_key("feed", "phones")
    expect feed.put("/calls/c1/reason", `{"reason":"weather"}`).status() == 400
    expect feed.put("/calls/c1/outcome", `{"outcome":"resolved"}`).status() == 400
  })
}

test "a booking's calls are chained, and chained again when one is late or corrected" {
  with_center((feed, sue) => {
    post_call(feed, "c3", "ABC123", "refund", :february(11), to: "10:10")
    post_call(feed, "c1", "abc123", "refund", :february(1), to: "10:04")
    expect sue.get("/bookings/abc123/problems").int_at("problems.size") == 2

    post_call(feed, "c2", "ABC123", "voucher", :february(6), to: "10:01")
    problem = sue.get("/calls/c3/problem")
    expect problem.text_at("id") == "c1" and problem.int_at("calls.size") == 3
    expect problem.json_at("minutes") == "15.0" and problem.text_at("status") == "resolved"
    expect problem.text_at("calls.1.id") == "c2"
    expect problem.text_at("calls.1.verdict") == "called_again"
    expect problem.text_at("calls.2.verdict") == "settled"

    post_call(feed, "c2", "XYZ789", "voucher", :february(6), to: "10:01")
    for id in ["c1", "c2", "c3"] { expect sue.get("/calls/{id}/problem").text_at("id") == id }
  })
}

test "a booking's problems are listed in the order that they began, whatever their topics" {
  with_center((feed, sue) => {
    for (id, reason, day) in [("c1", "refund", 20), ("c2", "seat", 2), ("c3", "refund", 1)] {
      post_call(feed, id, "ABC123", reason, :february(day))
    }

    listed = sue.get("/bookings/ABC123/problems")
    expect List.filled_by(listed.int_at("problems.size"), i => listed.text_at("problems.{i}.id"))
      == ["c3", "c2", "c1"]
  })
}

test "every leg's minutes count for its agent and its problem, even one in the middle of a call" {
  with_center((feed, sue) => {
    post_call(feed, "c1", "ABC123", "refund", :february(1), to: "10:01")
    for number, (agent, from, to) in [
      ("bo", "10:01", "10:03"),
      ("ann", "10:03", "10:07"),
      ("cy", "10:07", "10:15"),
    ] {
      transfer = leg(agent, "blue", :february(1), from, to)
      post(feed, "/calls/c1/transfers/t{number}", transfer)
    }

    expect sue.get("/calls/c1/problem").json_at("minutes") == "15.0"
    expect sue.get("/reports/teams").json_at("center.minutes_per_problem") == "15.0"
    for (agent, minutes, finished) in [("ann", "5.0", 0), ("bo", "2.0", 0), ("cy", "8.0", 1)] {
      own = sue.get("/reports/agents/{agent}")
      expect own.int_at("calls_handled") == 1 and own.json_at("minutes_handled") == minutes
      expect own.int_at("first_calls.problems") == finished
    }
  })
}

test "a problem isn't resolved until the window has passed, whatever the agent recorded" {
  (setting, payment_setting, days) = each(
    ("FOLLOW_UP_DAYS=2", "UNUSED=1", 2),
    ("FOLLOW_UP_DAYS=2", "PAYMENT_FOLLOW_UP_DAYS=", 2),
    ("FOLLOW_UP_DAYS=2", "PAYMENT_FOLLOW_UP_DAYS=3", 3),
    ("UNUSED=1", "UNUSED_TOO=1", 7),
  )

  with_center([setting, payment_setting], (feed, sue) => {
    post_call(feed, "c1", "ABC123", "refund", :march(1), "08:00", "09:00")
    post_outcome(feed, "c1", "completed")

    wait(days * 24h - 2m)
    expect_only_call_is(sue, resolved: false)
    wait(2m)
    expect_only_call_is(sue, resolved: true)
  })
}

// Each of these routes reads the window and the clock for itself.
fn expect_only_call_is(sue: TestClient, resolved: Bool) {
  (status, settled) = if resolved { ("resolved", 1) } else { ("open", 0) }
  expect sue.get("/calls/c1/problem").text_at("status") == status
  expect sue.get("/bookings/ABC123/problems").text_at("problems.0.status") == status
  expect sue.get("/reports/teams").int_at("center.resolved_first_call") == settled
  expect sue.get("/reports/answers").int_at("answers.0.settled") == settled
  expect sue.get("/reports/calls?verdict=settled").int_at("total") == settled
  expect sue.get("/reports/agents/ann/calls?verdict=settled").int_at("total") == settled
  expect sue.get("/reports/agents").int_at("agents.0.resolved_first_call") == settled
  expect sue.get("/reports/agents/ann").int_at("first_calls.resolved_first_call") == settled
}

test "a call with no booking has a problem of its own" {
  with_center((feed, sue) => {
    for part in 0..5 { expect post_part(feed, part).status() == 204 }
    problem = sue.get("/calls/c1/problem")
    expect problem.text_at("status") == "untracked" and problem.int_at("calls.size") == 1
  })
}

test "a cancellation that's posted late still starts a new problem, on its own booking" {
  with_center((feed, sue) => {
    post_call(feed, "c1", "ABC123", "change_flight", :february(1), to: "10:04")
    post_call(feed, "c2", "ABC123", "rebooking", :february(3), to: "10:10")
    post(feed, "/bookings/ABC1234/flight-changes/f1", flight_change("cancellation", :february(2)))
    early = flight_change("cancellation", :march(31)).finish()
    expect feed.put("/bookings/ABC123/flight-changes/f1", early).status() == 400
    expect sue.get("/calls/c2/problem").text_at("id") == "c1"

    post(feed, "/bookings/abc123/flight-changes/f1", flight_change("cancellation", :february(2)))
    problem = sue.get("/calls/c2/problem")
    expect problem.text_at("id") == "c2" and problem.text_at("disruption.kind") == "cancellation"
  })
}

test "a supervisor gets each team's figures beside what its problems would predict" {
  with_center((feed, sue) => {
    load_two_teams(feed)
    report = sue.get("/reports/teams")
    counts = ["problems", "resolved_first_call", "called_again", "pending", "untracked"]
    rates = ["first_call_resolution_percent", "minutes_per_first_call", "minutes_per_problem"]
    expected = ["expected_first_call_resolution_percent", "expected_minutes_per_problem"]
    expect fields(report, "center", counts) == "6 3 2 1 0"
    expect fields(report, "center", rates) == "60.0 7.4 11.8"

    expect report.text_at("teams.0.team") == "blue" and report.text_at("teams.1.team") == "red"
    expect fields(report, "teams.0", rates) == "100.0 14.0 14.0"
    expect fields(report, "teams.0", expected) == "66.7 15.7"
    expect fields(report, "teams.1", rates) == "33.3 3.0 10.3"
    expect fields(report, "teams.1", expected) == "55.6 9.2"

    kind = ["reason", "after_disruption", "first_call_resolution_percent"]
    expect fields(report, "kinds.1", kind) == `"rebooking" true 100.0`
    expect fields(report, "kinds.3", kind) == `"seat" false null`
  })
}

test "a problem is reported whole, in the period in which it began" {
  with_center((feed, sue) => {
    load_two_teams(feed)
    shown = ["problems", "minutes_per_problem"]
    expect fields(sue.get("/reports/teams?to=2027-02-01"), "center", shown) == "2 13.0"
    expect fields(sue.get("/reports/teams?from=2027-02-02&to=2027-02-04"), "center", shown)
      == "2 6.5"
    expect fields(sue.get("/reports/teams?from=2027-02-28"), "center", shown) == "0 null"
    pending = sue.get("/reports/teams?from=2027-02-27")
    expect pending.json_at("teams.0.expected_minutes_per_problem") == "null"
    expect sue.get("/reports/teams?from=2027-02-02&to=2027-02-01").status() == 400
    expect sue.get("/reports/teams?from=2027-02-30").status() == 400
  })
}

test "the answers that lead to another call come first, with what they cost in the end" {
  with_center((feed, sue) => {
    load_two_teams(feed)
    report = sue.get("/reports/answers")
    rates = ["outcome", "calls", "called_again_percent", "expected_called_again_percent"]
    minutes = ["minutes_per_call", "minutes_with_later_calls"]
    expect fields(report, "answers.0", rates) == `"told_to_wait" 3 100.0 60.0`
    expect fields(report, "answers.0", minutes) == "2.3 12.7"
    expect fields(report, "answers.1", rates) == `"completed" 5 0.0 24.0`
    expect fields(report, "answers.1", minutes) == "10.4 10.4"
    expect fields(report, "answers.2", rates) == `"refused" 1 null null`

    // The call that followed this one is after the period, and still counts.
    one_day = sue.get("/reports/answers?from=2027-02-02&to=2027-02-02")
    expect fields(one_day, "answers.0", rates) == `"told_to_wait" 1 100.0 100.0`
  })
}

test "an agent sees their own figures, and a cancellation isn't held against them" {
  with_center((feed, sue) => {
    load_two_teams(feed)
    ann = with_key("agent", "ann")
    own = ann.get("/reports/agents/ann")
    expect own.int_at("calls_handled") == 4 and own.json_at("minutes_handled") == "12.0"
    shown = ["problems", "resolved_first_call", "called_again"]
    expect fields(own, "first_calls", shown) == "3 1 2"
    expect fields(own, "answers.0", ["outcome", "called_again"]) == `"told_to_wait" 3`

    // Her call on booking D was followed by one after its flight was canceled.
    one_day = ann.get("/reports/agents/ann?from=2027-02-02&to=2027-02-02")
    expect fields(one_day, "first_calls", shown) == "1 1 0"

    expect sue.get("/reports/agents/ann").body == own.body
  })
}

test "a call that's posted again without its booking stays in its problem, and null clears it" {
  with_center((feed, sue) => {
    post_call(feed, "c1", "A", "refund", :november(2))
    post_call(feed, "c2", "A", "refund", :november(4))

    without_booking = leg("ann", "red", :november(4), "10:00", "10:06")
    post(feed, "/calls/c2", without_booking)
    expect verdicts(sue, "A") == ["c1 called_again, c2 settled"]
    expect sue.get("/calls/c1/problem").json_at("minutes") == "11.0"

    for body in [without_booking.raw("booking", "null"), without_booking] {
      post(feed, "/calls/c2", body)
      expect verdicts(sue, "A") == ["c1 settled"]
      expect sue.get("/calls/c2/problem").text_at("calls.0.verdict") == "untracked"
    }
  })
}

test "a cancellation that's announced up to 30 minutes after a call began has prompted it" {
  with_center((feed, sue) => {
    post_call(feed, "d1", "B", "change_flight", :november(2))
    post_call(feed, "d2", "B", "rebooking", :november(4))
    for time in ["10:01:00", "10:30:00"] {
      post(feed, "/bookings/B/flight-changes/f1", flight_change("cancellation", :november(4), time))
      expect verdicts(sue, "B") == ["d1 settled", "d2 settled"]
      expect sue.get("/calls/d1/problem").json_at("disruption") == "null"
      expect sue.get("/calls/d2/problem").text_at("disruption.announced_at")
        == "2026-11-04T{time}.000Z"
    }

    for (kind, time) in [
      ("cancellation", "10:30:01"),
      ("delay", "10:01:00"),
      ("diversion", "10:01:00"),
      ("schedule_change", "10:01:00"),
    ] {
      post(feed, "/bookings/B/flight-changes/f1", flight_change(kind, :november(4), time))
      expect verdicts(sue, "B") == ["d1 called_again, d2 settled"]
    }
  })
}

test "a cancellation just after the first of two calls began is the disruption of both problems" {
  with_center((feed, sue) => {
    post_call(feed, "d1", "B", "change_flight", :november(2))
    post_call(feed, "d2", "B", "rebooking", :november(4))
    post(
      feed,
      "/bookings/B/flight-changes/f1",
      flight_change("cancellation", :november(2), "10:20"),
    )
    expect verdicts(sue, "B") == ["d1 settled", "d2 settled"]

    (report, kind) = (sue.get("/reports/teams"), ["reason", "after_disruption", "problems"])
    expect fields(report, "kinds.0", kind) == `"change_flight" true 1`
    expect fields(report, "kinds.1", kind) == `"rebooking" true 1`
  })
}

// Ten customers ring on the 2nd. Red completes six calls, and hands h0 to h3 to Cy of blue, who
// tells those customers to wait. Two of them ring again.
fn load_hard_refunds(feed: TestClient) {
  for number in 0..12 {
    (id, day) = ("h{number}", if number < 10 { 2 } else { 4 })
    outcome = if number < 4 { "told_to_wait" } else { "completed" }
    post_call(feed, id, "B{number % 10}", "refund", :november(day), outcome: outcome)
    if number < 4 {
      post(feed, "/calls/{id}/transfers/t1", leg("cy", "blue", :november(2), "10:05", "10:15"))
    }
  }
}

const resolution: List<Str> = [
  "team", "first_call_resolution_percent", "expected_first_call_resolution_percent",
]

test "a team that's handed the hard calls is compared with other calls that were handed over" {
  with_center((feed, sue) => {
    load_hard_refunds(feed)
    report = sue.get("/reports/teams")
    shown = resolution + ["minutes_per_problem", "expected_minutes_per_problem"]
    expect fields(report, "teams.0", shown) == `"blue" 50.0 50.0 17.5 17.5`
    expect fields(report, "teams.1", shown) == `"red" 100.0 100.0 5.0 5.0`
    expect report.json_at("center.first_call_resolution_percent") == "80.0"
    expect report.int_at("kinds.size") == 2
    expect fields(report, "kinds.0", ["problems", "handed_over"]) == "6 false"
    expect fields(report, "kinds.1", ["problems", "handed_over"]) == "4 true"

    answers = sue.get("/reports/answers")
    rates = ["outcome", "called_again_percent", "expected_called_again_percent"]
    expect fields(answers, "answers.0", rates) == `"told_to_wait" 50.0 50.0`
    expect fields(answers, "answers.1", rates) == `"completed" 0.0 0.0`
  })
}

test "a call that comes back to its first team wasn't handed over" {
  with_center((feed, sue) => {
    load_hard_refunds(feed)
    to_bo = leg("bo", "red", :november(2), "10:15", "10:20")
    post(feed, "/calls/h0/transfers/t2", to_bo)

    report = sue.get("/reports/teams")
    expect fields(report, "teams.0", resolution) == `"blue" 66.7 66.7`
    expect fields(report, "teams.1", resolution) == `"red" 85.7 85.7`
    expect fields(report, "kinds.0", ["problems", "handed_over"]) == "7 false"
    expect fields(report, "kinds.1", ["problems", "handed_over"]) == "3 true"
  })
}

test "a transfer that's dated weeks from its call is set aside, until the call is corrected" {
  arrives_first = each(true, false)
  with_center((feed, sue) => {
    to_cy = leg("cy", "blue", :november(22), "10:00", "10:10")
    if arrives_first { post(feed, "/calls/e1/transfers/t", to_cy) }

    post_call(feed, "e1", "C", "refund", :november(2))
    post_call(feed, "e2", "C", "refund", :november(17))
    if not arrives_first { post(feed, "/calls/e1/transfers/t", to_cy) }

    expect verdicts(sue, "C") == ["e1 settled", "e2 settled"]
    set_aside = `[{"id":"t","agent":"cy","team":"blue",`
      + `"started_at":"2026-11-22T10:00:00.000Z","ended_at":"2026-11-22T10:10:00.000Z"}]`
    for (path, call) in [
      ("/calls/e1", ""),
      ("/calls/e1/problem", "calls.0."),
      ("/bookings/C/problems", "problems.0.calls.0."),
    ] {
      shown = sue.get(path)
      expect shown.text_at("{call}agent") == "ann" and shown.json_at("{call}minutes") == "5.0"
      expect shown.int_at("{call}legs.size") == 1 and shown.json_at("{call}set_aside") == set_aside
    }

    own = with_key("agent", "cy").get("/reports/agents/cy")
    expect own.int_at("calls_handled") == 0 and own.json_at("minutes_handled") == "0.0"

    moved = leg("ann", "red", :november(22), "09:55", "10:00")
    post(feed, "/calls/e1", moved)
    shown = sue.get("/calls/e1")
    expect shown.text_at("agent") == "cy" and shown.json_at("minutes") == "15.0"
    expect shown.json_at("set_aside") == "[]"
    expect sue.get("/reports/agents/cy").json_at("minutes_handled") == "10.0"
  })
}

test "a transfer is part of its call if it begins within 24 hours of it, before or after" {
  with_center((feed, sue) => {
    post_call(feed, "e1", "C", "refund", :november(2))
    for (day, from, to, agent, minutes, set_aside) in [
      (3, "10:00:01", "10:10:01", "ann", "5.0", 1),
      (3, "10:00:00", "10:10:00", "cy", "15.0", 0),
      (1, "09:59:59", "10:09:59", "ann", "5.0", 1),
      (1, "10:00:00", "10:10:00", "ann", "15.0", 0),
    ] {
      to_cy = leg("cy", "blue", :november(day), from, to)
      post(feed, "/calls/e1/transfers/t", to_cy)
      shown = sue.get("/calls/e1")
      expect shown.text_at("agent") == agent and shown.json_at("minutes") == minutes
      expect shown.int_at("set_aside.size") == set_aside
    }
  })
}

test "each team's agents are compared with the whole center, even if one team is asked for" {
  with_center((feed, sue) => {
    load_three_agents(feed)
    report = sue.get("/reports/agents")
    shown = ["agent", "problems"] + resolution
    expect List.filled_by(report.int_at("agents.size"), i => fields(report, "agents.{i}", shown))
      == [
        `"ann" 1 "blue" 100.0 66.7`,
        `"bo" 2 "blue" 100.0 100.0`,
        `"ann" 3 "red" 50.0 83.3`,
        `"cy" 1 "red" 100.0 66.7`,
      ]

    counts = ["resolved_first_call", "called_again", "pending", "untracked"]
    minutes = ["minutes_per_first_call", "minutes_per_problem", "expected_minutes_per_problem"]
    expect fields(report, "agents.2", counts[..] + minutes) == "1 1 0 1 5.0 10.0 6.7"

    expect sue.get("/reports/agents?team=red").json_at("agents")
      == "[{report.json_at("agents.2")},{report.json_at("agents.3")}]"
    expect sue.get("/reports/agents?team=green").body == `{"agents":[]}`

    last_day = sue.get("/reports/agents?from=2026-11-07&to=2026-11-07")
    expect last_day.int_at("agents.size") == 1
    expect fields(last_day, "agents.0", shown) == `"ann" 1 "blue" 100.0 100.0`
  })
}

fn load_late_refund(feed: TestClient) {
  post_call(feed, "a1", "a", "refund", :october(1), outcome: "told_to_wait")
  post_call(feed, "a2", "a", "refund", :october(13), outcome: "completed")
}

fn expect_late_refund_is_linked(sue: TestClient) {
  problem = sue.get("/calls/a2/problem")
  expect verdicts(sue, "a") == ["a1 called_again, a2 settled"]
  expect problem.json_at("minutes") == "10.0"
  expect problem.text_at("calls.0.verdict") == "called_again"
  expect problem.text_at("calls.1.verdict") == "settled"

  expect fields(sue.get("/reports/teams"), "center", ["problems", "first_call_resolution_percent"])
    == "1 0.0"
  expect fields(sue.get("/reports/answers"), "answers.0", ["outcome", "called_again_percent"])
    == `"told_to_wait" 100.0`
  expect fields(sue.get("/reports/calls"), "calls.1", ["id", "next_call.id"]) == `"a1" "a2"`

  one_day = "from=2026-10-13&to=2026-10-13"
  listed = sue.get("/reports/calls?{one_day}")
  expect ids(listed) == "a2" and listed.json_at("calls.0.first") == "false"
  expect sue.get("/reports/teams?{one_day}").int_at("center.problems") == 0
}

test "a customer who rings twelve days later about a refund is ringing again" {
  with_center(slow_payments, (feed, sue) => {
    load_late_refund(feed)
    expect_late_refund_is_linked(sue)
  })
}

test "the payment window applies to calls that are already stored" {
  with_center((feed, sue) => {
    load_late_refund(feed)
    expect verdicts(sue, "a") == ["a1 settled", "a2 settled"]
    expect ids(sue.get("/reports/calls?verdict=settled")) == "a2 a1"

    start(["PAYMENT_FOLLOW_UP_DAYS=21"])
    expect_late_refund_is_linked(sue)
  })
}

test "the very last moment of the payment window counts" {
  with_center(slow_payments, (feed, sue) => {
    post_call(feed, "b1", "b", "cancel_booking", :october(1))
    post_call(feed, "b2", "b", "refund", :october(22), "10:05", "10:10")
    expect verdicts(sue, "b") == ["b1 called_again, b2 settled"]

    post_call(feed, "b2", "b", "refund", :october(22), "10:05:01", "10:10")
    expect verdicts(sue, "b") == ["b1 settled", "b2 settled"]
  })
}

test "it's the earlier call that has to be a payment call" {
  with_center(slow_payments, (feed, sue) => {
    post_call(feed, "c1", "c", "voucher", :october(1))
    post_call(feed, "c2", "c", "refund", :october(13))
    expect verdicts(sue, "c") == ["c1 settled", "c2 settled"]

    post_reason(feed, "c1", "wrong_charge")
    expect verdicts(sue, "c") == ["c1 called_again, c2 settled"]

    post_call(feed, "d1", "d", "compensation", :october(1))
    post_call(feed, "d2", "d", "voucher", :october(13))
    expect verdicts(sue, "d") == ["d1 called_again, d2 settled"]
  })
}

test "a payment call reaches past the calls in between, which don't take on its window" {
  with_center(slow_payments, (feed, sue) => {
    post_call(feed, "e1", "e", "refund", :october(1))
    post_call(feed, "e2", "e", "voucher", :october(3))
    post_call(feed, "e3", "e", "voucher", :october(20))
    post_call(feed, "e4", "e", "voucher", :october(29))
    expect verdicts(sue, "e") == ["e1 called_again, e2 settled, e3 settled", "e4 settled"]
    expect sue.get("/calls/e1/problem").json_at("minutes") == "15.0"
  })
}

test "a voucher call isn't blamed for a call that only an earlier refund's window reaches" {
  with_center(slow_payments, (feed, sue) => {
    post_call(feed, "a1", "a", "refund", :october(1), outcome: "told_to_wait")
    post_call(feed, "a2", "a", "voucher", :october(3), agent: "bo", outcome: "completed")
    post_call(feed, "a3", "a", "refund", :october(20), outcome: "explained")

    expect verdicts(sue, "A") == ["a1 called_again, a2 settled, a3 settled"]
    expect fields(sue.get("/bookings/A/problems"), "problems.0", ["status", "minutes"])
      == `"resolved" 15.0`
    expect fields(sue.get("/reports/teams"), "center", [
      "problems", "first_call_resolution_percent",
    ]) == "1 0.0"

    rate = ["outcome", "called_again_percent"]
    expect fields(sue.get("/reports/answers"), "answers.1", rate) == `"completed" 0.0`
    expect fields(sue.get("/reports/agents/bo"), "answers.0", rate) == `"completed" 0.0`

    row = ["id", "rang_again", "next_call.id", "minutes_with_later_calls"]
    expect fields(sue.get("/reports/calls"), "calls.1", row) == `"a2" true "a3" 10.0`

    for (from, verdict) in [("10:05:00", "called_again"), ("10:05:01", "settled")] {
      post_call(feed, "a3", "A", "refund", :october(10), from, "10:10")
      expect verdicts(sue, "A") == ["a1 called_again, a2 {verdict}, a3 settled"]
    }
  })
}

test "a voucher call is settled as soon as it could fail, while its problem is still open" {
  with_center(slow_payments, (feed, sue) => {
    // These are 15, 14 and 13 days before the scene.
    for (id, reason, day) in [("b1", "refund", 14), ("b2", "voucher", 15), ("b3", "voucher", 16)] {
      post_call(feed, id, "B", reason, :february(day))
    }

    expect verdicts(sue, "B") == ["b1 pending, b2 called_again, b3 settled"]
    expect sue.get("/calls/b3/problem").text_at("status") == "open"
    shown = ["problems", "pending", "first_call_resolution_percent"]
    expect fields(sue.get("/reports/teams"), "center", shown) == "1 1 null"
  })
}

test "a transfer that never connected is set aside, until it's corrected" {
  arrives_first = each(true, false)
  with_center(slow_payments, (feed, sue) => {
    (path, dropped) = ("/calls/c1/transfers/t1", leg("bo", "blue", :october(1), "10:05", "10:05"))
    if arrives_first { post(feed, path, dropped) }
    post_call(feed, "c1", "c", "refund", :october(1))
    post_call(feed, "c2", "c", "refund", :october(2))
    if not arrives_first { post(feed, path, dropped) }
    power_loss()
    start([])

    row = ["id", "agent", "verdict", "handed_over"]
    expect fields(sue.get("/reports/calls"), "calls.1", row) == `"c1" "ann" "called_again" false`
    shown = sue.get("/calls/c1")
    expect shown.int_at("legs.size") == 1 and shown.text_at("set_aside.0.id") == "t1"
    expect sue.get("/reports/agents/bo").int_at("calls_handled") == 0
    expect sue.get("/reports/agents/bo/calls").body == `{"total":0,"calls":[],"next":null}`
    report = sue.get("/reports/teams")
    expect report.int_at("teams.size") == 1 and report.text_at("teams.0.team") == "red"

    post(feed, path, leg("bo", "blue", :october(1), "10:05", "10:05:01"))
    expect fields(sue.get("/reports/calls"), "calls.1", row) == `"c1" "bo" "called_again" true`
    expect sue.get("/calls/c1").json_at("set_aside") == "[]"
  })
}

test "a first leg of no length is still a call, though a transfer of none is set aside" {
  with_center(slow_payments, (feed, sue) => {
    post_call(feed, "d1", "D", "seat", :october(1), to: "10:00")
    post(feed, "/calls/d1/transfers/t1", leg("bo", "blue", :october(1), "10:02", "10:02"))

    shown = ["agent", "minutes", "verdict", "set_aside.0.id"]
    expect fields(sue.get("/calls/d1/problem"), "calls.0", shown) == `"ann" 0.0 "settled" "t1"`
  })
}

test "a payment call doesn't chain calls about something else" {
  with_center(slow_payments, (feed, sue) => {
    post_call(feed, "f1", "f", "refund", :october(1))
    post_call(feed, "f2", "f", "seat", :october(2))
    post_call(feed, "f3", "f", "seat", :october(13))
    expect verdicts(sue, "f") == ["f1 settled", "f2 settled", "f3 settled"]
  })
}

test "a disruption marks a payment call's problem for no longer than any other" {
  with_center(slow_payments, (feed, sue) => {
    post(feed, "/bookings/G/flight-changes/f1", flight_change("schedule_change", :october(1)))
    post_call(feed, "g1", "g", "refund", :october(11))
    expect sue.get("/calls/g1/problem").json_at("disruption") == "null"
    expect sue.get("/reports/calls").json_at("calls.0.after_disruption") == "false"
  })
}

// The id and kind of each of a booking's flight changes.
fn changes_on(sue: TestClient, booking: Str) -> List<Text> {
  listed = json.parse(sue.get("/bookings/{booking}/problems").body)
  listed.at("flight_changes").items().map(it => "{it.at("id").text()} {it.at("kind").text()}")
}

test "a booking's flight changes show why two calls weren't linked" {
  with_center(slow_payments, (feed, sue) => {
    path = "/bookings/E/flight-changes"
    post_call(feed, "e1", "e", "refund", :october(1))
    post_call(feed, "e2", "e", "refund", :october(13))
    post(feed, "{path}/x2", flight_change("schedule_change", :october(4)))

    shown = sue.get("/bookings/E/problems")
    expect verdicts(sue, "E") == ["e1 settled", "e2 settled"]
    expect fields(shown, "problems", ["0.disruption", "1.disruption"]) == "null null"
    expect shown.json_at("flight_changes")
      == `[{"id":"x2","flight":"XY12","kind":"schedule_change",`
        + `"announced_at":"2026-10-04T10:00:00.000Z"}]`

    post(feed, "{path}/x1", flight_change("requested", :october(4)))
    post(feed, "{path}/x3", flight_change("requested", :october(2)))

    for booking in ["E", "e"] {
      expect changes_on(sue, booking) == ["x3 requested", "x1 requested", "x2 schedule_change"]
    }

    post(feed, "{path}/x2", flight_change("requested", :october(4)))
    expect changes_on(sue, "E") == ["x3 requested", "x1 requested", "x2 requested"]
    expect verdicts(sue, "E") == ["e1 called_again, e2 settled"]
  })
}

test "a booking with no calls still shows its flight changes, and only to a supervisor" {
  with_center(slow_payments, (feed, sue) => {
    post(feed, "/bookings/F/flight-changes/f1", flight_change("cancellation", :october(1)))
    expect verdicts(sue, "F").is_empty() and changes_on(sue, "F") == ["f1 cancellation"]
    expect sue.get("/bookings/G/problems").body == `{"problems":[],"flight_changes":[]}`

    ann = with_key("agent", "ann")
    for booking in ["F", "G"] {
      expect ann.get("/bookings/{booking}/problems").status() == 403
    }
  })
}

test "a payment window that isn't a whole number from FOLLOW_UP_DAYS to 365 is refused by name" {
  (days, payment_days) = each(("", "6"), ("", "366"), ("", "soon"), ("", "21.5"), ("30", "21"))
  given = ["FOLLOW_UP_DAYS={days}", "PAYMENT_FOLLOW_UP_DAYS={payment_days}"]
  with_server(given.map(it => it[..]), autostart: false, () => {
    ended = scenarios.run_command("")
    expect ended.exit_code == 2 and ended.stderr.contains("PAYMENT_FOLLOW_UP_DAYS")
  })
}

test "the payment window may be as short as FOLLOW_UP_DAYS, or as long as a year" {
  with_server(() => {
    start(["PAYMENT_FOLLOW_UP_DAYS={each(7, 365)}"])
    expect anonymous().get("/healthz").status() == 200
  })
}

// What the feeds have to say about a call. Values are few, so that links and ties are common.
type Trip = a | b
type Person = ann | bo
type Subject = refund | voucher | seat
type Response = completed | refused
type Week = Int where 0 <= it <= 3
type Length = Int where 0 <= it <= 2
data Stint { agent: Person, team: Person, minutes: Length }

data Story {
  trip: Trip?,
  week: Week,
  first: Stint,
  transfers: [Stint; 2],
  is_misdated: [Bool; 2],
  subject: Subject,
  response: Response,
}

data Stories { calls: [Story; 4], changes: [(Week, ChangeKind); 3] }

// The path and body of each post that tells the stories. The paths are the same for any stories.
fn Stories.posts(self) -> List<(Text, Text)> {
  var posts = List<(Text, Text)>()
  for number, story in @calls {
    (path, day) = ("/calls/c{number}", 5 + 7 * story.week)
    posts.push((path, story.first.leg(day, 0).put("booking", story.trip?.name).finish()))
    posts.push(("{path}/reason", json.object().put("reason", story.subject.name).finish()))
    posts.push(("{path}/outcome", json.object().put("outcome", story.response.name).finish()))
    for position, transfer in story.transfers.first_items(number) {
      dated = if story.is_misdated[position] { day - 2 } else { day }
      posts.push(("{path}/transfers/t{position}", transfer.leg(dated, 1).finish()))
    }
  }

  for number, (week, kind) in @changes {
    change = flight_change(kind.name, :february(2 + 7 * week), flight: "XY{number}")
    posts.push(("/bookings/{Trip.all[number / 2].name}/flight-changes/f{number}", change.finish()))
  }

  posts
}

fn Stint.leg(self, day: Int, minute: Int) -> json.Writer {
  leg(@agent.name, @team.name, :february(day), "10:0{minute}", "10:0{minute + @minutes}")
}

// Sends each post up to three times, in any order. Only the last for each path has to be right.
fn jumbled(right: [(Text, Text)], wrong: [(Text, Text)], seed: u64) -> List<(Text, Text)> {
  var rng = random.new(seed), order = List<Int>()
  for i in 0..right.size { order.grow_by(1 + rng.below(3), i) }
  rng.shuffle(edit order)

  var posts = List<(Text, Text)>()
  for position, i in order {
    is_mistake = order[position + 1..].has(i) and rng.below(3) > 0
    posts.push(if is_mistake { wrong[i] } else { right[i] })
  }

  posts
}

// Every report and every problem, as a new server shows them after these posts.
fn shown_after(posts: [(Text, Text)], restarts: Bool) -> List<Text> {
  var shown = List<Text>()
  with_center((feed, sue) => {
    for (path, body) in posts { expect feed.put(path, body).status() == 204 }
    if restarts {
      power_loss()
      start([])
    }

    reports = [
      "teams", "answers", "agents", "agents/ann", "agents/bo", "agents/ann/calls", "calls",
    ].flat_map(name => ["/reports/{name}", "/reports/{name}?from=2027-02-12&to=2027-02-19"])
    bookings = Trip.all.map(trip => "/bookings/{trip.name}/problems")
    for path in reports + bookings + List.filled_by(4, number => "/calls/c{number}/problem") {
      reply = sue.get(path)
      expect reply.status() == 200
      shown.push(reply.body)
    }
  })

  shown
}

test "the order of posts, retries and corrections makes no difference to any reply" (
  truth: Stories,
  mistakes: Stories,
  seed: u64,
  restarts: Bool,
) {
  set_time_limit(120s)
  posts = truth.posts()
  expect shown_after(jumbled(posts, mistakes.posts(), seed), restarts) == shown_after(posts, false)
}

// A post of a flight change. One booking's reference begins with the other's, and few ids and days
// make corrections and ties common.
data Announcement { is_longer: Bool, in_capitals: Bool, id: ChangeId, kind: ChangeKind, week: Week }
type ChangeId = x9 | x10 | y

test "a booking shows each of its own flight changes once, as last posted, in order" (
  posts: [Announcement; 12],
  has_call: Bool,
) {
  with_center((feed, sue) => {
    if has_call { post_call(feed, "c1", "A", "refund", :november(10)) }

    var last_posted = Map<(Text, Text), (Week, Text)>()
    for number, it in posts {
      booking: Text = if it.is_longer { "ab" } else { "a" }
      reference = if it.in_capitals { booking.upper_ascii() } else { booking }
      change = flight_change(it.kind.name, :november(1 + 7 * it.week), "10:00:00.000", "XY{number}")
      post(feed, "/bookings/{reference}/flight-changes/{it.id.name}", change)
      last_posted[(booking, it.id.name)] =
        (it.week, "\{\"id\":\"{it.id.name}\",{change.finish()[1..]}")
    }

    for booking in ["a", "ab"] {
      wanted = last_posted.entry_list()
        .filter(it => it.key.0 == booking)
        .sorted_by(it => (it.value.0, it.key.1[..]))
      expect sue.get("/bookings/{booking}/problems").json_at("flight_changes")
        == "[{wanted.map(it => it.value.1).join(",")}]"
    }
  })
}

// A post about the call c1. Only the last two say anything of its booking.
type Post = another_part(Part) | no_booking(Stint) | null_booking(Stint) | booking(Stint, Trip)
type Part = Int where 0 <= it <= 4

test "a call keeps its booking until a post gives another, or null" (posts: [Post; 24]) {
  with_center((feed, sue) => {
    expect post_part(feed, 2).status() == 204

    var on: Trip? = none
    for next in posts {
      reply = match next {
        :another_part(part) => post_part(feed, part)
        :no_booking(stint) => feed.put("/calls/c1", stint.leg(1, 0).finish())
        :null_booking(stint) => {
          on = none
          feed.put("/calls/c1", stint.leg(1, 0).raw("booking", "null").finish())
        }
        :booking(stint, trip) => {
          on = trip
          feed.put("/calls/c1", stint.leg(1, 0).put("booking", trip.name).finish())
        }
      }

      expect reply.status() == 204
      shown = sue.get("/calls/c1")
      expect shown.json_at("booking") == json.encode(on.map(trip => trip.name.upper_ascii()))
      for trip in Trip.all {
        expect verdicts(sue, trip.name).size == if on == trip { 1 } else { 0 }
      }

      // The rest of the post replaces what was there.
      if next is :no_booking(stint) | :null_booking(stint) | :booking(stint, _) {
        expect shown.json_at("legs.0") == stint.leg(1, 0).finish().replace(":00Z", ":00.000Z")
      }
    }
  })
}

test "if two systems post a call at the same time, and one knows its booking, it has that booking" {
  with_center((feed, sue) => {
    bookings = with_key("feed", "bookings")
    call = leg("ann", "red", :february(1))
    statuses = simulate(
      only: [],
      () => tasks.all(
        () => bookings.put("/calls/c1", call.put("booking", "A").finish()).status(),
        () => feed.put("/calls/c1", call.finish()).status(),
      ),
    )

    expect statuses == (204, 204)
    expect sue.get("/calls/c1").json_at("booking") == `"A"`
  })
}

// There's one airline, so everything is shared, and only the roles differ.
fn set_up_center(name: Str) -> Customer {
  feed = with_key("feed", name)
  post_call(feed, name, name, "refund", :february(1), to: "10:04")
  transfer = leg(name, name, :february(1), "10:04", "10:09")
  post(feed, "/calls/{name}/transfers/t1", transfer)
  post_outcome(feed, name, "refused")
  post(feed, "/bookings/{name}/flight-changes/f1", flight_change("cancellation", :february(2)))

  (supervisor, agent) = (with_key("supervisor", name), with_key("agent", name))
  expect agent.get("/reports/agents/{name}").status() == 200
  expect supervisor.get("/bookings/{name}/problems").status() == 200
  expect supervisor.get("/calls/{name}/problem").status() == 200
  Customer { people: [admin(), feed, supervisor, agent] }
}

// This sends thousands of generated requests, and fails if one breaks a rule in state.stet, causes
// a panic or gets a 500.
test "no sequence of requests breaks a rule" (seed: request_search.Seed) {
  request_search.run(scene => with_server(scene), seed, set_up_center)
}
