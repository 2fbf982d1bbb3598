// The figures for teams, answers and agents.
import server/scenarios { TestClient }
import ./centers { load_three_agents, load_two_teams }
import ./helpers { fields, leg, post, post_call, post_outcome, with_center, with_key }

with scenarios

test "a supervisor gets each team's figures beside what its problems would predict" {
  with_center((feed, sue) => {
    load_two_teams(feed)
    report = sue.get("/reports/teams")
    counts = ["problems", "resolved_first_call", "called_again", "pending", "untracked"]
    rates = ["first_call_resolution_percent", "minutes_per_first_call", "minutes_per_problem"]
    expected = ["expected_first_call_resolution_percent", "expected_minutes_per_problem"]
    expect fields(report, "center", counts) == "6 3 2 1 0"
    expect fields(report, "center", rates) == "60.0 7.4 11.8"

    expect report.text_at("teams.0.team") == "blue" and report.text_at("teams.1.team") == "red"
    expect fields(report, "teams.0", rates) == "100.0 14.0 14.0"
    expect fields(report, "teams.0", expected) == "66.7 15.7"
    expect fields(report, "teams.1", rates) == "33.3 3.0 10.3"
    expect fields(report, "teams.1", expected) == "55.6 9.2"

    kind = ["reason", "after_disruption", "first_call_resolution_percent"]
    expect fields(report, "kinds.1", kind) == `"rebooking" true 100.0`
    expect fields(report, "kinds.3", kind) == `"seat" false null`
  })
}

test "a problem is reported whole, in the period in which it began" {
  with_center((feed, sue) => {
    load_two_teams(feed)
    shown = ["problems", "minutes_per_problem"]
    expect fields(sue.get("/reports/teams?to=2027-02-01"), "center", shown) == "2 13.0"
    expect fields(sue.get("/reports/teams?from=2027-02-02&to=2027-02-04"), "center", shown)
      == "2 6.5"
    expect fields(sue.get("/reports/teams?from=2027-02-28"), "center", shown) == "0 null"
    pending = sue.get("/reports/teams?from=2027-02-27")
    expect pending.json_at("teams.0.expected_minutes_per_problem") == "null"
    expect sue.get("/reports/teams?from=2027-02-02&to=2027-02-01").status() == 400
    expect sue.get("/reports/teams?from=2027-02-30").status() == 400
  })
}

test "the answers that lead to another call come first, with what they cost in the end" {
  with_center((feed, sue) => {
    load_two_teams(feed)
    report = sue.get("/reports/answers")
    rates = ["outcome", "calls", "called_again_percent", "expected_called_again_percent"]
    minutes = ["minutes_per_call", "minutes_with_later_calls"]
    expect fields(report, "answers.0", rates) == `"told_to_wait" 3 100.0 60.0`
    expect fields(report, "answers.0", minutes) == "2.3 12.7"
    expect fields(report, "answers.1", rates) == `"completed" 5 0.0 24.0`
    expect fields(report, "answers.1", minutes) == "10.4 10.4"
    expect fields(report, "answers.2", rates) == `"refused" 1 null null`

    // The call that followed this one is after the period, and still counts.
    one_day = sue.get("/reports/answers?from=2027-02-02&to=2027-02-02")
    expect fields(one_day, "answers.0", rates) == `"told_to_wait" 1 100.0 100.0`
  })
}

test "answers with the same rate are in order of name, and those with no rate come last" {
  with_center((feed, sue) => {
    post_call(feed, "g1", "G", "refund", :october(1), outcome: "refused")
    post_call(feed, "h1", "H", "refund", :october(1), outcome: "completed")
    post_call(feed, "i1", "I", "refund", :october(1))
    post_call(feed, "j1", "J", "refund", :october(1), outcome: "told_to_wait")
    post_call(feed, "j2", "J", "refund", :october(2), outcome: "completed")
    post(feed, "/calls/k1", leg("ann", "red", :october(1)))
    post_outcome(feed, "k1", "callback_promised")

    for path in ["/reports/answers", "/reports/agents/ann"] {
      (report, shown) = (sue.get(path), ["outcome", "called_again_percent"])
      expect List.filled_by(
        report.int_at("answers.size"),
        i => fields(report, "answers.{i}", shown),
      )
        == [
          `"told_to_wait" 100.0`,
          "null 0.0",
          `"completed" 0.0`,
          `"refused" 0.0`,
          `"callback_promised" null`,
        ]
    }
  })
}

test "an agent sees their own figures, and a cancellation isn't held against them" {
  with_center((feed, sue) => {
    load_two_teams(feed)
    ann = with_key("agent", "ann")
    own = ann.get("/reports/agents/ann")
    expect own.int_at("calls_handled") == 4 and own.json_at("minutes_handled") == "12.0"
    shown = ["problems", "resolved_first_call", "called_again"]
    expect fields(own, "first_calls", shown) == "3 1 2"
    expect fields(own, "answers.0", ["outcome", "called_again"]) == `"told_to_wait" 3`

    // Her call on booking D was followed by one after its flight was canceled.
    one_day = ann.get("/reports/agents/ann?from=2027-02-02&to=2027-02-02")
    expect fields(one_day, "first_calls", shown) == "1 1 0"

    expect sue.get("/reports/agents/ann").body == own.body
  })
}

// Ten customers ring on the 2nd. Red completes six calls, and hands h0 to h3 to Cy of blue, who
// tells those customers to wait. Two of them ring again.
fn load_hard_refunds(feed: TestClient) {
  for number in 0..12 {
    (id, day) = ("h{number}", if number < 10 { 2 } else { 4 })
    outcome = if number < 4 { "told_to_wait" } else { "completed" }
    post_call(feed, id, "B{number % 10}", "refund", :november(day), outcome: outcome)
    if number < 4 {
      post(feed, "/calls/{id}/transfers/t1", leg("cy", "blue", :november(2), "10:05", "10:15"))
    }
  }
}

const resolution: List<Str> = [
  "team", "first_call_resolution_percent", "expected_first_call_resolution_percent",
]

test "a team that's handed the hard calls is compared with other calls that were handed over" {
  with_center((feed, sue) => {
    load_hard_refunds(feed)
    report = sue.get("/reports/teams")
    shown = resolution + ["minutes_per_problem", "expected_minutes_per_problem"]
    expect fields(report, "teams.0", shown) == `"blue" 50.0 50.0 17.5 17.5`
    expect fields(report, "teams.1", shown) == `"red" 100.0 100.0 5.0 5.0`
    expect report.json_at("center.first_call_resolution_percent") == "80.0"
    expect report.int_at("kinds.size") == 2
    expect fields(report, "kinds.0", ["problems", "handed_over"]) == "6 false"
    expect fields(report, "kinds.1", ["problems", "handed_over"]) == "4 true"

    answers = sue.get("/reports/answers")
    rates = ["outcome", "called_again_percent", "expected_called_again_percent"]
    expect fields(answers, "answers.0", rates) == `"told_to_wait" 50.0 50.0`
    expect fields(answers, "answers.1", rates) == `"completed" 0.0 0.0`
  })
}

test "a call that comes back to its first team wasn't handed over" {
  with_center((feed, sue) => {
    load_hard_refunds(feed)
    to_bo = leg("bo", "red", :november(2), "10:15", "10:20")
    post(feed, "/calls/h0/transfers/t2", to_bo)

    report = sue.get("/reports/teams")
    expect fields(report, "teams.0", resolution) == `"blue" 66.7 66.7`
    expect fields(report, "teams.1", resolution) == `"red" 85.7 85.7`
    expect fields(report, "kinds.0", ["problems", "handed_over"]) == "7 false"
    expect fields(report, "kinds.1", ["problems", "handed_over"]) == "3 true"
  })
}

test "each team's agents are compared with the whole center, even if one team is asked for" {
  with_center((feed, sue) => {
    load_three_agents(feed)
    report = sue.get("/reports/agents")
    shown = ["agent", "problems"] + resolution
    expect List.filled_by(report.int_at("agents.size"), i => fields(report, "agents.{i}", shown))
      == [
        `"ann" 1 "blue" 100.0 66.7`,
        `"bo" 2 "blue" 100.0 100.0`,
        `"ann" 3 "red" 50.0 83.3`,
        `"cy" 1 "red" 100.0 66.7`,
      ]

    counts = ["resolved_first_call", "called_again", "pending", "untracked"]
    minutes = ["minutes_per_first_call", "minutes_per_problem", "expected_minutes_per_problem"]
    expect fields(report, "agents.2", counts[..] + minutes) == "1 1 0 1 5.0 10.0 6.7"

    expect sue.get("/reports/agents?team=red").json_at("agents")
      == "[{report.json_at("agents.2")},{report.json_at("agents.3")}]"
    expect sue.get("/reports/agents?team=green").body == `{"agents":[]}`

    last_day = sue.get("/reports/agents?from=2026-11-07&to=2026-11-07")
    expect last_day.int_at("agents.size") == 1
    expect fields(last_day, "agents.0", shown) == `"ann" 1 "blue" 100.0 100.0`
  })
}
