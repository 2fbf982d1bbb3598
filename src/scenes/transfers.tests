// Which transfers are part of their call, and which are set aside.
import server/scenarios { power_loss, start }
import ./helpers {
  fields, leg, post, post_call, slow_payments, verdicts, with_center, with_key, with_server,
}

with scenarios

test "a transfer is part of its call, even if it's posted first, or twice" {
  with_center((feed, sue) => {
    transfer = leg("bo", "blue", :february(1), "10:05", "10:20")
    post(feed, "/calls/c1/transfers/t1", transfer)
    expect sue.get("/calls/c1").status() == 404

    post(feed, "/calls/c1", leg("ann", "red", :february(1)))
    expect sue.get("/calls/c1").int_at("legs.size") == 2

    post(feed, "/calls/c1/transfers/t1", transfer)
    shown = sue.get("/calls/c1")
    expect shown.text_at("agent") == "bo" and shown.text_at("team") == "blue"
    expect shown.int_at("legs.size") == 2 and shown.json_at("minutes") == "20.0"
  })
}

test "a call takes 100 transfers, even if they're set aside, and none from the future" {
  (call_day, until) = each((none, "10:20"), (1, "10:20"), (20, "10:20"), (1, "10:05"))
  with_server(() => {
    feed = with_key("feed", "phones")
    if call_day is some(day) { post_call(feed, "c1", "ABC123", "refund", :february(day)) }

    early = leg("bo", "blue", :march(1)).finish()
    expect feed.put("/calls/c1/transfers/t1", early).status() == 400

    transfer = leg("bo", "blue", :february(1), "10:05", until)
    for n in 1..=100 { post(feed, "/calls/c1/transfers/t{n}", transfer) }

    expect feed.put("/calls/c1/transfers/t101", transfer.finish()).status() == 409
    post(feed, "/calls/c1/transfers/t100", transfer)
  })
}

test "every leg's minutes count for its agent and its problem, even one in the middle of a call" {
  with_center((feed, sue) => {
    post_call(feed, "c1", "ABC123", "refund", :february(1), to: "10:01")
    for number, (agent, from, to) in [
      ("bo", "10:01", "10:03"),
      ("ann", "10:03", "10:07"),
      ("cy", "10:07", "10:15"),
    ] {
      transfer = leg(agent, "blue", :february(1), from, to)
      post(feed, "/calls/c1/transfers/t{number}", transfer)
    }

    expect sue.get("/calls/c1/problem").json_at("minutes") == "15.0"
    expect sue.get("/reports/teams").json_at("center.minutes_per_problem") == "15.0"
    for (agent, minutes, finished) in [("ann", "5.0", 0), ("bo", "2.0", 0), ("cy", "8.0", 1)] {
      own = sue.get("/reports/agents/{agent}")
      expect own.int_at("calls_handled") == 1 and own.json_at("minutes_handled") == minutes
      expect own.int_at("first_calls.problems") == finished
    }
  })
}

test "of two transfers with just the same times, the agent whose name sorts last answers for the call" {
  (bos_id, cys_id) = each(("t1", "t2"), ("t2", "t1"))
  bos_arrives_first = each(true, false)
  with_center((feed, sue) => {
    post_call(feed, "f1", "F", "seat", :october(1))
    var transfers = [(bos_id, "bo", "red"), (cys_id, "cy", "blue")]
    if not bos_arrives_first { transfers.reverse() }
    for (id, agent, team) in transfers {
      post(feed, "/calls/f1/transfers/{id}", leg(agent, team, :october(1), "10:05", "10:15"))
    }

    expect fields(sue.get("/reports/calls"), "calls.0", ["agent", "handed_over", "minutes"])
      == `"cy" true 25.0`
    bos = sue.get("/reports/agents/bo")
    expect bos.int_at("calls_handled") == 1 and bos.json_at("minutes_handled") == "10.0"
    expect bos.int_at("first_calls.problems") == 0
  })
}

test "a transfer is part of its call if it begins within 24 hours of it, before or after" {
  with_center((feed, sue) => {
    post_call(feed, "e1", "C", "refund", :november(2))
    for (day, from, to, agent, minutes, set_aside) in [
      (3, "10:00:01", "10:10:01", "ann", "5.0", 1),
      (3, "10:00:00", "10:10:00", "cy", "15.0", 0),
      (1, "09:59:59", "10:09:59", "ann", "5.0", 1),
      (1, "10:00:00", "10:10:00", "ann", "15.0", 0),
    ] {
      to_cy = leg("cy", "blue", :november(day), from, to)
      post(feed, "/calls/e1/transfers/t", to_cy)
      shown = sue.get("/calls/e1")
      expect shown.text_at("agent") == agent and shown.json_at("minutes") == minutes
      expect shown.int_at("set_aside.size") == set_aside
    }
  })
}

test "a transfer that's dated weeks from its call is set aside, until the call is corrected" {
  arrives_first = each(true, false)
  with_center((feed, sue) => {
    to_cy = leg("cy", "blue", :november(22), "10:00", "10:10")
    if arrives_first { post(feed, "/calls/e1/transfers/t", to_cy) }

    post_call(feed, "e1", "C", "refund", :november(2))
    post_call(feed, "e2", "C", "refund", :november(17))
    if not arrives_first { post(feed, "/calls/e1/transfers/t", to_cy) }

    expect verdicts(sue, "C") == ["e1 settled", "e2 settled"]
    set_aside = `[{"id":"t","agent":"cy","team":"blue",`
      + `"started_at":"2026-11-22T10:00:00.000Z","ended_at":"2026-11-22T10:10:00.000Z"}]`
    for (path, call) in [
      ("/calls/e1", ""),
      ("/calls/e1/problem", "calls.0."),
      ("/bookings/C/problems", "problems.0.calls.0."),
    ] {
      shown = sue.get(path)
      expect shown.text_at("{call}agent") == "ann" and shown.json_at("{call}minutes") == "5.0"
      expect shown.int_at("{call}legs.size") == 1 and shown.json_at("{call}set_aside") == set_aside
    }

    own = with_key("agent", "cy").get("/reports/agents/cy")
    expect own.int_at("calls_handled") == 0 and own.json_at("minutes_handled") == "0.0"

    moved = leg("ann", "red", :november(22), "09:55", "10:00")
    post(feed, "/calls/e1", moved)
    shown = sue.get("/calls/e1")
    expect shown.text_at("agent") == "cy" and shown.json_at("minutes") == "15.0"
    expect shown.json_at("set_aside") == "[]"
    expect sue.get("/reports/agents/cy").json_at("minutes_handled") == "10.0"
  })
}

test "a transfer that never connected is set aside, until it's corrected" {
  arrives_first = each(true, false)
  with_center(slow_payments, (feed, sue) => {
    (path, dropped) = ("/calls/c1/transfers/t1", leg("bo", "blue", :october(1), "10:05", "10:05"))
    if arrives_first { post(feed, path, dropped) }
    post_call(feed, "c1", "c", "refund", :october(1))
    post_call(feed, "c2", "c", "refund", :october(2))
    if not arrives_first { post(feed, path, dropped) }
    power_loss()
    start([])

    row = ["id", "agent", "verdict", "handed_over"]
    expect fields(sue.get("/reports/calls"), "calls.1", row) == `"c1" "ann" "called_again" false`
    shown = sue.get("/calls/c1")
    expect shown.int_at("legs.size") == 1 and shown.text_at("set_aside.0.id") == "t1"
    expect sue.get("/reports/agents/bo").int_at("calls_handled") == 0
    expect sue.get("/reports/agents/bo/calls").body == `{"total":0,"calls":[],"next":null}`
    report = sue.get("/reports/teams")
    expect report.int_at("teams.size") == 1 and report.text_at("teams.0.team") == "red"

    post(feed, path, leg("bo", "blue", :october(1), "10:05", "10:05:01"))
    expect fields(sue.get("/reports/calls"), "calls.1", row) == `"c1" "bo" "called_again" true`
    expect sue.get("/calls/c1").json_at("set_aside") == "[]"
  })
}

test "a first leg of no length is still a call, though a transfer of none is set aside" {
  with_center(slow_payments, (feed, sue) => {
    post_call(feed, "d1", "D", "seat", :october(1), to: "10:00")
    post(feed, "/calls/d1/transfers/t1", leg("bo", "blue", :october(1), "10:02", "10:02"))

    shown = ["agent", "minutes", "verdict", "set_aside.0.id"]
    expect fields(sue.get("/calls/d1/problem"), "calls.0", shown) == `"ann" 0.0 "settled" "t1"`
  })
}
