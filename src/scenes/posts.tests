// Which posts are accepted, and that none of those is lost.
import tasks
import server/scenarios { Reply, power_loss, start }
import ./centers { post_part }
import ./helpers {
  at, expect_refused, leg, leg_between, post, post_call, post_outcome, post_reason, verdicts,
  with_center, with_key, with_server,
}

with scenarios

test "a call is stored, corrected by posting it again, and kept through a power failure" {
  with_center((feed, sue) => {
    for agent in ["bo", "ann"] {
      call = leg_between(agent, "red", "2027-02-01T11:00:00+01:00", at(:february(1), "10:05"))
      post(feed, "/calls/c1", call.put("booking", "abc123"))
    }

    power_loss()
    start([])
    shown = sue.get("/calls/c1")
    expect shown.text_at("booking") == "ABC123" and shown.int_at("legs.size") == 1
    expect shown.text_at("legs.0.agent") == "ann"
    expect shown.text_at("legs.0.started_at") == "2027-02-01T10:00:00.000Z"
    expect sue.get("/calls/c2").status() == 404
  })
}

test "a call with impossible times is refused" {
  with_server(() => {
    feed = with_key("feed", "phones")
    for (started_at, ended_at, status, message) in [
      (at(:february(1), "10:00"), at(:february(1), "10:00"), 204, ""),
      (at(:february(1), "10:00"), at(:february(1), "09:59"), 400, "can't end before it starts"),
      (at(:february(1), "10:00"), at(:february(2), "10:00"), 204, ""),
      (at(:february(1), "10:00"), at(:february(2), "10:01"), 400, "can't last more than a day"),
      (at(:march(1), "09:00"), at(:march(1), "09:09"), 204, ""),
      (at(:march(1), "09:00"), at(:march(1), "09:12"), 400, "is in the future"),
    ] {
      reply = feed.put("/calls/c1", leg_between("ann", "red", started_at, ended_at).finish())
      expect reply.status() == status and reply.contains(message)
    }
  })
}

test "a call that no report could count is refused" {
  with_center((feed, sue) => {
    for (id, zone, status) in [("c1", "+00:01", 400), ("c2", "Z", 204)] {
      call = leg_between("ann", "red", "0000-01-01T00:00:00{zone}", "0000-01-01T00:05:00Z")
      expect feed.put("/calls/{id}", call.finish()).status() == status
    }

    expect sue.get("/calls/c1").status() == 404
    expect sue.get("/reports/teams").int_at("center.problems") == 1
  })
}

test "an unknown reason or outcome is refused" {
  with_server(() => {
    feed = with_key("feed", "phones")
    expect feed.put("/calls/c1/reason", `{"reason":"weather"}`).status() == 400
    expect feed.put("/calls/c1/outcome", `{"outcome":"resolved"}`).status() == 400
  })
}

test "an id or a team may have 128 bytes and no more, and an id has only some characters" {
  with_center((feed, sue) => {
    call = leg("ann", "red", :october(1))
    post(feed, "/calls/{"x".repeat(128)}", call)
    for id in ["x".repeat(129), ".m1", "m%201"] {
      expect feed.put("/calls/{id}", call.finish()).status() == 404
    }

    post(feed, "/calls/m1", leg("ann", "é".repeat(64), :october(1)))
    expect_refused(feed.put("/calls/m1", leg("ann", "é".repeat(65), :october(1)).finish()), "team")
    expect sue.get("/calls/m1").text_at("team") == "é".repeat(64)
    expect sue.get("/calls/M1").status() == 404
    expect sue.get("/reports/calls").int_at("total") == 2
  })
}

test "a repeat call that's refused leaves the earlier one settled, until it's mended and sent again" {
  with_center((feed, sue) => {
    post_call(feed, "c1", "C", "refund", :october(1))
    misnamed = leg("bo smith", "red", :october(2)).put("booking", "C")
    expect_refused(feed.put("/calls/c2", misnamed.finish()), "agent")
    post_reason(feed, "c2", "refund")
    post_outcome(feed, "c2", "completed")
    expect sue.get("/calls/c2").status() == 404 and sue.get("/reports/calls").int_at("total") == 1
    expect verdicts(sue, "C") == ["c1 settled"]

    post(feed, "/calls/c2", leg("bo", "red", :october(2)).put("booking", "C"))
    shown = sue.get("/calls/c2")
    expect shown.text_at("reason") == "refund" and shown.text_at("outcome") == "completed"
    expect verdicts(sue, "C") == ["c1 called_again, c2 settled"]
  })
}

fn expect_whole_call(shown: Reply) {
  expect shown.text_at("reason") == "refund" and shown.text_at("outcome") == "told_to_wait"
  expect shown.int_at("legs.size") == 3 and shown.json_at("minutes") == "8.0"
}

test "parts of one call that are posted at the same time are all kept" {
  with_center((feed, sue) => {
    statuses = simulate(only: [], () => tasks.map_index(5, part => post_part(feed, part).status()))
    expect statuses.all(status => status == 204)
    expect_whole_call(sue.get("/calls/c1"))
  })
}

test "whatever fails, what was acknowledged is kept, and a retry counts once" {
  set_time_limit(120s)
  with_center((feed, sue) => {
    replies = simulate(() => tasks.map_index(5, part => post_part(feed, part)))
    for part, reply in replies {
      if reply.end is not :status(204) { expect post_part(feed, part).status() == 204 }
    }

    expect_whole_call(sue.get("/calls/c1"))
  })
}
