// Which posts are accepted, and that none of those is lost.
import tasks
import server/scenarios { Reply, power_loss, start }
import ./centers { post_part }
import ./helpers { at, leg_between, post, with_center, with_key, with_server }

with scenarios

test "a call is stored, corrected by posting it again, and kept through a power failure" {
  with_center((feed, sue) => {
    for agent in ["bo", "ann"] {
      call = leg_between(agent, "red", "2027-02-01T11:00:00+01:00", at(:february(1), "10:05"))
      post(feed, "/calls/c1", call.put("booking", "abc123"))
    }

    power_loss()
    start([])
    shown = sue.get("/calls/c1")
    expect shown.text_at("booking") == "ABC123" and shown.int_at("legs.size") == 1
    expect shown.text_at("legs.0.agent") == "ann"
    expect shown.text_at("legs.0.started_at") == "2027-02-01T10:00:00.000Z"
    expect sue.get("/calls/c2").status() == 404
  })
}

test "a call with impossible times is refused" {
  with_server(() => {
    feed = with_key("feed", "phones")
    for (started_at, ended_at, status, message) in [
      (at(:february(1), "10:00"), at(:february(1), "10:00"), 204, ""),
      (at(:february(1), "10:00"), at(:february(1), "09:59"), 400, "can't end before it starts"),
      (at(:february(1), "10:00"), at(:february(2), "10:00"), 204, ""),
      (at(:february(1), "10:00"), at(:february(2), "10:01"), 400, "can't last more than a day"),
      (at(:march(1), "09:00"), at(:march(1), "09:09"), 204, ""),
      (at(:march(1), "09:00"), at(:march(1), "09:12"), 400, "is in the future"),
    ] {
      reply = feed.put("/calls/c1", leg_between("ann", "red", started_at, ended_at).finish())
      expect reply.status() == status and reply.contains(message)
    }
  })
}

test "a call that no report could count is refused" {
  with_center((feed, sue) => {
    for (id, zone, status) in [("c1", "+00:01", 400), ("c2", "Z", 204)] {
      call = leg_between("ann", "red", "0000-01-01T00:00:00{zone}", "0000-01-01T00:05:00Z")
      expect feed.put("/calls/{id}", call.finish()).status() == status
    }

    expect sue.get("/calls/c1").status() == 404
    expect sue.get("/reports/teams").int_at("center.problems") == 1
  })
}

test "an unknown reason or outcome is refused" {
  with_server(() => {
    feed = with_key("feed", "phones")
    expect feed.put("/calls/c1/reason", `{"reason":"weather"}`).status() == 400
    expect feed.put("/calls/c1/outcome", `{"outcome":"resolved"}`).status() == 400
  })
}

fn expect_whole_call(shown: Reply) {
  expect shown.text_at("reason") == "refund" and shown.text_at("outcome") == "told_to_wait"
  expect shown.int_at("legs.size") == 3 and shown.json_at("minutes") == "8.0"
}

test "parts of one call that are posted at the same time are all kept" {
  with_center((feed, sue) => {
    statuses = simulate(only: [], () => tasks.map_index(5, part => post_part(feed, part).status()))
    expect statuses.all(status => status == 204)
    expect_whole_call(sue.get("/calls/c1"))
  })
}

test "whatever fails, what was acknowledged is kept, and a retry counts once" {
  set_time_limit(120s)
  with_center((feed, sue) => {
    replies = simulate(() => tasks.map_index(5, part => post_part(feed, part)))
    for part, reply in replies {
      if reply.end is not :status(204) { expect post_part(feed, part).status() == 204 }
    }

    expect_whole_call(sue.get("/calls/c1"))
  })
}
