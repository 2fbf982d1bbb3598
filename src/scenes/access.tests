// Keys, and who may post or see what.
import tasks
import server/scenarios { Reply, TestClient, anonymous, wait }
import server/two_worlds
import ./centers { load_three_agents, load_two_teams, post_part }
import ./helpers {
  admin, flight_change, ids, ids_on_all_pages, leg, post, post_outcome, post_reason, with_center,
  with_key, with_server,
}

with scenarios

test "only an admin issues keys, and never another admin's" {
  with_server(() => {
    body = `{"role":"agent","name":"ann"}`
    issued = admin().post("/keys", body)
    expect issued.status() == 201 and issued.text_at("key").size >= 32
    expect anonymous().post("/keys", body).status() == 401
    expect with_key("supervisor", "sue").post("/keys", body).status() == 403
    expect admin().post("/keys", `{"role":"admin","name":"ann"}`).status() == 400
    expect admin().post("/keys", `{"role":"agent","name":"a/b"}`).status() == 400
  })
}

test "a key works until it's replaced or revoked" {
  with_server(() => {
    // A key that's known gets 403 from an admin's route, and one that isn't gets 401.
    first = with_key("agent", "ann")
    expect first.get("/keys").status() == 403

    second = with_key("agent", "ann")
    expect first.get("/keys").status() == 401 and second.get("/keys").status() == 403
    expect admin().get("/keys").body == `{"keys":[{"role":"agent","name":"ann"}]}`

    expect admin().delete("/keys/feed/ann").status() == 404
    expect admin().delete("/keys/agent/ann").status() == 204
    expect second.get("/keys").status() == 401
  })
}

test "a post that's still arriving when its key is replaced or revoked saves nothing" {
  is_replaced = each(true, false)

  // `State.check_caller` refuses a quick post. The server library refuses a slow one before that.
  (arrives_in, status) = each((500ms, 401), (10s, 503))
  with_center((feed, sue) => {
    (posted, _) = tasks.all(
      () => post_part(feed.with_slow_body(arrives_in), 2),
      () => {
        wait(arrives_in / 2)
        if is_replaced {
          _ = with_key("feed", "phones")
        } else {
          expect admin().delete("/keys/feed/phones").status() == 204
        }
      },
    )

    expect posted.status() == status and sue.get("/calls/c1").status() == 404
  })
}

test "each role can use its own routes, and no others" {
  with_server(() => {
    feed = with_key("feed", "phones")
    load_two_teams(feed)
    call = leg("ann", "red", :february(1)).finish()
    change = flight_change("delay", :february(1)).finish()

    // The feed that's named "bo" shows that a name is not enough to see Bo's figures.
    callers = [
      ("admin", admin()),
      ("feed", with_key("feed", "bo")),
      ("supervisor", with_key("supervisor", "sue")),
      ("ann", with_key("agent", "ann")),
      ("bo", with_key("agent", "bo")),
    ]

    for (allowed, method, path, body) in [
      ("admin", "POST", "/keys", `{"role":"agent","name":"cy"}`),
      ("admin", "GET", "/keys", ""),
      ("admin", "DELETE", "/keys/agent/cy", ""),
      ("feed", "PUT", "/calls/c1", call),
      ("feed", "PUT", "/calls/c1/transfers/t1", call),
      ("feed", "PUT", "/calls/c1/reason", `{"reason":"seat"}`),
      ("feed", "PUT", "/calls/c1/outcome", `{"outcome":"refused"}`),
      ("feed", "PUT", "/bookings/A/flight-changes/f1", change),
      ("supervisor", "GET", "/calls/c1", ""),
      ("supervisor", "GET", "/calls/c1/problem", ""),
      ("supervisor", "GET", "/bookings/A/problems", ""),
      ("supervisor", "GET", "/reports/teams", ""),
      ("supervisor", "GET", "/reports/answers", ""),
      ("supervisor", "GET", "/reports/agents", ""),
      ("supervisor", "GET", "/reports/calls?agent=ann", ""),
      ("supervisor ann", "GET", "/reports/agents/ann", ""),
      ("supervisor bo", "GET", "/reports/agents/bo", ""),
      ("supervisor", "GET", "/reports/agents/Ann", ""),
      ("supervisor ann", "GET", "/reports/agents/ann/calls", ""),
      ("supervisor bo", "GET", "/reports/agents/bo/calls", ""),
    ] {
      expect anonymous().call(method, path, body).status() == 401
      for (who, client) in callers {
        status = client.call(method, path, body).status()
        expect if allowed.words().has(who) { 200 <= status <= 204 } else { status == 403 }
      }
    }
  })
}

test "an agent's list has the calls that they answer for, and nothing of anyone else's" {
  with_center((feed, sue) => {
    ann = with_key("agent", "ann")
    load_three_agents(feed)
    path = "/reports/agents/ann/calls"
    own = ann.get(path)
    expect own.int_at("total") == 5 and ids(own) == "f1 a3 c1 d1 a1"
    expect own.json_at("calls.4")
      == `{"id":"a1","booking":"A",`
        + `"started_at":"2026-11-02T10:00:00.000Z","agent":"ann","team":"red","reason":"refund",`
        + `"outcome":"told_to_wait","minutes":5.0,"verdict":"called_again","first":true,`
        + `"after_disruption":false,"handed_over":false,"rang_again":true}`
    for field in ["problem", "minutes_with_later_calls", "next_call"] {
      expect not own.body.contains(field)
    }

    expect ids_on_all_pages(ann, "{path}?team=red&limit=1").join(" ") == "a3 c1 d1 a1"

    post(feed, "/calls/a2", leg("di", "blue", :november(4), "10:00", "10:09"))
    post_outcome(feed, "a2", "refused")

    expect ann.get(path).body == own.body
    expect sue.get(path).body == own.body
  })
}

// Something about Bo that's none of Ann's business. In `load_two_teams` he took c1, which followed
// up her c0, and c5, which was for the same reason as hers.
type Secret =
  | takes_another_call
  | takes_a_call_on_her_booking
  | is_rung_again
  | talks_for_longer
  | gives_another_answer
  | was_someone_else
  | has_a_flight_canceled

fn post_secret(feed: TestClient, secret: Secret) -> Reply {
  (id, booking, agent, day, until) = match secret {
    :takes_another_call => ("extra", "Z", "bo", 2, "10:07")
    :takes_a_call_on_her_booking => ("other_topic", "A", "bo", 2, "10:07")
    :is_rung_again => ("extra", "C", "cy", 3, "10:07")
    :talks_for_longer => ("c5", "C", "bo", 2, "10:50")
    :was_someone_else => ("c1", "A", "cy", 3, "10:10")
    :gives_another_answer => return feed.put("/calls/c1/outcome", `{"outcome":"refused"}`)
    :has_a_flight_canceled => {
      change = flight_change("cancellation", :february(1))
      return feed.put("/bookings/C/flight-changes/f1", change.finish())
    }
  }

  call = leg(agent, "green", :february(day), "10:00", until)
  feed.put("/calls/{id}", call.put("booking", booking).finish())
}

test "nothing that an agent can ask for gives away another agent's figures" {
  set_time_limit(120s)
  secret = each(Secret.all)
  two_worlds.run(
    scene => with_server(scene),
    worlds => {
      (feed, sue, ann) =
        (with_key("feed", "phones"), with_key("supervisor", "sue"), with_key("agent", "ann"))
      load_two_teams(feed)
      post_reason(feed, "extra", "refund")
      post_reason(feed, "other_topic", "seat")
      _ = worlds.secretly(
        owner: sue,
        outsiders: [ann, anonymous()],
        () => post_secret(feed, secret),
      )

      expect ann.get("/reports/agents/ann").int_at("calls_handled") == 4
      worlds.also_get([
        "/reports/teams",
        "/reports/agents/bo",
        "/reports/agents/cy",
        "/reports/agents/ann?from=2027-02-02&to=2027-02-02",
        "/reports/agents/ann/calls?limit=1",
        "/reports/agents/bo/calls",
      ])
    },
  )
}
