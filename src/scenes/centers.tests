// Sets of calls that the scenes of several rules start from.
import server/scenarios { Reply, TestClient }
import ./helpers { flight_change, leg, post, post_call }

// Nine calls in February, c0 to c8. Red's are short, but two of its three customers ring again.
pub fn load_two_teams(feed: TestClient) {
  for number, (day, booking, reason, team, to, outcome) in [
    (1, "A", "refund", "red", "10:02", "told_to_wait"),
    (3, "A", "refund", "blue", "10:10", "completed"),
    (1, "B", "refund", "red", "10:02", "told_to_wait"),
    (2, "B", "voucher", "red", "10:03", "told_to_wait"),
    (4, "B", "refund", "blue", "10:09", "completed"),
    (2, "C", "refund", "blue", "10:08", "completed"),
    (2, "D", "change_flight", "red", "10:05", "completed"),
    (5, "D", "rebooking", "blue", "10:20", "completed"),  // after the cancellation
    (27, "E", "seat", "blue", "10:04", "refused"),        // in its window still
  ] {
    agent = if team == "red" { "ann" } else { "bo" }
    post_call(
      feed,
      "c{number}",
      booking,
      reason,
      :february(day),
      to: to,
      agent: agent,
      team: team,
      outcome: outcome,
    )
  }

  post(feed, "/bookings/D/flight-changes/f1", flight_change("cancellation", :february(4), "18:00"))
}

// Nine calls in November, by Ann, Bo and Cy. A cancellation prompts c2, d1 has no booking or
// reason, e1 is handed over to Bo, and Ann has changed teams by f1.
pub fn load_three_agents(feed: TestClient) {
  for (id, booking, day, agent, team, reason, outcome) in [
    ("a1", "A", 2, "ann", "red", "refund", "told_to_wait"),
    ("a2", "A", 4, "bo", "blue", "voucher", "told_to_wait"),
    ("a3", "A", 6, "ann", "red", "refund", "completed"),
    ("b1", "B", 2, "cy", "red", "refund", "completed"),
    ("c1", "C", 3, "ann", "red", "change_flight", "explained"),
    ("c2", "C", 5, "bo", "blue", "rebooking", "completed"),
    ("e1", "E", 5, "ann", "red", "refund", "refused"),
    ("f1", "F", 7, "ann", "blue", "refund", "completed"),
  ] {
    post_call(feed, id, booking, reason, :november(day), agent: agent, team: team, outcome: outcome)
  }

  post(feed, "/calls/d1", leg("ann", "red", :november(3)))
  post(feed, "/calls/e1/transfers/t1", leg("bo", "blue", :november(5), "10:05", "10:15"))
  post(feed, "/bookings/C/flight-changes/f1", flight_change("cancellation", :november(4)))
}

// Sends one of the five things that are posted about the call c1.
pub fn post_part(feed: TestClient, part: Int) -> Reply {
  match part {
    0 => feed.put("/calls/c1/reason", `{"reason":"refund"}`)
    1 => feed.put("/calls/c1/outcome", `{"outcome":"told_to_wait"}`)
    2 => feed.put("/calls/c1", leg("ann", "red", :february(1)).finish())
    else => {
      transfer = leg("agent{part}", "red", :february(1), "10:05", "10:0{part + 3}")
      feed.put("/calls/c1/transfers/t{part}", transfer.finish())
    }
  }
}
