// How a disruption starts a new problem, and how a booking's flight changes are shown.
import json
import server/scenarios { TestClient }
import ../flights { ChangeKind }
import ./helpers {
  fields, flight_change, post, post_call, slow_payments, verdicts, with_center, with_key,
}

with scenarios

test "a cancellation that's posted late still starts a new problem, on its own booking" {
  with_center((feed, sue) => {
    post_call(feed, "c1", "ABC123", "change_flight", :february(1), to: "10:04")
    post_call(feed, "c2", "ABC123", "rebooking", :february(3), to: "10:10")
    post(feed, "/bookings/ABC1234/flight-changes/f1", flight_change("cancellation", :february(2)))
    early = flight_change("cancellation", :march(31)).finish()
    expect feed.put("/bookings/ABC123/flight-changes/f1", early).status() == 400
    expect sue.get("/calls/c2/problem").text_at("id") == "c1"

    post(feed, "/bookings/abc123/flight-changes/f1", flight_change("cancellation", :february(2)))
    problem = sue.get("/calls/c2/problem")
    expect problem.text_at("id") == "c2" and problem.text_at("disruption.kind") == "cancellation"
  })
}

test "a cancellation that's posted under the wrong booking has to be withdrawn there" {
  with_center((feed, sue) => {
    for (id, booking, day) in [("d1", "D", 1), ("d2", "D", 3), ("e1", "E", 1), ("e2", "E", 3)] {
      post_call(feed, id, booking, "rebooking", :october(day))
    }

    post(feed, "/bookings/D/flight-changes/x1", flight_change("cancellation", :october(2)))
    expect verdicts(sue, "D") == ["d1 settled", "d2 settled"]
    expect verdicts(sue, "E") == ["e1 called_again, e2 settled"]

    post(feed, "/bookings/E/flight-changes/x1", flight_change("cancellation", :october(2)))
    expect verdicts(sue, "D") == ["d1 settled", "d2 settled"]
    expect verdicts(sue, "E") == ["e1 settled", "e2 settled"]

    post(feed, "/bookings/D/flight-changes/x1", flight_change("requested", :october(2)))
    expect verdicts(sue, "D") == ["d1 called_again, d2 settled"]
    expect verdicts(sue, "E") == ["e1 settled", "e2 settled"]
  })
}

test "a cancellation that's announced up to 30 minutes after a call began has prompted it" {
  with_center((feed, sue) => {
    post_call(feed, "d1", "B", "change_flight", :november(2))
    post_call(feed, "d2", "B", "rebooking", :november(4))
    for time in ["10:01:00", "10:30:00"] {
      post(feed, "/bookings/B/flight-changes/f1", flight_change("cancellation", :november(4), time))
      expect verdicts(sue, "B") == ["d1 settled", "d2 settled"]
      expect sue.get("/calls/d1/problem").json_at("disruption") == "null"
      expect sue.get("/calls/d2/problem").text_at("disruption.announced_at")
        == "2026-11-04T{time}.000Z"
    }

    for (kind, time) in [
      ("cancellation", "10:30:01"),
      ("delay", "10:01:00"),
      ("diversion", "10:01:00"),
      ("schedule_change", "10:01:00"),
    ] {
      post(feed, "/bookings/B/flight-changes/f1", flight_change(kind, :november(4), time))
      expect verdicts(sue, "B") == ["d1 called_again, d2 settled"]
    }
  })
}

test "a cancellation just after the first of two calls began is the disruption of both problems" {
  with_center((feed, sue) => {
    post_call(feed, "d1", "B", "change_flight", :november(2))
    post_call(feed, "d2", "B", "rebooking", :november(4))
    post(
      feed,
      "/bookings/B/flight-changes/f1",
      flight_change("cancellation", :november(2), "10:20"),
    )
    expect verdicts(sue, "B") == ["d1 settled", "d2 settled"]

    (report, kind) = (sue.get("/reports/teams"), ["reason", "after_disruption", "problems"])
    expect fields(report, "kinds.0", kind) == `"change_flight" true 1`
    expect fields(report, "kinds.1", kind) == `"rebooking" true 1`
  })
}

test "a disruption marks a payment call's problem for no longer than any other" {
  with_center(slow_payments, (feed, sue) => {
    post(feed, "/bookings/G/flight-changes/f1", flight_change("schedule_change", :october(1)))
    post_call(feed, "g1", "g", "refund", :october(11))
    expect sue.get("/calls/g1/problem").json_at("disruption") == "null"
    expect sue.get("/reports/calls").json_at("calls.0.after_disruption") == "false"
  })
}

// The id and kind of each of a booking's flight changes.
fn changes_on(sue: TestClient, booking: Str) -> List<Text> {
  listed = json.parse(sue.get("/bookings/{booking}/problems").body)
  listed.at("flight_changes").items().map(it => "{it.at("id").text()} {it.at("kind").text()}")
}

test "a booking's flight changes show why two calls weren't linked" {
  with_center(slow_payments, (feed, sue) => {
    path = "/bookings/E/flight-changes"
    post_call(feed, "e1", "e", "refund", :october(1))
    post_call(feed, "e2", "e", "refund", :october(13))
    post(feed, "{path}/x2", flight_change("schedule_change", :october(4)))

    shown = sue.get("/bookings/E/problems")
    expect verdicts(sue, "E") == ["e1 settled", "e2 settled"]
    expect fields(shown, "problems", ["0.disruption", "1.disruption"]) == "null null"
    expect shown.json_at("flight_changes")
      == `[{"id":"x2","flight":"XY12","kind":"schedule_change",`
        + `"announced_at":"2026-10-04T10:00:00.000Z"}]`

    post(feed, "{path}/x1", flight_change("requested", :october(4)))
    post(feed, "{path}/x3", flight_change("requested", :october(2)))

    for booking in ["E", "e"] {
      expect changes_on(sue, booking) == ["x3 requested", "x1 requested", "x2 schedule_change"]
    }

    post(feed, "{path}/x2", flight_change("requested", :october(4)))
    expect changes_on(sue, "E") == ["x3 requested", "x1 requested", "x2 requested"]
    expect verdicts(sue, "E") == ["e1 called_again, e2 settled"]
  })
}

test "a booking with no calls still shows its flight changes, and only to a supervisor" {
  with_center(slow_payments, (feed, sue) => {
    post(feed, "/bookings/F/flight-changes/f1", flight_change("cancellation", :october(1)))
    expect verdicts(sue, "F").is_empty() and changes_on(sue, "F") == ["f1 cancellation"]
    expect sue.get("/bookings/G/problems").body == `{"problems":[],"flight_changes":[]}`

    ann = with_key("agent", "ann")
    for booking in ["F", "G"] {
      expect ann.get("/bookings/{booking}/problems").status() == 403
    }
  })
}

// A post of a flight change. One booking's reference begins with the other's, and few ids and days
// make corrections and ties common.
data Announcement { is_longer: Bool, in_capitals: Bool, id: ChangeId, kind: ChangeKind, week: Week }
type ChangeId = x9 | x10 | y
type Week = Int where 0 <= it <= 3

test "a booking shows each of its own flight changes once, as last posted, in order" (
  posts: [Announcement; 12],
  has_call: Bool,
) {
  with_center((feed, sue) => {
    if has_call { post_call(feed, "c1", "A", "refund", :november(10)) }

    var last_posted = Map<(Text, Text), (Week, Text)>()
    for number, it in posts {
      booking: Text = if it.is_longer { "ab" } else { "a" }
      reference = if it.in_capitals { booking.upper_ascii() } else { booking }
      change = flight_change(it.kind.name, :november(1 + 7 * it.week), "10:00:00.000", "XY{number}")
      post(feed, "/bookings/{reference}/flight-changes/{it.id.name}", change)
      last_posted[(booking, it.id.name)] =
        (it.week, "\{\"id\":\"{it.id.name}\",{change.finish()[1..]}")
    }

    for booking in ["a", "ab"] {
      wanted = last_posted.entry_list()
        .filter(it => it.key.0 == booking)
        .sorted_by(it => (it.value.0, it.key.1[..]))
      expect sue.get("/bookings/{booking}/problems").json_at("flight_changes")
        == "[{wanted.map(it => it.value.1).join(",")}]"
    }
  })
}
