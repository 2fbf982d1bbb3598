// What a repeated or corrected post changes, and that the order of posts doesn't matter.
import json
import random
import tasks
import server/scenarios { power_loss, start, wait }
import ../flights { ChangeKind }
import ./centers { post_part }
import ./helpers {
  fields, flight_change, leg, post, post_call, post_reason, verdicts, with_center, with_key,
}

with scenarios

test "an Idempotency-Key keeps a retry from undoing a correction for a day, even after a restart" {
  with_center((feed, sue) => {
    original = feed.with_header("idempotency-key", "original")
    expect post_part(feed, 2).status() == 204 and post_part(original, 0).status() == 204

    correction = feed.with_header("idempotency-key", "correction")
    post_reason(correction, "c1", "seat")
    power_loss()
    start([])
    wait(24h - 1m)
    expect post_part(original, 0).status() == 204
    expect sue.get("/calls/c1").text_at("reason") == "seat"
  })
}

test "a call that's posted again without its booking stays in its problem, and null clears it" {
  with_center((feed, sue) => {
    post_call(feed, "c1", "A", "refund", :november(2))
    post_call(feed, "c2", "A", "refund", :november(4))

    without_booking = leg("ann", "red", :november(4), "10:00", "10:06")
    post(feed, "/calls/c2", without_booking)
    expect verdicts(sue, "A") == ["c1 called_again, c2 settled"]
    expect sue.get("/calls/c1/problem").json_at("minutes") == "11.0"

    for body in [without_booking.raw("booking", "null"), without_booking] {
      post(feed, "/calls/c2", body)
      expect verdicts(sue, "A") == ["c1 settled"]
      expect sue.get("/calls/c2/problem").text_at("calls.0.verdict") == "untracked"
    }
  })
}

test "an id that's used again replaces the earlier call, and takes on its booking, reason and outcome" {
  with_center((feed, sue) => {
    post_call(feed, "a1", "A", "refund", :october(1), outcome: "refused")
    post(with_key("feed", "other_phones"), "/calls/a1", leg("di", "blue", :october(20)))

    listed = sue.get("/reports/calls")
    expect listed.int_at("total") == 1
    expect fields(listed, "calls.0", ["id", "agent", "team", "booking", "reason", "outcome"])
      == `"a1" "di" "blue" "A" "refund" "refused"`
    expect sue.get("/reports/agents/ann").int_at("calls_handled") == 0
    expect sue.get("/reports/calls?to=2026-10-19").int_at("total") == 0
  })
}

test "if two systems post a call at the same time, and one knows its booking, it has that booking" {
  with_center((feed, sue) => {
    bookings = with_key("feed", "bookings")
    call = leg("ann", "red", :february(1))
    statuses = simulate(
      only: [],
      () => tasks.all(
        () => bookings.put("/calls/c1", call.put("booking", "A").finish()).status(),
        () => feed.put("/calls/c1", call.finish()).status(),
      ),
    )

    expect statuses == (204, 204)
    expect sue.get("/calls/c1").json_at("booking") == `"A"`
  })
}

// What the feeds have to say about a call. Values are few, so that links and ties are common.
type Trip = a | b
type Person = ann | bo
type Subject = refund | voucher | seat
type Response = completed | refused
type Week = Int where 0 <= it <= 3
type Length = Int where 0 <= it <= 2
data Stint { agent: Person, team: Person, minutes: Length }

data Story {
  trip: Trip?,
  week: Week,
  first: Stint,
  transfers: [Stint; 2],
  is_misdated: [Bool; 2],
  subject: Subject,
  response: Response,
}

data Stories { calls: [Story; 4], changes: [(Week, ChangeKind); 3] }

// The path and body of each post that tells the stories. The paths are the same for any stories.
fn Stories.posts(self) -> List<(Text, Text)> {
  var posts = List<(Text, Text)>()
  for number, story in @calls {
    (path, day) = ("/calls/c{number}", 5 + 7 * story.week)
    posts.push((path, story.first.leg(day, 0).put("booking", story.trip?.name).finish()))
    posts.push(("{path}/reason", json.object().put("reason", story.subject.name).finish()))
    posts.push(("{path}/outcome", json.object().put("outcome", story.response.name).finish()))
    for position, transfer in story.transfers.first_items(number) {
      dated = if story.is_misdated[position] { day - 2 } else { day }
      posts.push(("{path}/transfers/t{position}", transfer.leg(dated, 1).finish()))
    }
  }

  for number, (week, kind) in @changes {
    change = flight_change(kind.name, :february(2 + 7 * week), flight: "XY{number}")
    posts.push(("/bookings/{Trip.all[number / 2].name}/flight-changes/f{number}", change.finish()))
  }

  posts
}

fn Stint.leg(self, day: Int, minute: Int) -> json.Writer {
  leg(@agent.name, @team.name, :february(day), "10:0{minute}", "10:0{minute + @minutes}")
}

// Sends each post up to three times, in any order. Only the last for each path has to be right.
fn jumbled(right: [(Text, Text)], wrong: [(Text, Text)], seed: u64) -> List<(Text, Text)> {
  var rng = random.new(seed), order = List<Int>()
  for i in 0..right.size { order.grow_by(1 + rng.below(3), i) }
  rng.shuffle(edit order)

  var posts = List<(Text, Text)>()
  for position, i in order {
    is_mistake = order[position + 1..].has(i) and rng.below(3) > 0
    posts.push(if is_mistake { wrong[i] } else { right[i] })
  }

  posts
}

// Every report and every problem, as a new server shows them after these posts.
fn shown_after(posts: [(Text, Text)], restarts: Bool) -> List<Text> {
  var shown = List<Text>()
  with_center((feed, sue) => {
    for (path, body) in posts { expect feed.put(path, body).status() == 204 }
    if restarts {
      power_loss()
      start([])
    }

    reports = [
      "teams", "answers", "agents", "agents/ann", "agents/bo", "agents/ann/calls", "calls",
    ].flat_map(name => ["/reports/{name}", "/reports/{name}?from=2027-02-12&to=2027-02-19"])
    bookings = Trip.all.map(trip => "/bookings/{trip.name}/problems")
    for path in reports + bookings + List.filled_by(4, number => "/calls/c{number}/problem") {
      reply = sue.get(path)
      expect reply.status() == 200
      shown.push(reply.body)
    }
  })

  shown
}

test "the order of posts, retries and corrections makes no difference to any reply" (
  truth: Stories,
  mistakes: Stories,
  seed: u64,
  restarts: Bool,
) {
  set_time_limit(120s)
  posts = truth.posts()
  expect shown_after(jumbled(posts, mistakes.posts(), seed), restarts) == shown_after(posts, false)
}

// A post about the call c1. Only the last two say anything of its booking.
type Post = another_part(Part) | no_booking(Stint) | null_booking(Stint) | booking(Stint, Trip)
type Part = Int where 0 <= it <= 4

test "a call keeps its booking until a post gives another, or null" (posts: [Post; 24]) {
  with_center((feed, sue) => {
    expect post_part(feed, 2).status() == 204

    var on: Trip? = none
    for next in posts {
      reply = match next {
        :another_part(part) => post_part(feed, part)
        :no_booking(stint) => feed.put("/calls/c1", stint.leg(1, 0).finish())
        :null_booking(stint) => {
          on = none
          feed.put("/calls/c1", stint.leg(1, 0).raw("booking", "null").finish())
        }
        :booking(stint, trip) => {
          on = trip
          feed.put("/calls/c1", stint.leg(1, 0).put("booking", trip.name).finish())
        }
      }

      expect reply.status() == 204
      shown = sue.get("/calls/c1")
      expect shown.json_at("booking") == json.encode(on.map(trip => trip.name.upper_ascii()))
      for trip in Trip.all {
        expect verdicts(sue, trip.name).size == if on == trip { 1 } else { 0 }
      }

      // The rest of the post replaces what was there.
      if next is :no_booking(stint) | :null_booking(stint) | :booking(stint, _) {
        expect shown.json_at("legs.0") == stint.leg(1, 0).finish().replace(":00Z", ":00.000Z")
      }
    }
  })
}
