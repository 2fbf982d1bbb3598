// What the scenes share. A scene runs the real server on a simulated network, disk and clock.
import json
import server/scenarios { Reply, TestClient, as_user }
import ../main

const admin_token = "an-admin-token-for-tests"

// Each of `settings` is a variable, as in "FOLLOW_UP_DAYS=2". If `autostart` is false, the scene
// has to start the server itself.
pub fn with_server(settings: [Str] = [], autostart: Bool = true, scene: fn()) {
  admins = "ADMIN_TOKENS=root:{admin_token}"
  scenarios.run(main.main, autostart, settings: [admins[..]] + settings, scene)
}

// Runs a scene that's given a feed, and the supervisor Sue.
pub fn with_center(settings: [Str] = [], scene: fn(TestClient, TestClient)) {
  with_server(settings, () => scene(with_key("feed", "phones"), with_key("supervisor", "sue")))
}

pub const slow_payments: List<Str> = ["PAYMENT_FOLLOW_UP_DAYS=21"]

pub fn admin() -> TestClient {
  as_user("root").with_header("authorization", "Bearer {admin_token}")
}

pub fn with_key(role: Str, name: Str) -> TestClient {
  issued = admin().post("/keys", json.object().put("role", role).put("name", name).finish())
  as_user(name).with_header("authorization", "Bearer {issued.text_at("key")}")
}

// A day of October or November 2026, or of February or March 2027. A scene begins on the 1st of
// March just after 09:00, so only the windows of February's and March's calls can be open.
pub type Day = october(Int) | november(Int) | february(Int) | march(Int)

// `time_of_day` is in UTC, and may leave out its seconds, as "10:00" does.
pub fn at(day: Day, time_of_day: Str) -> Text {
  date = match day {
    :october(number) => "2026-10-{number.zero_pad(2)}"
    :november(number) => "2026-11-{number.zero_pad(2)}"
    :february(number) => "2027-02-{number.zero_pad(2)}"
    :march(number) => "2027-03-{number.zero_pad(2)}"
  }

  "{date}T{time_of_day}{if time_of_day.size == 5 { ":00" } else { "" }}Z"
}

// The body of a call or a transfer.
pub fn leg(agent: Str, team: Str, day: Day, from: Str = "10:00", to: Str = "10:05") -> json.Writer {
  leg_between(agent, team, at(day, from), at(day, to))
}

// The same, for a leg that runs into another day, or whose times are oddly written.
pub fn leg_between(agent: Str, team: Str, started_at: Str, ended_at: Str) -> json.Writer {
  json.object()
    .put("agent", agent)
    .put("team", team)
    .put("started_at", started_at)
    .put("ended_at", ended_at)
}

// The body of a flight change that's announced at that time.
pub fn flight_change(
  kind: Str,
  day: Day,
  time_of_day: Str = "10:00",
  flight: Str = "XY12",
) -> json.Writer {
  json.object().put("flight", flight).put("kind", kind).put("announced_at", at(day, time_of_day))
}

// Sends a post that has to be accepted.
pub fn post(feed: TestClient, path: Str, body: json.Writer) {
  expect feed.put(path, body.finish()).status() == 204
}

pub fn post_reason(feed: TestClient, id: Str, reason: Str) {
  post(feed, "/calls/{id}/reason", json.object().put("reason", reason))
}

pub fn post_outcome(feed: TestClient, id: Str, outcome: Str) {
  post(feed, "/calls/{id}/outcome", json.object().put("outcome", outcome))
}

// Posts a call's first leg, its reason and any outcome.
pub fn post_call(
  feed: TestClient,
  id: Str,
  booking: Str,
  reason: Str,
  day: Day,
  from: Str = "10:00",
  to: Str = "10:05",
  agent: Str = "ann",
  team: Str = "red",
  outcome: Str? = none,
) {
  post(feed, "/calls/{id}", leg(agent, team, day, from, to).put("booking", booking))
  post_reason(feed, id, reason)
  if outcome is some(given) { post_outcome(feed, id, given) }
}

// The JSON of some fields of one object in a reply, with spaces between.
pub fn fields(reply: Reply, object: Str, names: [Str]) -> Text {
  names.map(name => reply.json_at("{object}.{name}")).join(" ")
}

// The id and verdict of each of a booking's calls, problem by problem.
pub fn verdicts(sue: TestClient, booking: Str) -> List<Text> {
  listed = json.parse(sue.get("/bookings/{booking}/problems").body)
  listed.at("problems").items().map(problem => {
    problem.at("calls")
      .items()
      .map(call => "{call.at("id").text()} {call.at("verdict").text()}")
      .join(", ")
  })
}

// The ids on a page of calls, with spaces between.
pub fn ids(page: Reply) -> Text {
  List.filled_by(page.int_at("calls.size"), i => page.text_at("calls.{i}.id")).join(" ")
}

// Follows `next` to the end. `path` has to have a query.
pub fn ids_on_all_pages(client: TestClient, path: Str) -> List<Text> {
  var shown = List<Text>(), page = client.get(path)
  loop {
    for id in ids(page).words() { shown.push(id) }
    if page.json_at("next") == "null" { return shown }
    page = client.get("{path}&after={page.text_at("next")}")
  }
}

// `name` is the field or the parameter that the refusal has to blame.
pub fn expect_refused(reply: Reply, name: Str) {
  expect reply.status() == 400 and reply.text_at("message").starts_with("{name}: ")
}
