// A search for requests that break the server. The scenes for each rule are in scenes/.
import server/access_test { Customer }
import server/request_search
import server/scenarios
import ./scenes/helpers {
  admin, flight_change, leg, post, post_call, post_outcome, with_key, with_server,
}

with scenarios

// There's one airline, so everything is shared, and only the roles differ.
fn set_up_center(name: Str) -> Customer {
  feed = with_key("feed", name)
  post_call(feed, name, name, "refund", :february(1), to: "10:04")
  transfer = leg(name, name, :february(1), "10:04", "10:09")
  post(feed, "/calls/{name}/transfers/t1", transfer)
  post_outcome(feed, name, "refused")
  post(feed, "/bookings/{name}/flight-changes/f1", flight_change("cancellation", :february(2)))

  (supervisor, agent) = (with_key("supervisor", name), with_key("agent", name))
  expect agent.get("/reports/agents/{name}").status() == 200
  expect supervisor.get("/bookings/{name}/problems").status() == 200
  expect supervisor.get("/calls/{name}/problem").status() == 200
  Customer { people: [admin(), feed, supervisor, agent] }
}

// This sends thousands of generated requests, and fails if one breaks a rule in state.stet, causes
// a panic or gets a 500.
test "no sequence of requests breaks a rule" (seed: request_search.Seed) {
  request_search.run(scene => with_server(scene), seed, set_up_center)
}
