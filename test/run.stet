// Runs the built server on real sockets and files, with the largest calls that its limits allow and
// a few thousand ordinary ones, and kills it before reading the reports.
import exec
import json
import tasks
import web
import ./harness { check, leg, put, put_call, start, stop, with_key }

const bookings = 2000
const senders = 20

// Every customer rings twice, and one in four has a flight canceled in between.
fn put_booking(feed: web.Client, number: Int) {
  for day in [1, 3] {
    put_call(feed, "c{number}-{day}", "B{number}", leg("ann", day, 5m))
  }

  if number % 4 == 0 {
    change = json.object().put("flight", "XY12").put("kind", "cancellation")
    put(
      feed,
      "/bookings/B{number}/flight-changes/f1",
      change.put("announced_at", Moment.epoch() + 48h),
    )
  }
}

fn count_problems(reader: web.Client) -> Int {
  json.parse(reader.get("/reports/teams").body).at("center").at("problems").int()
}

// Follows `next` through the largest pages, and returns how many different calls they showed.
fn count_listed(reader: web.Client, path: Url) -> Int {
  var ids = Set<Text>(), page = json.parse(reader.get("{path}?limit=500").body)
  loop {
    for call in page.at("calls").items() {
      id = call.at("id").text()
      if ids.has(id) { panic("a call is on two pages") }
      ids.add(id)
    }

    next = page.at("next").opt_text() else break
    page = json.parse(reader.get("{path}?limit=500&after={next}").body)
  }

  check("a list's total", page.at("total").int(), ids.size)
  ids.size
}

fn main() {
  var server = start()
  (feed, sue) = (with_key("feed", "phones"), with_key("supervisor", "sue"))
  longest = "x".repeat(128)
  put_call(feed, longest, longest, leg(longest, 1, 24h))
  put_call(feed, "misdated", longest, leg(longest, 1, 24h))
  for number in 0..100 {
    put(feed, "/calls/{longest}/transfers/{number.zero_pad(128)}", leg(longest, 2, 24h))
    put(feed, "/calls/misdated/transfers/{number.zero_pad(128)}", leg(longest, 3 + number, 24h))
  }

  _ = tasks.map_index(senders, sender => {
    for number in sender..bookings by senders {
      put_booking(feed, number)
      change = json.object().put("flight", longest).put("kind", "requested")
      put(
        feed,
        "/bookings/{longest}/flight-changes/{number.zero_pad(128)}",
        change.put("announced_at", Moment.epoch()),
      )
    }
  })

  _ = exec.stop(server, :kill, 0s)
  server = start()

  // The misdated call is the first of the two, since it ends sooner.
  problem = json.parse(sue.get("/calls/{longest}/problem").body)
  check("transfers set aside", problem.at("calls").item(0).at("set_aside").items().count(), 100)
  check("the largest call's legs", problem.at("calls").item(1).at("legs").items().count(), 101)

  booking = json.parse(sue.get("/bookings/{longest}/problems").body)
  check("flight changes", booking.at("flight_changes").items().count(), bookings)

  teams = json.parse(sue.get("/reports/teams").body)
  check("problems", teams.at("center").at("problems").int(), bookings + bookings / 4 + 1)
  check("repeats", teams.at("center").at("called_again").int(), bookings - bookings / 4 + 1)

  answers = json.parse(sue.get("/reports/answers").body)
  check("calls", answers.at("answers").item(0).at("calls").int(), 2 * bookings + 2)

  ann = with_key("agent", "ann")
  own = json.parse(ann.get("/reports/agents/ann").body)
  check("Ann's calls", own.at("calls_handled").int(), 2 * bookings)

  agents = json.parse(sue.get("/reports/agents?team={longest}").body)
  check("the longest name's problems", agents.at("agents").item(0).at("problems").int(), 1)

  check("calls listed", count_listed(sue, "/reports/calls"), 2 * bookings + 2)
  check("Ann's calls listed", count_listed(ann, "/reports/agents/ann/calls"), 2 * bookings)
  check("the largest calls listed", count_listed(sue, "/reports/agents/{longest}/calls"), 2)
  first_page = json.parse(sue.get("/reports/calls").body)
  check("a page's default size", first_page.at("calls").items().count(), 100)

  // A year later, every customer rings a third time. Only the longest payment window links that.
  _ = tasks.map_index(senders, sender => {
    for number in sender..bookings by senders {
      put_call(feed, "c{number}-late", "B{number}", leg("ann", 3 + 365, 5m))
    }
  })

  problems = teams.at("center").at("problems").int()
  check("problems with the late calls", count_problems(sue), problems + bookings)
  stop(server)
  server = start(payment_days: "365")
  check("problems with the longest payment window", count_problems(sue), problems)
  check("calls listed with that window", count_listed(sue, "/reports/calls"), 3 * bookings + 2)
  stop(server)
}
