// One feed posts 50,000 calls in a day to the built server, and gives each of the 150,000 posts an
// Idempotency-Key of its own.
import json
import tasks
import web
import ./harness { check, leg, put_call, put_reason, start, stop, with_key }

const calls = 50_000
const senders = 50

fn count_calls(reader: web.Client, path: Url) -> Int {
  json.parse(reader.get(path).body).at("total").int()
}

fn main() {
  var server = start(payment_days: "21")
  (feed, sue) = (with_key("feed", "phones"), with_key("supervisor", "sue"))
  _ = tasks.map_index(senders, sender => {
    for number in sender..calls by senders {
      put_call(feed, "c{number}", "c{number}", leg("ann", 1, 5m), has_keys: true)
    }
  })

  check("calls listed", count_calls(sue, "/reports/calls"), calls)
  stop(server)
  server = start(payment_days: "21")

  // A new key still works, and the oldest still keeps a late retry from undoing the correction.
  put_reason(feed, "c0", "seat", key: "c0-correction")
  put_reason(feed, "c0", "refund", key: "c0-reason")
  check("corrected calls", count_calls(sue, "/reports/calls?reason=seat"), 1)
  stop(server)
}
