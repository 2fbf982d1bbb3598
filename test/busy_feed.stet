// One feed posts 50,000 calls in a day to the built server, and gives each of the 150,000 posts an
// Idempotency-Key of its own.
import json
import tasks
import web
import ./harness { check, leg, start, stop, with_key }

const calls = 50_000
const senders = 50

fn put(feed: web.Client, key: Str, path: Url, take body: json.Writer) {
  reply = feed.request(path, web.Request {
    method: "PUT",
    headers: [("idempotency-key", key)],
    body: :json(body.finish()),
    effect: :once,
  })

  check("a post's status", reply.status, 204)
}

fn put_reason(feed: web.Client, key: Str, id: Str, reason: Str) {
  put(feed, key, "/calls/{id}/reason", json.object().put("reason", reason))
}

fn put_call(feed: web.Client, id: Str) {
  put(feed, "{id}-call", "/calls/{id}", leg("ann", 1, 5m).put("booking", id))
  put_reason(feed, "{id}-reason", id, "refund")
  put(feed, "{id}-outcome", "/calls/{id}/outcome", json.object().put("outcome", "completed"))
}

fn count_calls(reader: web.Client, path: Url) -> Int {
  json.parse(reader.get(path).body).at("total").int()
}

fn main() {
  var server = start(payment_days: "21")
  (feed, sue) = (with_key("feed", "phones"), with_key("supervisor", "sue"))
  _ = tasks.map_index(senders, sender => {
    for number in sender..calls by senders { put_call(feed, "c{number}") }
  })

  check("calls listed", count_calls(sue, "/reports/calls"), calls)
  stop(server)
  server = start(payment_days: "21")

  // A new key still works, and the oldest still keeps a late retry from undoing the correction.
  put_reason(feed, "c0-correction", "c0", "seat")
  put_reason(feed, "c0-reason", "c0", "refund")
  check("corrected calls", count_calls(sue, "/reports/calls?reason=seat"), 1)
  stop(server)
}
