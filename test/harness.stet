// What the scripts share: running the built server, and calling it.
import exec
import json
import settings
import system
import web

const admin_token: Literal = "an-admin-token-for-this-script"

// Starts the server, and waits until it says that it's ready.
pub fn start(payment_days: system.Setting = "") -> exec.Child {
  program = settings.program("PROGRAM") else panic("PROGRAM isn't set")
  options = exec.Start {
    output: :pipe,
    settings: [
      exec.EnvVar { name: "ADMIN_TOKENS", value: "root:{admin_token}" },
      exec.EnvVar { name: "PAYMENT_FOLLOW_UP_DAYS", value: payment_days },
    ],
    overrides: exec.any_environment(),
  }

  :started(server) = exec.start(program, options) else panic("the server didn't start")
  if Exec.stream(server, :output)?.next() is none { panic("the server didn't start") }
  server
}

pub fn stop(server: exec.Child) {
  if exec.stop(server, :term, 10s) is not :exited(0) { panic("the server didn't stop cleanly") }
}

fn client(token: Str) -> web.Client {
  url = settings.url("URL") else panic("URL isn't set")
  web.Client { site: web.site(url), auth: web.bearer_from_secret(copy token, url) }
}

data Issued is json.Json { key: Text }

pub fn with_key(role: Str, name: Str) -> web.Client {
  holder = json.object().put("role", role).put("name", name).finish()
  client(client(admin_token).post_json<Issued>("/keys", holder).key)
}

pub fn leg(name: Str, day: Int, length: Duration) -> json.Writer {
  started_at = Moment.epoch() + day * 24h
  json.object()
    .put("agent", name)
    .put("team", name)
    .put("started_at", started_at)
    .put("ended_at", started_at + length)
}

// Sends a post that has to be accepted, with `key` as its Idempotency-Key if there is one.
pub fn put(feed: web.Client, path: Url, take body: json.Writer, key: Text? = none) {
  text = body.finish()
  plain = web.Request { method: "PUT", body: :json(text) }
  reply = if key is some(given) {
    feed.request(path, web.Request {
      ..plain,
      headers: [("idempotency-key", given)],
      effect: :once,
    })
  } else {
    feed.request(path, plain)
  }

  check("a post's status", reply.status, 204)
}

pub fn put_reason(feed: web.Client, id: Str, reason: Str, key: Text? = none) {
  put(feed, "/calls/{id}/reason", json.object().put("reason", reason), key)
}

// Posts a call about a refund. With `has_keys`, its three posts have Idempotency-Keys, such as
// "c1-reason".
pub fn put_call(
  feed: web.Client,
  id: Str,
  booking: Str,
  take first_leg: json.Writer,
  has_keys: Bool = false,
) {
  put(
    feed,
    "/calls/{id}",
    first_leg.put("booking", booking),
    if has_keys { "{id}-call" } else { none },
  )
  put_reason(feed, id, "refund", if has_keys { "{id}-reason" } else { none })
  outcome = json.object().put("outcome", "told_to_wait")
  put(feed, "/calls/{id}/outcome", outcome, if has_keys { "{id}-outcome" } else { none })
}

pub fn check(what: Str, found: Int, wanted: Int) {
  if found != wanted { panic("{what} is {found}, and should be {wanted}") }
}
