// The routes that the phone and booking systems post to. Each is a PUT under the sender's own id,
// so sending it again changes nothing, and sending it with other values corrects it.
import error
import format
import json { Json }
import server/http { Request, Response }
import server/verbs { Verbs }
import ./access { Feed }
import ./calls { Leg, Posted, Transfer }
import ./codes { Outcome, Reason }
import ./flights { FlightChange }
import ./names { Name, Reference, Team }
import ./periods { Period }
import ./state { database, State }

pub fn add_routes(edit router: http.Router<Text>) {
  router.write("PUT /calls/:id", put_call)
  router.write("PUT /calls/:id/transfers/:transfer_id", put_transfer)
  router.write("PUT /calls/:id/reason", put_reason)
  router.write("PUT /calls/:id/outcome", put_outcome)

  // allow(mass-assignment): every field of a flight change is the booking system's to set
  router.write("PUT /bookings/:reference/flight-changes/:id", put_flight_change)
}

// How far a sender's clock may be ahead of ours.
const clock_tolerance = 10m

// Only what has happened is posted. A later time is a mistake, such as a wrong time zone, and
// would put the event out of order with the rest.
fn refuse_future(field: Str, at: Moment, now: Moment) {
  if at > now + clock_tolerance {
    fail error.with_field(error.bad_request("is in the future", code: "in_the_future"), field)
  }
}

// A report with no `from` starts with the year 0, so an earlier call would be in none.
fn refuse_before_reports(started_at: Moment) {
  if started_at < Period {}.start() {
    fail error.with_field(
      error.bad_request("is before the year 0", code: "too_early"),
      "started_at",
    )
  }
}

// Changes one part of a call, and keeps whatever else has been posted about it.
fn update_call<E>(edit state: State, id: Str, change: fn(edit Posted) fails E) {
  var posted = state.calls.get(id) else Posted {}
  change(edit posted)
  state.calls.put(id, posted)
}

// A sender that doesn't know the booking leaves it out, which keeps the stored one. Null clears it.
data NewCall is Json { booking: Reference??, leg: format.Flat<Leg> }

fn put_call(feed: Feed, request: Request, id: Name, new: NewCall) -> Response {
  database.write(request, feed.caller, (state, tx) => {
    refuse_before_reports(new.leg.value.started_at)
    refuse_future("ended_at", new.leg.value.ended_at, tx.now)
    update_call(edit state, id, posted => {
      posted.first_leg = new.leg.value
      if new.booking is some(given) { posted.booking = given.map(it => names.booking(it)) }
    })

    http.empty(204)
  })
}

const max_transfers = 100

fn put_transfer(feed: Feed, request: Request, id: Name, transfer_id: Name, leg: Leg) -> Response {
  database.write(request, feed.caller, (state, tx) => {
    refuse_future("ended_at", leg.ended_at, tx.now)
    update_call(edit state, id, posted => {
      posted.put_transfer(Transfer { id: transfer_id, leg })
      if posted.transfers.size > max_transfers {
        fail error.conflict(
          "A call can have {max_transfers} transfers.",
          code: "too_many_transfers",
        )
      }
    })

    http.empty(204)
  })
}

data NewReason is Json { reason: Reason }

fn put_reason(feed: Feed, request: Request, id: Name, new: NewReason) -> Response {
  database.write(request, feed.caller, (state, _) => {
    update_call(edit state, id, posted => posted.reason = new.reason)
    http.empty(204)
  })
}

data NewOutcome is Json { outcome: Outcome }

fn put_outcome(feed: Feed, request: Request, id: Name, new: NewOutcome) -> Response {
  database.write(request, feed.caller, (state, _) => {
    update_call(edit state, id, posted => posted.outcome = new.outcome)
    http.empty(204)
  })
}

fn put_flight_change(
  feed: Feed,
  request: Request,
  reference: Reference,
  id: Name,
  change: FlightChange,
) -> Response {
  database.write(request, feed.caller, (state, tx) => {
    refuse_future("announced_at", change.announced_at, tx.now)
    state.flight_changes.put((Text(names.booking(reference)), id), change)
    http.empty(204)
  })
}
