// These tests break each rule in `State.rules` on purpose. The routes never do, so nothing else
// would notice if a rule were weakened or removed.

// Returns whether the rules let a caller with this role code make the edit.
fn is_allowed(code: Int, make_edit: fn(edit State), before: State = State {}) -> Bool {
  var after = copy before, tx = saved_state.fake_tx("someone", Moment.epoch(), code)
  make_edit(edit after)
  saved_state.run_rules(before, after, edit tx)
  tx.broken_rule is none
}

test "only an admin changes keys" {
  code = each(0..=access.admin_code)
  key = IssuedKey { role: :agent, name: "ann", hash: "00" }
  expect is_allowed(code, state => state.keys.put("agent:ann", key)) == (code == access.admin_code)
}

test "only a feed changes calls" {
  code = each(0..=access.admin_code)
  expect is_allowed(code, state => state.calls.put("c1", Posted {})) == (code == Role.feed.code)
}

test "only a feed changes flights" {
  code = each(0..=access.admin_code)
  change = FlightChange { flight: "XY12", kind: :cancellation, announced_at: Moment.epoch() }
  allowed = is_allowed(code, state => state.flight_changes.put(("ABC123", "f1"), change))
  expect allowed == (code == Role.feed.code)
}

test "a part of a call may be corrected, but is never lost" {
  leg = calls.Leg {
    agent: "ann",
    team: "red",
    started_at: Moment.epoch(),
    ended_at: Moment.epoch(),
  }

  whole = Posted {
    first_leg: leg,
    transfers: [calls.Transfer { id: "t1", leg }],
    reason: :seat,
    outcome: :refused,
  }

  var before = State {}
  before.calls.put("c1", whole)

  feed = Role.feed.code
  expect is_allowed(
    feed,
    state => state.calls.put("c1", Posted { ..whole, reason: :refund }),
    before,
  )
  expect not is_allowed(feed, state => state.calls.remove("c1"), before)
  for less in [
    Posted { ..whole, first_leg: none },
    Posted { ..whole, transfers: [] },
    Posted { ..whole, reason: none },
    Posted { ..whole, outcome: none },
  ] {
    expect not is_allowed(feed, state => state.calls.put("c1", less), before)
  }
}

test "a flight change may be corrected, but is never lost" {
  key: (Text, Text) = ("ABC123", "f1")
  feed = Role.feed.code
  change = FlightChange {
    flight: "XY12",
    kind: each(flights.ChangeKind.all),
    announced_at: Moment.epoch(),
  }

  var before = State {}
  before.flight_changes.put(key, change)

  withdrawn = FlightChange { ..change, kind: :requested }
  expect is_allowed(feed, state => state.flight_changes.put(key, withdrawn), before)
  expect not is_allowed(feed, state => state.flight_changes.remove(key), before)
  expect not is_allowed(feed, state => state.flight_changes.clear(), before)
}

test "a transfer is never stored twice" {
  leg = calls.Leg {
    agent: "ann",
    team: "red",
    started_at: Moment.epoch(),
    ended_at: Moment.epoch(),
  }

  ids: List<Name> = ["t1", "t2", each("t1", "t2", "t3")]
  posted = Posted { transfers: ids.map(id => calls.Transfer { id, leg }) }
  expect is_allowed(Role.feed.code, state => state.calls.put("c1", posted)) == (ids[2] == "t3")
}
