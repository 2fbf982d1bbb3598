// The stored data, and the rules that every change follows.
import error
import server/saved_state { Tx }
import server/store
import ./access { Role }
import ./calls { Call, Posted, Transfer }
import ./flights { FlightChange }
import ./names { Booking, Name }

// The key itself is never stored. `hash` is its SHA-256 hash, in hex.
pub data IssuedKey { role: Role, name: Name, hash: Text }

pub data KeyIndexes { hash: store.Index<Text> }

pub KeyIndexes is store.Indexes<Text, IssuedKey> {
  fn add_keys(edit self, _holder: Text, key: IssuedKey) { @hash.add_unique(key.hash) }
}

pub data CallIndexes {
  booking: store.Index<Text>,
  started_at: store.Index<Moment>,
  agent_and_start: store.Index<(Text, Moment)>,
}

pub CallIndexes is store.Indexes<Text, Posted> {
  fn add_keys(edit self, _id: Text, posted: Posted) {
    // A call is found by its booking, its start and each of its agents, once it has been posted.
    claim every key: Text {
      @booking.has(key)
        == ((old @booking).has(key)
          or (posted.first_leg is not none
            and posted.booking is some(booking)
            and Text(booking) == key))
    }

    claim every key: Moment {
      @started_at.has(key) == ((old @started_at).has(key) or posted.first_leg?.started_at == key)
    }

    claim every key: (Text, Moment) {
      @agent_and_start.has(key)
        == ((old @agent_and_start).has(key)
          or (posted.first_leg is some(first)
            and first.started_at == key.1
            and (first.agent == key.0 or posted.transfers.any(it => it.leg.agent == key.0))))
    }

    first = posted.first_leg else return
    @started_at.add(first.started_at)
    agents = Set.of([first.agent] + posted.transfers.map(transfer => transfer.leg.agent))
    prove every name: Text {
      agents.has(name) == (first.agent == name or posted.transfers.any(it => it.leg.agent == name))
    }

    for agent in agents {
      invariant every key: (Text, Moment) {
        @agent_and_start.has(key)
          == ((old @agent_and_start).has(key)
            or (key.1 == first.started_at and agents.has(key.0) and not _rest.has(key.0)))
      }

      @agent_and_start.add((agent, first.started_at))
    }

    if posted.booking is some(booking) { @booking.add(Text(booking)) }
  }
}

pub type State {
  // By `access.holder_id`.
  pub keys: store.Table<Text, IssuedKey, store.InMemory, KeyIndexes> = store.Table(),

  // By the phone system's id.
  pub calls: store.Table<Text, Posted, store.InMemory, CallIndexes> = store.Table(),

  // By the booking, and the booking system's id for the change.
  pub flight_changes: store.Table<(Text, Text), FlightChange> = store.Table(),
}

pub State is store.Tables

pub const database = saved_state.Database<State>.new()

pub fn State.call(self, id: Str) -> Call? { (try @calls.get(id)).call(id) }

pub fn State.set_aside(self, call: Call) -> List<Transfer> {
  (@calls.get(call.id) else panic("a call is made from a stored row")).set_aside()
}

// Whether this is what's stored under its id.
pub spec fn State.has_call(self, call: Call) -> Bool {
  @calls.row(call.id) is some(posted) and posted.call(call.id) == call
}

pub spec fn State.has_change(self, booking: Booking, change: FlightChange) -> Bool {
  any key: (Text, Text) {
    key.0 == Text(booking) and @flight_changes.row(key) == change
  }
}

pub State is saved_state.Stored {
  // This runs after every change, whichever route made it. If a rule is broken, nothing is saved.
  fn rules(before: State, after: State, edit tx: Tx) {
    // A new table won't compile until it's listed here.
    State { keys, calls, flight_changes } = after

    by_admin = keys.all_changes(before.keys, (_, _, _) => tx.role == access.admin_code)
    tx.guard_rule("only an admin changes keys", by_admin)

    is_feed = tx.role == Role.feed.code
    tx.guard_rule(
      "only a feed changes calls",
      calls.all_changes(before.calls, (_, _, _) => is_feed),
    )

    tx.guard_rule(
      "only a feed changes flights",
      flight_changes.all_changes(before.flight_changes, (_, _, _) => is_feed),
    )

    nothing_lost = calls.all_changes(before.calls, (_, was, now) => {
      was is not some(earlier) or (now is some(later) and later.has_parts_of(earlier))
    })

    keeps_calls =
      tx.keeps_rule("a part of a call may be corrected, but is never lost", nothing_lost)
    proved require keeps_calls

    // A call that a lost cancellation had prompted would count against the previous agent.
    none_removed = flight_changes.all_changes(
      before.flight_changes,
      (_, was, now) => was is none or now is not none,
    )
    keeps_flights =
      tx.keeps_rule("a flight change may be corrected, but is never lost", none_removed)
    proved require keeps_flights

    no_repeats = calls.all_changes(before.calls, (_, was, now) => {
      now is not some(later)
        or not later.repeats_a_transfer()
        or (was is some(earlier) and earlier.repeats_a_transfer())
    })

    keeps_transfers_apart = tx.keeps_rule("a transfer is never stored twice", no_repeats)
    proved require keeps_transfers_apart
  }

  // A key may be revoked while a request that used it is still running.
  fn check_caller(self, user: saved_state.AppUser, _now: Moment) {
    hash = user.key_hash else return
    if @keys.get(user.id)?.hash != hash { fail error.new(401, code: "key_revoked") }
  }
}
