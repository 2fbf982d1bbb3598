// A call, and how it's put together from what was posted about it.
import json { Json }
import ./codes { Outcome, Reason }
import ./names { Booking, Name, Team }

// One agent's time on a call.
pub data Leg { agent: Name, team: Team, started_at: Moment, ended_at: Moment }
  where started_at <= ended_at, "can't end before it starts",
    ended_at - started_at <= 24h, "can't last more than a day"

pub Leg is Json

// `id` is the phone system's.
pub data Transfer { id: Name, leg: Leg }

// What has been posted about one call. Its parts may arrive in any order, so any may be missing.
pub data Posted {
  first_leg: Leg? = none,
  booking: Booking? = none,
  transfers: List<Transfer> = [],  // A Map would double the memory that a stored row takes.
  reason: Reason? = none,
  outcome: Outcome? = none,
}

// Adds a transfer, or replaces the one that has its id.
pub fn Posted.put_transfer(edit self, transfer: Transfer) {
  @transfers.retain(other => other.id != transfer.id)
  @transfers.push(transfer)
}

pub fn Posted.has_parts_of(self, other: Posted) -> Bool {
  (other.first_leg is none or @first_leg is not none)
    and (other.reason is none or @reason is not none)
    and (other.outcome is none or @outcome is not none)
    and other.transfers.all(theirs => @transfers.any(ours => ours.id == theirs.id))
}

pub fn Posted.repeats_a_transfer(self) -> Bool {
  any j in 0..@transfers.size {
    any i in 0..j { @transfers[i].id == @transfers[j].id }
  }
}

// One call from a customer, however many agents it passed through. The agent of `last_leg` gave
// the answer, and the call ends when that leg does.
pub data Call {
  id: Text,
  booking: Booking?,
  reason: Reason?,
  outcome: Outcome?,
  started_at: Moment,
  legs: List<Leg>,
  last_leg: Leg,
} where started_at <= last_leg.ended_at

// Returns none until the call itself has been posted.
pub fn Posted.call(self, id: Str) -> Call? {
  claim (result is none) == (@first_leg is none)
  claim if result is some(call) and @first_leg is some(first) {
    call.id == id
      and call.booking == @booking
      and call.reason == @reason
      and call.outcome == @outcome
      and call.started_at == first.started_at
      and is_permutation(call.legs, [first] + @transfers.map(transfer => transfer.leg))
  }

  claim if result is some(call) {
    call.legs.has(call.last_leg) and every leg in call.legs { leg.ended_at <= call.ended_at() }
  }

  first = try @first_leg
  transfers = @transfers
    .map(transfer => transfer.leg)
    .sorted_by(leg => (leg.started_at, leg.ended_at, leg.agent[..], leg.team[..]))
  legs = [first] + transfers
  var last_leg = first
  for leg in legs {
    if leg.ended_at >= last_leg.ended_at { last_leg = leg }
  }

  Call {
    id,
    booking: @booking,
    reason: @reason,
    outcome: @outcome,
    started_at: first.started_at,
    legs,
    last_leg,
  }
}

pub fn Call.ended_at(self) -> Moment { @last_leg.ended_at }

pub fn Leg.length(self) -> Duration { @ended_at - @started_at }

// The time that agents spent on the call.
pub fn Call.handle_time(self) -> Duration { @legs.sum(leg => leg.length()) }
