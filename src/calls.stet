// A call, and how it's put together from what was posted about it.
part call_rules, proofs/calls

import json { Json }
import ./codes { Outcome, Reason }
import ./names { Booking, Name, Team }

// One agent's time on a call.
pub data Leg { agent: Name, team: Team, started_at: Moment, ended_at: Moment }
  where started_at <= ended_at, "can't end before it starts",
    ended_at - started_at <= 24h, "can't last more than a day"

pub Leg is Json

pub fn Leg.length(self) -> Duration { @ended_at - @started_at }

// `id` is the phone system's.
pub data Transfer { id: Name, leg: Leg }

// What has been posted about one call. Its parts may arrive in any order, so any may be missing.
pub data Posted {
  first_leg: Leg? = none,
  booking: Booking? = none,
  transfers: List<Transfer> = [],  // A Map would double the memory that a stored row takes.
  reason: Reason? = none,
  outcome: Outcome? = none,
}

// Adds a transfer, or replaces the one that has its id.
pub fn Posted.put_transfer(edit self, transfer: Transfer) {
  claim every other: Transfer {
    @transfers.has(other)
      == if other.id == transfer.id { other == transfer } else { (old @transfers).has(other) }
  }

  @transfers.retain(other => other.id != transfer.id)
  @transfers.push(transfer)
}

pub fn Posted.has_parts_of(self, other: Posted) -> Bool {
  (other.first_leg is none or @first_leg is not none)
    and (other.reason is none or @reason is not none)
    and (other.outcome is none or @outcome is not none)
    and other.transfers.all(theirs => @transfers.any(ours => ours.id == theirs.id))
}

pub fn Posted.repeats_a_transfer(self) -> Bool {
  any j in 0..@transfers.size {
    any i in 0..j { @transfers[i].id == @transfers[j].id }
  }
}

// One call from a customer, however many agents it passed through. `legs` begins with its first
// leg. The agent of `last_leg` gave the answer, and the call ends when that leg does.
pub data Call {
  id: Text,
  booking: Booking?,
  reason: Reason?,
  outcome: Outcome?,
  started_at: Moment,
  legs: List<Leg>,
  last_leg: Leg,
} where legs.size >= 1, started_at <= last_leg.ended_at

pub fn Call.ended_at(self) -> Moment { @last_leg.ended_at }

pub fn Call.is_payment(self) -> Bool { @reason is some(reason) and reason.is_payment() }

// A transfer within a team, or one that comes back to the first team, isn't a handover.
pub fn Call.is_handed_over(self) -> Bool { @last_leg.team != @legs[0].team }

// The time that agents spent on the call.
pub fn Call.handle_time(self) -> Duration { @legs.sum(leg => leg.length()) }

// A transfer that begins further than this from its call's first leg is set aside, since it was
// probably posted under the wrong id.
const transfer_reach = 24h

// One that ends at the moment that it begins never connected, and is set aside too.
fn Transfer.joins(self, first: Leg) -> Bool {
  @leg.length() > 0s and -transfer_reach <= @leg.started_at - first.started_at <= transfer_reach
}

// Returns none until the call itself has been posted.
pub fn Posted.call(self, id: Str) -> Call? {
  claim (result is none) == (@first_leg is none)
  claim if result is some(call) and @first_leg is some(first) {
    call.is_as_posted(id, self, first)
      and call.is_made_of(first, joining(first, @transfers))
      and call.is_finished_by_last_leg(joining(first, @transfers))
      and call.is_unharmed_by_stray_transfers()
  }

  first = try @first_leg
  joined = @transfers.filter(transfer => transfer.joins(first))
  legs = [first] + legs_of(joined)
  var last = 0
  for position, leg in legs {
    invariant every i in last + 1..position { legs[i].ended_at < legs[last].ended_at }

    if leg.ended_at >= legs[last].ended_at { last = position }
  }

  last_leg = legs[last]
  Call {
    id,
    booking: @booking,
    reason: @reason,
    outcome: @outcome,
    started_at: first.started_at,
    legs,
    last_leg,
  }
}

// The transfers that have no part in the call, in the order that they began. They're kept out of
// `Call`, so that no figure can be made from them.
pub fn Posted.set_aside(self) -> List<Transfer> {
  // Each stored transfer is either in the call or listed here.
  claim if @first_leg is some(first) {
    is_permutation(joining(first, @transfers) + result, @transfers)
  }

  first = @first_leg else return []
  @transfers
    .filter(transfer => not transfer.joins(first))
    .sorted_by(transfer => (transfer.leg.started_at, transfer.id[..]))
}

// The order has no ties, other than between legs that are the same.
fn legs_of(transfers: [Transfer]) -> List<Leg> {
  transfers
    .map(transfer => transfer.leg)
    .sorted_by(leg => (leg.started_at, leg.ended_at, leg.agent[..], leg.team[..]))
}
