// What a call has to be, given what was posted about it, for claims to use.
part of calls

// The transfers that had some length, and began within 24 hours of the first leg, before or after.
spec fn joining(first: Leg, transfers: [Transfer]) -> [Transfer] {
  transfers.filter(it => {
    it.leg.started_at != it.leg.ended_at and -24h <= it.leg.started_at - first.started_at <= 24h
  })
}

// Its details are the ones that were posted, and it begins with its first leg.
spec fn Call.is_as_posted(self, id: Str, posted: Posted, first: Leg) -> Bool {
  @id == id
    and @booking == posted.booking
    and @reason == posted.reason
    and @outcome == posted.outcome
    and @started_at == first.started_at
}

// Its legs are the first one and those of the transfers that joined it, each once.
spec fn Call.is_made_of(self, first: Leg, joined: [Transfer]) -> Bool {
  is_permutation(@legs, [first] + joined.map(transfer => transfer.leg))
    // This only adds their order. It shares `legs_of` with the code, so it can't stand in for the
    // above.
    and @legs == [first] + legs_of(joined)
}

// It doesn't end until all of its legs have, and the last agent on it answers for it.
spec fn Call.is_finished_by_last_leg(self, joined: [Transfer]) -> Bool {
  (every leg in @legs { leg.ended_at <= @ended_at() })
    // Of the agents who stayed to the end, that's the last in `legs`.
    and (any last in 0..@legs.size {
      @legs[last] == @last_leg
        and every i in last + 1..@legs.size { @legs[i].ended_at < @last_leg.ended_at }
    })
    // So if a transfer lasts to the end, it's the latest such one to begin.
    and every transfer in joined {
      if transfer.leg.ended_at >= @last_leg.ended_at {
        joined.any(it => it.leg == @last_leg) and transfer.leg.started_at <= @last_leg.started_at
      }
    }
}

// An agent who never spoke to the customer has no part in a call that was transferred to them, and
// whatever is posted under its id, a call can't be stretched over weeks.
spec fn Call.is_unharmed_by_stray_transfers(self) -> Bool {
  (every i in 1..@legs.size { @legs[i].started_at < @legs[i].ended_at })
    and @ended_at() - @started_at <= 48h
}
