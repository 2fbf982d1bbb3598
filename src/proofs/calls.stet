// Why a call depends only on which transfers joined it.
part of calls

// A call is the same in whatever order its transfers arrived, and whatever others were posted that
// are set aside. Figures are made from calls, so neither changes any.
pub proof fn only_joining_transfers_matter(posted: Posted, other: Posted, first: Leg, id: Str) {
  require posted.first_leg == first, other == Posted { ..posted, transfers: other.transfers }
  require is_permutation(posted.transfers, other.transfers)
    or is_permutation(joining(first, posted.transfers), joining(first, other.transfers))
  claim if posted.call(id) is some(call) and other.call(id) is some(same) { call == same }

  legs_have_one_order(joining(first, posted.transfers), joining(first, other.transfers))
}

proof fn legs_have_one_order(transfers: [Transfer], others: [Transfer]) {
  require is_permutation(transfers, others)
  claim legs_of(transfers) == legs_of(others)

  // Both have the same legs.
  permutation_map(transfers, others, transfer => transfer.leg)

  // There's only one way to sort those.
  permutation_sorted(
    legs_of(transfers),
    legs_of(others),
    (a, b) => (a.started_at, a.ended_at, a.agent[..], a.team[..])
      < (b.started_at, b.ended_at, b.agent[..], b.team[..]),
  )
}
