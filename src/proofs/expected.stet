// Why adding up a share for each kind gives the total of an average for each call.
part of figures

spec fn is_prediction(
  amount: Int,
  own: [Assessment],
  center: [Assessment],
  measure: Measure,
) -> Bool {
  (low, judged) = (predicted(own, center, measure), count_judged(own))
  low <= amount <= low + judged and (measure is :total_ms or 0 <= amount <= parts * judged)
}

spec fn of_kinds(assessments: [Assessment], kinds: [Kind]) -> [Assessment] {
  assessments.filter(it => kinds.has(it.kind))
}

proof fn one_more_kind(
  own: [Assessment],
  center: [Assessment],
  kinds: [Kind],
  kind: Kind,
  measure: Measure,
) {
  require not kinds.has(kind)

  spec before = of_kinds(own, kinds)
  spec added = of_kind(own, kind)
  spec after = of_kinds(own, kinds + [kind])
  claim count_judged(after) == count_judged(before) + count_judged(added)
  claim amount_of(after, measure) == amount_of(before, measure) + amount_of(added, measure)
  claim predicted(after, center, measure)
    == predicted(before, center, measure) + predicted(added, center, measure)

  sum_splits(own, kinds, kind, it => if it.verdict is :settled { 1 } else { 0 })
  sum_splits(own, kinds, kind, it => if it.verdict is :called_again { 1 } else { 0 })
  sum_splits(own, kinds, kind, it => if it.verdict is :settled | :called_again {
    it.total_time.ms()
  } else {
    0
  })

  sum_splits(own, kinds, kind, it => if it.verdict is :settled | :called_again {
    usual_amount(it.kind, center, measure)
  } else {
    0
  })
}

proof fn sum_splits(own: [Assessment], kinds: [Kind], kind: Kind, amount: fn(Assessment) -> Int) {
  require not kinds.has(kind)
  claim of_kinds(own, kinds + [kind]).sum(amount)
    == of_kinds(own, kinds).sum(amount) + of_kind(own, kind).sum(amount)

  if own.size > 0 { sum_splits(own[..own.size - 1], kinds, kind, amount) }
}

// `portion` is `amount * part / whole`, rounded either way.
proof fn share_keeps_order(portion: Int, amount: Int, part: Int, whole: Int, other: Int) {
  require 0 < whole, -whole < portion * whole - amount * part < whole
  claim if other * whole >= amount * part { portion <= other }
  claim if other * whole <= amount * part { portion >= other }
}

proof fn share_is_near_average(portion: Int, amount: Int, part: Int, whole: Int) {
  require 0 < part <= whole, -whole < portion * whole - amount * part < whole
  claim amount.floor_div(whole) * part <= portion <= amount.floor_div(whole) * part + part

  average = amount.floor_div(whole)

  // The exact share is between two whole numbers.
  prove average * whole * part <= amount * part <= (average * whole + whole) * part

  // So rounding can't take it below the first.
  share_keeps_order(portion, amount, part, whole, average * part)

  // Nor above the second.
  share_keeps_order(portion, amount, part, whole, average * part + part)
}

proof fn predicted_for_one_kind(
  own: [Assessment],
  kind: Kind,
  center: [Assessment],
  measure: Measure,
) {
  require every assessment in own { assessment.kind == kind }
  claim predicted(own, center, measure) == usual_amount(kind, center, measure) * count_judged(own)
  claim if count_judged(own) == 0 { amount_of(own, measure) == 0 }

  if own.size > 0 {
    predicted_for_one_kind(own[..own.size - 1], kind, center, measure)
  }
}

proof fn percent_keeps_order(settled_parts: Int, settled: Int, judged: Int) {
  require 0 <= settled_parts <= parts * settled, settled <= judged, 0 < judged
  require judged * parts <= Int.max_value(), 100 * settled_parts <= Int.max_value()
  claim (units.percent(settled_parts, judged * parts)?.units else 0)
    <= (units.percent(settled, judged)?.units else 0)
}

proof fn mean_keeps_order(less: Int, more: Int, judged: Int) {
  require Int.min_value() <= less <= more <= Int.max_value(), 0 < judged * 60_000 <= Int.max_value()
  claim (units.mean_minutes(less, judged)?.units else 0)
    <= (units.mean_minutes(more, judged)?.units else 0)
}
