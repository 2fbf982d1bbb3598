// What some calls would come to if each did as well as the center's average for its kind.
part of figures

pub data Expected { settled_percent: Percent?, mean_total_minutes: Minutes? }

// Expected counts have fractions, so they're added up in these parts of a call.
const parts = 1_000_000

// The two things that are predicted.
pub type Measure = settled_parts | total_ms

spec fn amount_of(assessments: [Assessment], measure: Measure) -> Int {
  match measure {
    :settled_parts => parts * count_with(assessments, :settled)
    :total_ms => total_ms_of(assessments)
  }
}

// The center's average for this kind, rounded down.
spec fn usual_amount(kind: Kind, center: [Assessment], measure: Measure) -> Int {
  alike = of_kind(center, kind)
  amount_of(alike, measure).floor_div(max(count_judged(alike), 1))
}

// The total of those averages, one for each call that has been judged.
spec fn predicted(own: [Assessment], center: [Assessment], measure: Measure) -> Int {
  own.sum(it => if it.verdict is :settled | :called_again {
    usual_amount(it.kind, center, measure)
  } else {
    0
  })
}

// These two say whether a figure is the mean of those averages, to the nearest tenth. Each average
// may first be rounded, to a millionth of a call or to a millisecond.
pub spec fn is_expected_rate(tenths: Int?, own: [Assessment], center: [Assessment]) -> Bool {
  (low, judged) = (predicted(own, center, :settled_parts), count_judged(own))
  units.is_rounded_between(tenths, 100 * low, 100 * (low + judged), judged * parts)
}

pub spec fn is_expected_minutes(tenths: Int?, own: [Assessment], center: [Assessment]) -> Bool {
  (low, judged) = (predicted(own, center, :total_ms), count_judged(own))
  units.is_rounded_between(tenths, low, low + judged, judged * 60_000)
}

// Whether the average of `first` is at least that of `second`, for each kind that both have.
pub spec fn is_as_high_at_each_kind(
  first: [Assessment],
  second: [Assessment],
  measure: Measure,
) -> Bool {
  every kind: Kind {
    amount_of(of_kind(first, kind), measure) * count_judged(of_kind(second, kind))
      >= amount_of(of_kind(second, kind), measure) * count_judged(of_kind(first, kind))
  }
}

// `center` has to include these assessments.
pub fn Mix.expected(self, center: Mix) -> Expected {
  spec own = @all.assessments
  spec all = center.all.assessments
  claim is_expected_rate(result.settled_percent?.units, own, all)
  claim is_expected_minutes(result.mean_total_minutes?.units, own, all)

  // However hard the mix is, doing as well as the center at each kind meets the expectation.
  claim if is_as_high_at_each_kind(own, all, :settled_parts) {
    (result.settled_percent?.units else 0) <= (@all.settled_percent()?.units else 0)
  }

  claim if is_as_high_at_each_kind(all, own, :total_ms) {
    (result.mean_total_minutes?.units else 0) >= (@all.mean_total_minutes()?.units else 0)
  }

  judged = @all.judged()
  settled_parts = @expected_amount(center, :settled_parts)
  total_ms = @expected_amount(center, :total_ms)
  expected = Expected {
    settled_percent: units.percent(settled_parts, judged * parts),
    mean_total_minutes: units.mean_minutes(total_ms, judged),
  }

  proof if judged > 0 and settled_parts <= parts * @all.settled {
    percent_keeps_order(settled_parts, @all.settled, judged)
  }

  proof if judged > 0 and @all.total_ms <= total_ms {
    mean_keeps_order(@all.total_ms, total_ms, judged)
  }

  expected
}

fn Mix.expected_amount(self, center: Mix, measure: Measure) -> Int {
  spec own = @all.assessments
  spec all = center.all.assessments
  claim is_prediction(result, own, all, measure)
  claim if is_as_high_at_each_kind(own, all, measure) { result <= amount_of(own, measure) }
  claim if is_as_high_at_each_kind(all, own, measure) { result >= amount_of(own, measure) }

  kinds = @by_kind.keys()
  var amount = 0
  for done, kind in kinds {
    spec counted = of_kinds(own, kinds[..done])

    invariant is_prediction(amount, counted, all, measure)
    invariant if is_as_high_at_each_kind(own, all, measure) {
      amount <= amount_of(counted, measure)
    }

    invariant if is_as_high_at_each_kind(all, own, measure) {
      amount >= amount_of(counted, measure)
    }

    proof one_more_kind(own, all, kinds[..done], kind, measure)
    prove kinds[..done + 1] == kinds[..done] + [kind]
    amount += expected_of_kind(@by_kind[kind], kind, center, measure)
  }

  prove of_kinds(own, kinds) == own
  amount
}

fn expected_of_kind(own: Tally, kind: Kind, center: Mix, measure: Measure) -> Int {
  proved require every assessment in own.assessments { assessment.kind == kind }
  spec alike = of_kind(center.all.assessments, kind)
  spec lead = amount_of(own.assessments, measure) * count_judged(alike)
    - amount_of(alike, measure) * count_judged(own.assessments)
  claim is_prediction(result, own.assessments, center.all.assessments, measure)
  claim if lead >= 0 { result <= amount_of(own.assessments, measure) }
  claim if lead <= 0 { result >= amount_of(own.assessments, measure) }

  proof predicted_for_one_kind(own.assessments, kind, center.all.assessments, measure)
  if own.judged() == 0 { return 0 }
  usual = center.by_kind.get(kind) else panic("the center includes these assessments")
  amount = share(usual.amount(measure), own.judged(), usual.judged())
  prove usual.assessments == alike
  proof share_keeps_order(
    amount,
    amount_of(alike, measure),
    count_judged(own.assessments),
    count_judged(alike),
    amount_of(own.assessments, measure),
  )
  amount
}

fn Tally.amount(self, measure: Measure) -> Int {
  claim result == amount_of(@assessments, measure)

  match measure {
    :settled_parts => @settled * parts
    :total_ms => @total_ms
  }
}

fn share(amount: Int, part: Int, whole: Int) -> Int {
  require 0 < part <= whole
  claim -whole < result * whole - amount * part < whole
  claim amount.floor_div(whole) * part <= result <= amount.floor_div(whole) * part + part
  claim if 0 <= amount <= parts * whole { 0 <= result <= parts * part }

  portion = amount.mul_div(part, whole, :half_up) else panic("a share is no more than the amount")
  proof share_is_near_average(portion, amount, part, whole)
  portion
}
