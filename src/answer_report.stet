// Which kinds of answer lead to another call. Every call that began in the period counts, and not
// just the first of each problem.
import format { Flat }
import json { Json }
import ./assessments { Assessment, AssessedCall, Verdict }
import ./breakdowns { Breakdown }
import ./codes { Outcome }
import ./figures { Mix, Tally }
import ./history
import ./periods { Period }
import ./problems { Window }
import ./state { State }
import ./units { Minutes, Percent }

// `outcome` is none for the calls that have had none posted.
pub data AnswerFigures {
  outcome: Outcome?,
  calls: Int,
  settled: Int,
  called_again: Int,
  pending: Int,
  untracked: Int,
  called_again_percent: Percent?,
  minutes_per_call: Minutes?,
  minutes_with_later_calls: Minutes?,
}

pub AnswerFigures is Json { writes_null = true }

// The calls that have the verdict, or with none, all of them.
pub spec fn AnswerFigures.count(self, verdict: Verdict?) -> Int {
  wanted = verdict else return @calls
  match wanted {
    :settled => @settled
    :called_again => @called_again
    :pending => @pending
    :untracked => @untracked
  }
}

// Whether these are the figures for the calls that have these assessments.
pub spec fn AnswerFigures.add_up(self, given: [Assessment]) -> Bool {
  judged = figures.count_judged(given)
  @calls == given.size
    and @settled == figures.count_with(given, :settled)
    and @called_again == figures.count_with(given, :called_again)
    and @pending == figures.count_with(given, :pending)
    and @untracked == figures.count_with(given, :untracked)
    and units.is_rounded(@called_again_percent?.units, 100 * @called_again, judged)
    and units.is_rounded(@minutes_per_call?.units, figures.call_ms_of(given), judged * 60_000)
    and units.is_rounded(
      @minutes_with_later_calls?.units,
      figures.total_ms_of(given),
      judged * 60_000,
    )
}

pub fn answer_figures(outcome: Outcome?, tally: Tally) -> AnswerFigures {
  claim result.outcome == outcome and result.add_up(tally.assessments)

  AnswerFigures {
    outcome,
    calls: tally.count(),
    settled: tally.settled,
    called_again: tally.called_again,
    pending: tally.pending,
    untracked: tally.untracked,
    called_again_percent: units.percent(tally.called_again, tally.judged()),
    minutes_per_call: tally.mean_call_minutes(),
    minutes_with_later_calls: tally.mean_total_minutes(),
  }
}

// Sorts the answers that most often lead to another call first, and those with no rate last.
pub fn AnswerFigures.rank(self) -> (Int, Text) {
  (-(@called_again_percent?.units else -1), @outcome?.name else "")
}

pub data AnswerRow { figures: Flat<AnswerFigures>, expected_called_again_percent: Percent? }
pub AnswerRow is Json { writes_null = true }

// Whether the expected rate is the opposite of the share that the mix in `own` would settle.
spec fn AnswerRow.compares_fairly(self, own: [Assessment], center: [Assessment]) -> Bool {
  opaque
  if @expected_called_again_percent is some(rate) {
    figures.is_expected_rate(1000 - rate.units, own, center)
  } else {
    figures.count_judged(own) == 0
  }
}

pub data AnswerReport is Json { answers: List<AnswerRow> }

// The assessments of the calls that began in the period.
spec fn all_assessments(calls: [AssessedCall], period: Period) -> [Assessment] {
  calls.filter(it => period.has(it.call.started_at)).map(it => it.assessment)
}

// The same, for just those that had the outcome.
pub spec fn assessments_with(
  outcome: Outcome?,
  calls: [AssessedCall],
  period: Period,
) -> [Assessment] {
  calls
    .filter(it => period.has(it.call.started_at) and it.call.outcome == outcome)
    .map(it => it.assessment)
}

fn AnswerRow.outcome(self) -> Outcome? { @figures.value.outcome }

pub fn report(state: State, period: Period, window: Window, now: Moment) -> AnswerReport {
  spec calls = history.assessed_around(state, period, window, now)

  // Each call is counted once, under its outcome.
  claim every row in result.answers {
    row.figures.value.add_up(assessments_with(row.outcome(), calls, period))
  }

  claim every outcome: Outcome? {
    if assessments_with(outcome, calls, period).size > 0 {
      result.answers.any(row => row.outcome() == outcome)
    }
  }

  claim result.answers.all_distinct(row => row.outcome())

  claim every row in result.answers {
    row.compares_fairly(
      assessments_with(row.outcome(), calls, period),
      all_assessments(calls, period),
    )
  }

  by_outcome = breakdowns.of_period(
    state,
    period,
    window,
    now,
    counts: _ => true,
    key_of: it => it.call.outcome,
  )
  rows = by_outcome.rows(
    (outcome, own) => answer_row(outcome, own, by_outcome.whole),
    row => row.outcome(),
  )
  prove every outcome: Outcome? {
    by_outcome.under(outcome) == assessments_with(outcome, calls, period)
  }

  AnswerReport { answers: rows.sorted_by(row => row.figures.value.rank()) }
}

fn answer_row(outcome: Outcome?, mix: Mix, center: Mix) -> AnswerRow {
  claim result.outcome() == outcome and result.figures.value.add_up(mix.all.assessments)
  claim result.compares_fairly(mix.all.assessments, center.all.assessments)

  AnswerRow {
    figures: Flat(answer_figures(outcome, mix.all)),
    expected_called_again_percent: mix.expected(center).settled_percent.map(it => 100 - it),
  }
}
