// Which kinds of answer lead to another call. Every call that began in the period counts, and not
// just the first of each problem.
import format { Flat }
import json { Json }
import ./codes { Outcome }
import ./figures { Breakdown, Tally }
import ./history
import ./periods { Period }
import ./problems { Window }
import ./state { State }
import ./units { Minutes, Percent }

// `outcome` is none for the calls that have had none posted.
pub data AnswerFigures {
  outcome: Outcome?,
  calls: Int,
  settled: Int,
  called_again: Int,
  pending: Int,
  untracked: Int,
  called_again_percent: Percent?,
  minutes_per_call: Minutes?,
  minutes_with_later_calls: Minutes?,
}

pub AnswerFigures is Json { writes_null = true }

pub fn answer_figures(outcome: Outcome?, tally: Tally) -> AnswerFigures {
  AnswerFigures {
    outcome,
    calls: tally.count(),
    settled: tally.settled,
    called_again: tally.called_again,
    pending: tally.pending,
    untracked: tally.untracked,
    called_again_percent: units.percent(tally.called_again, tally.judged()),
    minutes_per_call: tally.mean_call_minutes(),
    minutes_with_later_calls: tally.mean_total_minutes(),
  }
}

// Sorts the answers that most often lead to another call first, and those with no rate last.
pub fn AnswerFigures.rank(self) -> (Int, Text) {
  (-(@called_again_percent?.units else -1), @outcome?.name else "")
}

pub data AnswerRow { figures: Flat<AnswerFigures>, expected_called_again_percent: Percent? }
pub AnswerRow is Json { writes_null = true }

pub data AnswerReport is Json { answers: List<AnswerRow> }

pub fn report(state: State, period: Period, window: Window, now: Moment) -> AnswerReport {
  var by_outcome = Breakdown<Outcome?>()
  for group in history.groups_in(state, period) {
    for judged in history.judged_in(state, group, window, now) {
      if not period.has(judged.call.started_at) { continue }
      by_outcome.add(judged.call.outcome, judged.answer)
    }
  }

  rows = by_outcome.parts.map((outcome, mix) => AnswerRow {
    figures: Flat(answer_figures(outcome, mix.all)),
    expected_called_again_percent: mix.expected(by_outcome.center).settled_percent
      .map(it => 100 - it),
  })

  AnswerReport { answers: rows.sorted_by(row => row.figures.value.rank()) }
}
