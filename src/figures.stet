// Adding up answers, and what a mix of them would be expected to come to.
import ./answers { Answer, Kind }
import ./units { Minutes, Percent }

// The times are those of the judged answers only, which are the ones that are in the rates.
pub data Tally {
  settled: Size = 0,
  called_again: Size = 0,
  pending: Size = 0,
  untracked: Size = 0,
  call_ms: Int = 0,
  total_ms: Int = 0,
}

pub fn Tally.add(edit self, answer: Answer) {
  match answer.verdict {
    :settled => @settled += 1
    :called_again => @called_again += 1
    :pending => @pending += 1
    :untracked => @untracked += 1
  }

  if answer.verdict is :settled | :called_again {
    @call_ms += answer.call_time.ms()
    @total_ms += answer.total_time.ms()
  }
}

pub fn Tally.judged(self) -> Int { @settled + @called_again }

pub fn Tally.count(self) -> Int { @judged() + @pending + @untracked }

// These three are none if nothing has been judged.
pub fn Tally.settled_percent(self) -> Percent? { units.percent(@settled, @judged()) }
pub fn Tally.mean_call_minutes(self) -> Minutes? { units.mean_minutes(@call_ms, @judged()) }
pub fn Tally.mean_total_minutes(self) -> Minutes? { units.mean_minutes(@total_ms, @judged()) }

// Some answers, such as a team's, in all and kind by kind.
pub data Mix { all: Tally = Tally {}, by_kind: Map<Kind, Tally> = Map() }

pub fn Mix.add(edit self, answer: Answer) {
  @all.add(answer)
  @by_kind.get_or_insert(answer.kind, Tally {}).add(answer)
}

pub data Expected { settled_percent: Percent?, mean_total_minutes: Minutes? }

// Expected counts have fractions, so they're added up in these parts of an answer.
const parts = 1_000_000

// What these answers would come to if each did as well as the average of its kind in `center`,
// which has to include them.
pub fn Mix.expected(self, center: Mix) -> Expected {
  var settled_parts = 0, total_ms = 0
  for kind, own in @by_kind {
    if own.judged() == 0 { continue }
    usual = center.by_kind.get(kind) else panic("the center includes these answers")
    settled_parts += share(usual.settled * parts, own.judged(), usual.judged())
    total_ms += share(usual.total_ms, own.judged(), usual.judged())
  }

  Expected {
    settled_percent: units.percent(settled_parts, @all.judged() * parts),
    mean_total_minutes: units.mean_minutes(total_ms, @all.judged()),
  }
}

fn share(amount: Int, part: Int, whole: Int) -> Int {
  require 0 < part <= whole

  amount.mul_div(part, whole, :half_up) else panic("a share is no more than the amount")
}
