// Adding up answers, and what a mix of them would be expected to come to.
part expected, proofs/expected

import ./answers { Answer, Kind, Verdict }
import ./units { Minutes, Percent }

pub spec fn count_with(answers: [Answer], verdict: Verdict) -> Int {
  answers.count(it => it.verdict == verdict)
}

// With no verdict, this counts them all.
pub spec fn count_of(answers: [Answer], verdict: Verdict?) -> Int {
  if verdict is some(wanted) { count_with(answers, wanted) } else { answers.size }
}

pub spec fn count_judged(answers: [Answer]) -> Int {
  count_with(answers, :settled) + count_with(answers, :called_again)
}

pub spec fn call_ms_of(answers: [Answer]) -> Int {
  answers.sum(it => if it.verdict is :settled | :called_again { it.call_time.ms() } else { 0 })
}

pub spec fn total_ms_of(answers: [Answer]) -> Int {
  answers.sum(it => if it.verdict is :settled | :called_again { it.total_time.ms() } else { 0 })
}

// The times are those of the judged answers only, which are the ones that are in the rates.
// `answers` is all that has been added, and takes no memory.
pub type Tally {
  pub readonly settled: Size = 0,
  pub readonly called_again: Size = 0,
  pub readonly pending: Size = 0,
  pub readonly untracked: Size = 0,
  call_ms: Int = 0,
  total_ms: Int = 0,
  pub readonly answers: ProofOnly<List<Answer>> = proof_only([]),
}
  claim @settled == count_with(@answers, :settled)
  claim @called_again == count_with(@answers, :called_again)
  claim @pending == count_with(@answers, :pending)
  claim @untracked == count_with(@answers, :untracked)
  claim @settled + @called_again + @pending + @untracked == @answers.size
  claim @call_ms == call_ms_of(@answers) and @total_ms == total_ms_of(@answers)

pub fn Tally.new() -> Tally { Tally {} }

pub fn Tally.add(edit self, answer: Answer) {
  claim @answers == old @answers + [answer]

  @answers = proof_only(@answers + [answer])
  match answer.verdict {
    :settled => @settled += 1
    :called_again => @called_again += 1
    :pending => @pending += 1
    :untracked => @untracked += 1
  }

  if answer.verdict is :settled | :called_again {
    @call_ms += answer.call_time.ms()
    @total_ms += answer.total_time.ms()
  }
}

pub fn Tally.judged(self) -> Int { @settled + @called_again }

pub fn Tally.count(self) -> Int { @judged() + @pending + @untracked }

// These three are none if nothing has been judged.
pub fn Tally.settled_percent(self) -> Percent? { units.percent(@settled, @judged()) }
pub fn Tally.mean_call_minutes(self) -> Minutes? { units.mean_minutes(@call_ms, @judged()) }
pub fn Tally.mean_total_minutes(self) -> Minutes? { units.mean_minutes(@total_ms, @judged()) }

pub spec fn of_kind(answers: [Answer], kind: Kind) -> [Answer] {
  answers.filter(it => it.kind == kind)
}

// Some answers, such as a team's, in all and kind by kind.
pub type Mix { pub readonly all: Tally = Tally {}, pub readonly by_kind: Map<Kind, Tally> = Map() }
  claim every kind, tally in @by_kind { tally.answers == of_kind(@all.answers, kind) }
  claim every answer in @all.answers { @by_kind.has(answer.kind) }

pub fn Mix.add(edit self, answer: Answer) {
  claim @all.answers == old @all.answers + [answer]

  @all.add(answer)
  @by_kind.get_or_insert(answer.kind, Tally {}).add(answer)
}

// The center's answers, in all and split by a key, such as their team.
pub type Breakdown<K: Key + Copy + Owned> {
  pub readonly center: Mix = Mix {},
  pub readonly parts: Map<K, Mix> = Map(),
}

pub spec fn Breakdown.under(self, key: K) -> [Answer] {
  if @parts.get(key) is some(mix) { mix.all.answers } else { [] }
}

pub fn Breakdown.new<K: Key + Copy + Owned>() -> Breakdown<K> { Breakdown {} }

pub fn Breakdown.add(edit self, key: K, answer: Answer) {
  claim @center.all.answers == old @center.all.answers + [answer]
  claim @under(key) == (old self).under(key) + [answer]
  claim every other: K { other == key or @under(other) == (old self).under(other) }

  @center.add(answer)
  @parts.get_or_insert(key, Mix {}).add(answer)
}
