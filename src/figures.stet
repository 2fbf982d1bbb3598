// Adding up assessments, and what a mix of them would be expected to come to.
part expected, proofs/expected

import ./assessments { Assessment, Kind, Verdict }
import ./units { Minutes, Percent }

pub spec fn count_with(assessments: [Assessment], verdict: Verdict) -> Int {
  assessments.count(it => it.verdict == verdict)
}

// With no verdict, this counts them all.
pub spec fn count_of(assessments: [Assessment], verdict: Verdict?) -> Int {
  if verdict is some(wanted) { count_with(assessments, wanted) } else { assessments.size }
}

pub spec fn count_judged(assessments: [Assessment]) -> Int {
  count_with(assessments, :settled) + count_with(assessments, :called_again)
}

pub spec fn call_ms_of(assessments: [Assessment]) -> Int {
  assessments.sum(it => if it.verdict is :settled | :called_again { it.call_time.ms() } else { 0 })
}

pub spec fn total_ms_of(assessments: [Assessment]) -> Int {
  assessments.sum(it => if it.verdict is :settled | :called_again { it.total_time.ms() } else { 0 })
}

// The times are those of the judged calls only, which are the ones that are in the rates.
// `assessments` is all that has been added, and takes no memory.
pub type Tally {
  pub readonly settled: Size = 0,
  pub readonly called_again: Size = 0,
  pub readonly pending: Size = 0,
  pub readonly untracked: Size = 0,
  call_ms: Int = 0,
  total_ms: Int = 0,
  pub readonly assessments: ProofOnly<List<Assessment>> = proof_only([]),
}
  claim @settled == count_with(@assessments, :settled)
  claim @called_again == count_with(@assessments, :called_again)
  claim @pending == count_with(@assessments, :pending)
  claim @untracked == count_with(@assessments, :untracked)
  claim @settled + @called_again + @pending + @untracked == @assessments.size
  claim @call_ms == call_ms_of(@assessments) and @total_ms == total_ms_of(@assessments)

pub fn Tally.new() -> Tally { Tally {} }

pub fn Tally.add(edit self, assessment: Assessment) {
  claim @assessments == old @assessments + [assessment]

  @assessments = proof_only(@assessments + [assessment])
  match assessment.verdict {
    :settled => @settled += 1
    :called_again => @called_again += 1
    :pending => @pending += 1
    :untracked => @untracked += 1
  }

  if assessment.verdict is :settled | :called_again {
    @call_ms += assessment.call_time.ms()
    @total_ms += assessment.total_time.ms()
  }
}

pub fn Tally.judged(self) -> Int { @settled + @called_again }

pub fn Tally.count(self) -> Int { @judged() + @pending + @untracked }

// These three are none if nothing has been judged.
pub fn Tally.settled_percent(self) -> Percent? { units.percent(@settled, @judged()) }
pub fn Tally.mean_call_minutes(self) -> Minutes? { units.mean_minutes(@call_ms, @judged()) }
pub fn Tally.mean_total_minutes(self) -> Minutes? { units.mean_minutes(@total_ms, @judged()) }

pub spec fn of_kind(assessments: [Assessment], kind: Kind) -> [Assessment] {
  assessments.filter(it => it.kind == kind)
}

// Some assessments, such as a team's, in all and kind by kind.
pub type Mix { pub readonly all: Tally = Tally {}, pub readonly by_kind: Map<Kind, Tally> = Map() }
  claim every kind, tally in @by_kind { tally.assessments == of_kind(@all.assessments, kind) }
  claim every assessment in @all.assessments { @by_kind.has(assessment.kind) }

pub fn Mix.new() -> Mix { Mix {} }

pub fn Mix.add(edit self, assessment: Assessment) {
  claim @all.assessments == old @all.assessments + [assessment]

  @all.add(assessment)
  @by_kind.get_or_insert(assessment.kind, Tally {}).add(assessment)
}
