// The calls behind the figures, a page at a time. They're the same judged calls that the reports
// add up.
import format { Flat }
import json { Json }
import ./answers { JudgedCall, Verdict }
import ./calls { Call }
import ./codes { Outcome, Reason }
import ./history { Group }
import ./names { Name, Team }
import ./paging { Limit, Page, Place }
import ./periods { Period }
import ./problems { Window }
import ./state { State }
import ./units { Minutes }

// A field that's none matches any call. A reason or an outcome of `some(none)` matches the calls
// that have none.
pub data Filter {
  period: Period = Period {},
  team: Team? = none,
  agent: Name? = none,
  reason: Reason?? = none,
  outcome: Outcome?? = none,
  verdict: Verdict? = none,
  first: Bool? = none,
  after_disruption: Bool? = none,
  handed_over: Bool? = none,
  rang_again: Bool? = none,
}

fn Filter.matches(self, judged: JudgedCall) -> Bool {
  JudgedCall { call, is_first, rang_again, answer } = judged
  @period.has(call.started_at)
    and allows(@team, call.last_leg.team)
    and allows(@agent, call.last_leg.agent)
    and allows(@reason, call.reason)
    and allows(@outcome, call.outcome)
    and allows(@verdict, answer.verdict)
    and allows(@first, is_first)
    and allows(@after_disruption, answer.kind.after_disruption)
    and allows(@handed_over, answer.kind.handed_over)
    and allows(@rang_again, rang_again)
}

fn allows<T: Equal>(wanted: T?, found: T) -> Bool { wanted is not some(value) or value == found }

pub data Query { filter: Filter, after: Place?, limit: Limit }

// What the agent who answers for a call may know of it.
pub data OwnRow {
  id: Text,
  booking: Text?,
  started_at: Moment,
  agent: Name,
  team: Team,
  reason: Reason?,
  outcome: Outcome?,
  minutes: Minutes,
  verdict: Verdict,
  first: Bool,
  after_disruption: Bool,
  handed_over: Bool,
  rang_again: Bool,
}

pub OwnRow is Json { writes_null = true }

fn own_row(judged: JudgedCall) -> OwnRow {
  JudgedCall { call, is_first, rang_again, answer } = judged
  OwnRow {
    id: call.id,
    booking: call.booking.map(it => Text(it)),
    started_at: call.started_at,
    agent: call.last_leg.agent,
    team: call.last_leg.team,
    reason: call.reason,
    outcome: call.outcome,
    minutes: units.minutes(answer.call_time),
    verdict: answer.verdict,
    first: is_first,
    after_disruption: answer.kind.after_disruption,
    handed_over: answer.kind.handed_over,
    rang_again,
  }
}

pub data NextCall { id: Text, started_at: Moment, agent: Name, reason: Reason? }
pub NextCall is Json { writes_null = true }

// A supervisor is also told of the other calls in its problem.
pub data Row {
  own: Flat<OwnRow>,
  problem: Text,
  minutes_with_later_calls: Minutes,
  next_call: NextCall?,
}

pub Row is Json { writes_null = true }

fn row(judged: JudgedCall, problem: Str, next: read Call?) -> Row {
  Row {
    own: Flat(own_row(judged)),
    problem,
    minutes_with_later_calls: units.minutes(judged.answer.total_time),
    next_call: next.map(call => NextCall {
      id: call.id,
      started_at: call.started_at,
      agent: call.last_leg.agent,
      reason: call.reason,
    }),
  }
}

// `total` counts the matches on all pages.
pub data CallList<T> { total: Int, calls: List<T>, next: Place? }
pub CallList<T: Json> is Json { writes_null = true }

pub fn list(state: State, query: Query, window: Window, now: Moment) -> CallList<Row> {
  var page = Page<Row>(query.after, query.limit)
  for group in groups_for(state, query.filter) {
    add_matches(edit page, history.judged_in(state, group, window, now), query.filter)
  }

  CallList {
    total: page.total,
    calls: page.entries.map(entry => entry.row.value),
    next: page.next(),
  }
}

// Only the calls that the agent answers for, whatever agent the query names. `next` is the place of
// one of those too.
pub fn own_list(
  state: State,
  agent: Name,
  query: Query,
  window: Window,
  now: Moment,
) -> CallList<OwnRow> {
  theirs = list(state, Query { ..query, filter: Filter { ..query.filter, agent } }, window, now)
  CallList { total: theirs.total, calls: theirs.calls.map(it => it.own.value), next: theirs.next }
}

// The groups that may have a match.
fn groups_for(state: State, filter: Filter) -> List<Group> {
  if filter.agent is some(agent) {
    history.groups_with(state, agent, filter.period)
  } else {
    history.groups_in(state, filter.period)
  }
}

// `calls` has whole problems, one after another.
fn add_matches(edit page: Page<Row>, calls: [JudgedCall], filter: Filter) {
  var first = 0
  for position, judged in calls {
    if judged.is_first { first = position }
    if filter.matches(judged) {
      next: read Call? = if judged.rang_again { calls[position + 1].call } else { none }
      place = Place { started_at: judged.call.started_at, id: judged.call.id }
      page.add(place, row(judged, calls[first].call.id, next))
    }
  }
}
