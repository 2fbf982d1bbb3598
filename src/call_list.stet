// The calls behind the figures, a page at a time. They're the same assessed calls that the reports
// add up.
part proofs/call_list, proofs/list_totals

import format { Flat }
import json { Json }
import ./answer_report
import ./assessments { AssessedCall, AssessedProblem, Kind, Verdict, calls_of }
import ./calls { Call }
import ./codes { Outcome, Reason }
import ./figures { count_of }
import ./history { Group }
import ./names { Name, Team }
import ./paging { Limit, Page, Place }
import ./periods { Period }
import ./problems { Window }
import ./state { State }
import ./team_report
import ./units { Minutes }

// A field that's none matches any call. A reason or an outcome of `some(none)` matches the calls
// that have none.
pub data Filter {
  period: Period = Period {},
  team: Team? = none,
  agent: Name? = none,
  reason: Reason?? = none,
  outcome: Outcome?? = none,
  verdict: Verdict? = none,
  first: Bool? = none,
  after_disruption: Bool? = none,
  handed_over: Bool? = none,
  rang_again: Bool? = none,
}

// What the filters mean, for claims to use.
spec fn Filter.chooses(self, it: AssessedCall) -> Bool {
  @period.has(it.call.started_at)
    and (@team is none or @team == it.call.last_leg.team)
    and (@agent is none or @agent == it.call.last_leg.agent)
    and (@reason is not some(reason) or reason == it.call.reason)
    and (@outcome is not some(outcome) or outcome == it.call.outcome)
    and (@verdict is none or @verdict == it.assessment.verdict)
    and (@first is none or @first == it.is_first)
    and (@after_disruption is none or @after_disruption == it.assessment.kind.after_disruption)
    and (@handed_over is none or @handed_over == it.assessment.kind.handed_over)
    and (@rang_again is none or @rang_again == it.rang_again)
}

spec fn Filter.keep(self, calls: [AssessedCall]) -> [AssessedCall] {
  calls.filter(it => @chooses(it))
}

fn Filter.matches(self, assessed: AssessedCall) -> Bool {
  claim result == @chooses(assessed)

  AssessedCall { call, is_first, rang_again, assessment } = assessed
  @period.has(call.started_at)
    and allows(@team, call.last_leg.team)
    and allows(@agent, call.last_leg.agent)
    and allows(@reason, call.reason)
    and allows(@outcome, call.outcome)
    and allows(@verdict, assessment.verdict)
    and allows(@first, is_first)
    and allows(@after_disruption, assessment.kind.after_disruption)
    and allows(@handed_over, assessment.kind.handed_over)
    and allows(@rang_again, rang_again)
}

fn allows<T: Equal>(wanted: T?, found: T) -> Bool { wanted is not some(value) or value == found }

pub data Query { filter: Filter, after: Place?, limit: Limit }

// What the agent who answers for a call may know of it.
pub data OwnRow {
  id: Text,
  booking: Text?,
  started_at: Moment,
  agent: Name,
  team: Team,
  reason: Reason?,
  outcome: Outcome?,
  minutes: Minutes,
  verdict: Verdict,
  first: Bool,
  after_disruption: Bool,
  handed_over: Bool,
  rang_again: Bool,
}

pub OwnRow is Json { writes_null = true }

// Whether it's the row for that call. No filter or period has a say in this.
spec fn OwnRow.describes(self, it: AssessedCall) -> Bool {
  @id == it.call.id
    and @booking == it.call.booking.map(booking => Text(booking))
    and @started_at == it.call.started_at
    and @agent == it.call.last_leg.agent
    and @team == it.call.last_leg.team
    and @reason == it.call.reason
    and @outcome == it.call.outcome
    and @verdict == it.assessment.verdict
    and @first == it.is_first
    and @after_disruption == it.assessment.kind.after_disruption
    and @handed_over == it.assessment.kind.handed_over
    and @rang_again == it.rang_again
}

fn own_row(assessed: AssessedCall) -> OwnRow {
  claim result.describes(assessed)

  AssessedCall { call, is_first, rang_again, assessment } = assessed
  OwnRow {
    id: call.id,
    booking: call.booking.map(it => Text(it)),
    started_at: call.started_at,
    agent: call.last_leg.agent,
    team: call.last_leg.team,
    reason: call.reason,
    outcome: call.outcome,
    minutes: units.minutes(assessment.call_time),
    verdict: assessment.verdict,
    first: is_first,
    after_disruption: assessment.kind.after_disruption,
    handed_over: assessment.kind.handed_over,
    rang_again,
  }
}

pub data NextCall { id: Text, started_at: Moment, agent: Name, reason: Reason? }
pub NextCall is Json { writes_null = true }

// A supervisor is also told of the other calls in its problem.
pub data Row {
  own: Flat<OwnRow>,
  problem: Text,
  minutes_with_later_calls: Minutes,
  next_call: NextCall?,
}

pub Row is Json { writes_null = true }

fn row(problem: AssessedProblem, position: Size) -> Row {
  require position < problem.calls.size
  claim result.own.value.describes(problem.calls[position])

  assessed = problem.calls[position]
  Row {
    own: Flat(own_row(assessed)),
    problem: problem.id(),
    minutes_with_later_calls: units.minutes(assessed.assessment.total_time),
    next_call: problem.call_after(position).map(call => NextCall {
      id: call.id,
      started_at: call.started_at,
      agent: call.last_leg.agent,
      reason: call.reason,
    }),
  }
}

// `total` counts the matches on all pages.
pub data CallList<T> { total: Int, calls: List<T>, next: Place? }
pub CallList<T: Json> is Json { writes_null = true }

fn place_of(call: Call) -> Place { Place { started_at: call.started_at, id: call.id } }

spec fn OwnRow.place(self) -> Place { Place { started_at: @started_at, id: @id } }

// All the calls that match. With no agent, they're among those of `history.assessed_around`.
spec fn all_matches(state: State, filter: Filter, window: Window, now: Moment) -> [AssessedCall] {
  filter.keep(history.assessed_in_all(state, groups_for(state, filter), window, now))
}

// Whether these rows are the query's page of the matches. Each is made from its own call alone.
spec fn Query.is_met_by(self, rows: [OwnRow], next: Place?, matches: [AssessedCall]) -> Bool {
  paging.is_page(
    rows.map(it => it.place()),
    next,
    matches.map(it => place_of(it.call)),
    @after,
    @limit,
  ) and every shown in rows { matches.any(it => shown.describes(it)) }
}

pub fn list(state: State, query: Query, window: Window, now: Moment) -> CallList<Row> {
  spec matches = all_matches(state, query.filter, window, now)
  claim result.total == matches.size
  claim query.is_met_by(result.calls.map(it => it.own.value), result.next, matches)

  page = find_page(state, query, window, now)
  calls = page.entries.map(entry => entry.row.value)
  CallList { total: page.total, calls, next: page.next() }
}

// Only the calls that the agent answers for, whatever agent the query names.
pub fn own_list(
  state: State,
  agent: Name,
  query: Query,
  window: Window,
  now: Moment,
) -> CallList<OwnRow> {
  spec matches = all_matches(state, Filter { ..query.filter, agent }, window, now)
  claim result.total == matches.size and query.is_met_by(result.calls, result.next, matches)

  // No row or cursor names anyone else's call.
  claim every shown in result.calls { shown.agent == agent }
  claim result.next is none or result.calls.any(it => it.place() == result.next)

  theirs = list(state, Query { ..query, filter: Filter { ..query.filter, agent } }, window, now)
  CallList { total: theirs.total, calls: theirs.calls.map(it => it.own.value), next: theirs.next }
}

fn find_page(state: State, query: Query, window: Window, now: Moment) -> Page<Row> {
  claim was_given(result, all_matches(state, query.filter, window, now))
  claim result.added.all_distinct(place => place)
  claim result.after == query.after and result.limit == query.limit

  filter = query.filter
  var page = Page<Row>(query.after, query.limit)
  groups = groups_for(state, filter)
  for done, group in groups {
    spec before = history.assessed_in_all(state, groups[..done], window, now)

    invariant was_given(page, filter.keep(before))
    invariant every earlier in groups[..done] {
      history.assessed_in(state, earlier, window, now) returns _
    }

    found = history.assessed_in(state, group, window, now)
    for number, problem in found {
      spec seen = filter.keep(before + calls_of(found[..number]))

      invariant was_given(page, seen)

      add_matches(edit page, problem, filter)
      prove was_given(page, seen + filter.keep(problem.calls))
    }
  }

  proof history.groups_have_each_call_once(state, groups, window, now)
  proof places_are_distinct(history.assessed_in_all(state, groups, window, now), filter)
  page
}

// Gives the page a row for each of the problem's calls that matches.
fn add_matches(edit page: Page<Row>, problem: AssessedProblem, filter: Filter) {
  spec matches = filter.keep(problem.calls)
  claim page.added == old page.added + matches.map(it => place_of(it.call))
  claim every entry in page.entries {
    (old page.entries).any(kept => identical(kept, entry)) or is_for_one_of(entry, matches)
  }

  for position, assessed in problem.calls {
    if filter.matches(assessed) { page.add(place_of(assessed.call), row(problem, position)) }
  }
}

// The groups that may have a match.
fn groups_for(state: State, filter: Filter) -> List<Group> {
  if filter.agent is some(agent) {
    history.groups_with(state, agent, filter.period)
  } else {
    history.groups_in(state, filter.period)
  }
}
