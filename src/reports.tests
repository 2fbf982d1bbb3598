// Compares the reports with a plain model, which calls nothing of the code's.
import json
import time { Date }
import ./calls { Leg, Posted, Transfer }
import ./codes
import ./flights { ChangeKind, FlightChange }
import ./names
import ./problems { Window }
import ./samples
import ./state { State }
import ./units { Minutes, Percent }

type Day = Int where 0 <= it <= 6
type Length = Int where 1 <= it <= 5
type Subject = refund | voucher | seat
type Response = completed | refused
type Trip = a | b

table Person | team: Str {
  ann        | "red"
  bo         | "blue"
  cy         | "red"
}

// Each transfer takes two minutes.
type Transferees = List<Person> where it.size <= 2

// A transfer that was posted under the wrong id, or never connected. The model takes no notice of
// these. It begins `after` the start of its call, and both columns are in minutes.
data Stray { to: Person, flaw: Flaw }

table Flaw       | after: Int | minutes: Int {
  weeks_before   | -30_000    | 2
  just_before    | -1441      | 2
  just_after     | 1441       | 2
  days_after     | 4000       | 2
  dropped_during | 1          | 0
  dropped_after  | 9          | 0
}

data Ring {
  day: Day,
  trip: Trip?,
  subject: Subject?,
  response: Response?,
  minutes: Length,
  taker: Person,
  transferred_to: Transferees,
  stray: Stray?,
}

type Rings = List<Ring> where it.size <= 60

// A flight is changed at 23:00, or else in one of the day's first slots, among the calls.
type Slot = Int where 0 <= it <= 12
data Change { trip: Trip, day: Day, slot: Slot?, kind: ChangeKind }

fn Change.minute(self) -> Int { @day * 1440 + 10 * (@slot else 138) }

// The window is two days, or `payment_days` after a refund. It's midnight at the start of day 7.
type PaymentDays = Int where 2 <= it <= 4
data World { rings: Rings, changed: List<Change>, payment_days: PaymentDays }

const now_minute = 7 * 1440

fn World.window(self) -> Window {
  Window { ordinary_length: 48h, payment_length: @payment_days * 24h }
}

fn moment(minute: Int) -> Moment { Moment.epoch() + minute * 1m }

// Each call has a slot of its own, so none overlap. problems.tests covers those that do.
fn World.start(self, i: Int) -> Int { @rings[i].day * 1440 + i * 10 }

fn Ring.length(self) -> Int { @minutes + 2 * @transferred_to.size }

fn Ring.finisher(self) -> Person { @transferred_to.last() else @taker }

fn Ring.involves(self, person: Person) -> Bool { @taker == person or @transferred_to.has(person) }

fn World.positions(self) -> List<Int> { List.filled_by(@rings.size, i => i) }

fn Ring.is_tracked(self) -> Bool { @trip is not none and @subject is not none }

// Whether the airline changed one of the trip's flights in a minute from `first` to `last`, or
// canceled one in the next 30.
fn World.is_disrupted(self, trip: Trip?, first: Int, last: Int) -> Bool {
  @changed.any(change => {
    until = if change.kind == :cancellation { last + 30 } else { last }
    change.trip == trip and change.kind != :requested and first <= change.minute() <= until
  })
}

// The last minute of the call's window.
fn World.reach(self, i: Int) -> Int {
  days = if @rings[i].subject == :refund { @payment_days } else { 2 }
  @start(i) + @rings[i].length() + days * 1440
}

// The next related call, if it's in the window of this one or of any before it.
fn World.follow_up(self, i: Int) -> Int? {
  ring = @rings[i]
  related = @positions().filter(j => {
    other = @rings[j]
    ring.is_tracked()
      and other.is_tracked()
      and other.trip == ring.trip
      and (other.subject == :seat) == (ring.subject == :seat)
  })

  next = try related.filter(j => @start(j) > @start(i)).min_by(j => @start(j))
  is_reached = related.any(j => {
    @start(j) < @start(next) <= @reach(j)
      and not @is_disrupted(ring.trip, @start(j) + 1, @start(next))
  })

  if is_reached { next } else { none }
}

fn World.minutes_from(self, i: Int) -> Int {
  @rings[i].length() + if @follow_up(i) is some(next) { @minutes_from(next) } else { 0 }
}

// What came of one call. `kind` is its reason, whether its problem began after a disruption, and
// whether it ended with another team than the one that took it. `position`, `problem` and
// `follow_up` are positions in the world's calls. `is_followed` says whether the follow-up began in
// the call's own window.
data Fate {
  ring: Ring,
  position: Int,
  problem: Int,
  follow_up: Int?,
  is_first: Bool,
  kind: (Text, Bool, Bool),
  is_judged: Bool,
  is_followed: Bool,
  total_minutes: Int,
}

fn World.fates(self) -> List<Fate> {
  follow_ups = @positions().map(i => @follow_up(i))
  @positions().map(i => {
    var first = i
    while follow_ups.find(first) is some(earlier) { first = earlier }

    (ring, began) = (@rings[i], @start(first))
    Fate {
      ring,
      position: i,
      problem: first,
      follow_up: follow_ups[i],
      is_first: first == i,
      kind: (
        ring.subject?.name else "",
        @is_disrupted(ring.trip, began - 2880, began),
        ring.finisher().team != ring.taker.team,
      ),
      is_judged: ring.is_tracked() and @reach(i) < now_minute,
      is_followed: follow_ups[i] is some(next) and @start(next) <= @reach(i),
      total_minutes: @minutes_from(i),
    }
  })
}

// The figures that every row of a report has.
data Summary {
  calls: Int,
  settled: Int,
  called_again: Int,
  pending: Int,
  untracked: Int,
  settled_percent: Percent?,
  call_minutes: Minutes?,
  total_minutes: Minutes?,
}

fn summary(fates: [Fate]) -> Summary {
  judged = fates.filter(it => it.is_judged)
  settled = judged.count(it => not it.is_followed)
  Summary {
    calls: fates.size,
    settled,
    called_again: judged.count(it => it.is_followed),
    pending: fates.count(it => it.ring.is_tracked() and not it.is_judged),
    untracked: fates.count(it => not it.ring.is_tracked()),
    settled_percent: Percent.from_ratio(100 * settled, judged.size, :half_even),
    call_minutes: Minutes.from_ratio(judged.sum(it => it.ring.length()), judged.size, :half_up),
    total_minutes: Minutes.from_ratio(judged.sum(it => it.total_minutes), judged.size, :half_up),
  }
}

fn mean(values: [F64]) -> F64? {
  if values.is_empty() { none } else { values.sum() / F64(values.size) }
}

// Gives each of `own` the center's mean score for its kind, and takes the mean of those.
fn expected(own: [Fate], center: [Fate], score: fn(Fate) -> Int) -> F64? {
  usual = own.filter(it => it.is_judged).filter_map(fate => {
    mean(center.filter(it => it.is_judged and it.kind == fate.kind).map(it => F64(score(it))))
  })

  mean(usual)
}

// A figure is shown to the nearest tenth, from shares that were rounded to a millionth of a call or
// to a millisecond. So one that's all but halfway may go either way.
fn is_shown_as(exact: F64?, tenths: Int?) -> Bool {
  match (exact, tenths) {
    (some(value), some(shown)) => (F64(shown) - 10.0 * value).abs() <= 0.501
    else => exact is none and tenths is none
  }
}

fn leg(person: Person, start: Int, minutes: Int) -> Leg {
  Leg {
    agent: person.name,
    team: person.team,
    started_at: moment(start),
    ended_at: moment(start + minutes),
  }
}

fn World.stored(self) -> State {
  var state = State {}
  for i, ring in @rings {
    var posted = Posted {
      first_leg: leg(ring.taker, @start(i), ring.minutes),
      booking: ring.trip.map(trip => names.booking(trip.name)),
      reason: if ring.subject is some(subject) {
        codes.Reason.from_name(subject.name)
      } else {
        none
      },
      outcome: codes.Outcome.from_name(ring.response?.name else ""),
    }

    for number, next in ring.transferred_to {
      start = @start(i) + ring.minutes + 2 * number
      posted.transfers.push(Transfer { id: "t{number}", leg: leg(next, start, 2) })
    }

    if ring.stray is some(stray) {
      start = @start(i) + stray.flaw.after
      posted.transfers.push(Transfer { id: "stray", leg: leg(stray.to, start, stray.flaw.minutes) })
    }

    state.calls.put("c{i}", posted)
  }

  for i, it in @changed {
    change = FlightChange { flight: "XY12", kind: it.kind, announced_at: moment(it.minute()) }
    state.flight_changes.put((it.trip.name.upper_ascii(), "f{i}"), change)
  }

  state
}

fn of_problems(row: team_report.ProblemFigures) -> Summary {
  Summary {
    calls: row.problems,
    settled: row.resolved_first_call,
    called_again: row.called_again,
    pending: row.pending,
    untracked: row.untracked,
    settled_percent: row.first_call_resolution_percent,
    call_minutes: row.minutes_per_first_call,
    total_minutes: row.minutes_per_problem,
  }
}

fn of_answers(row: answer_report.AnswerFigures) -> Summary {
  Summary {
    calls: row.calls,
    settled: row.settled,
    called_again: row.called_again,
    pending: row.pending,
    untracked: row.untracked,
    settled_percent: row.called_again_percent.map(it => 100 - it),
    call_minutes: row.minutes_per_call,
    total_minutes: row.minutes_with_later_calls,
  }
}

fn expect_prediction(row: team_report.ExpectedFigures, own: [Fate], firsts: [Fate]) {
  rate = expected(own, firsts, it => if it.is_followed { 0 } else { 100 })
  expect is_shown_as(rate, row.expected_first_call_resolution_percent?.units)
  minutes = expected(own, firsts, it => it.total_minutes)
  expect is_shown_as(minutes, row.expected_minutes_per_problem?.units)
}

fn expect_team_report(report: TeamReport, in_period: [Fate]) {
  firsts = in_period.filter(it => it.is_first)
  expect of_problems(report.center) == summary(firsts)

  teams = Set.of(firsts.map(it => Text(it.ring.finisher().team))).keys().sorted()
  expect report.teams.map(row => row.team) == teams
  for row in report.teams {
    own = firsts.filter(it => it.ring.finisher().team == row.team)
    expect of_problems(row.figures.value) == summary(own)
    expect_prediction(row.expected.value, own, firsts)
  }

  kinds = Set.of(firsts.map(it => it.kind)).keys().sorted()
  expect report.kinds.map(
    row => (Text(row.reason?.name else ""), row.after_disruption, row.handed_over)
  ) == kinds
  for position, kind in kinds {
    expect of_problems(report.kinds[position].figures.value)
      == summary(firsts.filter(it => it.kind == kind))
  }
}

// `people` are those who may have a row, in order.
fn expect_team_agents(report: TeamAgents, people: [Person], in_period: [Fate]) {
  firsts = in_period.filter(it => it.is_first)
  shown = people.filter(person => firsts.any(it => it.ring.finisher() == person))
  expect report.agents.size == shown.size
  for i, person in shown {
    row = report.agents[i]
    expect row.agent == person.name and row.team == person.team
    own = firsts.filter(it => it.ring.finisher() == person)
    expect of_problems(row.figures.value) == summary(own)
    expect_prediction(row.expected.value, own, firsts)
  }
}

fn with_outcome(fates: [Fate], row: answer_report.AnswerFigures) -> List<Fate> {
  fates.filter(it => it.ring.response?.name == row.outcome?.name)
}

fn expect_answers(rows: [answer_report.AnswerFigures], fates: [Fate]) {
  expect rows.sum(row => row.calls) == fates.size and rows.all(row => row.calls > 0)
  for row in rows { expect of_answers(row) == summary(with_outcome(fates, row)) }

  // The worst come first, and those with no rate last.
  expect rows.map(row => row.called_again_percent?.units else -1).reversed().is_sorted()
}

fn expect_answer_report(report: AnswerReport, in_period: [Fate]) {
  expect_answers(report.answers.map(row => row.figures.value), in_period)
  for row in report.answers {
    own = with_outcome(in_period, row.figures.value)
    rate = expected(own, in_period, it => if it.is_followed { 100 } else { 0 })
    expect is_shown_as(rate, row.expected_called_again_percent?.units)
  }
}

fn expect_agent_report(report: AgentReport, person: Person, in_period: [Fate]) {
  rings = in_period.map(it => it.ring)
  taken = rings.filter(it => it.taker == person).sum(it => it.minutes)
  received = 2 * rings.sum(it => it.transferred_to.count(next => next == person))
  expect report.calls_handled == rings.count(it => it.involves(person))
  expect report.minutes_handled.units == 10 * (taken + received)

  finished = in_period.filter(it => it.ring.finisher() == person)
  expect of_problems(report.first_calls) == summary(finished.filter(it => it.is_first))
  expect_answers(report.answers, finished)
}

test "the reports agree with a plain model" (world: World, days_left_out: (Bool, Bool)) {
  (first_day, last_day) = (if days_left_out.0 { 2 } else { 0 }, if days_left_out.1 { 3 } else { 6 })
  period = Period { from: Date.from_day_number(first_day), to: Date.from_day_number(last_day) }
  (state, window, now) = (world.stored(), world.window(), moment(now_minute))
  in_period = world.fates().filter(it => first_day <= it.ring.day <= last_day)

  expect_team_report(team_report.report(state, period, window, now), in_period)
  expect_team_agents(
    team_report.agents(state, none, period, window, now),
    [:bo, :ann, :cy],
    in_period,
  )
  expect_team_agents(team_report.agents(state, "red", period, window, now), [:ann, :cy], in_period)
  expect_answer_report(answer_report.report(state, period, window, now), in_period)
  for person in Person.all {
    report = agent_report.report(state, person.name, period, window, now)
    expect_agent_report(report, person, in_period)
  }
}

// One of a list's filters. Only a few are drawn at once, so that some calls match them all.
type Pick =
  | day(Day)
  | team_of(Person)
  | agent(Person)
  | reason(Subject?)
  | outcome(Response?)
  | verdict(Verdict)
  | first(Bool)
  | after_disruption(Bool)
  | handed_over(Bool)
  | rang_again(Bool)

fn Fate.verdict(self) -> Verdict {
  if not @ring.is_tracked() { return :untracked }
  if not @is_judged { return :pending }
  if @is_followed { :called_again } else { :settled }
}

fn Fate.fits(self, pick: Pick) -> Bool {
  match pick {
    :day(day) => @ring.day == day
    :team_of(person) => @ring.finisher().team == person.team
    :agent(person) => @ring.finisher() == person
    :reason(subject) => @ring.subject == subject
    :outcome(response) => @ring.response == response
    :verdict(verdict) => @verdict() == verdict
    :first(wanted) => @is_first == wanted
    :after_disruption(wanted) => @kind.1 == wanted
    :handed_over(wanted) => @kind.2 == wanted
    :rang_again(wanted) => (@follow_up is not none) == wanted
  }
}

fn filter_of(picks: [Pick]) -> Filter {
  var filter = Filter {}
  for pick in picks {
    match pick {
      :day(day) => filter.period = Period {
        from: Date.from_day_number(day),
        to: Date.from_day_number(day),
      }
      :team_of(person) => filter.team = person.team
      :agent(person) => filter.agent = person.name
      :reason(subject) => filter.reason = some(Reason.from_name(subject?.name else ""))
      :outcome(response) => filter.outcome = some(Outcome.from_name(response?.name else ""))
      :verdict(verdict) => filter.verdict = verdict
      :first(wanted) => filter.first = wanted
      :after_disruption(wanted) => filter.after_disruption = wanted
      :handed_over(wanted) => filter.handed_over = wanted
      :rang_again(wanted) => filter.rang_again = wanted
    }
  }

  filter
}

// Leaves out a second pick of the same filter, which a query can't have.
fn compatible(picks: (Pick?, Pick?)) -> List<Pick> {
  (some(first), some(second)) = picks else return [picks.0, picks.1].filter_map(it => it)
  if filter_of([first, second]) == filter_of([second]) { [second] } else { [first, second] }
}

fn World.expect_row(self, row: call_list.Row, fate: Fate) {
  (own, ring) = (row.own.value, fate.ring)
  expect own.id == "c{fate.position}" and own.started_at == moment(@start(fate.position))
  expect own.booking == ring.trip.map(trip => trip.name.upper_ascii())
  expect own.agent == ring.finisher().name and own.team == ring.finisher().team
  expect own.reason?.name == ring.subject?.name and own.outcome?.name == ring.response?.name
  expect own.minutes.units == 10 * ring.length() and own.verdict == fate.verdict()
  expect (own.first, own.after_disruption, own.handed_over, own.rang_again)
    == (fate.is_first, fate.kind.1, fate.kind.2, fate.follow_up is not none)
  expect row.problem == "c{fate.problem}"
  expect row.minutes_with_later_calls.units == 10 * fate.total_minutes
  expect row.next_call == fate.follow_up.map(next => call_list.NextCall {
    id: "c{next}",
    started_at: moment(@start(next)),
    agent: @rings[next].finisher().name,
    reason: Reason.from_name(@rings[next].subject?.name else ""),
  })
}

type PageSize = Int where 1 <= it <= 20

test "the list of calls agrees with a plain model" (
  world: World,
  drawn: (Pick?, Pick?),
  limit: PageSize,
) {
  (state, picks) = (world.stored(), compatible(drawn))
  wanted = world.fates()
    .filter(fate => picks.all(pick => fate.fits(pick)))
    .sorted_by(fate => -world.start(fate.position))

  var query = Query { filter: filter_of(picks), after: none, limit }
  for from in 0..max(wanted.size, 1) by limit {
    page = call_list.list(state, query, world.window(), moment(now_minute))
    expect page.total == wanted.size and page.calls.size == min(limit, wanted.size - from)
    for i, row in page.calls { world.expect_row(row, wanted[from + i]) }
    expect (page.next is none) == (from + limit >= wanted.size)
    query.after = page.next
  }
}

fn total(state: State, window: Window, filter: Filter) -> Int {
  call_list.list(state, Query { filter, after: none, limit: 1 }, window, moment(now_minute)).total
}

// The counts of a report's row, in the order of `Verdict.all`, and then in all.
fn Summary.counts(self) -> List<Int> { [@settled, @called_again, @pending, @untracked, @calls] }

fn expect_totals(state: State, window: Window, row: Summary, filter: Filter) {
  by_verdict = Verdict.all.map(verdict => total(state, window, Filter { ..filter, verdict }))
  expect row.counts() == by_verdict + [total(state, window, filter)]
}

test "each count in a report is the total of a list, and a team's agents add up to it" (
  world: World,
  first_day: Day,
) {
  (state, window, now) = (world.stored(), world.window(), moment(now_minute))
  period = Period { from: Date.from_day_number(first_day) }
  (all, firsts) = (Filter { period }, Filter { period, first: true })

  report = team_report.report(state, period, window, now)
  expect_totals(state, window, of_problems(report.center), firsts)
  for row in report.kinds {
    team_report.KindRow { reason, after_disruption, handed_over, figures } = row
    of_kind = Filter { ..firsts, reason: some(reason), after_disruption, handed_over }
    expect_totals(state, window, of_problems(figures.value), of_kind)
  }

  for row in report.teams {
    (whole, of_team) = (of_problems(row.figures.value), Filter { ..firsts, team: row.team })
    expect_totals(state, window, whole, of_team)

    members = team_report.agents(state, row.team, period, window, now).agents
    parts = members.map(member => of_problems(member.figures.value))
    for i, count in whole.counts() { expect parts.sum(it => it.counts()[i]) == count }
    for i, member in members {
      expect_totals(state, window, parts[i], Filter { ..of_team, agent: member.agent })
    }
  }

  for row in answer_report.report(state, period, window, now).answers {
    figures = row.figures.value
    expect_totals(state, window, of_answers(figures), Filter {
      ..all,
      outcome: some(figures.outcome),
    })
  }

  own = agent_report.report(state, "ann", period, window, now)
  expect_totals(state, window, of_problems(own.first_calls), Filter { ..firsts, agent: "ann" })
  for row in own.answers {
    expect_totals(state, window, of_answers(row), Filter {
      ..all,
      agent: "ann",
      outcome: some(row.outcome),
    })
  }
}

fn rows_outside_money(state: State, window: Window) -> Text {
  query = Query { filter: Filter {}, after: none, limit: 500 }
  rows = call_list.list(state, query, window, moment(now_minute)).calls
  json.encode(rows.filter(row => row.own.value.reason?.topic != :money))
}

test "the payment window changes no row outside the money topic" (world: World) {
  (state, window) = (world.stored(), world.window())
  expect rows_outside_money(state, Window { ..window, payment_length: 365 * 24h })
    == rows_outside_money(state, window)
}

fn Person.disguised(self, hides: Bool) -> Person {
  if self == :ann or not hides { self } else if self == :bo { :cy } else { :bo }
}

test "an agent's reply doesn't depend on who else took calls, or on what they said or did elsewhere" (
  world: World,
  swaps: List<(Bool, Response?)>,
  elsewhere: Rings,
) {
  var other = copy world
  for i, (hides, response) in swaps.first_items(other.rings.size) {
    edit ring = other.rings[i]
    ring.taker = ring.taker.disguised(hides)
    ring.transferred_to = ring.transferred_to.map(person => person.disguised(hides))
    if ring.finisher() != :ann { ring.response = response }
  }

  // Other agents' calls, on bookings that Ann has nothing to do with.
  var state = other.stored()
  strangers = World { ..world, rings: elsewhere.filter(it => not it.involves(:ann)) }

  for (id, posted) in strangers.stored().calls.all().to_list() {
    booking = posted.booking.map(it => names.booking("other{Text(it)}"))
    state.calls.put("other{id}", Posted { ..posted, booking })
  }

  expect anns_reply(state, world.window()) == anns_reply(world.stored(), world.window())
}

fn anns_reply(state: State, window: Window) -> Text {
  json.encode(agent_report.report(state, "ann", Period {}, window, moment(now_minute)))
}

// What Ann mustn't learn of a call that she doesn't answer for. Its id is always changed.
data Disguise { sorts_first: Bool, hides: Bool, response: Response? }

test "an agent's list doesn't depend on the id, agent or outcome of anyone else's call" (
  world: World,
  disguises: [Disguise; 8],
  drawn: (Pick?, Pick?),
  limit: PageSize,
) {
  var other = copy world
  for i, edit ring in other.rings {
    disguise = disguises[i % 8]
    if ring.finisher() == :ann { continue }
    ring.taker = ring.taker.disguised(disguise.hides)
    ring.transferred_to = ring.transferred_to.map(person => person.disguised(disguise.hides))
    ring.response = disguise.response
  }

  var state = other.stored()
  for i, ring in other.rings {
    if ring.finisher() == :ann { continue }
    posted = state.calls.get("c{i}") else panic("every call was stored")
    state.calls.remove("c{i}")
    state.calls.put("{if disguises[i % 8].sorts_first { "a" } else { "z" }}{i}", posted)
  }

  query = Query { filter: filter_of(compatible(drawn)), after: none, limit }
  expect anns_pages(state, world.window(), query)
    == anns_pages(world.stored(), world.window(), query)
}

fn anns_pages(state: State, window: Window, take query: Query) -> List<Text> {
  var pages = List<Text>()
  loop {
    page = call_list.own_list(state, "ann", query, window, moment(now_minute))
    expect page.calls.all(row => row.agent == "ann")
    pages.push(json.encode(page))
    query.after = page.next else return pages
  }
}

test "a period has the first and last moments of its days, and no others" {
  day = Date.from_day_number(3)
  (period, window, now) = (Period { from: day, to: day }, samples.week, moment(now_minute))
  (offset, count) = each((-1us, 0), (0s, 1), (24h - 1us, 1), (24h, 0))
  at = moment(3 * 1440) + offset
  var state = State {}
  state.calls.put("c1", Posted {
    first_leg: Leg { ..leg(:ann, 0, 0), started_at: at, ended_at: at + 1m },
  })

  expect team_report.report(state, period, window, now).center.problems == count
  expect answer_report.report(state, period, window, now).answers.size == count
  expect agent_report.report(state, "ann", period, window, now).calls_handled == count
  expect total(state, window, Filter { period }) == count
  expect total(state, window, Filter { period, agent: "ann" }) == count
}
