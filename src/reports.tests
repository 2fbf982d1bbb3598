// Compares the three reports with a plain model, which calls nothing of the code's.
import time { Date }
import ./calls { Leg, Posted, Transfer }
import ./codes
import ./flights { FlightChange }
import ./names
import ./state { State }
import ./units

type Day = Int where 0 <= it <= 6
type Length = Int where 1 <= it <= 5
type Person = ann | bo
type Subject = refund | seat
type Response = completed | refused
type Trip = a | b

// Each person is a team of one, with the same name.
data Ring {
  day: Day,
  trip: Trip?,
  subject: Subject?,
  response: Response,
  minutes: Length,
  taker: Person,
  transferred_to: Person?,
}

type Rings = List<Ring> where it.size <= 60

// Flights are canceled at 23:00. The window is two days, and it's midnight at the start of day 7.
data World { rings: Rings, canceled: List<(Trip, Day)> }

const window = Window { length: 48h }
const now_minute = 7 * 1440

fn moment(minute: Int) -> Moment { Moment.epoch() + minute * 1m }

// Each call has a slot of its own, so none overlap. problems.tests covers those that do.
fn World.start(self, i: Int) -> Int { @rings[i].day * 1440 + i * 10 }

fn Ring.length(self) -> Int {
  @minutes + if @transferred_to is none { 0 } else { 3 }
}

fn Ring.finisher(self) -> Person { @transferred_to else @taker }

fn World.positions(self) -> List<Int> { List.filled_by(@rings.size, i => i) }

fn World.follow_up(self, i: Int) -> Int? {
  ring = @rings[i]
  if ring.trip is none or ring.subject is none { return none }
  later = @positions().filter(j => {
    @rings[j].trip == ring.trip and @rings[j].subject == ring.subject and @start(j) > @start(i)
  })

  next = try later.min_by(j => @start(j))
  excused = @canceled.any(((trip, day)) => trip == ring.trip and ring.day <= day < @rings[next].day)
  if excused or @start(next) > @start(i) + ring.length() + 2880 { none } else { next }
}

fn World.minutes_from(self, i: Int) -> Int {
  @rings[i].length() + if @follow_up(i) is some(next) { @minutes_from(next) } else { 0 }
}

fn World.is_judged(self, i: Int) -> Bool {
  ring = @rings[i]
  ring.trip is not none
    and ring.subject is not none
    and @start(i) + ring.length() + 2880 < now_minute
}

// For these calls: how many there are, how many were settled, how many led to another, and the mean
// minutes from each to the end of its problem.
fn World.summary(self, chosen: [Int]) -> (Int, Int, Int, units.Minutes?) {
  judged = chosen.filter(i => @is_judged(i))
  again = judged.count(i => @follow_up(i) is not none)
  mean = units.Minutes.from_ratio(judged.sum(i => @minutes_from(i)), judged.size, :half_up)
  (chosen.size, judged.size - again, again, mean)
}

fn leg(person: Person, start: Int, minutes: Int) -> Leg {
  Leg {
    agent: person.name,
    team: person.name,
    started_at: moment(start),
    ended_at: moment(start + minutes),
  }
}

fn World.stored(self) -> State {
  var state = State {}
  for i, ring in @rings {
    var posted = Posted {
      first_leg: leg(ring.taker, @start(i), ring.minutes),
      booking: ring.trip.map(trip => names.booking(trip.name)),
      reason: if ring.subject is some(subject) {
        codes.Reason.from_name(subject.name)
      } else {
        none
      },
      outcome: codes.Outcome.from_name(ring.response.name),
    }

    if ring.transferred_to is some(next) {
      posted.transfers = [Transfer { id: "t1", leg: leg(next, @start(i) + ring.minutes, 3) }]
    }

    state.calls.put("c{i}", posted)
  }

  for (trip, day) in @canceled {
    change = FlightChange {
      flight: "XY12",
      kind: :cancellation,
      announced_at: moment(day * 1440 + 1380),
    }

    state.flight_changes.put((trip.name.upper_ascii(), "f{day}"), change)
  }

  state
}

fn of_problems(row: team_report.ProblemFigures) -> (Int, Int, Int, units.Minutes?) {
  (row.problems, row.resolved_first_call, row.called_again, row.minutes_per_problem)
}

fn of_answers(row: answer_report.AnswerFigures) -> (Int, Int, Int, units.Minutes?) {
  (row.calls, row.settled, row.called_again, row.minutes_with_later_calls)
}

test "the reports agree with a plain model" (world: World, days_left_out: (Bool, Bool)) {
  (first_day, last_day) = (if days_left_out.0 { 2 } else { 0 }, if days_left_out.1 { 3 } else { 6 })
  period = Period { from: Date.from_day_number(first_day), to: Date.from_day_number(last_day) }
  (state, now, rings) = (world.stored(), moment(now_minute), world.rings)
  in_period = world.positions().filter(i => first_day <= rings[i].day <= last_day)
  follow_ups = world.positions().filter_map(i => world.follow_up(i))
  firsts = in_period.filter(i => not follow_ups.has(i))

  by_team = team_report.report(state, period, window, now)
  expect of_problems(by_team.center) == world.summary(firsts)
  expect by_team.teams.sum(row => row.figures.value.problems) == firsts.size
  for row in by_team.teams {
    own = firsts.filter(i => rings[i].finisher().name == row.team)
    expect of_problems(row.figures.value) == world.summary(own)
  }

  by_answer = answer_report.report(state, period, window, now).answers.map(row => row.figures.value)
  expect by_answer.sum(row => row.calls) == in_period.size
  for row in by_answer {
    expect of_answers(row)
      == world.summary(in_period.filter(i => rings[i].response.name == row.outcome?.name))
  }

  anns = agent_report.report(state, "ann", period, window, now)
  taken = in_period.filter(i => rings[i].taker == :ann)
  received = in_period.filter(i => rings[i].transferred_to == :ann)
  expect anns.calls_handled == Set.of(taken + received).size
  expect anns.minutes_handled.units == 10 * (taken.sum(i => rings[i].minutes) + 3 * received.size)
  expect of_problems(anns.first_calls)
    == world.summary(firsts.filter(i => rings[i].finisher() == :ann))

  finished = in_period.filter(i => rings[i].finisher() == :ann)
  expect anns.answers.sum(row => row.calls) == finished.size
  for row in anns.answers {
    expect of_answers(row)
      == world.summary(finished.filter(i => rings[i].response.name == row.outcome?.name))
  }
}
