// What the reports share: adding up calls under a key, and making a row for each key.
import ./assessments { AssessedCall, Assessment, calls_of }
import ./figures { Mix }
import ./history
import ./periods { Period }
import ./problems { Window }
import ./state { State }

// Some assessments, as a whole and split by a key, such as their team or their outcome.
pub type Breakdown<K: Key + Copy + Owned> {
  pub readonly whole: Mix = Mix(),
  pub readonly by_key: Map<K, Mix> = Map(),
}

pub spec fn Breakdown.under(self, key: K) -> [Assessment] {
  if @by_key.get(key) is some(mix) { mix.all.assessments } else { [] }
}

pub fn Breakdown.new<K: Key + Copy + Owned>() -> Breakdown<K> { Breakdown {} }

pub fn Breakdown.add(edit self, key: K, assessment: Assessment) {
  claim @whole.all.assessments == old @whole.all.assessments + [assessment]
  claim @under(key) == (old self).under(key) + [assessment]
  claim every other: K { other == key or @under(other) == (old self).under(other) }

  @whole.add(assessment)
  @by_key.get_or_insert(key, Mix()).add(assessment)
}

// Returns none if nothing was added under the key. `rows` goes through this so that its claim can
// say that `row_for` returned, which a claim can't say of a closure itself.
pub fn Breakdown.row<K: Key + Copy + Owned, R: Copy + Owned>(
  self,
  key: K,
  row_for: pure fn(K, Mix) -> R,
) -> R? {
  row_for(key, try @by_key.get(key))
}

// Makes a row for each key, in the order that the keys were added. `key_of` has to give a row's key
// back.
pub fn Breakdown.rows<K: Key + Copy + Owned, R: Copy + Owned>(
  self,
  row_for: pure fn(K, Mix) -> R,
  key_of: pure fn(R) -> K,
) -> List<R> {
  claim every row in result {
    @row(key_of(row), row_for) is some(made) and identical(made, row)
  }

  claim every key: K {
    if @under(key).size > 0 { result.any(row => key_of(row) == key) }
  }

  claim result.all_distinct(key_of)

  rows = @by_key.keys().map(key => @row(key, row_for) else panic("it has its own keys"))
  prove rows.map(key_of) == @by_key.keys()
  rows
}

// Whether it has just those of the calls that began in the period and that count, under their keys.
pub spec fn adds_up<K: Key + Copy + Owned>(
  split: Breakdown<K>,
  calls: [AssessedCall],
  period: Period,
  counts: fn(AssessedCall) -> Bool,
  key_of: fn(AssessedCall) -> K,
) -> Bool {
  split.whole.all.assessments
      == calls.filter(it => counts(it) and period.has(it.call.started_at)).map(it => it.assessment)
    and every key: K {
      split.under(key)
        == calls
          .filter(it => counts(it) and period.has(it.call.started_at) and key_of(it) == key)
          .map(it => it.assessment)
    }
}

// Adds up the stored calls that began in the period and that count, each under its key.
pub fn of_period<K: Key + Copy + Owned>(
  state: State,
  period: Period,
  window: Window,
  now: Moment,
  counts: pure fn(AssessedCall) -> Bool,
  key_of: pure fn(AssessedCall) -> K,
) -> Breakdown<K> {
  claim adds_up(result, history.assessed_around(state, period, window, now), period, counts, key_of)

  var split = Breakdown<K>()
  groups = history.groups_in(state, period)
  for done, group in groups {
    spec before = history.assessed_in_all(state, groups[..done], window, now)

    invariant adds_up(split, before, period, counts, key_of)

    found = history.assessed_in(state, group, window, now)
    for number, problem in found {
      spec earlier = before + calls_of(found[..number])

      invariant adds_up(split, earlier, period, counts, key_of)

      for position, assessed in problem.calls {
        invariant adds_up(split, earlier + problem.calls[..position], period, counts, key_of)

        if counts(assessed) and period.has(assessed.call.started_at) {
          split.add(key_of(assessed), assessed.assessment)
        }

        prove earlier + problem.calls[..position + 1]
          == (earlier + problem.calls[..position]) + [assessed]
      }
    }
  }

  split
}
