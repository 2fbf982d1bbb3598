import ./codes { Reason }

fn assessment(
  reason: Reason,
  verdict: Verdict,
  total_time: Duration,
  after_disruption: Bool = false,
) -> Assessment {
  kind = Kind { reason, after_disruption, handed_over: false }
  Assessment { kind, verdict, call_time: 2m, total_time }
}

fn mix_of(assessments: [Assessment]) -> Mix {
  var mix = Mix {}
  for next in assessments { mix.add(next) }
  mix
}

test "pending and untracked answers are counted, but are in no rate" {
  unjudged = [assessment(:seat, :pending, 50m), assessment(:seat, :untracked, 50m)]
  tally = mix_of(
    unjudged[..] + [assessment(:seat, :settled, 2m), assessment(:seat, :called_again, 7m)]
  ).all
  expect tally.count() == 4 and tally.settled_percent() == 50
  expect tally.mean_call_minutes() == 2 and tally.mean_total_minutes() == 4.5

  unknown = mix_of(unjudged)
  expect unknown.all.settled_percent() is none
  expect unknown.expected(unknown) == Expected { settled_percent: none, mean_total_minutes: none }
}

// The hard team does better at each kind, but has the lower rate overall.
test "a team with harder problems is expected to settle fewer" {
  (easy_hit, easy_miss) =
    (assessment(:refund, :settled, 2m), assessment(:refund, :called_again, 12m))
  (hard_hit, hard_miss) =
    (assessment(:refund, :settled, 10m, true), assessment(:refund, :called_again, 40m, true))
  hard_team = [easy_hit, hard_hit, hard_miss, hard_miss]
  easy_team = [easy_hit, easy_hit, easy_hit, easy_miss, hard_miss]
  center = mix_of(hard_team[..] + easy_team)

  // The center settles 80% of the easy kind in 4 minutes, and 25% of the hard kind in 32.5.
  expect mix_of(hard_team).all.settled_percent() == 50
  expect mix_of(hard_team).expected(center)
    == Expected { settled_percent: 38.8, mean_total_minutes: 25.4 }
  expect mix_of(easy_team).all.settled_percent() == 60
  expect mix_of(easy_team).expected(center)
    == Expected { settled_percent: 69, mean_total_minutes: 9.7 }
}

type Length = Int where 0 <= it <= 1440

test "a team that's as good as the rest at each kind meets its expectation, whatever its mix" (
  drawn: List<(Bool, Verdict, Length)>,
  more_after_disruption: Bool,
) {
  team = drawn.map(((after, verdict, length)) => assessment(:refund, verdict, length * 1m, after))
  one_kind = team.filter(it => it.kind.after_disruption == more_after_disruption)
  center = mix_of(team + team + one_kind + one_kind + [assessment(:seat, :settled, 1m)])
  own = mix_of(team)
  expect own.expected(center).settled_percent == own.all.settled_percent()
  expect own.expected(center).mean_total_minutes == own.all.mean_total_minutes()
}
