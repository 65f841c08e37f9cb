import ./baseball { Count }
import ./games { Appearance }
import ./runners { Bases }

const two_strikes = Situation { count: Count { strikes: 2 }, bases: Bases {} }

fn figures(splits: Splits, role: Role, player: Str) -> (Int, Int)? {
  total = (try splits.breakdown(role, player)).total
  (total.count(:pitch), total.plate_appearances())
}

test "a pitch and its result may go to different players" {
  var splits = Splits()
  splits.add(Credit {
    situation: two_strikes,
    pitch: Matchup { batter: "substitute", pitcher: "p" },
    appearance: Appearance {
      outcome: :strikeout,
      charged: Matchup { batter: "starter", pitcher: "p" },
    },
  })

  expect figures(splits, :batter, "substitute") == (1, 0)
  expect figures(splits, :batter, "starter") == (0, 1)
  expect figures(splits, :pitcher, "p") == (1, 1)
  expect figures(splits, :batter, "p") is none
}

test "a group holds just the situations with its key" (pitches: List<Situation>) {
  var breakdown = Breakdown {}
  for situation in pitches { breakdown.record(situation, :pitch) }
  groups = breakdown.grouped(situation => situation.count)
  expect Set.of(groups.keys()) == Set.of(pitches.map(situation => situation.count))
  for count, line in groups {
    expect line.count(:pitch) == pitches.count(situation => situation.count == count)
  }
}
