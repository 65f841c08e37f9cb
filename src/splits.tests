import ./baseball { Count, Outcome }
import ./games { Appearance }
import ./helpers { figures, play_all, started, total }
import ./runners { Bases }
import ./situations { Grouping }

const two_strikes = Situation { count: Count { strikes: 2 }, bases: Bases {} }

test "a pitch and its result may go to different players" {
  var splits = Splits()
  splits.add(Credit {
    situation: two_strikes,
    pitch: Matchup { batter: "substitute", pitcher: "p" },
    appearance: Appearance {
      outcome: :strikeout,
      charged: Matchup { batter: "starter", pitcher: "p" },
    },
  })

  expect total(splits, :batter, "substitute") == "1 P"
  expect total(splits, :batter, "starter") == "0 P, 1 PA, 1 SO"
  expect total(splits, :pitcher, "p") == "1 P, 1 PA, 1 SO"
  expect total(splits, :batter, "p") is none
}

test "a turn's credits can be added in reverse" {
  var splits = Splits(), game = started()
  splits.add_all(play_all(edit game, [:strike, :ball, :foul, :double]).reversed())
  batter = splits.breakdown(:batter, "a1") else panic("he batted")
  expect figures(batter.through(:count(Count { strikes: 1 }))) == "3 P, 1 PA, 1 H"

  by_strikes = batter.grouped(situation => situation.count.strikes)
  expect by_strikes.map((strikes, line) => "{strikes}: {figures(line)}").sorted()
    == ["0: 1 P", "1: 2 P", "2: 1 P, 1 PA, 1 H"]
}

test "grouped gives each key just its own situations" (pitches: List<Situation>) {
  var breakdown = Breakdown {}
  for situation in pitches {
    breakdown.record(situation, Trail.empty().plus(situation), :pitch)
  }

  by_count = breakdown.grouped(situation => situation.count)
  expect Set.of(by_count.keys()) == Set.of(pitches.map(situation => situation.count))
  for count, line in by_count {
    expect line.count(:pitch) == pitches.count(situation => situation.count == count)
  }
}

test "a row holds just its own situations" (pitches: List<Situation>) {
  var breakdown = Breakdown {}
  for situation in pitches {
    breakdown.record(situation, Trail.empty().plus(situation), :pitch)
  }

  for row in each(Grouping.all).rows() {
    expect breakdown.within(row).count(:pitch) == pitches.count(situation => row.has(situation))
  }
}

fn sample_credit(number: Int) -> Credit {
  matchup = Matchup { batter: "b{number % 7}", pitcher: "p{number % 5}" }
  Credit {
    situation: Situation { count: Count { balls: number % 4 }, bases: Bases {} },
    pitch: matchup,
    appearance: Appearance { outcome: Outcome.all[number % Outcome.all.size], charged: matchup },
    earlier: Trail.empty()
      .plus(Situation { count: Count { strikes: number % 3 }, bases: Bases {} }),
  }
}

test "a batch of any length adds what its credits would, one by one" {
  size = each(0, 1, longest_list - 1, longest_list, longest_list + 1, 2 * longest_list + 1)
  var batched = Splits(), one_by_one = Splits(), batch = Batch()
  for number in 0..10 {
    batched.add(sample_credit(number))
    one_by_one.add(sample_credit(number))
  }

  for number in 0..size {
    batch.add(sample_credit(number))
    one_by_one.add(sample_credit(number))
  }

  batched.add_batch(batch)
  expect batched == one_by_one
  expect batch.listed.size == min(size, longest_list)
}
