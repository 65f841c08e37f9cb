import ./baseball { Balls, Strikes }

const finishers = Matchup { batter: "pinch_hitter", pitcher: "reliever" }

fn left(player: Str, balls: Balls, strikes: Strikes) -> Departure {
  Departure { player, count: Count { balls, strikes } }
}

test "a batter who leaves with two strikes keeps only a strikeout" {
  strikes = each(0..3)
  outcome = each(Outcome.all)
  turn = Turn { departed_batters: [left("starter", each(0..4), strikes)] }
  batter: Str = if strikes == 2 and outcome == :strikeout { "starter" } else { "pinch_hitter" }
  expect turn.charged(outcome, finishers) == Matchup { batter, pitcher: "reliever" }
}

test "a pitcher who leaves behind in the count keeps only a walk" {
  balls = each(0..4)
  strikes = each(0..3)
  outcome = each(Outcome.all)
  turn = Turn { departed_pitchers: [left("starter", balls, strikes)] }
  was_behind = "{balls}-{strikes}" is "2-0" | "2-1" | "3-0" | "3-1" | "3-2"
  pitcher: Str = if was_behind and outcome == :walk { "starter" } else { "reliever" }
  expect turn.charged(outcome, finishers) == Matchup { batter: "pinch_hitter", pitcher }
}

test "of several who leave, the first who qualifies is charged" {
  departures: List<Departure> = [left("a", 1, 1), left("b", 3, 2), left("c", 3, 2)]
  turn = Turn { departed_batters: departures, departed_pitchers: departures }
  expect turn.charged(:strikeout, finishers) == Matchup { batter: "b", pitcher: "reliever" }
  expect turn.charged(:walk, finishers) == Matchup { batter: "pinch_hitter", pitcher: "b" }
}
