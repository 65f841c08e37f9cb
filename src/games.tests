import ./baseball { Balls, Strikes }
import ./helpers { figures, lineup, play_all, started, total }
import ./splits { Splits }

fn Game.begin(edit self, inning: Int, batting: Side) {
  _ = @apply(:half_inning(Half { inning, batting }, false))
}

// Plays the calls, and returns the last one's credit.
fn Game.pitch(edit self, calls: [Call]) -> Credit {
  play_all(edit self, calls).last() else panic("there's at least one call")
}

fn Game.give(edit self, balls: Balls, strikes: Strikes) {
  _ = @apply(:count(Count { balls, strikes }))
}

fn charged(outcome: Outcome, batter: Str, pitcher: Str) -> Appearance {
  Appearance { outcome, charged: Matchup { batter, pitcher } }
}

// The counts are written as (balls, strikes).
fn trail_of(counts: [(Int, Int)], bases: Bases = Bases {}) -> Trail {
  var trail = Trail.empty()
  for (balls, strikes) in counts {
    trail = trail.plus(Situation { count: Count { balls, strikes }, bases })
  }

  trail
}

const caught_stealing: List<Move> = [Move { runner: :first, fate: :out }]

test "a result belongs to the situation before its pitch" {
  var game = started()
  expect game.pitch([:double, :ball, :foul, :home_run]) == Credit {
    situation: Situation { count: Count { balls: 1, strikes: 1 }, bases: Bases { second: true } },
    pitch: Matchup { batter: "a2", pitcher: "hp" },
    appearance: charged(:home_run, "a2", "hp"),
    earlier: trail_of([(0, 0), (1, 0)], Bases { second: true }),
  }
}

test "a turn passes through the situation before each call, and no other" {
  var game = started()
  _ = game.pitch([:single])
  _ = game.apply(:runners(caught_stealing))
  _ = game.pitch([:automatic_ball, :strike])
  _ = game.apply(:substitution(:away, "a2", "x"))
  _ = game.apply(:pitching_change(:home, "y"))
  expect game.pitch([:foul, :foul, :foul, :out]).trail()
    == trail_of([(0, 0), (1, 0), (1, 1), (1, 2)])
  expect game.pitch([:ball]).trail() == trail_of([(0, 0)])
}

test "the strikeout is the first batter's, and the pitch is his substitute's" {
  var game = started()
  _ = game.pitch([:strike, :foul])
  _ = game.apply(:substitution(:away, "a1", "x"))
  credit = game.pitch([:strike])
  expect credit.appearance == charged(:strikeout, "a1", "hp")
  expect credit.pitch == Matchup { batter: "x", pitcher: "hp" }
  expect game.pitch([:strike, :strike, :strike]).appearance == charged(:strikeout, "a2", "hp")
}

test "when both leave at a full count, each keeps only his own kind of result" {
  var game = started()
  _ = game.pitch([:strike, :strike, :ball, :ball, :ball])
  _ = game.apply(:substitution(:away, "a1", "x"))
  _ = game.apply(:pitching_change(:home, "y"))
  (call, expected): (Call, Appearance) = each(
    (:strike, charged(:strikeout, "a1", "y")),
    (:ball, charged(:walk, "x", "hp")),
    (:intentional_walk, charged(:walk, "x", "hp")),
    (:hit_by_pitch, charged(:hit_by_pitch, "x", "y")),
  )
  expect game.pitch([call]).appearance == expected
}

test "a caller can read a turn's departures, and ask whom it would charge" {
  var game = started()
  _ = game.pitch([:strike])
  _ = game.apply(:substitution(:away, "a1", "wes"))
  game.give(3, 2)
  _ = game.apply(:substitution(:away, "wes", "yan"))
  _ = game.apply(:pitching_change(:home, "zed"))

  full = Count { balls: 3, strikes: 2 }
  expect game.turn.departed_batters == [
    Departure { player: "a1", count: Count { strikes: 1 } },
    Departure { player: "wes", count: full },
  ]
  expect game.turn.departed_pitchers == [Departure { player: "hp", count: full }]
  expect game.turn.charged(:strikeout, game.matchup()) == Matchup { batter: "wes", pitcher: "zed" }
  expect game.turn.charged(:walk, game.matchup()) == Matchup { batter: "yan", pitcher: "hp" }
}

test "changes away from the plate don't touch the turn" {
  var game = started()
  _ = game.pitch([:strike, :strike, :ball, :ball, :ball])
  _ = game.apply(:substitution(:away, "a2", "x"))
  _ = game.apply(:substitution(:home, "h1", "y"))
  _ = game.apply(:pitching_change(:away, "z"))
  expect game.turn == Turn {
    count: Count { balls: 3, strikes: 2 },
    trail: trail_of([(0, 0), (0, 1), (0, 2), (1, 2), (2, 2)]),
  }
}

test "after a runner's third out, the batter starts fresh next inning" {
  var game = started()
  _ = game.pitch([:out, :out, :single, :strike, :strike])
  _ = game.apply(:substitution(:away, "a4", "x"))
  credit = game.apply(each(:play(:ball, caught_stealing), :runners(caught_stealing)))
  expect credit?.appearance is none

  game.begin(1, :home)
  _ = game.pitch([:out, :out, :out])
  game.begin(2, :away)
  expect game.pitch([:strike, :strike]).appearance is none
  expect game.pitch([:strike]).appearance == charged(:strikeout, "x", "hp")
}

test "a runner's first or second out leaves the turn as it was" {
  var game = started()
  if each(false, true) { _ = game.pitch([:out]) }
  _ = game.pitch([:single, :strike, :strike])
  batter = game.away.batter()
  _ = game.apply(:substitution(:away, batter, "x"))
  _ = game.apply(each(:play(:ball, caught_stealing), :runners(caught_stealing)))
  expect game.pitch([:strike]).appearance == charged(:strikeout, batter, "hp")
}

test "a runner's third out on ball four doesn't undo the walk" {
  var game = started()
  _ = game.pitch([:out, :out, :single, :ball, :ball, :ball])
  expect game.apply(:play(:ball, caught_stealing))?.appearance == charged(:walk, "a4", "hp")
  expect game.away.batter() == "a5"
}

test "an automatic runner starts on second, and an automatic call is no pitch" {
  var game = Game(lineup("a"), lineup("h"))
  _ = game.apply(:half_inning(Half { inning: 1, batting: :away }, true))
  credit = game.pitch([each(:automatic_ball, :automatic_strike, :intentional_walk)])
  expect credit.situation.bases == Bases { second: true }
  expect credit.pitch is none
}

test "a runner may go on any call but a foul, a hit batter or one with no pitch" {
  var game = started()
  _ = game.pitch([:double])
  call = each(Call.all)
  run: Event = :play(call, [Move { runner: :second, fate: :home }])
  if call is :foul | :hit_by_pitch | :automatic_ball | :automatic_strike | :intentional_walk {
    expect game.apply(run) fails :dead_ball
  } else {
    expect game.apply(run) succeeds
  }
}

test "a batter can run on a third strike that was thrown, but not on an automatic one" {
  var game = started()
  _ = game.pitch([:strike, :strike])
  reach = [Move { runner: :batter, fate: :first }]
  expect game.apply(:play(:automatic_strike, reach)) fails :dead_ball
  expect game.apply(:play(:strike, reach))?.appearance == charged(:strikeout, "a1", "hp")
  expect game.field == Field { bases: Bases { first: true } }
}

test "half-innings come in order, with three outs each" {
  var game = started()
  expect game.begin(1, :home) fails :half_not_over
  _ = game.pitch([:out, :out, :out])
  expect game.pitch([:ball]) fails :between_innings
  expect game.apply(:runners([])) fails :between_innings
  expect game.begin(2, each(:away, :home)) fails :wrong_half
}

test "nobody plays for both teams at once" {
  expect Game(lineup("a"), Lineup { ..lineup("h"), pitcher: each("a1", "ap") }) fails :on_both_teams
  var game = started()
  expect game.apply(:substitution(:away, "a1", each("h1", "hp"))) fails :on_both_teams
  expect game.apply(:pitching_change(:home, each("a1", "ap"))) fails :on_both_teams
}

test "while a team needs a pitcher, only its calls in the field are refused" {
  var game = Game(lineup("a"), Lineup { ..lineup("h"), pitcher: "h9" })
  game.begin(1, :away)
  _ = game.pitch([:out, :out, :single])
  _ = game.apply(:substitution(:home, "h9", "x"))
  _ = game.apply(:pitching_change(:away, "y"))
  expect game.apply(:play(each(Call.all), [])) fails :needs_pitcher

  _ = game.apply(:runners(caught_stealing))
  expect game.pitch([:ball]) fails :between_innings
  game.begin(1, :home)
  _ = game.pitch([:out, :out, :out])
  game.begin(2, :away)
  expect game.pitch([:ball]) fails :needs_pitcher
  _ = game.apply(:pitching_change(:home, "x"))
  expect game.pitch([:ball]).pitch == Matchup { batter: "a4", pitcher: "x" }
  expect game.apply(:pitching_change(:home, "h9")) fails :cannot_return
}

test "a given count changes only the count and the trail, and is refused if a part would go down" {
  var game = started()
  _ = game.pitch([:out, :single, :ball, :strike])
  _ = game.apply(:substitution(:away, "a3", "x"))
  _ = game.apply(:pitching_change(:home, "y"))
  game.give(each(1..4), each(1..3))
  before = game
  count = Count { balls: each(0..4), strikes: each(0..3) }
  if count.balls < before.turn.count.balls or count.strikes < before.turn.count.strikes {
    expect game.apply(:count(count)) fails :count_goes_down
    expect game == before
  } else {
    expect game.apply(:count(count)) is none
    left = Situation { count: before.turn.count, bases: Bases { first: true } }
    trail = if count == left.count { before.turn.trail } else { before.turn.trail.plus(left) }
    expect game == Game { ..before, turn: Turn { ..before.turn, count, trail } }
  }
}

test "giving 0-0 at the start of a turn changes nothing" {
  var game = started()
  game.give(0, 0)
  expect game == started()
}

test "a turn passes through each count that it skips on from, and through none that it skips" {
  var game = started(), known: List<(Int, Int)> = [(0, 0), (2, 1), (3, 2)]
  if each(false, true) {
    _ = game.pitch([:ball])
    known.push((1, 0))
  }

  game.give(2, 1)
  game.give(3, 2)
  expect game.pitch([:out]).trail() == trail_of(known)
}

test "a count is refused between half-innings, and while the team in the field needs a pitcher" {
  var game = Game(lineup("a"), Lineup { ..lineup("h"), pitcher: "h9" })
  balls = each(0..2)
  expect game.give(balls, 0) fails :between_innings
  _ = game.apply(:substitution(:home, "h9", "x"))
  game.begin(1, :away)
  expect game.give(balls, 0) fails :needs_pitcher
  _ = game.apply(:pitching_change(:home, "y"))
  expect game.give(balls, 0) succeeds
}

test "a count can be given while the team at bat needs a pitcher" {
  var game = Game(Lineup { ..lineup("a"), pitcher: "a1" }, lineup("h"))
  game.begin(1, :away)
  _ = game.apply(:substitution(:away, "a1", "x"))
  expect game.give(1, 2) succeeds
}

test "a runner's third out drops a count that was given" {
  var game = started()
  _ = game.pitch([:out, :out, :single])
  game.give(3, 2)
  _ = game.apply(:runners(caught_stealing))
  expect game.turn == Turn {}
}

test "a caller who replays single events can give the count, and can't lower it" {
  var replay = Splits(), game = started()
  two_and_two = Count { balls: 2, strikes: 2 }
  replay.add(game.pitch([:ball]))
  expect game.apply(:count(two_and_two)) is none
  expect game.give(1, 2) fails :count_goes_down
  expect game.turn.count == two_and_two
  replay.add(game.pitch([:strike]))

  batter = replay.breakdown(:batter, "a1") else panic("he batted")
  expect batter.by_situation.map((situation, line) => (situation.count, figures(line)))
    == [(Count {}, "1 P"), (two_and_two, "1 P, 1 PA, 1 SO")]
}

test "a caller who replays single events can check who is there, and nobody faces himself" {
  var replay = Splits(), game = started()
  replay.add_all(play_all(edit game, [:strike, :strike]))
  _ = game.apply(:substitution(:away, "a1", "x"))
  expect game.apply(:at_bat("a1", none)) fails :wrong_batter("x")
  expect game.apply(:at_bat("x", "y")) fails :wrong_pitcher("hp")
  expect game.apply(:at_bat("x", "hp")) is none
  expect game.apply(:pitching_change(:home, "a1")) fails :faces_himself
  replay.add(game.pitch([:strike]))

  expect total(replay, :batter, "a1") == "2 P, 1 PA, 1 SO"
  expect total(replay, :batter, "x") == "1 P"
  expect total(replay, :pitcher, "hp") == "3 P, 1 PA, 1 SO"
}

test "of the batters who left a turn, only the one who keeps its strikeout can't pitch in it" {
  var game = started()
  strikes = each(0..3)
  game.give(each(0..4), strikes)
  _ = game.apply(:substitution(:away, "a1", "x"))
  game.give(3, 2)
  _ = game.apply(:substitution(:away, "x", "y"))
  (keeper, other): (Player, Player) = if strikes == 2 { ("a1", "x") } else { ("x", "a1") }

  before = game
  expect game.apply(:pitching_change(:home, keeper)) fails :faces_himself
  expect game == before

  // He may take another position, but can't get to the mound from there.
  _ = game.apply(:substitution(:home, "h1", keeper))
  _ = game.apply(:pitching_change(:home, other))
  expect game.apply(:pitching_change(:home, keeper)) fails :faces_himself
  expect game.pitch([:strike]).appearance == charged(:strikeout, keeper, other)
  expect game.apply(:pitching_change(:home, keeper)) succeeds
}

test "of the pitchers who left a turn, only the one who keeps its walk can't bat in it" {
  var game = started()
  (balls, strikes) = (each(0..4), each(0..3))
  game.give(balls, strikes)
  _ = game.apply(:pitching_change(:home, "x"))
  game.give(3, 2)
  _ = game.apply(:pitching_change(:home, "y"))
  was_behind = (balls, strikes) is (2, 0) | (2, 1) | (3, _)
  (keeper, other): (Player, Player) = if was_behind { ("hp", "x") } else { ("x", "hp") }

  before = game
  expect game.apply(:substitution(:away, "a1", keeper)) fails :faces_himself
  expect game == before

  _ = game.apply(:substitution(:away, "a1", other))
  _ = game.apply(:substitution(:away, "a2", keeper))
  expect game.pitch([:ball]).appearance == charged(:walk, other, keeper)
  expect game.pitch([:intentional_walk]).appearance == charged(:walk, keeper, "y")
}

test "after a runner's third out, those who left the turn may pitch and bat for the other team" {
  var game = started()
  _ = game.pitch([:out, :out, :single])
  game.give(3, 2)
  _ = game.apply(:substitution(:away, "a4", "x"))
  _ = game.apply(:pitching_change(:home, "y"))
  _ = game.apply(:runners(caught_stealing))
  game.begin(1, :home)
  _ = game.pitch([:out, :out, :out])
  game.begin(2, :away)
  _ = game.apply(:substitution(:away, "x", "hp"))
  _ = game.apply(:pitching_change(:home, "a4"))
  expect game.pitch([:strike, :strike, :strike]).appearance == charged(:strikeout, "hp", "a4")
}
