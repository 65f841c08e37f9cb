// `on("13")` has runners on first and third.
fn on(bases: Str, outs: Outs = 0) -> Field {
  Field {
    bases: Bases { first: bases.has('1'), second: bases.has('2'), third: bases.has('3') },
    outs,
  }
}

fn go(runner: Runner, fate: Fate) -> Move { Move { runner, fate } }

test "a free pass moves only the runners who are forced" {
  outcome: Outcome = each(:walk, :hit_by_pitch, :interference)
  (before, after) = each(
    ("", "1"),
    ("1", "12"),
    ("2", "12"),
    ("3", "13"),
    ("12", "123"),
    ("13", "123"),
    ("23", "123"),
    ("123", "123"),
  )
  expect on(before).after(outcome, []) == on(after)
}

test "the outcome places the batter, and moves place the rest" {
  expect on("3").after(:double, []) == on("23")
  expect on("").after(:triple, []) == on("3")
  expect on("123").after(:home_run, []) == on("")
  expect on("12").after(:single, [go(:second, :home), go(:first, :third)]) == on("13")
  expect on("").after(:error, [go(:batter, :second)]) == on("2")
  expect on("").after(:single, [go(:batter, :out)]) == on("", 1)
  expect on("1").after(:out, [go(:first, :out)]) == on("", 2)
  expect on("1").after(:sacrifice_bunt, [go(:first, :second)]) == on("2", 1)
  expect on("3", 1).after(:sacrifice_fly, [go(:third, :home)]) == on("", 2)
  expect on("12").after(none, [go(:first, :second), go(:second, :third)]) == on("23")
}

test "the third out ends the half-inning, wherever the others are" {
  expect on("12", 2).after(:fielders_choice, [go(:second, :out)]) is none
  expect on("1", 2).after(none, [go(:first, :out)]) is none
  expect on("12").after(:out, [go(:first, :out), go(:second, :out)]) is none
}

test "a batter may run on a third strike if first is open or two are out" {
  reach = [go(:batter, :first), go(:first, :second)]
  expect on("").after(:strikeout, reach[..1]) == on("1")
  expect on("1", 2).after(:strikeout, reach) == on("12", 2)
  expect on("1", 1).after(:strikeout, reach) fails :batter_cannot_run
}

test "a dead ball allows only the moves that it forces" {
  steal = [go(:first, :second)]
  expect on("1").after(:hit_by_pitch, steal, is_ball_dead: true) == on("12")
  expect on("1").after(none, steal, is_ball_dead: true) fails :dead_ball
}

test "impossible plays are refused" {
  expect on("1").after(none, [go(:second, :third)]) fails :empty_base
  expect on("1").after(none, [go(:first, :second), go(:first, :third)]) fails :moved_twice
  expect on("").after(each(none, :out, :home_run), [go(:batter, :first)]) fails :batter_cannot_run
  expect on("2").after(none, [go(:second, :first)]) fails :short_move
  expect on("").after(:double, [go(:batter, :first)]) fails :short_move
  expect on("1").after(:single, []) fails :runners_collide
  expect on("12").after(none, [go(:first, :home)]) fails :runners_collide
  expect on("1", 2).after(:strikeout, [go(:first, :out)]) fails :too_many_outs
  expect on("3", 2).after(:sacrifice_fly, [go(:third, :home)]) fails :not_a_sacrifice
  expect on("2").after(:sacrifice_fly, [go(:second, :third)]) fails :not_a_sacrifice
  expect on("1").after(:sacrifice_bunt, []) fails :not_a_sacrifice
  expect on("").after(:fielders_choice, []) fails :no_runner_to_choose
}

fn runner_count(field: Field) -> Int {
  [field.bases.first, field.bases.second, field.bases.third].count(is_held => is_held)
}

test "no runner vanishes or appears" (field: Field, outcome: Outcome, fates: [Fate; 4]) {
  is_playing = [true, field.bases.first, field.bases.second, field.bases.third]
  moves = Runner.all
    .filter(runner => is_playing[runner.base])
    .map(runner => go(runner, fates[runner.base]))

  some(after) = field.after(outcome, moves) catch _ { return } else return
  runs = moves.count(move => move.fate == :home)
  expect runner_count(after) + runs + after.outs - field.outs == runner_count(field) + 1
}
