// Where the batter and the runners end up after a play.
part proofs/runners

import ./baseball { Outcome }
import ./impossible { Impossible }

pub data Bases { first: Bool = false, second: Bool = false, third: Bool = false }

// A runner is named by where he was before the play.
pub table Runner | base: Int {
  batter         | 0
  first          | 1
  second         | 2
  third          | 3
}

pub table Fate | base: Int? {
  out          | none
  first        | 1
  second       | 2
  third        | 3
  home         | 4
}

pub data Move { runner: Runner, fate: Fate }

pub type Outs = Int where 0 <= it <= 2
pub data Field { bases: Bases = Bases {}, outs: Outs = 0 }

// Returns the field after a play, or none if the play made the third out. `outcome` is none if the
// batter's turn goes on. Anyone without a move goes where the outcome puts him, or else stays.
internal fn Field.after(
  self,
  outcome: Outcome?,
  moves: [Move],
  is_ball_dead: Bool = false,
) -> Field? {
  claim succeeds == @allows(outcome, moves, is_ball_dead)
  claim if succeeds { @leads_to(outcome, moves, result) }
  claim if succeeds and result is some(field) { field.outs >= @outs }

  // Nobody vanishes or appears: each player on the bases or at the plate is safe, home or out.
  claim if succeeds and result is some(field) {
    field.bases.runner_count() + tally(@endings(outcome, moves), :home) + field.outs - @outs
      == @bases.runner_count() + (if outcome is none { 0 } else { 1 })
  }

  // A turn that goes on can't cost an out or move a runner, unless the scorer wrote a move.
  claim if outcome is none and moves.is_empty() { succeeds and result == self }

  @check_outcome(outcome, moves)
  for index, move in moves {
    invariant every earlier in moves[..index] { @allows_move(earlier, outcome, is_ball_dead) }
    invariant every later in 0..index {
      every earlier in 0..later { moves[earlier].runner != moves[later].runner }
    }

    if moves[..index].any(earlier => earlier.runner == move.runner) { fail Impossible.moved_twice }
    @check_move(move, outcome, is_ball_dead)
  }

  // These run from the batter to the lead runner.
  fates = Runner.all.filter_map(runner => {
    moves.first_where(move => move.runner == runner)?.fate else @bases.usual_fate(runner, outcome)
  })

  spec endings = @endings(outcome, moves)
  prove fates == Runner.all.filter_map(runner => @fate_of(runner, outcome, moves))
  prove fates == endings.filter_map(ending => ending)
  proof counts_agree(endings)
  proof orders_agree(endings)
  proof everyone_has_an_ending(self, outcome, moves)

  outs = @outs + fates.count(fate => fate == :out)
  if outs > 3 { fail Impossible.too_many_outs }

  // Scorers don't record where the others stood at the third out, so they may seem to collide.
  if outs == 3 { return none }

  reached = fates.filter_map(fate => fate.base)
  prove reached == endings.filter_map(ending => ending).filter_map(fate => fate.base)
  prove if keeps_order(endings) {
    every base in 1..=3 { reached.count(other => other == base) <= 1 }
  }

  prove if keeps_order(endings) {
    every at in 1..reached.size { reached[at - 1] <= reached[at] }
  }

  prove outs == @outs + tally(endings, :out)
  prove if not keeps_order(endings) { not @allows(outcome, moves, is_ball_dead) }
  prove if @allows(outcome, moves, is_ball_dead) { keeps_order(endings) }
  if not reached.is_sorted() or any base in 1..=3 { reached.count(other => other == base) > 1 } {
    fail Impossible.runners_collide
  }

  bases = Bases { first: fates.has(:first), second: fates.has(:second), third: fates.has(:third) }
  Field { bases, outs }
}

fn Field.check_outcome(self, outcome: Outcome?, moves: [Move]) {
  claim succeeds == @allows_outcome(outcome, moves)

  if outcome == :fielders_choice and @bases == Bases {} { fail Impossible.no_runner_to_choose }

  if outcome == :sacrifice_bunt or outcome == :sacrifice_fly {
    has_helped_runner = moves.any(move => {
      move.runner != :batter
        and move.fate.base is some(base)
        and base > move.runner.base
        and (outcome == :sacrifice_bunt or move.fate == :home)
    })

    if @outs == 2 or not has_helped_runner { fail Impossible.not_a_sacrifice }
  }
}

fn Field.check_move(self, move: Move, outcome: Outcome?, is_ball_dead: Bool) {
  claim succeeds == @allows_move(move, outcome, is_ball_dead)

  usual = @bases.usual_fate(move.runner, outcome) else {
    fail if move.runner == :batter { Impossible.batter_cannot_run } else { Impossible.empty_base }
  }

  if move.fate == usual { return }
  if is_ball_dead { fail Impossible.dead_ball }
  if move.runner == :batter and not @can_batter_run(outcome) { fail Impossible.batter_cannot_run }
  if move.fate.base is some(reached) and usual.base is some(given) and reached < given {
    fail Impossible.short_move
  }
}

// Whether the batter's own running can change where the outcome leaves him.
fn Field.can_batter_run(self, outcome: Outcome?) -> Bool {
  match outcome {
    none | some(:out) | some(:home_run) => false
    some(:strikeout) => not @bases.first or @outs == 2  // The rule for an uncaught third strike.
    else => true
  }
}

// Where the outcome alone leaves a runner. It's none if he isn't part of the play.
fn Bases.usual_fate(self, runner: Runner, outcome: Outcome?) -> Fate? {
  claim result == @awarded(runner, outcome)

  // A batter who is given first base pushes along the unbroken line of runners ahead of him.
  is_forced = outcome is some(:walk | :hit_by_pitch | :interference) and @first
  match runner {
    :batter => batter_fate(try outcome)
    :first if not @first => none
    :second if not @second => none
    :third if not @third => none
    _ if outcome == :home_run => :home
    :first => if is_forced { :second } else { :first }
    :second => if is_forced { :third } else { :second }
    :third => if is_forced and @second { :home } else { :third }
  }
}

table batter_fate(outcome: Outcome) -> Fate {
  :single or :error or :fielders_choice   => :first
  :walk or :hit_by_pitch or :interference => :first
  :double                                 => :second
  :triple                                 => :third
  :home_run                               => :home
  :strikeout or :out or :sacrifice_bunt or :sacrifice_fly => :out
}

// The rest of this file states the rules for the claims. It calls none of the code above, so that
// one slip can't change both.

// The third out, and nothing else, ends the half-inning. Until then, each runner is where he ended.
pub spec fn Field.leads_to(self, outcome: Outcome?, moves: [Move], next: Field?) -> Bool {
  endings = @endings(outcome, moves)
  outs = @outs + tally(endings, :out)
  field = next else return outs == 3
  field.outs == outs
    and field.bases.first == (tally(endings, :first) > 0)
    and field.bases.second == (tally(endings, :second) > 0)
    and field.bases.third == (tally(endings, :third) > 0)
}

pub spec fn Field.allows(self, outcome: Outcome?, moves: [Move], is_ball_dead: Bool) -> Bool {
  endings = @endings(outcome, moves)
  outs = @outs + tally(endings, :out)
  @allows_outcome(outcome, moves)
    and every move in moves { @allows_move(move, outcome, is_ball_dead) }
    and every later in 0..moves.size {
      every earlier in 0..later { moves[earlier].runner != moves[later].runner }
    }
    and (outs == 3 or (outs < 3 and keeps_order(endings)))
}

spec fn Field.allows_outcome(self, outcome: Outcome?, moves: [Move]) -> Bool {
  match outcome {
    some(:fielders_choice) => @bases.runner_count() > 0
    some(:sacrifice_bunt) => @outs < 2 and any move in moves {
      move.runner != :batter and (move.fate.base else 0) > move.runner.base
    }
    some(:sacrifice_fly) => @outs < 2
      and any move in moves { move.runner != :batter and move.fate == :home }
    else => true
  }
}

spec fn Field.allows_move(self, move: Move, outcome: Outcome?, is_ball_dead: Bool) -> Bool {
  awarded = @bases.awarded(move.runner, outcome) else return false
  is_batter_done = outcome == :out
    or outcome == :home_run
    or (outcome == :strikeout and @bases.first and @outs < 2)
  can_run = not is_ball_dead and not (move.runner == :batter and is_batter_done)
  move.fate == awarded
    or (can_run and (move.fate == :out or (move.fate.base else 0) > (awarded.base else 0)))
}

// What becomes of the batter and of the runners on first, second and third.
type Endings = [Fate?; 4]

spec fn Field.endings(self, outcome: Outcome?, moves: [Move]) -> Endings {
  [
    @fate_of(:batter, outcome, moves),
    @fate_of(:first, outcome, moves),
    @fate_of(:second, outcome, moves),
    @fate_of(:third, outcome, moves),
  ]
}

spec fn tally(endings: Endings, fate: Fate) -> Int { endings.count(ending => ending == fate) }

// A runner who is safe stays behind each safe runner who started ahead of him, until that one
// scores.
spec fn keeps_order(endings: Endings) -> Bool {
  opaque
  every ahead in 0..4 {
    every behind in 0..ahead {
      if endings[behind]?.base is some(trailing) and endings[ahead]?.base is some(leading) {
        trailing < leading or leading == 4
      }
    }
  }
}

spec fn Field.fate_of(self, runner: Runner, outcome: Outcome?, moves: [Move]) -> Fate? {
  moves.first_where(move => move.runner == runner)?.fate else @bases.awarded(runner, outcome)
}

// Where a runner with no move ends up. It's none for an empty base, or a batter who is still up.
spec fn Bases.awarded(self, runner: Runner, outcome: Outcome?) -> Fate? {
  is_free_pass = outcome is some(:walk | :hit_by_pitch | :interference)
  match (runner, outcome) {
    (:batter, none) => none
    (:batter, some(:strikeout | :out | :sacrifice_bunt | :sacrifice_fly)) => :out
    (:batter, some(:double)) => :second
    (:batter, some(:triple)) => :third
    _ if runner != :batter and not [@first, @second, @third][runner.base - 1] => none
    (_, some(:home_run)) => :home
    (:batter, _) => :first
    (:first, _) => if is_free_pass { :second } else { :first }
    (:second, _) => if is_free_pass and @first { :third } else { :second }
    (:third, _) => if is_free_pass and @first and @second { :home } else { :third }
  }
}

spec fn Bases.runner_count(self) -> Int { [@first, @second, @third].count(is_held => is_held) }
