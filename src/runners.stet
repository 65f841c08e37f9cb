// Where the batter and the runners end up after a play.
import ./baseball { Outcome }
import ./impossible { Impossible }

pub data Bases { first: Bool = false, second: Bool = false, third: Bool = false }

// A runner is named by where he was before the play.
pub table Runner | base: Int {
  batter         | 0
  first          | 1
  second         | 2
  third          | 3
}

pub table Fate | base: Int? {
  out          | none
  first        | 1
  second       | 2
  third        | 3
  home         | 4
}

pub data Move { runner: Runner, fate: Fate }

pub type Outs = Int where 0 <= it <= 2
pub data Field { bases: Bases = Bases {}, outs: Outs = 0 }

// Returns the field after a play, or none if the play made the third out. `outcome` is none if the
// batter's turn goes on. Anyone without a move goes where the outcome puts him, or else stays.
pub fn Field.after(self, outcome: Outcome?, moves: [Move], is_ball_dead: Bool = false) -> Field? {
  claim if succeeds and result is some(field) { field.outs >= @outs }

  @check_outcome(outcome, moves)
  for index, move in moves {
    if moves[..index].any(earlier => earlier.runner == move.runner) { fail Impossible.moved_twice }
    @check_move(move, outcome, is_ball_dead)
  }

  // These run from the batter to the lead runner.
  fates = Runner.all.filter_map(runner => {
    moves.first_where(move => move.runner == runner)?.fate else @bases.usual_fate(runner, outcome)
  })

  outs = @outs + fates.count(fate => fate == :out)
  if outs > 3 { fail Impossible.too_many_outs }

  // Scorers don't record where the others stood at the third out, so they may seem to collide.
  if outs == 3 { return none }

  reached = fates.filter_map(fate => fate.base)
  if not reached.is_sorted() or any base in 1..=3 { reached.count(other => other == base) > 1 } {
    fail Impossible.runners_collide
  }

  bases = Bases { first: fates.has(:first), second: fates.has(:second), third: fates.has(:third) }
  Field { bases, outs }
}

fn Field.check_outcome(self, outcome: Outcome?, moves: [Move]) {
  if outcome == :fielders_choice and @bases == Bases {} { fail Impossible.no_runner_to_choose }

  if outcome == :sacrifice_bunt or outcome == :sacrifice_fly {
    has_helped_runner = moves.any(move => {
      move.runner != :batter
        and move.fate.base is some(base)
        and base > move.runner.base
        and (outcome == :sacrifice_bunt or move.fate == :home)
    })

    if @outs == 2 or not has_helped_runner { fail Impossible.not_a_sacrifice }
  }
}

fn Field.check_move(self, move: Move, outcome: Outcome?, is_ball_dead: Bool) {
  usual = @bases.usual_fate(move.runner, outcome) else {
    fail if move.runner == :batter { Impossible.batter_cannot_run } else { Impossible.empty_base }
  }

  if move.fate == usual { return }
  if is_ball_dead { fail Impossible.dead_ball }
  if move.runner == :batter and not @can_batter_run(outcome) { fail Impossible.batter_cannot_run }
  if move.fate.base is some(reached) and usual.base is some(given) and reached < given {
    fail Impossible.short_move
  }
}

// Whether the batter's own running can change where the outcome leaves him.
fn Field.can_batter_run(self, outcome: Outcome?) -> Bool {
  match outcome {
    none | some(:out) | some(:home_run) => false
    some(:strikeout) => not @bases.first or @outs == 2  // The rule for an uncaught third strike.
    else => true
  }
}

// Where the outcome alone leaves a runner. It's none if he isn't part of the play.
fn Bases.usual_fate(self, runner: Runner, outcome: Outcome?) -> Fate? {
  // A batter who is given first base pushes along the unbroken line of runners ahead of him.
  is_forced = outcome is some(:walk | :hit_by_pitch | :interference) and @first
  match runner {
    :batter => batter_fate(try outcome)
    :first if not @first => none
    :second if not @second => none
    :third if not @third => none
    _ if outcome == :home_run => :home
    :first => if is_forced { :second } else { :first }
    :second => if is_forced { :third } else { :second }
    :third => if is_forced and @second { :home } else { :third }
  }
}

table batter_fate(outcome: Outcome) -> Fate {
  :single or :error or :fielders_choice   => :first
  :walk or :hit_by_pitch or :interference => :first
  :double                                 => :second
  :triple                                 => :third
  :home_run                               => :home
  :strikeout or :out or :sacrifice_bunt or :sacrifice_fly => :out
}
