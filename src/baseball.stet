// The game's terms, which the other modules share.

// Any text that identifies one player in every game.
pub type Player = Text

pub data Matchup { batter: Player, pitcher: Player }

pub type Balls = Int where 0 <= it <= 3
pub type Strikes = Int where 0 <= it <= 2
pub data Count { balls: Balls = 0, strikes: Strikes = 0 }

// How a completed turn at bat ended.
pub type Outcome =
  | single
  | double
  | triple
  | home_run
  | walk
  | hit_by_pitch
  | interference
  | strikeout
  | out
  | error
  | fielders_choice
  | sacrifice_bunt
  | sacrifice_fly

// What happened on a pitch, or what the umpire awarded in place of one.
pub type Call =
  | ball
  | strike  // Any strike that can be the third, which includes a foul tip and a foul bunt.
  | foul
  | automatic_ball
  | automatic_strike
  | intentional_walk
  | hit_by_pitch
  | interference  // By the catcher.
  | single
  | double
  | triple
  | home_run
  | out
  | error
  | fielders_choice
  | sacrifice_bunt
  | sacrifice_fly

// The claims on a game call this function and the next, so each has its answers listed here.
pub fn Call.is_pitch(self) -> Bool {
  claim result != (self is :automatic_ball | :automatic_strike | :intentional_walk)

  self is not :automatic_ball | :automatic_strike | :intentional_walk
}

pub fn Call.is_ball_dead(self) -> Bool {
  claim result
    == (self is :foul | :hit_by_pitch | :automatic_ball | :automatic_strike | :intentional_walk)

  self is :foul | :hit_by_pitch or not @is_pitch()
}

pub type Progress = continues(Count) | ends(Outcome)

internal fn Count.after(self, call: Call) -> Progress {
  spec is_ball = call is :ball | :automatic_ball
  spec is_strike = call is :strike | :automatic_strike
  claim (result == :ends(:walk)) == (call == :intentional_walk or (is_ball and @balls == 3))
  claim (result == :ends(:strikeout)) == (is_strike and @strikes == 2)
  claim if result is :ends(outcome) and outcome is not :walk | :strikeout {
    outcome.name == call.name
  }

  claim if result is :continues(_) { is_ball or is_strike or call == :foul }
  claim if result is :continues(next) {
    next.balls == @balls + (if is_ball { 1 } else { 0 })
      and next.strikes == min(@strikes + (if is_ball { 0 } else { 1 }), 2)
  }

  match call {
    :ball | :automatic_ball if @balls < 3 => :continues(Count { ..self, balls: @balls + 1 })
    :ball | :automatic_ball | :intentional_walk => :ends(:walk)
    :strike | :automatic_strike | :foul if @strikes < 2 =>
      :continues(Count { ..self, strikes: @strikes + 1 })
    :strike | :automatic_strike => :ends(:strikeout)
    :foul => :continues(self)
    :hit_by_pitch => :ends(:hit_by_pitch)
    :interference => :ends(:interference)
    :single => :ends(:single)
    :double => :ends(:double)
    :triple => :ends(:triple)
    :home_run => :ends(:home_run)
    :out => :ends(:out)
    :error => :ends(:error)
    :fielders_choice => :ends(:fielders_choice)
    :sacrifice_bunt => :ends(:sacrifice_bunt)
    :sacrifice_fly => :ends(:sacrifice_fly)
  }
}
