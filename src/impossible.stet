// The reasons that an event can't have happened at its point in a game.
import ./baseball { Player }

pub table Impossible    | message: Str {
  empty_base            | "a runner moves from a base that's empty"
  moved_twice           | "a runner has two moves"
  batter_cannot_run     | "the batter can't run on this play"
  short_move            | "a runner ends up behind the base that he held or was given"
  dead_ball             | "runners can't move while the ball is dead, unless they're forced"
  runners_collide       | "a runner shares a base with the one ahead of him, or passes him"
  too_many_outs         | "the half-inning would have more than three outs"
  not_a_sacrifice       | "a sacrifice needs fewer than two outs, and a runner who advances on a bunt or scores on a fly"
  no_runner_to_choose   | "a fielder's choice needs a runner on base"
  repeated_batter       | "a batting order names a player twice"
  not_in_order          | "the player who leaves isn't in that batting order"
  already_playing       | "the player who enters is already in that role"
  cannot_return         | "a player who has left the game can't come back"
  on_both_teams         | "a player can't play for both teams at once"
  between_innings       | "no half-inning is under way"
  half_not_over         | "the half-inning under way has fewer than three outs"
  wrong_half            | "that isn't the next half-inning"
  needs_pitcher         | "a pitcher line is needed, since the pitcher was taken out of the order"
  count_goes_down       | "the balls and the strikes can't go down during a turn"
  faces_himself         | "a player can't face himself"
  wrong_batter(Player)  | "someone else is at bat"
  wrong_pitcher(Player) | "someone else is pitching"
}

// Returns the message, and for a wrong name, the player who is really there.
pub fn Impossible.full_message(self) -> Text {
  match self {
    :wrong_batter(player) | :wrong_pitcher(player) => "{@message}: {player}"
    else => @message
  }
}
