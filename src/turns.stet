// A turn at bat, and who is charged with it when players leave partway through.
import ./baseball { Count, Matchup, Outcome, Player }
import ./situations { Trail }

// A player who was replaced during the turn, and the count at that moment.
pub data Departure { player: Player, count: Count }

// The departures are in the order that they happened.
pub data Turn {
  count: Count = Count {},
  departed_batters: List<Departure> = [],
  departed_pitchers: List<Departure> = [],
  trail: Trail = Trail.empty(),  // What it has passed through so far.
}

internal fn batter_keeps_strikeout(count: Count) -> Bool {
  claim result == (count.strikes == 2)

  count.strikes == 2
}

internal fn pitcher_keeps_walk(count: Count) -> Bool {
  // These are the counts that the official scoring rules list.
  claim result == ((count.balls, count.strikes) is (2, 0) | (2, 1) | (3, 0) | (3, 1) | (3, 2))

  count.balls >= 2 and count.balls > count.strikes
}

// Returns who is charged with the outcome, given who was playing when the turn ended.
pub fn Turn.charged(self, outcome: Outcome, finishers: Matchup) -> Matchup {
  claim if outcome != :strikeout { result.batter == finishers.batter }
  claim if outcome != :walk { result.pitcher == finishers.pitcher }
  claim if outcome == :strikeout {
    result.batter
      == (@departed_batters.first_where(left => left.count.strikes == 2)?.player
        else finishers.batter)
  }

  claim if outcome == :walk {
    result.pitcher
      == (@departed_pitchers.first_where(
        left => left.count.balls >= max(2, left.count.strikes + 1)
      )?.player else finishers.pitcher)
  }

  // Nobody is charged with a turn that he had no part in.
  claim result.batter == finishers.batter
    or @departed_batters.any(left => left.player == result.batter)
  claim result.pitcher == finishers.pitcher
    or @departed_pitchers.any(left => left.player == result.pitcher)

  if outcome == :strikeout
      and @departed_batters.first_where(left => batter_keeps_strikeout(left.count)) is some(first) {
    return Matchup { ..finishers, batter: first.player }
  }

  if outcome == :walk
      and @departed_pitchers.first_where(left => pitcher_keeps_walk(left.count)) is some(first) {
    return Matchup { ..finishers, pitcher: first.player }
  }

  finishers
}
