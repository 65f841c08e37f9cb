// A turn at bat, and who is charged with it when players leave partway through.
import ./baseball { Count, Matchup, Outcome, Player }
import ./situations { Trail }

// A player who was replaced during the turn, and the count at that moment.
pub data Departure { player: Player, count: Count }

// The departures are in the order that they happened.
pub data Turn {
  count: Count = Count {},
  departed_batters: List<Departure> = [],
  departed_pitchers: List<Departure> = [],
  trail: Trail = Trail.empty(),  // What it has passed through so far.
}

fn batter_keeps_strikeout(count: Count) -> Bool {
  claim result == (count.strikes == 2)

  count.strikes == 2
}

fn pitcher_keeps_walk(count: Count) -> Bool {
  // These are the counts that the official scoring rules list.
  claim result == ((count.balls, count.strikes) is (2, 0) | (2, 1) | (3, 0) | (3, 1) | (3, 2))

  count.balls >= 2 and count.balls > count.strikes
}

// A keeper is the departed player who would be charged if the turn ended that way.
fn strikeout_keeper(batters: [Departure]) -> Player? {
  batters.first_where(left => batter_keeps_strikeout(left.count))?.player
}

fn walk_keeper(pitchers: [Departure]) -> Player? {
  pitchers.first_where(left => pitcher_keeps_walk(left.count))?.player
}

// Returns who is charged with the outcome, given who was playing when the turn ended.
pub fn Turn.charged(self, outcome: Outcome, finishers: Matchup) -> Matchup {
  claim if outcome != :strikeout { result.batter == finishers.batter }
  claim if outcome != :walk { result.pitcher == finishers.pitcher }
  claim if outcome == :strikeout {
    result.batter
      == (@departed_batters.first_where(left => left.count.strikes == 2)?.player
        else finishers.batter)
  }

  claim if outcome == :walk {
    result.pitcher
      == (@departed_pitchers.first_where(
        left => left.count.balls >= max(2, left.count.strikes + 1)
      )?.player else finishers.pitcher)
  }

  // Nobody is charged with a turn that he had no part in.
  claim result.batter == finishers.batter
    or @departed_batters.any(left => left.player == result.batter)
  claim result.pitcher == finishers.pitcher
    or @departed_pitchers.any(left => left.player == result.pitcher)

  if outcome == :strikeout and strikeout_keeper(@departed_batters) is some(batter) {
    return Matchup { ..finishers, batter }
  }

  if outcome == :walk and walk_keeper(@departed_pitchers) is some(pitcher) {
    return Matchup { ..finishers, pitcher }
  }

  finishers
}

// A cache of a turn's two keepers, since a game needs them at every change, and a turn may have any
// number of changes. It can't be a field of Turn, whose departures a caller may set for himself.
// The functions below change a turn and its stakes together.
internal type Stakes { pub readonly strikeout: Player? = none, pub readonly walk: Player? = none }

internal fn Stakes.new() -> Stakes { Stakes {} }

internal spec fn Stakes.follow_from(self, turn: Turn) -> Bool {
  @strikeout
      == turn.departed_batters.first_where(left => batter_keeps_strikeout(left.count))?.player
    and @walk == turn.departed_pitchers.first_where(left => pitcher_keeps_walk(left.count))?.player
}

internal fn Turn.add_departed_batter(edit self, edit stakes: Stakes, take player: Player) {
  @departed_batters.push(Departure { player, count: @count })
  if stakes.strikeout is none {
    stakes.strikeout = strikeout_keeper(@departed_batters.last_items(1))
  }
}

internal fn Turn.add_departed_pitcher(edit self, edit stakes: Stakes, take player: Player) {
  @departed_pitchers.push(Departure { player, count: @count })
  if stakes.walk is none { stakes.walk = walk_keeper(@departed_pitchers.last_items(1)) }
}

internal fn Turn.start_fresh(edit self, edit stakes: Stakes) {
  self = Turn {}
  stakes = Stakes()
}
