// One team's batting order and pitcher, as substitutions change them.
import ./baseball { Player }
import ./impossible { Impossible }

const order_size = 9

// The pitcher may be in the order too. With a designated hitter, he usually isn't.
pub data Lineup { order: [Player; order_size], pitcher: Player }

type Slot = Int where 0 <= it < order_size

pub type Team {
  pub readonly order: [Player; order_size],
  pub readonly pitcher: Player,
  // The pitcher was taken out of the order, and no pitching change has said who pitches now.
  pub readonly needs_pitcher: Bool = false,
  pub readonly due_up: Slot = 0,
  replaced: Set<Player> = Set(),  // From either role. One who held both may still be in the other.
}
  claim every slot in 0..order_size { not @order[..slot].has(@order[slot]) }
  claim if @needs_pitcher { @replaced.has(@pitcher) }

internal fn Team.new(lineup: Lineup) -> Team {
  claim succeeds == lineup.has_no_repeats()

  if any slot in 0..order_size { lineup.order[..slot].has(lineup.order[slot]) } {
    fail Impossible.repeated_batter
  }

  Team { order: lineup.order, pitcher: lineup.pitcher }
}

// The player who is at bat, or who will lead off if the team is in the field.
pub fn Team.batter(self) -> Player { @order[@due_up] }

pub fn Team.is_playing(self, player: Str) -> Bool {
  claim result == (player == @pitcher or any batter in @order { batter == player })

  @pitcher == player or @order.any(batter => batter == player)
}

internal fn Team.call_next_batter(edit self) { @due_up = (@due_up + 1) % order_size }

// Covers pinch hitters, pinch runners and fielders, since each takes a place in the order.
internal fn Team.substitute(edit self, leaving: Player, entering: Player) {
  claim succeeds == (old self).allows_substitution(leaving, entering)
  claim if fails { identical(self, old self) }

  slot = @order.find(leaving) else fail Impossible.not_in_order
  if @order.has(entering) { fail Impossible.already_playing }
  if @replaced.has(entering) { fail Impossible.cannot_return }
  @order[slot] = entering
  @replaced.add(leaving)
  if leaving == @pitcher { @needs_pitcher = true }
}

internal fn Team.change_pitcher(edit self, entering: Player) {
  claim succeeds == (old self).allows_pitcher(entering)
  claim if fails { identical(self, old self) }

  if entering == @pitcher {
    // A two-way player who has stopped batting may pitch on.
    if not @needs_pitcher { fail Impossible.already_playing }
  } else {
    // A pitcher who moved to another position is still in the order, and may pitch again.
    if @replaced.has(entering) and not @order.has(entering) { fail Impossible.cannot_return }
    @replaced.add(@pitcher)
    @pitcher = entering
  }

  @needs_pitcher = false
}

pub spec fn Lineup.has_no_repeats(self) -> Bool {
  every later in 0..9 {
    every earlier in 0..later { @order[earlier] != @order[later] }
  }
}

pub spec fn Team.has_replaced(self, player: Player) -> Bool { @replaced.has(player) }

pub spec fn Team.allows_substitution(self, leaving: Player, entering: Player) -> Bool {
  @order.has(leaving) and not @order.has(entering) and not @has_replaced(entering)
}

pub spec fn Team.allows_pitcher(self, entering: Player) -> Bool {
  if entering == @pitcher { return @needs_pitcher }
  @order.has(entering) or not @has_replaced(entering)
}
