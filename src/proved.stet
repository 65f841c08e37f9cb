// Rules that span several events or rows, proved of the real calls. Nothing runs these functions.
import ./archives { Archive }
import ./baseball { Count, Player }
import ./games { Event, Game, Side }
import ./situations { Row }
import ./splits { Breakdown, Role }
import ./stats { Stat }
import ./turns { Turn }

// A batter never loses his turn to a runner's third out. Whatever happens in between, his place in
// the order leads off the next inning, at 0-0 and with no departed player to be charged.
pub fn interrupted_batter_starts_fresh(take game: Game, third_out: Event, later: [Event]) -> Bool {
  claim if succeeds { result }

  if game.field is none { return true }
  half = game.half
  slot = game.team(half.batting).due_up
  credit = game.apply(third_out)
  if game.field is not none or credit?.appearance is not none { return true }

  for event in later {
    invariant game.team(half.batting).due_up == slot
    invariant if game.half.batting == half.batting {
      game.field is none and game.half.inning == half.inning + 1
    } else {
      game.half.inning == half.inning + (if half.batting == :home { 1 } else { 0 })
    }

    _ = game.apply(event)
    if game.field is not none and game.half.batting == half.batting {
      return game.half.inning == half.inning + 1
        and game.team(half.batting).due_up == slot
        and game.turn == Turn {}
    }
  }

  true
}

// Once a player is taken out of the order, no pitch is charged to him until a pitching change names
// him, whatever else is accepted or refused in between.
pub fn removed_player_throws_no_pitch(
  take game: Game,
  side: Side,
  leaving: Player,
  entering: Player,
  later: [Event],
) -> Bool {
  claim if succeeds { result }

  _ = game.apply(:substitution(side, leaving, entering))
  for event in later {
    invariant if game.away.pitcher == leaving { game.away.needs_pitcher }
    invariant if game.home.pitcher == leaving { game.home.needs_pitcher }

    credit = game.apply(event) catch _ { continue }
    if event is :pitching_change(_, named) and named == leaving { return true }
    if credit?.pitch is some(matchup) and matchup.pitcher == leaving { return false }
  }

  true
}

// Once a turn has stood at a count, however it got there and however it left, its later pitches and
// its result have all passed through that count.
pub fn no_known_count_is_missed(take game: Game, later: [Event]) -> Bool {
  claim result

  stood = game.turn.count
  for event in later {
    invariant game.turn.count == stood or game.turn.trail.meets(:count(stood))

    given = game.apply(event) catch _ { continue }
    if given is some(credit) {
      trail = credit.trail()
      if not Row.count(stood).situations().any(situation => trail.has(situation)) { return false }
    }

    if given?.appearance is not none or game.field is none { return true }
  }

  true
}

// Whatever files were added, nothing is lost from the row through 0-0, or counted there twice.
pub proof fn start_equals_total(archive: Archive, role: Role, player: Player, stat: Stat) {
  claim if archive.splits.breakdown(role, player) is some(breakdown) {
    breakdown.through(:count(Count {})).count(stat) == breakdown.total.count(stat)
  }
}

pub proof fn groups_add_up(breakdown: Breakdown, stat: Stat) {
  claim breakdown.total.count(stat)
    == breakdown.within(:group(:batter_ahead)).count(stat)
      + breakdown.within(:group(:even)).count(stat)
      + breakdown.within(:group(:pitcher_ahead)).count(stat)
  claim breakdown.total.count(stat)
    == breakdown.within(:group(:bases_empty)).count(stat)
      + breakdown.within(:group(:runners_on)).count(stat)
}

// The command doesn't call `grouped`, and its claims are proved only for the keys that some code
// here passes. These are the keys that callers are likeliest to use.
pub fn grouped_adds_up_for_usual_keys(breakdown: Breakdown, stat: Stat) -> Bool {
  claim result

  total = breakdown.total.count(stat)
  situations = breakdown.grouped(situation => situation)
  counts = breakdown.grouped(situation => situation.count)
  bases = breakdown.grouped(situation => situation.bases)
  situations.values().sum(line => line.count(stat)) == total
    and counts.values().sum(line => line.count(stat)) == total
    and bases.values().sum(line => line.count(stat)) == total
}
