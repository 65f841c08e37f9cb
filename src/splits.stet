// Adds up credits by player and situation, over any number of games.
import ./baseball { Matchup, Player }
import ./games { Credit }
import ./situations { Row, Situation, Trail }
import ./stats { Line, Stat }

pub type Role = batter | pitcher

// One player's statistics in one role.
pub type Breakdown {
  pub readonly total: Line = Line.empty(),
  pub readonly by_situation: Map<Situation, Line> = Map(),
  // Each pitch and result is here once, under all that its turn had passed through by then.
  by_trail: Map<Trail, Line> = Map(),
}
  claim every stat: Stat {
    @total.count(stat) == @by_situation.values().sum(line => line.count(stat))
  }

fn Breakdown.record(edit self, situation: Situation, trail: Trail, stat: Stat) {
  claim every place: Situation, other: Stat {
    @tally(place, other)
      == (old self).tally(place, other) + one_if(place == situation and other == stat)
  }

  @total.record(stat)
  @by_situation.get_or_insert(situation, Line.empty()).record(stat)
  @by_trail.get_or_insert(trail, Line.empty()).record(stat)
}

fn Breakdown.merge(edit self, other: Breakdown) {
  claim every situation: Situation, stat: Stat {
    @tally(situation, stat) == (old self).tally(situation, stat) + other.tally(situation, stat)
  }

  for situation, line in other.by_situation {
    invariant every place: Situation, stat: Stat {
      @tally(place, stat)
        == (old self).tally(place, stat)
          + (if _rest.has(place) { 0 } else { other.tally(place, stat) })
    }

    @total.merge(line)
    @by_situation.get_or_insert(situation, Line.empty()).merge(line)
  }

  for trail, line in other.by_trail { @by_trail.get_or_insert(trail, Line.empty()).merge(line) }
}

// Returns the pitches that were thrown in the row's situations, and the results that came in them.
pub fn Breakdown.within(self, row: Row) -> Line {
  sum_where(@by_situation, situation => row.has(situation))
}

// Returns the pitches and results that came once their turn had been in one of the row's
// situations. A turn passes through several rows, so these lines don't add up to the total.
pub fn Breakdown.through(self, row: Row) -> Line {
  situations = row.situations()
  sum_where(@by_trail, trail => situations.any(situation => trail.has(situation)))
}

fn sum_where<K: Key>(lines: Map<K, Line>, is_wanted: pure fn(K) -> Bool) -> Line {
  var sum = Line.empty()
  for key, line in lines {
    if is_wanted(key) { sum.merge(line) }
  }

  sum
}

// Merges the situations that have the same key, as in `grouped(situation => situation.count)`.
pub fn Breakdown.grouped<K: Key + Copy>(self, key: pure fn(Situation) -> K) -> Map<K, Line> {
  claim every stat: Stat {
    result.values().sum(line => line.count(stat)) == @total.count(stat)
  }

  // Each group has the figures of the situations with its key, and of no others.
  claim every name: K, stat: Stat {
    (result.get(name)?.count(stat) else 0)
      == @by_situation.entry_list()
        .sum(entry => if key(entry.key) == name { entry.value.count(stat) } else { 0 })
  }

  var groups = Map<K, Line>()
  entries = @by_situation.entry_list()
  for done, entry in entries {
    invariant every stat: Stat {
      groups.values().sum(line => line.count(stat))
        == entries[..done].sum(each_entry => each_entry.value.count(stat))
    }

    invariant every name: K, stat: Stat {
      (groups.get(name)?.count(stat) else 0)
        == entries[..done].sum(earlier => if key(earlier.key) == name {
          earlier.value.count(stat)
        } else {
          0
        })
    }

    groups.get_or_insert(key(entry.key), Line.empty()).merge(entry.value)
  }

  groups
}

pub type Splits { breakdowns: Map<(Role, Player), Breakdown> = Map() }

pub fn Splits.new() -> Splits { Splits {} }

// It's none if nothing has been credited to the player in that role.
pub fn Splits.breakdown(self, role: Role, player: Player) -> read Breakdown? {
  @breakdowns.get((role, player))
}

pub fn Splits.add(edit self, credit: Credit) {
  // The pitch and the result each count once for their batter and once for their pitcher, in the
  // credit's situation, and nothing else changes.
  claim every role: Role, player: Player, situation: Situation, stat: Stat {
    @tally(role, player, situation, stat)
      == (old self).tally(role, player, situation, stat)
        + one_if(situation == credit.situation and is_credited(credit, role, player, stat))
  }

  trail = credit.trail()
  if credit.pitch is some(matchup) { @record(matchup, credit.situation, trail, :pitch) }
  if credit.appearance is some(appearance) {
    @record(appearance.charged, credit.situation, trail, :result(appearance.outcome))
  }
}

pub fn Splits.add_all(edit self, credits: [Credit]) {
  claim @is_sum_of(old self, credits)

  for done, credit in credits {
    invariant @is_sum_of(old self, credits[..done])

    @add(credit)
  }
}

fn Splits.merge(edit self, other: Splits) {
  claim every role: Role, player: Player, situation: Situation, stat: Stat {
    @tally(role, player, situation, stat)
      == (old self).tally(role, player, situation, stat)
        + other.tally(role, player, situation, stat)
  }

  for key, breakdown in other.breakdowns {
    invariant every role: Role, player: Player, situation: Situation, stat: Stat {
      @tally(role, player, situation, stat)
        == (old self).tally(role, player, situation, stat)
          + (if _rest.has((role, player)) { 0 } else { other.tally(role, player, situation, stat) })
    }

    @breakdowns.get_or_insert(key, Breakdown {}).merge(breakdown)
  }
}

fn Splits.record(edit self, matchup: Matchup, situation: Situation, trail: Trail, stat: Stat) {
  claim every role: Role, player: Player, place: Situation, other: Stat {
    @tally(role, player, place, other)
      == (old self).tally(role, player, place, other)
        + one_if(plays(matchup, role, player) and place == situation and other == stat)
  }

  @breakdowns.get_or_insert((:batter, matchup.batter), Breakdown {}).record(situation, trail, stat)
  @breakdowns.get_or_insert((:pitcher, matchup.pitcher), Breakdown {})
    .record(situation, trail, stat)
}

// Credits that are set aside, to be added to the totals together or not at all. Summing a few apart
// and merging them would be slow, and listing a season's would take too much memory, so the first
// credits are listed, and any after those are summed.
internal type Batch {
  listed: List<Credit> = [],
  summed: Splits = Splits(),
  pub readonly added: ProofOnly<List<Credit>> = proof_only([]),
}
  claim every role: Role, player: Player, situation: Situation, stat: Stat {
    @summed.tally(role, player, situation, stat) + tally_of(@listed, role, player, situation, stat)
      == tally_of(@added, role, player, situation, stat)
  }

const longest_list = 50_000

internal fn Batch.new() -> Batch { Batch {} }

internal fn Batch.add(edit self, take credit: Credit) {
  claim @added == old @added + [old credit]

  @added = proof_only(@added + [credit])
  if @listed.size < longest_list { @listed.push(credit) } else { @summed.add(credit) }
}

internal fn Splits.add_batch(edit self, batch: Batch) {
  claim @is_sum_of(old self, batch.added)

  @add_all(batch.listed)
  @merge(batch.summed)
}

spec fn one_if(condition: Bool) -> Int {
  if condition { 1 } else { 0 }
}

spec fn Breakdown.tally(self, situation: Situation, stat: Stat) -> Int {
  line = @by_situation.get(situation) else return 0
  line.count(stat)
}

spec fn Splits.tally(self, role: Role, player: Player, situation: Situation, stat: Stat) -> Int {
  breakdown = @breakdown(role, player) else return 0
  breakdown.tally(situation, stat)
}

// These splits are the earlier ones with each of the credits counted once, and nothing else.
pub spec fn Splits.is_sum_of(self, earlier: Splits, credits: [Credit]) -> Bool {
  every role: Role, player: Player, situation: Situation, stat: Stat {
    @tally(role, player, situation, stat)
      == earlier.tally(role, player, situation, stat)
        + tally_of(credits, role, player, situation, stat)
  }
}

spec fn tally_of(
  credits: [Credit],
  role: Role,
  player: Player,
  situation: Situation,
  stat: Stat,
) -> Int {
  credits.count(credit => credit.situation == situation and is_credited(credit, role, player, stat))
}

spec fn is_credited(credit: Credit, role: Role, player: Player, stat: Stat) -> Bool {
  match stat {
    :pitch => credit.pitch is some(matchup) and plays(matchup, role, player)
    :result(outcome) => credit.appearance is some(appearance)
      and appearance.outcome == outcome
      and plays(appearance.charged, role, player)
  }
}

spec fn plays(matchup: Matchup, role: Role, player: Player) -> Bool {
  player == if role == :batter { matchup.batter } else { matchup.pitcher }
}
