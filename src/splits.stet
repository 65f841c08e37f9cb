// Adds up credits by player and situation, over any number of games.
import ./baseball { Count, Matchup, Player }
import ./games { Credit }
import ./situations { Row, Situation, Trail }
import ./stats { Line, Stat }

pub type Role = batter | pitcher

// One player's statistics in one role.
pub type Breakdown {
  pub readonly total: Line = Line.empty(),
  pub readonly by_situation: Map<Situation, Line> = Map(),
  // Each pitch and result is here once, under all that its turn had passed through by then.
  by_trail: Map<Trail, Line> = Map(),
}
  claim every stat: Stat {
    @total.count(stat) == @by_situation.values().sum(line => line.count(stat))
  }

fn Breakdown.record(edit self, situation: Situation, trail: Trail, stat: Stat) {
  claim every scope: Scope, other: Stat {
    @tally(scope, other)
      == (old self).tally(scope, other)
        + one_if(counts_in(scope, situation, trail) and other == stat)
  }

  @total.record(stat)
  @by_situation.get_or_insert(situation, Line.empty()).record(stat)
  @by_trail.get_or_insert(trail, Line.empty()).record(stat)
}

fn Breakdown.merge(edit self, other: Breakdown) {
  claim every scope: Scope, stat: Stat {
    @tally(scope, stat) == (old self).tally(scope, stat) + other.tally(scope, stat)
  }

  for situation, line in other.by_situation {
    invariant every key: Situation, stat: Stat {
      @tally(:at(key), stat)
        == (old self).tally(:at(key), stat)
          + (if _rest.has(key) { 0 } else { other.tally(:at(key), stat) })
    }

    invariant every row: Row, stat: Stat {
      @tally(:within(row), stat) + tally_within(_rest.entry_list(), row, stat)
        == (old self).tally(:within(row), stat) + other.tally(:within(row), stat)
    }

    invariant every stat: Stat {
      @total.count(stat) + _rest.entry_list().sum(entry => entry.value.count(stat))
        == (old @total).count(stat) + other.total.count(stat)
    }

    @total.merge(line)
    @by_situation.get_or_insert(situation, Line.empty()).merge(line)
  }

  for trail, line in other.by_trail {
    invariant every row: Row, stat: Stat {
      @tally(:through(row), stat) + tally_through(_rest.entry_list(), row, stat)
        == (old self).tally(:through(row), stat) + other.tally(:through(row), stat)
    }

    @by_trail.get_or_insert(trail, Line.empty()).merge(line)
  }
}

// Returns the pitches that were thrown in the row's situations, and the results that came in them.
pub fn Breakdown.within(self, row: Row) -> Line {
  claim every stat: Stat { result.count(stat) == @tally(:within(row), stat) }

  sum_where(@by_situation, situation => row.has(situation))
}

// Returns the pitches and results that came once their turn had been in one of the row's
// situations. A turn passes through several rows, so these lines don't add up to the total.
pub fn Breakdown.through(self, row: Row) -> Line {
  claim every stat: Stat { result.count(stat) == @tally(:through(row), stat) }

  situations = row.situations()
  prove every trail: Trail {
    situations.any(situation => trail.has(situation)) == trail.meets(row)
  }

  sum_where(@by_trail, trail => situations.any(situation => trail.has(situation)))
}

fn sum_where<K: Key + Copy>(lines: Map<K, Line>, is_wanted: pure fn(K) -> Bool) -> Line {
  claim every stat: Stat {
    result.count(stat) == lines.entry_list()
      .sum(entry => if is_wanted(entry.key) { entry.value.count(stat) } else { 0 })
  }

  var sum = Line.empty()
  for key, line in lines {
    if is_wanted(key) { sum.merge(line) }
  }

  sum
}

// Merges the situations that have the same key, as in `grouped(situation => situation.count)`.
pub fn Breakdown.grouped<K: Key + Copy>(self, key: pure fn(Situation) -> K) -> Map<K, Line> {
  claim every stat: Stat {
    result.values().sum(line => line.count(stat)) == @total.count(stat)
  }

  // Each key has the figures of its own situations, and of no others.
  claim every name: K, stat: Stat {
    (result.get(name)?.count(stat) else 0)
      == @by_situation.entry_list()
        .sum(entry => if key(entry.key) == name { entry.value.count(stat) } else { 0 })
  }

  var by_key = Map<K, Line>()
  entries = @by_situation.entry_list()
  for done, entry in entries {
    invariant every stat: Stat {
      by_key.values().sum(line => line.count(stat))
        == entries[..done].sum(each_entry => each_entry.value.count(stat))
    }

    invariant every name: K, stat: Stat {
      (by_key.get(name)?.count(stat) else 0)
        == entries[..done].sum(earlier => if key(earlier.key) == name {
          earlier.value.count(stat)
        } else {
          0
        })
    }

    by_key.get_or_insert(key(entry.key), Line.empty()).merge(entry.value)
  }

  by_key
}

pub type Splits { breakdowns: Map<(Role, Player), Breakdown> = Map() }

pub fn Splits.new() -> Splits { Splits {} }

// It's none if nothing has been credited to the player in that role.
pub fn Splits.breakdown(self, role: Role, player: Player) -> read Breakdown? {
  @breakdowns.get((role, player))
}

pub fn Splits.add(edit self, credit: Credit) {
  // The pitch and the result each count once for their batter and once for their pitcher, in each
  // scope that the credit belongs to, and nothing else changes.
  claim every role: Role, player: Player, scope: Scope, stat: Stat {
    @tally(role, player, scope, stat)
      == (old self).tally(role, player, scope, stat) + one_if(
        counts_in(scope, credit.situation, credit.trail())
          and is_credited(credit, role, player, stat)
      )
  }

  trail = credit.trail()
  if credit.pitch is some(matchup) { @record(matchup, credit.situation, trail, :pitch) }
  if credit.appearance is some(appearance) {
    @record(appearance.charged, credit.situation, trail, :result(appearance.outcome))
  }
}

pub fn Splits.add_all(edit self, credits: [Credit]) {
  claim @is_sum_of(old self, credits)

  for done, credit in credits {
    invariant @is_sum_of(old self, credits[..done])

    @add(credit)
  }
}

fn Splits.merge(edit self, other: Splits) {
  claim every role: Role, player: Player, scope: Scope, stat: Stat {
    @tally(role, player, scope, stat)
      == (old self).tally(role, player, scope, stat) + other.tally(role, player, scope, stat)
  }

  for key, breakdown in other.breakdowns {
    invariant every role: Role, player: Player, scope: Scope, stat: Stat {
      @tally(role, player, scope, stat)
        == (old self).tally(role, player, scope, stat)
          + (if _rest.has((role, player)) { 0 } else { other.tally(role, player, scope, stat) })
    }

    @breakdowns.get_or_insert(key, Breakdown {}).merge(breakdown)
  }
}

fn Splits.record(edit self, matchup: Matchup, situation: Situation, trail: Trail, stat: Stat) {
  claim every role: Role, player: Player, scope: Scope, other: Stat {
    @tally(role, player, scope, other)
      == (old self).tally(role, player, scope, other) + one_if(
        plays(matchup, role, player) and counts_in(scope, situation, trail) and other == stat
      )
  }

  @breakdowns.get_or_insert((:batter, matchup.batter), Breakdown {}).record(situation, trail, stat)
  @breakdowns.get_or_insert((:pitcher, matchup.pitcher), Breakdown {})
    .record(situation, trail, stat)
}

// Credits that are set aside, to be added to the totals together or not at all. Summing a few apart
// and merging them would be slow, and listing a season's would take too much memory, so the first
// credits are listed, and any after those are summed.
internal type Batch {
  listed: List<Credit> = [],
  summed: Splits = Splits(),
  pub readonly added: ProofOnly<List<Credit>> = proof_only([]),
}
  claim every role: Role, player: Player, scope: Scope, stat: Stat {
    @summed.tally(role, player, scope, stat) + tally_of(@listed, role, player, scope, stat)
      == tally_of(@added, role, player, scope, stat)
  }

const longest_list = 50_000

internal fn Batch.new() -> Batch { Batch {} }

internal fn Batch.add(edit self, take credit: Credit) {
  claim @added == old @added + [old credit]

  @added = proof_only(@added + [credit])
  if @listed.size < longest_list { @listed.push(credit) } else { @summed.add(credit) }
}

internal fn Splits.add_batch(edit self, batch: Batch) {
  claim @is_sum_of(old self, batch.added)

  @add_all(batch.listed)
  @merge(batch.summed)
}

spec fn one_if(condition: Bool) -> Int {
  if condition { 1 } else { 0 }
}

// What a line of a breakdown covers. There is one for each line that a caller can read.
pub spec type Scope = total | at(Situation) | within(Row) | through(Row)

// Says where a pitch or a result belongs, given its situation and all that its turn had passed
// through.
spec fn counts_in(scope: Scope, situation: Situation, trail: Trail) -> Bool {
  match scope {
    :total => true
    :at(own) => own == situation
    :within(row) => row.has(situation)
    :through(row) => trail.meets(row)
  }
}

spec fn Breakdown.tally(self, scope: Scope, stat: Stat) -> Int {
  match scope {
    :total => @total.count(stat)
    :at(situation) => @by_situation.get(situation)?.count(stat) else 0
    :within(row) => tally_within(@by_situation.entry_list(), row, stat)
    :through(row) => tally_through(@by_trail.entry_list(), row, stat)
  }
}

spec fn tally_within(entries: [MapEntry<Situation, Line>], row: Row, stat: Stat) -> Int {
  entries.sum(entry => if row.has(entry.key) { entry.value.count(stat) } else { 0 })
}

spec fn tally_through(entries: [MapEntry<Trail, Line>], row: Row, stat: Stat) -> Int {
  entries.sum(entry => if entry.key.meets(row) { entry.value.count(stat) } else { 0 })
}

spec fn Splits.tally(self, role: Role, player: Player, scope: Scope, stat: Stat) -> Int {
  breakdown = @breakdown(role, player) else return 0
  breakdown.tally(scope, stat)
}

// For every player, the row through 0-0 has the same figures as his total.
pub spec fn Splits.has_all_through_start(self) -> Bool {
  every role: Role, player: Player, stat: Stat {
    @tally(role, player, :through(:count(Count {})), stat) == @tally(role, player, :total, stat)
  }
}

// These splits are the earlier ones with each of the credits counted once, and nothing else.
pub spec fn Splits.is_sum_of(self, earlier: Splits, credits: [Credit]) -> Bool {
  every role: Role, player: Player, scope: Scope, stat: Stat {
    @tally(role, player, scope, stat)
      == earlier.tally(role, player, scope, stat) + tally_of(credits, role, player, scope, stat)
  }
}

spec fn tally_of(credits: [Credit], role: Role, player: Player, scope: Scope, stat: Stat) -> Int {
  credits.count(
    credit => counts_in(scope, credit.situation, credit.trail())
      and is_credited(credit, role, player, stat)
  )
}

spec fn is_credited(credit: Credit, role: Role, player: Player, stat: Stat) -> Bool {
  match stat {
    :pitch => credit.pitch is some(matchup) and plays(matchup, role, player)
    :result(outcome) => credit.appearance is some(appearance)
      and appearance.outcome == outcome
      and plays(appearance.charged, role, player)
  }
}

spec fn plays(matchup: Matchup, role: Role, player: Player) -> Bool {
  player == if role == :batter { matchup.batter } else { matchup.pitcher }
}
