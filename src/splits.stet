// Adds up credits by player and situation, over any number of games.
import ./baseball { Count, Matchup, Player }
import ./games { Credit }
import ./situations { Row, Situation, Trail }
import ./stats { Line, Stat }

pub type Role = batter | pitcher

// One player's statistics in one role.
pub type Breakdown {
  pub readonly total: Line = Line.empty(),
  pub readonly by_situation: Map<Situation, Line> = Map(),
  // Each pitch and result is here once, under all that its turn had passed through by then.
  by_trail: Map<Trail, Line> = Map(),
}
  claim every stat: Stat {
    @total.count(stat) == @by_situation.values().sum(line => line.count(stat))
  }

fn Breakdown.record(edit self, situation: Situation, trail: Trail, stat: Stat) {
  claim every place: Place, other: Stat {
    @tally(place, other)
      == (old self).tally(place, other)
        + one_if(counts_in(place, situation, trail) and other == stat)
  }

  @total.record(stat)
  @by_situation.get_or_insert(situation, Line.empty()).record(stat)
  @by_trail.get_or_insert(trail, Line.empty()).record(stat)
}

fn Breakdown.merge(edit self, other: Breakdown) {
  claim every place: Place, stat: Stat {
    @tally(place, stat) == (old self).tally(place, stat) + other.tally(place, stat)
  }

  for situation, line in other.by_situation {
    invariant every place: Situation, stat: Stat {
      @tally(:at(place), stat)
        == (old self).tally(:at(place), stat)
          + (if _rest.has(place) { 0 } else { other.tally(:at(place), stat) })
    }

    invariant every row: Row, stat: Stat {
      @tally(:within(row), stat) + tally_within(_rest.entry_list(), row, stat)
        == (old self).tally(:within(row), stat) + other.tally(:within(row), stat)
    }

    invariant every stat: Stat {
      @total.count(stat) + _rest.entry_list().sum(entry => entry.value.count(stat))
        == (old @total).count(stat) + other.total.count(stat)
    }

    @total.merge(line)
    @by_situation.get_or_insert(situation, Line.empty()).merge(line)
  }

  for trail, line in other.by_trail {
    invariant every row: Row, stat: Stat {
      @tally(:through(row), stat) + tally_through(_rest.entry_list(), row, stat)
        == (old self).tally(:through(row), stat) + other.tally(:through(row), stat)
    }

    @by_trail.get_or_insert(trail, Line.empty()).merge(line)
  }
}

// Returns the pitches that were thrown in the row's situations, and the results that came in them.
pub fn Breakdown.within(self, row: Row) -> Line {
  claim every stat: Stat { result.count(stat) == @tally(:within(row), stat) }

  sum_where(@by_situation, situation => row.has(situation))
}

// Returns the pitches and results that came once their turn had been in one of the row's
// situations. A turn passes through several rows, so these lines don't add up to the total.
pub fn Breakdown.through(self, row: Row) -> Line {
  claim every stat: Stat { result.count(stat) == @tally(:through(row), stat) }

  situations = row.situations()
  prove every trail: Trail {
    situations.any(situation => trail.has(situation)) == trail.meets(row)
  }

  sum_where(@by_trail, trail => situations.any(situation => trail.has(situation)))
}

fn sum_where<K: Key + Copy>(lines: Map<K, Line>, is_wanted: pure fn(K) -> Bool) -> Line {
  claim every stat: Stat {
    result.count(stat) == lines.entry_list()
      .sum(entry => if is_wanted(entry.key) { entry.value.count(stat) } else { 0 })
  }

  var sum = Line.empty()
  for key, line in lines {
    if is_wanted(key) { sum.merge(line) }
  }

  sum
}

// Merges the situations that have the same key, as in `grouped(situation => situation.count)`.
pub fn Breakdown.grouped<K: Key + Copy>(self, key: pure fn(Situation) -> K) -> Map<K, Line> {
  claim every stat: Stat {
    result.values().sum(line => line.count(stat)) == @total.count(stat)
  }

  // Each group has the figures of the situations with its key, and of no others.
  claim every name: K, stat: Stat {
    (result.get(name)?.count(stat) else 0)
      == @by_situation.entry_list()
        .sum(entry => if key(entry.key) == name { entry.value.count(stat) } else { 0 })
  }

  var groups = Map<K, Line>()
  entries = @by_situation.entry_list()
  for done, entry in entries {
    invariant every stat: Stat {
      groups.values().sum(line => line.count(stat))
        == entries[..done].sum(each_entry => each_entry.value.count(stat))
    }

    invariant every name: K, stat: Stat {
      (groups.get(name)?.count(stat) else 0)
        == entries[..done].sum(earlier => if key(earlier.key) == name {
          earlier.value.count(stat)
        } else {
          0
        })
    }

    groups.get_or_insert(key(entry.key), Line.empty()).merge(entry.value)
  }

  groups
}

pub type Splits { breakdowns: Map<(Role, Player), Breakdown> = Map() }

pub fn Splits.new() -> Splits { Splits {} }

// It's none if nothing has been credited to the player in that role.
pub fn Splits.breakdown(self, role: Role, player: Player) -> read Breakdown? {
  @breakdowns.get((role, player))
}

pub fn Splits.add(edit self, credit: Credit) {
  // The pitch and the result each count once for their batter and once for their pitcher, in each
  // place where the credit belongs, and nothing else changes.
  claim every role: Role, player: Player, place: Place, stat: Stat {
    @tally(role, player, place, stat)
      == (old self).tally(role, player, place, stat) + one_if(
        counts_in(place, credit.situation, credit.trail())
          and is_credited(credit, role, player, stat)
      )
  }

  trail = credit.trail()
  if credit.pitch is some(matchup) { @record(matchup, credit.situation, trail, :pitch) }
  if credit.appearance is some(appearance) {
    @record(appearance.charged, credit.situation, trail, :result(appearance.outcome))
  }
}

pub fn Splits.add_all(edit self, credits: [Credit]) {
  claim @is_sum_of(old self, credits)

  for done, credit in credits {
    invariant @is_sum_of(old self, credits[..done])

    @add(credit)
  }
}

fn Splits.merge(edit self, other: Splits) {
  claim every role: Role, player: Player, place: Place, stat: Stat {
    @tally(role, player, place, stat)
      == (old self).tally(role, player, place, stat) + other.tally(role, player, place, stat)
  }

  for key, breakdown in other.breakdowns {
    invariant every role: Role, player: Player, place: Place, stat: Stat {
      @tally(role, player, place, stat)
        == (old self).tally(role, player, place, stat)
          + (if _rest.has((role, player)) { 0 } else { other.tally(role, player, place, stat) })
    }

    @breakdowns.get_or_insert(key, Breakdown {}).merge(breakdown)
  }
}

fn Splits.record(edit self, matchup: Matchup, situation: Situation, trail: Trail, stat: Stat) {
  claim every role: Role, player: Player, place: Place, other: Stat {
    @tally(role, player, place, other)
      == (old self).tally(role, player, place, other) + one_if(
        plays(matchup, role, player) and counts_in(place, situation, trail) and other == stat
      )
  }

  @breakdowns.get_or_insert((:batter, matchup.batter), Breakdown {}).record(situation, trail, stat)
  @breakdowns.get_or_insert((:pitcher, matchup.pitcher), Breakdown {})
    .record(situation, trail, stat)
}

// Credits that are set aside, to be added to the totals together or not at all. Summing a few apart
// and merging them would be slow, and listing a season's would take too much memory, so the first
// credits are listed, and any after those are summed.
internal type Batch {
  listed: List<Credit> = [],
  summed: Splits = Splits(),
  pub readonly added: ProofOnly<List<Credit>> = proof_only([]),
}
  claim every role: Role, player: Player, place: Place, stat: Stat {
    @summed.tally(role, player, place, stat) + tally_of(@listed, role, player, place, stat)
      == tally_of(@added, role, player, place, stat)
  }

const longest_list = 50_000

internal fn Batch.new() -> Batch { Batch {} }

internal fn Batch.add(edit self, take credit: Credit) {
  claim @added == old @added + [old credit]

  @added = proof_only(@added + [credit])
  if @listed.size < longest_list { @listed.push(credit) } else { @summed.add(credit) }
}

internal fn Splits.add_batch(edit self, batch: Batch) {
  claim @is_sum_of(old self, batch.added)

  @add_all(batch.listed)
  @merge(batch.summed)
}

spec fn one_if(condition: Bool) -> Int {
  if condition { 1 } else { 0 }
}

// Each place where a caller can read a line of a breakdown.
pub spec type Place = total | at(Situation) | within(Row) | through(Row)

// Says where a pitch or a result belongs, given its situation and all that its turn had passed
// through.
spec fn counts_in(place: Place, situation: Situation, trail: Trail) -> Bool {
  match place {
    :total => true
    :at(own) => own == situation
    :within(row) => row.has(situation)
    :through(row) => trail.meets(row)
  }
}

spec fn Breakdown.tally(self, place: Place, stat: Stat) -> Int {
  match place {
    :total => @total.count(stat)
    :at(situation) => @by_situation.get(situation)?.count(stat) else 0
    :within(row) => tally_within(@by_situation.entry_list(), row, stat)
    :through(row) => tally_through(@by_trail.entry_list(), row, stat)
  }
}

spec fn tally_within(entries: [MapEntry<Situation, Line>], row: Row, stat: Stat) -> Int {
  entries.sum(entry => if row.has(entry.key) { entry.value.count(stat) } else { 0 })
}

spec fn tally_through(entries: [MapEntry<Trail, Line>], row: Row, stat: Stat) -> Int {
  entries.sum(entry => if entry.key.meets(row) { entry.value.count(stat) } else { 0 })
}

spec fn Splits.tally(self, role: Role, player: Player, place: Place, stat: Stat) -> Int {
  breakdown = @breakdown(role, player) else return 0
  breakdown.tally(place, stat)
}

// For every player, the row through 0-0 has the same figures as his total.
pub spec fn Splits.has_all_through_start(self) -> Bool {
  every role: Role, player: Player, stat: Stat {
    @tally(role, player, :through(:count(Count {})), stat) == @tally(role, player, :total, stat)
  }
}

// These splits are the earlier ones with each of the credits counted once, and nothing else.
pub spec fn Splits.is_sum_of(self, earlier: Splits, credits: [Credit]) -> Bool {
  every role: Role, player: Player, place: Place, stat: Stat {
    @tally(role, player, place, stat)
      == earlier.tally(role, player, place, stat) + tally_of(credits, role, player, place, stat)
  }
}

spec fn tally_of(credits: [Credit], role: Role, player: Player, place: Place, stat: Stat) -> Int {
  credits.count(
    credit => counts_in(place, credit.situation, credit.trail())
      and is_credited(credit, role, player, stat)
  )
}

spec fn is_credited(credit: Credit, role: Role, player: Player, stat: Stat) -> Bool {
  match stat {
    :pitch => credit.pitch is some(matchup) and plays(matchup, role, player)
    :result(outcome) => credit.appearance is some(appearance)
      and appearance.outcome == outcome
      and plays(appearance.charged, role, player)
  }
}

spec fn plays(matchup: Matchup, role: Role, player: Player) -> Bool {
  player == if role == :batter { matchup.batter } else { matchup.pitcher }
}
