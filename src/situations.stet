// The situations that a turn meets, and the rows of a table that they fall in.
import ./baseball { Count }
import ./runners { Bases }

pub data Situation { count: Count, bases: Bases }

// The situations that a turn has passed through, as a set. Every credit carries one, so it's kept
// small: a byte for each count, with a bit for each way that the bases can be filled.
pub type Trail { bits: [u8; 12] = [0; 12] }

pub Trail is Equal

pub fn Trail.empty() -> Trail {
  claim every situation: Situation { not result.has(situation) }

  Trail {}
}

pub fn Trail.has(self, situation: Situation) -> Bool {
  (@bits[byte_for(situation.count)] & bit_for(situation.bases)) != 0
}

pub fn Trail.plus(self, situation: Situation) -> Trail {
  claim every other: Situation { result.has(other) == (@has(other) or other == situation) }

  var bits = @bits
  bits[byte_for(situation.count)] |= bit_for(situation.bases)
  Trail { bits }
}

// A turn has passed through a row if it has been in any of the row's situations.
pub spec fn Trail.meets(self, row: Row) -> Bool {
  any situation: Situation { @has(situation) and row.has(situation) }
}

fn byte_for(count: Count) -> Int { 3 * count.balls + count.strikes }

fn bit_for(bases: Bases) -> u8 {
  u8(1) << (4 * Int(bases.first) + 2 * Int(bases.second) + Int(bases.third))
}

// These overlap, and mean the same for a batter and for a pitcher.
pub table Group    | title: Str {
  batter_ahead     | "Batter ahead"
  even             | "Even"
  pitcher_ahead    | "Pitcher ahead"
  two_strikes      | "Two strikes"
  bases_empty      | "Bases empty"
  runners_on       | "Runners on"
  scoring_position | "Scoring position"
}

// A row of a table stands for one situation or several.
pub type Row = situation(Situation) | count(Count) | bases(Bases) | group(Group)

// The claims on the totals call this function, so it has its answers listed here.
pub fn Row.has(self, situation: Situation) -> Bool {
  spec pair = (situation.count.balls, situation.count.strikes)
  spec runners = (situation.bases.first, situation.bases.second, situation.bases.third)
  claim result == match self {
    :situation(own) => own.count == situation.count and own.bases == situation.bases
    :count(own) => pair == (own.balls, own.strikes)
    :bases(own) => runners == (own.first, own.second, own.third)
    :group(:batter_ahead) => pair is (1, 0) | (2, 0) | (2, 1) | (3, _)
    :group(:even) => pair is (0, 0) | (1, 1) | (2, 2)
    :group(:pitcher_ahead) => pair is (0, 1) | (0, 2) | (1, 2)
    :group(:two_strikes) => pair is (_, 2)
    :group(:bases_empty) => runners is (false, false, false)
    :group(:runners_on) => runners is not (false, false, false)
    :group(:scoring_position) => runners is not (_, false, false)
  }

  Situation { count, bases } = situation
  match self {
    :situation(own) => own == situation
    :count(own) => own == count
    :bases(own) => own == bases
    :group(:batter_ahead) => count.balls > count.strikes
    :group(:even) => count.balls == count.strikes
    :group(:pitcher_ahead) => count.balls < count.strikes
    :group(:two_strikes) => count.strikes == 2
    :group(:bases_empty) => bases == Bases {}
    :group(:runners_on) => bases != Bases {}
    :group(:scoring_position) => bases.second or bases.third
  }
}

pub fn Row.situations(self) -> List<Situation> {
  claim every situation: Situation { result.has(situation) == @has(situation) }

  prove every situation: Situation { all_situations.has(situation) } by { is_listed(situation) }
  all_situations.filter(situation => @has(situation))
}

pub type Grouping = situation | count | bases | group

// Returns all of a table's rows, in the order that they're printed.
pub fn Grouping.rows(self) -> List<Row> {
  match self {
    :situation => all_situations.map(situation => Row.situation(situation))
    :count => all_counts.map(count => Row.count(count))
    :bases => all_bases.map(bases => Row.bases(bases))
    :group => Group.all.map(group => Row.group(group))
  }
}

const all_counts = List.filled_by(12, index => Count { balls: index / 3, strikes: index % 3 })

const all_bases = List.filled_by(8, index => {
  Bases { first: index >= 4, second: index % 4 >= 2, third: index % 2 == 1 }
})

const all_situations =
  all_counts.flat_map(count => all_bases.map(bases => Situation { count, bases }))

proof fn is_listed(situation: Situation) {
  claim all_situations.has(situation)

  Situation { count, bases } = situation
  index = 24 * count.balls
    + 8 * count.strikes
    + 4 * Int(bases.first)
    + 2 * Int(bases.second)
    + Int(bases.third)
  prove all_situations[index] == situation
}
