// A line of statistics, and the figures that are worked out from it.
import ./baseball { Outcome }

// The things that are counted.
pub type Stat = pitch | result(Outcome)

const outcome_count = Outcome.all.size

pub type Line { pitches: Int = 0, results: [Int; outcome_count] = [0; outcome_count] }

pub fn Line.empty() -> Line { Line {} }

pub fn Line.is_empty(self) -> Bool { self == Line {} }

pub fn Line.count(self, stat: Stat) -> Int {
  match stat {
    :pitch => @pitches
    :result(outcome) => @results[Int(outcome)]
  }
}

pub fn Line.record(edit self, stat: Stat) {
  claim every other: Stat {
    @count(other) == (old self).count(other) + (if other == stat { 1 } else { 0 })
  }

  match stat {
    :pitch => @pitches += 1
    :result(outcome) => @results[Int(outcome)] += 1
  }
}

pub fn Line.merge(edit self, other: Line) {
  claim every stat: Stat { @count(stat) == (old self).count(stat) + other.count(stat) }

  @pitches += other.pitches
  for index in 0..outcome_count { @results[index] += other.results[index] }
}

fn Line.sum_of(self, outcomes: [Outcome]) -> Int {
  outcomes.sum(outcome => @count(:result(outcome)))
}

pub fn Line.plate_appearances(self) -> Int {
  claim result == Outcome.all.sum(outcome => @count(:result(outcome)))

  @results.sum()
}

pub fn Line.hits(self) -> Int { @sum_of([:single, :double, :triple, :home_run]) }

pub fn Line.at_bats(self) -> Int {
  // The official rule says which plate appearances aren't at-bats.
  claim result == Outcome.all.sum(outcome => match outcome {
    :walk | :hit_by_pitch | :interference | :sacrifice_bunt | :sacrifice_fly => 0
    else => @count(:result(outcome))
  })

  @hits() + @sum_of([:strikeout, :out, :error, :fielders_choice])
}

pub fn Line.total_bases(self) -> Int {
  @hits() + @count(:result(:double)) + 2 * @count(:result(:triple)) + 3 * @count(:result(:home_run))
}

// An exact fraction. The denominator is 0 for a player who had no chances.
pub data Rate { numerator: Int, denominator: Int }

pub fn Line.average(self) -> Rate { Rate { numerator: @hits(), denominator: @at_bats() } }

pub fn Line.slugging(self) -> Rate { Rate { numerator: @total_bases(), denominator: @at_bats() } }

// By the official definition, sacrifice bunts and interference count neither way.
pub fn Line.on_base(self) -> Rate {
  Rate {
    numerator: @hits() + @sum_of([:walk, :hit_by_pitch]),
    denominator: @at_bats() + @sum_of([:walk, :hit_by_pitch, :sacrifice_fly]),
  }
}

// Writes the rate as baseball does, such as .333 or 1.000, or a dash if there were no chances.
pub fn Rate.format(self) -> Text {
  if @denominator == 0 { return "-" }
  thousandths = @numerator.mul_div(1000, @denominator, :half_up) else panic("a rate is at most 4")
  "{thousandths / 1000}.{(thousandths % 1000).zero_pad(3)}".trim_prefix("0")
}
