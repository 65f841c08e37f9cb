test "each group has the counts or the bases that it's named for" {
  situation = each(all_situations)
  Situation { count, bases } = situation
  lead: Group = match "{count.balls}-{count.strikes}" {
    "0-0" | "1-1" | "2-2" => :even
    "0-1" | "0-2" | "1-2" => :pitcher_ahead
    else => :batter_ahead
  }

  on_base: List<Group> = match (bases.first, bases.second, bases.third) {
    (false, false, false) => [:bases_empty]
    (true, false, false) => [:runners_on]
    else => [:runners_on, :scoring_position]
  }

  var expected: List<Group> = [lead]
  if count.strikes == 2 { expected.push(:two_strikes) }
  expect Group.all.filter(group => Row.group(group).has(situation)) == expected + on_base
}

test "a situation is in just one row of each other table" (situation: Situation) {
  (grouping, own): (Grouping, Row) = each(
    (:situation, :situation(situation)),
    (:count, :count(situation.count)),
    (:bases, :bases(situation.bases)),
  )
  expect grouping.rows().filter(row => row.has(situation)) == [own]
}

test "a trail has just the situations that were added to it" (added: List<Situation>) {
  var trail = Trail.empty()
  for situation in added { trail = trail.plus(situation) }
  for situation in all_situations { expect trail.has(situation) == added.has(situation) }
}
