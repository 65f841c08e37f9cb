fn line_of(results: [(Outcome, Int)]) -> Line {
  var line = Line.empty()
  for (outcome, times) in results {
    for _ in 0..times { line.record(:result(outcome)) }
  }

  line
}

test "each outcome counts toward the right figures" {
  // These are at-bats, hits, total bases, times on base, and chances to get on base.
  (outcome, expected): (Outcome, [Int; 5]) = each(
    (:single, [1, 1, 1, 1, 1]),
    (:double, [1, 1, 2, 1, 1]),
    (:triple, [1, 1, 3, 1, 1]),
    (:home_run, [1, 1, 4, 1, 1]),
    (:walk, [0, 0, 0, 1, 1]),
    (:hit_by_pitch, [0, 0, 0, 1, 1]),
    (:interference, [0, 0, 0, 0, 0]),
    (:strikeout, [1, 0, 0, 0, 1]),
    (:out, [1, 0, 0, 0, 1]),
    (:error, [1, 0, 0, 0, 1]),
    (:fielders_choice, [1, 0, 0, 0, 1]),
    (:sacrifice_bunt, [0, 0, 0, 0, 0]),
    (:sacrifice_fly, [0, 0, 0, 0, 1]),
  )
  line = line_of([(outcome, 1)])
  Rate { numerator, denominator } = line.on_base()
  expect [line.at_bats(), line.hits(), line.total_bases(), numerator, denominator] == expected
  expect line.plate_appearances() == 1
}

test "Ted Williams in 1941" {
  line = line_of([
    (:single, 112),
    (:double, 33),
    (:triple, 3),
    (:home_run, 37),
    (:walk, 147),
    (:hit_by_pitch, 3),
    (:strikeout, 27),
    (:out, 244),
  ])
  expect line.plate_appearances() == 606
  expect line.average().format() == ".406"
  expect line.on_base().format() == ".553"
  expect line.slugging().format() == ".735"
}

expect Rate { numerator: 0, denominator: 0 }.format() == "-"
expect Rate { numerator: 0, denominator: 4 }.format() == ".000"
expect Rate { numerator: 1, denominator: 16 }.format() == ".063"
expect Rate { numerator: 4, denominator: 1 }.format() == "4.000"
expect Rate { numerator: 1999, denominator: 2000 }.format() == "1.000"
