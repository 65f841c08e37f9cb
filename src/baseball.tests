test "balls and strikes add to the count" {
  expect Count {}.after(each(:ball, :automatic_ball)) == :continues(Count { balls: 1 })
  expect Count {}.after(each(:strike, :automatic_strike, :foul)) == :continues(Count { strikes: 1 })
}

test "a full count ends on a ball or a strike, but not on a foul" {
  full = Count { balls: 3, strikes: 2 }
  expect full.after(:ball) == :ends(:walk)
  expect full.after(:strike) == :ends(:strikeout)
  expect full.after(:foul) == :continues(full)
}

test "a call that's named after an outcome ends the turn with it" (count: Count) {
  for outcome in Outcome.all {
    if Call.from_name(outcome.name) is some(call) { expect count.after(call) == :ends(outcome) }
  }
}
