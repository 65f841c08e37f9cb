fn team(pitcher: Str = "p") -> Team {
  Team(Lineup { order: ["1", "2", "3", "4", "5", "6", "7", "8", "9"], pitcher })
}

test "the order goes around, with a substitute in the place that he took" {
  var home = team(), batters = ""
  home.substitute("2", "x")
  for _ in 0..11 {
    batters += home.batter()
    home.call_next_batter()
  }

  expect batters == "1x34567891x"
}

test "nobody has two places in the order" {
  expect Team(Lineup {
    order: ["1", "2", "3", "4", "5", "6", "7", "8", "1"],
    pitcher: "p",
  }) fails :repeated_batter

  var home = team()
  expect home.substitute("1", each("1", "2")) fails :already_playing
}

test "only a player in the order can leave it" {
  var home = team()
  expect home.substitute(each("p", "x"), "y") fails :not_in_order
}

test "a player who has left the game stays out" {
  var home = team()
  home.substitute("1", "x")
  home.change_pitcher("q")
  gone = each("1", "p")
  expect home.substitute("x", gone) fails :cannot_return
  expect home.change_pitcher(gone) fails :cannot_return
  expect home.change_pitcher("q") fails :already_playing
}

test "a pitcher who stays in the order may return to the mound" {
  var home = team(pitcher: "9")
  home.change_pitcher("q")
  home.change_pitcher("9")
  expect home.pitcher == "9"
}
