import ./baseball { Count }
import ./helpers { archive_of, figures, play_all, started, total }
import ./runners { Bases }
import ./situations { Grouping, Situation }

const neither_pitcher_bats = """
  away a1 a2 a3 a4 a5 a6 a7 a8 a9 pitcher ap
  home h1 h2 h3 h4 h5 h6 h7 h8 h9 pitcher hp
  """

const both_pitchers_bat = neither_pitcher_bats.replace("a1", "ap").replace("h9", "hp")
const ap_is_pinch_hit_for = "sub away ap wes, out, out, out, bottom 1"

// The first of the events, which are separated by commas, is on line 5.
fn game_file(id: Str, events: Str, lineups: Str = neither_pitcher_bats) -> Text {
  "game {id}\n{lineups}\ntop 1\n{events.replace(", ", "\n")}\nend\n"
}

// Returns the batter's figures through each count that has any.
fn through_counts(splits: Splits, player: Str) -> List<Text> {
  breakdown = splits.breakdown(:batter, player) else panic("he batted")
  Grouping.count.rows().filter_map(row => {
    line = breakdown.through(row)
    :count(count) = row else panic("each of these rows is one count")
    if line.is_empty() { return none }
    "{count.balls}-{count.strikes}: {figures(line)}"
  })
}

// What an accepted file adds.

test "games add up within a file and across files" {
  var archive = Archive()
  archive.add_file(game_file("1", "ball, single") + game_file("2", "out, out"))
  archive.add_file(game_file("3", "home_run"))
  archive.add_file("")
  expect total(archive.splits, :batter, "a1") == "4 P, 3 PA, 2 H, 1 HR"
  expect total(archive.splits, :pitcher, "hp") == "5 P, 4 PA, 2 H, 1 HR"
}

test "a game that ends partway through a turn counts its pitches, and carries nothing over" {
  archive = archive_of(game_file("1", "strike, strike") + game_file("2", "strike"))
  expect total(archive.splits, :batter, "a1") == "3 P"
}

test "a turn that ends with no pitch still belongs to its batter and its pitcher" {
  (events, expected): (Str, Text) = each(
    ("intentional_walk", "0 P, 1 PA, 1 BB"),
    ("strike, foul, automatic_strike", "2 P, 1 PA, 1 SO"),
    ("ball, ball, ball, automatic_ball", "3 P, 1 PA, 1 BB"),
  )
  archive = archive_of(game_file("1", events))
  expect total(archive.splits, :batter, "a1") == expected
  expect total(archive.splits, :pitcher, "hp") == expected
}

test "a home run counts as written, even if a runner makes the third out on it" {
  archive = archive_of(game_file("1", "out, out, single, home_run 1x"))
  expect total(archive.splits, :batter, "a4") == "1 P, 1 PA, 1 H, 1 HR"
}

// A pitcher who is taken out of the order.

test "after a pinch hitter for the pitcher, a call is refused, but the game may end" {
  call: Str = each("home_run", "intentional_walk")
  contents = game_file("g1", "{ap_is_pinch_hit_for}, {call}", both_pitchers_bat)
  expect archive_of(contents) fails BadLine {
    line_number: 10,
    problem: :impossible(:needs_pitcher),
  }

  archive = archive_of(game_file("g1", ap_is_pinch_hit_for, both_pitchers_bat))
  expect total(archive.splits, :batter, "wes") == "1 P, 1 PA"
}

test "the pitcher line after a pinch hitter may name a reliever or the same man" {
  (pitcher, other): (Str, Str) = each(("zed", "ap"), ("ap", "zed"))
  events = "{ap_is_pinch_hit_for}, pitcher away {pitcher}, home_run"
  archive = archive_of(game_file("g1", events, both_pitchers_bat))
  expect total(archive.splits, :pitcher, pitcher) == "1 P, 1 PA, 1 H, 1 HR"
  expect total(archive.splits, each(Role.all), other) is none
}

test "a pitcher who stays on can't be named twice, or bat again" {
  (line, reason): (Str, Impossible) =
    each(("pitcher away ap", :already_playing), ("sub away wes ap", :cannot_return))
  events = "{ap_is_pinch_hit_for}, pitcher away ap, {line}, home_run"
  contents = game_file("g1", events, both_pitchers_bat)
  expect archive_of(contents) fails BadLine { line_number: 11, problem: :impossible(reason) }
}

test "a pitcher who stays on at 2-0 hasn't left, so a later walk can be his reliever's" {
  stays_on = "ball, ball, sub home hp tom, pitcher home hp"
  events = "{stays_on}, strike, strike, pitcher home zed, ball, ball"
  archive = archive_of(game_file("g1", events, both_pitchers_bat))
  expect total(archive.splits, :pitcher, "hp") == "4 P"
  expect total(archive.splits, :pitcher, "zed") == "2 P, 1 PA, 1 BB"
  full_count = Situation { count: Count { balls: 3, strikes: 2 }, bases: Bases {} }
  expect archive.splits.breakdown(:pitcher, "zed")?.by_situation
      .get(full_count)
      ?.count(:result(:walk))
    == 1
}

test "a pitcher who leaves the order and the mound at 2-0 keeps the walk, whichever line is first" {
  lines: Str = each("sub home hp tom, pitcher home zed", "pitcher home zed, sub home hp tom")
  archive = archive_of(game_file("g1", "ball, ball, {lines}, ball, ball", both_pitchers_bat))
  expect total(archive.splits, :pitcher, "hp") == "2 P, 1 PA, 1 BB"
  expect total(archive.splits, :pitcher, "zed") == "2 P"
}

// Line endings, byte-order marks, comments and names.

test "a file from Windows is read" {
  archive = archive_of("\u{feff}" + game_file("1", "single").replace("\n", "\r\n"))
  expect total(archive.splits, :batter, "a1") == "1 P, 1 PA, 1 H"
}

test "a file whose lines end in CR isn't taken for one long comment" {
  var archive = Archive()
  contents = ("# Opening day\n" + game_file("1", "single")).replace("\n", "\r")
  expect archive.add_file(contents) fails BadLine { line_number: 1, .. }
}

// What a person sees on a line of its own mustn't vanish into the comment or the name before it.
test "a line break either starts the next entry, or is refused on its line" {
  events = "single, sub away a2 x, ball, pitcher home y, strike, runners 1-2, out"
  lines = ("# Opening day\n" + game_file("1", events) + game_file("2", "out")).lines()
  line_number = each(1..lines.size)
  comment: Str = each("", " # a note")

  // These are all of Unicode's line breaks.
  line_break: Str = each("\n", "\r\n", "\r", "\u{b}", "\u{c}", "\u{85}", "\u{2028}", "\u{2029}")
  contents =
    lines[..line_number].join("\n") + comment + line_break + lines[line_number..].join("\n")

  var archive = Archive(), plain = Archive()
  if line_break is "\n" | "\r\n" {
    archive.add_file(contents)
    plain.add_file(lines.join("\n"))
    expect archive.splits == plain.splits
  } else {
    expect archive.add_file(contents) fails BadLine { line_number, .. }
  }
}

test "two files that each begin with a byte-order mark can be joined" {
  archive = archive_of(["g1", "g2"].map(id => "\u{feff}" + game_file(id, "single")).join(""))
  expect total(archive.splits, :batter, "a1") == "2 P, 2 PA, 2 H"
}

test "one byte-order mark is dropped from the start of any line, and a second is refused" {
  plain = "# Opening day\n\n" + game_file("1", "single") + game_file("2", "out")
  var lines: List<Text> = plain.lines().map(line => "{line}")
  index = each(0..lines.size)
  lines[index].insert(0, "\u{feff}")
  expect archive_of(lines.join("\n")) == archive_of(plain)

  lines[index].insert(0, "\u{feff}")
  expect archive_of(lines.join("\n")) fails BadLine {
    line_number: index + 1,
    problem: :malformed(:invisible),
  }
}

test "a name with a # or a no-break space in it is refused, and not taken for another" {
  (name, reason): (Str, Malformed) = each(("smith#45", :attached_hash), ("smith\u{a0}", :invisible))
  lineups = neither_pitcher_bats.replace("hp", name)
  expect archive_of(game_file("g1", "single", lineups)) fails BadLine {
    line_number: 3,
    problem: :malformed(reason),
  }
}

test "a comment after a space is skipped, even with a no-break space in it" {
  ending: Str = each("smith #45", "smith #4\u{a0}5", "smith #45\u{a0}")
  archive = archive_of(game_file("g1", "single", neither_pitcher_bats.replace("hp", ending)))
  expect total(archive.splits, :pitcher, "smith") == "1 P, 1 PA, 1 H"
}

test "names that differ only in case are two players" {
  archive = archive_of(game_file("g1", "out, single, sub away a3 A2, out"))
  expect total(archive.splits, :batter, "a2") == "1 P, 1 PA, 1 H"
  expect total(archive.splits, :batter, "A2") == "1 P, 1 PA"
}

// A refused file is reported, and adds nothing.

test "a bad line is reported by its number" {
  (contents, line_number, problem): (Text, Int, Problem) = each(
    ("\n# notes\nball", 3, :misplaced(:needs_game)),
    ("game 1\ntop 1", 2, :misplaced(:needs_away)),
    ("game 1\n{neither_pitcher_bats.replace("home", "away")}", 3, :misplaced(:needs_home)),
    ("game 1\n{neither_pitcher_bats.replace("a2", "a1")}", 2, :impossible(:repeated_batter)),
    ("game 1\n{neither_pitcher_bats}\ntop 1\n", 4, :misplaced(:needs_end)),
    (game_file("1", "game 2"), 5, :misplaced(:needs_end)),
    (game_file("1", "out").repeat(2), 7, :misplaced(:repeated_game)),
    (game_file("1", "out, bunt"), 6, :malformed(:unknown_word)),
  )
  var archive = Archive()
  expect archive.add_file(contents) fails BadLine { line_number, problem }
}

test "a damaged file is read or refused, without a panic" (position: u16, new_byte: u8?) {
  events = "single, ball 1-2, sub away a2 x, pitcher home y, runners 2x, out, out, bottom 1 runner"
  var contents = game_file("1", events).into_bytes(), archive = Archive()
  index = Int(position) % contents.size
  if new_byte is some(byte) { contents[index] = byte } else { contents.truncate(index) }
  archive.add_file(contents) catch e { expect 1 <= e.line_number <= contents.split('\n').count() }
}

test "a file with an impossible play adds nothing, and can be added once it's mended" {
  var archive = Archive()
  expect archive.add_file(game_file("1", "out") + game_file("2", "single, single")) fails BadLine {
    line_number: 12,
    problem: :impossible(:runners_collide),
  }

  expect total(archive.splits, :pitcher, "hp") is none
  archive.add_file(game_file("1", "out") + game_file("2", "single, single 1-2"))
  expect total(archive.splits, :pitcher, "hp") == "3 P, 3 PA, 2 H"
}

test "a file with a typo in its second game adds nothing, and is accepted once it's mended" {
  var archive = archive_of(game_file("g0", "out"))
  contents = game_file("g1", "single") + game_file("g2", "dubble")
  expect archive.add_file(contents) fails BadLine {
    line_number: 11,
    problem: :malformed(:unknown_word),
  }

  expect total(archive.splits, :batter, "a1") == "1 P, 1 PA"

  archive.add_file(contents.replace("dubble", "double"))
  expect total(archive.splits, :batter, "a1") == "3 P, 3 PA, 2 H"
}

test "a file that repeats a game adds nothing, so that game can still be added" {
  var archive = Archive()
  game = game_file("g1", "single")
  expect archive.add_file(game + game) fails BadLine {
    line_number: 7,
    problem: :misplaced(:repeated_game),
  }

  expect total(archive.splits, each(Role.all), "a1") is none

  archive.add_file(game)
  expect total(archive.splits, :batter, "a1") == "1 P, 1 PA, 1 H"
}

test "a file that is spoiled or cut short at any line changes nothing, and can then be mended" {
  earlier = game_file("0", "double, ball")
  games = game_file("1", "single, ball") + game_file("2", "out") + game_file("3", "double, out")
  lines = games.lines()
  index = each(0..lines.size)
  before = lines[..index].join("\n")
  after = lines[index + 1..].join("\n")
  contents = each(
    "{before}\ndubble\n{after}",
    "{before}\nrunners 3-H\n{after}",
    "{before}\ngame 0\n{after}",
    "{before}\ngame 4",
  )

  var archive = archive_of(earlier)
  expect archive.add_file(contents) fails _
  expect archive == archive_of(earlier)
  archive.add_file(games)
  expect archive == archive_of(earlier + games)
}

test "single events and whole files pass through the same rows, and a refused file changes none" {
  var replay = Splits(), game = started()
  replay.add_all(play_all(edit game, [:strike, :strike, :foul, :foul, :ball, :double]))
  expect through_counts(replay, "a1")
    == ["0-0: 6 P, 1 PA, 1 H", "0-1: 5 P, 1 PA, 1 H", "0-2: 4 P, 1 PA, 1 H", "1-2: 1 P, 1 PA, 1 H"]

  var archive = archive_of(game_file("g1", "strike, strike, foul, foul, ball, double"))
  expect archive.splits == replay

  contents = game_file("g2", "ball, single") + game_file("g3", "dubble")
  expect archive.add_file(contents) fails _
  expect archive.splits == replay

  archive.add_file(contents.replace("dubble", "double"))
  expect through_counts(archive.splits, "a1") == [
    "0-0: 9 P, 3 PA, 3 H",
    "0-1: 5 P, 1 PA, 1 H",
    "0-2: 4 P, 1 PA, 1 H",
    "1-0: 1 P, 1 PA, 1 H",
    "1-2: 1 P, 1 PA, 1 H",
  ]
}
