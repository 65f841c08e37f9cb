import ./baseball { Call, Count }
import ./games { Half }
import ./runners { Bases }
import ./situations { Grouping, Situation }
import ./stats { Line }

const lineups =
  "away a1 a2 a3 a4 a5 a6 a7 a8 a9 pitcher ap\nhome h1 h2 h3 h4 h5 h6 h7 h8 h9 pitcher hp"

// The first of the events, which are separated by commas, is on line 5.
fn game_file(id: Str, events: Str) -> Text {
  "game {id}\n{lineups}\ntop 1\n{events.replace(", ", "\n")}\nend\n"
}

// Returns the player's pitches and plate appearances.
fn Archive.figures(self, role: Role, player: Str) -> (Int, Int)? {
  total = (try @splits.breakdown(role, player)).total
  (total.count(:pitch), total.plate_appearances())
}

test "games add up within a file and across files" {
  var archive = Archive()
  archive.add_file(game_file("1", "ball, single") + game_file("2", "out, out"))
  archive.add_file(game_file("3", "home_run"))
  archive.add_file("")
  expect archive.figures(:batter, "a1") == (4, 3)
  expect archive.figures(:pitcher, "hp") == (5, 4)
}

test "a game that ends partway through a turn counts its pitches, and carries nothing over" {
  var archive = Archive()
  archive.add_file(game_file("1", "strike, strike") + game_file("2", "strike"))
  expect archive.figures(:batter, "a1") == (3, 0)
}

test "a turn that ends with no pitch still belongs to its batter and its pitcher" {
  (events, pitches) = each(
    ("intentional_walk", 0),
    ("strike, foul, automatic_strike", 2),
    ("ball, ball, ball, automatic_ball", 3),
  )
  var archive = Archive()
  archive.add_file(game_file("1", events))
  expect archive.figures(:batter, "a1") == (pitches, 1)
  expect archive.figures(:pitcher, "hp") == (pitches, 1)
}

test "a file from Windows is read" {
  var archive = Archive()
  archive.add_file("\u{feff}" + game_file("1", "single").replace("\n", "\r\n"))
  expect archive.figures(:batter, "a1") == (1, 1)
}

test "a file whose lines end in CR isn't taken for one long comment" {
  var archive = Archive()
  contents = ("# Opening day\n" + game_file("1", "single")).replace("\n", "\r")
  expect archive.add_file(contents) fails BadLine { line_number: 1, .. }
}

// What a person sees on a line of its own mustn't vanish into the comment or the name before it.
test "a line break either starts the next entry, or is refused on its line" {
  events = "single, sub away a2 x, ball, pitcher home y, strike, runners 1-2, out"
  lines = ("# Opening day\n" + game_file("1", events) + game_file("2", "out")).lines()
  line_number = each(1..lines.size)
  comment: Str = each("", " # a note")

  // These are all of Unicode's line breaks.
  line_break: Str = each("\n", "\r\n", "\r", "\u{b}", "\u{c}", "\u{85}", "\u{2028}", "\u{2029}")
  contents =
    lines[..line_number].join("\n") + comment + line_break + lines[line_number..].join("\n")

  var archive = Archive(), plain = Archive()
  if line_break is "\n" | "\r\n" {
    archive.add_file(contents)
    plain.add_file(lines.join("\n"))
    expect archive.splits == plain.splits
  } else {
    expect archive.add_file(contents) fails BadLine { line_number, .. }
  }
}

test "a file with an impossible play adds nothing, and can be added once it's mended" {
  var archive = Archive()
  expect archive.add_file(game_file("1", "out") + game_file("2", "single, single")) fails BadLine {
    line_number: 12,
    problem: :impossible(:runners_collide),
  }

  expect archive.figures(:pitcher, "hp") is none
  archive.add_file(game_file("1", "out") + game_file("2", "single, single 1-2"))
  expect archive.figures(:pitcher, "hp") == (3, 3)
}

test "a bad line is reported by its number" {
  (contents, line_number, problem): (Text, Int, Problem) = each(
    ("\n# notes\nball", 3, :misplaced(:needs_game)),
    ("game 1\ntop 1", 2, :misplaced(:needs_away)),
    ("game 1\n{lineups.replace("home", "away")}", 3, :misplaced(:needs_home)),
    ("game 1\n{lineups.replace("a2", "a1")}", 2, :impossible(:repeated_batter)),
    ("game 1\n{lineups}\ntop 1\n", 4, :misplaced(:needs_end)),
    (game_file("1", "game 2"), 5, :misplaced(:needs_end)),
    (game_file("1", "out").repeat(2), 7, :misplaced(:repeated_game)),
    (game_file("1", "out, bunt"), 6, :malformed(:unknown_word)),
  )
  var archive = Archive()
  expect archive.add_file(contents) fails BadLine { line_number, problem }
}

test "a damaged file is read or refused, without a panic" (position: u16, new_byte: u8?) {
  events = "single, ball 1-2, sub away a2 x, pitcher home y, runners 2x, out, out, bottom 1 runner"
  var contents = game_file("1", events).into_bytes(), archive = Archive()
  index = Int(position) % contents.size
  if new_byte is some(byte) { contents[index] = byte } else { contents.truncate(index) }
  archive.add_file(contents) catch e { expect 1 <= e.line_number <= contents.split('\n').count() }
}

// Both pitchers bat, and jon leads off. The first of the events is on line 5.
fn pitchers_bat(id: Str, events: Str) -> Text {
  """
    game {id}
    away jon ben cal dan eli fox gus hal ian pitcher jon
    home kit lee max ned oli pat ray sam vic pitcher vic
    top 1
    {events.replace(", ", "\n")}
    end

    """
}

fn archive_of(contents: Str) -> Archive {
  var archive = Archive()
  archive.add_file(contents)
  archive
}

fn Archive.total(self, role: Role, player: Str) -> Line {
  (@splits.breakdown(role, player) else panic("he has statistics")).total
}

fn Archive.turns_and_hits(self, player: Str, role: Role = :batter) -> (Int, Int) {
  total = @total(role, player)
  (total.plate_appearances(), total.hits())
}

const jon_is_pinch_hit_for = "sub away jon wes, out, out, out, bottom 1"

test "after a pinch hitter for the pitcher, a call is refused, but the game may end" {
  call: Str = each("home_run", "intentional_walk")
  expect archive_of(pitchers_bat("g1", "{jon_is_pinch_hit_for}, {call}")) fails BadLine {
    line_number: 10,
    problem: :impossible(:needs_pitcher),
  }

  expect archive_of(pitchers_bat("g1", jon_is_pinch_hit_for)).figures(:batter, "wes") == (1, 1)
}

test "the pitcher line after a pinch hitter may name a reliever or the same man" {
  (pitcher, other): (Str, Str) = each(("zed", "jon"), ("jon", "zed"))
  archive =
    archive_of(pitchers_bat("g1", "{jon_is_pinch_hit_for}, pitcher away {pitcher}, home_run"))
  expect archive.figures(:pitcher, pitcher) == (1, 1)
  expect archive.total(:pitcher, pitcher).count(:result(:home_run)) == 1
  expect archive.figures(each(Role.all), other) is none
}

test "a pitcher who stays on can't be named twice, or bat again" {
  (line, reason): (Str, Impossible) =
    each(("pitcher away jon", :already_playing), ("sub away wes jon", :cannot_return))
  contents = pitchers_bat("g1", "{jon_is_pinch_hit_for}, pitcher away jon, {line}, home_run")
  expect archive_of(contents) fails BadLine { line_number: 11, problem: :impossible(reason) }
}

test "a pitcher who stays on at 2-0 hasn't left, so a later walk can be his reliever's" {
  stays_on = "ball, ball, sub home vic tom, pitcher home vic"
  archive =
    archive_of(pitchers_bat("g1", "{stays_on}, strike, strike, pitcher home zed, ball, ball"))
  expect archive.figures(:pitcher, "vic") == (4, 0)
  expect archive.figures(:pitcher, "zed") == (2, 1)
  full_count = Situation { count: Count { balls: 3, strikes: 2 }, bases: Bases {} }
  expect archive.splits.breakdown(:pitcher, "zed")?.by_situation
      .get(full_count)
      ?.count(:result(:walk))
    == 1
}

test "a pitcher who leaves the order and the mound at 2-0 keeps the walk, whichever line is first" {
  lines: Str = each("sub home vic tom, pitcher home zed", "pitcher home zed, sub home vic tom")
  archive = archive_of(pitchers_bat("g1", "ball, ball, {lines}, ball, ball"))
  expect archive.figures(:pitcher, "vic") == (2, 1)
  expect archive.total(:pitcher, "vic").count(:result(:walk)) == 1
  expect archive.figures(:pitcher, "zed") == (2, 0)
}

// Line 3 ends in `pitcher` and this text.
fn with_home_pitcher(text: Str) -> Text {
  pitchers_bat("g1", "single").replace("pitcher vic", "pitcher {text}")
}

test "a name with a # or a no-break space in it is refused, and not taken for another" {
  (name, reason): (Str, Malformed) = each(("smith#45", :attached_hash), ("smith\u{a0}", :invisible))
  expect archive_of(with_home_pitcher(name)) fails BadLine {
    line_number: 3,
    problem: :malformed(reason),
  }
}

test "a comment after a space is skipped, even with a no-break space in it" {
  archive = archive_of(with_home_pitcher(each("smith #45", "smith #4\u{a0}5", "smith #45\u{a0}")))
  expect archive.turns_and_hits("smith", :pitcher) == (1, 1)
}

test "two files that each begin with a byte-order mark can be joined" {
  archive = archive_of(["g1", "g2"].map(id => "\u{feff}" + pitchers_bat(id, "single")).join(""))
  expect archive.turns_and_hits("jon") == (2, 2)
}

test "one byte-order mark is dropped from the start of any line, and a second is refused" {
  plain = "# Opening day\n\n" + game_file("1", "single") + game_file("2", "out")
  var lines: List<Text> = plain.lines().map(line => "{line}")
  index = each(0..lines.size)
  lines[index].insert(0, "\u{feff}")
  expect archive_of(lines.join("\n")) == archive_of(plain)

  lines[index].insert(0, "\u{feff}")
  expect archive_of(lines.join("\n")) fails BadLine {
    line_number: index + 1,
    problem: :malformed(:invisible),
  }
}

test "a file with a typo in its second game adds nothing, and is accepted once it's mended" {
  var archive = archive_of(pitchers_bat("g0", "out"))
  contents = pitchers_bat("g1", "single") + pitchers_bat("g2", "dubble")
  expect archive.add_file(contents) fails BadLine {
    line_number: 11,
    problem: :malformed(:unknown_word),
  }

  expect archive.turns_and_hits("jon") == (1, 0)

  archive.add_file(contents.replace("dubble", "double"))
  expect archive.turns_and_hits("jon") == (3, 2)
}

test "a file that repeats a game adds nothing, so that game can still be added" {
  var archive = Archive()
  game = pitchers_bat("g1", "single")
  expect archive.add_file(game + game) fails BadLine {
    line_number: 7,
    problem: :misplaced(:repeated_game),
  }

  expect archive.figures(each(Role.all), "jon") is none

  archive.add_file(game)
  expect archive.turns_and_hits("jon") == (1, 1)
}

test "a file that is spoiled or cut short at any line changes nothing, and can then be mended" {
  earlier = game_file("0", "double, ball")
  games = game_file("1", "single, ball") + game_file("2", "out") + game_file("3", "double, out")
  lines = games.lines()
  index = each(0..lines.size)
  before = lines[..index].join("\n")
  after = lines[index + 1..].join("\n")
  contents = each(
    "{before}\ndubble\n{after}",
    "{before}\nrunners 3-H\n{after}",
    "{before}\ngame 0\n{after}",
    "{before}\ngame 4",
  )

  var archive = archive_of(earlier)
  expect archive.add_file(contents) fails _
  expect archive == archive_of(earlier)
  archive.add_file(games)
  expect archive == archive_of(earlier + games)
}

test "a home run counts as written, even if a runner makes the third out on it" {
  archive = archive_of(game_file("1", "out, out, single, home_run 1x"))
  expect archive.total(:batter, "a4").count(:result(:home_run)) == 1
}

test "names that differ only in case are two players" {
  archive = archive_of(pitchers_bat("g1", "out, single, sub away cal Ben, out"))
  expect archive.turns_and_hits("ben") == (1, 1)
  expect archive.turns_and_hits("Ben") == (1, 0)
}

// Returns the batter's pitches and plate appearances through each count that has any.
fn through_counts(splits: Splits, player: Str) -> List<Text> {
  breakdown = splits.breakdown(:batter, player) else panic("he batted")
  Grouping.count.rows().filter_map(row => {
    line = breakdown.through(row)
    :count(count) = row else panic("each of these rows is one count")
    if line.is_empty() { return none }
    "{count.balls}-{count.strikes}: {line.count(:pitch)} {line.plate_appearances()}"
  })
}

test "single events and whole files pass through the same rows, and a refused file changes none" {
  calls: List<Call> = [:strike, :strike, :foul, :foul, :ball, :double]
  var replay = Splits()
  var game = Game(
    Lineup { order: ["a1", "a2", "a3", "a4", "a5", "a6", "a7", "a8", "a9"], pitcher: "ap" },
    Lineup { order: ["h1", "h2", "h3", "h4", "h5", "h6", "h7", "h8", "h9"], pitcher: "hp" },
  )
  _ = game.apply(:half_inning(Half { inning: 1, batting: :away }, false))
  for call in calls {
    replay.add(game.apply(:play(call, [])) else panic("a play gives a credit"))
  }

  expect through_counts(replay, "a1") == ["0-0: 6 1", "0-1: 5 1", "0-2: 4 1", "1-2: 1 1"]

  var archive = archive_of(game_file("g1", "strike, strike, foul, foul, ball, double"))
  expect archive.splits == replay

  contents = game_file("g2", "ball, single") + game_file("g3", "dubble")
  expect archive.add_file(contents) fails _
  expect archive.splits == replay

  archive.add_file(contents.replace("dubble", "double"))
  expect through_counts(archive.splits, "a1")
    == ["0-0: 9 3", "0-1: 5 1", "0-2: 4 1", "1-0: 1 1", "1-2: 1 1"]
}

fn abe_against_vic() -> Game {
  Game(
    Lineup {
      order: ["abe", "ben", "cal", "dan", "eli", "fox", "gus", "hal", "ian"],
      pitcher: "jon",
    },
    Lineup {
      order: ["kit", "lee", "max", "ned", "oli", "pat", "ray", "sam", "tom"],
      pitcher: "vic",
    },
  )
}

test "a caller who replays single events can give the count, and can't lower it" {
  var replay = Splits()
  var game = abe_against_vic()
  two_and_two = Count { balls: 2, strikes: 2 }
  _ = game.apply(:half_inning(Half { inning: 1, batting: :away }, false))
  replay.add(game.apply(:play(:ball, [])) else panic("a play gives a credit"))
  expect game.apply(:count(two_and_two)) is none
  expect game.apply(:count(Count { balls: 1, strikes: 2 })) fails :count_goes_down
  expect game.turn.count == two_and_two
  replay.add(game.apply(:play(:strike, [])) else panic("a play gives a credit"))

  abe = replay.breakdown(:batter, "abe") else panic("he batted")
  figures = abe.by_situation.map((situation, line) => {
    (situation.count, line.count(:pitch), line.plate_appearances(), line.count(:result(:strikeout)))
  })

  expect figures == [(Count {}, 1, 0, 0), (two_and_two, 1, 1, 1)]
}

test "a caller who replays single events can check who is there, and nobody faces himself" {
  var replay = Splits(), game = abe_against_vic()
  _ = game.apply(:half_inning(Half { inning: 1, batting: :away }, false))
  for _ in 0..2 {
    replay.add(game.apply(:play(:strike, [])) else panic("a play gives a credit"))
  }

  _ = game.apply(:substitution(:away, "abe", "wes"))
  expect game.apply(:at_bat("abe", none)) fails :wrong_batter("wes")
  expect game.apply(:at_bat("wes", "zed")) fails :wrong_pitcher("vic")
  expect game.apply(:at_bat("wes", "vic")) is none
  expect game.apply(:pitching_change(:home, "abe")) fails :faces_himself
  replay.add(game.apply(:play(:strike, [])) else panic("a play gives a credit"))

  (role, player, pitches, strikeouts): (Role, Player, Int, Int) =
    each((:batter, "abe", 2, 1), (:batter, "wes", 1, 0), (:pitcher, "vic", 3, 1))
  total = (replay.breakdown(role, player) else panic("he has statistics")).total
  expect total.count(:pitch) == pitches
  expect total.plate_appearances() == strikeouts and total.count(:result(:strikeout)) == strikeouts
}
