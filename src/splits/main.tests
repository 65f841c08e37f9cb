// These tests run the real main on a simulated machine.
import server/scenarios { CommandResult, run_command, write_file }

const short_game: [u8] = embed "../../examples/short.game"

const neither_pitcher_bats = """
  away abe ben cal dan eli fox gus hal ian pitcher jon
  home kit lee max ned oli pat ray sam tom pitcher vic
  """

const home_pitcher_bats = neither_pitcher_bats.replace("tom", "vic")
const both_pitchers_bat = home_pitcher_bats.replace("abe", "jon")

const steal_at_one_and_one =
  "top 1 / single / ball / strike / strike 1-2 / ball / ball / single 2-H"

const both_leave_at_full_count =
  "top 1 / out / out / out / bottom 1 / count 3-2 / sub home kit wes / pitcher away zed"

const checked_innings = "top 1 / batter abe / home_run / out / out / out / bottom 1 / out / out"
  + " / out / top 2 / batter eli pitcher vic # from the sheet / double"

fn with_tool(scene: fn()) {
  scenarios.run(main, autostart: false, files: [("short.game", short_game)], scene)
}

fn failure(exit_code: u8, message: Str) -> CommandResult {
  CommandResult { exit_code, stderr: "splits: {message}\n" }
}

// What `run_game` gives when a line of its game is refused.
fn refused(line_number: Int, reason: Str) -> CommandResult {
  failure(1, "g1.game:{line_number}: {reason}")
}

fn wrong_batter(line_number: Int, batter: Str) -> CommandResult {
  refused(line_number, "someone else is at bat: {batter}")
}

fn needs_pitcher(line_number: Int) -> CommandResult {
  reason = "a pitcher line is needed, since the pitcher was taken out of the order"
  refused(line_number, reason)
}

// Runs the command on one game, whose events are separated by slashes and begin on line 4.
fn run_game(arguments: Str, events: Str, lineups: Str = neither_pitcher_bats) -> CommandResult {
  write_file("g1.game", "game g1\n{lineups}\n{events.replace(" / ", "\n")}\nend")
  run_command("{arguments} g1.game")
}

fn printed(arguments: Str, events: Str, lineups: Str = neither_pitcher_bats) -> Text {
  outcome = run_game(arguments, events, lineups)
  expect outcome.exit_code == 0 and outcome.stderr == ""
  outcome.stdout
}

// Returns the rows that are printed, each as its label, its pitches and any other counts that
// aren't 0, as in "0-1: 5, 1 PA, 1 H". AB is left out.
fn printed_rows(arguments: Str, events: Str, lineups: Str = neither_pitcher_bats) -> List<Text> {
  lines = printed(arguments, events, lineups).lines()
  titles = lines[1].words().list()
  lines[2..].map(line => {
    words = line.words().list()
    label_size = words.size - titles.size + 1
    var summary = "{words[..label_size].join(" ")}: {words[label_size]}"
    for column in 2..titles.size - 3 {
      figure = words[label_size + column - 1]
      if figure != "0" and titles[column] != "AB" { summary += ", {figure} {titles[column]}" }
    }

    summary
  })
}

fn through(arguments: Str, events: Str) -> List<Text> {
  printed_rows("{arguments} --through", events)
}

test "a breakdown by situation, by count and by bases" with scenarios {
  with_tool(() => {
    expect run_command("ben short.game") == CommandResult {
      stdout: """
        As a batter
        Situation  Pitches  PA  AB  H  2B  3B  HR  BB  HBP  SO   AVG   OBP   SLG
        0-0 1..          1   0   0  0   0   0   0   0    0   0     -     -     -
        0-1 .2.          1   0   0  0   0   0   0   0    0   0     -     -     -
        1-2 .2.          0   1   1  0   0   0   0   0    0   1  .000  .000  .000
        Total            2   1   1  0   0   0   0   0    0   1  .000  .000  .000

        """,
    }

    expect run_command("eli short.game --by count") == CommandResult {
      stdout: """
        As a batter
        Count  Pitches  PA  AB  H  2B  3B  HR  BB  HBP  SO    AVG    OBP    SLG
        0-0          2   0   0  0   0   0   0   0    0   0      -      -      -
        0-1          1   0   0  0   0   0   0   0    0   0      -      -      -
        1-0          1   1   1  1   0   0   1   0    0   0  1.000  1.000  4.000
        Total        4   1   1  1   0   0   1   0    0   0  1.000  1.000  4.000

        """,
    }

    expect run_command("vic short.game --by bases") == CommandResult {
      stdout: """
        As a pitcher
        Bases  Pitches  PA  AB  H  2B  3B  HR  BB  HBP  SO    AVG    OBP    SLG
        ...          2   1   1  1   0   0   0   0    0   0  1.000  1.000  1.000
        .2.          5   2   1  0   0   0   0   1    0   1   .000   .500   .000
        1..          1   0   0  0   0   0   0   0    0   0      -      -      -
        Total        8   3   2  1   0   0   0   1    0   1   .500   .667   .500

        """,
    }
  })
}

test "a player who bats and pitches gets two tables, over all of the files" with scenarios {
  with_tool(() => {
    write_file(
      "second.game",
      """
        game second
        away wes 2 3 4 5 6 7 8 9 pitcher p
        home a b c d e f g h i pitcher cal
        top 1
        triple
        double 3-H
        double 2-H
        hit_by_pitch
        hit_by_pitch
        hit_by_pitch
        end
        """,
    )
    expect run_command("cal short.game second.game --by count") == CommandResult {
      stdout: """
        As a batter
        Count  Pitches  PA  AB  H  2B  3B  HR  BB  HBP  SO  AVG    OBP  SLG
        0-0          1   0   0  0   0   0   0   0    0   0    -      -    -
        1-0          1   0   0  0   0   0   0   0    0   0    -      -    -
        2-0          1   0   0  0   0   0   0   0    0   0    -      -    -
        3-0          1   1   0  0   0   0   0   1    0   0    -  1.000    -
        Total        4   1   0  0   0   0   0   1    0   0    -  1.000    -

        As a pitcher
        Count  Pitches  PA  AB  H  2B  3B  HR  BB  HBP  SO    AVG    OBP    SLG
        0-0          6   6   3  3   2   1   0   0    3   0  1.000  1.000  2.333
        Total        6   6   3  3   2   1   0   0    3   0  1.000  1.000  2.333

        """,
    }
  })
}

test "each failure has a message and an exit code, and prints no statistics" with scenarios {
  with_tool(() => {
    expect run_command("ben short.game short.game")
      == failure(1, "short.game:2: a game with this ID has already been counted")
    expect run_command("bob short.game")
      == failure(1, "bob has no pitches or plate appearances in these games")
    expect run_command("ben short.game x") == failure(2, "\"x\": no such file or folder")
    expect run_command("ben").exit_code == 2
  })
}

test "a bad line in a later file is reported with its reason, and nothing is printed"
    with scenarios {
  (contents, reason) = each(
    ("game", "1: expected: game ID"),
    ("game g\naway a a c d e f g h i pitcher p", "2: a batting order names a player twice"),
    ("game g#1", "1: to start a comment with #, put a space before it"),
    ("game g\u{a0}", "1: the line has an invisible character, such as a no-break space"),
    ("game g", "1: the game under way has no end line"),
  )
  with_tool(() => {
    write_file("bad.game", contents)
    expect run_command("ben short.game bad.game") == failure(1, "bad.game:{reason}")
  })
}

test "a forgotten pitcher line is reported, and nothing is printed" with scenarios {
  call: Str = each("home_run", "intentional_walk")
  with_tool(() => {
    events = "top 1 / sub away jon wes / out / out / out / bottom 1 / {call}"
    expect run_game("jon", events, both_pitchers_bat) == needs_pitcher(10)
  })
}

test "a breakdown by group leaves out the empty rows, and counts everything once in Total"
    with scenarios {
  with_tool(() => {
    expect printed("ben --by group", steal_at_one_and_one) == """
      As a batter
      Group             Pitches  PA  AB  H  2B  3B  HR  BB  HBP  SO    AVG    OBP    SLG
      Batter ahead            2   1   1  1   0   0   0   0    0   0  1.000  1.000  1.000
      Even                    3   0   0  0   0   0   0   0    0   0      -      -      -
      Pitcher ahead           1   0   0  0   0   0   0   0    0   0      -      -      -
      Two strikes             3   1   1  1   0   0   0   0    0   0  1.000  1.000  1.000
      Runners on              6   1   1  1   0   0   0   0    0   0  1.000  1.000  1.000
      Scoring position        3   1   1  1   0   0   0   0    0   0  1.000  1.000  1.000
      Total                   6   1   1  1   0   0   0   0    0   0  1.000  1.000  1.000

      """
  })
}

test "a result counts in each row that its turn passed through, and a pitch in those so far"
    with scenarios {
  with_tool(() => {
    events = "top 1 / strike / strike / foul / foul / ball / double"
    rows = """
      Count  Pitches  PA  AB  H  2B  3B  HR  BB  HBP  SO    AVG    OBP    SLG
      0-0          6   1   1  1   1   0   0   0    0   0  1.000  1.000  2.000
      0-1          5   1   1  1   1   0   0   0    0   0  1.000  1.000  2.000
      0-2          4   1   1  1   1   0   0   0    0   0  1.000  1.000  2.000
      1-2          1   1   1  1   1   0   0   0    0   0  1.000  1.000  2.000
      Total        6   1   1  1   1   0   0   0    0   0  1.000  1.000  2.000

      """
    expect printed("abe --by count --through", events) == "As a batter (passed through)\n{rows}"
    expect printed("--through vic --by count", events) == "As a pitcher (passed through)\n{rows}"
  })
}

test "a turn that meets a row in two situations counts there once" with scenarios {
  with_tool(() => {
    events = "top 1 / single / strike / strike / foul / runners 1-2 / foul / out"
    expect through("ben", events) == [
      "0-0 1..: 5, 1 PA", "0-1 1..: 4, 1 PA", "0-2 .2.: 2, 1 PA", "0-2 1..: 3, 1 PA",
      "Total: 5, 1 PA",
    ]
    expect through("ben --by count", events)
      == ["0-0: 5, 1 PA", "0-1: 4, 1 PA", "0-2: 3, 1 PA", "Total: 5, 1 PA"]
    expect through("ben --by bases", events) == [".2.: 2, 1 PA", "1..: 5, 1 PA", "Total: 5, 1 PA"]
  })
}

test "a turn that leaves a group and comes back counts there once" with scenarios {
  with_tool(() => {
    expect through("ben --by group", steal_at_one_and_one) == [
      "Batter ahead: 5, 1 PA, 1 H",
      "Even: 6, 1 PA, 1 H",
      "Pitcher ahead: 3, 1 PA, 1 H",
      "Two strikes: 3, 1 PA, 1 H",
      "Runners on: 6, 1 PA, 1 H",
      "Scoring position: 3, 1 PA, 1 H",
      "Total: 6, 1 PA, 1 H",
    ]
  })
}

test "a departed batter's strikeout, and his substitute's pitches, are in all of the turn's rows"
    with scenarios {
  with_tool(() => {
    events = "top 1 / strike / foul / sub away abe wes / ball / strike"
    expect through("abe --by count", events) == [
      "0-0: 2, 1 PA, 1 SO",
      "0-1: 1, 1 PA, 1 SO",
      "0-2: 0, 1 PA, 1 SO",
      "1-2: 0, 1 PA, 1 SO",
      "Total: 2, 1 PA, 1 SO",
    ]
    expect through("wes --by count", events) == ["0-0: 2", "0-1: 2", "0-2: 2", "1-2: 1", "Total: 2"]
  })
}

test "a departed pitcher's walk, or his reliever's hit, is in all of the turn's rows"
    with scenarios {
  with_tool(() => {
    events = "top 1 / ball / ball / pitcher home zed / strike / ball"
    expect through("vic --by count", "{events} / ball") == [
      "0-0: 2, 1 PA, 1 BB",
      "1-0: 1, 1 PA, 1 BB",
      "2-0: 0, 1 PA, 1 BB",
      "2-1: 0, 1 PA, 1 BB",
      "3-1: 0, 1 PA, 1 BB",
      "Total: 2, 1 PA, 1 BB",
    ]
    expect through("zed --by count", "{events} / ball")
      == ["0-0: 3", "1-0: 3", "2-0: 3", "2-1: 2", "3-1: 1", "Total: 3"]

    expect through("vic --by count", "{events} / single") == ["0-0: 2", "1-0: 1", "Total: 2"]
    expect through("zed --by count", "{events} / single") == [
      "0-0: 3, 1 PA, 1 H",
      "1-0: 3, 1 PA, 1 H",
      "2-0: 3, 1 PA, 1 H",
      "2-1: 2, 1 PA, 1 H",
      "3-1: 1, 1 PA, 1 H",
      "Total: 3, 1 PA, 1 H",
    ]
  })
}

test "an unfinished turn keeps its pitches, and the next starts with nothing passed through"
    with scenarios {
  with_tool(() => {
    events = "top 1 / out / out / single / ball / ball 1x / bottom 1 / out / out / out"
      + " / top 2 / strike / home_run"
    expect through("dan --by count", events) == [
      "0-0: 4, 1 PA, 1 H, 1 HR",
      "0-1: 1, 1 PA, 1 H, 1 HR",
      "1-0: 1",
      "Total: 4, 1 PA, 1 H, 1 HR",
    ]
    expect through("dan --by bases", events)
      == ["...: 2, 1 PA, 1 H, 1 HR", "1..: 2", "Total: 4, 1 PA, 1 H, 1 HR"]
  })
}

test "a call with no pitch passes through its situation, and a runner's move doesn't"
    with scenarios {
  with_tool(() => {
    expect through("abe", "top 1 runner / runners 2-3 / automatic_ball / intentional_walk")
      == ["0-0 ..3: 0, 1 PA, 1 BB", "1-0 ..3: 0, 1 PA, 1 BB", "Total: 0, 1 PA, 1 BB"]
  })
}

test "play goes on from a count line, which records no pitch" with scenarios {
  with_tool(() => {
    expect printed("abe", "top 1 / count 3-1 / double") == """
      As a batter
      Situation  Pitches  PA  AB  H  2B  3B  HR  BB  HBP  SO    AVG    OBP    SLG
      3-1 ...          1   1   1  1   1   0   0   0    0   0  1.000  1.000  2.000
      Total            1   1   1  1   1   0   0   0    0   0  1.000  1.000  2.000

      """

    events =
      "top 1 / single / ball / count 1-1 / runners 1-2 / count 2-2 # looked away / foul / strike"
    expect printed_rows("ben", events)
      == ["0-0 1..: 1", "2-2 .2.: 2, 1 PA, 1 SO", "Total: 3, 1 PA, 1 SO"]
  })
}

test "a player who leaves after a count line leaves at that count" with scenarios {
  with_tool(() => {
    after = "top 1 / count 1-2 / sub away abe wes / strike"
    expect printed_rows("abe --by count", after) == ["1-2: 0, 1 PA, 1 SO", "Total: 0, 1 PA, 1 SO"]
    expect printed_rows("wes --by count", after) == ["1-2: 1", "Total: 1"]

    before = "top 1 / sub away abe wes / count 1-2 / strike"
    expect printed_rows("wes --by count", before) == ["1-2: 1, 1 PA, 1 SO", "Total: 1, 1 PA, 1 SO"]
    expect run_game("abe --by count", before)
      == failure(1, "abe has no pitches or plate appearances in these games")

    relieved = "top 1 / count 3-0 / pitcher home zed / ball"
    expect printed_rows("vic --by count", relieved)
      == ["3-0: 0, 1 PA, 1 BB", "Total: 0, 1 PA, 1 BB"]
    expect printed_rows("zed --by count", relieved) == ["3-0: 1", "Total: 1"]
  })
}

test "a departed batter keeps the strikeout on which his substitute reaches first" with scenarios {
  with_tool(() => {
    events = "top 1 / count 0-2 / sub away abe wes / strike B-1 / batter ben / home_run"
    expect printed_rows("abe", events) == ["0-2 ...: 0, 1 PA, 1 SO", "Total: 0, 1 PA, 1 SO"]
    expect printed_rows("wes", events) == ["0-2 ...: 1", "Total: 1"]
    expect printed_rows("ben", events)
      == ["0-0 1..: 1, 1 PA, 1 H, 1 HR", "Total: 1, 1 PA, 1 H, 1 HR"]
  })
}

test "a pitcher who leaves the mound and returns in one turn has its walk once" with scenarios {
  with_tool(() => {
    events = "top 1 / ball / ball / pitcher home zed / ball / pitcher home vic / ball"
    expect printed_rows("vic --by count", events, home_pitcher_bats)
      == ["0-0: 1", "1-0: 1", "3-0: 1, 1 PA, 1 BB", "Total: 3, 1 PA, 1 BB"]
    expect printed_rows("zed --by count", events, home_pitcher_bats) == ["2-0: 1", "Total: 1"]
  })
}

test "a turn doesn't pass through the counts that a count line skips" with scenarios {
  with_tool(() => {
    expect through("abe --by count", "top 1 / strike / strike / foul / count 2-2 / double") == [
      "0-0: 4, 1 PA, 1 H, 1 2B",
      "0-1: 3, 1 PA, 1 H, 1 2B",
      "0-2: 2, 1 PA, 1 H, 1 2B",
      "2-2: 1, 1 PA, 1 H, 1 2B",
      "Total: 4, 1 PA, 1 H, 1 2B",
    ]
  })
}

test "a turn that opens with a count line passes through 0-0, with the bases at that line"
    with scenarios {
  with_tool(() => {
    events = "top 1 runner / count 0-0 / runners 2-3 / count 3-1 / runners 3-H / out"
    expect through("abe --by count", events) == ["0-0: 1, 1 PA", "3-1: 1, 1 PA", "Total: 1, 1 PA"]
    expect through("abe", events) == ["0-0 ..3: 1, 1 PA", "3-1 ...: 1, 1 PA", "Total: 1, 1 PA"]
  })
}

test "giving the count that already stands changes no table" with scenarios {
  arguments = "{each("abe", "vic")} --by {each(Grouping.all).name}{each("", " --through")}"
  with_tool(() => {
    expect printed(arguments, "top 1 / count 0-0 / ball / count 1-0 / out")
      == printed(arguments, "top 1 / ball / out")
  })
}

test "a bad count line is reported with its reason, and nothing is printed" with scenarios {
  with_tool(() => {
    for line in ["count", "count 4-0", "count 0-3", "count 2 1", "count 02-1", "count 2-1 1-2"] {
      expect run_game("abe", "top 1 / {line}")
        == refused(5, "expected: count BALLS-STRIKES, with 0 to 3 balls and 0 to 2 strikes")
    }

    goes_down = "the balls and the strikes can't go down during a turn"
    expect run_game("abe", "top 1 / ball / ball / count 1-2") == refused(7, goes_down)
    expect run_game("abe", "top 1 / foul / count 3-0") == refused(6, goes_down)
    expect run_game("abe", "top 1 / out / out / out / count 1-0")
      == refused(8, "no half-inning is under way")
    expect run_game("abe", "sub home vic wes / top 1 / count 1-0", home_pitcher_bats)
      == needs_pitcher(6)
  })
}

test "a turn passes through the count that a count line takes it from" with scenarios {
  with_tool(() => {
    events = "top 1 / strike / count 2-2 / out"
    expect printed("abe --by count --through", events) == """
      As a batter (passed through)
      Count  Pitches  PA  AB  H  2B  3B  HR  BB  HBP  SO   AVG   OBP   SLG
      0-0          2   1   1  0   0   0   0   0    0   0  .000  .000  .000
      0-1          1   1   1  0   0   0   0   0    0   0  .000  .000  .000
      2-2          1   1   1  0   0   0   0   0    0   0  .000  .000  .000
      Total        2   1   1  0   0   0   0   0    0   0  .000  .000  .000

      """
    expect through("abe --by group", events).has("Pitcher ahead: 1, 1 PA")
  })
}

test "a given count is passed through with the bases at the count line that changes it"
    with scenarios {
  with_tool(() => {
    events =
      "top 1 / single / ball / count 1-1 / count 1-1 / runners 1-2 / count 2-2 / foul / strike"
    expect through("ben", events) == [
      "0-0 1..: 3, 1 PA, 1 SO",
      "1-0 1..: 2, 1 PA, 1 SO",
      "1-1 .2.: 2, 1 PA, 1 SO",
      "2-2 .2.: 2, 1 PA, 1 SO",
      "Total: 3, 1 PA, 1 SO",
    ]
  })
}

test "a player can't strike himself out, or walk himself" with scenarios {
  events: Str = each(
    "top 1 / strike / strike / sub away abe wes / pitcher home abe / strike",
    "top 1 / ball / ball / pitcher home zed / sub away abe vic / ball / ball",
  )
  with_tool(() => {
    expect run_game("vic", events) == refused(8, "a player can't face himself")
  })
}

test "playing for both teams is reported before facing himself" with scenarios {
  with_tool(() => {
    events = "top 1 / ball / ball / pitcher home zed / sub away abe vic"
    expect run_game("vic", events, home_pitcher_bats)
      == refused(8, "a player can't play for both teams at once")
  })
}

test "after both players leave at a full count, each bad change has its own reason" with scenarios {
  (line, reason): (Str, Str) = each(
    ("sub home wes jon", "a player can't face himself"),
    ("pitcher away kit", "a player can't face himself"),
    ("sub home kit jon", "the player who leaves isn't in that batting order"),
    ("pitcher home kit", "a player who has left the game can't come back"),
  )
  with_tool(() => {
    expect run_game("wes", "{both_leave_at_full_count} / {line}") == refused(12, reason)
  })
}

test "a departed pitcher keeps his walk, even once he pitches for the team at bat" with scenarios {
  with_tool(() => {
    events = "{both_leave_at_full_count} / pitcher home jon / automatic_ball"
    for player in ["jon", "wes"] {
      expect through("{player} --by count", events)
        == ["0-0: 0, 1 PA, 1 BB", "3-2: 0, 1 PA, 1 BB", "Total: 0, 1 PA, 1 BB"]
    }

    expect run_game("zed", events)
      == failure(1, "zed has no pitches or plate appearances in these games")
  })
}

test "a batter who has left may enter for the other team, and pitch once his turn is over"
    with scenarios {
  with_tool(() => {
    events = "top 1 / strike / strike / sub away abe wes / sub home kit abe / strike"
      + " / pitcher home abe / single"
    expect printed("abe --by bases", events) == """
      As a batter
      Bases  Pitches  PA  AB  H  2B  3B  HR  BB  HBP  SO   AVG   OBP   SLG
      ...          2   1   1  0   0   0   0   0    0   1  .000  .000  .000
      Total        2   1   1  0   0   0   0   0    0   1  .000  .000  .000

      As a pitcher
      Bases  Pitches  PA  AB  H  2B  3B  HR  BB  HBP  SO    AVG    OBP    SLG
      ...          1   1   1  1   0   0   0   0    0   0  1.000  1.000  1.000
      Total        1   1   1  1   0   0   0   0    0   0  1.000  1.000  1.000

      """
  })
}

test "a batter line catches a turn that was left out" with scenarios {
  with_tool(() => {
    expect printed_rows("eli", checked_innings)
      == ["0-0 ...: 1, 1 PA, 1 H, 1 2B", "Total: 1, 1 PA, 1 H, 1 2B"]
    expect run_game("eli", checked_innings.replace("home_run / ", "")) == wrong_batter(14, "dan")
  })
}

test "batter lines that are right change no table" with scenarios {
  arguments = "{each("abe", "eli", "vic")} --by {each(Grouping.all).name}{each("", " --through")}"
  unchecked = "top 1 / home_run / out / out / out / bottom 1 / out / out / out / top 2 / double"
  with_tool(() => {
    expect printed(arguments, checked_innings) == printed(arguments, unchecked)
  })
}

test "a wrong batter line is reported with the man who is there, or the batter if both are wrong"
    with scenarios {
  with_tool(() => {
    expect run_game("abe", "top 1 / strike / strike / strike / out / batter ben")
      == wrong_batter(9, "cal")
    expect run_game("abe", "top 1 / pitcher away zed / batter abe pitcher zed")
      == refused(6, "someone else is pitching: vic")
    expect run_game("abe", "top 1 / strike / strike / sub away abe wes / batter abe pitcher zed")
      == wrong_batter(8, "wes")
  })
}

test "a batter line is refused if it's malformed, or between half-innings" with scenarios {
  with_tool(() => {
    for line in ["batter", "batter abe vic", "batter abe pitcher"] {
      expect run_game("abe", "top 1 / {line}") == refused(5, "expected: batter NAME [pitcher NAME]")
    }

    expect run_game("abe", "top 1 / out / out / out / batter kit")
      == refused(8, "no half-inning is under way")
  })
}

test "while a pitcher line is needed, a batter line can name only the batter" with scenarios {
  with_tool(() => {
    expect run_game("abe", "sub home vic wes / top 1 / batter abe pitcher vic", home_pitcher_bats)
      == needs_pitcher(6)

    events =
      "sub home vic wes / top 1 / batter abe / pitcher home zed / batter abe pitcher zed / single"
    expect printed("zed --by count", events, home_pitcher_bats) == """
      As a pitcher
      Count  Pitches  PA  AB  H  2B  3B  HR  BB  HBP  SO    AVG    OBP    SLG
      0-0          1   1   1  1   0   0   0   0    0   0  1.000  1.000  1.000
      Total        1   1   1  1   0   0   0   0    0   0  1.000  1.000  1.000

      """
  })
}

test "a batter line checks only its own moment, so a slip between two of them can pass"
    with scenarios {
  with_tool(() => {
    events = "top 1 / batter abe / ball / ball / ball / single / ball / out / batter cal"
    expect printed_rows("abe", events).last() == "Total: 4, 1 PA, 1 H"
    expect printed_rows("ben", events).last() == "Total: 2, 1 PA"

    slipped = events.replace("single / ", "")
    expect printed_rows("abe", slipped).last() == "Total: 4, 1 PA, 1 BB"
    expect printed_rows("ben", slipped).last() == "Total: 1, 1 PA"
  })
}

test "a missing half-inning or pitcher line is reported before a line's other faults"
    with scenarios {
  (events, refusal): (Str, CommandResult) = each(
    ("sub home vic wes / batter ben pitcher zed", refused(5, "no half-inning is under way")),
    ("top 1 / ball / sub home vic wes / count 0-0", needs_pitcher(7)),
    ("top 1 / sub home vic wes / ball 1-2", needs_pitcher(6)),
  )
  with_tool(() => { expect run_game("abe", events, home_pitcher_bats) == refusal })
}
