// These tests run the real main on a simulated machine.
import server/scenarios { CommandResult, run_command, write_file }

const short_game: [u8] = embed "../../examples/short.game"

fn with_tool(scene: fn()) {
  scenarios.run(main, autostart: false, files: [("short.game", short_game)], scene)
}

fn failure(exit_code: u8, message: Str) -> CommandResult {
  CommandResult { exit_code, stderr: "splits: {message}\n" }
}

test "a breakdown by situation, by count and by bases" with scenarios {
  with_tool(() => {
    expect run_command("ben short.game") == CommandResult {
      stdout: """
        As a batter
        Situation  Pitches  PA  AB  H  2B  3B  HR  BB  HBP  SO   AVG   OBP   SLG
        0-0 1..          1   0   0  0   0   0   0   0    0   0     -     -     -
        0-1 .2.          1   0   0  0   0   0   0   0    0   0     -     -     -
        1-2 .2.          0   1   1  0   0   0   0   0    0   1  .000  .000  .000
        Total            2   1   1  0   0   0   0   0    0   1  .000  .000  .000

        """,
    }

    expect run_command("eli short.game --by count") == CommandResult {
      stdout: """
        As a batter
        Count  Pitches  PA  AB  H  2B  3B  HR  BB  HBP  SO    AVG    OBP    SLG
        0-0          2   0   0  0   0   0   0   0    0   0      -      -      -
        0-1          1   0   0  0   0   0   0   0    0   0      -      -      -
        1-0          1   1   1  1   0   0   1   0    0   0  1.000  1.000  4.000
        Total        4   1   1  1   0   0   1   0    0   0  1.000  1.000  4.000

        """,
    }

    expect run_command("vic short.game --by bases") == CommandResult {
      stdout: """
        As a pitcher
        Bases  Pitches  PA  AB  H  2B  3B  HR  BB  HBP  SO    AVG    OBP    SLG
        ...          2   1   1  1   0   0   0   0    0   0  1.000  1.000  1.000
        .2.          5   2   1  0   0   0   0   1    0   1   .000   .500   .000
        1..          1   0   0  0   0   0   0   0    0   0      -      -      -
        Total        8   3   2  1   0   0   0   1    0   1   .500   .667   .500

        """,
    }
  })
}

test "a player who bats and pitches gets two tables, over all of the files" with scenarios {
  with_tool(() => {
    write_file(
      "second.game",
      """
        game second
        away wes 2 3 4 5 6 7 8 9 pitcher p
        home a b c d e f g h i pitcher cal
        top 1
        triple
        double 3-H
        double 2-H
        hit_by_pitch
        hit_by_pitch
        hit_by_pitch
        end
        """,
    )
    expect run_command("cal short.game second.game --by count") == CommandResult {
      stdout: """
        As a batter
        Count  Pitches  PA  AB  H  2B  3B  HR  BB  HBP  SO  AVG    OBP  SLG
        0-0          1   0   0  0   0   0   0   0    0   0    -      -    -
        1-0          1   0   0  0   0   0   0   0    0   0    -      -    -
        2-0          1   0   0  0   0   0   0   0    0   0    -      -    -
        3-0          1   1   0  0   0   0   0   1    0   0    -  1.000    -
        Total        4   1   0  0   0   0   0   1    0   0    -  1.000    -

        As a pitcher
        Count  Pitches  PA  AB  H  2B  3B  HR  BB  HBP  SO    AVG    OBP    SLG
        0-0          6   6   3  3   2   1   0   0    3   0  1.000  1.000  2.333
        Total        6   6   3  3   2   1   0   0    3   0  1.000  1.000  2.333

        """,
    }
  })
}

test "each failure has a message and an exit code, and prints no statistics" with scenarios {
  with_tool(() => {
    expect run_command("ben short.game short.game")
      == failure(1, "short.game:2: a game with this ID has already been counted")
    expect run_command("bob short.game")
      == failure(1, "bob has no pitches or plate appearances in these games")
    expect run_command("ben short.game x") == failure(2, "\"x\": no such file or folder")
    expect run_command("ben").exit_code == 2
  })
}

test "a bad line in a later file is reported with its reason, and nothing is printed"
    with scenarios {
  (contents, reason) = each(
    ("game", "1: expected: game ID"),
    ("game g\naway a a c d e f g h i pitcher p", "2: a batting order names a player twice"),
    ("game g#1", "1: to start a comment with #, put a space before it"),
    ("game g\u{a0}", "1: the line has an invisible character, such as a no-break space"),
    ("game g", "1: the game under way has no end line"),
  )
  with_tool(() => {
    write_file("bad.game", contents)
    expect run_command("ben short.game bad.game") == failure(1, "bad.game:{reason}")
  })
}

test "a forgotten pitcher line is reported, and nothing is printed" with scenarios {
  call: Str = each("home_run", "intentional_walk")
  with_tool(() => {
    write_file(
      "forgot.game",
      """
        game g1
        away jon ben cal dan eli fox gus hal ian pitcher jon
        home kit lee max ned oli pat ray sam vic pitcher vic
        top 1
        sub away jon wes
        out
        out
        out
        bottom 1
        {call}
        end
        """,
    )
    expect run_command("jon forgot.game") == failure(
      1,
      "forgot.game:10: a pitcher line is needed, since the pitcher was taken out of the order",
    )
  })
}

// Runs the command on one game, whose events are separated by slashes, and returns what it prints.
fn printed(arguments: Str, events: Str) -> Text {
  write_file(
    "g1.game",
    """
      game g1
      away abe ben cal dan eli fox gus hal ian pitcher jon
      home kit lee max ned oli pat ray sam tom pitcher vic
      {events.replace(" / ", "\n")}
      end
      """,
  )
  outcome = run_command("{arguments} g1.game")
  expect outcome.exit_code == 0 and outcome.stderr == ""
  outcome.stdout
}

const steal_at_one_and_one =
  "top 1 / single / ball / strike / strike 1-2 / ball / ball / single 2-H"

test "a breakdown by group leaves out the empty rows, and counts everything once in Total"
    with scenarios {
  with_tool(() => {
    expect printed("ben --by group", steal_at_one_and_one) == """
      As a batter
      Group             Pitches  PA  AB  H  2B  3B  HR  BB  HBP  SO    AVG    OBP    SLG
      Batter ahead            2   1   1  1   0   0   0   0    0   0  1.000  1.000  1.000
      Even                    3   0   0  0   0   0   0   0    0   0      -      -      -
      Pitcher ahead           1   0   0  0   0   0   0   0    0   0      -      -      -
      Two strikes             3   1   1  1   0   0   0   0    0   0  1.000  1.000  1.000
      Runners on              6   1   1  1   0   0   0   0    0   0  1.000  1.000  1.000
      Scoring position        3   1   1  1   0   0   0   0    0   0  1.000  1.000  1.000
      Total                   6   1   1  1   0   0   0   0    0   0  1.000  1.000  1.000

      """
  })
}

test "a result counts in each row that its turn passed through, and a pitch in those so far"
    with scenarios {
  with_tool(() => {
    events = "top 1 / strike / strike / foul / foul / ball / double"
    rows = """
      Count  Pitches  PA  AB  H  2B  3B  HR  BB  HBP  SO    AVG    OBP    SLG
      0-0          6   1   1  1   1   0   0   0    0   0  1.000  1.000  2.000
      0-1          5   1   1  1   1   0   0   0    0   0  1.000  1.000  2.000
      0-2          4   1   1  1   1   0   0   0    0   0  1.000  1.000  2.000
      1-2          1   1   1  1   1   0   0   0    0   0  1.000  1.000  2.000
      Total        6   1   1  1   1   0   0   0    0   0  1.000  1.000  2.000

      """
    expect printed("abe --by count --through", events) == "As a batter (passed through)\n{rows}"
    expect printed("--through vic --by count", events) == "As a pitcher (passed through)\n{rows}"
  })
}

// Returns the rows that --through prints, each as its label, its pitches and any other counts that
// aren't 0, as in "0-1: 5, 1 PA, 1 H". AB is left out.
fn through(arguments: Str, events: Str) -> List<Text> {
  lines = printed("{arguments} --through", events).lines()
  titles = lines[1].words().list()
  lines[2..].map(line => {
    words = line.words().list()
    label_size = words.size - titles.size + 1
    var summary = "{words[..label_size].join(" ")}: {words[label_size]}"
    for column in 2..titles.size - 3 {
      figure = words[label_size + column - 1]
      if figure != "0" and titles[column] != "AB" { summary += ", {figure} {titles[column]}" }
    }

    summary
  })
}

test "a turn that meets a row in two situations counts there once" with scenarios {
  with_tool(() => {
    events = "top 1 / single / strike / strike / foul / runners 1-2 / foul / out"
    expect through("ben", events) == [
      "0-0 1..: 5, 1 PA", "0-1 1..: 4, 1 PA", "0-2 .2.: 2, 1 PA", "0-2 1..: 3, 1 PA",
      "Total: 5, 1 PA",
    ]
    expect through("ben --by count", events)
      == ["0-0: 5, 1 PA", "0-1: 4, 1 PA", "0-2: 3, 1 PA", "Total: 5, 1 PA"]
    expect through("ben --by bases", events) == [".2.: 2, 1 PA", "1..: 5, 1 PA", "Total: 5, 1 PA"]
  })
}

test "a turn that leaves a group and comes back counts there once" with scenarios {
  with_tool(() => {
    expect through("ben --by group", steal_at_one_and_one) == [
      "Batter ahead: 5, 1 PA, 1 H",
      "Even: 6, 1 PA, 1 H",
      "Pitcher ahead: 3, 1 PA, 1 H",
      "Two strikes: 3, 1 PA, 1 H",
      "Runners on: 6, 1 PA, 1 H",
      "Scoring position: 3, 1 PA, 1 H",
      "Total: 6, 1 PA, 1 H",
    ]
  })
}

test "a departed batter's strikeout, and his substitute's pitches, are in all of the turn's rows"
    with scenarios {
  with_tool(() => {
    events = "top 1 / strike / foul / sub away abe wes / ball / strike"
    expect through("abe --by count", events) == [
      "0-0: 2, 1 PA, 1 SO",
      "0-1: 1, 1 PA, 1 SO",
      "0-2: 0, 1 PA, 1 SO",
      "1-2: 0, 1 PA, 1 SO",
      "Total: 2, 1 PA, 1 SO",
    ]
    expect through("wes --by count", events) == ["0-0: 2", "0-1: 2", "0-2: 2", "1-2: 1", "Total: 2"]
  })
}

test "a departed pitcher's walk, or his reliever's hit, is in all of the turn's rows"
    with scenarios {
  with_tool(() => {
    events = "top 1 / ball / ball / pitcher home zed / strike / ball"
    expect through("vic --by count", "{events} / ball") == [
      "0-0: 2, 1 PA, 1 BB",
      "1-0: 1, 1 PA, 1 BB",
      "2-0: 0, 1 PA, 1 BB",
      "2-1: 0, 1 PA, 1 BB",
      "3-1: 0, 1 PA, 1 BB",
      "Total: 2, 1 PA, 1 BB",
    ]
    expect through("zed --by count", "{events} / ball")
      == ["0-0: 3", "1-0: 3", "2-0: 3", "2-1: 2", "3-1: 1", "Total: 3"]

    expect through("vic --by count", "{events} / single") == ["0-0: 2", "1-0: 1", "Total: 2"]
    expect through("zed --by count", "{events} / single") == [
      "0-0: 3, 1 PA, 1 H",
      "1-0: 3, 1 PA, 1 H",
      "2-0: 3, 1 PA, 1 H",
      "2-1: 2, 1 PA, 1 H",
      "3-1: 1, 1 PA, 1 H",
      "Total: 3, 1 PA, 1 H",
    ]
  })
}

test "an unfinished turn keeps its pitches, and the next starts with nothing passed through"
    with scenarios {
  with_tool(() => {
    events = "top 1 / out / out / single / ball / ball 1x / bottom 1 / out / out / out"
      + " / top 2 / strike / home_run"
    expect through("dan --by count", events) == [
      "0-0: 4, 1 PA, 1 H, 1 HR",
      "0-1: 1, 1 PA, 1 H, 1 HR",
      "1-0: 1",
      "Total: 4, 1 PA, 1 H, 1 HR",
    ]
    expect through("dan --by bases", events)
      == ["...: 2, 1 PA, 1 H, 1 HR", "1..: 2", "Total: 4, 1 PA, 1 H, 1 HR"]
  })
}

test "a call with no pitch passes through its situation, and a runner's move doesn't"
    with scenarios {
  with_tool(() => {
    expect through("abe", "top 1 runner / runners 2-3 / automatic_ball / intentional_walk")
      == ["0-0 ..3: 0, 1 PA, 1 BB", "1-0 ..3: 0, 1 PA, 1 BB", "Total: 0, 1 PA, 1 BB"]
  })
}
