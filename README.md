# Situational split accumulator

A library that replays baseball pitches, runner moves and substitutions into statistics by count and base situation, and credits the right players when a turn at bat is interrupted. The `splits` command prints one player's breakdown.

## The command

    stet build src/splits/main.stet -o tmp/splits
    tmp/splits ben examples/short.game

```text
As a batter
Situation  Pitches  PA  AB  H  2B  3B  HR  BB  HBP  SO   AVG   OBP   SLG
0-0 1..          1   0   0  0   0   0   0   0    0   0     -     -     -
0-1 .2.          1   0   0  0   0   0   0   0    0   0     -     -     -
1-2 .2.          0   1   1  0   0   0   0   0    0   1  .000  .000  .000
Total            2   1   1  0   0   0   0   0    0   1  .000  .000  .000
```

`1-2 .2.` is one ball and two strikes, with a runner on second only. Ben left at 0-2, so he has the strikeout but not the pitch that ended it.

Name as many files as you like. `--by count` and `--by bases` merge the rows. The exit code is 1 for a bad line, which is reported as `FILE:LINE: reason`, or for a player with no statistics. It's 2 for bad arguments or a file that can't be read, and 3 if the output can't be written.

### Wider groups

`--by group` has these rows, which mean the same in a pitcher's table. As in every table, a row with no pitch and no result is left out.

| Row | Situations |
|-|-|
| `Batter ahead` | More balls than strikes |
| `Even` | As many balls as strikes |
| `Pitcher ahead` | More strikes than balls |
| `Two strikes` | Any count with two strikes |
| `Bases empty` | No runner |
| `Runners on` | At least one runner |
| `Scoring position` | A runner on second or third |

Each is the sum of its situations, and Total counts everything once. So the first three add up to Total, and so do `Bases empty` and `Runners on`.

### What follows a situation

`--through` works with every `--by`, and answers questions such as "how does he do after falling behind 0-1?"

    tmp/splits ben examples/short.game --by count --through

```text
As a batter (passed through)
Count  Pitches  PA  AB  H  2B  3B  HR  BB  HBP  SO   AVG   OBP   SLG
0-0          2   1   1  0   0   0   0   0    0   1  .000  .000  .000
0-1          1   1   1  0   0   0   0   0    0   1  .000  .000  .000
0-2          0   1   1  0   0   0   0   0    0   1  .000  .000  .000
1-2          0   1   1  0   0   0   0   0    0   1  .000  .000  .000
Total        2   1   1  0   0   0   0   0    0   1  .000  .000  .000
```

A turn passes through the count and bases just before each of its calls, and just before each [`count` line](#missed-pitches) that changes the count. Its result counts once in every row that it passed through. A pitch counts once in every row that it had passed through so far, so Pitches says how many were thrown from that point on. **These rows overlap, so they don't add up to Total,** which is the same as without the option. By count, the `0-0` row equals Total.

**Where pitches were missed, a row holds only the turns that are known to have reached it.** A turn that opens with `count 3-1` has passed through 0-0, but isn't in the rows for 1-0 or 0-1, though it must have reached one of them.

## Game files

A file holds any number of games, with one entry on each line, as in [examples/short.game](examples/short.game). A name or an ID is one word. Lines end in LF or CR LF, and any other line break within a line is refused.

A `#` starts a comment at the start of a line, or after a space or a tab. Outside a comment, any other `#` is refused, and so are the invisible characters U+00A0, U+2000 to U+200B, U+202F, U+3000 and U+FEFF. The one exception is a byte-order mark as a line's first character, which is dropped, so that files can be joined.

Otherwise names match byte for byte, and there's no roster to check them against. `Ben` and `ben` are two players, and so are names that differ in how an accent is encoded, or by an invisible character that isn't in that list.

| Line | Meaning |
|-|-|
| `game ID` | Starts a game. The two lineups follow, away first. |
| `away B1 … B9 pitcher P`, `home …` | The batting order and the pitcher, who may be in the order too. |
| `top 1`, `bottom 1` | Starts a half-inning. `top 10 runner` starts it with a runner on second. |
| `CALL MOVE…` | A pitch or an umpire's award, and any moves on it. |
| `batter B`, `batter B pitcher P` | An optional check of who is at bat now, and who is pitching to him. |
| `count BALLS-STRIKES` | The count now stands here, as in `count 3-1`, after pitches that weren't written down. |
| `runners MOVE…` | Moves between pitches, as on a pickoff or a balk. |
| `sub away\|home LEAVING ENTERING` | A pinch hitter, pinch runner or fielder takes a place in the order. |
| `pitcher away\|home ENTERING` | A pitching change. If he bats too, add a `sub`. |
| `end` | Ends the game. |

- **Calls that change the count** are `ball`, `strike`, `foul`, `automatic_ball` and `automatic_strike`. Walks and strikeouts follow from them. Write a foul tip or a foul bunt as `strike`.
- **Calls that end the turn** are `single`, `double`, `triple`, `home_run`, `out`, `error`, `fielders_choice`, `sacrifice_bunt`, `sacrifice_fly`, `hit_by_pitch`, `interference` (the catcher's) and `intentional_walk`.
- **A move** names a runner by where he was (`B` for the batter, `1`, `2` or `3`), and then where he ends up (`-1`, `-2`, `-3`, `-H`, or `x` for out). `single 2-H 1-3` scores a run, `out 1x` is a double play, and `strike B-1` is an uncaught third strike.
- **Without a move,** the batter goes where the result puts him, everyone scores on a home run, and forced runners move up on a walk, a hit batter or interference. Other runners stay.
- **After a `sub` takes the current pitcher out of the order,** his team needs a `pitcher` line before its next call in the field. Until then every such call is refused, and so is a `count` line or a `batter` line that names a pitcher, though other lines are taken and the game may end. The line may name the same man, as for a two-way player who pitches on. If the `pitcher` line came before the `sub`, nothing more is needed.
- **A player who has left may enter for the other team,** as in a suspended game, but he can't face himself. So a `pitcher` line for the team in the field can't name the departed batter who'd be charged with this turn's strikeout, and a `sub` can't replace the man at bat with the departed pitcher who'd be charged with its walk.

### Missed pitches

If you looked away, or a scoresheet gives only the count that a turn ended on, write a line such as `count 3-1`, and play goes on from there. Balls is one digit from 0 to 3, and strikes is one from 0 to 2. The line may come at any point in a turn, and more than once.

- It records no pitch and no result, and the counts in between get nothing from it. **So Pitches counts only those that were written down.**
- The runners, the outs and the players stay as they were. A player who leaves after it leaves at that count.
- It may give the count that already stands, and then it changes nothing.
- It's refused if it would lower the balls or the strikes, between half-innings, and while the team in the field needs a `pitcher` line.

### Naming the players

Write `batter eli`, or `batter eli pitcher vic`, to check that the earlier lines have put the right players there. After a change, name the replacement, whoever may be charged with the result. The line may come at any point in a turn, and more than once.

- If it's right, it changes nothing.
- If a name is wrong, it's refused, and the reason names the man whom the earlier lines put there, as in `someone else is at bat: dan`. If both are wrong, it names the batter.
- It's refused between half-innings. While the team in the field needs a `pitcher` line, only the short form is taken.

### How far the scorer is trusted

A line is refused if it can't follow the lines before it. Beyond that, the file is taken at its word:

- **Without a [`batter` line](#naming-the-players), a slip that gives turns to the wrong man can go unnoticed.** One line too many or too few can shift every later turn of that team to another batter, and `pitcher away` for `pitcher home` leaves the old pitcher charged.
- A hit, a sacrifice or interference counts as written, even where the official rules would take it away because a runner is out. `home_run 1x` with two outs is a home run.
- An automatic runner may start any inning, even the first.
- The score isn't kept, so a game isn't checked for ending too early or too late.
- A file that was emptied, or cut short between games, is accepted.
- A forgotten `pitcher` line is noticed only if a `sub` took the pitcher out of the order, or if a later `batter` line names the new pitcher.

## The library

To use it in your own project, run `stet add DIR club/splits` there, where DIR is this folder and `club` is any scope that you like. [splits.stet](splits.stet) lists the types.

`Game.apply` takes one event and returns who is credited with it, or fails with an `Impossible`. `Splits.add` or `Splits.add_all` adds up those credits. To do both for a file's contents, call `Archive.add_file` and read `Archive.splits`. A file counts whole or not at all, so one that's refused can be mended and added again.

```stet
import club/splits { Event, Game, Half, Lineup, Splits }

fn main() {
  var totals = Splits(), game = Game(
    away: Lineup { order: ["a", "b", "c", "d", "e", "f", "g", "h", "i"], pitcher: "j" },
    home: Lineup { order: ["k", "l", "m", "n", "o", "p", "q", "r", "s"], pitcher: "t" },
  )

  events: List<Event> = [
    :half_inning(Half { inning: 1, batting: :away }, false),
    :play(:ball, []),
    :play(:double, []),
  ]

  for event in events {
    if game.apply(event) is some(credit) { totals.add(credit) }
  }

  if totals.breakdown(:batter, "a") is some(breakdown) {
    for count, line in breakdown.grouped(situation => situation.count) {
      Console.print("{count.balls}-{count.strikes}: {line.hits()} for {line.at_bats()}")
    }
  }
}
```

The event `:count(Count { balls: 3, strikes: 1 })` does what a `count` line does, and `:at_bat("eli", none)` or `:at_bat("eli", "vic")` what a `batter` line does. They give no credit. A wrong name fails with `:wrong_batter` or `:wrong_pitcher`, which holds the player who is there. An `Impossible`'s `message` is a fixed text, and its `full_message()` adds that name.

A breakdown gives any row that the command prints: `breakdown.within(row)` is its line, and `breakdown.through(row)` is its line with `--through`. A `Row` is a situation, a count, bases or a group, as in `breakdown.through(:group(:scoring_position))`. `Grouping.count.rows()` lists a table's rows in order, and `Line.is_empty` says which of them the command would leave out.

Each credit carries what its turn had passed through before it, so credits can be added in any order. If you build a `Credit` yourself and leave out `earlier`, it has passed through only its own situation.

## What's proved

The proofs cover every call that returns or fails. They don't rule out a panic. Where a rule below speaks of a turn's fresh start, or of the 0-0 that it starts from, the proof takes that start from the code. That it's really 0-0, with nothing passed through and no departed player, is only tested.

**A game** (`Game.new` and `Game.apply`)
- Lineups and events are accepted exactly when the rules here and in [NOTES.md](NOTES.md) allow them, and a refused event leaves the game as it was. Nobody plays for both teams at once, or comes back for a team that he has left.
- Once a player is taken out of the order, he is charged with no pitch as a pitcher until a pitching change names him.
- A completed turn gives one result to one batter and one pitcher, in the situation before its last pitch. Each call but an automatic one or an intentional walk gives a pitch to the batter who saw it and the pitcher who threw it.
- A check of who is at bat, or of who is pitching to him, passes only if it names the players who are there. It credits nobody, and leaves the game as it was.
- Giving the count sets it, credits no pitch and no result, and leaves the runners, the outs and the players as they were. Giving the count that already stands changes nothing. Within a turn, neither the balls nor the strikes ever go down.
- A turn passes through the situation just before each of its calls. When it's given a different count, it also passes through the count that it leaves, with the bases at that moment. It passes through nothing else, and substitutions and runners' moves don't change that.
- Each credit carries all that its turn has passed through so far, which includes 0-0 and every other count at which it has stood. After a completed turn, the next one starts fresh.
- A strikeout goes to the first batter who left that turn with two strikes, and a walk to the first pitcher who left it with at least two balls and more balls than strikes. Every other result goes to the players who finished the turn.
- Nobody is both the batter and the pitcher of one pitch or one result.
- Runners end up where their moves or the result put them, and none vanishes or appears. On a foul, a hit batter or a call with no pitch, only forced runners move.
- The third out, and nothing else, ends a half-inning, and the other side bats next.
- If that out comes partway through a turn, the turn's pitches count and no plate appearance is recorded. Whatever happens in between, that place in the order leads off the team's next inning, and starts fresh.

**The totals** (`Splits` and `Archive.add_file`)
- A pitch or a result is added for its batter and its pitcher, and for nobody else. It counts exactly once in the total, once `within` each row that has its situation, and once `through` each row that its turn had passed through by then. No other figure changes.
- Each group has just the situations that are listed for it above, though the title that it's printed under is only tested. Without `--through`, the first three add up to the total, and so do `Bases empty` and `Runners on`.
- In an archive, every player's line through `0-0` equals his total, whatever files were added or refused.
- A refused file changes nothing: neither the totals nor the counted game IDs.
- An accepted file adds each credit of each of its games, and nothing else. A file is accepted exactly when it holds whole games, with no bad line and no game ID that has been counted or comes twice. Parsing each line is only tested.
- For pitches and for each kind of result, a player's situations add up to his total.
- `Breakdown.grouped` gives each key the sum of its own situations, and those add up to the total. That's proved for the situation, the count and the bases as keys, and not for others that a caller might pass.
- PA is the number of results, and AB leaves out just those that the official rule does.

**The command**
- A row for a count, for bases or for both is labeled with just those. No two rows share a label.
- If any file is refused or can't be read, no statistics are printed, even for the files before it.

## What's only tested

- Parsing a line, which includes finding its comment, refusing other line breaks and invisible characters, and dropping a byte-order mark or the last line's ending.
- Which reason and which line number are given for a refusal, and which player the reason names.
- H and the rates.
- Building the table: that it has every row but the empty ones, the titles, which figure goes in which cell, and the order and layout.
- That the command reads every file and shows the player and the grouping that were asked for, with or without `--through`, and its exit codes.

The tests also compare random games, with and without `count` lines, with an independent scorekeeper, on every row of every table, and check that each way of ending a turn there meets both a departed batter and a departed pitcher. They add right and wrong `batter` lines to some of those games, and leave other lines out. A script runs a season of 2,430 games, the same season with only each turn's last count and with the players named at every pitch, a turn of a million fouls and one of 800,000 changes through the built command. Another calls the library from a new project.

## What's checked at run time

A count that overflowed 64 bits would stop the program, as would a rate too large to write.
