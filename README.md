# Situational split accumulator

This library tells a baseball analyst how a player does in each situation, meaning the count of balls and strikes and which bases have runners. It replays the pitches, runners' moves and substitutions of any number of games. Its `splits` command reads game files and prints one player's statistics.

## Who is credited when a turn is interrupted

Each pitch stays with the batter who saw it and the pitcher who threw it. Each completed turn at bat gives one result to one batter and one pitcher, in the situation just before the turn ended.

- If a batter leaves with two strikes and the turn ends in a strikeout, it's his.
- If a pitcher leaves with at least two balls and more balls than strikes, and the turn ends in a walk, it's his.
- If several players leave, the first who qualifies is charged, whatever the count does afterward. Any other result goes to the players who finish the turn.
- If a runner makes the third out partway through a turn, the pitches count, but no plate appearance is recorded. That batter starts fresh next inning.

## A first game

Run these commands in this folder. They build the program, write a short game and print ben's statistics.

```sh
stet build src/splits/main.stet -o tmp/splits
cat > tmp/opener.game <<'END'
game opener
away abe ben cal dan eli fox gus hal ian pitcher jon
home kit lee max ned oli pat ray sam tom pitcher vic
top 1
single            # abe reaches first
strike 1-2        # abe steals second
foul
sub away ben wes  # ben leaves with two strikes
ball
strike            # wes takes strike three
end
END
tmp/splits ben tmp/opener.game
```

```text
As a batter
Situation  Pitches  PA  AB  H  2B  3B  HR  BB  HBP  SO   AVG   OBP   SLG
0-0 1..          1   0   0  0   0   0   0   0    0   0     -     -     -
0-1 .2.          1   0   0  0   0   0   0   0    0   0     -     -     -
1-2 .2.          0   1   1  0   0   0   0   0    0   1  .000  .000  .000
Total            2   1   1  0   0   0   0   0    0   1  .000  .000  .000
```

`1-2 .2.` is one ball and two strikes, with a runner on second only. Ben left at 0-2, so he has the strikeout at 1-2, but wes has that pitch. Every table leaves out the rows with no pitch and no result.

You can name as many files as you like. A bad line is reported as `FILE:LINE: reason`, and no statistics are printed. The exit code is 1 for that or for a player with no statistics, 2 for bad arguments or an unreadable file, and 3 if the output can't be written.

## Other tables

`--by count` and `--by bases` merge the rows. `--by group` gives seven wider rows, which mean the same for a batter and a pitcher:

- `Batter ahead` has more balls than strikes, `Even` has as many, and `Pitcher ahead` has fewer. These three add up to Total, and so do `Bases empty` and `Runners on`.
- `Two strikes` is any count with two strikes, and `Scoring position` has a runner on second or third.

`--through` works with every table, and answers questions such as "how does he do after falling behind 0-1?"

```sh
tmp/splits ben tmp/opener.game --by count --through
```

```text
As a batter (passed through)
Count  Pitches  PA  AB  H  2B  3B  HR  BB  HBP  SO   AVG   OBP   SLG
0-0          2   1   1  0   0   0   0   0    0   1  .000  .000  .000
0-1          1   1   1  0   0   0   0   0    0   1  .000  .000  .000
0-2          0   1   1  0   0   0   0   0    0   1  .000  .000  .000
1-2          0   1   1  0   0   0   0   0    0   1  .000  .000  .000
Total        2   1   1  0   0   0   0   0    0   1  .000  .000  .000
```

A turn passes through the situation just before each of its calls, pitched or not, and just before each `count` line that changes the count. It passes through nothing else. A pitch or a result counts once in every row that its turn had passed through by then. **These rows overlap, so they don't add up to Total,** which stays the same. A substitution doesn't restart the turn, so a player can have figures in rows from before he came in or after he left.

## Writing game files

A file holds any number of games, with one entry on each line. [examples/short.game](examples/short.game) shows each kind of interrupted turn.

| Line | Meaning |
|-|-|
| `game ID` | Starts a game. The two lineups follow, away first. |
| `away B1 … B9 pitcher P`, `home …` | Gives the batting order and the pitcher, who may bat too. |
| `top 1`, `bottom 1` | Starts a half-inning. `top 10 runner` puts a runner on second. |
| `CALL MOVE…` | Records a pitch or an umpire's award, and any moves on it. |
| `runners MOVE…` | Moves runners between pitches, as on a pickoff or a balk. |
| `sub away\|home LEAVING ENTERING` | Puts a pinch hitter, pinch runner or fielder in the order. |
| `pitcher away\|home ENTERING` | Changes the pitcher. If he bats too, add a `sub`. |
| `count BALLS-STRIKES` | Gives the count after pitches that weren't written down. |
| `batter B`, `batter B pitcher P` | Checks who is at bat, and who is pitching. |
| `end` | Ends the game, at any point. |

- **Calls that change the count** are `ball`, `strike`, `foul`, `automatic_ball` and `automatic_strike`. Walks and strikeouts follow from them. Write a foul tip or a foul bunt as `strike`.
- **Calls that end the turn** are `single`, `double`, `triple`, `home_run`, `out`, `error`, `fielders_choice`, `sacrifice_bunt`, `sacrifice_fly`, `hit_by_pitch`, `interference` (the catcher's) and `intentional_walk`. Every call is a pitch, except an automatic one or an intentional walk.
- **A move** says where a runner was (`B` for the batter, `1`, `2` or `3`) and where he ends up (`-1`, `-2`, `-3`, `-H`, or `x` for out). `single 2-H 1-3` scores a run, `out 1x` is a double play, and `strike B-1` is an uncaught third strike. On a foul, a hit batter or a call with no pitch, only forced runners move.
- **Without a move,** the batter goes where the result puts him, everyone scores on a home run, and forced runners move up on a walk, a hit batter or interference. Other runners stay.
- **A `count` line** has one digit for each part, from `0-0` to `3-2`, and can't lower either. It records no pitch and no result, and a player who leaves next leaves at that count.
- **A `batter` line** is optional, and changes nothing. After a change, name the replacement. A wrong name is refused with the man who is there, as in `someone else is at bat: dan`, and the batter is checked first. Like a `count` line, it may come anywhere in a turn, and more than once, but not between half-innings.
- **If a `sub` takes the current pitcher out of the order,** his team needs a `pitcher` line, which may name the same man. Until then, calls, `count` lines and `batter` lines that name a pitcher are refused while that team is in the field.
- **A player who has left** can't come back for his team. He may enter for the other, as in a suspended game, but he can't face himself. So he can't pitch in a turn whose strikeout would be his as the batter, or bat in one whose walk would be his as the pitcher.

A file is refused whole if it has a bad line, a game with no `end`, or a game ID that comes twice or has already been counted.

A name or an ID is one word. Lines end in LF or CR LF, and other line breaks within a line are refused. A `#` starts a comment at the start of a line, or after a space or a tab. Outside a comment, any other `#` is refused, and so are the invisible characters U+00A0, U+2000 to U+200B, U+202F, U+3000 and U+FEFF. But a byte-order mark that begins a line is dropped, so that files can be joined.

## Limits

A line is refused if it can't follow the lines before it. Beyond that, the file is taken at its word.

- **A slip can give turns to the wrong man.** One line too many or too few can shift every later turn of that team to another batter, and `pitcher away` for `pitcher home` leaves the old pitcher charged.
- **A `batter` line checks only its own moment,** so a slip between two of them can still pass. If a `single` after three balls is left out, and the next man's first pitch is a ball, the hit becomes a walk and the later names still match.
- A forgotten `pitcher` line is noticed only if a `sub` took the pitcher out of the order, or if a later `batter` line names the new pitcher.
- Names match byte for byte, with no roster to check them against. `Ben` and `ben` are two players, and so are names that differ in how an accent is encoded, or by an invisible character that isn't listed above.
- Only written pitches are counted, and a `--through` row holds only the turns that are known to have reached it. A turn that opens with `count 3-1` is in the row for 0-0, but not in those for 1-0 or 0-1.
- A hit, a sacrifice or interference counts as written, even where the official rules would take it away because a runner is out. `home_run 1x` with two outs is a home run.
- An automatic runner may start any inning, even the first.
- The score isn't kept, so a game may end too early or too late.
- A file that's empty, or cut short between games, is accepted.

The program checks as it runs that no total overflows 64 bits and no rate is too large to write. Either would stop it.

## Using the library

In your own project, run `stet add DIR club/splits`, where DIR is this folder and `club` is any scope that you like. [splits.stet](splits.stet) lists the types.

To replay a file, pass its contents to `Archive.add_file` and read `Archive.splits`. A refused file can be mended and added again. To replay single events, call `Game.apply`, which returns a credit for each play or fails with an `Impossible`. `Splits.add` and `Splits.add_all` add up the credits, in any order.

```stet
import club/splits { Count, Event, Game, Half, Lineup, Row, Splits }

fn main() {
  var totals = Splits(), game = Game(
    away: Lineup { order: ["a", "b", "c", "d", "e", "f", "g", "h", "i"], pitcher: "j" },
    home: Lineup { order: ["k", "l", "m", "n", "o", "p", "q", "r", "s"], pitcher: "t" },
  )

  events: List<Event> = [
    :half_inning(Half { inning: 1, batting: :away }, false),
    :play(:strike, []),
    :play(:ball, []),
    :play(:double, []),
  ]

  for event in events {
    if game.apply(event) is some(credit) { totals.add(credit) }
  }

  if totals.breakdown(:batter, "a") is some(breakdown) {
    row = Row.count(Count { balls: 0, strikes: 1 })
    Console.print("hits at 0-1: {breakdown.within(row).hits()}")      // Prints 0.
    Console.print("hits after 0-1: {breakdown.through(row).hits()}")  // Prints 1.
  }
}
```

`within` gives a row as the command prints it, and `through` gives it as `--through` does. A `Row` is a situation, a count, bases or a group. `Grouping.count.rows()` lists a table's rows in order, and `Line.is_empty` says which the command would leave out.

The events `:count` and `:at_bat` do what `count` and `batter` lines do. An `Impossible`'s `message` is a fixed text, and for a wrong name, `full_message()` adds the player who is there. If you build a `Credit` yourself and leave out `earlier`, it has passed through only its own situation.

## What's proved

`stet prove` proves these rules for every call that returns or fails. It doesn't rule out a panic.

**A game**
- Lineups and events are accepted exactly when the rules here and in [NOTES.md](NOTES.md) allow them, and a refused event changes nothing.
- Pitches and results are credited by the rules at the top of this page, and nobody is both the batter and the pitcher of one.
- Nobody plays for both teams at once, or comes back for a team that he has left. A pitcher who is taken out of the order is charged with no pitch until a pitching change names him.
- Each credit carries just what its turn has passed through, which includes 0-0 and every other count at which it has stood. The next turn starts fresh.
- Within a turn, neither the balls nor the strikes go down. Giving the count sets it, credits nobody, and leaves the runners, the outs and the players alone. Giving the count that already stands changes nothing.
- A check of the batter or the pitcher passes only for the players who are there, and changes nothing.
- Runners end up where their moves or the result put them, and none vanishes or appears. The third out, and nothing else, ends a half-inning, and the other side bats next.

**The totals**
- A pitch or a result counts for its batter and its pitcher, once in the total, once `within` each row that has its situation, and once `through` each row that its turn had passed through by then. No other figure changes.
- A player's situations add up to his total. The groups hold the situations described above, and add up as stated there. In an archive, his line through `0-0` equals his total.
- `Breakdown.grouped` gives each key the sum of its own situations, and those add up to the total. That's proved for the situation, the count and the bases as keys, and not for others that a caller might pass.
- A file is accepted exactly when it holds whole games, with no bad line and no repeated game ID. It then adds each credit of its games, and nothing else. A refused file changes neither the totals nor the counted IDs.
- PA is the number of results, and AB leaves out just those that the official rule does.

**The command**
- A row for a count, for bases or for both is labeled with just those, and no two rows share a label.
- If any file is refused or can't be read, no statistics are printed.

## What's only tested

- The proofs take a turn's fresh start from the code. Only tests check that it's really 0-0, with nothing passed through and no departed player.
- Parsing a line is only tested, including its comment, line ending, byte-order mark and invisible characters.
- So are the reason, the line number and the player that a refusal gives.
- So are H and the rates, and a table's rows, titles, cells, order and layout.
- Only tests check that the command reads every file, shows the player and the table that were asked for, and gives the right exit code.

`stet test --scripts` runs the tests. They also compare random games with an independent scorekeeper, on every row of every table. The scripts run the examples on this page, a season of 2,430 games, a turn of a million fouls and a turn of 800,000 changes.
