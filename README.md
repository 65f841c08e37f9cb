# Situational split accumulator

A library that replays baseball pitches, runner moves and substitutions into statistics by count and base situation, and credits the right players when a turn at bat is interrupted. The `splits` command prints one player's breakdown.

## The command

    stet build -o tmp/splits
    tmp/splits ben examples/short.game

```text
As a batter
Situation  Pitches  PA  AB  H  2B  3B  HR  BB  HBP  SO   AVG   OBP   SLG
0-0 1..          1   0   0  0   0   0   0   0    0   0     -     -     -
0-1 .2.          1   0   0  0   0   0   0   0    0   0     -     -     -
1-2 .2.          0   1   1  0   0   0   0   0    0   1  .000  .000  .000
Total            2   1   1  0   0   0   0   0    0   1  .000  .000  .000
```

`1-2 .2.` is one ball and two strikes, with a runner on second only. Ben left at 0-2, so he has the strikeout but not the pitch that ended it.

Name as many files as you like. `--by count` and `--by bases` merge the rows. The exit code is 1 for a bad line, which is reported as `FILE:LINE: reason`, or for a player with no statistics. It's 2 for bad arguments or a file that can't be read, and 3 if the output can't be written.

## Game files

A file holds any number of games, with one entry on each line, as in [examples/short.game](examples/short.game). A name or an ID is one word, and `#` starts a comment.

| Line | Meaning |
|-|-|
| `game ID` | Starts a game. The two lineups follow, away first. |
| `away B1 … B9 pitcher P`, `home …` | The batting order and the pitcher, who may be in the order too. |
| `top 1`, `bottom 1` | Starts a half-inning. `top 10 runner` starts it with a runner on second. |
| `CALL MOVE…` | A pitch or an umpire's award, and any moves on it. |
| `runners MOVE…` | Moves between pitches, as on a pickoff or a balk. |
| `sub away\|home LEAVING ENTERING` | A pinch hitter, pinch runner or fielder takes a place in the order. |
| `pitcher away\|home ENTERING` | A pitching change. If he bats too, add a `sub`. |
| `end` | Ends the game. |

- **Calls that change the count** are `ball`, `strike`, `foul`, `automatic_ball` and `automatic_strike`. Walks and strikeouts follow from them. Write a foul tip or a foul bunt as `strike`.
- **Calls that end the turn** are `single`, `double`, `triple`, `home_run`, `out`, `error`, `fielders_choice`, `sacrifice_bunt`, `sacrifice_fly`, `hit_by_pitch`, `interference` (the catcher's) and `intentional_walk`.
- **A move** names a runner by where he was (`B` for the batter, `1`, `2` or `3`), and then where he ends up (`-1`, `-2`, `-3`, `-H`, or `x` for out). `single 2-H 1-3` scores a run, `out 1x` is a double play, and `strike B-1` is an uncaught third strike.
- **Without a move,** the batter goes where the result puts him, everyone scores on a home run, and forced runners move up on a walk, a hit batter or interference. Other runners stay.

## The library

`Game.apply` takes one event and returns who is credited with it, or fails with an `Impossible`. `Splits.add` adds up those credits. To do both for a file's contents, call `Archive.add_file` and read `Archive.splits`. From a module in src/:

```stet
import ./games { Event, Game, Half }
import ./splits { Splits }
import ./teams { Lineup }

fn main() {
  var totals = Splits(), game = Game(
    away: Lineup { order: ["a", "b", "c", "d", "e", "f", "g", "h", "i"], pitcher: "j" },
    home: Lineup { order: ["k", "l", "m", "n", "o", "p", "q", "r", "s"], pitcher: "t" },
  )

  events: List<Event> = [
    :half_inning(Half { inning: 1, batting: :away }, false),
    :play(:ball, []),
    :play(:double, []),
  ]

  for event in events {
    if game.apply(event) is some(credit) { totals.add(credit) }
  }

  if totals.breakdown(:batter, "a") is some(breakdown) {
    for count, line in breakdown.grouped(situation => situation.count) {
      Console.print("{count.balls}-{count.strikes}: {line.hits()} for {line.at_bats()}")
    }
  }
}
```

## What's proved

For any event that `Game.apply` accepts, and any credit that's given to `Splits.add`:
- A completed turn adds one result for one batter and one pitcher, in the situation before its last pitch. A pitch adds one for the batter who saw it and the pitcher who threw it. No other figure changes.
- A strikeout goes to the first batter who left that turn with two strikes, and a walk to the first pitcher who left it with at least two balls and more balls than strikes. Every other result goes to the players who finished the turn.
- When a half-inning ends partway through a turn, no plate appearance is recorded, the batting order doesn't move, and the count and the departed players are forgotten.
- For pitches and for each kind of result, a player's situations add up to his total, and still do when the command merges them by count or by bases.

It's also proved that an event that `Game.apply` refuses leaves the game as it was.

## What's only tested

Which events are accepted or refused, which calls count as pitches, where the runners end up and when the third out comes, which situations are merged into a row, reading files and passing their credits on, the figures that are worked out from the results (PA, AB, H and the rates), and the printed table. The tests compare random games with an independent scorekeeper, and run a season of 2,430 games through the command. A count that overflowed 64 bits would be caught at run time.
