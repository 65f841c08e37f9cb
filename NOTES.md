# Notes

## Open questions about the spec
None.

## Rules that must always hold
1. Every completed turn belongs to exactly one batter and one pitcher, and nobody is both the batter and the pitcher of one pitch or one result.
2. If a batter leaves with two strikes and the turn ends in a strikeout, it's his. Any other result is his replacement's.
3. If a pitcher leaves with at least two balls and more balls than strikes and the turn ends in a walk, it's his. Any other result is his replacement's.
4. When a runner makes the third out partway through a turn, the pitches count, no plate appearance is recorded, and that batter starts fresh next inning.
5. Without `--through`, a player's figures by situation add up to his Total, and a group is the sum of its situations. So `Batter ahead`, `Even` and `Pitcher ahead` add up to Total, and so do `Bases empty` and `Runners on`.
6. With `--through`, a pitch or a result counts exactly once in each row that its turn had passed through by then, and in no other. Those rows include every count at which the file shows that the turn had stood, so by count, the `0-0` row equals Total in every column.
7. An impossible event is reported and changes nothing, and a refused file changes neither any row of the totals nor the counted game IDs.
8. A pitcher who was taken out of the order is credited with no later pitch until a `pitcher` line names him.
9. Within a turn, neither the balls nor the strikes ever go down.
10. A `count` line never adds a pitch or a result to anyone's Total.
11. A `batter` line is accepted only if it names the players who are there, and it never changes a figure.

## Other rules

### Turns
- An intentional walk is a walk, so a departed pitcher can be charged with it. A hit batter isn't one.
- A `count` line doesn't affect a player who left before it.
- A third out on ball four doesn't undo the walk, since that turn was completed.
- If a batter is replaced and a runner then makes the third out, the substitute leads off next inning, and the first batter can't be charged any more.
- With `--through`, an unfinished turn's pitches stay in the rows that it passed through.
- If a game ends partway through a turn, its pitches count, and it records no plate appearance.

### Lineups
- A batting order has nine different players. Batting out of order can't be written.
- A pitcher who leaves the mound but stays in the order may pitch again. To move a pitcher into the order, write the `sub` before the `pitcher` line.
- A `pitcher` line may name the current pitcher only when his team needs that line. He then hasn't left the mound, so it's no departure for the walk rule, and he still can't bat again.

### Runners
- Runners can't share a base, pass each other or go back. Sharing and passing aren't checked on a play that makes the third out. A fourth out is refused, so a force on a runner for the third out is written as `fielders_choice 1x`, and not `out 1x`.
- Nobody stops short of the base that the result gives him, and the batter can't run on an `out` or be put out on a `home_run`.
- The batter can run on a third strike only if first base is open or two are out.
- A sacrifice needs fewer than two outs, and a runner who advances on the bunt or scores on the fly. A fielder's choice needs a runner on base.

### Refusals
- A `count` line that gives the count that already stands is still refused between half-innings, and while the team in the field needs a `pitcher` line.
- While the team in the field needs a `pitcher` line, a `batter` line with the wrong batter is refused for that, even if it also names a pitcher.
- A change that would put a player on both teams at once is refused for that, even if he would also face himself.

### Figures
- AB, AVG, OBP and SLG follow the official definitions. Rates are rounded half up, and are a dash when there were no chances.
