# Notes

## Open questions about the spec
None.

## Rules that must always hold
1. Every completed turn belongs to exactly one batter and one pitcher.
2. If a batter leaves with two strikes and the turn ends in a strikeout, it's his. Any other result is his replacement's.
3. If a pitcher leaves with at least two balls and more balls than strikes and the turn ends in a walk, it's his. Any other result is his replacement's.
4. When a runner makes the third out partway through a turn, the pitches count, no plate appearance is recorded, and that batter starts fresh next inning.
5. A player's results by situation add up to his totals.
6. An impossible event is reported, and changes nothing.
7. A pitcher who was taken out of the order is credited with no later pitch until a `pitcher` line names him.
8. A refused file changes nothing: neither any row of the totals nor the counted game IDs.
9. With `--through`, a pitch or a result counts exactly once in each row that its turn had passed through by then, and in no other.
10. With `--by count --through`, the `0-0` row equals Total in every column.
11. Without `--through`, a group is the sum of its situations. So `Batter ahead`, `Even` and `Pitcher ahead` add up to Total, and so do `Bases empty` and `Runners on`.
12. A `count` line never adds a pitch or a result to anyone's Total.
13. Within a turn, neither the balls nor the strikes ever go down.
14. With `--through`, a turn's result counts exactly once in every count at which the file shows that it stood.
15. Nobody is both the batter and the pitcher of one pitch or one result.
16. A `batter` line is accepted only if it names the players who are there, and it never changes a figure.

## Other rules
- When several players leave one turn, the first who qualifies is charged, whatever the count did afterward.
- Without `--through`, a result belongs to the count and the bases just before the pitch that ended the turn. That holds for a player who had already left, too, so a batter who left at 0-2 can have a strikeout at 3-2.
- A player who leaves after a `count` line leaves at that count, and one who left before it isn't affected by it.
- Each pitch stays with the batter who saw it and the pitcher who threw it, even when the result goes to someone else.
- A turn passes through the count and bases just before each of its calls, whether or not the call is a pitch, and just before each `count` line that changes the count. It passes through nothing else. So `ball`, `count 2-1`, `count 3-2`, `out` passes through only 0-0, 1-0, 2-1 and 3-2.
- A `count` line that gives the count that already stands is still refused between half-innings, and while the team in the field needs a `pitcher` line.
- While the team in the field needs a `pitcher` line, a `batter` line with the wrong batter is refused for that, even if it also names a pitcher.
- A substitution doesn't restart what a turn has passed through, and `--through` doesn't change who is credited. So a player can have figures in rows from before he came in, or after he left.
- A batter who starts fresh has passed through nothing. His unfinished turn's pitches stay in its rows.
- A row with no pitch and no result is left out of every table.
- An intentional walk is a walk, so a departed pitcher can be charged with it. A hit batter isn't one.
- An intentional walk, an automatic ball and an automatic strike aren't counted as pitches.
- A third out on ball four doesn't undo the walk, since that turn was completed.
- If a batter is replaced and a runner then makes the third out, the substitute leads off next inning, and the first batter can't be charged any more.
- A game may end at any point. An unfinished turn's pitches count, and it records no plate appearance.
- A file with no games is accepted, and adds nothing.
- A game ID that has already been counted, or that comes twice in one file, is refused, so that no game counts twice.
- A file with a bad line, or a game with no `end`, is refused whole. The command stops, and prints no statistics.
- A batting order has nine different players. Batting out of order can't be written.
- A player who has left can't come back for that team, but a pitcher who stays in the order may pitch again. To move a pitcher into the order, write the `sub` before the `pitcher` line.
- A `pitcher` line may name the current pitcher only when his team needs that line. He then hasn't left the mound, so it's no departure for the walk rule, and he still can't bat again.
- Nobody plays for both teams at once. A change that would break this rule is refused for it, even if the player would also face himself.
- Runners can't share a base, pass each other or go back. Sharing and passing aren't checked on a play that makes the third out. A fourth out is refused, so a force on a runner for the third out is written as `fielders_choice 1x`, and not `out 1x`.
- Nobody stops short of the base that the result gives him, and the batter can't run on an `out` or be put out on a `home_run`.
- On a foul, a hit batter or a call with no pitch, only forced runners move.
- The batter can run on a third strike only if first base is open or two are out.
- A sacrifice needs fewer than two outs, and a runner who advances on the bunt or scores on the fly. A fielder's choice needs a runner on base.
- AB, AVG, OBP and SLG follow the official definitions. Rates are rounded half up, and are a dash when there were no chances.
