# Notes

## Open questions about the spec
- **Who is charged when several players leave one turn?** The first batter who left with two strikes takes a strikeout, and the first pitcher who left with at least two balls and more balls than strikes takes a walk, whatever the count did afterward.
- **Which situation does a result belong to?** The count and the bases just before the pitch that ended the turn. That holds for a player who had already left, too, so a batter who left at 0-2 can have a strikeout at 3-2.
- **Whose are the pitches of an interrupted turn?** Each stays with the batter who saw it and the pitcher who threw it, even when the result goes to someone else.

## Rules that must always hold
1. Every completed turn belongs to exactly one batter and one pitcher.
2. If a batter leaves with two strikes and the turn ends in a strikeout, it's his. Any other result is his replacement's.
3. If a pitcher leaves with at least two balls and more balls than strikes and the turn ends in a walk, it's his. Any other result is his replacement's.
4. When a runner makes the third out partway through a turn, the pitches count, no plate appearance is recorded, and that batter starts fresh next inning.
5. A player's results by situation add up to his totals.
6. An impossible event is reported, and changes nothing.
