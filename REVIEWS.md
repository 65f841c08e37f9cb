# Reviews

## 2027-01-06, at c90cac7

**No bug found.**

### What I tried
- **A separate scorekeeper,** in Python. It agreed with the built command on 1,304 tables from 4,560 random games, under every `--by`, with and without `--through`. The games had `count` lines, changes in mid-turn, pitchers who bat and odd names. The command also refused all 5,386 lines that it called impossible, each at the right line number.
- **Odd text and files:** near misses of `count` and `top`, other line breaks, UTF-16, a game inside a game, a file cut at every byte, a file named twice or through a link, a pipe, and odd arguments.
- **Size:** 400,000 games in one file, 50,000 files, 400,000 innings, and one turn with 400,000 changes each of batter and pitcher. None took much over 2 s.
- **The library, from a new project:** refused events, credits added in reverse, a new key for `grouped`, rates at rounding ties, and a file refused after 60,000 pitches and then mended.

### For the owner to decide
Each of these is what README.md or NOTES.md says, but could mislead an analyst, with no warning. The games begin as in examples/short.game, with abe leading off against vic. A slash stands for a new line.

1. **`--through` leaves out a count that's known, if a `count` line comes next.** `top 1 / strike / count 2-2 / out` gives abe no `0-1` row, though the written strike put him there. `top 1 / count 0-2 / count 3-2 / out` gives him no `0-2` row. So "how does he do after falling behind 0-1?" misses those turns. Should the count that a `count` line leaves be passed through, as 0-0 is?
2. **A turn that opens with `count` passes through 0-0.** This is the open question in NOTES.md. `top 1 / count 3-1 / double` has 1 pitch and the double in `0-0`, and in `Even`. That keeps `0-0` equal to Total. But for scoresheets with only last counts, every other `--through` row by count holds just the turns that ended there, under the title "passed through".
3. **A slip in a `pitcher` line moves figures to another man.** `top 1 / pitcher away zed / home_run`, with `away` written for `home`, charges vic with the home run. `pitcher home Vic` makes a second player, and so does `vic` followed by U+00AD, U+200E or U+2060, which can't be seen. The owner has settled that names match byte for byte. Should those three join the refused characters?
4. **A player who has left may enter for the other team, even in the same turn.** After `top 1 / strike / strike / sub away abe wes / pitcher home abe / strike`, abe has struck himself out. The line is more likely a slip, or two men with one name.

The owner has already settled the other gaps that README.md names, and they behave as it says: `home_run 1x` with two outs is a home run, and a file that's empty or cut between games is accepted.
