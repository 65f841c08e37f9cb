# Reviews

## 2027-01-06, at c90cac7

**No bug found.**

### What I tried
- **A separate scorekeeper,** in Python. It agreed with the built command on 1,304 tables from 4,560 random games, under every `--by`, with and without `--through`. The games had `count` lines, changes in mid-turn, pitchers who bat and odd names. The command also refused all 5,386 lines that it called impossible, each at the right line number.
- **Odd text and files:** near misses of `count` and `top`, other line breaks, UTF-16, a game inside a game, a file cut at every byte, a file named twice or through a link, a pipe, and odd arguments.
- **Size:** 400,000 games in one file, 50,000 files, 400,000 innings, and one turn with 400,000 changes each of batter and pitcher. None took much over 2 s.
- **The library, from a new project:** refused events, credits added in reverse, a new key for `grouped`, rates at rounding ties, and a file refused after 60,000 pitches and then mended.

### For the owner to decide
Each of these is what README.md or NOTES.md says, but could mislead an analyst, with no warning. The games begin as in examples/short.game, with abe leading off against vic. A slash stands for a new line.

1. **`--through` leaves out a count that's known, if a `count` line comes next.** `top 1 / strike / count 2-2 / out` gives abe no `0-1` row, though the written strike put him there. `top 1 / count 0-2 / count 3-2 / out` gives him no `0-2` row. So "how does he do after falling behind 0-1?" misses those turns. Should the count that a `count` line leaves be passed through, as 0-0 is?
2. **A turn that opens with `count` passes through 0-0.** This is the open question in NOTES.md. `top 1 / count 3-1 / double` has 1 pitch and the double in `0-0`, and in `Even`. That keeps `0-0` equal to Total. But for scoresheets with only last counts, every other `--through` row by count holds just the turns that ended there, under the title "passed through".
3. **A slip in a `pitcher` line moves figures to another man.** `top 1 / pitcher away zed / home_run`, with `away` written for `home`, charges vic with the home run. `pitcher home Vic` makes a second player, and so does `vic` followed by U+00AD, U+200E or U+2060, which can't be seen. The owner has settled that names match byte for byte. Should those three join the refused characters?
4. **A player who has left may enter for the other team, even in the same turn.** After `top 1 / strike / strike / sub away abe wes / pitcher home abe / strike`, abe has struck himself out. The line is more likely a slip, or two men with one name.

The owner has already settled the other gaps that README.md names, and they behave as it says: `home_run 1x` with two outs is a home run, and a file that's empty or cut between games is accepted.

## 2027-01-06, second review, at bdbafe2

**No bug found.** I looked where the review above didn't.

### What I tried
- **Every play,** through the library from a new project: each call and `runners`, with each choice of a move or none for the batter and each base, for all bases and outs, at 0-0 and at 3-2 after both the batter and the pitcher had left. A Python model of the documented rules, written after I'd read the code, agreed on all 1,119,744: on which 24,975 are accepted, and on the bases, the outs, the result, who is charged and who bats next.
- **Rules that meet:** a pitcher who leaves the mound and returns in one turn, a double switch, a third out on ball four, a substitute's uncaught third strike or strikeout into a double play, a reliever's intentional walk, and a pinch runner for the automatic runner.
- **Text:** 126 control, format and space characters, each in six places on a line; odd inning numbers; files joined with no last line ending; and files that end in Ctrl-Z or zeros.
- **Paths and output:** odd file names, one of them not UTF-8, `..` after a link, a folder, the command piped into itself, and output that's full or closed.
- **Other shapes of large input:** 500,000 players, 200,000 turns with runners moving in random order, a 38 MB comment, 2,000,000 moves on a line, and a substitute's strikeout on each side of a file's 50,000th credit. The slowest took 1.2 s. Two took much memory, though no real user would have either: 1.4 GB for the 500,000 players, and 1.9 GB for 20,000 pitches to a batter with a 100,000-byte name.

### For the owner to decide
These follow from README.md and NOTES.md, but could mislead with no warning. The games are written as in the review above, whose four questions are still open.

1. **One line too many or too few can give every later turn of that team to the wrong batter.** No line says who is up, so nothing notices. In `top 1 / home_run / out / out / out / bottom 1 / out / out / out / top 2 / double`, the double is eli's. Leave out `home_run`, and it's dan's. A scorer who writes a strikeout as `strike / strike / strike / out` gives ben an out that he never made, and `ball / ball / ball / ball / intentional_walk` walks both abe and ben. "How far the scorer is trusted" doesn't name this case. Should a scorer be able to name the batter, as a check?
2. **More characters than the three named above make a second player.** After `top 1 / pitcher home zed / home_run`, zed has no statistics if any of 102 of the characters that I tried is next to his name. Among them are NUL, DEL, the direction marks U+202A to U+202E, and U+1680 and U+205F, the only two Unicode spaces that are taken as part of a name. Should those two and the control characters be refused?
