#!/bin/sh
# Runs the built program, $PROGRAM, on a season's worth of games.
set -eu

scratch=$(mktemp -d)
trap 'rm -rf "$scratch"' EXIT
cd "$scratch"

# In each half-inning, three batters strike out on three pitches each.
awk 'BEGIN {
  for (game = 1; game <= 2430; game++) {
    print "game " game
    print "away a1 a2 a3 a4 a5 a6 a7 a8 a9 pitcher ap"
    print "home h1 h2 h3 h4 h5 h6 h7 h8 h9 pitcher hp"
    for (half = 0; half < 18; half++) {
      print (half % 2 ? "bottom " : "top ") int(half / 2) + 1
      for (pitch = 0; pitch < 9; pitch++) print "strike"
    }
    print "end"
  }
}' > season

"$PROGRAM" hp season --by bases > out
diff - out <<'END'
As a pitcher
Bases  Pitches     PA     AB  H  2B  3B  HR  BB  HBP     SO   AVG   OBP   SLG
...     196830  65610  65610  0   0   0   0   0    0  65610  .000  .000  .000
Total   196830  65610  65610  0   0   0   0   0    0  65610  .000  .000  .000
END

# The figures are the same when each game, of 184 lines, is in a file of its own.
split -a 3 -l 184 season game-
"$PROGRAM" hp game-* --by bases | diff out -

# So are the rows that its turns passed through.
"$PROGRAM" hp season --by group --through > out
diff - out <<'END'
As a pitcher (passed through)
Group          Pitches     PA     AB  H  2B  3B  HR  BB  HBP     SO   AVG   OBP   SLG
Even            196830  65610  65610  0   0   0   0   0    0  65610  .000  .000  .000
Pitcher ahead   131220  65610  65610  0   0   0   0   0    0  65610  .000  .000  .000
Two strikes      65610  65610  65610  0   0   0   0   0    0  65610  .000  .000  .000
Bases empty     196830  65610  65610  0   0   0   0   0    0  65610  .000  .000  .000
Total           196830  65610  65610  0   0   0   0   0    0  65610  .000  .000  .000
END
"$PROGRAM" hp game-* --by group --through | diff out -

# A turn may have any number of fouls, and each counts once in each row.
{ head -n 4 season; yes foul | head -n 1000000; echo end; } > fouls
"$PROGRAM" a1 fouls --by count --through > out
diff - out <<'END'
As a batter (passed through)
Count  Pitches  PA  AB  H  2B  3B  HR  BB  HBP  SO  AVG  OBP  SLG
0-0    1000000   0   0  0   0   0   0   0    0   0    -    -    -
0-1     999999   0   0  0   0   0   0   0    0   0    -    -    -
0-2     999998   0   0  0   0   0   0   0    0   0    -    -    -
Total  1000000   0   0  0   0   0   0   0    0   0    -    -    -
END

# An old scoresheet gives only the count that each turn ended on. Every turn still begins at 0-0.
awk '$0 != "strike" { print; next } ++strikes % 3 == 0 { print "count 1-2"; print }' season > counts
"$PROGRAM" hp counts --by count --through > out
diff - out <<'END'
As a pitcher (passed through)
Count  Pitches     PA     AB  H  2B  3B  HR  BB  HBP     SO   AVG   OBP   SLG
0-0      65610  65610  65610  0   0   0   0   0    0  65610  .000  .000  .000
1-2      65610  65610  65610  0   0   0   0   0    0  65610  .000  .000  .000
Total    65610  65610  65610  0   0   0   0   0    0  65610  .000  .000  .000
END

# Naming both players before every pitch changes nothing.
awk '/^(top|bottom)/ { team = /^top/ ? "a" : "h"; other = /^top/ ? "h" : "a" }
  $0 == "strike" { print "batter " team int((seen[team]++) / 3) % 9 + 1 " pitcher " other "p" }
  { print }' season > named
"$PROGRAM" hp season --through > out
"$PROGRAM" hp named --through | diff out -

# However many players leave a turn, the one who keeps its strikeout can't pitch in it.
{
  head -n 4 season
  awk 'BEGIN {
    print "sub away a1 b0"
    for (n = 1; n <= 400000; n++) print "sub away b" n - 1 " b" n "\npitcher home b" n - 1
  }'
  printf '%s\n' 'count 0-2' 'sub away b400000 last' 'pitcher home b400000' end
} > changes
code=0
"$PROGRAM" hp changes > out 2> err || code=$?
test "$code" = 1
echo "splits: changes:800008: a player can't face himself" | diff - err

# A fourth out in the last game is refused, and nothing is printed.
sed '$s/end/out/' season > damaged
code=0
"$PROGRAM" hp damaged > out 2> err || code=$?
test "$code" = 1
test ! -s out
echo "splits: damaged:447120: no half-inning is under way" | diff - err

# Output that can't be written is reported.
code=0
"$PROGRAM" hp season > /dev/full 2> err || code=$?
test "$code" = 3
grep -q '^splits: the output is incomplete: ' err
