#!/bin/sh
# Runs the built program, $PROGRAM, on inputs too large for the other tests: a season, written in
# several ways, and two huge turns. It also tries two failures: a bad line at the season's end, and
# output that can't be written.
set -eu

scratch=$(mktemp -d)
trap 'rm -rf "$scratch"' EXIT
cd "$scratch"

# In each half-inning, three batters strike out on three pitches each. So a game has its three
# opening lines, 18 half-innings of a heading and nine strikes, and its end line.
games=2430
game_lines=$((3 + 18 * 10 + 1))
awk -v games="$games" 'BEGIN {
  for (game = 1; game <= games; game++) {
    print "game " game
    print "away a1 a2 a3 a4 a5 a6 a7 a8 a9 pitcher ap"
    print "home h1 h2 h3 h4 h5 h6 h7 h8 h9 pitcher hp"
    for (half = 0; half < 18; half++) {
      print (half % 2 ? "bottom " : "top ") int(half / 2) + 1
      for (pitch = 0; pitch < 9; pitch++) print "strike"
    }
    print "end"
  }
}' > season

"$PROGRAM" hp season --by bases > out
diff - out <<'END'
As a pitcher
Bases  Pitches     PA     AB  H  2B  3B  HR  BB  HBP     SO   AVG   OBP   SLG
...     196830  65610  65610  0   0   0   0   0    0  65610  .000  .000  .000
Total   196830  65610  65610  0   0   0   0   0    0  65610  .000  .000  .000
END

# The figures are the same when each game is in a file of its own.
split -a 3 -l "$game_lines" season game-
"$PROGRAM" hp game-* --by bases | diff out -

# So are the rows that its turns passed through.
"$PROGRAM" hp season --by group --through > out
diff - out <<'END'
As a pitcher (passed through)
Group          Pitches     PA     AB  H  2B  3B  HR  BB  HBP     SO   AVG   OBP   SLG
Even            196830  65610  65610  0   0   0   0   0    0  65610  .000  .000  .000
Pitcher ahead   131220  65610  65610  0   0   0   0   0    0  65610  .000  .000  .000
Two strikes      65610  65610  65610  0   0   0   0   0    0  65610  .000  .000  .000
Bases empty     196830  65610  65610  0   0   0   0   0    0  65610  .000  .000  .000
Total           196830  65610  65610  0   0   0   0   0    0  65610  .000  .000  .000
END
"$PROGRAM" hp game-* --by group --through | diff out -

# A turn may have any number of fouls, and each counts once in each row.
{ head -n 4 season; yes foul | head -n 1000000; echo end; } > fouls
"$PROGRAM" a1 fouls --by count --through > out
diff - out <<'END'
As a batter (passed through)
Count  Pitches  PA  AB  H  2B  3B  HR  BB  HBP  SO  AVG  OBP  SLG
0-0    1000000   0   0  0   0   0   0   0    0   0    -    -    -
0-1     999999   0   0  0   0   0   0   0    0   0    -    -    -
0-2     999998   0   0  0   0   0   0   0    0   0    -    -    -
Total  1000000   0   0  0   0   0   0   0    0   0    -    -    -
END

# An old scoresheet gives only the count that each turn ended on. Every turn still begins at 0-0.
awk '$0 != "strike" { print; next } ++strikes % 3 == 0 { print "count 1-2"; print }' season > counts
"$PROGRAM" hp counts --by count --through > out
diff - out <<'END'
As a pitcher (passed through)
Count  Pitches     PA     AB  H  2B  3B  HR  BB  HBP     SO   AVG   OBP   SLG
0-0      65610  65610  65610  0   0   0   0   0    0  65610  .000  .000  .000
1-2      65610  65610  65610  0   0   0   0   0    0  65610  .000  .000  .000
Total    65610  65610  65610  0   0   0   0   0    0  65610  .000  .000  .000
END

# Naming both players before every pitch changes nothing.
awk '/^(top|bottom)/ { team = /^top/ ? "a" : "h"; other = /^top/ ? "h" : "a" }
  $0 == "strike" { print "batter " team int((seen[team]++) / 3) % 9 + 1 " pitcher " other "p" }
  { print }' season > named
"$PROGRAM" hp season --through > out
"$PROGRAM" hp named --through | diff out -

# However many players leave a turn, the one who keeps its strikeout can't pitch in it.
pairs=400000
{
  head -n 4 season
  awk -v pairs="$pairs" 'BEGIN {
    print "sub away a1 b0"
    for (n = 1; n <= pairs; n++) print "sub away b" n - 1 " b" n "\npitcher home b" n - 1
  }'
  printf '%s\n' 'count 0-2' "sub away b$pairs last" "pitcher home b$pairs" end
} > changes
code=0
"$PROGRAM" hp changes > out 2> err || code=$?
test "$code" = 1
# After four opening lines, one sub and the pairs of changes, the third line is the bad one.
bad_line=$((4 + 1 + 2 * pairs + 3))
echo "splits: changes:$bad_line: a player can't face himself" | diff - err

# A fourth out on the season's last line is refused, and nothing is printed.
sed '$s/end/out/' season > damaged
code=0
"$PROGRAM" hp damaged > out 2> err || code=$?
test "$code" = 1
test ! -s out
echo "splits: damaged:$((games * game_lines)): no half-inning is under way" | diff - err

# Output that can't be written is reported.
code=0
"$PROGRAM" hp season > /dev/full 2> err || code=$?
test "$code" = 3
grep -q '^splits: the output is incomplete: ' err
