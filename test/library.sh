#!/bin/sh
# Adds the library to a new project, as an analyst would, and calls it from there.
set -eu

library=$PWD
scratch=$(mktemp -d)
trap 'rm -rf "$scratch"' EXIT
cd "$scratch"
stet new analysis tool empty
cd analysis
stet add "$library" club/splits

cp "$library/examples/short.game" src/
cat > src/main.stet <<'END'
import club/splits { Archive, Count, Departure, Matchup, Turn }

const short_game: [u8] = embed "short.game"

fn main() {
  var archive = Archive()
  for _ in 0..2 {
    archive.add_file(short_game) catch bad {
      Console.print("line {bad.line_number}: {bad.problem.message()}")
    }
  }

  ben = archive.splits.breakdown(:batter, "ben") else panic("ben batted")
  Console.print("strikeouts: {ben.total.count(:result(:strikeout))}")
  Console.print("pitches with two strikes: {ben.within(:group(:two_strikes)).count(:pitch)}")
  Console.print("turns through 0-1: {ben.through(:count(Count { strikes: 1 })).plate_appearances()}")
  for count, line in ben.grouped(situation => situation.count) {
    Console.print("{count.balls}-{count.strikes}: {line.hits()} for {line.at_bats()}")
  }

  // A caller may build a turn of his own, even with its counts out of order.
  var turn = Turn {}
  for strikes in reverse 0..3 {
    turn.departed_batters.push(Departure { player: "left at 0-{strikes}", count: Count { strikes } })
  }

  Console.print(turn.charged(:strikeout, Matchup { batter: "wes", pitcher: "vic" }).batter)
}
END
stet run > "$scratch/out"
diff - "$scratch/out" <<'END'
line 2: a game with this ID has already been counted
strikeouts: 1
pitches with two strikes: 0
turns through 0-1: 1
0-0: 0 for 0
0-1: 0 for 0
1-2: 0 for 1
left at 0-2
END

# The example in README.md runs as it's written.
sed -n '/^```stet$/,/^```$/p' "$library/README.md" | sed '/^```/d' > src/main.stet
stet run > "$scratch/out"
diff - "$scratch/out" <<'END'
hits at 0-1: 0
hits after 0-1: 1
END
