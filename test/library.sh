#!/bin/sh
# Adds the library to a new project, as an analyst would, and calls it from there.
set -eu

library=$PWD
scratch=$(mktemp -d)
trap 'rm -rf "$scratch"' EXIT
cd "$scratch"
stet new analysis tool empty
cd analysis
stet add "$library" club/splits

cp "$library/examples/short.game" src/
cat > src/main.stet <<'END'
import club/splits { Archive, Count }

const short_game: [u8] = embed "short.game"

fn main() {
  var archive = Archive()
  for _ in 0..2 {
    archive.add_file(short_game) catch bad {
      Console.print("line {bad.line_number}: {bad.problem.message()}")
    }
  }

  ben = archive.splits.breakdown(:batter, "ben") else panic("ben batted")
  Console.print("strikeouts: {ben.total.count(:result(:strikeout))}")
  Console.print("pitches with two strikes: {ben.within(:group(:two_strikes)).count(:pitch)}")
  Console.print("turns through 0-1: {ben.through(:count(Count { strikes: 1 })).plate_appearances()}")
}
END
stet run > "$scratch/out"
diff - "$scratch/out" <<'END'
line 2: a game with this ID has already been counted
strikeouts: 1
pitches with two strikes: 0
turns through 0-1: 1
END

# The example in README.md runs as it's written.
sed -n '/^```stet$/,/^```$/p' "$library/README.md" | sed '/^```/d' > src/main.stet
stet run > "$scratch/out"
diff - "$scratch/out" <<'END'
0-0: 0 for 0
1-0: 1 for 1
END
