import splits { Appearance, Credit, Matchup, Outcome, Situation }

const matchup = Matchup { batter: "b", pitcher: "p" }

// These are in the order that they're printed.
const base_names: List<Text> = ["...", "..3", ".2.", ".23", "1..", "1.3", "12.", "123"]

// Returns the rows under the batter's heading, with one space between cells.
fn printed_rows(splits: Splits, grouping: Grouping) -> List<Text> {
  text = report(splits, "b", grouping) else panic("the batter has statistics")
  text.lines()[2..].map(line => line.words().list().join(" "))
}

test "each situation has its own row, or is merged into the right one" {
  grouping = each(Grouping.situation, Grouping.count, Grouping.bases)
  var splits = Splits(), expected = Map<Text, Int>(), pitches = 0
  for balls in 0..=3 {
    for strikes in 0..=2 {
      for name in base_names {
        bases = Bases { first: name.has('1'), second: name.has('2'), third: name.has('3') }
        situation = Situation { count: Count { balls, strikes }, bases }
        pitches += 1  // No two situations get the same number.
        splits.add_all(List.filled(pitches, Credit { situation, pitch: matchup, appearance: none }))
        row_name: Text = match grouping {
          :situation => "{balls}-{strikes} {name}"
          :count => "{balls}-{strikes}"
          else => name
        }

        expected.get_or_insert(row_name, 0) += pitches
      }
    }
  }

  expected["Total"] = 96 * 97 / 2
  expect printed_rows(splits, grouping)
    == expected.map((name, count) => "{name} {count} 0 0 0 0 0 0 0 0 0 - - -")
}

test "the groups come in order, and each counts its situations once" {
  var splits = Splits()
  for row in Grouping.situation.rows() {
    :situation(situation) = row else panic("each of these rows is one situation")
    splits.add(Credit { situation, pitch: matchup, appearance: none })
  }

  expect printed_rows(splits, :group).map(row => row.trim_suffix(" 0 0 0 0 0 0 0 0 0 - - -")) == [
    "Batter ahead 48",
    "Even 24",
    "Pitcher ahead 24",
    "Two strikes 32",
    "Bases empty 12",
    "Runners on 84",
    "Scoring position 72",
    "Total 96",
  ]
}

test "each column shows its own figure" {
  var splits = Splits()
  situation = Situation { count: Count {}, bases: Bases {} }
  for index, outcome in Outcome.all {
    appearance = Appearance { outcome, charged: matchup }
    splits.add_all(List.filled(index + 1, Credit { situation, pitch: none, appearance }))
  }

  // There's one single, two doubles and so on, up to 13 sacrifice flies.
  figures = "0 91 48 10 2 3 4 5 6 8 .208 .292 .625"
  expect printed_rows(splits, :situation) == ["0-0 ... {figures}", "Total {figures}"]
}
