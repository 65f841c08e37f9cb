// Lays out a player's breakdown as a table.
import splits { Bases, Breakdown, Count, Grouping, Line, Player, Role, Row, Splits }
import unicode

// Returns a table for each role that the player had, or none if he has no statistics.
pub fn report(
  splits: Splits,
  player: Player,
  grouping: Grouping,
  is_through: Bool = false,
) -> Text? {
  suffix: Str = if is_through { " (passed through)" } else { "" }
  tables = Role.all.filter_map(role => {
    breakdown = try splits.breakdown(role, player)
    "As a {role.name}{suffix}\n{format_breakdown(breakdown, grouping, is_through)}"
  })

  if tables.is_empty() { none } else { tables.join("\n") }
}

fn format_breakdown(breakdown: Breakdown, grouping: Grouping, is_through: Bool) -> Text {
  var rows: List<List<Text>> = [cells(heading(grouping), column => column.title)]
  for row in grouping.rows() {
    line = if is_through { breakdown.through(row) } else { breakdown.within(row) }
    if not line.is_empty() { rows.push(cells(label(row), column => cell(line, column))) }
  }

  rows.push(cells("Total", column => cell(breakdown.total, column)))
  unicode.format_table(
    rows,
    [unicode.Align.left] + List.filled(Column.all.size, unicode.Align.right),
  )
}

table heading(grouping: Grouping) -> Str {
  :situation => "Situation"
  :count     => "Count"
  :bases     => "Bases"
  :group     => "Group"
}

// "3-2 1.3" is a full count with runners on first and third.
fn label(row: Row) -> Text {
  claim result == match row {
    :situation(situation) => name_of_count(situation.count) + " " + name_of_bases(situation.bases)
    :count(count) => name_of_count(count)
    :bases(bases) => name_of_bases(bases)
    :group(group) => group.title
  }

  match row {
    :situation(situation) => "{count_label(situation.count)} {bases_label(situation.bases)}"
    :count(count) => count_label(count)
    :bases(bases) => bases_label(bases)
    :group(group) => group.title
  }
}

fn count_label(count: Count) -> Text { "{count.balls}-{count.strikes}" }

fn bases_label(bases: Bases) -> Text {
  mark(bases.first, "1") + mark(bases.second, "2") + mark(bases.third, "3")
}

spec fn name_of_count(count: Count) -> Str {
  digits = ["0", "1", "2", "3"]
  digits[count.balls] + "-" + digits[count.strikes]
}

spec fn name_of_bases(bases: Bases) -> Str {
  match (bases.first, bases.second, bases.third) {
    (false, false, false) => "..."
    (true, false, false) => "1.."
    (false, true, false) => ".2."
    (false, false, true) => "..3"
    (true, true, false) => "12."
    (true, false, true) => "1.3"
    (false, true, true) => ".23"
    (true, true, true) => "123"
  }
}

pub proof fn labels_keep_rows_apart(a: Row, b: Row) { claim (label(a) == label(b)) == (a == b) }

fn mark(is_occupied: Bool, base: Str) -> Text {
  if is_occupied { base } else { "." }
}

fn cells(first: Str, text: fn(Column) -> Text) -> List<Text> { [copy first] + Column.all.map(text) }

table Column        | title: Str {
  pitches           | "Pitches"
  plate_appearances | "PA"
  at_bats           | "AB"
  hits              | "H"
  doubles           | "2B"
  triples           | "3B"
  home_runs         | "HR"
  walks             | "BB"
  hit_by_pitch      | "HBP"
  strikeouts        | "SO"
  average           | "AVG"
  on_base           | "OBP"
  slugging          | "SLG"
}

fn cell(line: Line, column: Column) -> Text {
  match column {
    :pitches => "{line.count(:pitch)}"
    :plate_appearances => "{line.plate_appearances()}"
    :at_bats => "{line.at_bats()}"
    :hits => "{line.hits()}"
    :doubles => "{line.count(:result(:double))}"
    :triples => "{line.count(:result(:triple))}"
    :home_runs => "{line.count(:result(:home_run))}"
    :walks => "{line.count(:result(:walk))}"
    :hit_by_pitch => "{line.count(:result(:hit_by_pitch))}"
    :strikeouts => "{line.count(:result(:strikeout))}"
    :average => line.average().format()
    :on_base => line.on_base().format()
    :slugging => line.slugging().format()
  }
}
