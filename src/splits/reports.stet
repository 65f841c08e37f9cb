// Lays out a player's breakdown as a table.
import splits { Bases, Breakdown, Line, Player, Role, Situation, Splits }
import unicode

pub type Grouping = situation | count | bases

// Returns a table for each role that the player had, or none if he has no statistics.
pub fn report(splits: Splits, player: Player, grouping: Grouping) -> Text? {
  tables = Role.all.filter_map(role => {
    breakdown = try splits.breakdown(role, player)
    "As a {role.name}\n{format_breakdown(breakdown, grouping)}"
  })

  if tables.is_empty() { none } else { tables.join("\n") }
}

fn format_breakdown(breakdown: Breakdown, grouping: Grouping) -> Text {
  groups = breakdown.grouped(situation => label(situation, grouping))
  var rows: List<List<Text>> = [row(heading(grouping), column => column.title)]
  for group in groups.entry_list().sorted_by(group => group.key[..]) {
    rows.push(row(group.key, column => cell(group.value, column)))
  }

  rows.push(row("Total", column => cell(breakdown.total, column)))
  unicode.format_table(
    rows,
    [unicode.Align.left] + List.filled(Column.all.size, unicode.Align.right),
  )
}

table heading(grouping: Grouping) -> Str {
  :situation => "Situation"
  :count     => "Count"
  :bases     => "Bases"
}

// "3-2 1.3" is a full count with runners on first and third.
fn label(situation: Situation, grouping: Grouping) -> Text {
  spec digits = ["0", "1", "2", "3"]
  spec count_name = digits[situation.count.balls] + "-" + digits[situation.count.strikes]
  claim result == match grouping {
    :situation => count_name + " " + name_of(situation.bases)
    :count => count_name
    :bases => name_of(situation.bases)
  }

  Situation { count, bases } = situation
  count_label = "{count.balls}-{count.strikes}"
  bases_label = mark(bases.first, "1") + mark(bases.second, "2") + mark(bases.third, "3")
  match grouping {
    :situation => "{count_label} {bases_label}"
    :count => count_label
    :bases => bases_label
  }
}

spec fn name_of(bases: Bases) -> Str {
  match (bases.first, bases.second, bases.third) {
    (false, false, false) => "..."
    (true, false, false) => "1.."
    (false, true, false) => ".2."
    (false, false, true) => "..3"
    (true, true, false) => "12."
    (true, false, true) => "1.3"
    (false, true, true) => ".23"
    (true, true, true) => "123"
  }
}

// Rows are merged by their labels, so two situations share one only if the grouping says so.
pub proof fn labels_keep_situations_apart(a: Situation, b: Situation) {
  claim (label(a, :situation) == label(b, :situation)) == (a == b)
  claim (label(a, :count) == label(b, :count)) == (a.count == b.count)
  claim (label(a, :bases) == label(b, :bases)) == (a.bases == b.bases)
}

fn mark(is_occupied: Bool, base: Str) -> Text {
  if is_occupied { base } else { "." }
}

fn row(first: Str, text: fn(Column) -> Text) -> List<Text> { [copy first] + Column.all.map(text) }

table Column        | title: Str {
  pitches           | "Pitches"
  plate_appearances | "PA"
  at_bats           | "AB"
  hits              | "H"
  doubles           | "2B"
  triples           | "3B"
  home_runs         | "HR"
  walks             | "BB"
  hit_by_pitch      | "HBP"
  strikeouts        | "SO"
  average           | "AVG"
  on_base           | "OBP"
  slugging          | "SLG"
}

fn cell(line: Line, column: Column) -> Text {
  match column {
    :pitches => "{line.count(:pitch)}"
    :plate_appearances => "{line.plate_appearances()}"
    :at_bats => "{line.at_bats()}"
    :hits => "{line.hits()}"
    :doubles => "{line.count(:result(:double))}"
    :triples => "{line.count(:result(:triple))}"
    :home_runs => "{line.count(:result(:home_run))}"
    :walks => "{line.count(:result(:walk))}"
    :hit_by_pitch => "{line.count(:result(:hit_by_pitch))}"
    :strikeouts => "{line.count(:result(:strikeout))}"
    :average => line.average().format()
    :on_base => line.on_base().format()
    :slugging => line.slugging().format()
  }
}
