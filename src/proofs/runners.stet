// Lemmas for the claims on Field.after.
part of runners

// Leaving out the empty places changes no count.
proof fn counts_agree(endings: Endings) {
  spec fates = endings.filter_map(ending => ending)
  claim every fate: Fate { fates.count(other => other == fate) == tally(endings, fate) }
  claim every fate: Fate { fates.has(fate) == (tally(endings, fate) > 0) }
  claim endings.count(ending => ending is not none)
    == tally(endings, :out)
      + tally(endings, :first)
      + tally(endings, :second)
      + tally(endings, :third)
      + tally(endings, :home)
  claim if keeps_order(endings) {
    tally(endings, :first) <= 1 and tally(endings, :second) <= 1 and tally(endings, :third) <= 1
  }
}

// Each runner has an ending, and so does a batter whose turn is over. Nobody else has one.
proof fn everyone_has_an_ending(field: Field, outcome: Outcome?, moves: [Move]) {
  require every move in moves { field.bases.awarded(move.runner, outcome) is not none }

  spec endings = field.endings(outcome, moves)
  claim endings.count(ending => ending is not none)
    == field.bases.runner_count() + (if outcome is none { 0 } else { 1 })
  claim if outcome is none and moves.is_empty() {
    keeps_order(endings) and tally(endings, :out) == 0 and field.leads_to(outcome, moves, field)
  }
}

// Comparing neighbors, as the code does, is as good as comparing each pair.
proof fn orders_agree(endings: Endings) {
  spec reached = endings.filter_map(ending => ending).filter_map(fate => fate.base)
  spec is_sorted = every at in 1..reached.size { reached[at - 1] <= reached[at] }
  claim keeps_order(endings)
    == (is_sorted and every base in 1..=3 { reached.count(other => other == base) <= 1 })

  prove reached == endings.filter_map(ending => ending?.base)
  prove reached
    == listed(endings[0]?.base)
      + listed(endings[1]?.base)
      + listed(endings[2]?.base)
      + listed(endings[3]?.base)
}

spec fn listed(base: Int?) -> [Int] {
  if base is some(number) { [number] } else { [] }
}
