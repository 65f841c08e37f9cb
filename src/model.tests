// Plays random games with a plain scorekeeper that's written from the spec, and compares its
// figures with those that the library gets from the same game's file.
import random
import ./archives { Archive }
import ./baseball { Outcome }
import ./splits { Role }
import ./stats { Stat }

const sides: List<Text> = ["away", "home"]

// Names a figure, as in "batter away3 1-2 [true, false, false] strikeout".
type Figures = Map<Text, Int>

// The teams are numbered 0 and 1, and so is everything that's kept for each.
type Scorekeeper {
  file: Text = "game g\n",
  figures: Figures = Map(),
  orders: List<List<Text>> = [],
  pitchers: List<Text> = [],
  turns_taken: [Int; 2] = [0, 0],
  halves: Int = 0,
  outs: Int = 0,
  bases: [Bool; 3] = [false; 3],
  balls: Int = 0,
  strikes: Int = 0,
  owns_strikeout: Text? = none,
  owns_walk: Text? = none,
  substitutes: Int = 0,
}

fn Scorekeeper.new() -> Scorekeeper {
  var keeper = Scorekeeper {}
  for side in sides {
    order = List.filled_by(9, slot => "{side}{slot}")
    keeper.file += "{side} {order.join(" ")} pitcher {order[8]}\n"
    keeper.pitchers.push(order[8])
    keeper.orders.push(order)
  }

  keeper.file += "top 1\n"
  keeper
}

fn Scorekeeper.batting(self) -> Int { @halves % 2 }

fn Scorekeeper.slot(self) -> Int { @turns_taken[@batting()] % 9 }

fn Scorekeeper.note(edit self, what: Str) {
  batter = @orders[@batting()][@slot()]
  pitcher = @pitchers[1 - @batting()]
  charged_batter = if what == "strikeout" { @owns_strikeout else batter } else { batter }
  charged_pitcher = if what == "walk" { @owns_walk else pitcher } else { pitcher }
  place = "{@balls}-{@strikes} {@bases}"
  names = ["batter {charged_batter}", "pitcher {charged_pitcher}"]
  for name in names { @figures.increment("{name} {place} {what}") }
}

fn Scorekeeper.start_fresh(edit self) {
  @balls = 0
  @strikes = 0
  @owns_strikeout = none
  @owns_walk = none
}

fn Scorekeeper.complete(edit self, outcome: Str) {
  @note(outcome)
  @turns_taken[@batting()] += 1
  @start_fresh()
  match outcome {
    "strikeout" | "out" => @outs += 1
    "home_run" => @bases = [false; 3]
    else => if @bases.find(false) is some(open) { @bases[open] = true }
  }
}

// The lead runner, if there is one, is thrown out or takes a base.
fn Scorekeeper.run(edit self, is_out: Bool) {
  lead = @bases.find_last_where(is_held => is_held) else return
  @file += " {lead + 1}" + if is_out { "x" } else { ["-2", "-3", "-H"][lead] }
  @bases[lead] = false
  if is_out { @outs += 1 } else if lead < 2 { @bases[lead + 1] = true }
}

fn Scorekeeper.pitch(edit self, call: Str, has_runner_going: Bool, is_out: Bool) {
  @file += call
  @note("pitch")
  match call {
    "ball" if @balls == 3 => @complete("walk")
    "strike" if @strikes == 2 => @complete("strikeout")
    "foul" => @strikes = min(@strikes + 1, 2)
    "ball" | "strike" => {
      if call == "ball" { @balls += 1 } else { @strikes += 1 }
      if has_runner_going { @run(is_out) }
    }
    else => @complete(call)
  }
}

fn Scorekeeper.new_player(edit self) -> Text {
  @substitutes += 1
  "substitute{@substitutes}"
}

fn Scorekeeper.replace_batter(edit self, team: Int, slot: Int) {
  entering = @new_player()
  leaving = replace(edit @orders[team][slot], entering)
  @file += "sub {sides[team]} {leaving} {entering}"
  if team == @batting() and slot == @slot() and @strikes == 2 and @owns_strikeout is none {
    @owns_strikeout = leaving
  }
}

fn Scorekeeper.replace_pitcher(edit self, team: Int) {
  entering = @new_player()
  leaving = replace(edit @pitchers[team], entering)
  @file += "pitcher {sides[team]} {entering}"
  if team != @batting() and @balls >= 2 and @balls > @strikes and @owns_walk is none {
    @owns_walk = leaving
  }
}

// Substitutions and runners' outs are far commoner here than in real games, so that they overlap.
fn Scorekeeper.take_step(edit self, edit rng: random.Rng) {
  match rng.below(20) {
    0 | 1 => @replace_batter(@batting(), @slot())
    2 => @replace_batter(rng.below(2), rng.below(9))
    3..=5 => @replace_pitcher(rng.below(2))
    6 => @pitch(["out", "out", "home_run", "hit_by_pitch"][rng.below(4)], false, false)
    7 if @bases.has(true) => {
      @file += "runners"
      @run(rng.below(2) == 0)
    }
    else => {
      call = ["ball", "ball", "ball", "strike", "foul"][rng.below(5)]
      @pitch(call, rng.below(8) == 0, rng.below(2) == 0)
    }
  }

  @file += "\n"
  if @outs == 3 {
    @halves += 1
    @outs = 0
    @bases = [false; 3]
    @start_fresh()
    @file += "{["top", "bottom"][@batting()]} {@halves / 2 + 1}\n"
  }
}

fn library_figures(file: Str, players: [Text]) -> Figures {
  var archive = Archive(), figures: Figures = Map()
  archive.add_file(file)
  stats = [Stat.pitch] + Outcome.all.map(outcome => Stat.result(outcome))
  for player in players {
    for role in Role.all {
      breakdown = archive.splits.breakdown(role, player) else continue
      for situation, line in breakdown.by_situation {
        bases = [situation.bases.first, situation.bases.second, situation.bases.third]
        place = "{situation.count.balls}-{situation.count.strikes} {bases}"
        for stat in stats.filter(stat => line.count(stat) > 0) {
          what = if stat is :result(outcome) { outcome.name } else { "pitch" }
          figures["{role.name} {player} {place} {what}"] = line.count(stat)
        }
      }
    }
  }

  figures
}

test "the library agrees with a plain scorekeeper" {
  var rng = random.new(each(0..100)), keeper = Scorekeeper()
  starters = keeper.orders.flat_map(order => order)
  for _ in 0..600 { keeper.take_step(edit rng) }
  players = starters + List.filled_by(keeper.substitutes, index => "substitute{index + 1}")
  expect library_figures(keeper.file + "end\n", players) == keeper.figures
}
