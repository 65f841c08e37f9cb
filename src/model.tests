// Plays random games with a plain scorekeeper that's written from the spec, and compares its
// figures with those that the library gets from the same game's file.
import random
import ./archives { Archive, BadLine }
import ./baseball { Call, Outcome }
import ./helpers { archive_of }
import ./runners { Bases }
import ./situations { Grouping, Row }
import ./splits { Breakdown, Role }
import ./stats { Line, Stat }

const sides: List<Text> = ["away", "home"]

// Names a figure, as in "batter away3 1-2 [true, false, false] strikeout".
type Figures = Map<Text, Int>

// The teams are numbered 0 and 1, and so is everything that's kept for each.
type Scorekeeper {
  file: Text = "",
  figures: Figures = Map(),
  // The same by row, as in "batter away3 through Two strikes strikeout".
  row_figures: Figures = Map(),
  rows_passed: Set<Text> = Set(),
  orders: List<List<Text>> = [],
  pitchers: List<Text> = [],
  owes_pitcher_line: [Bool; 2] = [false; 2],
  turns_taken: [Int; 2] = [0, 0],
  games: Int = 0,
  halves: Int = 0,
  is_half_under_way: Bool = false,
  has_automatic_runner: Bool = false,
  outs: Int = 0,
  bases: [Bool; 3] = [false; 3],
  balls: Int = 0,
  strikes: Int = 0,
  owns_strikeout: Text? = none,
  owns_walk: Text? = none,
  substitutes: Int = 0,
  // What has happened in a turn that a departed player had a stake in.
  overlaps: Set<Text> = Set(),
  // The file's size at each point where a call or a count had to wait for a pitcher line.
  held_up_at: List<Int> = [],
  sightings: List<Sighting> = [],
}

// Who was there when the file had this size. Between halves there's no batter, and while a pitcher
// line is owed there's no pitcher.
type Sighting { size: Int, batter: Text?, pitcher: Text? }

// The batter starts from 0, and home is 4. `unwritten` is where he ends up if the file gives no
// move.
type Runner { from: Int, to: Int, unwritten: Int }

const put_out = -1

fn Scorekeeper.new() -> Scorekeeper {
  var keeper = Scorekeeper {}
  keeper.write_lineups()
  keeper
}

// Each game has the same starters, so that anything left over from the one before would show.
fn Scorekeeper.write_lineups(edit self) {
  @games += 1
  @file += "game {@games}\n"
  for side in sides {
    order = List.filled_by(9, slot => "{side}{slot}")
    @file += "{side} {order.join(" ")} pitcher {order[8]}\n"
    @pitchers.push(order[8])
    @orders.push(order)
  }
}

fn Scorekeeper.begin_next_game(edit self) {
  @witness("a new game")
  self = Scorekeeper {
    file: @file + "end\n",
    figures: @figures,
    row_figures: @row_figures,
    games: @games,
    substitutes: @substitutes,
    overlaps: @overlaps,
    held_up_at: @held_up_at,
    sightings: @sightings,
  }

  @write_lineups()
}

fn Scorekeeper.begin_half(edit self, has_automatic_runner: Bool) {
  @file += "{["top", "bottom"][@batting()]} {@halves / 2 + 1}"
  if has_automatic_runner { @file += " runner" }
  @is_half_under_way = true
  @has_automatic_runner = has_automatic_runner
  @bases[1] = has_automatic_runner
}

fn Scorekeeper.batting(self) -> Int { @halves % 2 }

fn Scorekeeper.slot(self) -> Int { @turns_taken[@batting()] % 9 }

fn Scorekeeper.end_line(edit self) {
  @file += "\n"
  fielding = 1 - @batting()
  @sightings.push(Sighting {
    size: @file.size,
    batter: if @is_half_under_way { @orders[@batting()][@slot()] } else { none },
    pitcher: if @owes_pitcher_line[fielding] { none } else { @pitchers[fielding] },
  })
}

fn Scorekeeper.note(edit self, what: Str) {
  batter = @orders[@batting()][@slot()]
  pitcher = @pitchers[1 - @batting()]
  charged_batter = if what == "strikeout" { @owns_strikeout else batter } else { batter }
  charged_pitcher = if what == "walk" { @owns_walk else pitcher } else { pitcher }
  situation = "{@balls}-{@strikes} {@bases}"
  names = ["batter {charged_batter}", "pitcher {charged_pitcher}"]
  for name in names {
    @figures.increment("{name} {situation} {what}")
    for row in @rows_now() { @row_figures.increment("{name} within {row} {what}") }
    for row in @rows_passed { @row_figures.increment("{name} through {row} {what}") }
  }
}

fn Scorekeeper.rows_now(self) -> List<Text> {
  var rows: List<Text> = ["{@balls}-{@strikes} {@bases}", "{@balls}-{@strikes}", "{@bases}"]
  rows.push(["Pitcher ahead", "Even", "Batter ahead"][(@balls - @strikes).sign() + 1])
  if @strikes == 2 { rows.push("Two strikes") }
  rows.push(if @bases.has(true) { "Runners on" } else { "Bases empty" })
  if @bases[1..].has(true) { rows.push("Scoring position") }
  rows
}

fn Scorekeeper.start_fresh(edit self) {
  @balls = 0
  @strikes = 0
  @owns_strikeout = none
  @owns_walk = none
  @rows_passed.clear()
}

fn Scorekeeper.witness(edit self, what: Str) {
  if @owns_strikeout is not none { @overlaps.add("{what} after a batter left") }
  if @owns_walk is not none { @overlaps.add("{what} after a pitcher left") }
}

table base_for(outcome: Str) -> Int {
  "strikeout" or "out" or "sacrifice_bunt" or "sacrifice_fly" => put_out
  "double"   => 2
  "triple"   => 3
  "home_run" => 4
  else       => 1
}

// Returns the batter, if his turn is over, and then the runners, with the lead runner last.
fn Scorekeeper.runners(self, outcome: Text?) -> List<Runner> {
  var runners = List<Runner>()
  if outcome is some(name) {
    runners.push(Runner { from: 0, to: base_for(name), unwritten: base_for(name) })
  }

  for base in 1..=3 {
    if @bases[base - 1] {
      runners.push(Runner { from: base, to: base, unwritten: base })
    }
  }

  runners
}

// Decides where everyone goes on a play. `eagerness` is the chance, in eighths, that the lead
// runner tries for more.
fn Scorekeeper.run(edit self, edit rng: random.Rng, outcome: Text?, eagerness: Int) {
  var runners = @runners(outcome)
  if outcome == "strikeout"
      and eagerness > 0
      and (not @bases[0] or @outs == 2)
      and rng.below(3) == 0 {
    runners[0].to = 1
    @witness("uncaught third strike")
  }

  // Each runner goes far enough to make room for the one behind him.
  var behind = 0
  for edit runner in runners {
    if runner.to == put_out { continue }
    runner.to = min(max(runner.to, behind + 1), 4)
    behind = runner.to
    if outcome is some("walk" | "hit_by_pitch" | "interference" | "home_run") {
      runner.unwritten = runner.to
    }
  }

  outs = @outs + runners.count(runner => runner.to == put_out)
  if edit runners.last() is some(lead) {
    if outcome == "sacrifice_bunt" {
      lead.to += 1
    } else if outcome == "sacrifice_fly" {
      lead.to = 4
    } else if outs < 3 and 1 <= lead.to <= 3 and rng.below(8) < eagerness {
      lead.to = if rng.below(2) == 0 { put_out } else { lead.to + 1 }
      what = if lead.to != put_out {
        "advance"
      } else if outs == 2 {
        "third out"
      } else {
        "early out"
      }

      @witness("runner's {what} {if outcome is none { "partway" } else { "on the last pitch" }}")
    }
  }

  @write_moves(runners)
}

fn Scorekeeper.write_moves(edit self, runners: [Runner]) {
  @bases = [false; 3]
  for runner in runners {
    if runner.to != runner.unwritten {
      @file += " " + ["B", "1", "2", "3"][runner.from]
      @file += if runner.to == put_out { "x" } else { ["-1", "-2", "-3", "-H"][runner.to - 1] }
    }

    if runner.to == put_out { @outs += 1 } else if runner.to < 4 { @bases[runner.to - 1] = true }
  }
}

fn Scorekeeper.wait_for_pitcher(edit self, edit rng: random.Rng) {
  fielding = 1 - @batting()
  if @owes_pitcher_line[fielding] {
    @held_up_at.push(@file.size)
    @name_pitcher(edit rng, fielding)
    @end_line()
  }
}

fn Scorekeeper.play(edit self, edit rng: random.Rng, call: Str) {
  @wait_for_pitcher(edit rng)
  @file += call
  @rows_passed.extend(@rows_now())
  is_thrown = call is not "automatic_ball" | "automatic_strike" | "intentional_walk"
  if is_thrown { @note("pitch") }

  var outcome: Text? = none
  match call {
    "ball" | "automatic_ball" => if @balls < 3 { @balls += 1 } else { outcome = "walk" }
    "strike" | "automatic_strike" => if @strikes < 2 {
      @strikes += 1
    } else {
      outcome = "strikeout"
    }
    "foul" => @strikes = min(@strikes + 1, 2)
    "intentional_walk" => outcome = "walk"
    else => outcome = call
  }

  if outcome is some(name) {
    @note(name)
    @witness("ending on {call}")
    if @has_automatic_runner { @witness("an automatic runner's half") }
  }

  is_live = is_thrown and call is not "foul" | "hit_by_pitch"
  @run(edit rng, outcome, if not is_live { 0 } else if outcome is none { 1 } else { 3 })
  if outcome is not none {
    @turns_taken[@batting()] += 1
    @start_fresh()
  }
}

// The scorer reads the count off the scoreboard, after missing any number of pitches, or none.
fn Scorekeeper.give_count(edit self, edit rng: random.Rng) {
  @wait_for_pitcher(edit rng)
  balls = @balls + rng.below(4 - @balls)
  strikes = @strikes + rng.below(3 - @strikes)
  @file += "count {balls}-{strikes}"
  @witness("a count line")

  // However a turn gets away from a count, it has been there.
  if balls + strikes > @balls + @strikes { @rows_passed.extend(@rows_now()) }
  @balls = balls
  @strikes = strikes
}

// Returns the calls that could end the turn now, whatever the count.
fn Scorekeeper.endings(self) -> List<Text> {
  var calls: List<Text> = [
    "single", "double", "triple", "home_run", "error", "hit_by_pitch", "interference",
    "intentional_walk",
  ]
  if @bases.has(true) { calls.push("fielders_choice") }
  if @bases.has(true) and @outs < 2 { calls.append(["sacrifice_bunt", "sacrifice_fly"]) }
  calls
}

fn Scorekeeper.new_player(edit self) -> Text {
  @substitutes += 1
  "substitute{@substitutes}"
}

fn Scorekeeper.replace_batter(edit self, team: Int, slot: Int) {
  entering = @new_player()
  leaving = replace(edit @orders[team][slot], entering)
  @file += "sub {sides[team]} {leaving} {entering}"
  if leaving == @pitchers[team] { @owes_pitcher_line[team] = true }
  if team == @batting() and slot == @slot() and @strikes == 2 and @owns_strikeout is none {
    @owns_strikeout = leaving
  }
}

// The line may name a new player, one from the order, or the same man if he has just left the
// order.
fn Scorekeeper.name_pitcher(edit self, edit rng: random.Rng, team: Int) {
  was_owed = replace(edit @owes_pitcher_line[team], false)
  if was_owed and rng.below(2) == 0 {
    @file += "pitcher {sides[team]} {@pitchers[team]}"
    @witness("a pitcher staying on")
    return
  }

  fielder = pick(edit rng, @orders[team])
  entering = if fielder != @pitchers[team] and rng.below(2) == 0 { fielder } else { @new_player() }
  leaving = replace(edit @pitchers[team], entering)
  @file += "pitcher {sides[team]} {entering}"
  if team != @batting() and @balls >= 2 and @balls > @strikes and @owns_walk is none {
    @owns_walk = leaving
  }
}

fn pick(edit rng: random.Rng, words: [Text]) -> Text { words[rng.below(words.size)] }

// Substitutions and runners' outs are far commoner here than in real games, so that they overlap.
fn Scorekeeper.take_step(edit self, edit rng: random.Rng, misses_pitches: Bool) {
  match rng.below(20) {
    0 | 1 => @replace_batter(@batting(), @slot())
    2 => {
      team = rng.below(2)
      pitchers_slot = if rng.below(2) == 0 { @orders[team].find(@pitchers[team]) } else { none }
      @replace_batter(team, pitchers_slot else rng.below(9))
    }
    3..=5 => @name_pitcher(edit rng, rng.below(2))
    _ if not @is_half_under_way => @begin_half(rng.below(4) == 0)
    6 => @play(edit rng, if rng.below(3) == 0 { "out" } else { pick(edit rng, @endings()) })
    7 if @bases.has(true) => {
      @file += "runners"
      @run(edit rng, none, 8)
    }
    8 => @play(edit rng, pick(edit rng, ["automatic_ball", "automatic_strike"]))
    9..=11 if misses_pitches => @give_count(edit rng)
    else => @play(edit rng, pick(edit rng, ["ball", "ball", "ball", "strike", "foul"]))
  }

  if @outs == 3 {
    @halves += 1
    @outs = 0
    @bases = [false; 3]
    @start_fresh()
    @is_half_under_way = false
  }

  @end_line()
  if rng.below(300) == 0 { @begin_next_game() }
}

// The files from the first 400 seeds have no count lines.
const first_seed_with_counts = 400
const seed_count = 600

fn scored(seed: Int) -> Scorekeeper {
  var rng = random.new(seed), keeper = Scorekeeper()
  for _ in 0..600 { keeper.take_step(edit rng, seed >= first_seed_with_counts) }
  keeper
}

fn Scorekeeper.players(self) -> List<Text> {
  starters = Scorekeeper().orders.flat_map(order => order)
  starters + List.filled_by(@substitutes, index => "substitute{index + 1}")
}

// Returns the whole file, with each form of the batter line wherever it can go.
fn Scorekeeper.checked_file(self) -> Text {
  var file = "", copied = 0
  for sighting in @sightings {
    batter = sighting.batter else continue
    file += "{@file[copied..sighting.size]}batter {batter}\n"
    if sighting.pitcher is some(pitcher) { file += "batter {batter} pitcher {pitcher}\n" }
    copied = sighting.size
  }

  "{file}{@file[copied..]}end\n"
}

// Gives the scorekeeper's file to the library, and returns the figures in the named lines that
// `lines_of` reads from each player's breakdowns.
fn library_figures(keeper: Scorekeeper, lines_of: fn(Breakdown) -> List<(Text, Line)>) -> Figures {
  archive = archive_of(keeper.file + "end\n")
  var figures: Figures = Map()
  for player in keeper.players() {
    for role in Role.all {
      breakdown = archive.splits.breakdown(role, player) else continue
      for (name, line) in lines_of(breakdown) {
        add_figures(edit figures, "{role.name} {player} {name}", line)
      }
    }
  }

  figures
}

fn situation_lines(breakdown: Breakdown) -> List<(Text, Line)> {
  breakdown.by_situation.map((situation, line) => (name_of_row(:situation(situation)), line))
}

const all_rows = Grouping.all.flat_map(grouping => grouping.rows())

fn row_lines(breakdown: Breakdown) -> List<(Text, Line)> {
  var lines = List<(Text, Line)>()
  for row in all_rows {
    name = name_of_row(row)
    lines.push(("within {name}", breakdown.within(row)))
    lines.push(("through {name}", breakdown.through(row)))
  }

  lines
}

fn name_of_row(row: Row) -> Text {
  match row {
    :situation(situation) =>
      name_of_row(:count(situation.count)) + " " + name_of_row(:bases(situation.bases))
    :count(count) => "{count.balls}-{count.strikes}"
    :bases(Bases { first, second, third }) => "{[first, second, third]}"
    :group(group) => group.title
  }
}

fn add_figures(edit figures: Figures, prefix: Str, line: Line) {
  if line.is_empty() { return }
  stats = [Stat.pitch] + Outcome.all.map(outcome => Stat.result(outcome))
  for stat in stats.filter(stat => line.count(stat) > 0) {
    what = if stat is :result(outcome) { outcome.name } else { "pitch" }
    figures["{prefix} {what}"] = line.count(stat)
  }
}

fn refusal(file: Str) -> Text? {
  _ = archive_of(file) catch bad { return "{bad.line_number}: {bad.problem.message()}" }
  none
}

fn pitches(archive: Archive, role: Role, player: Str) -> Int {
  archive.splits.breakdown(role, player)?.total.count(:pitch) else 0
}

test "the library agrees with a plain scorekeeper" {
  keeper = scored(each(0..seed_count))
  expect library_figures(keeper, situation_lines) == keeper.figures
}

test "the library agrees with the scorekeeper on every row, within it and through it" {
  set_time_limit(120s)
  keeper = scored(each(0..seed_count))
  expect library_figures(keeper, row_lines) == keeper.row_figures
}

test "any call or count in place of a pitcher line that's owed is refused on its line" {
  keeper = scored(each(0..20))
  expect not keeper.held_up_at.is_empty()
  for size in keeper.held_up_at {
    written = keeper.file[..size]
    for line in Call.all.map(call => "{call.name}") + ["count 3-2"] {
      var archive = Archive()
      expect archive.add_file("{written}{line}\nend\n") fails BadLine {
        line_number: written.count("\n") + 1,
        problem: :impossible(:needs_pitcher),
      }
    }
  }
}

test "naming the players who are there, at any point in a turn, changes no figure" {
  keeper = scored(10 * each(0..seed_count / 10))
  expect archive_of(keeper.checked_file()) == archive_of(keeper.file + "end\n")
}

test "naming anyone else is refused on that line, with the reason" {
  keeper = scored(30 * each(0..seed_count / 30))
  for index in 1..keeper.sightings.size by 13 {
    now = keeper.sightings[index]
    written = keeper.file[..now.size]

    // The likeliest wrong names are those that were right a line ago.
    earlier = keeper.sightings[index - 1]
    pitcher = earlier.pitcher else "nobody"
    for batter in [earlier.batter else "nobody", now.batter else "nobody", "nobody"] {
      reason: Text = match (now.batter, now.pitcher) {
        (none, _) => "no half-inning is under way"
        (some(there), _) if there != batter => "someone else is at bat: {there}"
        (_, none) => "a pitcher line is needed, since the pitcher was taken out of the order"
        (_, some(there)) if there != pitcher => "someone else is pitching: {there}"
        else => continue
      }

      expect refusal("{written}batter {batter} pitcher {pitcher}\nend\n")
        == "{written.count("\n") + 1}: {reason}"
    }
  }
}

test "where the players are named, a line that's left out gives nobody another man's pitches" {
  keeper = scored(60 * each(0..seed_count / 60))
  file = keeper.checked_file()
  whole = archive_of(file)
  lines = file.lines()
  for index in 0..lines.size by 11 {
    if lines[index].starts_with("batter") { continue }
    slipped = archive_of((lines[..index] + lines[index + 1..]).join("\n")) catch _ { continue }
    for player in keeper.players() {
      for role in Role.all {
        expect pitches(slipped, role, player) <= pitches(whole, role, player)
      }
    }
  }
}

// Without this, a change to the scorekeeper's odds could leave a case out unnoticed.
test "each kind of play meets each kind of interrupted turn in the scorekeeper's games" {
  var overlaps = Set<Text>()
  for seed in 0..seed_count { overlaps.add_all(scored(seed).overlaps) }

  var plays: List<Text> = [
    "uncaught third strike",
    "an automatic runner's half",
    "a new game",
    "a pitcher staying on",
    "a count line",
  ]
  for call in Call.all {
    if call != :foul { plays.push("ending on {call.name}") }
  }

  for what in ["advance", "early out", "third out"] {
    plays.append(["runner's {what} partway", "runner's {what} on the last pitch"])
  }

  for play in plays {
    expect overlaps.has("{play} after a batter left")
    expect overlaps.has("{play} after a pitcher left")
  }
}
