// Replays one game's events, and says who is credited with each.
import ./baseball { Call, Count, Matchup, Outcome, Player }
import ./impossible { Impossible }
import ./runners { Bases, Field, Move }
import ./situations { Situation, Trail }
import ./teams { Lineup, Team }
import ./turns { Departure, Stakes, Turn }

pub type Side = away | home

pub fn Side.other(self) -> Side {
  if self == :away { :home } else { :away }
}

pub data Half { inning: Int, batting: Side }

pub type Event =
  | half_inning(half: Half, has_automatic_runner: Bool)  // That runner starts on second.
  | play(call: Call, moves: List<Move>)
  | runners(moves: List<Move>)  // Between pitches, as on a pickoff or a balk.
  | substitution(side: Side, leaving: Player, entering: Player)
  | pitching_change(side: Side, entering: Player)
  | count(count: Count)  // Where the count now stands, after pitches that weren't written down.
  | at_bat(batter: Player, pitcher: Player?)  // A check of who is there now.

pub data Appearance { outcome: Outcome, charged: Matchup }

// What one play adds to the statistics.
pub data Credit {
  situation: Situation,            // From just before the play.
  pitch: Matchup?,                 // Who saw and threw the pitch, if there was one.
  appearance: Appearance?,         // The plate appearance, if the play completed one.
  earlier: Trail = Trail.empty(),  // What the turn had passed through before the play.
}

// Returns what the turn has passed through, up to and including this play.
pub fn Credit.trail(self) -> Trail {
  claim every other: Situation {
    result.has(other) == (@earlier.has(other) or other == @situation)
  }

  @earlier.plus(@situation)
}

pub spec fn Credit.has_passed_start(self) -> Bool { @trail().meets(:count(Count {})) }

pub type Game {
  pub readonly away: Team,
  pub readonly home: Team,
  pub readonly half: Half = Half { inning: 1, batting: :away },  // Between halves, the next one.
  pub readonly field: Field? = none,                             // It's none between halves.
  pub readonly turn: Turn = Turn {},
  stakes: Stakes = Stakes(),
}
  // No count, trail or departed player is carried into the next half-inning.
  claim if @field is none { @turn == Turn {} }
  // A turn that has left 0-0 has passed through it.
  claim @turn.count == Count {} or @turn.trail.meets(:count(Count {}))
  // Nobody plays for both teams at once.
  claim not @home.is_playing(@away.pitcher)
    and every player in @away.order { not @home.is_playing(player) }
  // The stakes name the players whom the turn would charge, and neither is facing himself.
  claim @stakes.follow_from(@turn)
  claim match @half.batting {
    :away => @stakes.strikeout != @home.pitcher and @stakes.walk != @away.batter()
    :home => @stakes.strikeout != @away.pitcher and @stakes.walk != @home.batter()
  }

pub fn Game.new(away: Lineup, home: Lineup) -> Game fails Impossible {
  claim succeeds == (away.has_no_repeats() and home.has_no_repeats() and are_apart(away, home))
  claim if succeeds {
    result.field is none and result.half == Half { inning: 1, batting: :away }
  }

  claim if succeeds {
    starts_with(result.away, away) and starts_with(result.home, home)
  }

  away_team = Team(away)
  home_team = Team(home)
  if home_team.is_playing(away.pitcher) or away.order.any(player => home_team.is_playing(player)) {
    fail Impossible.on_both_teams
  }

  Game { away: away_team, home: home_team }
}

pub fn Game.team(self, side: Side) -> read Team {
  claim identical(result, match side {
    :away => @away
    :home => @home
  })

  if side == :away { @away } else { @home }
}

pub fn Game.matchup(self) -> Matchup {
  claim result == match @half.batting {
    :away => Matchup { batter: @away.order[@away.due_up], pitcher: @home.pitcher }
    :home => Matchup { batter: @home.order[@home.due_up], pitcher: @away.pitcher }
  }

  Matchup { batter: @team(@half.batting).batter(), pitcher: @team(@half.batting.other()).pitcher }
}

// Only a play gives a credit.
pub fn Game.apply(edit self, event: Event) -> Credit? fails Impossible {
  // Just the impossible events are refused, and they change nothing.
  claim succeeds == is_possible(old self, event)
  claim if keeps_play_going(old self, event) { succeeds }
  claim if fails { identical(self, old self) }

  // A play is credited to the right players, in the right rows.
  claim if succeeds { is_right_credit(old self, event, result) }
  claim if succeeds and result is some(credit) { nobody_faces_himself(credit) }
  claim if succeeds and result is some(credit) { credit.has_passed_start() }

  // Until the turn or the half-inning is over, the turn forgets nothing and its count never falls.
  claim if succeeds { is_right_turn(old self, event, self) }
  claim if succeeds and result?.appearance is none and @field is not none {
    @turn.count.balls >= old @turn.count.balls and @turn.count.strikes >= old @turn.count.strikes
  }

  // The runners, the half-innings and the batting orders move on as they should.
  claim if succeeds { is_right_field(old @field, old @turn.count, event, @field) }
  claim if succeeds { is_right_half(old self, self) }
  claim if succeeds { is_right_due_up(old self, result, self) }

  // The teams change only as the event says, and a player who has left the game stays out.
  claim if succeeds { are_right_teams(old self, event, self) }
  claim nobody_comes_back(old self, self)

  // Giving the count credits nobody, and touches only the turn, or nothing if it stood there
  // already.
  claim if succeeds and event is :count(count) {
    result is none
      and identical(self, Game { ..old self, turn: @turn })
      and (count != old @turn.count or @turn == old @turn)
  }

  // A check passes only for the players who are there, and credits nobody and changes nothing.
  claim if succeeds and event is :at_bat(batter, pitcher) {
    result is none
      and identical(self, old self)
      and batter == @matchup().batter
      and (pitcher is none or pitcher == @matchup().pitcher)
  }

  match event {
    :half_inning(half, has_automatic_runner) => @begin_half(half, has_automatic_runner)
    :play(call, moves) => return @play(call, moves)
    :runners(moves) => @settle(@field_in_play().after(none, moves))
    :substitution(side, leaving, entering) => @substitute(side, leaving, entering)
    :pitching_change(side, entering) => @change_pitcher(side, entering)
    :count(count) => @skip_to(count)
    :at_bat(batter, pitcher) => @check_players(batter, pitcher)
  }

  none
}

fn Game.begin_half(edit self, half: Half, has_automatic_runner: Bool) {
  if @field is not none { fail Impossible.half_not_over }
  if half != @half { fail Impossible.wrong_half }
  @field = Field { bases: Bases { second: has_automatic_runner } }
}

fn Game.play(edit self, call: Call, moves: [Move]) -> Credit {
  field = @field_for_pitch()
  progress = @turn.count.after(call)
  outcome = if progress is :ends(ending) { some(ending) } else { none }
  next_field = field.after(outcome, moves, call.is_ball_dead())

  matchup = @matchup()
  credit = Credit {
    situation: Situation { count: @turn.count, bases: field.bases },
    pitch: if call.is_pitch() { matchup } else { none },
    appearance: outcome.map(ending => {
      Appearance { outcome: ending, charged: @turn.charged(ending, matchup) }
    }),
    earlier: @turn.trail,
  }

  if progress is :continues(count) {
    @turn.count = count
    @turn.trail = credit.trail()
  } else {
    @turn.start_fresh(edit @stakes)
    edit batting = if @half.batting == :away { @away } else { @home }
    batting.call_next_batter()
  }

  @settle(next_field)
  credit
}

// Takes the field as a play left it, which is none after the third out. An unfinished turn is then
// dropped, and since the order hasn't moved, its batter leads off his team's next inning.
fn Game.settle(edit self, field: Field?) {
  @field = field
  if field is none {
    @turn.start_fresh(edit @stakes)
    @half = match @half.batting {
      :away => Half { inning: @half.inning, batting: :home }
      :home => Half { inning: @half.inning + 1, batting: :away }
    }
  }
}

fn Game.substitute(edit self, side: Side, leaving: Player, entering: Player) {
  if @team(side.other()).is_playing(entering) { fail Impossible.on_both_teams }
  is_at_bat = @field is not none and side == @half.batting and leaving == @team(side).batter()
  if is_at_bat and @stakes.walk == entering { fail Impossible.faces_himself }
  edit team = if side == :away { @away } else { @home }
  team.substitute(leaving, entering)
  if is_at_bat { @turn.add_departed_batter(edit @stakes, leaving) }
}

fn Game.change_pitcher(edit self, side: Side, entering: Player) {
  if @team(side.other()).is_playing(entering) { fail Impossible.on_both_teams }
  if side != @half.batting and @stakes.strikeout == entering { fail Impossible.faces_himself }
  leaving = @team(side).pitcher
  edit team = if side == :away { @away } else { @home }
  team.change_pitcher(entering)
  if @field is not none and side != @half.batting and entering != leaving {
    @turn.add_departed_pitcher(edit @stakes, leaving)
  }
}

fn Game.skip_to(edit self, count: Count) {
  field = @field_for_pitch()
  if count.balls < @turn.count.balls or count.strikes < @turn.count.strikes {
    fail Impossible.count_goes_down
  }

  // The turn has passed through the count that it leaves, even if no call was written there.
  if count != @turn.count {
    @turn.trail = @turn.trail.plus(Situation { count: @turn.count, bases: field.bases })
  }

  @turn.count = count
}

// If several things are wrong, the order of these checks decides which reason is given.
fn Game.check_players(self, batter: Player, pitcher: Player?) {
  if @field is none { fail Impossible.between_innings }
  actual = @matchup()
  if batter != actual.batter { fail Impossible.wrong_batter(actual.batter) }
  if pitcher is some(named) {
    @check_has_pitcher()
    if named != actual.pitcher { fail Impossible.wrong_pitcher(actual.pitcher) }
  }
}

fn Game.field_for_pitch(self) -> Field {
  field = @field_in_play()
  @check_has_pitcher()
  field
}

fn Game.field_in_play(self) -> Field { @field else fail Impossible.between_innings }

fn Game.check_has_pitcher(self) {
  if @team(@half.batting.other()).needs_pitcher { fail Impossible.needs_pitcher }
}

// The rest of this file states the rules for the claims, and never runs. It's written apart from
// the code above, so that one slip can't change both.

spec fn are_apart(away: Lineup, home: Lineup) -> Bool {
  away.pitcher != home.pitcher
    and not home.order.has(away.pitcher)
    and every player in away.order { player != home.pitcher and not home.order.has(player) }
}

spec fn starts_with(team: Team, lineup: Lineup) -> Bool {
  team.order == lineup.order
    and team.pitcher == lineup.pitcher
    and not team.needs_pitcher
    and team.due_up == 0
    and every player: Player { not team.has_replaced(player) }
}

spec fn is_possible(game: Game, event: Event) -> Bool {
  involves_pitcher = event is :play(_, _) | :count(_) | :at_bat(_, some(_))
  if involves_pitcher and fielders(game).needs_pitcher { return false }
  match event {
    :half_inning(half, _) => game.field is none and half == game.half
    :play(call, moves) => game.field is some(field)
      and field.allows(outcome_of(game.turn.count, call), moves, call.is_ball_dead())
    :runners(moves) => game.field is some(field) and field.allows(none, moves, false)
    :substitution(side, leaving, entering) => game.team(side).allows_substitution(leaving, entering)
      and not is_opponent(game, side, entering)
      and not (side == game.half.batting
        and leaving == game.matchup().batter
        and entering == game.turn.charged(:walk, game.matchup()).pitcher)
    :pitching_change(side, entering) => game.team(side).allows_pitcher(entering)
      and not is_opponent(game, side, entering)
      and not (side != game.half.batting
        and entering == game.turn.charged(:strikeout, game.matchup()).batter)
    :count(count) => game.field is not none
      and count.balls >= game.turn.count.balls
      and count.strikes >= game.turn.count.strikes
    :at_bat(batter, none) => game.field is not none and batter == game.matchup().batter
    :at_bat(batter, some(pitcher)) => game.field is not none
      and game.matchup() == Matchup { batter, pitcher }
  }
}

spec fn fielders(game: Game) -> Team {
  if game.half.batting == :away { game.home } else { game.away }
}

spec fn is_opponent(game: Game, side: Side, player: Player) -> Bool {
  if side == :away { game.home.is_playing(player) } else { game.away.is_playing(player) }
}

// Whatever the count and the runners, a turn can always go on, and can always be completed.
// At most it waits for a pitching change, and one that keeps the same man is then accepted.
spec fn keeps_play_going(game: Game, event: Event) -> Bool {
  if fielders(game).needs_pitcher {
    event == :pitching_change(game.half.batting.other(), fielders(game).pitcher)
  } else {
    game.field is not none and event is :play(call, []) and call is :ball | :strike | :foul | :out
  }
}

spec fn is_right_credit(before: Game, event: Event, given: Credit?) -> Bool {
  :play(call, _) = event else return given is none
  credit = given else return false
  credit.situation.count == before.turn.count
    and credit.situation.bases == before.field?.bases
    and credit.earlier == before.turn.trail
    and credit.pitch == (if call.is_pitch() { before.matchup() } else { none })
    and match before.turn.count.after(call) {
      :continues(_) => credit.appearance is none
      :ends(outcome) => credit.appearance is some(appearance)
        and appearance.outcome == outcome
        and appearance.charged == before.turn.charged(outcome, before.matchup())
    }
}

// Nobody is both the batter and the pitcher of one pitch or one result.
spec fn nobody_faces_himself(credit: Credit) -> Bool {
  not (credit.pitch is some(pitch) and pitch.batter == pitch.pitcher)
    and not (credit.appearance?.charged is some(charged) and charged.batter == charged.pitcher)
}

// Until it's over, the turn remembers each batter and pitcher who leaves it, and the situation
// before each of its calls and before each new count that it's given, and nothing else.
spec fn is_right_turn(before: Game, event: Event, after: Game) -> Bool {
  if after.field is none { return after.turn == Turn {} }
  if event is :play(call, _) {
    :continues(count) = before.turn.count.after(call) else return after.turn == Turn {}
    field = before.field else return false
    trail = before.turn.trail.plus(Situation { count: before.turn.count, bases: field.bases })
    return after.turn == Turn { ..before.turn, count, trail }
  }

  if event is :count(count) {
    field = before.field else return false
    trail = if count != before.turn.count {
      before.turn.trail.plus(Situation { count: before.turn.count, bases: field.bases })
    } else {
      before.turn.trail
    }

    return after.turn == Turn { ..before.turn, count, trail }
  }

  Matchup { batter, pitcher } = before.matchup()
  count = before.turn.count
  batter_leaves =
    event is :substitution(side, leaving, _) and side == before.half.batting and leaving == batter
  pitcher_leaves =
    event is :pitching_change(team, named) and team != before.half.batting and named != pitcher
  after.turn.count == count
    and after.turn.trail == before.turn.trail
    and after.turn.departed_batters
      == before.turn.departed_batters
        + (if batter_leaves { [Departure { player: batter, count }] } else { [] })
    and after.turn.departed_pitchers
      == before.turn.departed_pitchers
        + (if pitcher_leaves { [Departure { player: pitcher, count }] } else { [] })
}

// A half-inning starts with no outs, and goes on until a play or a runner makes the third.
spec fn is_right_field(before: Field?, count: Count, event: Event, after: Field?) -> Bool {
  match event {
    :half_inning(_, has_runner) => after == Field { bases: Bases { second: has_runner }, outs: 0 }
    :play(call, moves) =>
      before is some(field) and field.leads_to(outcome_of(count, call), moves, after)
    :runners(moves) => before is some(field) and field.leads_to(none, moves, after)
    :substitution(_, _, _) | :pitching_change(_, _) | :count(_) | :at_bat(_, _) => after == before
  }
}

spec fn outcome_of(count: Count, call: Call) -> Outcome? {
  if count.after(call) is :ends(outcome) { outcome } else { none }
}

// When a half-inning ends, the other side bats next, and the bottom half also ends the inning.
spec fn is_right_half(before: Game, after: Game) -> Bool {
  if before.field is none or after.field is not none { return after.half == before.half }
  after.half.batting != before.half.batting
    and after.half.inning == before.half.inning + (if before.half.batting == :home { 1 } else { 0 })
}

// A team's order moves on only when it completes a turn, so an interrupted batter bats again.
spec fn is_right_due_up(before: Game, given: Credit?, after: Game) -> Bool {
  every side: Side {
    after.team(side).due_up
      == if side == before.half.batting and given?.appearance is not none {
        (before.team(side).due_up + 1) % 9
      } else {
        before.team(side).due_up
      }
  }
}

spec fn are_right_teams(before: Game, event: Event, after: Game) -> Bool {
  every side: Side {
    is_right_lineup(side, before.team(side), event, after.team(side))
      and remembers_replaced(side, before.team(side), event, after.team(side))
      and after.team(side).needs_pitcher == needs_pitcher_after(side, before.team(side), event)
  }
}

// A replacement takes over the role of the player who left, and no other role changes hands.
spec fn is_right_lineup(side: Side, before: Team, event: Event, after: Team) -> Bool {
  pitcher = if event is :pitching_change(team, reliever) and team == side {
    reliever
  } else {
    before.pitcher
  }

  after.pitcher == pitcher and every slot in 0..9 {
    after.order[slot] == match event {
      :substitution(team, leaving, entering) if team == side and leaving == before.order[slot] =>
        entering
      else => before.order[slot]
    }
  }
}

// A team remembers each player whom it replaces, and nobody else, so that he can't come back.
spec fn remembers_replaced(side: Side, before: Team, event: Event, after: Team) -> Bool {
  every player: Player {
    after.has_replaced(player)
      == (before.has_replaced(player) or match event {
        :substitution(team, leaving, _) => team == side and player == leaving
        :pitching_change(team, _) => team == side and player == before.pitcher
        else => false
      })
  }
}

// A team needs a pitcher from when its own is taken out of the order until its next pitching
// change.
spec fn needs_pitcher_after(side: Side, before: Team, event: Event) -> Bool {
  match event {
    :substitution(team, leaving, _) if team == side and leaving == before.pitcher => true
    :pitching_change(team, _) if team == side => false
    else => before.needs_pitcher
  }
}

spec fn nobody_comes_back(before: Game, after: Game) -> Bool {
  every side: Side, player: Player {
    if before.team(side).has_replaced(player) and not before.team(side).is_playing(player) {
      not after.team(side).is_playing(player)
    }
  }
}
