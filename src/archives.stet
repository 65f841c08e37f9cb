// Replays whole game files into one set of splits.
part proofs/archives

import ./baseball { Player }
import ./games { Credit, Event, Game }
import ./impossible { Impossible }
import ./notation { Entry, Malformed }
import ./splits { Batch, Role, Splits }
import ./teams { Lineup, Team }

pub table Misplaced | message: Str {
  needs_game        | "expected a game line"
  needs_away        | "expected the away lineup"
  needs_home        | "expected the home lineup"
  needs_end         | "the game under way has no end line"
  repeated_game     | "a game with this ID has already been counted"
}

pub type Problem = malformed(Malformed) | misplaced(Misplaced) | impossible(Impossible)

pub fn Problem.message(self) -> Text {
  match self {
    :malformed(reason) => reason.message
    :misplaced(reason) => reason.message
    :impossible(reason) => reason.full_message()
  }
}

pub data BadLine { line_number: Int, problem: Problem }

pub type Archive { pub readonly splits: Splits, game_ids: Set<Text> }
  claim @splits.has_all_through_start()

pub fn Archive.new() -> Archive {
  claim result.game_ids.is_empty()
  claim every role: Role, player: Player { result.splits.breakdown(role, player) is none }

  Archive { splits: Splits(), game_ids: Set() }
}

// What a file adds, which waits here until all of it is accepted.
type Pending { credits: Batch = Batch(), game_ids: Set<Text> = Set() }

// How far a file has got.
type Stage =
  | between_games
  | named(id: Text)
  | has_away(id: Text, away: Lineup)
  | playing(id: Text, game: Game)

// A file counts whole or not at all. It's refused at its first bad line.
pub fn Archive.add_file(edit self, contents: [u8]) fails BadLine {
  spec whole = replayed(old @game_ids, without_last_ending(contents).parts('\n'))

  // A file is accepted unless it has a bad line, or stops partway through a game.
  claim succeeds == (whole.stage is :between_games)
  claim if fails { identical(self, old self) }

  // Each credit of each of its games counts once, and nothing else counts.
  claim if succeeds { @splits.is_sum_of(old @splits, whole.counted) }
  claim if succeeds {
    every id: Text {
      @game_ids.has(id) == ((old @game_ids).has(id) or whole.ended.has(id))
    }
  }

  pending = read_file(@game_ids, contents)
  @splits.add_batch(pending.credits)
  @game_ids.add_all(pending.game_ids)
}

fn read_file(earlier_ids: Set<Text>, contents: [u8]) -> Pending {
  spec lines = without_last_ending(contents).parts('\n')
  spec whole = replayed(earlier_ids, lines)
  claim succeeds == (whole.stage is :between_games)
  claim if succeeds { holds_just(result, whole) }
  claim if succeeds {
    every credit in result.credits.added { credit.has_passed_start() }
  }

  var pending = Pending {}, stage = Stage.between_games, line_number = 0
  for line in without_last_ending(contents).split('\n') {
    spec so_far = replayed(earlier_ids, lines[..line_number])

    invariant 0 <= line_number <= lines.size and _rest.remaining() == lines[line_number..]
    invariant is_at(stage, so_far.stage)
    invariant holds_just(pending, so_far)
    invariant every credit in pending.credits.added { credit.has_passed_start() }

    line_number += 1
    prove lines[..line_number][..line_number - 1] == lines[..line_number - 1]
    prove identical(
      replayed(earlier_ids, lines[..line_number]),
      after_line(earlier_ids, so_far, line),
    )
    pending.read_line(earlier_ids, edit stage, line) catch e {
      problem: Problem = match e {
        Malformed(reason) => :malformed(reason)
        Misplaced(reason) => :misplaced(reason)
        Impossible(reason) => :impossible(reason)
      }

      prove replayed(earlier_ids, lines[..line_number]).stage is :stopped
      proof stays_stopped(earlier_ids, lines, line_number)
      fail BadLine { line_number, problem }
    }
  }

  // Without this, a file that was cut short would pass for a whole one.
  if stage is not :between_games {
    fail BadLine { line_number, problem: :misplaced(:needs_end) }
  }

  pending
}

fn without_last_ending(contents: [u8]) -> [u8] { contents.strip_suffix("\n") else contents }

fn Pending.read_line(edit self, earlier_ids: Set<Text>, edit stage: Stage, line: [u8]) {
  entry = notation.parse_line(line) else return
  match edit stage {
    :between_games => {
      :game(id) = entry else fail Misplaced.needs_game
      if earlier_ids.has(id) or @game_ids.has(id) { fail Misplaced.repeated_game }
      stage = :named(id)
    }
    :named(id) => {
      :lineup(:away, away) = entry else fail Misplaced.needs_away
      _ = Team(away)  // So that a fault in this lineup is reported on its own line.
      stage = :has_away(id, away)
    }
    :has_away(id, away) => {
      :lineup(:home, home) = entry else fail Misplaced.needs_home
      stage = :playing(id, Game(away, home))
    }
    :playing(id, game) => match entry {
      :event(event) => if game.apply(event) is some(credit) { @credits.add(credit) }
      :end => {
        @game_ids.add(id)
        stage = :between_games
      }
      :game(_) | :lineup(_, _) => fail Misplaced.needs_end
    }
  }
}

// The rest of this file says what a file's lines amount to, for the claims. It takes the parser's
// and the game's answers as they come.
spec type ReplayStage =
  | between_games
  | named(id: Text)
  | has_away(id: Text, away: Lineup)
  | playing(id: Text, game: Game)
  | stopped  // By a bad line.

// `ended` has the IDs of the games that have reached their end lines, and `counted` every credit so
// far.
spec data Replay { stage: ReplayStage, ended: List<Text>, counted: List<Credit> }

spec fn replayed(earlier_ids: Set<Text>, lines: [[u8]]) -> Replay {
  last = lines.last() else return Replay { stage: :between_games, ended: [], counted: [] }
  after_line(earlier_ids, replayed(earlier_ids, lines[..lines.size - 1]), last)
}

spec fn after_line(earlier_ids: Set<Text>, replay: Replay, line: [u8]) -> Replay {
  stopped = Replay { ..replay, stage: :stopped }
  parsed = try_parse(line) else return stopped
  entry = parsed.entry else return replay
  match (replay.stage, entry) {
    (:between_games, :game(id)) if not earlier_ids.has(id) and not replay.ended.has(id) => Replay {
      ..replay,
      stage: :named(id),
    }
    (:named(id), :lineup(:away, away)) if away.has_no_repeats() => Replay {
      ..replay,
      stage: :has_away(id, away),
    }
    (:has_away(id, away), :lineup(:home, home)) if try_start(away, home) is some(game) => Replay {
      ..replay,
      stage: :playing(id, game),
    }
    (:playing(id, game), :event(event))
      if try_apply(game, event) is some((next, credit)) => Replay {
        ..replay,
        stage: :playing(id, next),
        counted: if credit is some(given) { replay.counted + [given] } else { replay.counted },
      }
    (:playing(id, _), :end) => Replay {
      ..replay,
      stage: :between_games,
      ended: replay.ended + [id],
    }
    else => stopped
  }
}

spec fn holds_just(pending: Pending, replay: Replay) -> Bool {
  pending.credits.added == replay.counted
    and every id: Text { pending.game_ids.has(id) == replay.ended.has(id) }
}

spec fn is_at(stage: Stage, expected: ReplayStage) -> Bool {
  match (stage, expected) {
    (:between_games, :between_games) => true
    (:named(id), :named(other)) => id == other
    (:has_away(id, away), :has_away(other, lineup)) => id == other and away == lineup
    (:playing(id, game), :playing(other, same)) => id == other and identical(game, same)
    else => false
  }
}

data Parsed { entry: Entry? }

// A spec function can't make a call that edits or may not return, so it goes through these three.
fn try_parse(line: [u8]) -> Parsed? {
  Parsed { entry: notation.parse_line(line) catch _ { return none } }
}

fn try_start(away: Lineup, home: Lineup) -> Game? {
  Game(away, home) catch _ { return none }
}

fn try_apply(take game: Game, event: Event) -> (Game, Credit?)? {
  credit = game.apply(event) catch _ { return none }
  (game, credit)
}
