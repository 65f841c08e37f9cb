// Replays whole game files into one set of splits.
part proofs/archives

import ./baseball { Player }
import ./games { Credit, Event, Game }
import ./impossible { Impossible }
import ./notation { Entry, Malformed }
import ./splits { Role, Splits }
import ./teams { Lineup, Team }

pub table Misplaced | message: Str {
  needs_game        | "expected a game line"
  needs_away        | "expected the away lineup"
  needs_home        | "expected the home lineup"
  needs_end         | "the game under way has no end line"
  repeated_game     | "a game with this ID has already been counted"
}

pub type Problem = malformed(Malformed) | misplaced(Misplaced) | impossible(Impossible)

pub fn Problem.message(self) -> Str {
  match self {
    :malformed(reason) => reason.message
    :misplaced(reason) => reason.message
    :impossible(reason) => reason.message
  }
}

pub data BadLine { line_number: Int, problem: Problem }

pub type Archive { pub readonly splits: Splits, game_ids: Set<Text> }

pub fn Archive.new() -> Archive {
  claim result.game_ids.is_empty()
  claim every role: Role, player: Player { result.splits.breakdown(role, player) is none }

  Archive { splits: Splits(), game_ids: Set() }
}

// How far a file has got. A game's credits wait for its end line, so a bad game adds nothing.
type Stage =
  | between_games
  | named(id: Text)
  | has_away(id: Text, away: Lineup)
  | playing(id: Text, game: Game, credits: List<Credit>)

// Stops at the first bad line. The games that ended before that line stay counted.
pub fn Archive.add_file(edit self, contents: [u8]) fails BadLine {
  spec lines = without_last_ending(contents).parts('\n')
  spec whole = replayed(old @game_ids, lines)

  // Each credit of each game that reached its end line counts once, and nothing else counts.
  claim @splits.is_sum_of(old @splits, whole.counted)
  claim every id: Text {
    @game_ids.has(id) == ((old @game_ids).has(id) or whole.ended.has(id))
  }

  claim if fails { identical(self, old self) }

  // A file is accepted unless it has a bad line, or stops partway through a game.
  claim succeeds == (whole.place is :between_games)

  var stage = Stage.between_games, line_number = 0
  for line in without_last_ending(contents).split('\n') {
    spec so_far = replayed(old @game_ids, lines[..line_number])

    invariant 0 <= line_number <= lines.size and _rest.remaining() == lines[line_number..]
    invariant is_at(stage, so_far.place)
    invariant @splits.is_sum_of(old @splits, so_far.counted)
    invariant every id: Text {
      @game_ids.has(id) == ((old @game_ids).has(id) or so_far.ended.has(id))
    }

    line_number += 1
    prove lines[..line_number][..line_number - 1] == lines[..line_number - 1]
    prove identical(
      replayed(old @game_ids, lines[..line_number]),
      after_line(old @game_ids, so_far, line),
    )
    @read_line(edit stage, line) catch e {
      problem: Problem = match e {
        Malformed(reason) => :malformed(reason)
        Misplaced(reason) => :misplaced(reason)
        Impossible(reason) => :impossible(reason)
      }

      prove replayed(old @game_ids, lines[..line_number]).place is :stopped
      proof stays_stopped(old @game_ids, lines, line_number)
      fail BadLine { line_number, problem }
    }
  }

  // Without this, a file that was cut short would pass for a whole one.
  if stage is not :between_games {
    fail BadLine { line_number, problem: :misplaced(:needs_end) }
  }
}

fn without_last_ending(contents: [u8]) -> [u8] { contents.strip_suffix("\n") else contents }

fn Archive.read_line(edit self, edit stage: Stage, line: [u8]) {
  claim if old stage is :playing(_, _, credits) and stage is :between_games {
    @splits.is_sum_of(old @splits, credits)
  } else {
    identical(@splits, old @splits)
  }

  entry = notation.parse_line(line) else return
  match edit stage {
    :between_games => {
      :game(id) = entry else fail Misplaced.needs_game
      if @game_ids.has(id) { fail Misplaced.repeated_game }
      stage = :named(id)
    }
    :named(id) => {
      :lineup(:away, away) = entry else fail Misplaced.needs_away
      _ = Team(away)  // So that a fault in this lineup is reported on its own line.
      stage = :has_away(id, away)
    }
    :has_away(id, away) => {
      :lineup(:home, home) = entry else fail Misplaced.needs_home
      stage = :playing(id, Game(away, home), [])
    }
    :playing(id, game, credits) => match entry {
      :event(event) => if game.apply(event) is some(credit) { credits.push(credit) }
      :end => {
        @splits.add_all(credits)
        @game_ids.add(id)
        stage = :between_games
      }
      :game(_) | :lineup(_, _) => fail Misplaced.needs_end
    }
  }
}

// The rest of this file says what a file's lines amount to, for the claims. It takes the parser's
// and the game's answers as they come.
spec type Place =
  | between_games
  | named(id: Text)
  | has_away(id: Text, away: Lineup)
  | playing(id: Text, game: Game, credits: List<Credit>)
  | stopped  // By a bad line.

// `ended` has the IDs of the games that have reached their end lines, and `counted` their credits.
spec data Replay { place: Place, ended: List<Text>, counted: List<Credit> }

spec fn replayed(earlier_ids: Set<Text>, lines: [[u8]]) -> Replay {
  last = lines.last() else return Replay { place: :between_games, ended: [], counted: [] }
  after_line(earlier_ids, replayed(earlier_ids, lines[..lines.size - 1]), last)
}

spec fn after_line(earlier_ids: Set<Text>, replay: Replay, line: [u8]) -> Replay {
  stopped = Replay { ..replay, place: :stopped }
  parsed = try_parse(line) else return stopped
  entry = parsed.entry else return replay
  match (replay.place, entry) {
    (:between_games, :game(id)) if not earlier_ids.has(id) and not replay.ended.has(id) => Replay {
      ..replay,
      place: :named(id),
    }
    (:named(id), :lineup(:away, away)) if away.has_no_repeats() => Replay {
      ..replay,
      place: :has_away(id, away),
    }
    (:has_away(id, away), :lineup(:home, home)) if try_start(away, home) is some(game) => Replay {
      ..replay,
      place: :playing(id, game, []),
    }
    (:playing(id, game, credits), :event(event))
      if try_apply(game, event) is some((next, credit)) => Replay {
        ..replay,
        place: :playing(id, next, credits + if credit is some(given) { [given] } else { [] }),
      }
    (:playing(id, _, credits), :end) => Replay {
      place: :between_games,
      ended: replay.ended + [id],
      counted: replay.counted + credits,
    }
    else => stopped
  }
}

spec fn is_at(stage: Stage, place: Place) -> Bool {
  match (stage, place) {
    (:between_games, :between_games) => true
    (:named(id), :named(other)) => id == other
    (:has_away(id, away), :has_away(other, lineup)) => id == other and away == lineup
    (:playing(id, game, credits), :playing(other, same, given)) =>
      id == other and identical(game, same) and credits == given
    else => false
  }
}

data Parsed { entry: Entry? }

// A spec function can't make a call that edits or may not return, so it goes through these three.
fn try_parse(line: [u8]) -> Parsed? {
  Parsed { entry: notation.parse_line(line) catch _ { return none } }
}

fn try_start(away: Lineup, home: Lineup) -> Game? {
  Game(away, home) catch _ { return none }
}

fn try_apply(take game: Game, event: Event) -> (Game, Credit?)? {
  credit = game.apply(event) catch _ { return none }
  (game, credit)
}
