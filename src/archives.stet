// Replays whole game files into one set of splits.
import ./games { Credit, Game }
import ./impossible { Impossible }
import ./notation { Malformed }
import ./splits { Splits }
import ./teams { Lineup, Team }

pub table Misplaced | message: Str {
  needs_game        | "expected a game line"
  needs_away        | "expected the away lineup"
  needs_home        | "expected the home lineup"
  needs_end         | "the game under way has no end line"
  repeated_game     | "a game with this ID has already been counted"
}

pub type Problem = malformed(Malformed) | misplaced(Misplaced) | impossible(Impossible)

pub fn Problem.message(self) -> Str {
  match self {
    :malformed(reason) => reason.message
    :misplaced(reason) => reason.message
    :impossible(reason) => reason.message
  }
}

pub data BadLine { line_number: Int, problem: Problem }

pub type Archive { pub readonly splits: Splits, game_ids: Set<Text> }

pub fn Archive.new() -> Archive { Archive { splits: Splits(), game_ids: Set() } }

// How far a file has got. A game's credits wait for its end line, so a bad game adds nothing.
type Stage =
  | between_games
  | named(id: Text)
  | has_away(id: Text, away: Lineup)
  | playing(id: Text, game: Game, credits: List<Credit>)

// Stops at the first bad line. The games that ended before that line stay counted.
pub fn Archive.add_file(edit self, contents: [u8]) {
  var stage = Stage.between_games, line_number = 0
  for line in without_framing(contents).split('\n') {
    line_number += 1
    @read_line(edit stage, line) catch e {
      problem: Problem = match e {
        Malformed(reason) => :malformed(reason)
        Misplaced(reason) => :misplaced(reason)
        Impossible(reason) => :impossible(reason)
      }

      fail BadLine { line_number, problem }
    }
  }

  // Without this, a file that was cut short would pass for a whole one.
  if stage is not :between_games {
    fail BadLine { line_number, problem: :misplaced(:needs_end) }
  }
}

// Drops a byte-order mark and the last line's ending.
fn without_framing(contents: [u8]) -> [u8] {
  body = contents.strip_prefix("\u{feff}") else contents
  body.strip_suffix("\n") else body
}

fn Archive.read_line(edit self, edit stage: Stage, line: [u8]) {
  entry = notation.parse_line(line) else return
  match edit stage {
    :between_games => {
      :game(id) = entry else fail Misplaced.needs_game
      if @game_ids.has(id) { fail Misplaced.repeated_game }
      stage = :named(id)
    }
    :named(id) => {
      :lineup(:away, away) = entry else fail Misplaced.needs_away
      _ = Team(away)  // So that a fault in this lineup is reported on its own line.
      stage = :has_away(id, away)
    }
    :has_away(id, away) => {
      :lineup(:home, home) = entry else fail Misplaced.needs_home
      stage = :playing(id, Game(away, home), [])
    }
    :playing(id, game, credits) => match entry {
      :event(event) => if game.apply(event) is some(credit) { credits.push(credit) }
      :end => {
        for credit in credits { @splits.add(credit) }
        @game_ids.add(id)
        stage = :between_games
      }
      :game(_) | :lineup(_, _) => fail Misplaced.needs_end
    }
  }
}
