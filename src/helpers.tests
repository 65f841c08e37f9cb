// Helpers that several modules' tests share.
import ./archives { Archive }
import ./baseball { Call, Player }
import ./games { Credit, Game, Half }
import ./splits { Role, Splits }
import ./stats { Line }
import ./teams { Lineup }

// The away team is a1 to a9 with the pitcher ap, and the home team is h1 to h9 with hp.
pub fn lineup(team: Str) -> Lineup {
  var order: [Player; 9] = ["1", "2", "3", "4", "5", "6", "7", "8", "9"]
  for edit player in order { player.insert(0, team) }
  Lineup { order, pitcher: "{team}p" }
}

// Returns a game between those teams, in the top of the first.
pub fn started() -> Game {
  var game = Game(lineup("a"), lineup("h"))
  _ = game.apply(:half_inning(Half { inning: 1, batting: :away }, false))
  game
}

// Plays the calls, with no moves, and returns their credits.
pub fn play_all(edit game: Game, calls: [Call]) -> List<Credit> {
  calls.map(call => game.apply(:play(call, [])) else panic("a play gives a credit"))
}

pub fn archive_of(contents: Str) -> Archive {
  var archive = Archive()
  archive.add_file(contents)
  archive
}

// Returns the pitches (P), and any of five other figures that aren't 0, as in "4 P, 1 PA, 1 BB".
pub fn figures(line: Line) -> Text {
  var text = "{line.count(:pitch)} P"
  others: List<(Int, Text)> = [
    (line.plate_appearances(), "PA"),
    (line.hits(), "H"),
    (line.count(:result(:home_run)), "HR"),
    (line.count(:result(:walk)), "BB"),
    (line.count(:result(:strikeout)), "SO"),
  ]
  for (figure, title) in others {
    if figure != 0 { text += ", {figure} {title}" }
  }

  text
}

// Returns the figures in the player's total, or none if he has no statistics in that role.
pub fn total(splits: Splits, role: Role, player: Str) -> Text? {
  figures((try splits.breakdown(role, player)).total)
}
