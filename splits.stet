// Replays baseball games into statistics by count and base situation. This is all that a caller
// imports. The types are declared in src/, and their methods come with them.
pub module

import ./src/archives
import ./src/baseball
import ./src/games
import ./src/impossible
import ./src/notation
import ./src/runners
import ./src/situations
import ./src/splits
import ./src/stats
import ./src/teams
import ./src/turns

// Reading game files.
pub type Archive = archives.Archive
pub type BadLine = archives.BadLine
pub type Problem = archives.Problem
pub type Malformed = notation.Malformed
pub type Misplaced = archives.Misplaced

// Replaying a game, one event at a time.
pub type Game = games.Game
pub type Lineup = teams.Lineup
pub type Player = baseball.Player
pub type Side = games.Side
pub type Half = games.Half
pub type Event = games.Event
pub type Call = baseball.Call
pub type Move = runners.Move
pub type Runner = runners.Runner
pub type Fate = runners.Fate
pub type Impossible = impossible.Impossible

// Where a game stands.
pub type Team = teams.Team
pub type Field = runners.Field
pub type Bases = runners.Bases
pub type Outs = runners.Outs
pub type Turn = turns.Turn
pub type Trail = situations.Trail
pub type Departure = turns.Departure
pub type Count = baseball.Count
pub type Balls = baseball.Balls
pub type Strikes = baseball.Strikes

// Who is credited with a play.
pub type Credit = games.Credit
pub type Situation = situations.Situation
pub type Matchup = baseball.Matchup
pub type Appearance = games.Appearance
pub type Outcome = baseball.Outcome

// The totals.
pub type Splits = splits.Splits
pub type Role = splits.Role
pub type Breakdown = splits.Breakdown
pub type Grouping = situations.Grouping
pub type Row = situations.Row
pub type Group = situations.Group
pub type Line = stats.Line
pub type Stat = stats.Stat
pub type Rate = stats.Rate
