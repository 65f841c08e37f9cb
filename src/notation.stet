// Reads one line of a game file. README.md describes the format.
import ./baseball { Balls, Call, Count, Strikes }
import ./games { Event, Half, Side }
import ./runners { Fate, Move, Runner }
import ./teams { Lineup }

pub type Entry = game(id: Text) | lineup(Side, Lineup) | event(Event) | end

pub table Malformed | message: Str {
  not_utf8          | "the line isn't UTF-8"
  line_break        | "lines have to end in LF or CR LF, and this one has another kind of line break"
  unknown_word      | "expected a call such as ball, or game, away, home, top, bottom, batter, count, runners, sub, pitcher or end"
  game              | "expected: game ID"
  lineup            | "expected: away|home, nine batters, and then pitcher NAME"
  half_inning       | "expected: top|bottom INNING [runner]"
  move              | "expected a runner's move, such as 1-2, 3-H, B-1 or 2x"
  substitution      | "expected: sub away|home LEAVING ENTERING"
  pitching_change   | "expected: pitcher away|home ENTERING"
  end               | "expected nothing after end"
  attached_hash     | "to start a comment with #, put a space before it"
  invisible         | "the line has an invisible character, such as a no-break space"
  count             | "expected: count BALLS-STRIKES, with 0 to 3 balls and 0 to 2 strikes"
  at_bat            | "expected: batter NAME [pitcher NAME]"
}

// An editor may start a new line at any of these. A comment or a name would swallow what follows.
const other_line_breaks: List<Text> = ["\r", "\u{b}", "\u{c}", "\u{85}", "\u{2028}", "\u{2029}"]

// Returns none for a line that's blank or only a comment.
pub fn parse_line(line: [u8]) -> Entry? {
  // Files that were joined may have a byte-order mark on any line.
  unmarked = line.strip_prefix("\u{feff}") else line
  if has_other_line_break(unmarked.trim()) { fail Malformed.line_break }
  words = without_comment(unmarked).words().list()
  keyword = try words.first()
  operands = words[1..]
  match keyword {
    "game" => if operands is [id] { :game(id) } else { fail Malformed.game }
    "away" => :lineup(:away, parse_lineup(operands) else fail Malformed.lineup)
    "home" => :lineup(:home, parse_lineup(operands) else fail Malformed.lineup)
    "end" => if operands.is_empty() { :end } else { fail Malformed.end }
    else => :event(parse_event(keyword, operands))
  }
}

fn has_other_line_break(line: [u8]) -> Bool {
  // Nearly every line is printable ASCII, which is quicker to see.
  if line.all(byte => byte is ' '..='~') { return false }
  other_line_breaks.any(line_break => line.contains(line_break))
}

// An invisible character would make two players of one, and a # in a name would make one of two.
fn without_comment(line: [u8]) -> Str {
  (before, comment) = line.cut('#')
  text = before.utf8() else fail Malformed.not_utf8
  if text.chars.any(is_invisible) { fail Malformed.invisible }
  if comment is not none and before.last() is some(byte) and byte is not ' ' | '\t' {
    fail Malformed.attached_hash
  }

  text
}

fn is_invisible(character: Char) -> Bool {
  character is '\u{a0}' | '\u{2000}'..='\u{200b}' | '\u{202f}' | '\u{3000}' | '\u{feff}'
}

fn parse_event(keyword: Str, operands: [Str]) -> Event {
  match keyword {
    "top" => parse_half(:away, operands) else fail Malformed.half_inning
    "bottom" => parse_half(:home, operands) else fail Malformed.half_inning
    "batter" => parse_at_bat(operands) else fail Malformed.at_bat
    "count" => :count(parse_count(operands) else fail Malformed.count)
    "runners" if operands.is_empty() => fail Malformed.move
    "runners" => :runners(parse_moves(operands))
    "sub" => parse_substitution(operands) else fail Malformed.substitution
    "pitcher" => parse_pitching_change(operands) else fail Malformed.pitching_change
    else => :play(Call.from_name(keyword) else fail Malformed.unknown_word, parse_moves(operands))
  }
}

fn parse_lineup(words: [Str]) -> Lineup? {
  [b1, b2, b3, b4, b5, b6, b7, b8, b9, "pitcher", pitcher] = words else return none
  Lineup { order: [b1, b2, b3, b4, b5, b6, b7, b8, b9], pitcher }
}

fn parse_half(batting: Side, words: [Str]) -> Event? {
  inning = try (try words.first()).parse_digits(10)
  has_runner = words[1..] is ["runner"]
  if words.size > 1 and not has_runner { return none }
  :half_inning(Half { inning, batting }, has_runner)
}

fn parse_at_bat(words: [Str]) -> Event? {
  match words {
    [batter] => :at_bat(batter, none)
    [batter, "pitcher", pitcher] => :at_bat(batter, pitcher)
    else => none
  }
}

fn parse_count(words: [Str]) -> Count? {
  [word] = words else return none
  [balls, '-', strikes] = word.bytes else return none
  Count {
    balls: try Balls.of(try balls.to_digit(10)),
    strikes: try Strikes.of(try strikes.to_digit(10)),
  }
}

fn parse_substitution(words: [Str]) -> Event? {
  [side, leaving, entering] = words else return none
  :substitution(try Side.from_name(side), leaving, entering)
}

fn parse_pitching_change(words: [Str]) -> Event? {
  [side, entering] = words else return none
  :pitching_change(try Side.from_name(side), entering)
}

fn parse_moves(words: [Str]) -> List<Move> {
  words.map(word => parse_move(word) else fail Malformed.move)
}

fn parse_move(word: Str) -> Move? {
  runner = try runner_named(try word.get(0))
  Move { runner, fate: try fate_named(word[1..]) }
}

table runner_named(letter: u8) -> Runner? {
  'B'  => :batter
  '1'  => :first
  '2'  => :second
  '3'  => :third
  else => none
}

table fate_named(text: Str) -> Fate? {
  "x"  => :out
  "-1" => :first
  "-2" => :second
  "-3" => :third
  "-H" => :home
  else => none
}
