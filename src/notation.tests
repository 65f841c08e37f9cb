test "blank lines and comments are skipped" {
  expect parse_line(each("", " \t\r", "# ball")) is none
  expect parse_line("  ball # outside\r") == :event(:play(:ball, []))
}

test "each kind of line is read" {
  expect parse_line("game g1") == :game("g1")
  expect parse_line("end") == :end
  expect parse_line("home a b c d e f g h Peña pitcher p") == :lineup(:home, Lineup {
    order: ["a", "b", "c", "d", "e", "f", "g", "h", "Peña"],
    pitcher: "p",
  })

  expect parse_line("top 1") == :event(:half_inning(Half { inning: 1, batting: :away }, false))
  expect parse_line("bottom 10 runner")
    == :event(:half_inning(Half { inning: 10, batting: :home }, true))
  expect parse_line("sub away a b") == :event(:substitution(:away, "a", "b"))
  expect parse_line("pitcher home p") == :event(:pitching_change(:home, "p"))
  expect parse_line("batter b") == :event(:at_bat("b", none))
  expect parse_line("batter b pitcher p") == :event(:at_bat("b", "p"))
  expect parse_line("batter pitcher") == :event(:at_bat("pitcher", none))
  expect parse_line("runners 1x") == :event(:runners([Move { runner: :first, fate: :out }]))
}

test "every play is read back as it's written" (call: Call, moves: List<Move>) {
  var line = "{call.name}"
  for move in moves {
    line += " " + ["B", "1", "2", "3"][move.runner.base]
    line += ["x", "-1", "-2", "-3", "-H"][move.fate.base else 0]
  }

  expect parse_line(line) == :event(:play(call, moves))
}

test "the twelve counts are read as they're written, and nothing that looks like one is" {
  var counts = List<Text>()
  for first in u8(33)..=126 {
    for middle in ["-", ".", "/", "0", ":"] {
      for last in u8(33)..=126 {
        word = "{Char(first)}{middle}{Char(last)}"
        :read_as(entry) = reading("count {word}") else continue
        some(:event(:count(count))) = entry else panic("it's a count line")
        expect word == "{count.balls}-{count.strikes}"
        counts.push(word)
      }
    }
  }

  expect counts.join(" ") == "0-0 0-1 0-2 1-0 1-1 1-2 2-0 2-1 2-2 3-0 3-1 3-2"
}

test "a count is one word of three characters" {
  expect parse_line(
    each("count", "count 2", "count 2 1", "count 02-1", "count 2-01", "count +2-1", "count 2-1 1-2")
  ) fails :count
}

test "a malformed line says what was expected" {
  expect parse_line([0xff]) fails :not_utf8
  expect parse_line(each("ball\rball", "# a note\rball")) fails :line_break
  expect parse_line(each("ball# outside", "ball#", "\r# a note")) fails :attached_hash
  expect parse_line("ball\u{a0}# outside") fails :invisible
  expect parse_line(each("walk", "Ball")) fails :unknown_word
  expect parse_line(each("game", "game a b")) fails :game
  expect parse_line(
    each("away", "away a b c pitcher p", "home 1 2 3 4 5 6 7 8 9 10 p")
  ) fails :lineup
  expect parse_line(each("top", "top -1", "top 99999999999999999999", "top 1 2")) fails :half_inning
  expect parse_line(each("runners", "ball 1", "ball 4-H", "ball 1-2x", "ball é")) fails :move
  expect parse_line(each("sub away a", "sub us a b")) fails :substitution
  expect parse_line(each("pitcher p", "pitcher us p")) fails :pitching_change
  expect parse_line(each("batter pitcher p", "batter b v p", "batter b pitcher p q")) fails :at_bat
  expect parse_line("end now") fails :end
}

fn is_line_break(code: Int) -> Bool { code is 0xa..=0xd | 0x85 | 0x2028 | 0x2029 }

fn cannot_be_seen(code: Int) -> Bool { code is 0xa0 | 0x2000..=0x200b | 0x202f | 0x3000 | 0xfeff }

test "every character in a name is either kept in it or refused, and any may be in a comment" {
  for code in 0..=0xffff {
    character = Char.of(u32(code)) else continue
    if is_line_break(code) or character is ' ' | '\t' { continue }
    for name in ["a{character}", "a{character}b"] {
      if character == '#' {
        expect parse_line("pitcher home {name}") fails :attached_hash
      } else if cannot_be_seen(code) {
        expect parse_line("pitcher home {name}") fails :invisible
      } else {
        expect parse_line("pitcher home {name}") == :event(:pitching_change(:home, name))
      }

      expect parse_line("end #{name}") == :end
    }
  }
}

const sample_lines: List<Text> = [
  "",
  " ",
  "game g1",
  "away a b c d e f g h i pitcher p",
  "top 10 runner",
  " single\t2-H 1-3 ",
  "runners 1x",
  "count 3-1",
  "batter b pitcher p",
  "sub away a b",
  "pitcher home p",
  "end",
]

test "an invisible character is refused anywhere before a comment, but for a leading mark" {
  line = each(sample_lines)
  at = each(0..=line.size)
  for code in 0..=0xffff {
    if not cannot_be_seen(code) { continue }
    character = Char.of(u32(code)) else panic("it's no surrogate")
    for ending in ["", "\r", " # a note"] {
      marked = "{line[..at]}{character}{line[at..]}{ending}"
      if code == 0xfeff and at == 0 {
        expect parse_line(marked) == parse_line(line)
      } else {
        expect parse_line(marked) fails :invisible
      }
    }
  }
}

test "a # starts a comment at the start of a line or after a blank, and is refused elsewhere" {
  line = each(sample_lines)
  at = each(0..=line.size)
  marked = "{each("", "\u{feff}")}{line[..at]}#{line[at..]}#"
  if at == 0 or line[at - 1] is ' ' | '\t' {
    expect reading(marked) == reading(line[..at])
  } else {
    expect parse_line(marked) fails :attached_hash
  }
}

type Reading = read_as(Entry?) | refused(Malformed)

fn reading(line: Str) -> Reading {
  :read_as(parse_line(line) catch reason { return :refused(reason) })
}
