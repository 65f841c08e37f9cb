// splits PLAYER FILE... [--by situation|count|bases|group] [--through]
import cli
import io
import splits { Archive, Grouping }
import system
import ./reports

// Replays game files, and prints a player's statistics by count and base situation.
data Options {
  player: Text,                     // the player's name, as the files have it
  files: Files,                     // the game files
  grouping: Grouping = :situation,  // what each row stands for
  through: Bool,                    // count in every row that a turn passed through
}

type Files = List<cli.File> where it.size > 0

Options is cli.Cli { player as "PLAYER", files as "FILE", grouping as "--by" }

fn report_error(exit_code: u8, message: Str) -> u8 {
  io.report(exit_code, "splits: {system.unquoted_line(message)}")
}

fn main() -> u8 {
  // If any file is refused or can't be read, no statistics are printed, after that or before it.
  claim before io.with_stdout(_) { io.read never failed and Archive.add_file never failed }
  claim if io.read failed or Archive.add_file failed { io.with_stdout never called }
  claim never uses Stdout except [io.with_stdout, cli.read, cli.report]

  options = cli.read<Options>("splits") catch e { return cli.report(e) }
  var archive = Archive()
  for file in options.files {
    contents = io.read(file.path()) catch e { return report_error(2, "{e}") }
    archive.add_file(contents) catch bad {
      return report_error(1, "{file.text()}:{bad.line_number}: {bad.problem.message()}")
    }
  }

  report = reports.report(archive.splits, options.player, options.grouping, options.through)
    else return report_error(
      1,
      "{options.player} has no pitches or plate appearances in these games",
    )

  io.with_stdout(print => print(report)) catch e {
    return report_error(3, "the output is incomplete: {e}")
  }

  0
}
