// Lemmas for the claims on Archive.add_file.
part of archives

// The lines after a bad one change nothing.
proof fn stays_stopped(earlier_ids: Set<Text>, lines: [[u8]], done: Int) {
  require 0 <= done <= lines.size
  require replayed(earlier_ids, lines[..done]).stage is :stopped
  decreases lines.size
  claim identical(replayed(earlier_ids, lines), replayed(earlier_ids, lines[..done]))

  if done < lines.size { stays_stopped(earlier_ids, lines[..lines.size - 1], done) }
}
