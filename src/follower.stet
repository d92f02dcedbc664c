// Follows a log as it grows, and notices when a retry writes it afresh.
import io

// The most that's read at once, so that a long log doesn't hold up the keys.
const chunk_bytes = 1 << 20

// A log that's emptied and refilled between two looks can only be told by its contents, so this
// much of what was last read is compared each time.
const overlap_bytes = 1 << 16

pub data News {
  // Everything that was read before belongs to a log that's gone.
  is_rewritten: Bool = false,
  // Whole lines only. Half of "1.5e-3" would be a different number.
  lines: List<u8> = [],
  has_more: Bool = false,
  last_write: Moment,
}

pub type Follower {
  pub readonly path: Path,
  last_seen: io.Stat? = none,
  offset: Int = 0,
  // The bytes just before `offset`.
  overlap: List<u8> = [],
  unfinished_line: List<u8> = [],
}
  claim @overlap.size == min(@offset, 64 * 1024)
  // No line is held back once it's finished.
  claim every byte in @unfinished_line { byte is not ('\n' | '\r') }

pub fn Follower.new(take path: Path) -> Follower { Follower { path } }

pub fn Follower.read_news(edit self) -> News {
  claim never uses files except [files.read]
  claim identical(@path, old @path)

  // After a failure nothing has been consumed, so it's safe to try again.
  claim if fails { identical(self, old self) }

  // A line that the solver is still writing is never handed on.
  claim if succeeds and result.lines.last() is some(byte) { byte is '\n' | '\r' }

  // Each byte of the log is handed on once and in order, from its start if it was rewritten.
  claim every log: List<u8> {
    if succeeds and io.holds(@path.display(), log) {
      if result.is_rewritten {
        result.lines + @unfinished_line == log[..@offset]
      } else {
        result.lines + @unfinished_line == old @unfinished_line + log[old @offset..@offset]
      }
    }
  }

  // It gets on toward the end of the log, and says whether it's there.
  claim if succeeds {
    any io.File.stat(_) returned stat {
      result.has_more == (@offset < stat.size)
        and (not result.has_more or @offset > if result.is_rewritten { 0 } else { old @offset })
    }
  }

  // A log is only taken to go on if it still has what was last read, in the same place.
  claim every log: List<u8> {
    if succeeds and io.holds(@path.display(), log) {
      appears_at(log, @overlap, @offset - @overlap.size)
        and (result.is_rewritten
          or appears_at(log, old @overlap, old @offset - (old @overlap).size))
    }
  }

  file = io.open(@path)
  stat = file.stat()
  if stat.kind is not :file { fail file.error(:not_file) }

  continuation = @read_on(file, stat)
  is_rewritten = continuation is none
  added = continuation
    else (file.read_exact(0, min(stat.size, chunk_bytes)) else fail file.error(:changed))

  if is_rewritten { self = Follower.new(@path) }
  @last_seen = stat
  @offset += added.size
  @overlap = copy (@overlap + added).last_items(overlap_bytes)
  News {
    is_rewritten,
    lines: @finish_lines(added),
    has_more: @offset < stat.size,
    last_write: stat.modified.moment(),
  }
}

// Returns the next bytes, or none if the file no longer continues what was read.
fn Follower.read_on(self, file: io.File, stat: io.Stat) -> List<u8>? {
  if @last_seen is some(earlier) and not earlier.is_same_file(stat) { return none }
  if stat.size < @offset { return none }

  // One read gets both, so that the file can't be rewritten between the check and the new bytes.
  size = @overlap.size + min(stat.size - @offset, chunk_bytes)
  bytes = try file.read_exact(@offset - @overlap.size, size)
  copy try bytes.strip_prefix(@overlap)
}

fn Follower.finish_lines(edit self, added: [u8]) -> List<u8> {
  last_break = added.find_last_where(byte => is_line_break(byte)) else {
    @unfinished_line.extend(added)
    return []
  }

  replace(edit @unfinished_line, copy added[last_break + 1..]) + added[..last_break + 1]
}

// A progress display ends its lines with a carriage return alone.
pub fn is_line_break(byte: u8) -> Bool { byte is '\n' | '\r' }
