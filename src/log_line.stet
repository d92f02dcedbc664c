// Reads the lines of a solver's log.
import ./columns { Heading }
import ./criteria { Criteria }
import ./follower
import ./name_value { cut_pass_word, pass_words }
import ./pass { Pass }
import ./words { cut_word, decoration, filler, word_ends }

pub type Line = pass(Pass) | heading(Heading) | retry | other

const star_marks = ascii_set_where(byte => word_ends.has(byte) or byte is '*' | '/')

spec fn lines_in(bytes: [u8]) -> List<List<u8>> {
  bytes.split_where(byte => byte is '\n' | '\r').filter(line => not line.is_empty())
}

// The heading that's in force once these lines have followed the `earlier` one.
pub spec fn latest_heading(earlier: Heading?, lines: [Line]) -> Heading? {
  latest = lines.last() else return earlier
  if latest is :heading(heading) {
    heading
  } else {
    latest_heading(earlier, lines[..lines.size - 1])
  }
}

// Returns what each line says, and the heading that's in force after the last.
pub fn parse_all(bytes: [u8], criteria: Criteria, earlier: Heading?) -> (List<Line>, Heading?) {
  claim result.0.size == lines_in(bytes).size
  claim every at, line in lines_in(bytes) {
    identical(result.0[at], parse(line, criteria, latest_heading(earlier, result.0[..at])))
  }

  claim identical(result.1, latest_heading(earlier, result.0))

  texts =
    bytes.split_where(byte => follower.is_line_break(byte)).filter(text => not text.is_empty())
  var lines = List<Line>(), heading = earlier
  for index, text in texts {
    invariant lines.size == index and identical(heading, latest_heading(earlier, lines))
    invariant every at in 0..index {
      identical(lines[at], parse(texts[at], criteria, latest_heading(earlier, lines[..at])))
    }

    line = parse(text, criteria, heading)
    if line is :heading(found) { heading = found }
    lines.push(line)
  }

  (lines, heading)
}

spec fn text_of(bytes: [u8]) -> Text { bytes.utf8_lossy().trim_prefix("\u{feff}") }

// `heading` is the latest that the log has had, if it's a table.
pub fn parse(bytes: [u8], criteria: Criteria, heading: Heading? = none) -> Line {
  // A line with a heading's names is a heading, unless it opens with an announcement.
  spec has_names = columns.parse_heading(text_of(bytes), criteria) is not none
  spec is_announced = opens_with_announcement(text_of(bytes), criteria)
  claim (result is :heading(_)) == (has_names and not is_announced)
  claim if has_names and is_announced { result is :retry }

  // Only a table has a heading.
  claim if criteria.pass_column is none { result is not :heading(_) }

  // A table's passes come only from rows beneath that heading.
  claim if criteria.pass_column is not none and result is :pass(pass) {
    heading is some(latest)
      and latest.parse_row(text_of(bytes), criteria) is some(row)
      and identical(pass, row)
  }

  text = bytes.utf8_lossy()
  line = text.trim_prefix("\u{feff}")
  if columns.parse_heading(line, criteria) is some(found) {
    return if opens_with_announcement(line, criteria) { :retry } else { :heading(found) }
  }

  if announces_retry(line.trim_start_chars(filler))
      or is_cut_off_by_retry(line, criteria, heading) {
    return :retry
  }

  if criteria.pass_column is none {
    if name_value.parse(line, criteria) is some(pass) { return :pass(pass) }
  } else if heading is some(latest) and latest.parse_row(line, criteria) is some(pass) {
    return :pass(pass)
  }

  :other
}

// A heading's first column may have a name such as "retry" or "Retry count".
fn opens_with_announcement(line: Str, criteria: Criteria) -> Bool {
  start = line.trim_start_chars(filler)
  announces_retry(start) and not criteria.names().any(listed => {
    name = listed.trim_start_chars(filler)
    start.starts_with(name) and cut_word(name).0 == cut_word(start).0
  })
}

fn announces_retry(text: Str) -> Bool {
  (first, rest) = cut_word(text)
  match first.trim_chars(decoration).lower_ascii() {
    "retry" | "retrying" | "restarting" => true
    // Solvers also print lines such as "Restart file written", in the middle of an attempt.
    "restart" => rest.trim_chars(filler).is_empty()
    else => false
  }
}

// A solver that's killed can leave any part of a pass, and its retry's announcement lands on that.
fn is_cut_off_by_retry(line: Str, criteria: Criteria, heading: Heading?) -> Bool {
  for at, byte in line.bytes {
    if byte is not ('r' | 'R') or not is_retry_word_at(line, at, heading) { continue }
    if not announces_retry(line[at..]) { continue }
    if is_start_of_pass(line[..at]) { return true }
    if heading is some(latest) and latest.is_start_of_row(line[..at], criteria) { return true }
  }

  false
}

fn is_start_of_pass(text: Str) -> Bool {
  fragment = text.trim_chars(filler).lower_ascii()
  pass_words.has(cut_pass_word(text).0) or pass_words.any(word => word.starts_with(fragment))
}

// Leaves out a reading's name, and a remark such as "(restart)" or "no retry needed".
fn is_retry_word_at(line: Str, at: Size, heading: Heading?) -> Bool {
  start = line.bytes[at..].first_items(5)
  if not (start.equals_no_case_ascii("retry") or start.equals_no_case_ascii("resta")) {
    return false
  }

  (word, rest) = cut_word(line[at..])
  following = rest.trim_start()
  if following.starts_with("=") and not following.starts_with("==") { return false }

  runs_on = line.get(at - 1) is some(before) and (before.is_letter() or before.is_digit())
  runs_on
    or ends_in_starred_number(line[..at])
    or (heading is some(latest) and latest.ends_in_starred_number(line[..at]))
    or word.trim_chars(decoration) is not ("retry" | "restart")
}

// Stars anywhere else in a line may be a remark's decoration.
fn ends_in_starred_number(text: Str) -> Bool {
  (word, rest) = cut_pass_word(text)
  pass_words.has(word) and rest.ends_with("*") and rest.trim_chars(star_marks).is_empty()
}
