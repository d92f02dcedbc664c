// Tells whether each line of a solver's log is a heading, a retry, a pass or other output.
import ./announcement
import ./columns { Heading }
import ./criteria { Criteria }
import ./follower
import ./name_value
import ./pass { Pass }

pub type Line = pass(Pass) | heading(Heading) | retry | other

spec fn lines_in(bytes: [u8]) -> List<List<u8>> {
  bytes.split_where(byte => byte is '\n' | '\r').filter(line => not line.is_empty())
}

// The heading that's in force once these lines have followed the `earlier` one.
pub spec fn latest_heading(earlier: Heading?, lines: [Line]) -> Heading? {
  latest = lines.last() else return earlier
  if latest is :heading(heading) {
    heading
  } else {
    latest_heading(earlier, lines[..lines.size - 1])
  }
}

// Returns what each line says, and the heading that's in force after the last.
pub fn parse_all(bytes: [u8], criteria: Criteria, earlier: Heading?) -> (List<Line>, Heading?) {
  claim result.0.size == lines_in(bytes).size
  claim every at, line in lines_in(bytes) {
    identical(result.0[at], parse(line, criteria, latest_heading(earlier, result.0[..at])))
  }

  claim identical(result.1, latest_heading(earlier, result.0))

  texts =
    bytes.split_where(byte => follower.is_line_break(byte)).filter(text => not text.is_empty())
  var lines = List<Line>(), heading = earlier
  for index, text in texts {
    invariant lines.size == index and identical(heading, latest_heading(earlier, lines))
    invariant every at in 0..index {
      identical(lines[at], parse(texts[at], criteria, latest_heading(earlier, lines[..at])))
    }

    line = parse(text, criteria, heading)
    if line is :heading(found) { heading = found }
    lines.push(line)
  }

  (lines, heading)
}

spec fn text_of(bytes: [u8]) -> Text { bytes.utf8_lossy().trim_prefix("\u{feff}") }

// `heading` is the latest that the log has had, if it's a table.
pub fn parse(bytes: [u8], criteria: Criteria, heading: Heading? = none) -> Line {
  // A line with a heading's names is a heading, unless it opens with an announcement.
  spec has_names = columns.parse_heading(text_of(bytes), criteria) is not none
  spec is_announced = announcement.overrides_heading(text_of(bytes), criteria)
  claim (result is :heading(_)) == (has_names and not is_announced)
  claim if has_names and is_announced { result is :retry }

  // Only a table has a heading.
  claim if criteria.pass_column is none { result is not :heading(_) }

  // A table's passes come only from rows beneath that heading.
  claim if criteria.pass_column is not none and result is :pass(pass) {
    heading is some(latest)
      and latest.parse_row(text_of(bytes), criteria) is some(row)
      and identical(pass, row)
  }

  text = bytes.utf8_lossy()
  line = text.trim_prefix("\u{feff}")
  if columns.parse_heading(line, criteria) is some(found) {
    return if announcement.overrides_heading(line, criteria) { :retry } else { :heading(found) }
  }

  if announcement.is_in(line, criteria, heading) { return :retry }

  if criteria.pass_column is none {
    if name_value.parse(line, criteria) is some(pass) { return :pass(pass) }
  } else if heading is some(latest) and latest.parse_row(line, criteria) is some(pass) {
    return :pass(pass)
  }

  :other
}
