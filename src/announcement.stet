// Spots a line that announces a retry, in either form of log. history.stet has the retries that
// show only in the passes' numbers.
import ./cells
import ./columns { Heading }
import ./counter
import ./criteria { Criteria }
import ./name_value { cut_pass_word, pass_words }
import ./words { cut_word, decoration, filler, word_ends }

const star_marks = ascii_set_where(byte => word_ends.has(byte) or byte is '*' | '/')
const counter_marks = ascii_set("0123456789,+*\"")
const word_gaps = ascii_set(" \t,|\"")

// Returns whether a line that has a heading's names is a retry all the same. A heading's first
// column may have a name such as "retry" or "Retry count".
pub fn overrides_heading(line: Str, criteria: Criteria) -> Bool {
  start = line.trim_start_chars(filler)
  has_retry_wording(start) and not criteria.names().any(listed => {
    name = listed.trim_start_chars(filler)
    start.starts_with(name) and cut_word(name).0 == cut_word(start).0
  })
}

// Returns whether any other line is a retry. `heading` is the latest, if the log is a table.
pub fn is_in(line: Str, criteria: Criteria, heading: Heading?) -> Bool {
  has_retry_wording(line.trim_start_chars(filler)) or lands_on_cut_off_pass(line, criteria, heading)
}

// This goes by the text's first word.
fn has_retry_wording(text: Str) -> Bool {
  (first, rest) = cut_word(text)
  match first.trim_chars(decoration).lower_ascii() {
    "retry" | "retrying" | "restarting" => true
    // Solvers also print lines such as "Restart file written", in the middle of an attempt.
    "restart" => rest.trim_chars(filler).is_empty()
    else => false
  }
}

// A solver that's killed can leave any part of a pass, and its retry's announcement lands on that.
fn lands_on_cut_off_pass(line: Str, criteria: Criteria, heading: Heading?) -> Bool {
  for at, byte in line.bytes {
    // These two tests quickly find where the wording could begin, since every byte comes this way.
    if byte is not ('r' | 'R') { continue }
    start = line.bytes[at..].first_items(5)
    if not (start.equals_no_case_ascii("retry") or start.equals_no_case_ascii("resta")) { continue }

    (before, text) = (line[..at], line[at..])
    if is_name_of_reading(text) or is_remark(before, text, heading) { continue }
    if not has_retry_wording(text) { continue }
    if is_start_of_pass(before) { return true }
    if heading is some(latest) and is_start_of_row(before, latest, criteria) { return true }
  }

  false
}

// As in "Retry=0".
fn is_name_of_reading(text: Str) -> Bool {
  following = cut_word(text).1.trim_start()
  following.starts_with("=") and not following.starts_with("==")
}

// A small-lettered word that stands apart from what's before it, as in "(restart)" or "no retry
// needed". Stars are a remark's decoration, unless they're in place of a pass's number.
fn is_remark(before: Str, text: Str, heading: Heading?) -> Bool {
  runs_on = (before.bytes.last() is some(byte) and (byte.is_letter() or byte.is_digit()))
    or ends_at_stars_of_pass(before)
    or (heading is some(latest) and ends_at_stars_of_row(before, latest))
  not runs_on and cut_word(text).0.trim_chars(decoration) is "retry" | "restart"
}

fn ends_at_stars_of_pass(text: Str) -> Bool {
  (word, rest) = cut_pass_word(text)
  pass_words.has(word) and rest.ends_with("*") and rest.trim_chars(star_marks).is_empty()
}

fn ends_at_stars_of_row(text: Str, heading: Heading) -> Bool {
  row = cells.cut(text, heading.parting)
  text.ends_with("*") and row.size == heading.pass_at + 1 and counter.is_stars(row[heading.pass_at])
}

// Returns whether a `name=value` line could begin with this text.
fn is_start_of_pass(text: Str) -> Bool {
  fragment = text.trim_chars(filler).lower_ascii()
  pass_words.has(cut_pass_word(text).0) or pass_words.any(word => word.starts_with(fragment))
}

// Returns whether a row could begin with this text. An announcement's decoration may follow it.
fn is_start_of_row(text: Str, heading: Heading, criteria: Criteria) -> Bool {
  row = cells.cut(text, heading.parting)
  count = row.get(heading.pass_at) else ""
  digits = count.trim_end_chars(filler)

  // Short of its number, only a lack of words tells a row from "| Saved a file for restarting |".
  if digits.is_empty() and not count.starts_with("*") {
    return not text.split_in(word_gaps).any(word => is_start_of_word(word.trim_start_chars(filler)))
  }

  digits.trim_chars(counter_marks).is_empty()
    and not heading.has_cell_for_reading(row, criteria, cell => is_start_of_word(cell))
}

// Leaves out a value that was cut off, such as "Na".
fn is_start_of_word(cell: Str) -> Bool {
  start = cell.trim_end_chars(filler).trim_end_chars("\"").lower_ascii()
  columns.is_word(start) and not ["nan", "infinity", "n/a"].any(value => value.starts_with(start))
}
