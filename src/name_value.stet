// Reads a pass that's printed as one line, such as "pass 12 force=3e-4 stress=182.3".
import ./counter
import ./criteria { Criteria }
import ./pass { Pass, PassNumber }
import ./reading { Reading }
import ./words { cut_word, decoration, filler, separators, word_ends }

pub const pass_words: List<Text> = ["pass", "iter", "iteration"]

// Returns whether a `name=value` reading could have this name.
pub fn is_name(text: Str) -> Bool { not text.is_empty() and text.find_in(word_ends) is none }

// Returns none unless the line has a word such as "pass", a count and a reading of interest.
pub fn parse(line: Str, criteria: Criteria) -> Pass? {
  (word, after_word) = cut_pass_word(line)
  if not pass_words.has(word) { return none }

  (number, rest) = try cut_count(after_word)
  readings = parse_readings(rest, criteria).filter((name, _) => not criteria.ignored.has(name))
  if readings.is_empty() { return none }

  Pass {
    number: number else 1,
    is_starred: number is none,
    errors: criteria.measures.map(measure => readings.get(measure.name) else :left_out),
    answer: readings.get(criteria.answer) else :left_out,
    unlisted: readings.keys().first_where(name => not criteria.is_watched(name)),
  }
}

// Returns a line's first word in small letters, and the rest. A count that has outgrown its padding
// comes right after the word, as in "Iteration1000", "Iteration***" or "Iteration***/5000".
pub fn cut_pass_word(text: Str) -> (Text, Str) {
  line = text.trim_start_chars(filler)
  end = line.bytes.find_where(byte => word_ends.has(byte) or byte.is_digit()) else line.size
  word = line[..end].cut_text("*/").0.trim_end_chars("*")
  (word.trim_chars(decoration).lower_ascii(), line[word.size..])
}

// Returns the pass's number, which is none if there are only stars in its place, and what follows.
fn cut_count(text: Str) -> (PassNumber?, Str)? {
  // Stars that touch the word are only decoration if a number follows, as in "**Iteration** 12".
  if cut_number(text.trim_start_chars("*")) is some((number, rest)) { return (number, rest) }

  (word, rest) = cut_word(text)
  (count, _total) = word.cut('/')
  if not counter.is_stars(count) { return none }
  (none, rest)
}

// Returns the pass's number, as in 12, 12/500 or 1,200, and what follows it.
fn cut_number(text: Str) -> (PassNumber, Str)? {
  start = text.trim_start_chars(word_ends)
  (word, rest) = cut_word(start)
  (count, _total) = word.cut('/')
  number = try counter.number(count)
  if not rest.starts_with(",") { return (number, rest) }

  // A comma may end the number, or be part of it.
  end = start.bytes.find_where(byte => byte is not ('0'..='9' | ',')) else start.size
  whole = counter.grouped_number(start[..end].trim_suffix(",")) else return (number, rest)
  (whole, start[end..])
}

// A name that comes twice has no value, since two lines have probably run together.
fn parse_readings(text: Str, criteria: Criteria) -> Map<Text, Reading> {
  var readings = Map<Text, Reading>()

  // Between one equals sign and the next are a value and then a name.
  pieces = text.split('=').list()
  for at in 1..pieces.size {
    (_, name) = cut_name(pieces[at - 1])
    if name.is_empty() { continue }
    value = if at + 1 < pieces.size { cut_name(pieces[at]).0 } else { pieces[at] }
    readings[name] = if readings.has(name) {
      :missing
    } else {
      Reading.of(reading.parse(value, criteria.is_power(name)))
    }
  }

  readings
}

// Returns all that comes before the last word, and that word.
fn cut_name(text: Str) -> (Str, Str) {
  trimmed = text.trim_end_chars(separators)
  start = trimmed.bytes.find_last_where(byte => separators.has(byte)) else return ("", trimmed)
  (trimmed[..start], trimmed[start + 1..])
}
