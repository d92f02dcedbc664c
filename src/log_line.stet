// Reads the lines of a solver's log.
import ./criteria { Criteria }
import ./follower

pub type PassNumber = Int where it >= 0

// What the solver printed after one pass. A reading is none if it was left out or garbled, and is
// NaN or infinite if the solver blew up.
pub data Pass {
  number: PassNumber,
  // One for each of the criteria's measures, in their order.
  errors: List<F64?>,
  answer: F64?,
  // A reading that the criteria don't mention. It may be an error measure that was forgotten.
  unlisted: Text? = none,
}

pub fn Pass.error(self, measure: Size) -> F64? { try @errors.get(measure) }

pub type Line = pass(Pass) | retry | other

const separators = ascii_set(" \t,;:|()[]")
const decoration = ascii_set(" \t*#-=>!.")

// Returns whether a log could have a reading of this name.
pub fn is_name(text: Str) -> Bool {
  not text.is_empty() and text.find_in(separators) is none and not text.has('=')
}

spec fn lines_in(bytes: [u8]) -> List<List<u8>> {
  bytes.split_where(byte => byte is '\n' | '\r').filter(line => not line.is_empty())
}

pub fn parse_all(bytes: [u8], criteria: Criteria) -> List<Line> {
  claim result.size == lines_in(bytes).size
  claim every at, line in lines_in(bytes) { identical(result[at], parse(line, criteria)) }

  bytes
    .split_where(byte => follower.is_line_break(byte))
    .filter(line => not line.is_empty())
    .map(line => parse(line, criteria))
}

pub fn parse(bytes: [u8], criteria: Criteria) -> Line {
  spaced = bytes.utf8_lossy().trim_prefix("\u{feff}").replace("=", " = ")
  all_words = spaced.split_in(separators).filter(word => not word.is_empty())
  start = all_words.find_where(word => not is_decoration(word)) else return :other
  words = all_words[start + 1..]
  match all_words[start].trim_chars(decoration).lower_ascii() {
    "pass" | "iter" | "iteration" => if parse_pass(spaced, words, criteria) is some(pass) {
      :pass(pass)
    } else {
      :other
    }
    "retry" | "retrying" | "restarting" => :retry
    // Solvers also print lines such as "Restart file written", in the middle of an attempt.
    "restart" if words.all(word => is_decoration(word)) => :retry
    else => :other
  }
}

fn is_decoration(word: Str) -> Bool { word.trim_chars(decoration).is_empty() }

// Reads what follows the word "pass". Returns none if there's no number or no reading of interest.
fn parse_pass(line: Str, words: [Str], criteria: Criteria) -> Pass? {
  counter = try words.first_where(word => word != "=")
  (digits, _total) = counter.cut('/')
  number = try PassNumber.of(try digits.to_int())

  readings = parse_readings(line, words).filter((name, _) => not criteria.ignored.has(name))
  if readings.is_empty() { return none }

  Pass {
    number,
    errors: criteria.measures.map(measure => readings.get(measure.name) else none),
    answer: readings.get(criteria.answer) else none,
    unlisted: readings.keys().first_where(
      name => name != criteria.answer and not criteria.measures.any(measure => measure.name == name)
    ),
  }
}

// A name that comes twice has no value, since two lines have probably run together.
fn parse_readings(line: Str, words: [Str]) -> Map<Text, F64?> {
  var readings = Map<Text, F64?>()
  for at in 1..words.size {
    if words[at] != "=" { continue }
    name = words[at - 1]
    is_usable =
      at + 1 < words.size and not readings.has(name) and not has_comma(line, words[at + 1..])
    readings[name] = if is_usable { parse_number(words[at + 1]) } else { none }
  }

  readings
}

// Returns whether the first of these words is only the start of a number such as 0,5 or 1,234.5. By
// itself it could seem to meet a limit, and there's no telling what the comma means.
fn has_comma(line: Str, words: [Str]) -> Bool {
  [start, next, ..] = words else return false
  is_next_a_name = words.size > 2 and words[2] == "="
  not is_next_a_name and next.get(0) is some('0'..='9') and line.contains("{start},{next}")
}

// Fortran writes an exponent as D, and fills a field with stars when the number doesn't fit.
fn parse_number(word: Str) -> F64? {
  if word.to_float() is some(value) { return value }
  if word.to_inf_or_nan() is some(value) { return value }
  if word.trim_chars("*").is_empty() { return F64.infinity() }
  word.lower_ascii().replace("d", "e").to_float()
}
