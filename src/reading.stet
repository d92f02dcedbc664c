// Reads the value of one reading, which is what follows its equals sign.

// What a pass says of one error, or of the answer.
pub type Reading =
  // It's NaN or infinite if the solver blew up.
  | printed(F64)
  // Its name isn't on the line, or its cell is empty or N/A.
  | left_out
  // It has no value for another reason, such as being garbled.
  | missing

pub fn Reading.of(value: F64?) -> Reading {
  if value is some(number) { :printed(number) } else { :missing }
}

pub fn Reading.value(self) -> F64? {
  if self is :printed(number) { number } else { none }
}

const blanks = ascii_set(" \t")
const gaps = ascii_set(" \t,;")
const brackets = ascii_set("()[]")
const openers = ascii_set(" \t([")
const column_marks = ascii_set(":|")

// Returns none unless the text is one number, with or without a unit or a remark. The start of a
// vector, or of a number such as 0,5 or 1 234.5, could seem to meet a limit that the whole doesn't.
// If the number is a power, this returns ten to that power.
pub fn parse(text: Str, is_power: Bool = false) -> F64? {
  is_bracketed = text.trim_start_chars(blanks).get(0) is some('(' | '[')
  (inside, _) = text.trim_start_chars(openers).cut_in(brackets)
  end = inside.find_in(gaps) else inside.size
  word = inside[..end].trim_end_chars(column_marks)
  value = try (if is_power { parse_power(word) } else { parse_number(word) })
  if value.is_finite() and goes_on(inside[end..], is_bracketed) { none } else { value }
}

// Returns whether what follows a number belongs to the same value.
fn goes_on(rest: Str, is_bracketed: Bool) -> Bool {
  words = rest.split_in(gaps).filter(word => not word.is_empty())
  if is_bracketed and words.any(word => is_numeric(word)) { return true }

  next = words.first() else return false
  if next is "x" | "×" | "*" {
    return words.get(1) is some(power) and power.starts_with("10")
  }

  // As in "stress=182, 40 s so far".
  is_remark = (rest.starts_with(", ") or rest.starts_with("; "))
    and words.get(1) is some(unit)
    and unit[0].is_letter()
    and not is_numeric(unit)
  is_numeric(next) and not is_remark
}

// A number, or the end of one such as E+03. Stars here are only decoration.
fn is_numeric(word: Str) -> Bool {
  bare = word.trim_chars("*").trim_end_chars(column_marks)
  not bare.is_empty() and (parse_number(bare) is not none or parse_number("1{bare}") is not none)
}

fn parse_power(word: Str) -> F64? {
  // This is how older Windows programs write -Inf, and `parse_number` doesn't keep its sign.
  if word.starts_with("-1.#INF") { return 0.0 }
  10.0.pow(try parse_number(word))
}

fn parse_number(word: Str) -> F64? {
  if word.is_empty() { return none }
  if word.to_float() is some(value) { return value }
  if word.to_inf_or_nan() is some(value) { return value }

  // Fortran fills a field with stars when the number doesn't fit, and older Windows programs write
  // 1.#INF, 1.#IND or 1.#QNAN.
  if word.trim_chars("*").is_empty() or word.trim_prefix("-").starts_with("1.#") {
    return F64.infinity()
  }

  with_usual_exponent(word).parse_float() catch e {
    return if e is :too_large { F64.infinity() } else { none }
  }
}

// Fortran may write an exponent with a D, and has no letter before one of three digits.
fn with_usual_exponent(word: Str) -> Text {
  exponent = word.last_bytes(4)
  mantissa = word.trim_suffix(exponent)
  lacks_letter = exponent.get(0) is some('+' | '-')
    and mantissa.has('.')
    and mantissa.bytes.last() is some('0'..='9')
  if lacks_letter { "{mantissa}e{exponent}" } else { word.lower_ascii().replace("d", "e") }
}
