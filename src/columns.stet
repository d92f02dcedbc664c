// Reads a log that prints a heading, and then a row of numbers for each pass.
import unicode
import ./cells { Parting }
import ./counter
import ./criteria { Criteria }
import ./pass { Misfit, Pass }
import ./reading { Reading }

pub type Heading {
  pub readonly parting: Parting,
  // One for each column, from the left.
  names: List<Text>,
  pub readonly pass_at: Size,
  // The first column that the criteria don't mention.
  unlisted: Text?,
}

const not_in_names = ascii_set("\t=,;:|")
const number_openers = ascii_set("+-.([")
const stars_and_blanks = ascii_set("* \t")

// Returns whether a table could have a column of this name, which may have brackets and spaces.
pub fn is_name(text: Str) -> Bool {
  not text.is_empty() and text == text.trim_chars(" ") and text.find_in(not_in_names) is none
}

// Returns none unless the line is a heading.
pub fn parse_heading(line: Str, criteria: Criteria) -> Heading? {
  pass_column = try criteria.pass_column

  // This spares nearly every row from being cut twice.
  if not line.contains(pass_column) { return none }

  text = line.trim_start().trim_prefix("#")
  listed = criteria.names()
  parting = Parting.of_heading(text, listed)
  names = cells.cut(text, parting).map(cell => "{cell}")
  pass_at = try names.find(pass_column)
  if not names.any(name => criteria.is_watched(name)) or names.any(name => is_number(name)) {
    return none
  }

  unlisted = names.first_where(name => not name.is_empty() and not listed.has(name))
  Heading { parting, names, pass_at, unlisted }
}

// "Inf" and "2 norm" can be read as values, but in a heading they're names.
fn is_number(cell: Str) -> Bool {
  cell.trim_start_chars(number_openers).get(0) is some('0'..='9')
    and not cell.has(' ')
    and reading.parse(cell) is not none
}

// The value is that of the cell below `name`, and is missing unless just one column has that name.
spec fn is_read_from(value: Reading, name: Str, names: [Text], row: [Str], is_power: Bool) -> Bool {
  if names.size > row.size { return false }
  if every heading in names { heading != name } { return value is :missing }
  every at, heading in names {
    if heading == name {
      if any other in 0..names.size { other != at and names[other] == name } {
        value is :missing
      } else if row[at].is_empty() or row[at].equals_no_case_ascii("n/a") {
        value is :left_out
      } else if reading.parse(row[at], is_power) is some(number) {
        value is :printed(found) and identical(found, number)
      } else {
        value is :missing
      }
    }
  }
}

// Returns none unless the line is a row.
pub fn Heading.parse_row(self, line: Str, criteria: Criteria) -> Pass? {
  spec printed = cells.cut(line, @parting)
  spec is_fitting = printed.size == @names.size
    or (printed.size > @names.size > 0 and criteria.ignored.has(@names[@names.size - 1]))
  claim if result is some(pass) {
    pass.errors.size == criteria.measures.size and (pass.misfit is none) == is_fitting
  }

  // Each reading comes from the column that has its name. Only errors can be powers of ten.
  claim if result is some(pass) and is_fitting {
    is_read_from(pass.answer, criteria.answer, @names, printed, is_power: false)
      and every at, measure in criteria.measures {
        is_read_from(pass.errors[at], measure.name, @names, printed, criteria.is_log10)
      }
  }

  // A row that doesn't fit gives no readings, and leaves none out.
  claim if result is some(pass) and not is_fitting {
    pass.answer is :missing and every error in pass.errors { error is :missing }
  }

  row = cells.cut(line, @parting)
  count = try row.get(@pass_at)
  number = counter.number(count)
  if number is none and not counter.is_stars(count) { return none }
  if row.size < 2 or line.trim_chars(stars_and_blanks).is_empty() { return none }

  // Other output can begin with a number too, as in "12345 hexahedral cells".
  if @has_cell_for_reading(row, criteria, cell => is_word(cell)) { return none }

  fits = @fits(row.size, criteria)
  Pass {
    number: number else 1,
    is_starred: number is none,
    errors: criteria.measures.map(measure => {
      if fits { @value_of(measure.name, row, criteria.is_log10) } else { :missing }
    }),
    answer: if fits { @value_of(criteria.answer, row, is_power: false) } else { :missing },
    unlisted: if fits { @unlisted } else { none },
    misfit: if fits { none } else { Misfit { cells: row.size, columns: @names.size } },
  }
}

// Returns whether there's such a cell where an error or the answer belongs.
pub fn Heading.has_cell_for_reading(
  self,
  row: [Str],
  criteria: Criteria,
  is_such: fn(Str) -> Bool,
) -> Bool {
  for at, cell in row.first_items(@names.size) {
    if is_such(cell) and criteria.is_watched(@names[at]) { return true }
  }

  false
}

// The only values that begin with a letter are NaN, Inf and Infinity.
pub fn is_word(cell: Str) -> Bool {
  cell.bytes.decode_char(0) is some((first, _))
    and unicode.is_letter(first)
    and reading.parse(cell) is none
    and not is_left_out(cell)
}

fn is_left_out(cell: Str) -> Bool { cell.is_empty() or cell.equals_no_case_ascii("n/a") }

// A last column that's ignored may hold several words, such as a time and a count.
fn Heading.fits(self, cell_count: Size, criteria: Criteria) -> Bool {
  cell_count == @names.size
    or (cell_count > @names.size and @names.last() is some(last) and criteria.ignored.has(last))
}

fn Heading.value_of(self, name: Str, row: [Str], is_power: Bool) -> Reading {
  require row.size >= @names.size

  at = @names.find_where(heading => heading == name) else return :missing
  if @names[at + 1..].any(heading => heading == name) { return :missing }
  if is_left_out(row[at]) { :left_out } else { Reading.of(reading.parse(row[at], is_power)) }
}
