// Cuts a table's heading, or one of its rows, into cells.

// What comes between cells. `blanks` holds the names that are one cell though they have spaces.
pub type Parting = bars | commas | blanks(List<Text>)

const blanks = ascii_set(" \t")
const wrapping = ascii_set(" \t\"")

// Returns how this heading and its rows are parted, given the names in the watch list.
pub fn Parting.of_heading(heading: Str, listed: [Text]) -> Parting {
  if heading.has('|') { return :bars }
  if heading.has(',') { return :commas }
  :blanks(listed.filter(name => name.has(' ')))
}

pub fn cut(line: Str, parting: Parting) -> List<Str> {
  bare = line.trim_chars(blanks)
  pieces = match parting {
    :bars => bare.trim_prefix("|").trim_suffix("|").split_in("|")
    :commas => bare.split_in(",")
    :blanks(names) => cut_at_blanks(bare, names)
  }

  pieces.map(piece => piece.trim_chars(wrapping))
}

fn cut_at_blanks(line: Str, names: [Text]) -> List<Str> {
  var pieces = List<Str>(), rest = line
  while not rest.is_empty() {
    size = first_cell_size(rest, names)
    pieces.push(rest[..size])
    rest = rest[size..].trim_start_chars(blanks)
  }

  pieces
}

// The cell is the first word, or the longest name that starts there and ends where a word does.
fn first_cell_size(text: Str, names: [Text]) -> Int {
  var size = text.find_in(blanks) else text.size
  for name in names {
    rest = text.trim_start_chars("\"").strip_prefix(name) else continue
    following = rest.trim_start_chars("\"")
    if following.is_empty() or blanks.has(following[0]) {
      size = max(size, text.size - following.size)
    }
  }

  size
}
