const listed: List<Text> = ["iter", "Drag", "Drag (N)", "Drag (N) mean", "wall heat"]

// Returns the cells of a line below this heading, each in angle brackets.
fn below(heading: Str, line: Str) -> Text {
  cut(line, Parting.of_heading(heading, listed)).map(cell => "<{cell}>").join("")
}

test "the heading decides what parts a row: bars, else commas, else blanks" {
  row = "1 2,3|4"
  expect below("a b,c|d", row) == "<1 2,3><4>"
  expect below("a b,c", row) == "<1 2><3|4>"
  expect below("a b", row) == "<1><2,3|4>"
}

test "one bar at each end is dropped, and no comma" {
  expect below("|", each("1|2", " | 1 | 2 | ", "|1|2", "1|2|")) == "<1><2>"
  expect below("|", "||1||2||") == "<><1><><2><>"
  expect below(",", ",1,,2,") == "<><1><><2><>"
}

test "blanks and double quotes around a cell are dropped" {
  expect below(",", "\"iter\",\t\"  Lift (N)  \" , 3 ") == "<iter><Lift (N)><3>"
  expect below("|", `| "iter" | " r" |`) == "<iter><r>"
  expect below("", " \"iter\"\t\"Drag (N)\"  \"\" 3 ") == "<iter><Drag (N)><><3>"
}

test "between blanks, a listed name is one cell, and the longest comes first" {
  expect below("", "Drag (N) mean Drag (N) Drag wall heat")
    == "<Drag (N) mean><Drag (N)><Drag><wall heat>"
}

test "a name keeps its spaces only if it's listed, whole and spelled the same" {
  expect below("", "Lift (N) Drag (N) meant") == "<Lift><(N)><Drag (N)><meant>"
  expect below("", "firewall heat wall heater wall  heat")
    == "<firewall><heat><wall><heater><wall><heat>"
}

test "any line can be cut, and loses only what's between and around its cells" (line: Text) {
  marks = ascii_set(" \t\"|,")
  kept = cut(line, Parting.of_heading(line, listed)).join("")
  expect kept.split_in(marks).join("") == line.split_in(marks).join("")
}
