import ./samples { duct, duct_heading }

fn names_in(line: Str) -> Text? {
  parse_heading(line, duct()).map(found => found.names.join(";"))
}

test "a heading can be written in several ways" {
  line = each(
    "  iter  continuity    Drag (N)",
    "#iter\tcontinuity\t\"Drag (N)\"",
    ` # "iter", "continuity", "Drag (N)"`,
    "# | iter| continuity| Drag (N)|",
  )
  expect names_in(line) == "iter;continuity;Drag (N)"
}

test "a heading needs only the pass column and one error or the answer" {
  other = each("continuity", "x-velocity", "Drag (N)")
  expect names_in("{other} iter") == "{other};iter"
}

test "a line isn't a heading if it lacks those names, exactly as they're listed, or has a number" {
  line = each(
    "",
    "iter",
    "iter time/iter heat",
    "continuity x-velocity Drag (N) time/iter",
    "Iter continuity",
    "iter Continuity",
    "## iter, continuity",
    "iter continuity, x-velocity",
    "iter 12 continuity converged",
    "iter 12: continuity converged",
    "iter *** continuity -.5D-03",
    "| iter | continuity | 1e999 |",
  )
  expect names_in(line) is none
}

test "a heading's names may look a little like numbers" {
  name = each("Inf", "2nd", "2 norm", "L2", "-")
  expect names_in("iter,continuity,{name}") == "iter;continuity;{name}"
}

test "there are no headings without a pass column" {
  expect parse_heading(duct_heading, Criteria { ..duct(), pass_column: none }) is none
}

fn row_below(heading: Str, line: Str) -> Pass? {
  found = parse_heading(heading, duct()) else panic("it's a heading")
  found.parse_row(line, duct())
}

fn row(line: Str) -> Pass? { row_below(duct_heading, line) }

test "a row's readings come from the columns that have their names" {
  (heading, line) = each(
    (duct_heading, "  12  1.0e-02  -2.0D-04  182.5  0:00:12"),
    (duct_heading, "  12  1.0e-02  -2.0D-04  182.5  0:00:12  59 to go"),
    ("Drag (N) time/iter x-velocity iter continuity", "182.5 slow -2e-4 12 0.01"),
    ("|time/iter|iter|continuity|x-velocity|Drag (N)|", "|| 12| 0.01 kg/s| -2e-4| 182.5 N|"),
    ("iter,continuity,x-velocity,Drag (N),", `"12","0.01","-2e-4","182.5",`),
    ("iter continuity x-velocity Drag (N) iter", "12 0.01 -2e-4 182.5 3"),
  )
  expect row_below(heading, line)
    == Pass { number: 12, errors: [:printed(0.01), :printed(-2e-4)], answer: :printed(182.5) }
}

test "a row's number may be stars, or have commas" {
  readings = Pass { number: 1, errors: [:printed(1.0), :printed(2.0)], answer: :printed(3.0) }
  expect row("{each("*", "*****")} 1 2 3 0:00") == Pass { ..readings, is_starred: true }
  expect row("1,200 1 2 3 0:00") == Pass { ..readings, number: 1200 }
}

test "a reading is left out if its cell is empty or N/A, but not if it has no column" {
  cell = each("", " ", `""`, "N/A", "n/a")
  expect row_below("iter|continuity|x-velocity", "1|{cell}|2")
    == Pass { number: 1, errors: [:left_out, :printed(2.0)], answer: :missing }
}

test "a cell that's garbled or more than one number has no value" {
  cell = each("1e-", "1.0E+03-2.0E+04", "0,5", "(0, 5, 3)", "-")
  expect row_below("iter|continuity|x-velocity", "1|{cell}|2")
    == Pass { number: 1, errors: [:missing, :printed(2.0)], answer: :missing }
}

test "a name that heads two columns has no value" {
  expect row_below("iter continuity x-velocity continuity", "1 0 2 0")
    == Pass { number: 1, errors: [:missing, :printed(2.0)], answer: :missing }
}

test "a cell that blew up is kept, and isn't finite" {
  cell = each("NaN", "nan", "INF", "Infinity", "-inf", "nan(ind)", "-nan(ind)", "****", "1e999")
  expect row("1 {cell} 2 3 0:00")?.errors[0] is some(:printed(error)) and not error.is_finite()
}

test "a column that the criteria don't mention is reported, even where it's empty" {
  expect row_below("iter,time/iter,heat,continuity", "1,2,{each("3", "", "hot")},4")?.unlisted
    == "heat"
}

test "a row that doesn't fit is a pass with no readings" {
  (heading, line, cell_count, columns) = each(
    (duct_heading, "12 1.0E+03-2.0E+04 182.5", 3, 5),
    (duct_heading, "12 0 0 0", 4, 5),
    (duct_heading, "12 NaN", 2, 5),
    ("iter time/iter continuity", "12 0 0 0", 4, 3),
    ("iter continuity heat", "12 0 0 0", 4, 3),
    ("iter,continuity", "12,0,", 3, 2),
  )
  misfit = Misfit { cells: cell_count, columns }
  expect row_below(heading, line)
    == Pass { number: 12, errors: [:missing, :missing], answer: :missing, misfit }
}

test "the solver's other output isn't a row" {
  line = each(
    "",
    "7",
    "***",
    "* * * * *",
    " ***\t****** ****** ****** *** ",
    "+-----+",
    "12345 hexahedral cells, zone 2, binary.",
    "12345 éléments",
    "12 0 Info",
    "12 0 0 failed 0:00",
    "pass 3 continuity=1",
    "-1 0 0 0 0:00",
    "1.5 0 0 0 0:00",
    "1,2 0 0 0 0:00",
    "12/500 0 0 0 0:00",
    "*1* 0 0 0 0:00",
  )
  expect row(line) is none
  expect row_below("|time/iter|iter|continuity|", each("|12|", "|0||1|", "0 12 1")) is none
}

test "the errors in a row may be logarithms, but not the answer" {
  criteria = Criteria { ..duct(), is_log10: true }
  heading = parse_heading(duct_heading, criteria) else panic("it's a heading")
  expect heading.parse_row("1 -6 -Inf -6 0:00", criteria)
    == Pass { number: 1, errors: [:printed(1e-6), :printed(0.0)], answer: :printed(-6.0) }
}
