import ./samples { points }

fn picture(size: (Int, Int), curve: Curve, scale: Scale) -> List<Text> {
  var frame = Frame.new(size)
  draw(edit frame, [curve], scale)
  frame.text().lines().map(line => "{line.trim_end()}")
}

test "a steady fall is a straight line, over a dashed limit" {
  curve = Curve { points: points(21, n => 0.1 - F64(n) / 10.0), guides: [-3.0], color: :red }
  expect picture((20, 5), curve, :decades) == [
    " 1e0┤⠉⠙⠒⠦⢤⣀⡀",
    "1e-1┤      ⠉⠙⠲⠤⣄⣀",
    "1e-2┤           ⠈⠉⠓⠲",
    "1e-3┤⡀ ⡀ ⡀ ⡀ ⡀ ⡀ ⡀ ⡀",
    "     pass 1       21",
  ]
}

test "a single spike in a long run still shows" {
  spiky = points(5000, n => if n == 2500 { 200.25 } else { 200.0 })
  expect picture((20, 4), Curve { points: spiky, guides: [], color: :red }, :linear)
    == ["200.25┤      ⡇", "      │      ⣷", "   200┤⣀⣀⣀⣀⣀⣀⣿⣀⣀⣀⣀⣀⣀", "       pass 1   5000"]
}

test "any values can be drawn at any size" (columns: u8, rows: u8, values: List<F64>) {
  finite = values.filter(value => value.is_finite())
  plain = points(finite.size, n => finite[n - 1])
  for (shown, scale) in [(plain, Scale.linear), (series.in_decades(plain), Scale.decades)] {
    curve = Curve { points: shown, guides: [], color: :red }
    expect picture((Int(columns), Int(rows)), curve, scale).size <= rows
  }
}
