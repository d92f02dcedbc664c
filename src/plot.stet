// Draws curves in braille characters, each of which is a grid of two dots by four.
import extra/tui { Color, Frame, Style }
import ./numbers
import ./series { Point }

// `guides` are dashed lines across the plot, such as the curve's limit.
pub data Curve { points: List<Point>, guides: List<F64>, color: Color }

// In decades, a curve's values are already powers of ten.
pub type Scale = decades | linear

type Axis { low: F64, high: F64 }

// Returns which of `count` places a value falls on. Halving keeps a huge range from overflowing.
fn Axis.place(self, value: F64, count: Int) -> Int {
  require count >= 1

  share = if @high > @low { (value / 2.0 - @low / 2.0) / (@high / 2.0 - @low / 2.0) } else { 0.5 }
  (share * F64(count - 1)).round().to_int_clamped(0, count - 1)
}

// Draws nothing if there's no point to draw, or no room.
pub fn draw(edit frame: Frame, curves: [Curve], scale: Scale) {
  (passes, values) = axes(curves, scale) else return
  rows = frame.rows - 1
  if rows < 2 { return }

  ticks = if scale is :decades { decade_ticks(values, rows) } else { linear_ticks(values) }
  margin = (ticks.map(((_, label)) => label.size).max() else 0) + 1
  if frame.columns <= margin { return }

  var dots = Dots.new(frame.columns - margin, rows, passes, values)
  for curve in curves {
    for guide in curve.guides { dots.add_guide(guide, curve.color) }
  }

  for curve in curves { dots.add_curve(curve) }
  dots.put(edit frame, margin)

  muted = Style { dim: true }
  for row in 0..rows { frame.put(margin - 1, row, "│", muted) }
  for (value, label) in ticks {
    frame.put(margin - 1 - label.size, dots.y_of(value) / 4, "{label}┤", muted)
  }

  last_label = " {passes.high.without_exponent()}"
  frame.put(margin, rows, "pass {passes.low.without_exponent()}", muted)
  frame.put(frame.columns - last_label.size, rows, last_label, muted)
}

// Returns the axes for the passes and the values.
fn axes(curves: [Curve], scale: Scale) -> (Axis, Axis)? {
  var passes = List<F64>(), values = List<F64>()
  for curve in curves {
    values.extend(curve.guides)
    if curve.points.is_empty() { continue }
    (low, high) = series.extent(curve.points)
    values.extend([low, high])
    passes.extend([curve.points[0].pass, curve.points[curve.points.size - 1].pass])
  }

  (low, high) = (try values.min(), try values.max())
  vertical = match scale {
    :decades => Axis { low: low.floor(), high: max(high.ceil(), low.floor() + 1.0) }
    :linear => Axis { low, high }
  }

  (Axis { low: try passes.min(), high: try passes.max() }, vertical)
}

// Labels as many whole decades as fit, at equal steps.
fn decade_ticks(axis: Axis, rows: Int) -> List<(F64, Text)> {
  require rows >= 2

  low = axis.low.to_int(-400, 400) else panic("a float has fewer decades than this")
  high = axis.high.to_int(-400, 400) else panic("a float has fewer decades than this")
  step = (high - low).ceil_div(rows - 1)
  var ticks = List<(F64, Text)>()
  for power in low..=high {
    if (power - low) % step == 0 { ticks.push((F64(power), "1e{power}")) }
  }

  ticks
}

// Labels the two ends, with enough digits to tell them apart.
fn linear_ticks(axis: Axis) -> List<(F64, Text)> {
  var digits = 4
  while digits < 12
      and numbers.rounded(axis.low, digits - 1) == numbers.rounded(axis.high, digits - 1) {
    digits += 1
  }

  [axis.low, axis.high].map(value => (value, numbers.rounded(value, digits)))
}

type Cell { dots: u8 = 0, color: Color = :usual, is_guide: Bool = false }

type Dots { columns: Size, rows: Size, passes: Axis, values: Axis, cells: List<Cell> }

// By a dot's column and row within its character.
const dot_bits: [[u8; 4]; 2] = [[0x01, 0x02, 0x04, 0x40], [0x08, 0x10, 0x20, 0x80]]
const blank_braille: u32 = 0x2800

fn Dots.new(columns: Size, rows: Size, passes: Axis, values: Axis) -> Dots {
  Dots { columns, rows, passes, values, cells: List.filled(columns * rows, Cell {}) }
}

fn Dots.y_of(self, value: F64) -> Int { 4 * @rows - 1 - @values.place(value, 4 * @rows) }

// A character has only one color, so a curve replaces any guide that it crosses.
fn Dots.set(edit self, x: Int, y: Int, color: Color, is_guide: Bool) {
  edit cell = @cells[y / 4 * @columns + x / 2]
  kept = if cell.is_guide == is_guide { cell.dots } else { 0 }
  cell = Cell { dots: kept | dot_bits[x % 2][y % 4], color, is_guide }
}

fn Dots.add_guide(edit self, value: F64, color: Color) {
  for x in 0..2 * @columns by 4 { @set(x, @y_of(value), color, is_guide: true) }
}

// Each column of dots covers the whole range of its passes, so that no spike is lost in a long run.
fn Dots.add_curve(edit self, curve: Curve) {
  var strokes: List<(Int, Int)?> = List.filled(2 * @columns, none), previous: (Int, Int)? = none
  for point in curve.points {
    (x, y) = (@passes.place(point.pass, 2 * @columns), @y_of(point.value))
    (from_x, from_y) = previous else (x, y)
    for between in from_x..x {
      // This is where the line crosses from one column to the next.
      crossing = from_y + (y - from_y) * (2 * (between - from_x) + 1) / (2 * (x - from_x))
      stretch(edit strokes[between], crossing)
      stretch(edit strokes[between + 1], crossing)
    }

    stretch(edit strokes[x], y)
    previous = (x, y)
  }

  for x, stroke in strokes {
    (top, bottom) = stroke else continue
    for y in top..=bottom { @set(x, y, curve.color, is_guide: false) }
  }
}

fn stretch(edit stroke: (Int, Int)?, y: Int) {
  (top, bottom) = stroke else (y, y)
  stroke = (min(top, y), max(bottom, y))
}

fn Dots.put(self, edit frame: Frame, left: Int) {
  for index, cell in @cells {
    if cell.dots == 0 { continue }
    char = Char.of(blank_braille + u32(cell.dots)) else panic("all braille patterns are characters")
    style = Style { color: cell.color, dim: cell.is_guide }
    frame.put(left + index % @columns, index / @columns, "{char}", style)
  }
}
