// A reading's values over the passes, and the straight line that fits them best.
import math
import ./pass { Pass, Quantity }

pub data Point { pass: F64, value: F64 }

// Skips the passes on which the reading is left out, is missing or isn't finite.
pub fn of(passes: [Pass], quantity: Quantity) -> List<Point> {
  // A kept value never counts as a new one: each point is at a pass that printed its value.
  claim every point in result {
    any pass in passes {
      pass.reading(quantity) is :printed(value)
        and identical(point, Point { pass: F64(pass.number), value })
    }
  }

  passes.filter_map(pass => {
    value = try pass.reading(quantity).value()
    if value.is_finite() { Point { pass: F64(pass.number), value } } else { none }
  })
}

// Returns the size of each value as a power of ten. Zeros have no place on that scale, and are left
// out unless they're given one.
pub fn in_decades(points: [Point], zero: F64? = none) -> List<Point> {
  points.filter_map(point => if point.value == 0.0 {
    zero.map(value => Point { ..point, value })
  } else {
    Point { ..point, value: point.value.abs().log10() }
  })
}

// Returns the lowest and the highest value.
pub fn extent(points: [Point]) -> (F64, F64) {
  require not points.is_empty()

  var low = points[0].value, high = points[0].value
  for point in points {
    (low, high) = (min(low, point.value), max(high, point.value))
  }

  (low, high)
}

// Returns the number of passes from the first point to the last.
pub fn span(points: [Point]) -> F64 {
  require not points.is_empty()

  points[points.size - 1].pass - points[0].pass
}

pub fn center(points: [Point]) -> Point {
  require not points.is_empty()

  Point {
    pass: math.sum_of(points, point => point.pass) / F64(points.size),
    value: math.sum_of(points, point => point.value) / F64(points.size),
  }
}

// Divides the points into `count` blocks of nearly equal size, and returns the center of each.
pub fn block_centers(points: [Point], count: Size) -> List<Point> {
  require count <= points.size

  List.filled_by(
    count,
    block => center(points[block * points.size / count..(block + 1) * points.size / count]),
  )
}

// A least-squares line.
pub data Fit {
  center: Point,
  slope: F64,
  // The standard deviation of the points about the line.
  scatter: F64,
  // The standard error of the slope.
  slope_error: F64,
}

pub fn fit(points: [Point]) -> Fit {
  require points.size >= 3

  middle = center(points)
  spread = math.sum_of(points, point => square(point.pass - middle.pass))
  slope =
    math.sum_of(points, point => (point.pass - middle.pass) * (point.value - middle.value)) / spread

  line = Fit { center: middle, slope, scatter: 0.0, slope_error: 0.0 }
  variance = math.sum_of(points, point => square(line.departure(point))) / F64(points.size - 2)
  Fit { ..line, scatter: variance.sqrt(), slope_error: (variance / spread).sqrt() }
}

// Returns how far the point is above the line.
pub fn Fit.departure(self, point: Point) -> F64 {
  point.value - @center.value - @slope * (point.pass - @center.pass)
}

fn square(x: F64) -> F64 { x * x }
