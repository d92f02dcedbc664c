// Looks for a swing that repeats, by comparing a series with shifted copies of itself.
import math
import ./series { Point }

pub data Swing {
  // The passes that one cycle takes.
  period: F64,
  // The number of points after which the series repeats. It's one or more whole cycles.
  repeat_size: Size,
}

const fewest_points = 12
const fewest_repeats = 3

// A longer stretch is averaged down to this many points, which keeps the comparison cheap.
const most_points = 128

// After averaging, a shorter cycle would be measured badly, and is left to a shorter stretch.
const shortest_averaged_cycle = 16.0

// Finds a swing that's still going on, and moves more than `least_size` either way. Long stretches
// are tried first, so that a ripple doesn't hide the slow swing under it.
pub fn find(points: [Point], least_size: F64) -> Swing? {
  var size = points.size
  while size >= fewest_points {
    if find_in(points.last_items(size), least_size) is some(swing) { return swing }

    // A cycle can be too short for the last stretch that's averaged, yet too long for the next.
    shorter = size * 2 / 3
    if shorter < most_points < size
        and find_in(points.last_items(most_points), least_size) is some(swing) {
      return swing
    }

    size = shorter
  }

  none
}

fn find_in(points: [Point], least_size: F64) -> Swing? {
  stride = points.size.ceil_div(most_points)
  count = points.size / stride
  stretch = points.last_items(count * stride)
  line = series.fit(stretch)
  wobble = series.block_centers(stretch, count)
    .map(point => Point { ..point, value: line.departure(point) })

  // Averaging turns a fast swing into a faint slow one, which isn't really there.
  strength = series.fit(wobble).scatter
  if strength < 0.7 * line.scatter { return none }

  (lag, cycle) = try first_repeat(wobble)
  if stride > 1 and cycle < shortest_averaged_cycle { return none }

  repeat_size = lag * stride
  latest_size = min(half_range(wobble.last_items(lag)), half_range(points.last_items(repeat_size)))
  has_died_down = latest_size < 0.5 * strength
  if has_died_down or not (latest_size > least_size) { return none }

  passes_per_point = series.span(stretch) / F64(stretch.size - 1)
  Swing { period: cycle * F64(stride) * passes_per_point, repeat_size }
}

fn half_range(points: [Point]) -> F64 {
  (low, high) = series.extent(points)
  (high - low) / 2.0
}

// Returns the smallest shift at which the wobble matches itself, and the length of a cycle. They
// can differ, since a cycle of 2.5 points only matches after 5.
fn first_repeat(wobble: [Point]) -> (Size, F64)? {
  longest = wobble.size / fewest_repeats
  likeness = List.filled_by(longest + 2, lag => correlation(wobble, lag))
  var cycles = 0, has_parted = false
  for lag in 1..=longest {
    if likeness[lag] < 0.0 { has_parted = true }
    is_peak = likeness[lag] >= max(max(likeness[lag - 1], likeness[lag + 1]), 0.2)
    if has_parted and is_peak {
      (cycles, has_parted) = (cycles + 1, false)
      if likeness[lag] >= convincing_correlation(wobble.size - lag) {
        exact_lag = F64(lag) + peak_offset(likeness[lag - 1], likeness[lag], likeness[lag + 1])
        return (lag, exact_lag / F64(cycles))
      }
    }
  }

  none
}

// Returns how far from the middle of three values a parabola through them has its top.
fn peak_offset(before: F64, peak: F64, after: F64) -> F64 {
  bend = 2.0 * peak - before - after
  if bend > 0.0 { (after - before) / (2.0 * bend) } else { 0.0 }
}

// Few pairs often match by chance, so they have to match better. This is Fisher's test.
fn convincing_correlation(pairs: Int) -> F64 { max(0.7, (4.0 / F64(pairs - 3).sqrt()).tanh()) }

fn correlation(wobble: [Point], lag: Size) -> F64 {
  (earlier, later) = (wobble[..wobble.size - lag], wobble[lag..])
  products(earlier, later) / (products(earlier, earlier) * products(later, later)).sqrt()
}

fn products(a: [Point], b: [Point]) -> F64 { math.sum_of_pairs(a, b, (x, y) => x.value * y.value) }

// Returns whether the swing could be just the steps of a rounded curve, since it never turns back.
pub fn Swing.is_staircase(self, points: [Point]) -> Bool {
  recent = points.last_items(fewest_repeats * @repeat_size)
  steps = List.filled_by(max(recent.size - 1, 0), at => recent[at + 1].value - recent[at].value)
  steps.all(step => step <= 0.0) or steps.all(step => step >= 0.0)
}

// Returns the highest value of each repeat. These show whether the swing is sinking, wherever in
// its cycle it happens to be.
pub fn Swing.crests(self, points: [Point]) -> List<Point> {
  @each_repeat(points, (_, high) => high)
}

// Returns the distance from the bottom to the top of each repeat.
pub fn Swing.sizes(self, points: [Point]) -> List<Point> {
  @each_repeat(points, (low, high) => high - low)
}

// Returns the series without its swing, as a point for each repeat after the first. A repeat is
// only roughly a whole number of cycles, so a plain average would leave some of the swing in. This
// is over two repeats, and gives less weight to their ends.
pub fn Swing.middles(self, points: [Point]) -> List<Point> {
  size = @repeat_size
  var middles = List<Point>()
  for start in points.size % size..=points.size - 2 * size by size {
    pair = points[start..start + 2 * size]
    var total = 0.0
    for at, point in pair { total += F64(min(at + 1, pair.size - 1 - at)) * point.value }
    middles.push(Point { ..pair[size - 1], value: total / F64(size * size) })
  }

  middles
}

// Makes a point from the extent of each whole repeat, counting back from the latest pass.
fn Swing.each_repeat(self, points: [Point], value: fn(F64, F64) -> F64) -> List<Point> {
  points[points.size % @repeat_size..].chunks(@repeat_size).map(repeat => {
    (low, high) = series.extent(repeat)
    Point { pass: series.center(repeat).pass, value: value(low, high) }
  })
}
