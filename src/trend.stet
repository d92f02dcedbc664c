// Tells whether an error is falling, flat or rising. All values here are powers of ten, so a steady
// rate of convergence is a straight line, and a decade is a factor of ten.
//
// A long stretch of passes sees slow progress through noise, and a short one notices a change
// sooner. So this goes by the longest stretch that no shorter one contradicts.
import ./series { Fit, Point }

pub type Trend = too_few | falling(Descent) | flat | rising

// `level` is the error now, without its noise, and `rate` is the decades that it loses in a pass.
// A faint fall is unconfirmed if the latest passes could as well be a floor.
pub data Descent { level: F64, rate: F64, is_confirmed: Bool }

pub const fewest_passes = 8
const fewest_crests = 3

// Errors wander, so neighboring passes aren't independent evidence. Blocks of passes nearly are.
const block_count = 8

// How many standard errors a difference needs before it's believed. This is Student's t, for a
// chance of about 1 in 80 that noise alone gets there.
table confidence(blocks: Size) -> F64 {
  0..=3 => 49.0
  4     => 8.7
  5     => 5.3
  6     => 4.3
  7     => 3.8
  else  => 3.5
}

// How many standard errors of falling the latest passes must show by themselves, for an estimate.
const confirming_errors = 3.0

// An error counts as flat if running for as long again would change it by less than this many
// decades, which is about a fifth.
const least_progress = 0.1

// A change is sudden if it's more than this many decades beyond that many recent points.
const least_leap = 1.0
const recent_points = 12

// The trend of an error that doesn't swing. `limit` is the level that it has to reach, and `digit`
// is one step of its rounding.
pub fn of_passes(points: [Point], limit: F64, digit: F64 = 0.0) -> Trend {
  if points.size < fewest_passes { return :too_few }
  judge_rounded(points, fewest_passes, limit, digit)
}

// Returns whether an error that swings with this period has jumped far above its last crest. The
// period is only approximate, so this looks back a little further.
pub fn has_jumped(points: [Point], period: F64) -> Bool {
  if points.size < fewest_passes { return false }
  since = points[points.size - 1].pass - 1.25 * period
  leap(points, max(recent_points, points.count(point => point.pass > since))) > least_leap
}

// The trend of an error that swings, given the top of each swing.
pub fn of_crests(crests: [Point], limit: F64, digit: F64 = 0.0) -> Trend {
  if crests.size < fewest_crests { return :too_few }
  judge_rounded(crests, fewest_crests, limit, digit)
}

fn judge_rounded(points: [Point], fewest: Size, limit: F64, digit: F64) -> Trend {
  as_printed = judge(points, fewest, limit, digit: 0.0)
  if digit == 0.0 { return as_printed }
  :falling(descent) = judge(points, fewest, limit, digit) else return as_printed

  // Rounding could just as well hide a floor, so it never earns a run an estimate.
  is_seen = as_printed is :falling(seen) and seen.is_confirmed
  :falling(Descent { ..descent, is_confirmed: is_seen })
}

fn judge(points: [Point], fewest: Size, limit: F64, digit: F64) -> Trend {
  require 3 <= fewest <= points.size

  sudden_change = if points.size >= fewest_passes { leap(points, recent_points) } else { 0.0 }
  if sudden_change > least_leap { return :rising }

  (stretch, later_half) = telling_stretch(points, fewest, digit)
  slope = stretch.line.slope
  if not (stretch.is_clear() or sudden_change < -least_leap) { return :flat }

  change = slope * series.span(points)
  if change > least_progress { return :rising }

  last = stretch.blocks[stretch.blocks.size - 1]
  level = last.value + slope * (points[points.size - 1].pass - last.pass)
  is_useful = slope < 0.0 and -change >= min(least_progress, level - limit)
  if not is_useful { return :flat }

  is_doubtful =
    later_half is some(half) and half.line.slope > -confirming_errors * half.line.slope_error
  :falling(Descent { level, rate: -slope, is_confirmed: not is_doubtful })
}

// Returns how far the latest point is above, or below, all that came a little earlier. A line fits
// a sudden change so badly that it would seem to be no trend at all.
fn leap(points: [Point], recent: Int) -> F64 {
  require points.size >= fewest_passes and recent >= 1

  latest = points[points.size - 1].value
  (low, high) = series.extent(points[..points.size - 4].last_items(recent))
  latest - latest.clamp(low, high)
}

// Some number of the latest points.
type Stretch { blocks: List<Point>, line: Fit }

fn Stretch.new(points: [Point]) -> Stretch {
  blocks = series.block_centers(points, min(block_count, points.size))
  Stretch { blocks, line: series.fit(blocks) }
}

fn Stretch.slope_doubt(self) -> F64 { confidence(@blocks.size) * @line.slope_error }

// Returns whether the slope is more than noise.
fn Stretch.is_clear(self) -> Bool {
  values = @blocks.map(block => block.value)
  is_one_way =
    values.size == block_count and (always_falls(values) or always_falls(values.reversed()))
  is_one_way or @line.slope.abs() > @slope_doubt()
}

fn always_falls(values: [F64]) -> Bool {
  for at in 1..values.size {
    if values[at] >= values[at - 1] { return false }
  }

  true
}

// Returns whether this stretch plainly doesn't have that slope.
fn Stretch.contradicts(self, slope: F64, noise: F64, digit: F64) -> Bool {
  difference = (slope - @line.slope).abs()
  difference > @slope_doubt()
    and difference * series.span(@blocks) > 5.0 * noise
    and not @could_round_to(slope, digit)
}

// Returns whether a line of that slope could look like this stretch, once it's rounded.
fn Stretch.could_round_to(self, slope: F64, digit: F64) -> Bool {
  (slope - @line.slope).abs() * series.span(@blocks) < 2.0 * digit
}

// A stretch that begins on a slope and ends on a floor still has a clear slope as a whole.
fn Stretch.has_leveled_off(self, later_half: Stretch, digit: F64) -> Bool {
  @is_clear()
    and later_half.line.slope / @line.slope < 0.5
    and not later_half.could_round_to(@line.slope, digit)
}

// Returns the stretch to go by, and its later half if that's long enough to fit. The first half of
// a long attempt is never used, since it's mostly the solver getting started.
fn telling_stretch(points: [Point], fewest: Size, digit: F64) -> (Stretch, Stretch?) {
  require 3 <= fewest <= points.size

  recent = points.last_items(max(points.size / 2, 2 * fewest))
  noise = noise_of(recent)

  var stretches = List<Stretch>(), size = recent.size
  while size >= fewest {
    stretches.push(Stretch(recent.last_items(size)))
    size /= 2
  }

  for at, longer in stretches {
    shorter = stretches[at + 1..]
    is_outdated = shorter.any(stretch => stretch.contradicts(longer.line.slope, noise, digit))
      or (shorter.first() is some(later_half) and longer.has_leveled_off(later_half, digit))
    if not is_outdated { return (longer, shorter.first()) }
  }

  panic("nothing can contradict the shortest stretch")
}

// A bend in the trend would pass for noise, so this takes the quieter half.
fn noise_of(points: [Point]) -> F64 {
  half = points.size / 2
  if half < 3 { return series.fit(points).scatter }
  min(series.fit(points[..half]).scatter, series.fit(points[half..]).scatter)
}

// Returns the passes that it takes to reach `limit`, or none if there's no telling.
pub fn Descent.passes_to(self, limit: F64) -> Int? {
  if not @is_confirmed { return none }
  max((@level - limit) / @rate, 1.0).ceil().to_int()
}
