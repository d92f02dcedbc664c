// Tells whether an error is falling, flat or rising. All values here are powers of ten, so a steady
// rate of convergence is a straight line, and a decade is a factor of ten.
//
// A long stretch of passes sees slow progress through noise, and a short one notices a change
// sooner. So this goes by the longest stretch that no shorter one contradicts.
import ./rounding { Allowance }
import ./series { Fit, Point }

pub type Trend = too_few | falling(Descent) | flat | rising

// `level` is the error now, without its noise, and `rate` is the decades that it loses in a pass.
// A faint fall is unconfirmed if the latest passes could as well be a floor.
pub data Descent { level: F64, rate: F64, is_confirmed: Bool }

pub const fewest_passes = 8
const fewest_crests = 3

// Errors wander, so neighboring passes aren't independent evidence. Blocks of passes nearly are.
const block_count = 8

// How many standard errors a difference needs before it's believed. This is Student's t, for a
// chance of about 1 in 80 that noise alone gets there.
table confidence(blocks: Size) -> F64 {
  0..=3 => 49.0
  4     => 8.7
  5     => 5.3
  6     => 4.3
  7     => 3.8
  else  => 3.5
}

// How many standard errors of falling the latest passes must show by themselves, for an estimate.
const confirming_errors = 3.0

// Noise that wanders can give a short stretch a clear slope of its own. So to contradict a longer
// one, it also has to part from it by this many times the noise, which wandering seldom does.
const least_gap_in_noise = 5.0

// An error counts as flat if running for as long again would change it by less than this many
// decades, which is about a fifth.
const least_progress = 0.1

// A change is sudden if it's more than this many decades beyond that many recent points.
const least_leap = 1.0
const recent_points = 12

// A sudden change may be spread over a few passes, so this many of the last points are taken as
// part of it, and not as what came before.
const leaping_points = 4

// The trend of an error that doesn't swing. `limit` is the level that it has to reach.
pub fn of_passes(points: [Point], limit: F64, allowance: Allowance? = none) -> Trend {
  if points.size < fewest_passes { return :too_few }
  judge(points, fewest_passes, limit, allowance)
}

// Returns whether an error that swings with this period has jumped far above its last crest. The
// period is only approximate, so this looks back a little further.
pub fn has_jumped(points: [Point], period: F64) -> Bool {
  if points.size < fewest_passes { return false }
  since = points[points.size - 1].pass - 1.25 * period
  leap(points, max(recent_points, points.count(point => point.pass > since))) > least_leap
}

// The trend of an error that swings, given the top of each swing.
pub fn of_crests(crests: [Point], limit: F64, allowance: Allowance? = none) -> Trend {
  if crests.size < fewest_crests { return :too_few }
  judge(crests, fewest_crests, limit, allowance)
}

fn judge(points: [Point], fewest: Size, limit: F64, allowance: Allowance?) -> Trend {
  require 3 <= fewest <= points.size

  sudden_change = if points.size >= fewest_passes { leap(points, recent_points) } else { 0.0 }
  if sudden_change > least_leap { return :rising }
  has_dropped = sudden_change < -least_leap

  stretches = Stretches(points, fewest)
  as_printed = trend_along(stretches.up_to_date(allowance: none), points, limit, has_dropped)
  if allowance is none { return as_printed }
  with_allowance = trend_along(stretches.up_to_date(allowance), points, limit, has_dropped)
  :falling(descent) = with_allowance else return as_printed

  // Rounding could just as well hide a floor, so it never earns a run an estimate.
  is_seen = as_printed is :falling(seen) and seen.is_confirmed
  :falling(Descent { ..descent, is_confirmed: is_seen })
}

// Goes by the first of these stretches. The second is its later half, which has to confirm a fall.
fn trend_along(stretches: [Stretch], points: [Point], limit: F64, has_dropped: Bool) -> Trend {
  require not stretches.is_empty()

  stretch = stretches[0]
  slope = stretch.line.slope
  if not (stretch.is_clear() or has_dropped) { return :flat }

  change = slope * series.span(points)
  if change > least_progress { return :rising }

  last = stretch.blocks[stretch.blocks.size - 1]
  level = last.value + slope * (points[points.size - 1].pass - last.pass)
  is_useful = slope < 0.0 and -change >= min(least_progress, level - limit)
  if not is_useful { return :flat }

  is_doubtful =
    stretches.get(1) is some(half) and half.line.slope > -confirming_errors * half.line.slope_error
  :falling(Descent { level, rate: -slope, is_confirmed: not is_doubtful })
}

// Returns how far the latest point is above, or below, all that came a little earlier. A line fits
// a sudden change so badly that it would seem to be no trend at all.
fn leap(points: [Point], recent: Int) -> F64 {
  require points.size >= fewest_passes and recent >= 1

  latest = points[points.size - 1].value
  (low, high) = series.extent(points[..points.size - leaping_points].last_items(recent))
  latest - latest.clamp(low, high)
}

// Some number of the latest points.
type Stretch { blocks: List<Point>, line: Fit }

fn Stretch.new(points: [Point]) -> Stretch {
  blocks = series.block_centers(points, min(block_count, points.size))
  Stretch { blocks, line: series.fit(blocks) }
}

fn Stretch.slope_doubt(self) -> F64 { confidence(@blocks.size) * @line.slope_error }

// Returns whether the slope is more than noise.
fn Stretch.is_clear(self) -> Bool {
  values = @blocks.map(block => block.value)
  is_one_way =
    values.size == block_count and (always_falls(values) or always_falls(values.reversed()))
  is_one_way or @line.slope.abs() > @slope_doubt()
}

fn always_falls(values: [F64]) -> Bool {
  for at in 1..values.size {
    if values[at] >= values[at - 1] { return false }
  }

  true
}

// Returns how many decades this stretch parts from the slope of a longer one, over its own length.
fn Stretch.gap_from(self, longer: Stretch) -> F64 {
  (longer.line.slope - @line.slope).abs() * series.span(@blocks)
}

// Returns whether this stretch plainly doesn't have the slope of a longer one.
fn Stretch.contradicts(self, longer: Stretch, noise: F64) -> Bool {
  (longer.line.slope - @line.slope).abs() > @slope_doubt()
    and @gap_from(longer) > least_gap_in_noise * noise
}

// A stretch that begins on a slope and ends on a floor still has a clear slope as a whole.
fn Stretch.has_leveled_off(self, later_half: Stretch) -> Bool {
  // Pass numbers too large for a float can put the blocks out of order, and then they show nothing.
  is_in_order = series.span(later_half.blocks) >= 0.0
  is_in_order and @is_clear() and later_half.line.slope / @line.slope < 0.5
}

// Each stretch is the later half of the one before.
type Stretches { longest_first: List<Stretch>, noise: F64 }

// The first half of a long attempt is never used, since it's mostly the solver getting started.
fn Stretches.new(points: [Point], fewest: Size) -> Stretches {
  require 3 <= fewest <= points.size

  recent = points.last_items(max(points.size / 2, 2 * fewest))
  var longest_first = List<Stretch>(), size = recent.size
  while size >= fewest {
    longest_first.push(Stretch(recent.last_items(size)))
    size /= 2
  }

  Stretches { longest_first, noise: noise_of(recent) }
}

// Returns the longest stretch that no shorter one outdates, and those after it. A shorter one
// doesn't count against it if rounding could explain the gap between them.
fn Stretches.up_to_date(self, allowance: Allowance?) -> [Stretch] {
  for at, longer in @longest_first {
    var is_outdated = false
    for rank, shorter in @longest_first[at + 1..] {
      is_later_half = rank == 0
      disagrees =
        shorter.contradicts(longer, @noise) or (is_later_half and longer.has_leveled_off(shorter))
      is_excused = allowance is some(allowed) and allowed.covers(shorter.gap_from(longer))
      if disagrees and not is_excused {
        is_outdated = true
        break
      }
    }

    if not is_outdated { return @longest_first[at..] }
  }

  panic("nothing can contradict the shortest stretch")
}

// A bend in the trend would pass for noise, so this takes the quieter half.
fn noise_of(points: [Point]) -> F64 {
  half = points.size / 2
  if half < 3 { return series.fit(points).scatter }
  min(series.fit(points[..half]).scatter, series.fit(points[half..]).scatter)
}

// Returns the passes that it takes to reach `limit`, or none if there's no telling.
pub fn Descent.passes_to(self, limit: F64) -> Int? {
  if not @is_confirmed { return none }
  max((@level - limit) / @rate, 1.0).ceil().to_int()
}
