import random
import ./samples { bracket, wave }

// The limits are 1e-6 for the force, 1e-4 for the moment, and 0.5 in three passes for the stress.
pub fn judge(count: Size, readings: fn(F64) -> (F64, F64, F64)) -> (Outlook, Int?) {
  verdict = assess(bracket(), samples.passes(count, readings))
  (verdict.outlook, verdict.passes_left)
}

test "a short run is too early to call, unless it has settled or blown up" {
  expect judge(each(0, 7), n => (1.0 / n, 1.0 / n, 5.0)) == (:too_early, none)
  expect judge(2, _ => (0.0, 0.0, 5.0)) == (:too_early, none)
  expect judge(3, _ => (0.0, 0.0, 5.0)) == (:settled, none)
  expect judge(1, _ => (0.0, F64.nan(), 5.0)) == (:diverging, none)
  expect judge(1, _ => (0.0, 0.0, F64.infinity())) == (:diverging, none)
}

test "the estimate counts down to the pass on which the slowest part settles" {
  // The force gets there on pass 62, the moment on 88 and the stress on 22.
  count = each(12..88)
  expect judge(count, n => (0.8.pow(n), 0.9.pow(n), 99.0 * 0.8.pow(n))) == (:converging, 88 - count)
  expect judge(88, n => (0.8.pow(n), 0.9.pow(n), 99.0 * 0.8.pow(n))) == (:settled, none)
}

test "the answer can be the slowest part" {
  expect judge(20, n => (0.1.pow(n), 0.0, 200.0 - 900.0 * 0.9.pow(n))) == (:converging, 38)
}

test "one bad error spoils a run whose other error is falling" {
  expect judge(60, n => (0.9.pow(n), 0.01, 5.0)) == (:stalled, none)
  expect judge(60, n => (0.9.pow(n), 2.0 + wave(n, 6.0), 5.0)) == (:oscillating, none)
  expect judge(60, n => (0.9.pow(n), 1.1.pow(n), 5.0)) == (:diverging, none)
  expect judge(60, n => (1.0, 1.1.pow(n), 5.0)) == (:diverging, none)
}

test "small errors don't save an answer that keeps moving" {
  expect judge(60, n => (0.0, 0.0, n)) == (:stalled, none)
  expect judge(60, n => (0.0, 0.0, 9.0 * wave(n, 6.0))) == (:oscillating, none)
  expect judge(60, n => (0.0, 0.0, 1.1.pow(n))) == (:diverging, none)
}

test "an answer that swings slowly is never settled, even as it turns" {
  expect judge(each(400..500), n => (0.0, 0.0, 5.0 * wave(n, 100.0))) == (:oscillating, none)
}

test "from its third repeat on, a swing of any length keeps a run from being settled" {
  (period, size) = (each(2, 7, 16, 50, 300), each(0.6, 5.0))
  var rng = random.new(1)
  passes = samples.passes(5 * period + 12, n => {
    (0.0, 0.0, 200.0 + size * wave(n + 0.5, F64(period)) + 0.02 * rng.normal())
  })

  for count in 3 * period..=passes.size by period.ceil_div(25) {
    expect assess(bracket(), passes[..count]).outlook != :settled
  }
}

test "a run whose answer has stopped swinging is settled within a cycle" {
  period = each(7, 16, 50, 300)
  stop = 4 * period + each(0..4) * period / 4
  verdict = judge(stop + period, n => { (0.0, 0.0, 5.0 * wave(min(n, F64(stop)), F64(period))) })

  expect verdict == (:settled, none)
}

test "there's no estimate while the answer roams or a small error climbs" {
  expect judge(60, n => (0.9.pow(n), 0.0, n)) == (:converging, none)
  expect judge(60, n => (0.9.pow(n), 1e-9 * 1.1.pow(n), 5.0)) == (:converging, none)
}

test "there's no estimate while the answer drifts under a swing that's dying away" {
  // It moves four times as far as it may, and always will.
  (_, passes_left) = judge(300, n => (0.0, 0.0, n + 20.0 * 0.99.pow(n) * wave(n + 0.5, 2.0)))
  expect passes_left is none
}

test "the estimate is gone after eight passes without progress" {
  stop = each(10, 40, 3000)
  (_, passes_left) = judge(stop + each(7..30), n => (0.001.pow(min(n / F64(stop), 1.0)), 0.0, 5.0))
  expect passes_left is none
}

test "there's no estimate on the way up a slow swing, even one that's sinking" {
  // The trend goes by the crests, so it has a count in both. The force turns upward on pass 430.
  readings = samples.passes(440, n => (10.0.pow(-0.005 * n + wave(n, 40.0)), 0.0, 5.0))
  (falling, climbing) = (assess(bracket(), readings[..430]), assess(bracket(), readings))
  expect falling.passes_left is not none
  expect climbing.errors[0].progress is :falling(some(_)) and climbing.passes_left is none
}

test "an error that swings and sinks loses its estimate when it jumps" {
  expect judge(590, n => (10.0.pow(-0.008 * n + wave(n, 6.0)), 0.0, 5.0)).1 is not none
  jumped =
    judge(591, n => (if n < 591.0 { 10.0.pow(-0.008 * n + wave(n, 6.0)) } else { 0.005 }, 0.0, 5.0))
  expect jumped == (:diverging, none)
}

// A size that falls steadily for some passes, and then stays level or rises.
data Turn {
  fall: Size = 1000,
  // What the size is multiplied by on each pass, before the turn and after it.
  before: F64 = 0.995,
  after: F64 = 1.0,
  // These two are in decades.
  noise: F64 = 0.05,
  swing: F64 = 0.0,
  period: F64 = 18.0,
  // How much of its noise a pass hands to the next.
  memory: F64 = 0.0,
  // The size is how far the answer moves, and not an error.
  is_answer: Bool = false,
}

fn Turn.passes(self, count: Size, edit rng: random.Rng) -> List<Pass> {
  var wander = 0.0, stress = 0.0
  samples.passes(count, n => {
    wander = @memory * wander + @noise * (1.0 - @memory * @memory).sqrt() * rng.normal()
    size = @before.pow(min(n, F64(@fall))) * @after.pow(max(n - F64(@fall), 0.0))
      * 10.0.pow(wander + @swing * wave(n, @period))
    stress += 1000.0 * size
    if @is_answer { (0.0, 0.0, stress) } else { (size, 0.0, 5.0) }
  })
}

type Length = Int where 8 <= it <= 600
type Period = Int where 2 <= it <= 60
type Tenths = Int where 0 <= it <= 10

test "whatever an error was doing, a jump to ten times its recent values is diverging" (
  count: Length,
  period: Period,
  fall: Tenths,
  swing: Tenths,
  noise: Tenths,
) {
  var rng = random.new(count)
  turn = Turn {
    before: 0.1.pow(0.5 * F64(fall) / F64(count)),
    noise: 0.01 * F64(noise),
    swing: 0.1 * F64(swing),
    period: F64(period) + 0.3,
  }

  var passes = turn.passes(count, edit rng)
  recent = passes.last_items(max(3 * period, 16) + 4).filter_map(pass => pass.error(0))
  peak = recent.max() else panic("every pass has a force")
  passes.push(Pass {
    number: count + 1,
    errors: [:printed(each(15.0, 100.0) * peak), :printed(0.0)],
    answer: :printed(5.0),
  })

  verdict = assess(bracket(), passes)
  expect verdict.outlook == :diverging and verdict.passes_left is none
}

// In each of 20 noisy copies, the estimate is there at the turn and gone `lag` passes later. Noise
// can bring it back for a moment, but on no more than 1 in 100 of the passes from then on.
fn expect_estimate_gone(turn: Turn, lag: Size) {
  var rng = random.new(5), relapses = 0
  for _ in 0..20 {
    passes = turn.passes(turn.fall + 3 * lag, edit rng)
    expect assess(bracket(), passes[..turn.fall]).passes_left is not none
    for later in 0..=10 {
      verdict = assess(bracket(), passes[..turn.fall + lag + later * lag / 5])
      if verdict.passes_left is not none { relapses += 1 }
    }
  }

  expect relapses <= 2
}

// README.md gives the lags in these three tests.
test "an error that levels off under noise loses its estimate in about a fifth as long as it fell" {
  set_time_limit(120s)
  (turn, lag) = each(
    (Turn { fall: 100, before: 0.95 }, 25),
    (Turn {}, 180),
    (Turn { fall: 10_000, before: 0.9995 }, 1800),
    (Turn { noise: 0.01 }, 45),
    (Turn { noise: 0.1 }, 190),
    (Turn { memory: 0.8 }, 190),
    (Turn { swing: 0.3 }, 200),
    (Turn { swing: 0.3, period: 200.0 }, 300),
  )
  expect_estimate_gone(turn, lag)
}

// It's within a fifth of its floor from pass 1,055. README.md gives this lag too.
test "an error that eases onto a floor loses its estimate about 400 passes after it has stalled" {
  passes = samples.passes(3000, n => (1e-4 + 0.99.pow(n), 0.0, 5.0))
  for count in 1430..=passes.size by 10 {
    verdict = assess(bracket(), passes[..count])
    expect verdict.outlook == :stalled and verdict.passes_left is none
  }
}

test "an error that starts to rise by 1% a pass under noise loses its estimate sooner" {
  set_time_limit(120s)
  (turn, lag) = each(
    (Turn { fall: 100, before: 0.95 }, 20),
    (Turn {}, 55),
    (Turn { fall: 10_000, before: 0.9995 }, 80),
    (Turn { noise: 0.01 }, 15),
    (Turn { noise: 0.1 }, 80),
    (Turn { memory: 0.8 }, 65),
    (Turn { swing: 0.3 }, 70),
    (Turn { swing: 0.3, period: 200.0 }, 155),
  )
  expect_estimate_gone(Turn { ..turn, after: 1.01 }, lag)
}

test "an answer that stops calming down loses its estimate as soon as an error would" {
  set_time_limit(120s)
  (after, lag) = each((1.0, 180), (1.01, 55))
  expect_estimate_gone(Turn { is_answer: true, after }, lag)
}

test "a run is incomplete if a reading is absent or has no limit" {
  var passes = samples.passes(30, _ => (0.0, 0.0, 5.0))
  match each(0..3) {
    0 => passes[29].errors[1] = :missing
    1 => passes[29].answer = :missing
    else => passes[29].unlisted = "heat"
  }

  expect assess(bracket(), passes).outlook == :incomplete
}

test "any readings can be judged" (readings: List<(F64, F64, F64)>, first: pass.PassNumber) {
  var passes = samples.passes(5 * readings.size, n => {
    readings[(n.to_int() else panic("a pass's number is whole")) % readings.size]
  })

  for at in 0..passes.size { passes[at].number = max(first - passes.size, 0) + at }
  expect assess(bracket(), passes).errors.size == 2
}
