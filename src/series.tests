import ./reading { Reading }
import ./samples

fn points(values: [F64]) -> List<Point> { samples.points(values.size, n => values[n - 1]) }

test "a line is fitted as in the textbook" {
  line = fit(points([2.0, 4.0, 5.0, 4.0, 5.0]))
  expect line.center == Point { pass: 3.0, value: 4.0 } and line.slope.is_near(0.6, 1e-12)
  expect line.scatter.is_near(0.8.sqrt(), 1e-12) and line.slope_error.is_near(0.08.sqrt(), 1e-12)
}

test "values that can't be plotted are left out" {
  forces = [100.0, F64.nan(), 0.0, -0.01]
  var passes = samples.passes(5, _ => (1.0, 1.0, 1.0))
  for at in 0..5 { passes[at].errors[0] = Reading.of(forces.get(at)) }
  expect in_decades(of(passes, :error(0)))
    == [Point { pass: 1.0, value: 2.0 }, Point { pass: 4.0, value: -2.0 }]
}

test "blocks share out all the points" {
  expect block_centers(points([1.0, 3.0, 5.0, 6.0, 10.0]), 2)
    == [Point { pass: 1.5, value: 2.0 }, Point { pass: 4.0, value: 7.0 }]
}
