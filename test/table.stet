// Follows a table of a million rows in the built program, which has to keep its one heading across
// many reads.
import io
import ./monitor

const watch_list = """
  [\{"log": "long.log", "pass_column": "iter", "limits": \{"rms[Rho]": 1e-6}, "log10": true,
    "answer": "Drag (N)", "within": 1, "ignore": ["time/iter"]}]
  """

// The error loses a decade in 250,000 passes, so it needs 500,000 more.
fn write_long_log() {
  io.save_with("long.log", add => {
    add("  iter  rms[Rho]  Drag (N)  time/iter\n")
    for pass in 1..=1_000_000 {
      add("  {pass}  {(0.5 - F64(pass)) / 250_000.0}  7  0:00:12  59\n")
    }
  })
}

fn main() {
  io.save("night.json", watch_list)
  write_long_log()
  var program = monitor.start()
  program.wait_for("~500001")
  io.append_lines("long.log", "1000001  -4.0E+00-7.0E+00\n")
  program.wait_for("row has 2 cells and the heading 4")
  program.save_and_expect("long.log,long.log,incomplete,1000001,")

  _ = program.quit()
}
