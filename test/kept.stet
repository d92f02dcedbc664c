// Follows a million passes in the built program, of which only every fifth prints k and the answer.
import io
import ./monitor

const watch_list = """
  [\{"log": "long.log", "limits": \{"r": 1e-6, "k": 1e-6}, "answer": "s", "within": 1}]
  """

// k loses a decade in 250,000 passes, so it meets its limit on pass 1,500,001.
fn write_long_log() {
  io.save_with(
    "long.log",
    add => for pass in 1..=1_000_003 {
      add("pass {pass} r=1e-9")
      if pass % 5 == 0 { add(" k={10.0.pow((0.5 - F64(pass)) / 250_000.0)} s=7") }
      add("\n")
    },
  )
}

fn main() {
  io.save("night.json", watch_list)
  write_long_log()
  var program = monitor.start()
  program.wait_for("~499998")
  program.wait_for("from pass 1000000")
  program.save_and_expect("long.log,long.log,converging,1000003,499998")

  _ = program.quit()
}
