// Types into the built program, PROGRAM, on a terminal of its own, and checks what it draws.
// One log has a million passes, which is far more than a night's worth.
import file_details
import io
import ./monitor

const watch_list = """
  [\{"log": "long.log", "limits": \{"p": 1e-6}, "answer": "drag", "within": 1},
   \{"log": "late.log", "limits": \{"p": 1e-6}, "answer": "drag", "within": 1}]
  """

// The error loses a decade in 250,000 passes, so it needs 500,000 more.
fn write_long_log() {
  io.save_with(
    "long.log",
    add => for pass in 1..=1_000_000 {
      add("pass {pass} p={10.0.pow((0.5 - F64(pass)) / 250_000.0)} drag=7\n")
    },
  )
}

fn main() {
  io.save("night.json", watch_list)
  write_long_log()
  var program = monitor.start()
  program.wait_for("~500001")
  io.save("late.log", "pass 1 p=NaN drag=1\n")
  program.wait_for("! diverging")
  program.press("\x1b[Ba")
  program.wait_for("✓ diverging")
  program.save_and_expect("long.log,long.log,converging,1000000,500001")

  io.remove("late.log")
  file_details.make_symlink("continue.csv", "late.log")
  program.press("s")
  program.wait_for("that would replace a log")

  _ = program.quit()
}
