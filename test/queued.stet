// Watches jobs that haven't started. Only the built program has the runtime's messages.
import io
import ./monitor

fn main() {
  io.save(
    "night.json",
    `[{"log": "later/a.log", "limits": {"r": 1e-6}, "answer": "s", "within": 0.01}]`,
  )
  var program = monitor.start()
  program.wait_for("no log")
  program.press("s")
  program.wait_for("Saved 1 run")
  messages = program.quit()
  if not messages.is_empty() { panic("it said {messages}") }
  if io.read_text("continue.csv").lines()[1..] != ["later/a.log,later/a.log,no log,,"] {
    panic("the saved list is wrong")
  }
}
