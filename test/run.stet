// Types into the built program, PROGRAM, on a terminal of its own, and checks what it draws.
// One log has a million passes, which is far more than a night's worth.
import exec
import file_details
import io
import net
import settings
import tasks
import extra/tui

// Plays the program's output on `screen`, which is a terminal emulator, until that shows `text`.
fn wait_for(terminal: net.Conn, edit screen: tui.Pane, text: Str) {
  while not screen.frame(0).text().contains(text) {
    output = tasks.limit_waits(60s, () => terminal.next()) catch _ { none }
    _ = screen.push(output else panic("it didn't show {text}, but {screen.frame(0).text()}"))
  }
}

const watch_list = """
  [\{"log": "long.log", "limits": \{"p": 1e-6}, "answer": "drag", "within": 1},
   \{"log": "late.log", "limits": \{"p": 1e-6}, "answer": "drag", "within": 1}]
  """

// The error loses a decade in 250,000 passes, so it needs 500,000 more.
fn write_long_log() {
  io.save_with(
    "long.log",
    add => for pass in 1..=1_000_000 {
      add("pass {pass} p={10.0.pow((0.5 - F64(pass)) / 250_000.0)} drag=7\n")
    },
  )
}

fn main() {
  program = settings.program("PROGRAM") else panic("PROGRAM isn't set")
  options = exec.Start {
    input: :terminal,
    output: :terminal,
    rows: 24,
    columns: 80,
    input_permit: exec.any_input(),
  }

  io.save("night.json", watch_list)
  write_long_log()
  :started(child) = exec.start("{program} night.json", options) else panic("it didn't start")
  terminal = Exec.stream(child, :input) else panic("it has no terminal")
  var screen = tui.Pane.new(80, 24, 0)
  wait_for(terminal, edit screen, "~500001")
  io.save("late.log", "pass 1 p=NaN drag=1\n")
  wait_for(terminal, edit screen, "! diverging")
  terminal.add("\x1b[Ba".bytes)
  wait_for(terminal, edit screen, "✓ diverging")
  terminal.add("s".bytes)
  wait_for(terminal, edit screen, "Saved 1 run")
  if not io.read_text("continue.csv").ends_with("\nlong.log,long.log,converging,1000000,500001\n") {
    panic("the saved list is wrong")
  }

  io.remove("late.log")
  file_details.make_symlink("continue.csv", "late.log")
  terminal.add("s".bytes)
  wait_for(terminal, edit screen, "that would replace a log")

  terminal.add("q".bytes)

  // Read to the end, since it can't end while the terminal's buffer is full.
  while tasks.limit_waits(60s, () => terminal.next()) is not none {}
  if not exec.wait_for_end(child) is :exited(0) { panic("it didn't end cleanly") }
}
