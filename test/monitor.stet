// Runs the built program, PROGRAM, on a terminal of its own, for the scripts in this folder.
import exec
import io
import net
import settings
import tasks
import extra/tui

// `screen` is a terminal emulator.
pub type Monitor { child: exec.Child, screen: tui.Pane }

// Watches the runs in night.json.
pub fn start() -> Monitor {
  program = settings.program("PROGRAM") else panic("PROGRAM isn't set")
  options = exec.Start {
    input: :terminal,
    output: :terminal,
    error: :pipe,
    rows: 24,
    columns: 80,
    input_permit: exec.any_input(),
  }

  :started(child) = exec.start("{program} night.json", options) else panic("it didn't start")
  Monitor { child, screen: tui.Pane.new(80, 24, 0) }
}

pub fn Monitor.press(self, keys: Str) {
  terminal = Exec.stream(@child, :input) else panic("it has no terminal")
  terminal.add(keys.bytes)
}

// Plays the program's output on the screen until that shows `text`.
pub fn Monitor.wait_for(edit self, text: Str) {
  terminal = Exec.stream(@child, :input) else panic("it has no terminal")
  while not @screen.frame(0).text().contains(text) {
    output = tasks.limit_waits(60s, () => terminal.next()) catch _ { none }
    _ = @screen.push(output else panic("it didn't show {text}, but {@screen.frame(0).text()}"))
  }
}

// Saves the list, which should have just this row below its heading.
pub fn Monitor.save_and_expect(edit self, row: Str) {
  @press("s")
  @wait_for("Saved 1 run")
  saved = io.read_text("continue.csv")
  if saved != "run,log,outlook,pass,passes_to_go\n{row}\n" {
    panic("the saved list should have just {row}, but is {saved}")
  }
}

// Returns all that it wrote to standard error, which a user would find on the terminal.
pub fn Monitor.quit(self) -> Text {
  @press("q")

  // Read to the end, since it can't end while the terminal's buffer is full.
  _ = read_to_end(Exec.stream(@child, :input) else panic("it has no terminal"))
  messages = read_to_end(Exec.stream(@child, :error) else panic("it has no standard error"))
  if not exec.wait_for_end(@child) is :exited(0) { panic("it didn't end cleanly") }
  messages
}

fn read_to_end(stream: net.Conn) -> Text {
  var bytes = List<u8>()
  while tasks.limit_waits(60s, () => stream.next()) is some(piece) { bytes.extend(piece) }
  bytes.utf8_lossy()
}
