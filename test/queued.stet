// Watches jobs that haven't started. Only the built program has the runtime's messages.
import file_details
import io
import ./monitor

// Shows and saves the run, and expects to leave nothing on the terminal.
fn watch_quietly(log: Str) {
  io.save(
    "night.json",
    "[\{\"log\": \"{log}\", \"limits\": \{\"r\": 1e-6}, \"answer\": \"s\", \"within\": 0.01}]",
  )
  var program = monitor.start()
  program.wait_for("no log")
  program.save_and_expect("{log},{log},no log,,")
  messages = program.quit()
  if not messages.is_empty() { panic("for {log}, it said {messages}") }
}

// However much of the way to a log is missing, and whether or not there's an earlier list.
fn main() {
  io.make_folders("jobs")
  io.save("file", "")
  file_details.make_symlink("jobs", "link")
  file_details.make_symlink("nowhere", "dangling")
  for start in ["", "jobs/", "file/", "link/", "dangling/", "{io.real_path(".")}/"] {
    for rest in ["a.log", "later/a.log", "later/still/continue"] {
      io.remove("continue.csv")
      watch_quietly(start + rest)
      watch_quietly(start + rest)
    }
  }
}
