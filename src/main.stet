// convwatch LIST [--out FILE]
//
// Follows the logs of the calculations in a watch list, and shows how each is converging.
import cli
import io
import screen_io { ScreenIo }
import settings
import terminal
import extra/term_ui as ui
import ./app { App, Notice }
import ./follower { Follower }
import ./shortlist
import ./view
import ./watch_list { WatchList }

// Follows the solver logs that LIST names, and tells progress from stalling, swings and runaway.
data Options {
  list: cli.File,
  out: cli.File?,  // where s saves the runs that are worth continuing (default: continue.csv)
}

Options is cli.Cli { list as "LIST", out as "-o --out" }

// How long the program has to finish after a signal such as SIGTERM.
const time_to_stop = 5s

const poll_interval = 1s
const catch_up_interval = 1ms

fn load_watch_list() -> WatchList {
  settings.load(() => settings.read_json<WatchList>(cli.given<Options>().list.path()))
}

// There's one follower for each run, in the same order.
fn read_logs(edit followers: [Follower], edit state: App) {
  for index in 0..followers.size {
    news = followers[index].read_news() catch e {
      state.runs[index].lose_log("{e.unquoted()}")
      continue
    }

    state.runs[index].take_in(news)
  }
}

fn save_list(edit state: App, out: Path) {
  if state.is_behind() {
    return state.refuse("Not saved, since a log is still being read.")
  }

  io.save(out, shortlist.to_csv(state.runs)) catch e {
    return state.refuse("Not saved: {e.unquoted()}")
  }

  count = shortlist.choose(state.runs).size
  state.notice = Notice {
    text: "Saved {count.with_noun("run", "runs")} worth continuing in {out.display()}",
  }
}

fn watch(edit followers: [Follower], edit state: App, out: Path) {
  if ui.every("poll", if state.is_behind() { catch_up_interval } else { poll_interval }) {
    read_logs(edit followers, edit state)
  }

  view.show(edit state, Clock.now(), (edit current) => save_list(edit current, out))
}

fn run_on_screen(entries: WatchList, out: Path) -> ui.Ending {
  var followers = entries.map(entry => Follower.new(entry.log))
  var state = App { runs: entries.map(entry => entry.new_run()) }

  // `ui.run` would copy a night's worth of passes for every key.
  (ending, received) = terminal.full_screen(time_to_stop, screen => with ScreenIo = screen.io() {
    ui.run_without_undo((edit provider) => with ui.View = edit provider {
      watch(edit followers, edit state, out)
    })
  })

  // If a signal stopped the program, it exits by that signal once main has returned.
  if received is some(signal) { Signals.exit_with_signal(signal) }
  ending
}

// Neither has to exist yet. A path that can't be looked up can't be saved to either.
fn is_same_place(out: Path, input: Path) -> Bool {
  io.is_within(out, input) catch _ { false }
}

fn main() -> u8 {
  options = cli.read<Options>("convwatch") catch e { return cli.report(e) }
  entries = load_watch_list() catch e { return io.report(2, "convwatch: {e}") }
  out: Path = options.out?.path() else "continue.csv"
  if entries.any(entry => is_same_place(out, entry.log)) {
    return io.report(2, "convwatch: saving to {out.display()} would replace a log")
  }

  ending = run_on_screen(entries, out) catch e {
    return io.report(1, "convwatch: can't use the terminal: {e}")
  }

  match ending {
    :quit => 0
    :interrupted => 130  // as a shell reports Ctrl-C
  }
}
