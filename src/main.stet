// convwatch LIST [--out FILE]
//
// Follows the logs of the calculations in a watch list, and shows how each is converging.
import cli
import io
import screen_io { ScreenIo }
import settings
import terminal
import extra/term_ui as ui
import ./app { App, Notice }
import ./follower { Follower }
import ./shortlist
import ./view
import ./watch_list { WatchList }

// Follows the solver logs that LIST names, and tells progress from stalling, swings and runaway.
data Options {
  list: cli.File,
  out: cli.File?,  // where s saves the runs that are worth continuing (default: continue.csv)
}

Options is cli.Cli { list as "LIST", out as "-o --out" }

// Nothing but saving the list can change a file.
claim never uses files except [files.read, save_list]

// How long the program has to finish after a signal such as SIGTERM.
const time_to_stop = 5s

const poll_interval = 1s
const catch_up_interval = 1ms

fn load_watch_list() -> WatchList {
  settings.load(() => settings.read_json<WatchList>(cli.given<Options>().list.path()))
}

// There's one follower for each run, in the same order.
fn read_logs(edit followers: [Follower], edit state: App) {
  for index in 0..followers.size {
    news = followers[index].read_news() catch e {
      state.runs[index].lose_log("{e.unquoted()}")
      continue
    }

    state.runs[index].take_in(news)
  }
}

fn save_list(edit state: App, out: Path, logs: [Path]) {
  // It changes just that one file, and only after seeing that it's none of the logs.
  claim never uses files except [files.read, io.save]
  claim before io.save(path, _, _) { path == out and last is_a_log(out, logs) returned false }

  // What's saved is the list as it stands, when every log has been read.
  claim before io.save(_, contents, _) {
    contents == shortlist.to_csv((old state).runs).bytes
      and every listed in (old state).runs { listed.verdict.outlook is not :reading }
  }

  // The screen says that it was saved exactly when it was.
  claim state.notice is some(notice) and (not notice.is_failure) == (io.save returned _)

  if state.is_behind() {
    return state.refuse("Not saved, since a log is still being read.")
  }

  // This was checked at the start, but a link may since have come to lead from one to the other.
  if is_a_log(out, logs) {
    return state.refuse("Not saved, since that would replace a log.")
  }

  io.save(out, shortlist.to_csv(state.runs)) catch e {
    return state.refuse("Not saved: {e.unquoted()}")
  }

  count = shortlist.choose(state.runs).size
  state.notice = Notice {
    text: "Saved {count.with_noun("run", "runs")} worth continuing in {out.display()}",
  }
}

fn watch(edit followers: [Follower], edit state: App, out: Path) {
  if ui.every("poll", if state.is_behind() { catch_up_interval } else { poll_interval }) {
    read_logs(edit followers, edit state)
  }

  view.show(edit state, Clock.now(), (edit current) => {
    save_list(edit current, out, followers.map(each_follower => each_follower.path))
  })
}

fn run_on_screen(entries: WatchList, out: Path) -> ui.Ending {
  var followers = entries.map(entry => Follower.new(entry.log))
  var state = App { runs: entries.map(entry => entry.new_run()) }

  // `ui.run` would copy a night's worth of passes for every key.
  (ending, received) = terminal.full_screen(time_to_stop, screen => with ScreenIo = screen.io() {
    ui.run_without_undo((edit provider) => with ui.View = edit provider {
      watch(edit followers, edit state, out)
    })
  })

  // If a signal stopped the program, it exits by that signal once main has returned.
  if received is some(signal) { Signals.exit_with_signal(signal) }
  ending
}

// Neither has to exist yet. A path that can't be looked up can't be saved to either.
fn is_a_log(out: Path, logs: [Path]) -> Bool {
  logs.any(log => (could_lead_to(out, log) and io.is_within(out, log)) catch _ { false })
}

// `is_within` compares a missing log's name as written, so only a path with that name in it can
// match. It also looks for that log's folder, and the runtime complains if that's missing too.
fn could_lead_to(out: Path, log: Path) -> Bool {
  name = log.name() else return true
  out.display().bytes.split('/').has(name.bytes) or io.exists(log)
}

fn main() -> u8 {
  options = cli.read<Options>("convwatch") catch e { return cli.report(e) }
  entries = load_watch_list() catch e { return io.report(2, "convwatch: {e}") }
  out: Path = options.out?.path() else "continue.csv"
  if is_a_log(out, entries.map(entry => entry.log)) {
    return io.report(2, "convwatch: saving to {out.display()} would replace a log")
  }

  ending = run_on_screen(entries, out) catch e {
    return io.report(1, "convwatch: can't use the terminal: {e}")
  }

  match ending {
    :quit => 0
    :interrupted => 130  // as a shell reports Ctrl-C
  }
}
