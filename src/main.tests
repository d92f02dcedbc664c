// These tests run the real main on a fake terminal. Time is simulated, so waiting takes no time.
import file_details
import sockets { FakeSignals }
import system { FakeDisk, FakeEnv, FakeLog, FakeStdin, FakeStdout }
import unix { FakeTerminal }
import extra/tui
import server/scenarios {
  HostProcess, becomes_true, main_host, read_file, remove_file, run_command, set_disk_fault,
  start_command, write_file,
}
import ./run
import ./samples {
  bracket, converging_log, diverging_log, power, pump_line, run_of, settled_log, stalled_log,
}

fn write_watch_list(names: [Str]) {
  entries = names.map(
    name => "\{\"log\": \"{name}.log\", \"name\": \"{name}\", \"answer\": \"stress\", \"within\": 0.5,"
      + ` "limits": {"force": 1e-6, "moment": 1e-4}}`
  )
  write_file("night.json", "[{entries.join(", ")}]")
}

// Waits for the screen to show the text, whatever the spaces between its words.
fn expect_shown(program: HostProcess, text: Str) {
  expect becomes_true(3s, () => {
    var pane = tui.Pane.new(80, 24, 0)
    _ = pane.push(program.terminal_output().bytes)
    pane.frame(0).text().words().list().join(" ").contains(text)
  })
}

test "a run is followed from before its log exists, through a retry, until it settles"
    with scenarios {
  scenarios.run(main, autostart: false, () => {
    write_watch_list(["duct", "pump"])
    write_file("pump.log", stalled_log())
    program = start_command("night.json", has_terminal: true)
    expect_shown(program, "duct no log")
    expect_shown(program, "pump ! stalled 1 40")

    write_file("duct.log", diverging_log())
    expect_shown(program, "duct ! diverging 1 40 -")
    write_file("duct.log", converging_log())
    expect_shown(program, "duct converging 2 40 ~22")
    write_file("duct.log", settled_log())
    expect_shown(program, "duct settled")
    remove_file("duct.log")
    expect_shown(program, "duct no log")

    program.type_text("q")
    expect program.wait_for_exit(1s) == 0
  })
}

test "s saves the runs that are worth continuing, as they are at that moment" with scenarios {
  scenarios.run(main, autostart: false, () => {
    write_watch_list(["duct", "pump"])
    write_file("duct.log", converging_log())
    write_file("pump.log", stalled_log())
    (option, out) = each(("", "continue.csv"), (" --out keep.csv", "keep.csv"))
    program = start_command("night.json{option}", has_terminal: true)
    expect_shown(program, "duct converging")

    program.type_text("s")
    expect_shown(program, "Saved 1 run worth continuing in {out}")
    expect read_file(out) == "run,log,outlook,pass,passes_to_go\nduct,duct.log,converging,40,22\n"

    write_file("duct.log", settled_log())
    expect_shown(program, "duct settled")
    program.type_text("s")
    expect_shown(program, "Saved 0 runs")
    expect read_file(out) == "run,log,outlook,pass,passes_to_go\n"
  })
}

const pump_entry =
  `[{"log": "a.log", "limits": {"r": 1e-6, "k": 1e-6}, "answer": "s", "within": 0.01}]`

test "a double quote in a run's name is doubled in the saved list" with scenarios {
  scenarios.run(main, autostart: false, () => {
    write_file("night.json", pump_entry.replace(`"log"`, `"name": "pipe 2\" bore", "log"`))
    write_file("a.log", samples.pass_lines(1, 63, n => {
      pump_line(n, r: power(0.8, n), k: power(0.9, n))
    }))

    program = start_command("night.json", has_terminal: true)
    expect_shown(program, "converging")
    program.type_text("s")
    expect_shown(program, "Saved 1 run")
    expect read_file("continue.csv")?.lines()[1] == `"pipe 2"" bore",a.log,converging,63,69`
  })
}

test "a log that's moved away and back goes on with its attempt, but isn't acknowledged"
    with scenarios {
  scenarios.run(main, autostart: false, () => {
    write_file("night.json", pump_entry)
    write_file("a.log", samples.pass_lines(1, 40, n => pump_line(n, r: "0.01")))
    program = start_command("night.json", has_terminal: true)
    expect_shown(program, "a.log ! stalled 1 40")
    program.type_text("a")
    expect_shown(program, "a.log ✓ stalled 1 40")

    main_host().run_function(() => io.rename("a.log", "away.log") catch e { panic("{e}") })
    expect_shown(program, "a.log no log")
    main_host().run_function(() => io.rename("away.log", "a.log") catch e { panic("{e}") })
    expect_shown(program, "a.log ! stalled 1 40")
  })
}

const duct_entry =
  `[{"log": "duct.log", "pass_column": "iter", "limits": {"continuity": 1e-6, "x-velocity": 1e-6},`
    + ` "answer": "Drag (N)", "within": 0.01, "ignore": ["time/iter"]}]`

test "a table is followed and saved, and needs its heading again when it's written afresh"
    with scenarios {
  scenarios.run(main, autostart: false, () => {
    write_file("night.json", duct_entry)
    write_file("duct.log", samples.duct_log(40))
    program = start_command("night.json", has_terminal: true)
    expect_shown(program, "duct.log converging 1 40 ~92")
    program.type_text("s")
    expect_shown(program, "Saved 1 run")
    expect read_file("continue.csv")?.lines()[1] == "duct.log,duct.log,converging,40,92"

    var log = samples.duct_rows(1, 20)
    write_file("duct.log", log)
    expect_shown(program, "duct.log too early 2 - -")
    expect_shown(program, "Waiting for a heading in duct.log with iter")
    log.add("{samples.duct_heading}\n{samples.duct_rows(21, 40)}")
    main_host().edit_disk(disk => disk.files["duct.log"] = copy log.bytes)
    expect_shown(program, "duct.log converging 2 40 ~92")
  })
}

test "it won't start with a pass column that's wrong, or missing where the names need one"
    with scenarios {
  scenarios.run(main, autostart: false, () => {
    key = each(`"pass_column": "continuity",`, `"pass_column": "",`, "")
    write_file("night.json", duct_entry.replace(`"pass_column": "iter",`, key))
    refused = run_command("night.json")
    expect refused.exit_code == 2 and refused.stderr.contains("pass_column")
  })
}

test "a save that fails says so, and leaves the earlier list" with scenarios {
  scenarios.run(main, autostart: false, () => {
    write_watch_list(["duct"])
    write_file("continue.csv", "earlier")
    program = start_command("night.json", has_terminal: true)
    expect_shown(program, "duct no log")
    set_disk_fault(:full)
    program.type_text("s")
    expect_shown(program, "Not saved: continue.csv")
    expect read_file("continue.csv") == "earlier"
  })
}

test "nothing is saved while a log is unread" with Fs, Disk = FakeDisk.new() {
  var state = App { runs: [run.Run.new("duct", "duct.log", bracket())] }
  save_list(edit state, "continue.csv", ["duct.log"])
  expect Fs.files.is_empty() and state.notice?.is_failure == true
}

test "the list is never saved over an input" with scenarios {
  scenarios.run(main, autostart: false, () => {
    write_watch_list(["duct", "pump"])
    write_file("duct.log", stalled_log())
    refused = run_command("night.json -o {each("./duct.log", "pump.log")}")
    expect refused.exit_code == 2 and refused.stderr.contains("would replace a log")

    // The runtime won't load a config file that the program could write.
    denied = run_command("night.json -o night.json")
    expect denied.exit_code == 2 and denied.stderr.contains("access is denied")
  })
}

test "the list isn't saved over a log that a link has since come to lead to or from"
    with Fs, Disk, FileInfo, FileControl = FakeDisk.new() {
  var state = App { runs: [run_of(bracket(), converging_log(), name: "duct")] }
  if each(false, true) {
    file_details.make_symlink("duct.log", "continue.csv")
  } else {
    file_details.make_symlink("continue.csv", "duct.log")
  }

  io.save("duct.log", converging_log())
  save_list(edit state, "continue.csv", ["pump.log", "duct.log"])
  expect io.read_text("duct.log") == converging_log()
  expect state.notice?.text == "Not saved, since that would replace a log."
}

test "a log is told from the list however much of it exists, and however either is spelled"
    with Fs, Disk, FileInfo, FileControl = FakeDisk.new() {
  name = each("a.log", "continue.csv", "Böe 1")
  (folder_exists, log_exists) = each((false, false), (true, false), (true, true))
  io.make_folders("other")
  file_details.make_symlink(".", "here")
  if folder_exists { io.make_folders("later") }
  if log_exists { io.save("later/{name}", "") }

  log: Path = each("later/{name}", "here/later/{name}")
  expect is_a_log(each("later/{name}", "./later/{name}", "here/later/{name}"), [log])
  expect not is_a_log(each("other/{name}", "./{name}", "later/{name}.csv"), [log])
}

test "Ctrl-C isn't a success" with scenarios {
  scenarios.run(main, autostart: false, () => {
    write_watch_list(["duct"])
    program = start_command("night.json", has_terminal: true)
    expect_shown(program, "duct")
    program.type_text("\x03")
    expect program.wait_for_exit(1s) == 130
  })
}

test "it says why it can't start" with scenarios {
  scenarios.run(main, autostart: false, () => {
    missing = run_command("night.json")
    expect missing.exit_code == 2 and missing.stderr.contains("night.json")

    write_watch_list(["duct"])
    piped = run_command("night.json")
    expect piped.exit_code == 1 and piped.stderr.contains("can't use the terminal")
  })
}

test "the terminal is put back after SIGTERM"
    with Fs, Disk, FileInfo, FileControl = FakeDisk.new(),
      Env = FakeEnv { vars: Map(), arguments: ["night.json"] },
      Log = FakeLog.new(),
      Signals = FakeSignals.new(),
      Stdin = FakeStdin { input: [], stays_open: true },
      Stdout, Console = FakeStdout.new(),
      Terminal = FakeTerminal.new() {
  run_as_written()  // If the signal were lost, the program would rightly keep running.
  Fs.write_file("night.json", `[{"log": "a", "limits": {"p": 1}, "answer": "drag", "within": 1}]`)
  Signals.after(3s, :term)
  _ = main()
  expect Terminal.mode is :normal and Signals.exit_signal == :term
}

// What can happen to a solver's log.
type Event =
  | pass(is_within_limits: Bool)
  | start_of_pass  // which the solver's next output finishes
  | announced_retry
  | killed  // and retried, with any pass that was started left as it is
  | counted_again
  | overflowed  // so its passes' numbers are stars from here on
  | resumed     // unannounced, from a pass whose number fits again
  | emptied
  | replaced
  | look

type Which = duct | pump
type Events = List<(Which, Event)> where it.size <= 60

// Writes a log, and knows without reading it what the monitor should make of it. Each pass has a
// moment that no other has.
type Solver {
  name: Text,
  log: Text = "",
  number: Size = 0,
  has_overflowed: Bool = false,
  serial: Size = 0,
  // The rest of a pass that has been started.
  unwritten: Text = "",
  // The serial number of each pass of this attempt, and whether it was within its limits.
  attempt: List<(Size, Bool)> = [],
}

fn moment_of(serial: Size) -> F64 { 1e-9 * F64(serial) }

fn Solver.next_pass(edit self, is_within_limits: Bool) -> Text {
  (@number, @serial) = (@number + 1, @serial + 1)
  force = if is_within_limits { "0.0000001" } else { "0.0000001e9" }
  counter = if @has_overflowed { "***" } else { "{@number}" }
  "pass {counter} stress=200 moment={moment_of(@serial)} force={force}\n"
}

fn Solver.finish_pass(edit self) {
  if @unwritten.is_empty() { return }
  @log.add(replace(edit @unwritten, ""))
  @attempt.push((@serial, false))
}

fn Solver.play(edit self, event: Event) {
  if event is not (:look | :killed) { @finish_pass() }
  match event {
    :pass(is_within_limits) => {
      line = @next_pass(is_within_limits)
      @log.add(line)
      @attempt.push((@serial, is_within_limits))
    }
    // Without its ending, the force would seem to be within its limit.
    :start_of_pass => {
      ending = "e9\n"
      line = @next_pass(is_within_limits: false)
      @log.add(line.trim_suffix(ending))
      @unwritten = ending
    }
    :announced_retry | :killed => {
      @log.add("*** Restarting ***\n")
      (@unwritten, @attempt) = ("", [])
    }
    :counted_again => {
      (@number, @has_overflowed, @attempt) = (0, false, [])
      @play(:pass(true))
    }
    :overflowed => {
      @has_overflowed = true
      @play(:pass(true))
    }
    :resumed => if @has_overflowed {
      (@has_overflowed, @attempt) = (false, [])
      @play(:pass(true))
    }
    // The count goes on, so only the log itself shows that these are retries.
    :emptied | :replaced => (@log, @attempt) = ("", [])
    :look => {}
  }

  if event is :replaced { io.save("./{@name}.log", "") }
  file = io.open_to_write("./{@name}.log")
  file.write_at(0, @log)
  file.resize(@log.size)
}

test "however two solvers write and retry, each run has just its own attempt's finished passes" (
  events: Events,
) with Fs, Disk, FileInfo, FileControl = FakeDisk.new() {
  var solvers = Which.all.map(which => Solver { name: which.name, serial: 1000 * Int(which) })
  var followers = Which.all.map(which => Follower.new("./{which.name}.log"))
  var state = App { runs: Which.all.map(which => run.Run.new(which.name, "", bracket())) }
  for edit solver in solvers { solver.play(:emptied) }

  for (which, event) in events + [(:duct, :look)] {
    solvers[Int(which)].play(event)
    if event is not :look { continue }

    read_logs(edit followers, edit state)
    for at, solver in solvers {
      watched = state.runs[at]
      expect watched.history.passes.map(pass => pass.error(1))
        == solver.attempt.map(((serial, _)) => some(moment_of(serial)))
      expect (watched.verdict.outlook is :settled)
        == (solver.attempt.size >= 3 and solver.attempt.last() is some((_, true)))
    }
  }
}
