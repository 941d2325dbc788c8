// These tests run the real main on a fake terminal. Time is simulated, so waiting takes no time.
import sockets { FakeSignals }
import system { FakeDisk, FakeEnv, FakeLog, FakeStdin, FakeStdout }
import unix { FakeTerminal }
import ./samples { two_titles }

fn disk_with_plan() -> FakeDisk {
  var disk = FakeDisk.new()
  disk.files["plan.json"] = two_titles().to_json().into_bytes()
  disk
}

with Env = FakeEnv { vars: Map(), arguments: ["plan.json"] },
  Fs, Disk, FileInfo, FileControl = disk_with_plan(),
  Log = FakeLog.new(),
  Signals = FakeSignals.new(),
  Stdin = FakeStdin { input: [], stays_open: true },
  Stdout, Console = FakeStdout.new(),
  Terminal = FakeTerminal.new()

test "q quits, and the terminal is put back" {
  run_as_written()  // If the q were lost, the program would rightly keep running.
  Stdin.after(1s, "q")
  expect main() == 0 and Terminal.mode is :normal
  expect Stdout.out.contains("The Salt Road")
}

test "Ctrl-C isn't a success" {
  run_as_written()
  Stdin.after(1s, "\x03")
  expect main() == 130
}

test "the terminal is put back after SIGTERM" {
  run_as_written()
  Signals.after(1s, :term)
  _ = main()
  expect Terminal.mode is :normal and Signals.exit_signal == :term
}

test "a file that isn't a plan is refused and left alone" {
  Fs.files["plan.json"] = copy "shopping list".bytes
  Stdin.after(1s, "q")
  expect main() == 1 and Fs.files["plan.json"] == "shopping list"
  expect Log.lines.any(line => line.contains("doesn't hold a valid plan"))
}

test "it says so if there's no terminal" {
  Terminal.attached = false
  expect main() == 1 and Log.lines.any(line => line.contains("can't use the terminal"))
}
