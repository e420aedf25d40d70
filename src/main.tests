// These tests run the real main on a fake terminal. Time is simulated, so waiting takes no time.
import json
import sockets { FakeSignals }
import system { FakeDisk, FakeEnv, FakeLog, FakeStdin, FakeStdout }
import unix { FakeTerminal }

const file = "/home/ann/.local/state/greens/record.json"

with Env = FakeEnv { vars: Map.of_pairs([("HOME", "/home/ann")]), arguments: [] },
  Fs, Disk, FileInfo, FileControl = FakeDisk.new(),
  Log = FakeLog.new(),
  Signals = FakeSignals.new(),
  Stdin = FakeStdin { input: [], stays_open: true },
  Stdout, Console = FakeStdout.new(),
  Terminal = FakeTerminal.new()

// Returns the green of each attempt in the file.
fn saved_greens() -> List<Int> {
  json.decode<Record>(Fs.files[file]).attempts.map((_, attempt) => Int(attempt.green))
}

test "q quits, and the terminal is put back" {
  // If the q were lost, the program would rightly keep running.
  run_as_written()
  Stdin.after(1s, "w")
  Stdin.after(2s, "q")
  expect main() == 0 and Terminal.mode is :normal
  expect Stdout.out.contains("steps left") and saved_greens() == []
}

test "Ctrl-C isn't a success, and doesn't lose a putt that's still rolling" {
  run_as_written()
  Stdin.after(1s, "\r \x03")
  expect main() == 130 and saved_greens() == [1]
}

test "the terminal is put back after SIGTERM" {
  run_as_written()  // If the signal were lost, the program would rightly keep running.
  Stdin.after(500ms, "\r ")
  Signals.after(1s, :term)
  _ = main()
  expect Terminal.mode is :normal and Signals.exit_signal == :term and saved_greens() == [1]
}

test "it says so if there's no terminal" {
  Terminal.attached = false
  expect main() == 1 and Log.lines.any(line => line.contains("can't use the terminal"))
}

test "the next sitting has her record, and starts on a new green" {
  run_as_written()
  Stdin.after(1s, "\r \rr\r \rn\r q")
  expect main() == 0
  Stdin.after(1s, "\r q")
  expect main() == 0 and saved_greens() == [1, 1, 2, 3]
  expect Stdout.out.contains("Your record: 3 putts")
}

test "a file that isn't a record is left alone" {
  run_as_written()
  contents = each(
    "shopping list",
    `{"attempts":{"a":{"green":1,"outcome":"lost","allowed":0,"needed":10}}}`,
    `{"attempts":{},"handicap":12}`,
  )
  Fs.files[file] = copy contents.bytes
  expect main() == 1 and Fs.files[file] == contents
  expect Log.lines.any(line => line.contains("can't use the record"))
}

test "she's told if her putts can't be saved" {
  run_as_written()
  Fs.free_bytes = 60
  Stdin.after(1s, "\r ")
  Stdin.after(2s, "q")
  expect main() == 1 and Stdout.out.contains("Your record isn't saved")
  expect Log.lines.any(line => line.contains("weren't saved")) and saved_greens() == []
}

test "a green's number has to be a whole number from 1" {
  (number, message) = each(
    ("0", "greens: --green must be at least 1 (see --help)"),
    ("x", "greens: --green has to be an integer (see --help)"),
  )
  Env.arguments = ["--green", number]
  expect main() == 2 and Log.lines == [message] and Fs.files.is_empty()
}

test "the record is under the first of three folders whose variable isn't empty" {
  run_as_written()
  (state, local, expected) = each(
    ("/state", "/local", "/state/greens/record.json"),
    ("", "/local", "/local/greens/record.json"),
    ("", "", file),
  )
  Env.vars["XDG_STATE_HOME"] = state
  Env.vars["LOCALAPPDATA"] = local
  Stdin.after(1s, "q")
  expect main() == 0 and Fs.files.keys() == [expected]
}
