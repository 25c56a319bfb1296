// These tests run the real main on a fake terminal. Time is simulated, so waiting takes no time.
import sockets { FakeSignals }
import system { FakeDisk, FakeEnv, FakeLog, FakeStdin, FakeStdout }
import unix { FakeTerminal }
import ./samples

with Env = FakeEnv { vars: Map(), arguments: ["7"] },
  Fs, Disk, FileInfo, FileControl = FakeDisk.new(),
  Log = FakeLog.new(),
  Signals = FakeSignals.new(),
  Stdin = FakeStdin { input: [], stays_open: true },
  Stdout, Console = FakeStdout.new(),
  Terminal = FakeTerminal.new()

fn saved_year() -> Int? { saves.load("chronicles", 7).map(story => story.year()) }

test "q asks whether to save, and the terminal is put back" {
  // If the q were lost, the program would rightly keep running.
  run_as_written()
  Stdin.after(2500ms, "qn")
  expect main() == 0 and Terminal.mode is :normal
  expect Stdout.out.contains("World 7 reached year 3, and isn't saved.") and saved_year() is none
}

test "a saved world carries on where it was" {
  run_as_written()
  Stdin.after(500ms, "Nqy")
  expect main() == 0 and saved_year() == 101
  expect Stdout.out.contains("is saved up to year 101, in chronicles/world-7.md.")

  // Saving from the past keeps the present, and then there's nothing to ask.
  Stdin.after(500ms, "n[sq")
  expect main() == 0 and saved_year() == 102
}

test "a save from beyond year 100000 loads whole, and is saved again with just those years" {
  set_time_limit(120s)
  run_as_written()
  _ = saves.save("chronicles", samples.run(7, 100_100))
  record = io.read("chronicles/world-7.json")
  Stdin.after(2500ms, "nsq")
  expect main() == 0
  expect Stdout.out.contains("reached year 100100, and is saved up to year 100100")
  is_unchanged = io.read("chronicles/world-7.json") == record
  expect is_unchanged
}

test "--folder says where to save" {
  run_as_written()
  Env.arguments = ["7", "--folder", "campaign"]
  Stdin.after(500ms, "sq")
  expect main() == 0 and io.list_names("campaign") == ["world-7.json", "world-7.md"]
}

test "a save that fails says so, and doesn't leave" {
  run_as_written()
  Fs.free_bytes = 0
  Stdin.after(500ms, "qy")
  Stdin.after(2s, "\x03")
  expect main() == 130 and Stdout.out.contains("Not saved") and saved_year() is none
}

test "a damaged save is reported, and left alone" {
  run_as_written()
  io.make_folders("chronicles")
  io.save("chronicles/world-7.json", "oops")
  expect main() == 1 and io.read_text("chronicles/world-7.json") == "oops"
  expect Log.lines.any(line => line.contains("can't load chronicles/world-7.json"))
}

test "Ctrl-C isn't a success" {
  run_as_written()
  Stdin.after(1s, "\x03")
  expect main() == 130
}

test "the terminal is put back after SIGTERM" {
  run_as_written()  // If the signal were lost, the program would rightly keep running.
  Signals.after(1s, :term)
  _ = main()
  expect Terminal.mode is :normal and Signals.exit_signal == :term
}

test "it says so if there's no terminal" {
  Terminal.attached = false
  expect main() == 1 and Log.lines.any(line => line.contains("can't use the terminal"))
}
