// These tests run the real main on a fake terminal. Time is simulated, so waiting takes no time.
import sockets { FakeSignals }
import system { FakeDisk, FakeEnv, FakeLog, FakeStdin, FakeStdout }
import unix { FakeTerminal }
import ./realm_list
import ./samples

with Env = FakeEnv { vars: Map(), arguments: ["7"] },
  Fs, Disk, FileInfo, FileControl = FakeDisk.new(),
  Log = FakeLog.new(),
  Signals = FakeSignals.new(),
  Stdin = FakeStdin { input: [], stays_open: true },
  Stdout, Console = FakeStdout.new(),
  Terminal = FakeTerminal.new()

fn saved_year() -> Int? { saves.load("chronicles", 7).map(story => story.year()) }

test "q asks whether to save, and the terminal is put back" {
  // If the q were lost, the program would rightly keep running.
  run_as_written()
  Stdin.after(2500ms, "qn")
  expect main() == 0 and Terminal.mode is :normal
  expect Stdout.out.contains("World 7 reached year 3, and isn't saved.") and saved_year() is none
}

test "a saved world carries on where it was" {
  run_as_written()
  Stdin.after(500ms, "Nqy")
  expect main() == 0 and saved_year() == 101
  expect Stdout.out.contains("is saved up to year 101, in chronicles/world-7.md.")

  // Saving from the past keeps the present, and then there's nothing to ask.
  Stdin.after(500ms, "n[sq")
  expect main() == 0 and saved_year() == 102
}

test "a save from beyond year 100000 loads whole, and is saved again with just those years" {
  set_time_limit(120s)
  run_as_written()
  _ = saves.save("chronicles", samples.run(7, 100_100))
  record = io.read("chronicles/world-7.json")
  Stdin.after(2500ms, "nsq")
  expect main() == 0
  expect Stdout.out.contains("reached year 100100, and is saved up to year 100100")
  is_unchanged = io.read("chronicles/world-7.json") == record
  expect is_unchanged
}

test "--folder says where to save" {
  run_as_written()
  Env.arguments = ["7", "--folder", "campaign"]
  Stdin.after(500ms, "sq")
  expect main() == 0 and io.list_names("campaign") == ["world-7.json", "world-7.md"]
}

test "a save that fails says so, and doesn't leave" {
  run_as_written()
  Fs.free_bytes = 0
  Stdin.after(500ms, "qy")
  Stdin.after(2s, "\x03")
  expect main() == 130 and Stdout.out.contains("Not saved") and saved_year() is none
}

// These keys go from year 1 to Verney's book in year 180.
fn keys_to_verney() -> Text {
  at = realm_list.listings(samples.run(7, 180))
      .find_where(each => each.text == "Verney, fell in 174")
    else panic("Verney is listed")
  "N{"n".repeat(79)}r{"\x1b[B".repeat(at)}\r"
}

test "e writes a handout of the year that's shown, which isn't a save" {
  run_as_written()
  Stdin.after(500ms, "{keys_to_verney()}[e")
  Stdin.after(1s, "q")
  Stdin.after(2s, "n")
  expect main() == 0 and io.list_names("chronicles") == ["world-7-Verney.md"]
  expect Stdout.out.contains("Wrote world-7-Verney.md.") and Stdout.out.contains("before leaving?")
  expect Stdout.out.contains("reached year 180, and isn't saved.")

  var rest = io.read_text("chronicles/world-7-Verney.md")
  expect rest.starts_with("# The Book of Verney, World 7\n\nAs written in year 170.\n")
  for part in [
    "\nWriting this book again replaces this file, so copy it before you add notes.\n",
    "\n## Today\n",
    "<summary>Verney bears a grudge against Drayux.</summary>\n<ul><li>165: Drayux took Wyrlow",
    "\n## Rulers\n",
    "<summary>King Garrick I (since 135), heir.</summary>",
    "\n## Stories\n",
    "\n### The Long Feud of Drayux and Verney (since 125)\n",
  ] {
    rest = rest.cut_text(part).1 else panic("{part} is missing")
  }
}

test "a handout that can't be written says why, and the program carries on" {
  run_as_written()
  io.make_folders("chronicles/world-7-Verney.md")
  Stdin.after(500ms, "{keys_to_verney()}e")
  Stdin.after(1s, "sq")
  expect main() == 0 and saved_year() == 180
  expect Stdout.out.contains("Not written: chronicles/world-7-Verney.md: ")
}

test "a damaged save is reported, and left alone" {
  run_as_written()
  io.make_folders("chronicles")
  io.save("chronicles/world-7.json", "oops")
  expect main() == 1 and io.read_text("chronicles/world-7.json") == "oops"
  expect Log.lines.any(line => line.contains("can't load chronicles/world-7.json"))
}

test "Ctrl-C isn't a success" {
  run_as_written()
  Stdin.after(1s, "\x03")
  expect main() == 130
}

test "the terminal is put back after SIGTERM" {
  run_as_written()  // If the signal were lost, the program would rightly keep running.
  Signals.after(1s, :term)
  _ = main()
  expect Terminal.mode is :normal and Signals.exit_signal == :term
}

test "it says so if there's no terminal" {
  Terminal.attached = false
  expect main() == 1 and Log.lines.any(line => line.contains("can't use the terminal"))
}
