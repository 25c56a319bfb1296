// These tests run the real main on a fake terminal. Time is simulated, so waiting takes no time.
import json
import sockets { FakeSignals }
import system { FakeDisk, FakeEnv, FakeLog, FakeStdin, FakeStdout }
import tasks
import unix { FakeTerminal }
import ./samples
import ./typing { ctrl_c, down, enter, escape, keys_to_book, right }

with Env = FakeEnv { vars: Map(), arguments: ["7"] },
  Fs, Disk, FileInfo, FileControl = FakeDisk.new(),
  Log = FakeLog.new(),
  Signals = FakeSignals.new(),
  Stdin = FakeStdin { input: [], stays_open: true },
  Stdout, Console = FakeStdout.new(),
  Terminal = FakeTerminal.new()

// Runs the program with those keys, which have to end it, and returns all that it printed. The
// screen is only drawn between bursts of keys, so a comma stands for a pause of half a second.
fn play(keys: Str, exit_code: u8 = 0) -> ignorable Text {
  Stdout.out.clear()
  for at, burst in keys.split(',').list() { Stdin.after(500ms * (at + 1), burst) }
  expect main() == exit_code
  Stdout.out.utf8_lossy()
}

// Plays the keys while something else happens in the folder, during their first pause.
fn play_around<E>(keys: Str, meanwhile: fn() fails E) -> Text {
  tasks.all(
    () => play(keys),
    () => {
      _ = tasks.sleep(750ms)
      meanwhile()
    },
  ).0
}

// These keys go from year 1 to that year, and leave time stopped.
fn keys_to_year(year: Int) -> Text { "N".repeat((year - 1) / 100) + "n".repeat((year - 1) % 100) }

// These keys go from year 1 to Verney's book in year 180.
fn keys_to_verney() -> Text {
  keys_to_year(180) + keys_to_book(samples.run(7, 180), "Verney")
}

// Returns the title of the first dialog, without its question mark.
fn question_in(printed: Str) -> Text? {
  title = try printed.cut_text("╭").1?.cut('?').0
  Text(try title.cut(' ').1)
}

fn saved_year() -> Int? { saves.load("chronicles", 7).map(history => history.year()) }

// Returns the record and the Markdown.
fn saved_files(seed: u32, folder: Path = "chronicles") -> (Text, Text) {
  (io.read_text("{folder}/world-{seed}.json"), io.read_text("{folder}/world-{seed}.md"))
}

// Returns the files that s writes in an empty folder, when that year is the present.
fn files_of_s(seed: u32, year: Int) -> (Text, Text) {
  io.remove_tree("empty")
  Env.arguments = ["{seed}", "--folder", "empty"]
  play("{keys_to_year(year)}sq")
  Env.arguments = ["{seed}"]
  saved_files(seed, "empty")
}

fn save_elsewhere(year: Int) {
  expect saves.save("chronicles", samples.run(7, year)) is :saved(_) | :adopted(_)
}

// ## Starting and stopping

test "README.md's example runs as shown, however long its reader takes to begin" {
  run_as_written()
  Env.arguments = ["7", "--folder", "example"]
  (seconds, leaving) = each((0, "q"), (25, "q"), (130, "q,n"))
  printed = play("{",".repeat(2 * seconds)}{"[".repeat(seconds / 10 + 1)},N,{enter},S,{leaving}")
  expect printed.contains("Saved up to year 101.") and io.exists("example/world-7.md")
  expect play("q").contains("World 7 reached year 101,")
}

test "with no arguments, a world is drawn from 1 to 999999" {
  run_as_written()
  Env.arguments = []
  (drawn, seed) = each((0, 1), (41, 42), (999_998, 999_999))
  Random.below.answer_next(drawn)
  printed = play("q,y")
  expect Random.below.calls.map(call => call.args.n) == [999_999]
  expect printed.contains("Chronicler · World {seed}")
    and printed.contains(
      "World {seed} reached year 1, and is saved up to year 1, in chronicles/world-{seed}.md."
    )
  expect io.list_names("chronicles") == ["world-{seed}.json", "world-{seed}.md"]
}

test "a world that isn't a number from 0 to 4294967295 is refused" {
  (argument, reason) =
    each(("seven", "has to be an integer"), ("4294967296", "must be from 0 to 4294967295"))
  Env.arguments = [argument]
  expect main() == 2 and Log.lines == ["chronicler: WORLD {reason} (see --help)"]
}

test "a damaged save is reported, and left alone" {
  run_as_written()
  io.make_folders("chronicles")
  io.save("chronicles/world-7.json", "oops")
  expect main() == 1 and io.read_text("chronicles/world-7.json") == "oops"
  expect Log.lines.any(line => line.contains("can't load chronicles/world-7.json"))
}

test "it says so if there's no terminal" {
  Terminal.attached = false
  expect main() == 1 and Log.lines.any(line => line.contains("can't use the terminal"))
}

test "q asks whether to save, and the terminal is put back" {
  // If the q were lost, the program would rightly keep running.
  run_as_written()
  expect play(",,,,qn").contains("World 7 reached year 3, and isn't saved.")
  expect Terminal.mode is :normal and saved_year() is none
}

test "Ctrl-C isn't a success" {
  run_as_written()
  play(",{ctrl_c}", exit_code: 130)
}

test "the terminal is put back after SIGTERM" {
  run_as_written()  // If the signal were lost, the program would rightly keep running.
  Signals.after(1s, :term)
  _ = main()
  expect Terminal.mode is :normal and Signals.exit_signal == :term
}

// ## Handouts

test "e writes a handout of the year that's shown, which isn't a save" {
  run_as_written()
  printed = play("{keys_to_verney()}[e,q,,n")
  expect io.list_names("chronicles") == ["world-7-Verney.md"]
  expect printed.contains("Wrote world-7-Verney.md.") and printed.contains("before leaving?")
  expect printed.contains("reached year 180, and isn't saved.")

  var rest = io.read_text("chronicles/world-7-Verney.md")
  expect rest.starts_with("# The Book of Verney, World 7\n\nAs written in year 170.\n")
  for part in [
    "\nWriting this book again replaces this file, so copy it before you add notes.\n",
    "\n## Today\n",
    "<summary>Verney bears a grudge against Drayux.</summary>\n<ul><li>165: Drayux took Wyrlow",
    "\n## Rulers\n",
    "<summary>King Garrick I (since 135), heir.</summary>",
    "\n## Stories\n",
    "\n### The Long Feud of Drayux and Verney (since 125)\n",
  ] {
    rest = rest.cut_text(part).1 else panic("{part} is missing")
  }
}

test "a handout that can't be written says why, and the program carries on" {
  run_as_written()
  io.make_folders("chronicles/world-7-Verney.md")
  printed = play("{keys_to_verney()}e,sq")
  expect printed.contains("Not written: chronicles/world-7-Verney.md: ") and saved_year() == 180
}

test "--folder takes handouts too, and Ctrl-C leaves the later years unsaved" {
  run_as_written()
  Env.arguments = ["7", "--folder", "campaign"]
  printed = play("{keys_to_year(170)}r{enter}e,snnn,{ctrl_c}", exit_code: 130)
  expect printed.contains("Wrote world-7-Rosbourne.md.")
  expect printed.contains(
    "World 7 reached year 173, and is saved up to year 170, in campaign/world-7.md."
  )
  expect io.list_names("campaign") == ["world-7-Rosbourne.md", "world-7.json", "world-7.md"]
  expect not io.exists("chronicles")
}

// ## Saving

test "a saved world carries on where it was" {
  run_as_written()
  expect play("Nqy").contains("is saved up to year 101, in chronicles/world-7.md.")
  expect saved_year() == 101

  // Saving from the past keeps the present, and then there's nothing to ask.
  play("n[sq")
  expect saved_year() == 102
}

test "a save from beyond year 100000 loads whole, and is saved again with just those years" {
  set_time_limit(120s)
  run_as_written()
  save_elsewhere(100_100)
  record = io.read("chronicles/world-7.json")
  expect play(",,,,nsq").contains("reached year 100100, and is saved up to year 100100")
  is_unchanged = io.read("chronicles/world-7.json") == record
  expect is_unchanged
}

test "--folder says where to save" {
  run_as_written()
  Env.arguments = ["7", "--folder", "campaign"]
  play("sq")
  expect io.list_names("campaign") == ["world-7.json", "world-7.md"]
}

test "a save that fails says so, and doesn't leave" {
  run_as_written()
  Fs.free_bytes = 0
  expect play("qy,,,{ctrl_c}", exit_code: 130).contains("Not saved") and saved_year() is none
}

test "S writes what s would have in that year, and the world reopens there" {
  run_as_written()
  printed = play("{keys_to_year(180)}[S,q,n")
  expect printed.contains("Saved up to year 170.")
  expect printed.contains("Replace the save of year 170 with year 180?")
  expect printed.contains(
    "World 7 reached year 180, and is saved up to year 170, in chronicles/world-7.md."
  )
  expect saved_files(7) == files_of_s(7, 170)

  markdown = saved_files(7).1
  expect markdown.contains("As written in year 170.")
    and markdown.contains("The Wars of Duntor (133–170)")
  expect markdown.contains("The Long Feud of Drayux and Verney (since 125)")
  expect not markdown.contains("The Triumph of Drayux over Verney")

  expect play("q").contains("World 7 reached year 170,")
  play("{"n".repeat(10)}{keys_to_book(samples.run(7, 180), "Verney")}esq")
  expect io.read_text("chronicles/world-7-Verney.md")
    .contains("In 174, the realm of Verney passed to Drayux.")
  expect saved_files(7) == files_of_s(7, 180)
}

test "after S, the later years are saved by s, or by y on leaving" {
  run_as_written()
  play("{keys_to_year(180)}[S{each("psq", "sq", "qy")}")
  expect saved_files(7).1.contains("The Triumph of Drayux over Verney (125–174)")
  expect saved_files(7) == files_of_s(7, 180)
}

test "q says which year it would save, and which save that would replace" {
  run_as_written()
  (answer, year) = each(("n", 170), ("y", 180))
  printed = play("{keys_to_year(180)}q,{escape},[S,q,{answer}")
  (before, after) = printed.cut_text("Saved up to year 170.")
  expect before.contains("Save up to year 180 before leaving?")
  expect after?.contains("Replace the save of year 170 with year 180?") == true
  expect saved_files(7) == files_of_s(7, year)
}

test "S adds years to an earlier save, and writes no handout from a book" {
  run_as_written()
  Env.arguments = ["6"]
  play("{keys_to_year(60)}sq")
  printed = play("{"n".repeat(50)}{keys_to_book(samples.run(6, 110), "Orecca")}{right}[{down}S,q,n")
  expect printed.contains("Saved up to year 100.")
  expect io.list_names("chronicles") == ["world-6.json", "world-6.md"]
  expect saved_files(6).1.contains("The Exile of Merric I of Orecca (since 78)")
  expect not saved_files(6).1.contains("The Long Road Home of Merric I of Orecca")
  expect saved_files(6) == files_of_s(6, 100)
}

test "in the present, S does what s does" {
  run_as_written()
  Env.arguments = ["3"]
  expect play("{keys_to_year(140)}S,q").contains("Saved up to year 140.")
  expect saved_files(3) == files_of_s(3, 140)
}

test "S can save the first year alone" {
  run_as_written()
  expect play("{keys_to_year(5)}[S,q,n").contains("Saved up to year 1.") and saved_year() == 1
  expect saved_files(7).1.lines().filter(line => line.starts_with("## "))
    == ["## The Age of Founding (1)"]
}

test "an S that can't save says why, and the program carries on" {
  run_as_written()
  io.make_folders("chronicles/world-7.md")
  printed = play("{keys_to_year(180)}[S,q,n")
  expect printed.contains("Not saved: chronicles/world-7.md: it's a folder")
  expect printed.contains("reached year 180, and isn't saved.")
  expect io.list_names("chronicles") == ["world-7.md"]
}

test "S never erases saved years, whichever key saved them" {
  run_as_written()
  (keys, year) = each(("s[S,q", 180), ("[S[S,q,n", 170))
  printed = play(keys_to_year(180) + keys)
  expect printed.contains("Not saved: world-7.json goes up to year {year}. Move it away first.")
    and printed.contains("is saved up to year {year},")
  expect saved_files(7) == files_of_s(7, year)
}

test "S goes back before a save once its record has been moved away" {
  run_as_written()
  printed = play_around(
    "{keys_to_year(180)}s[S,S,q,n",
    () => io.rename("chronicles/world-7.json", "kept.json"),
  )
  expect printed.contains("Replace the save of year 170 with year 180?")
  expect printed.contains("is saved up to year 170,")
  expect saved_files(7) == files_of_s(7, 170)
}

test "in the present, S adopts another copy's later years" {
  run_as_written()
  printed = play_around("{keys_to_year(180)},S,q", () => save_elsewhere(200))
  expect printed.contains("Saved up to year 200.") and saved_files(7) == files_of_s(7, 200)
}

const later_years = "Not saved: world-7.json goes up to year 200. Move it away first."

test "in the past, S refuses them and says what to do, and they count as saved" {
  run_as_written()
  printed = play_around("{keys_to_year(180)},[S,q", () => save_elsewhere(200))
  expect question_in(printed) is none and printed.contains(later_years)
  expect printed.contains(
    "World 7 reached year 180, and is saved up to year 200, in chronicles/world-7.md."
  )
  expect saved_files(7) == files_of_s(7, 200)
}

test "those years stop counting once they're moved away and S is pressed again" {
  run_as_written()
  printed = play_around("{keys_to_year(180)},[S,S,q,n", () => {
    save_elsewhere(200)
    _ = tasks.sleep(500ms)
    io.rename("chronicles/world-7.json", "kept.json")
  })

  expect printed.contains(later_years) and saved_files(7) == files_of_s(7, 170)
  expect question_in(printed) == "Replace the save of year 170 with year 180"
}

test "later years that can't be loaded aren't replaced by S, and don't count as saved" {
  run_as_written()
  var years = samples.run(7, 200).annals.by_year()
  years[189].push(:fell(3, 3))
  island = json.encode(History(7).island)
  record = "\{\"seed\":7,\"island\":{island},\"years\":{json.encode(years)}}"
  printed = play_around("{keys_to_year(180)},[S,q,n", () => {
    io.make_folders("chronicles")
    io.save("chronicles/world-7.json", record)
  })

  expect printed.contains("Not saved: chronicles/world-7.json: the events of year 190 can't have")
  expect question_in(printed) == "Save up to year 180 before leaving"
  expect printed.contains("World 7 reached year 180, and isn't saved.")
  expect io.list_names("chronicles") == ["world-7.json"]
  expect io.read_text("chronicles/world-7.json") == record
}

table Deed     | key: Str {
  next_year    | "n"
  next_century | "N"
  go_back      | "["
  save         | "s"
  save_shown   | "S"
}

fn keys_of(deeds: [Deed]) -> Text { deeds.first_items(6).map(deed => deed.key).join("") }

// The program was left by q and then n. What it asked, and its farewell, have to be true of the
// record in the folder.
fn check_leaving(printed: Str) {
  reached = printed.cut_text("reached year ").1?.cut(',').0.to_int() else panic("it says no year")
  question = question_in(printed)
  saved = saved_year() else {
    expect question == "Save up to year {reached} before leaving"
    expect printed.contains(", and isn't saved.")
    return
  }

  expect printed.contains(", and is saved up to year {saved}, in chronicles/world-7.md.")
  if saved >= reached {
    expect question is none
  } else {
    expect question == "Replace the save of year {saved} with year {reached}"
  }
}

test "whatever was saved, q and the farewell are true of the folder" (
  earlier: u8?,
  deeds: List<Deed>,
) {
  run_as_written()
  if earlier is some(year) { save_elsewhere(year) }
  check_leaving(play("{keys_of(deeds)},q,n"))
}

// Another copy's save isn't noticed until this one tries to save.
test "so they are after any attempt to save, whatever another copy has saved" (
  before: List<Deed>,
  theirs: u8,
  after: List<Deed>,
) {
  run_as_written()
  keys = "{keys_of(before)},{keys_of(after)}{each("s", "S", "[S")},q,n"
  check_leaving(play_around(keys, () => save_elsewhere(theirs)))
}
