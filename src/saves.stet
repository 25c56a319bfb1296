// Keeps each world in a folder, as its record in world-N.json and its chronicle in world-N.md.
// A realm's book can be written beside them, as a handout that's never read back.
import io
import json { Json }
import ./annals
import ./atlas { Atlas, Place }
import ./events { Event }
import ./history { History }
import ./manuscript

// A world's record. Only what happened is saved, since the realms and the chronicle follow from it.
// `years` has the events of year 1, then those of year 2, and so on.
data Saved { seed: u32, island: Atlas, years: List<List<Event>> }

Saved is Json { is_saved = true }

pub data Problem { message: Text }

// What a save is to do if the record has later years of the same history, which are never erased.
pub type LaterYears = adopt | refuse

// Every way in which a save can end. The number is the last year that's in the record now.
pub type Outcome =
  | saved(Size)      // Both files were written, up to the year that was asked for.
  | adopted(Size)    // The record has later years, so only their Markdown was written.
  | refused(Size)    // The record has later years, so nothing was written.
  | failed(Problem)  // A file couldn't be used, so nothing counts as saved.

// How long a save waits for one that another copy of the program is making.
const turn_wait = 3s

pub fn record_name(seed: u32) -> Text { "world-{seed}.json" }

fn record_path(folder: Path, seed: u32) -> Path { "{folder}/{record_name(seed)}" }

pub fn manuscript_path(folder: Path, seed: u32) -> Path { "{folder}/world-{seed}.md" }

// Returns none if that world has never been saved there.
pub fn load(folder: Path, seed: u32) -> History? {
  claim never uses files except [files.read]
  claim if succeeds and result is some(history) { history.seed == seed }

  saved = try read_record(folder, seed)
  if saved.seed != seed { fail unusable(folder, seed, "it holds world {saved.seed}") }
  accept(folder, saved)
}

fn accept(folder: Path, saved: Saved) -> History {
  replay(saved) catch impossible {
    fail unusable(folder, saved.seed, "the events of year {impossible.year} can't have happened")
  }
}

fn replay(saved: Saved) -> History { history.replay(saved.seed, saved.island, saved.years) }

fn to_save(history: History) -> Saved {
  Saved { seed: history.seed, island: history.island, years: history.annals.by_year() }
}

// The text that's saved reads back, and what's replayed from it is the same history in every part.
pub proof fn a_save_comes_back(history: History) {
  claim json.decode_saved<Saved>(json.encode(to_save(history))) == to_save(history)
  claim if replay(to_save(history)) returns loaded { identical(loaded, history) }

  if to_save(history) returns saved and replay(saved) returns loaded {
    annals.years_say_it_all(loaded.annals, history.annals, saved.years)
  }
}

pub fn save(folder: Path, history: History, later_years: LaterYears = :adopt) -> Outcome {
  claim never uses files except [
    files.read,
    io.make_folders,
    io.lock,
    write_record,
    write_manuscript,
  ]

  // It has saved just the year that was asked for, and the Markdown that it leaves is that year's.
  claim if result is :saved(year) {
    year == history.year()
      and last write_manuscript(_, seed, text) returned _
      and seed == history.seed
      and text == manuscript.write(history)
  }

  // Any other year that it reports is a later one, in a record that it could load.
  claim if result is :adopted(year) | :refused(year) { year > history.year() and replay returned _ }
  claim if result is :adopted(_) { later_years is :adopt }
  claim if result is :refused(_) { later_years is :refuse }

  // One that refuses later years never writes any other chronicle, even if it goes on to fail.
  claim before write_manuscript(_, _, text) {
    later_years is :adopt or text == manuscript.write(history)
  }

  save_in_turn(folder, to_save(history), manuscript.write(history), later_years) catch e {
    match e {
      Problem(problem) => :failed(problem)
      io.Error(error) => :failed(Problem { message: error.unquoted() })
    }
  }
}

fn save_in_turn(folder: Path, ours: Saved, chronicle: Str, later_years: LaterYears) -> Outcome {
  // The record is only replaced if the file was missing, or held the start of this same history.
  claim before write_record(_, written) {
    last read_record returned had and (if had is some(earlier) { is_start_of(earlier, written) })
  }

  // Nor is the chronicle replaced otherwise, unless later years may be adopted.
  claim before write_manuscript(_, _, _) {
    later_years is :adopt
      or (last read_record returned had
        and (if had is some(earlier) { is_start_of(earlier, ours) }))
  }

  // The folder is locked before that look at the file, to keep other copies from saving meanwhile.
  claim before read_record(_, _) { io.lock returned _ }

  // Unless it was refused, it wrote the chronicle. It also either wrote a record or replayed one.
  claim if succeeds and result is not :refused(_) { write_manuscript returned _ }
  claim if succeeds { write_record returned _ or replay returned _ }

  // A record that's loaded counts as saved, so it's never written ahead of its chronicle.
  claim before write_record(_, _) { write_manuscript returned _ }

  io.make_folders(folder)
  _lock = io.lock("{folder}/", wait: turn_wait)
  if read_record(folder, ours.seed) is some(theirs) and not is_start_of(theirs, ours) {
    if not is_start_of(ours, theirs) {
      fail unusable(folder, ours.seed, "it holds a different history")
    }

    // Their longer record only counts as a save if it can be loaded.
    longer = accept(folder, theirs)
    if later_years is :refuse { return :refused(theirs.years.size) }

    write_manuscript(folder, ours.seed, manuscript.write(longer))
    return :adopted(theirs.years.size)
  }

  write_manuscript(folder, ours.seed, chronicle)
  write_record(folder, ours)
  :saved(ours.years.size)
}

fn is_start_of(shorter: Saved, longer: Saved) -> Bool {
  claim result
    == (shorter.seed == longer.seed
      and shorter.island == longer.island
      and shorter.years.is_prefix_of(longer.years))

  shorter.seed == longer.seed
    and shorter.island == longer.island
    and longer.years.first_items(shorter.years.size) == shorter.years
}

fn write_record(folder: Path, saved: Saved) {
  // That call leaves the old file or the new one after a crash, and never a part.
  claim never uses files except [io.save]

  io.save(record_path(folder, saved.seed), json.encode(saved))
}

fn write_manuscript(folder: Path, seed: u32, chronicle: Str) {
  io.save(manuscript_path(folder, seed), chronicle)
}

// Returns the name of the file.
pub fn write_handout(folder: Path, history: History, realm: Place) -> Text {
  // It isn't a save, and writes just one file.
  claim write_record never called and write_manuscript never called
  claim never uses files except [io.make_folders, io.save]
  claim io.save.calls.size <= 1
  claim if succeeds { io.save returned _ }

  name = "world-{history.seed}-{history.island.name(realm)}.md"
  {
    io.make_folders(folder)
    io.save("{folder}/{name}", manuscript.write_book(history, realm))
  } catch e {
    fail Problem { message: e.unquoted() }
  }

  name
}

fn read_record(folder: Path, seed: u32) -> Saved? {
  contents = io.read(record_path(folder, seed)) catch e {
    if e.reason is :missing { return none }
    fail Problem { message: e.unquoted() }
  }

  json.decode_saved<Saved>(contents) catch e { fail unusable(folder, seed, "{e}") }
}

fn unusable(folder: Path, seed: u32, reason: Str) -> Problem {
  Problem { message: "{record_path(folder, seed).display()}: {reason}" }
}
