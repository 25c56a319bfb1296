import codec
import sha256
import sim
import system { FakeDisk, FakeLog }
import tasks
import ./books
import ./chapters
import ./realm_list
import ./samples
import ./world

with Fs, Disk, FileInfo, FileControl = FakeDisk.new(), Log = FakeLog.new()

const file = "kept/world-7.json"

// Saves world 7 up to that year.
fn keep(year: Size) { expect save("kept", samples.run(7, year)) == :saved(year) }

test "a saved history comes back as it was, and goes on as it would have" (seed: u32, years: u8) {
  history = samples.run(seed, years)
  expect load("kept", seed) is none
  expect save("kept", history) == :saved(history.year())
  expect io.read_text("kept/world-{seed}.md") == manuscript.write(history)

  var loaded = load("kept", seed) else panic("it was saved")
  expect loaded == history
  for _ in 0..30 { loaded.advance() }
  expect loaded == samples.run(seed, history.year() + 30)
}

fn fingerprint(contents: [u8]) -> Text { codec.hex(sha256.sha256(contents)[..8]) }

// People keep a world by its number, and a save holds only events, from which its chronicle is
// written again. So a change to the rules alters worlds that they already have. If that's meant,
// put in the new fingerprint, and say so in the commit.
test "a world's number gives the record and the chronicle that it always has" {
  keep(2000)
  expect fingerprint(io.read(file)) == "920fa96a5cfb2d9f"
  expect fingerprint(io.read("kept/world-7.md")) == "f31dc42cb3f221d9"
}

test "fifty worlds have the events that they always have" {
  records = List.filled_by(50, seed => to_save(samples.run(u32(seed), 300)))
  expect fingerprint(json.encode(records)) == "289790528a917f57"
}

test "a save adds years, and never takes any away" {
  expect save("kept", samples.run(7, 20)) == :saved(20)
  expect save("kept", samples.run(7, 50)) == :saved(50)
  expect save("kept", samples.run(7, 30)) == :adopted(50)
  expect load("kept", 7) == samples.run(7, 50)
  expect io.read_text("kept/world-7.md").contains("in year 50.")
}

test "a save that refuses later years leaves both files alone if there's even one" {
  for year in [20, 50, 50] {
    expect save("kept", samples.run(7, year), :refuse) == :saved(year)
  }

  record = io.read(file)
  io.save("kept/world-7.md", "my notes")
  expect save("kept", samples.run(7, each(1, 49)), :refuse) == :refused(50)
  expect io.read(file) == record and io.read_text("kept/world-7.md") == "my notes"
}

const warning = "Each save replaces this file, so copy it before you add notes."

test "the Markdown warns that notes in it won't last" {
  keep(30)
  expect io.read_text("kept/world-7.md").contains("\n\nAs written in year 30.\n\n{warning}\n\n")
}

test "a file that isn't this history is neither loaded nor replaced" {
  keep(40)
  good = io.read_text(file)
  (bad, reason) = each(
    ("", "world-7.json"),
    (Text(good.first_bytes(good.size - 9)), "world-7.json"),
    (good.replace(`"seed":7`, `"seed":8`), "it holds world 8"),
    (good.replace(`"name":"`, `"name":"\u001b`), "name"),
    (good.replace(`"founder"`, `"squatter"`), "years"),
    ("{good.trim_suffix("]]}")}],[\{\"fell\":[3,3]}]]}", "year 41"),
  )
  io.save(file, bad)
  expect load("kept", 7) fails Problem { .. }
  _ = load("kept", 7) catch problem { expect problem.message.contains(reason) }
  expect save("kept", samples.run(7, 60), each(LaterYears.all)) is :failed(_)
  expect io.read_text(file) == bad
}

test "a later record that can't be loaded doesn't pass for a save" {
  keep(40)
  bad = "{io.read_text(file).trim_suffix("]]}")}],[\{\"fell\":[3,3]}]]}"
  io.save(file, bad)
  expect save("kept", samples.run(7, 30), each(LaterYears.all)) is :failed(_)
  expect io.read_text(file) == bad
}

test "a save that finds a later record still leaves a chronicle" {
  keep(50)
  io.remove("kept/world-7.md")
  expect save("kept", samples.run(7, 30)) == :adopted(50)
  expect io.read_text("kept/world-7.md") == manuscript.write(samples.run(7, 50))
}

test "a world whose chronicle couldn't be written doesn't come back as saved" {
  io.make_folders("kept/world-7.md")
  expect save("kept", samples.run(7, 30)) is :failed(_)
  expect load("kept", 7) is none
}

test "a record with no years is refused" {
  expect replay(Saved { seed: 7, island: History(7).island, years: [] }) fails _
}

// In world 8, year 15 has a coup. Someone who liked the old ruler might take it out.
test "a record in which an exile is still on the throne is refused" {
  var saved = to_save(samples.run(8, 15))
  saved.years[14].retain(event => event is not :reign_ended(_, _, _) | :crowned(_, _, _))
  expect saved.years[14].any(event => event is :exiled(_, _, _))
  expect replay(saved) fails world.Impossible { year: 15 }
}

type Tampering = drop | repeat | move_on | insert(Event)

test "an edited record is refused, or else can be read and run on" (edits: List<(u16, Tampering)>) {
  history = samples.run(7, 60)
  var years = List.filled_by(60, at => history.annals.events_of(at + 1))
  for (position, tampering) in edits.first_items(3) {
    year = position % 59
    if years[year].is_empty() { continue }
    at = position / 59 % years[year].size
    match tampering {
      :drop => _ = years[year].remove(at)
      :repeat => years[year].insert(at, years[year][at])
      :move_on => years[year + 1].push(years[year].remove(at))
      :insert(event) => years[year].insert(at, event)
    }
  }

  var edited = replay(Saved { seed: 7, island: history.island, years }) catch _ { return }
  for _ in 0..60 {
    for listing in realm_list.listings(edited) {
      expect books.Leaf.all.all(
        leaf => not books.page(edited, listing.realm, leaf).is_empty() or leaf is :stories
      )
    }

    edited.advance()
  }

  expect List
    .filled_by(chapters.count(edited), at => chapters.chapter(edited, at).size)
    .all(size => size > 0)
}

// Returns the year of the chronicle that's in the folder, or 0 if there's none. It must be the
// whole of what this history had then, and warn that it will be replaced.
fn manuscript_year(history: History) -> Int {
  text = io.read_text("kept/world-7.md") catch io.Error { reason: :missing, .. } { return 0 }
  year = text.cut_text("As written in year ").1?.cut('.').0.to_int() else panic("it has no year")
  expect text == manuscript.write(history.as_of(year))
  expect text.split_text("\n\n").get(2) == warning
  year
}

type Mishap = nothing | manuscript_removed | manuscript_of(u8) | record_removed | impossible_year

test "whatever a save finds, the year that it reports is in both files" (
  saves: List<(u8, Mishap)>,
) {
  for (years, mishap) in saves.first_items(4) {
    history = samples.run(7, years / 8)
    :saved(year) | :adopted(year) = save("kept", history) else {
      expect load("kept", 7) fails Problem { .. }
      return
    }

    expect year >= history.year() and manuscript_year(samples.run(7, year)) == year
    expect load("kept", 7) == samples.run(7, year)
    match mishap {
      :nothing => {}
      :manuscript_removed => io.remove("kept/world-7.md")
      :manuscript_of(other) => write_manuscript("kept", 7, manuscript.write(samples.run(7, other)))
      :record_removed => io.remove(file)
      :impossible_year => {
        var saved = to_save(samples.run(7, year))
        saved.years.push([:fell(3, 3)])
        write_record("kept", saved)
      }
    }
  }
}

test "a handout replaces the last of its realm, and leaves the other files as they are" {
  keep(30)
  before = (io.read(file), io.read("kept/world-7.md"))
  for year in [180, 170] {
    history = samples.run(7, year)
    verney = samples.place(history, "Verney")
    expect write_handout("kept", history, verney) == "world-7-Verney.md"
    expect io.read_text("kept/world-7-Verney.md") == manuscript.write_book(history, verney)
  }

  expect io.list_names("kept") == ["world-7-Verney.md", "world-7.json", "world-7.md"]
  expect (io.read(file), io.read("kept/world-7.md")) == before
}

fn try_to_save(history: History, later_years: LaterYears = :adopt) {
  :saved(year) | :adopted(year) = save("kept", history, later_years) else return
  expect later_years is :adopt or year == history.year()
  Log.line("{year}")
}

// Returns the latest year that `try_to_save` has been told is saved, or 0.
fn promised_year() -> Int { Log.lines.filter_map(line => line.to_int()).max() else 0 }

test "saves at the same time never lose a year that one of them saved" {
  longest = samples.run(7, 30)
  histories = [longest.as_of(10), longest, longest.as_of(20)]
  simulate(() => _ = tasks.map(histories, history => try_to_save(history)))
  expect manuscript_year(longest)
    >= (load("kept", 7).map(history => history.year()) else 0)
    >= promised_year()
}

test "nor do saves of past years, made while another copy saves its present" {
  present = samples.run(7, 30)
  saves: List<(History, LaterYears)> = [
    (present.as_of(20), :refuse),
    (present, :adopt),
    (present.as_of(10), :refuse),
  ]
  simulate(
    () => _ = tasks.map(saves, ((history, later_years)) => try_to_save(history, later_years))
  )
  expect manuscript_year(present)
    >= (load("kept", 7).map(history => history.year()) else 0)
    >= promised_year()
}

test "whatever fails in a save, the old history or the new one is left" {
  later = samples.run(7, 20)
  earlier = later.as_of(10)
  expect save("kept", earlier) == :saved(10)
  simulate(() => sim.with_crashes(() => try_to_save(later)))
  Disk.restart(Sim.below(9))

  kept = load("kept", 7)
  expect kept == later or (kept == earlier and promised_year() == 0)
  expect manuscript_year(later) >= if kept == later { 20 } else { 10 }
}
