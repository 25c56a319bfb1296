// The chronicle's pages, as they're seen on the screen. The realms' are in sections.tests.
import json
import ./atlas { Atlas }
import ./history { replay }
import ./samples { dated }
import ./screens { Screen, as_shown, large }
import ./typing { down, end, enter, escape, home, left, right, up }

// ## Chapters and ages

test "a chapter shows its lines and their years, whether time is running or not" (seed: u32) {
  history = samples.run(seed, 120)
  var screen = Screen.showing(history, large)
  for at in reverse 0..chapters.count(history) {
    expect screen.page().1.join(" ") == chapters.chapter(history, at).map(as_shown).join(" ")
    screen.press(left)
  }
}

test "the list of ages has every heading, and leads to its chapter" {
  var screen = Screen(years: 300, size: (160, 40))
  shown = screen.press("c")
  for age in screen.app.shown().chronicle.ages.all {
    expect age.headings.all.all(title => shown.contains(title.name.text))
  }

  expect screen.press("{home}{enter}").contains("Seven realms were founded in 1")
}

test "the ages on the screen follow one another, from year 1 to the year that's shown" (
  seed: u32,
  years: u8,
  goes_back: Bool,
) {
  var screen = Screen(years: 20 + 2 * Int(years), size: large, seed: seed)
  screen.press(if goes_back { "[" } else { " " })
  year = (if goes_back { 10 } else { 20 }) + 2 * Int(years)
  expect screen.text().starts_with("Year {year} ")

  // They're listed above the chapter, and on a page of their own.
  above_chapter = screen.page().0
  screen.press("c")
  for rows in [above_chapter, screen.page().1] {
    ages = samples.run(seed, year).chronicle.ages.all
    expect rows.size == ages.size
    var next_year = 1
    for at, row in rows {
      (span, titles) = row.trim_prefix("▸").trim().cut(' ')
      (first, last) = span.cut_text("–")
      expect first.to_int() == next_year and next_year == ages[at].first
      expect titles == ages[at].headings.all.reversed().map(title => title.name.text).join(" ")
      next_year = 1 + ((last else first).to_int() else panic("{row} should begin with its years"))
    }

    expect next_year == year + 1
  }

  expect above_chapter.map(row => row.starts_with("▸")).find(true) == screen.app.chapter
}

test "a heading is struck out if, and only if, it has been replaced" {
  history = samples.run(7, 300)
  var screen = Screen.showing(history, large)
  screen.press("c")
  former = history.chronicle.ages.all
    .filter(age => age.headings.all.size > 1)
    .map(age => age.headings.all[0].name.text)
  expect screen.struck_out() == former

  screen.press("{home}{enter}")
  expect screen.struck_out()
    == former + chapters.chapter(history, 0)
      .filter(line => line.role is :former_title)
      .map(line => line.sentence.text)
}

// ## The annals and the keys

test "the annals and the keys each have a page" {
  var screen = Screen()
  expect screen.press("a").contains("The annals: 14 events")
  expect screen.press("?").contains("turn to another chapter")
}

test "the annals list every event up to the year that's shown, and none after" {
  var screen = Screen(years: 35, size: large)
  screen.press("[a")
  history = samples.run(7, 25)
  expect screen.page()
    == (
      ["The annals: {history.annals.entries.size} events"],
      history.annals.entries.map(entry => dated(history, entry)),
    )
}

// ## Opened lines

test "every line of every chapter opens to show its events" {
  var screen = Screen(years: 150, size: (200, 90))
  screen.press(left.repeat(20))
  for chapter in 0..screen.app.shown().chronicle.ages.all.size {
    expect screen.app.chapter == chapter
    for line in chapters.chapter(screen.app.shown(), chapter) {
      shown = screen.press(enter)
      entries = line.sentence.evidence.entries
      expect shown.contains(line.sentence.text.first_bytes(40))
      expect shown.contains("rests on {entries.size} recorded event")
      for entry in entries.first_items(60) {
        expect shown.contains(dated(screen.app.shown(), entry))
      }

      screen.press("{enter}{down}")
    }

    screen.press(right)
  }
}

test "an opened line shows its events and no others, and marks the chosen one on the map" {
  history = samples.run(7, 150)
  var screen = Screen.showing(history, large)
  screen.press(left)
  for line in chapters.chapter(history, screen.app.chapter) {
    entries = line.sentence.evidence.entries
    screen.press("{enter}{down}")
    (opened, listed) = screen.page()
    expect opened.join(" ").starts_with("{as_shown(line)} This rests on {entries.size} recorded")
    expect listed == entries.map(entry => dated(history, entry))

    // The names in the event's own words are the ones that stand out.
    words = wording.clause(entries[min(1, entries.size - 1)], history.island)
      .replace(",", "")
      .words()
      .list()
    named =
      atlas.all_places().map(place => history.island.name(place)).filter(name => words.has(name))
    expect screen.marked() == named.map(name => name.lower_ascii()).sorted()
    screen.press("{enter}{down}")
  }
}

test "README.md's example opens the sentence that it shows" {
  var screen = Screen(years: 4, size: (80, 24))
  expect screen.press("[N").contains("The Foreign Grave of Elspeth I of Verney")
  screen.press(enter)
  (above, below) = screen.page()
  expect above == [
    "· In 100, after 18 years abroad, Elspeth I",
    "of Verney died in exile, aged 22.",
    "This rests on 2 recorded events:",
  ]
  expect below == [
    "82 Elspeth I fled from Verney to the",
    "court of Eldmarch.",
    "100 Elspeth I of Verney died in exile,",
    "aged 22.",
  ]
}

test "the map and the keys close an opened sentence" {
  var screen = Screen(years: 170, size: (80, 24))
  before = screen.press(" ")
  screen.press(enter)
  expect screen.opened().0.join(" ")
    == "· The houses of Thorngard and Rosbourne married three times, in 137, 141 and 168."
  screen.press(each("m", "?"))
  expect screen.press(escape) == before
}

// ## Long sentences

fn open_longest_sentence(size: (Int, Int)) -> Screen {
  var screen = Screen(years: 1383, size: size, seed: 46001)
  screen.press(" {home}{down}{down}{enter}")
  screen
}

test "at 80 by 24, a long sentence is cut short so that each of its events can be read" {
  var screen = open_longest_sentence((80, 24))
  (sentence, listed) = screen.opened()
  expect listed.join(" ").starts_with("1067 Queen Maud IV seized the crown of Lynlow, aged 38.")
  expect sentence[0].starts_with("· Eleven crowns were seized by usurpers,")
  expect sentence.join(" ").ends_with("…") and listed.size == 6

  entries = screen.app.chosen_line().sentence.evidence.entries
  expect entries.size == 33
  for entry in entries[1..] {
    screen.press(down)
    expect screen.opened().1.join(" ").contains(dated(screen.app.shown(), entry))
  }
}

test "on a larger screen, that sentence is whole" {
  var screen = open_longest_sentence((100, 70))
  sentence = screen.opened().0.join(" ")
  expect sentence == as_shown(screen.app.chosen_line())
    and sentence.ends_with("and Umanth in 1383.")
}

test "at 80 by 10, that sentence keeps one row, and its events get the rest" {
  var screen = open_longest_sentence((80, 10))
  (sentence, listed) = screen.opened()
  expect sentence == ["· Eleven crowns were seized by usurpers, i…"] and listed.size == 5
  expect screen.text().contains("This rests on 33 recorded events:") and not listed.has("")
}

// Long sentences are rare, but an edited record may have long names, which make many of them.
fn with_longer_names(history: History, letters: Size) -> History {
  edited = json.encode(history.island).replace(`"name":"`, `"name":"` + "A".repeat(letters))
  island = json.try_decode<Atlas>(edited) else panic("a name may have any length")
  replay(history.seed, island, history.annals.by_year())
}

// A long name may be broken across rows.
fn without_spaces(rows: [Text]) -> Text { rows.join("").replace(" ", "") }

// Opens the chosen line, and reads its first few events and its last.
fn Screen.check_opening(edit self) {
  @press(enter)
  whole = without_spaces([as_shown(@app.chosen_line())])
  for key in ["", down, down, down, end, up] {
    @press(key)
    (sentence, listed) = @opened()
    chosen = without_spaces([dated(@app.shown(), @app.chosen_event())])
    expect listed.size >= 6 and without_spaces(listed).contains(chosen)
    if without_spaces(sentence) == whole { continue }

    start = without_spaces(sentence).strip_suffix("…") else panic("{sentence} has no ellipsis")
    expect whole.starts_with(start)

    // It's cut no more than it has to be, so any rows beyond six are all the chosen event's.
    expect listed.size == 6 or (without_spaces(listed) == chosen and not listed.has(""))
  }

  @press(escape)
}

type Extra = Int where 0 <= it <= 60

test "at 80 by 24 or larger, any line leaves room to read each of its events" (
  seed: u32,
  letters: Extra,
  columns: Extra,
  rows: Extra,
) {
  history = with_longer_names(samples.run(seed, 80), letters)
  size = each((80, 24), (80 + columns, 24 + rows / 4))
  var screen = Screen.showing(history, size)

  // These are the first lines of a chapter, and then of a book.
  for keys in [" {home}", "r{enter}"] {
    screen.press(keys)
    for _ in 0..5 {
      screen.check_opening()
      screen.press(down)
    }
  }
}

// The drawn names are too short for that.
test "an event that takes more than six rows is given them" {
  history = with_longer_names(samples.run(7, 80), 100)
  var screen = Screen.showing(history, (80, 24))
  screen.press(" {left}{home}")
  for _ in 0..screen.app.chapter_sheet.lines.size {
    screen.check_opening()
    screen.press(down)
  }
}
