import json
import ./atlas { Atlas }
import ./books
import ./chapters
import ./annals { Entry }
import ./history { replay }
import ./ledger
import ./realm_list
import ./samples
import ./screens { Screen, as_shown, large }
import ./typing { down, end, enter, escape, home, left, right, up }

test "the map and its legend name every realm" {
  var screen = Screen()
  shown = screen.text()
  expect shown.contains("Year 1 ") and shown.contains("World 7")
  for realm in screen.app.shown().world.realms.keys() {
    name = screen.app.shown().island.name(realm)
    expect shown.contains(name) and shown.contains(name.upper_ascii())
  }
}

test "the years run by themselves, until they're paused" {
  var screen = Screen()
  screen.wait(3s)
  expect screen.text().contains("Year 4 ")

  expect screen.press(" ").contains("paused")
  screen.wait(3s)
  expect screen.press("n").contains("Year 5 ")

  expect screen.press("++++++ ").contains("50 years a second")
  screen.wait(1s)
  expect screen.text().contains("Year 55 ")
}

test "the large map names provinces too" {
  var screen = Screen(size: (120, 44))
  shown = screen.press("m")
  expect atlas.all_places().count(place => shown.contains(screen.app.shown().island.name(place)))
    > 25
}

test "any keys can be pressed on a screen of any size" (columns: u8, rows: u8, choices: List<u8>) {
  var screen = Screen(years: 60, size: (columns, rows / 4))
  for choice in choices.first_items(30) {
    listening = screen.session.active_events()
    if listening.is_empty() { break }
    screen.session.send_event(listening[choice % listening.size])
    screen.session.advance(100ms)
    expect screen.frame().columns >= columns
  }
}

test "every line of every chapter opens to show its events" {
  var screen = Screen(years: 150, size: (200, 90))
  screen.press(left.repeat(20))
  for chapter in 0..screen.app.shown().chronicle.ages.all.size {
    expect screen.app.chapter == chapter
    for line in chapters.chapter(screen.app.shown(), chapter) {
      shown = screen.press(enter)
      entries = line.sentence.evidence.entries
      expect shown.contains(line.sentence.text.first_bytes(40))
      expect shown.contains("rests on {entries.size} recorded event")
      for entry in entries.first_items(60) {
        expect shown.contains("{entry.year} {wording.describe(entry, screen.app.shown().island)}")
      }

      screen.press("{enter}{down}")
    }

    screen.press(right)
  }
}

test "reading stops time, and running it again goes back to the latest chapter" {
  var screen = Screen(years: 150)
  latest = screen.app.chapter
  expect screen.press(each(up, left, enter, "c")).contains("paused")
  screen.wait(2s)
  screen.press("{left} ")
  expect screen.app.shown().year() == 150 and screen.app.chapter == latest
  expect screen.app.is_running and screen.app.overlay != :evidence
}

test "the list of ages has every heading, and leads to its chapter" {
  var screen = Screen(years: 300, size: (160, 40))
  shown = screen.press("c")
  for age in screen.app.shown().chronicle.ages.all {
    expect age.headings.all.all(title => shown.contains(title.name.text))
  }

  expect screen.press("{home}{enter}").contains("Seven realms were founded in 1")
}

test "the annals and the keys each have a page" {
  var screen = Screen()
  expect screen.press("a").contains("The annals: 14 events")
  expect screen.press("?").contains("turn to another chapter")
}

test "going back shows a golden age under the heading that it had then" {
  var screen = Screen(years: 1000, size: (160, 80))
  ages = screen.app.present.chronicle.ages.all
  age = ages.first_where(each => each.headings.latest().name.text.contains("False Dawn"))
    else panic("this world has one")
  [hopeful, revised] = age.headings.all else panic("it's renamed once")
  screen.app.visit(revised.year)
  expect screen.text().contains(revised.name.text)

  shown = screen.press("[")
  expect shown.contains("Year {revised.year - 10} ") and shown.contains("of 1000")
  expect shown.contains(hopeful.name.text) and not shown.contains(revised.name.text)
  expect screen.press("p").contains("Year 1000 ") and not screen.app.is_in_past()
}

test "time that runs on from the past reaches the present, and changes nothing on the way" {
  var screen = Screen(years: 25)
  expect screen.press("[[[[").contains("Year 1 ")
  expect screen.press("]n").contains("Year 12 ") and screen.app.present.year() == 25
  expect screen.press("N").contains("Year 112 ") and screen.app.present == samples.run(7, 112)
}

test "an opened event leads to its year" {
  var screen = Screen(years: 150)
  screen.press("{left}{enter}{down}")
  year = screen.app.chosen_event().year
  expect year < 150 and screen.press("g").contains("Year {year} ")
}

fn dated(history: History, entry: Entry) -> Text {
  "{entry.year} {wording.describe(entry, history.island)}"
}

test "the legend and the news say just what the annals do" (seed: u32, years: u8) {
  history = samples.run(seed, 10 + 2 * Int(years))
  legend = ledger.standings(history).map(standing => {
    realm = standing.realm
    war = if standing.is_at_war { " war" } else { "" }
    hunger = if history.world.realm(realm).grain <= -2 { " hunger" } else { "" }
    names = "{history.island.name(realm)} {wording.regnal_name(standing.ruler)}"
    "{map_view.swatch(history, realm).text} {standing.lands.size} {names}{war}{hunger}"
  })

  var screen = Screen.showing(history, large)
  expect screen.legend() == legend

  news = history.annals.entries.last_items(19).map(entry => dated(history, entry))
  expect screen.panes().news == news
}

test "the ages on the screen follow one another, from year 1 to the year that's shown" (
  seed: u32,
  years: u8,
  goes_back: Bool,
) {
  var screen = Screen(years: 20 + 2 * Int(years), size: large, seed: seed)
  screen.press(if goes_back { "[" } else { " " })
  year = (if goes_back { 10 } else { 20 }) + 2 * Int(years)
  expect screen.text().starts_with("Year {year} ")

  // They're listed above the chapter, and on a page of their own.
  above_chapter = screen.page().0
  screen.press("c")
  for rows in [above_chapter, screen.page().1] {
    ages = samples.run(seed, year).chronicle.ages.all
    expect rows.size == ages.size
    var next_year = 1
    for at, row in rows {
      (span, titles) = row.trim_prefix("▸").trim().cut(' ')
      (first, last) = span.cut_text("–")
      expect first.to_int() == next_year and next_year == ages[at].first
      expect titles == ages[at].headings.all.reversed().map(title => title.name.text).join(" ")
      next_year = 1 + ((last else first).to_int() else panic("{row} should begin with its years"))
    }

    expect next_year == year + 1
  }

  expect above_chapter.map(row => row.starts_with("▸")).find(true) == screen.app.chapter
}

test "a chapter shows its lines and their years, whether time is running or not" (seed: u32) {
  history = samples.run(seed, 120)
  var screen = Screen.showing(history, large)
  for at in reverse 0..chapters.count(history) {
    expect screen.page().1.join(" ") == chapters.chapter(history, at).map(as_shown).join(" ")
    screen.press(left)
  }
}

test "an opened line shows its events and no others, and marks the chosen one on the map" {
  history = samples.run(7, 150)
  var screen = Screen.showing(history, large)
  screen.press(left)
  for line in chapters.chapter(history, screen.app.chapter) {
    entries = line.sentence.evidence.entries
    screen.press("{enter}{down}")
    (opened, listed) = screen.page()
    expect opened.join(" ").starts_with("{as_shown(line)} This rests on {entries.size} recorded")
    expect listed == entries.map(entry => dated(history, entry))

    // The names in the event's own words are the ones that stand out.
    words = wording.clause(entries[min(1, entries.size - 1)], history.island)
      .replace(",", "")
      .words()
      .list()
    named =
      atlas.all_places().map(place => history.island.name(place)).filter(name => words.has(name))
    expect screen.marked() == named.map(name => name.lower_ascii()).sorted()
    screen.press("{enter}{down}")
  }
}

test "the annals list every event up to the year that's shown, and none after" {
  var screen = Screen(years: 35, size: large)
  screen.press("[a")
  history = samples.run(7, 25)
  expect screen.page()
    == (
      ["The annals: {history.annals.entries.size} events"],
      history.annals.entries.map(entry => dated(history, entry)),
    )
}

type Move = char(u8) | arrow(u8) | enter | wait

test "whatever is pressed, the screen has the chronicle of the year that it names" (
  moves: List<Move>,
) {
  var screen = Screen(years: 40)
  for move in moves.first_items(20) {
    match move {
      :char(key) => screen.press([" ", "n", "[", "]", "p", "g", "c", "a", "+", "s", "S"][key % 11])
      :arrow(key) => screen.press([up, down, left, right][key % 4])
      :enter => screen.press(enter)
      :wait => screen.wait(1s)
    }

    shown = screen.text()
    history = screen.app.shown()
    expect shown.starts_with("Year {history.year()} ")
    expect screen.app.chapter_sheet.lines == chapters.chapter(history, screen.app.chapter)
  }

  expect screen.app.shown() == samples.run(7, screen.app.shown().year())
}

test "every page of a past year looks just as it did then" (seed: u32, years: u8) {
  year = 1 + Int(years)
  var then = Screen(years: year, size: (120, 40), seed: seed)
  var recalled = Screen(years: year + 100, size: (120, 40), seed: seed)
  then.app.pause()
  recalled.app.visit(year)
  _ = (then.text(), recalled.text())

  // Only the title bar tells them apart.
  for keys in ["", right, enter, "c", "a", "m", "r", enter, right, right, enter] {
    then.press(keys)
    recalled.press(keys)
    expect recalled.runs() == then.runs()
  }
}

test "a heading is struck out if, and only if, it has been replaced" {
  history = samples.run(7, 300)
  var screen = Screen.showing(history, large)
  screen.press("c")
  former = history.chronicle.ages.all
    .filter(age => age.headings.all.size > 1)
    .map(age => age.headings.all[0].name.text)
  expect screen.struck_out() == former

  screen.press("{home}{enter}")
  expect screen.struck_out()
    == former + chapters.chapter(history, 0)
      .filter(line => line.role is :former_title)
      .map(line => line.sentence.text)
}

test "stepping through the years stops time, and a save says how far it went" {
  var screen = Screen(years: 30)
  expect screen.press(each("n", "[")).contains("paused")
  expect screen.press("s").contains("Saved up to year {screen.app.present.year()}.")
}

test "Esc takes back a q" {
  var screen = Screen()
  expect screen.press("q").contains("Save up to year 1 before leaving?")
  expect not screen.press(escape).contains("before leaving") and not screen.session.has_quit()
}

const the_end = "The chronicle ends at year 100000."

test "time stops at year 100000, and says so whenever it's asked to go on" {
  set_time_limit(120s)
  var screen = Screen(years: 99_950)
  expect screen.press(" N").contains(the_end) and screen.clock() == (100_000, true)
  for key in ["n", "N", " "] {
    screen.wait(7s)
    expect not screen.text().contains(the_end)
    expect screen.press(key).contains(the_end) and screen.clock() == (100_000, true)
  }

  // It's said afresh even if the last time was about to fade.
  screen.wait(5s)
  screen.press("n")
  screen.wait(5s)
  expect screen.text().contains(the_end)

  screen.press("[")
  expect screen.clock() == (99_990, true)
  screen.press(" ")
  screen.wait(9s)
  expect screen.clock() == (99_999, false) and not screen.text().contains(the_end)
  screen.wait(2s)
  expect screen.clock() == (100_000, true) and screen.text().contains(the_end)
  expect screen.press("s").contains("Saved up to year 100000.")
}

test "at 80 by 24, the longest question on leaving is whole" {
  set_time_limit(120s)
  var screen = Screen.showing(samples.run(7, 100_000), (80, 24), saved_year: 99_990)
  expect screen.press("q").contains("Replace the save of year 99990 with year 100000?")
}

test "the fastest pace doesn't run past the last year" {
  set_time_limit(120s)
  var screen = Screen(years: 99_998)
  expect screen.press("+++").contains("50 years a second")
  screen.wait(1s)
  expect screen.clock() == (100_000, true) and screen.text().contains(the_end)
}

test "a history that is already longer keeps its years, and gets no more" {
  set_time_limit(120s)
  its_end = "The chronicle ends at year 100100."
  var screen = Screen(years: 100_100)
  expect screen.clock() == (100_100, true) and screen.text().contains(its_end)
  expect screen.press("s").contains("Saved up to year 100100.")
  expect screen.press("n").contains(its_end) and screen.clock() == (100_100, true)

  // Its recorded years still pass, on both sides of year 100000.
  screen.app.visit(99_950)
  screen.wait(7s)
  expect not screen.press("N").contains("chronicle ends") and screen.clock() == (100_050, true)
  expect screen.press("N").contains(its_end) and screen.clock() == (100_100, true)
}

test "r stops time, and lists the realms of the year that's shown" {
  var screen = Screen(years: 170, size: large)
  expect screen.press("r").contains("paused")
  screen.wait(2s)
  for (key, year) in [("", 170), ("[", 160), ("n", 161), ("]", 170), ("N", 270), ("[p", 270)] {
    screen.press(key)
    listed = realm_list.listings(samples.run(7, year)).map(listing => listing.text)
    expect screen.clock() == (year, true) and screen.page() == (["The realms"], listed)
  }
}

test "the chosen realm stays chosen in another year, if it had arisen" {
  var screen = Screen(years: 170)
  screen.press("r{down.repeat(7)}")
  expect screen.chosen() == "Duntor, fell in 150"
  screen.press("[[[")
  expect screen.chosen().starts_with("Duntor, ") and screen.chosen().contains("province")
}

test "leaving the list finds the chronicle as it was, and Space runs time" {
  var screen = Screen(years: 170)
  before = screen.press("{left}{down}{down}")
  screen.press("r{down}{left}")
  expect screen.press(each(escape, "r")) == before

  screen.press("r ")
  screen.wait(1s)
  expect screen.app.shows_chronicle() and screen.clock() == (171, false)
}

// Returns the number of realms that the legend shows, and any row that follows them.
fn realms_in_legend(edit screen: Screen) -> (Size, Text?) {
  rows = screen.legend()
  history = screen.app.shown()
  swatches = history.world.realms.keys().map(realm => map_view.swatch(history, realm).text)
  shown = rows.count(
    row => swatches.any(swatch => row.strip_prefix("{swatch} ")?.get(0)?.is_digit() == true)
  )
  expect shown > 0
  (shown, rows.get(shown))
}

test "the legend's last line counts the realms that it has no room for" {
  var seven = Screen(years: 170, size: (80, 24))
  expect realms_in_legend(edit seven).0 == 7 and not seven.text().contains("more (r)")

  var small = Screen(years: 140, size: (80, 24), seed: 3)
  expect realms_in_legend(edit small) == (6, some("and 2 more (r)"))

  var roomy = Screen(years: 140, size: (120, 40), seed: 3)
  expect realms_in_legend(edit roomy).0 == 8 and not roomy.text().contains("more (r)")
}

test "at any height, the legend shows or counts every realm" {
  var screen = Screen(years: 140, size: (each(70, 80, 120), each(8..40)), seed: 3)
  screen.press(each("", "a"))
  (shown, next_row) = realms_in_legend(edit screen)
  expect shown == 8 or (shown < 7 and next_row == "and {8 - shown} more (r)")
  expect screen.text().contains("more (r)") == (shown < 8)
}

test "each page of a book is headed, shows its lines, and opens each to its events" {
  history = samples.run(7, 170)
  name = each("Verney", "Duntor")
  var screen = Screen.showing(history, large)
  screen.open_book(name)
  screen.press(left)
  for at, title in ["Today", "Rulers", "Stories"] {
    lines = books.page(history, samples.place(history, name), books.Leaf.all[at])
    expect screen.page() == (["{name}: {title} page {at + 1} of 3"], lines.map(as_shown))
    for line in lines {
      screen.press(enter)
      (opened, listed) = screen.page()
      expect opened[0] == as_shown(line)
      expect listed == line.sentence.evidence.entries.map(entry => dated(history, entry))
      screen.press(escape)
      screen.press(down)
    }

    screen.press(right)
  }

  expect screen.text().contains("{name}: Stories")
}

test "a page with no stories says so, and doesn't open" {
  var screen = Screen(years: 130, seed: 6)
  screen.open_book("Branost")
  shown = screen.press("{right}{right}")
  expect shown.contains("No stories yet.") and screen.press("{enter}{down}{enter}g") == shown
}

test "a change of year keeps the page, until the realm hasn't arisen" {
  var screen = Screen(years: 110, size: large, seed: 6)
  screen.open_book("Orecca")
  screen.press("{right}{down}{down}[")
  expect screen.clock() == (100, true)
    and screen.page()
      == (
        ["Orecca: Rulers page 2 of 3"],
        [
          "· King Ivo I (49–54), rebel, died of a fever.",
          "· King Merric I (54–78), heir, was deposed.",
        ],
      )
  expect screen.press(enter).contains("54 King Merric I inherited the crown of Orecca")
  expect screen.press(left).contains("In 78, the realm of Orecca passed to Ulminster.")

  screen.press("[[[[[[")
  (heading, listed) = screen.page()
  expect screen.clock() == (40, true) and heading == ["The realms"]
  expect listed.size == 7 and not listed.any(row => row.contains("Orecca"))
}

test "an event of a book leads to that book in its year, and Esc goes back a step at a time" {
  war = "Jorion has been at war with Ravhaven since 139 (battles won 0, lost"
  var screen = Screen(years: 140, size: large, seed: 3)
  screen.open_book("Jorion")
  screen.press(down.repeat(screen.page().1.find("· {war} 2).") else panic("there's no such war")))
  expect screen.press(enter).contains("This rests on 3 recorded events")
  expect screen.press("g").contains("{war} 1).") and screen.clock() == (139, true)
  expect screen.press("p").contains("{war} 2).") and screen.clock() == (140, true)
  expect screen.press(escape).contains("The realms")
    and screen.app.section.realm() == samples.place(screen.app.shown(), "Jorion")
  screen.press(escape)
  expect screen.app.shows_chronicle()
}

test "the annals, the map and the keys go back to the book, and Space leaves it" {
  var screen = Screen(years: 170)
  screen.open_book("Verney")
  before = screen.press("{right}{down}")
  screen.press(each("a", "m", "?"))
  expect screen.press(escape) == before

  screen.press(each(" ", "{enter} "))
  screen.wait(1s)
  expect screen.app.shows_chronicle() and screen.clock() == (171, false)
}

test "whatever is pressed, the list and the book are those of the year that's shown" (
  choices: List<u8>,
) {
  keys: List<Text> = [up, down, left, right, escape, enter, enter, "r"]
    + "[]gpnN cam".char_list().map(key => "{key}")
  var screen = Screen(years: 110, seed: 6)
  screen.open_book("Orecca")
  for choice in choices.first_items(20) {
    screen.press(keys[choice % keys.size])
    history = screen.app.shown()
    shelf = match screen.app.section {
      :chronicle => continue
      :realms(listed) => listed
      :book(book) => {
        expect book.sheet.lines == books.page(history, book.shelf.realm(), book.leaf)
        book.shelf
      }
    }

    expect not screen.app.is_running and screen.app.overlay != :contents
    expect shelf.listings == realm_list.listings(history)
  }
}

test "the map marks the chosen realm's provinces, until an event is opened" {
  verney: List<Text> = ["brancrag", "lorheim", "verney"]
  var screen = Screen(years: 170, size: large)
  screen.press("r{down.repeat(7)}")
  expect screen.marked().is_empty()
  for key in [up, enter, "m", "m"] {
    screen.press(key)
    expect screen.marked() == verney
  }

  screen.press("{down.repeat(4)}{enter}")
  expect screen.marked() == ["drayux", "verney", "wyrlow"]
  screen.press(" ")
  expect screen.marked().is_empty()
}

test "e writes the open book in the year that's shown, and does nothing elsewhere" {
  var screen = Screen(years: 180)
  for key in ["[", enter, "r"] {
    before = screen.press(key)
    expect screen.press("e") == before
  }

  screen.press("r")
  screen.open_book("Verney")
  screen.press(each("", right, enter))
  expect screen.press("e").contains("Wrote Verney of 170.") and screen.app.has_unsaved_years()
}

test "at 80 by 24, the hints and the page of keys are whole" {
  var screen = Screen(years: 170, size: (80, 24))
  for (key, hint) in [
    ("", "r realms"),
    (" ", "r realms"),
    ("r", "its book"),
    (enter, "e handout"),
  ] {
    shown = screen.press(key)
    expect shown.contains(hint) and shown.trim().ends_with("q quit")
  }

  shown = screen.press("?")
  expect ["stop time", "list the realms", "as a handout", "q      quit"].all(
    each => shown.contains(each)
  )
  expect shown.contains("S      save up to the year on the screen")
}

test "S saves the year that's shown on every page, and changes only the status line" {
  var screen = Screen(years: 180, size: (80, 24))
  screen.press("[{left}{down}")
  screen.press(
    each(
      "",
      "{enter}{down}",
      "c",
      "a",
      "m",
      "?",
      "r{down}",
      "r{enter}{right}{down}",
      "r{enter}{enter}",
    )
  )
  before = screen.frame().runs()[..23]
  expect screen.press("S").contains("Saved up to year 170.")
  expect screen.frame().runs()[..23] == before and screen.app.present == samples.run(7, 180)
}

test "S keeps a book's page and its chosen line" {
  var screen = Screen(years: 110, size: (120, 40), seed: 6)
  screen.open_book("Orecca")
  shown = screen.press("{right}[{down}S")
  expect shown.contains("Saved up to year 100.") and shown.contains("Orecca: Rulers")
  expect screen.chosen().contains("King Merric I (54–78), heir, was deposed.")
}

test "after S, the later years can be read, and are unsaved until s" {
  var screen = Screen(years: 180)
  expect screen.press("[S").starts_with("Year 170   of 180 ")
  expect screen.press("q").contains("Replace the save of year 170 with year 180?")
  screen.press(escape)
  expect screen.press(each("p", "]")).starts_with("Year 180 ")
  expect screen.press("s").contains("Saved up to year 180.")
  screen.press("q")
  expect screen.session.has_quit()
}

test "S doesn't stop time" {
  var screen = Screen(years: 180)
  expect screen.press("[ S").contains("Saved up to year 170.")
  screen.wait(2s)
  expect screen.clock() == (172, false)
}

fn open_longest_sentence(size: (Int, Int)) -> Screen {
  var screen = Screen(years: 1383, size: size, seed: 46001)
  screen.press(" {home}{down}{down}{enter}")
  screen
}

test "at 80 by 24, a long sentence is cut short so that each of its events can be read" {
  var screen = open_longest_sentence((80, 24))
  (sentence, listed) = screen.opened()
  expect listed.join(" ").starts_with("1067 Queen Maud IV seized the crown of Lynlow, aged 38.")
  expect sentence[0].starts_with("· Eleven crowns were seized by usurpers,")
  expect sentence.join(" ").ends_with("…") and listed.size == 6

  entries = screen.app.chosen_line().sentence.evidence.entries
  expect entries.size == 33
  for entry in entries[1..] {
    screen.press(down)
    expect screen.opened().1.join(" ").contains(dated(screen.app.shown(), entry))
  }
}

test "on a larger screen, that sentence is whole" {
  var screen = open_longest_sentence((100, 70))
  sentence = screen.opened().0.join(" ")
  expect sentence == as_shown(screen.app.chosen_line())
    and sentence.ends_with("and Umanth in 1383.")
}

// Long sentences are rare, but an edited record may have long names, which make many of them.
fn with_longer_names(history: History, letters: Size) -> History {
  edited = json.encode(history.island).replace(`"name":"`, `"name":"` + "A".repeat(letters))
  island = json.try_decode<Atlas>(edited) else panic("a name may have any length")
  replay(history.seed, island, history.annals.by_year())
}

// A long name may be broken across rows.
fn without_spaces(rows: [Text]) -> Text { rows.join("").replace(" ", "") }

// Opens the chosen line, and reads its first few events and its last.
fn Screen.check_opening(edit self) {
  @press(enter)
  whole = without_spaces([as_shown(@app.chosen_line())])
  for key in ["", down, down, down, end, up] {
    @press(key)
    (sentence, listed) = @opened()
    chosen = without_spaces([dated(@app.shown(), @app.chosen_event())])
    expect listed.size >= 6 and without_spaces(listed).contains(chosen)
    if without_spaces(sentence) == whole { continue }

    start = without_spaces(sentence).strip_suffix("…") else panic("{sentence} has no ellipsis")
    expect whole.starts_with(start)

    // It's cut no more than it has to be, so any rows beyond six are all the chosen event's.
    expect listed.size == 6 or (without_spaces(listed) == chosen and not listed.has(""))
  }

  @press(escape)
}

type Extra = Int where 0 <= it <= 60

test "at 80 by 24 or larger, any line leaves room to read each of its events" (
  seed: u32,
  letters: Extra,
  columns: Extra,
  rows: Extra,
) {
  history = with_longer_names(samples.run(seed, 80), letters)
  size = each((80, 24), (80 + columns, 24 + rows / 4))
  var screen = Screen.showing(history, size)

  // These are the first lines of a chapter, and then of a book.
  for keys in [" {home}", "r{enter}"] {
    screen.press(keys)
    for _ in 0..5 {
      screen.check_opening()
      screen.press(down)
    }
  }
}

// The drawn names are too short for that.
test "an event that takes more than six rows is given them" {
  history = with_longer_names(samples.run(7, 80), 100)
  var screen = Screen.showing(history, (80, 24))
  screen.press(" {left}{home}")
  for _ in 0..screen.app.chapter_sheet.lines.size {
    screen.check_opening()
    screen.press(down)
  }
}

test "the pace stops at its slowest, and = does what + does" {
  var screen = Screen()
  for (key, pace) in [
    ("", "a year a second"),
    ("-", "a year in 3 seconds"),
    ("-", "a year in 3 seconds"),
    ("=", "a year a second"),
    ("=", "4 years a second"),
  ] {
    expect screen.press(key).starts_with("Year 1  {pace} ")
  }
}

test "below 70 columns, the map is only shown by m" {
  legend = "10 Rosbourne Thyra I war"
  var wide = Screen(years: 170, size: (70, 24))
  expect wide.text().contains("ROSBOURNE") and wide.text().contains(legend)
  expect wide.text().contains("The Wars of Duntor")

  var narrow = Screen(years: 170, size: (69, 24))
  expect not narrow.text().contains("ROSBOURNE") and not narrow.text().contains(legend)
  expect narrow.text().contains("The Wars of Duntor") and narrow.press("m").contains("ROSBOURNE")
}

test "r goes back from a book to its realm, and c leaves the list, which then starts at the top" {
  var screen = Screen(years: 170)
  screen.open_book("Verney")
  expect screen.press(right).contains("Verney: Rulers")
  expect screen.press("r").contains("The realms")
    and screen.chosen().contains("Verney, three provinces")
  expect screen.press(enter).contains("Verney: Today")
  expect screen.press("c").contains("The ages")
  screen.press(escape)
  expect screen.app.shows_chronicle() and screen.press("r{enter}").contains("Rosbourne: Today")
}

test "the map and the keys close an opened sentence" {
  var screen = Screen(years: 170, size: (80, 24))
  before = screen.press(" ")
  screen.press(enter)
  expect screen.opened().0.join(" ")
    == "· The houses of Thorngard and Rosbourne married three times, in 137, 141 and 168."
  screen.press(each("m", "?"))
  expect screen.press(escape) == before
}

test "at 80 by 10, that sentence keeps one row, and its events get the rest" {
  var screen = open_longest_sentence((80, 10))
  (sentence, listed) = screen.opened()
  expect sentence == ["· Eleven crowns were seized by usurpers, i…"] and listed.size == 5
  expect screen.text().contains("This rests on 33 recorded events:") and not listed.has("")
}
