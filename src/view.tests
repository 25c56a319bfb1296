// A Session runs the view with no terminal.
import ./chapters
import ./samples

type Screen { state: App, session: ui.Session }

fn Screen.new(years: Int = 1, size: (Int, Int) = (100, 30)) -> Screen {
  var screen = Screen { state: App(samples.run(7, years)), session: ui.Session.new(size) }
  _ = screen.text()
  screen
}

fn Screen.frame(edit self) -> tui.Frame {
  @session.render((edit provider) => with ui.View = edit provider {
    show(edit @state, story => story.year())
  })
}

fn Screen.text(edit self) -> Text { @frame().text() }

fn Screen.press(edit self, typed: Str) -> ignorable Text {
  @session.send_keys(typed)
  @text()
}

fn Screen.wait(edit self, time: Duration) {
  for _ in 0..time.ms() / 50 {
    @session.advance(50ms)
    _ = @frame()
  }
}

test "the map and its legend name every realm" {
  var screen = Screen()
  shown = screen.text()
  expect shown.contains("Year 1 ") and shown.contains("World 7")
  for realm in screen.state.story().state.realms.keys() {
    name = screen.state.story().island.name(realm)
    expect shown.contains(name) and shown.contains(name.upper_ascii())
  }
}

test "the years run by themselves, until they're paused" {
  var screen = Screen()
  screen.wait(3s)
  expect screen.text().contains("Year 4 ")

  expect screen.press(" ").contains("paused")
  screen.wait(3s)
  expect screen.press("n").contains("Year 5 ")

  expect screen.press("++++++ ").contains("50 years a second")
  screen.wait(1s)
  expect screen.text().contains("Year 55 ")
}

test "the large map names provinces too" {
  var screen = Screen(size: (120, 44))
  shown = screen.press("m")
  expect atlas.all_places().count(place => shown.contains(screen.state.story().island.name(place)))
    > 25
}

test "any keys can be pressed on a screen of any size" (columns: u8, rows: u8, choices: List<u8>) {
  var screen = Screen(years: 60, size: (columns, rows / 4))
  for choice in choices.first_items(30) {
    listening = screen.session.active_events()
    if listening.is_empty() { break }
    screen.session.send_event(listening[choice % listening.size])
    screen.session.advance(100ms)
    expect screen.frame().columns >= columns
  }
}

const up = "\x1b[A"
const down = "\x1b[B"
const right = "\x1b[C"
const left = "\x1b[D"

test "every line of every chapter opens to show its events" {
  var screen = Screen(years: 150, size: (200, 90))
  screen.press(left.repeat(20))
  for chapter in 0..screen.state.story().book.eras.all.size {
    expect screen.state.chapter == chapter
    for line in chapters.chapter(screen.state.story(), chapter) {
      shown = screen.press("\r")
      entries = line.sentence.evidence.entries
      expect shown.contains(line.sentence.text.first_bytes(40))
      expect shown.contains("rests on {entries.size} recorded event")
      for entry in entries.first_items(60) {
        expect shown.contains("{entry.year} {wording.describe(entry, screen.state.story().island)}")
      }

      screen.press("\r{down}")
    }

    screen.press(right)
  }
}

test "reading stops time, and running it again goes back to the latest chapter" {
  var screen = Screen(years: 150)
  latest = screen.state.chapter
  expect screen.press(each(up, left, "\r", "c")).contains("paused")
  screen.wait(2s)
  screen.press("{left} ")
  expect screen.state.story().year() == 150 and screen.state.chapter == latest
  expect screen.state.is_running and screen.state.page is not :evidence
}

test "the list of ages has every heading, and leads to its chapter" {
  var screen = Screen(years: 300, size: (160, 40))
  shown = screen.press("c")
  for age in screen.state.story().book.eras.all {
    expect age.headings.all.all(title => shown.contains(title.name.text))
  }

  expect screen.press("\x1b[H\r").contains("Seven realms were founded in 1")
}

test "the annals and the keys each have a page" {
  var screen = Screen()
  expect screen.press("a").contains("The annals: 14 events")
  expect screen.press("?").contains("turn to another chapter")
}

test "going back shows a golden age under the heading that it had then" {
  var screen = Screen(years: 1000, size: (160, 80))
  eras = screen.state.present.book.eras.all
  age = eras.first_where(each => each.headings.latest().name.text.contains("False Dawn"))
    else panic("this world has one")
  [hopeful, revised] = age.headings.all else panic("it's renamed once")
  screen.state.visit(revised.year)
  expect screen.text().contains(revised.name.text)

  shown = screen.press("[")
  expect shown.contains("Year {revised.year - 10} ") and shown.contains("of 1000")
  expect shown.contains(hopeful.name.text) and not shown.contains(revised.name.text)
  expect screen.press("p").contains("Year 1000 ") and not screen.state.is_in_past()
}

test "time that runs on from the past reaches the present, and changes nothing on the way" {
  var screen = Screen(years: 25)
  expect screen.press("[[[[").contains("Year 1 ")
  expect screen.press("]n").contains("Year 12 ") and screen.state.present.year() == 25
  expect screen.press("N").contains("Year 112 ") and screen.state.present == samples.run(7, 112)
}

test "an opened event leads to its year" {
  var screen = Screen(years: 150)
  screen.press("{left}\r{down}")
  year = screen.state.chosen_event().year
  expect year < 150 and screen.press("g").contains("Year {year} ")
}
