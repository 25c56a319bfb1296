// Time and saving, as they're seen on the screen. main.tests checks the files that a save writes.
import ./samples
import ./screens { Screen }
import ./typing { down, enter, escape, left, right, up }

// ## Time

test "the years run by themselves, until they're paused" {
  var screen = Screen()
  screen.wait(3s)
  expect screen.text().contains("Year 4 ")

  expect screen.press(" ").contains("paused")
  screen.wait(3s)
  expect screen.press("n").contains("Year 5 ")

  expect screen.press("++++++ ").contains("50 years a second")
  screen.wait(1s)
  expect screen.text().contains("Year 55 ")
}

test "the pace stops at its slowest, and = does what + does" {
  var screen = Screen()
  for (key, pace) in [
    ("", "a year a second"),
    ("-", "a year in 3 seconds"),
    ("-", "a year in 3 seconds"),
    ("=", "a year a second"),
    ("=", "4 years a second"),
  ] {
    expect screen.press(key).starts_with("Year 1  {pace} ")
  }
}

test "reading stops time, and running it again goes back to the latest chapter" {
  var screen = Screen(years: 150)
  latest = screen.app.chapter
  expect screen.press(each(up, left, enter, "c")).contains("paused")
  screen.wait(2s)
  screen.press("{left} ")
  expect screen.app.shown().year() == 150 and screen.app.chapter == latest
  expect screen.app.is_running and screen.app.overlay != :evidence
}

test "stepping through the years stops time, and a save says how far it went" {
  var screen = Screen(years: 30)
  expect screen.press(each("n", "[")).contains("paused")
  expect screen.press("s").contains("Saved up to year {screen.app.present.year()}.")
}

// ## The past

test "time that runs on from the past reaches the present, and changes nothing on the way" {
  var screen = Screen(years: 25)
  expect screen.press("[[[[").contains("Year 1 ")
  expect screen.press("]n").contains("Year 12 ") and screen.app.present.year() == 25
  expect screen.press("N").contains("Year 112 ") and screen.app.present == samples.run(7, 112)
}

test "an opened event leads to its year" {
  var screen = Screen(years: 150)
  screen.press("{left}{enter}{down}")
  year = screen.app.chosen_event().year
  expect year < 150 and screen.press("g").contains("Year {year} ")
}

test "going back shows a golden age under the heading that it had then" {
  var screen = Screen(years: 1000, size: (160, 80))
  ages = screen.app.present.chronicle.ages.all
  age = ages.first_where(each => each.headings.latest().name.text.contains("False Dawn"))
    else panic("this world has one")
  [hopeful, revised] = age.headings.all else panic("it's renamed once")
  screen.app.visit(revised.year)
  expect screen.text().contains(revised.name.text)

  shown = screen.press("[")
  expect shown.contains("Year {revised.year - 10} ") and shown.contains("of 1000")
  expect shown.contains(hopeful.name.text) and not shown.contains(revised.name.text)
  expect screen.press("p").contains("Year 1000 ") and not screen.app.is_in_past()
}

test "every page of a past year looks just as it did then" (seed: u32, years: u8) {
  year = 1 + Int(years)
  var then = Screen(years: year, size: (120, 40), seed: seed)
  var recalled = Screen(years: year + 100, size: (120, 40), seed: seed)
  then.app.pause()
  recalled.app.visit(year)
  _ = (then.text(), recalled.text())

  // Only the title bar tells them apart.
  for keys in ["", right, enter, "c", "a", "m", "r", enter, right, right, enter] {
    then.press(keys)
    recalled.press(keys)
    expect recalled.runs() == then.runs()
  }
}

type Move = char(u8) | arrow(u8) | enter | wait

test "whatever is pressed, the screen has the chronicle of the year that it names" (
  moves: List<Move>,
) {
  var screen = Screen(years: 40)
  for move in moves.first_items(20) {
    match move {
      :char(key) => screen.press([" ", "n", "[", "]", "p", "g", "c", "a", "+", "s", "S"][key % 11])
      :arrow(key) => screen.press([up, down, left, right][key % 4])
      :enter => screen.press(enter)
      :wait => screen.wait(1s)
    }

    shown = screen.text()
    history = screen.app.shown()
    expect shown.starts_with("Year {history.year()} ")
    expect screen.app.chapter_sheet.lines == chapters.chapter(history, screen.app.chapter)
  }

  expect screen.app.shown() == samples.run(7, screen.app.shown().year())
}

// ## The last year

const the_end = "The chronicle ends at year 100000."

test "time stops at year 100000, and says so whenever it's asked to go on" {
  set_time_limit(120s)
  var screen = Screen(years: 99_950)
  expect screen.press(" N").contains(the_end) and screen.clock() == (100_000, true)
  for key in ["n", "N", " "] {
    screen.wait(7s)
    expect not screen.text().contains(the_end)
    expect screen.press(key).contains(the_end) and screen.clock() == (100_000, true)
  }

  // It's said afresh even if the last time was about to fade.
  screen.wait(5s)
  screen.press("n")
  screen.wait(5s)
  expect screen.text().contains(the_end)

  screen.press("[")
  expect screen.clock() == (99_990, true)
  screen.press(" ")
  screen.wait(9s)
  expect screen.clock() == (99_999, false) and not screen.text().contains(the_end)
  screen.wait(2s)
  expect screen.clock() == (100_000, true) and screen.text().contains(the_end)
  expect screen.press("s").contains("Saved up to year 100000.")
}

test "the fastest pace doesn't run past the last year" {
  set_time_limit(120s)
  var screen = Screen(years: 99_998)
  expect screen.press("+++").contains("50 years a second")
  screen.wait(1s)
  expect screen.clock() == (100_000, true) and screen.text().contains(the_end)
}

test "a history that is already longer keeps its years, and gets no more" {
  set_time_limit(120s)
  its_end = "The chronicle ends at year 100100."
  var screen = Screen(years: 100_100)
  expect screen.clock() == (100_100, true) and screen.text().contains(its_end)
  expect screen.press("s").contains("Saved up to year 100100.")
  expect screen.press("n").contains(its_end) and screen.clock() == (100_100, true)

  // Its recorded years still pass, on both sides of year 100000.
  screen.app.visit(99_950)
  screen.wait(7s)
  expect not screen.press("N").contains("chronicle ends") and screen.clock() == (100_050, true)
  expect screen.press("N").contains(its_end) and screen.clock() == (100_100, true)
}

// ## Saving and leaving

test "S saves the year that's shown on every page, and changes only the status line" {
  var screen = Screen(years: 180, size: (80, 24))
  screen.press("[{left}{down}")
  screen.press(
    each(
      "",
      "{enter}{down}",
      "c",
      "a",
      "m",
      "?",
      "r{down}",
      "r{enter}{right}{down}",
      "r{enter}{enter}",
    )
  )
  before = screen.frame().runs()[..23]
  expect screen.press("S").contains("Saved up to year 170.")
  expect screen.frame().runs()[..23] == before and screen.app.present == samples.run(7, 180)
}

test "S keeps a book's page and its chosen line" {
  var screen = Screen(years: 110, size: (120, 40), seed: 6)
  screen.open_book("Orecca")
  shown = screen.press("{right}[{down}S")
  expect shown.contains("Saved up to year 100.") and shown.contains("Orecca: Rulers")
  expect screen.chosen().contains("King Merric I (54–78), heir, was deposed.")
}

test "S doesn't stop time" {
  var screen = Screen(years: 180)
  expect screen.press("[ S").contains("Saved up to year 170.")
  screen.wait(2s)
  expect screen.clock() == (172, false)
}

test "after S, the later years can be read, and are unsaved until s" {
  var screen = Screen(years: 180)
  expect screen.press("[S").starts_with("Year 170   of 180 ")
  expect screen.press("q").contains("Replace the save of year 170 with year 180?")
  screen.press(escape)
  expect screen.press(each("p", "]")).starts_with("Year 180 ")
  expect screen.press("s").contains("Saved up to year 180.")
  screen.press("q")
  expect screen.session.has_quit()
}

test "Esc takes back a q" {
  var screen = Screen()
  expect screen.press("q").contains("Save up to year 1 before leaving?")
  expect not screen.press(escape).contains("before leaving") and not screen.session.has_quit()
}

test "at 80 by 24, the longest question on leaving is whole" {
  set_time_limit(120s)
  var screen = Screen.showing(samples.run(7, 100_000), (80, 24), saved_year: 99_990)
  expect screen.press("q").contains("Replace the save of year 99990 with year 100000?")
}
