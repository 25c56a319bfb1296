// The list of realms and their books, as they're seen on the screen.
import ./samples { dated }
import ./screens { Screen, as_shown, large }
import ./typing { down, enter, escape, left, right, up }

// ## The list

test "r stops time, and lists the realms of the year that's shown" {
  var screen = Screen(years: 170, size: large)
  expect screen.press("r").contains("paused")
  screen.wait(2s)
  for (key, year) in [("", 170), ("[", 160), ("n", 161), ("]", 170), ("N", 270), ("[p", 270)] {
    screen.press(key)
    listed = realm_list.listings(samples.run(7, year)).map(listing => listing.text)
    expect screen.clock() == (year, true) and screen.page() == (["The realms"], listed)
  }
}

test "the chosen realm stays chosen in another year, if it had arisen" {
  var screen = Screen(years: 170)
  screen.press("r{down.repeat(7)}")
  expect screen.chosen() == "Duntor, fell in 150"
  screen.press("[[[")
  expect screen.chosen().starts_with("Duntor, ") and screen.chosen().contains("province")
}

test "leaving the list finds the chronicle as it was, and Space runs time" {
  var screen = Screen(years: 170)
  before = screen.press("{left}{down}{down}")
  screen.press("r{down}{left}")
  expect screen.press(each(escape, "r")) == before

  screen.press("r ")
  screen.wait(1s)
  expect screen.app.shows_chronicle() and screen.clock() == (171, false)
}

test "the map marks the chosen realm's provinces, until an event is opened" {
  verney: List<Text> = ["brancrag", "lorheim", "verney"]
  var screen = Screen(years: 170, size: large)
  screen.press("r{down.repeat(7)}")
  expect screen.marked().is_empty()
  for key in [up, enter, "m", "m"] {
    screen.press(key)
    expect screen.marked() == verney
  }

  screen.press("{down.repeat(4)}{enter}")
  expect screen.marked() == ["drayux", "verney", "wyrlow"]
  screen.press(" ")
  expect screen.marked().is_empty()
}

// ## A book

test "each page of a book is headed, shows its lines, and opens each to its events" {
  history = samples.run(7, 170)
  name = each("Verney", "Duntor")
  var screen = Screen.showing(history, large)
  screen.open_book(name)
  screen.press(left)
  for at, title in ["Today", "Rulers", "Stories"] {
    lines = books.page(history, samples.place(history, name), books.Leaf.all[at])
    expect screen.page() == (["{name}: {title} page {at + 1} of 3"], lines.map(as_shown))
    for line in lines {
      screen.press(enter)
      (opened, listed) = screen.page()
      expect opened[0] == as_shown(line)
      expect listed == line.sentence.evidence.entries.map(entry => dated(history, entry))
      screen.press(escape)
      screen.press(down)
    }

    screen.press(right)
  }

  expect screen.text().contains("{name}: Stories")
}

test "a page with no stories says so, and doesn't open" {
  var screen = Screen(years: 130, seed: 6)
  screen.open_book("Branost")
  shown = screen.press("{right}{right}")
  expect shown.contains("No stories yet.") and screen.press("{enter}{down}{enter}g") == shown
}

test "e writes the open book in the year that's shown, and does nothing elsewhere" {
  var screen = Screen(years: 180)
  for key in ["[", enter, "r"] {
    before = screen.press(key)
    expect screen.press("e") == before
  }

  screen.press("r")
  screen.open_book("Verney")
  screen.press(each("", right, enter))
  expect screen.press("e").contains("Wrote Verney of 170.") and screen.app.has_unsaved_years()
}

// ## Moving between pages and years

test "a change of year keeps the page, until the realm hasn't arisen" {
  var screen = Screen(years: 110, size: large, seed: 6)
  screen.open_book("Orecca")
  screen.press("{right}{down}{down}[")
  expect screen.clock() == (100, true)
    and screen.page()
      == (
        ["Orecca: Rulers page 2 of 3"],
        [
          "· King Ivo I (49–54), rebel, died of a fever.",
          "· King Merric I (54–78), heir, was deposed.",
        ],
      )
  expect screen.press(enter).contains("54 King Merric I inherited the crown of Orecca")
  expect screen.press(left).contains("In 78, the realm of Orecca passed to Ulminster.")

  screen.press("[[[[[[")
  (heading, listed) = screen.page()
  expect screen.clock() == (40, true) and heading == ["The realms"]
  expect listed.size == 7 and not listed.any(row => row.contains("Orecca"))
}

test "an event of a book leads to that book in its year, and Esc goes back a step at a time" {
  war = "Jorion has been at war with Ravhaven since 139 (battles won 0, lost"
  var screen = Screen(years: 140, size: large, seed: 3)
  screen.open_book("Jorion")
  screen.press(down.repeat(screen.page().1.find("· {war} 2).") else panic("there's no such war")))
  expect screen.press(enter).contains("This rests on 3 recorded events")
  expect screen.press("g").contains("{war} 1).") and screen.clock() == (139, true)
  expect screen.press("p").contains("{war} 2).") and screen.clock() == (140, true)
  expect screen.press(escape).contains("The realms")
    and screen.app.section.realm() == samples.place(screen.app.shown(), "Jorion")
  screen.press(escape)
  expect screen.app.shows_chronicle()
}

test "the annals, the map and the keys go back to the book, and Space leaves it" {
  var screen = Screen(years: 170)
  screen.open_book("Verney")
  before = screen.press("{right}{down}")
  screen.press(each("a", "m", "?"))
  expect screen.press(escape) == before

  screen.press(each(" ", "{enter} "))
  screen.wait(1s)
  expect screen.app.shows_chronicle() and screen.clock() == (171, false)
}

test "r goes back from a book to its realm, and c leaves the list, which then starts at the top" {
  var screen = Screen(years: 170)
  screen.open_book("Verney")
  expect screen.press(right).contains("Verney: Rulers")
  expect screen.press("r").contains("The realms")
    and screen.chosen().contains("Verney, three provinces")
  expect screen.press(enter).contains("Verney: Today")
  expect screen.press("c").contains("The ages")
  screen.press(escape)
  expect screen.app.shows_chronicle() and screen.press("r{enter}").contains("Rosbourne: Today")
}

test "whatever is pressed, the list and the book are those of the year that's shown" (
  choices: List<u8>,
) {
  keys: List<Text> = [up, down, left, right, escape, enter, enter, "r"]
    + "[]gpnN cam".char_list().map(key => "{key}")
  var screen = Screen(years: 110, seed: 6)
  screen.open_book("Orecca")
  for choice in choices.first_items(20) {
    screen.press(keys[choice % keys.size])
    history = screen.app.shown()
    shelf = match screen.app.section {
      :chronicle => continue
      :realms(listed) => listed
      :book(book) => {
        expect book.sheet.lines == books.page(history, book.shelf.realm(), book.leaf)
        book.shelf
      }
    }

    expect not screen.app.is_running and screen.app.overlay != :contents
    expect shelf.listings == realm_list.listings(history)
  }
}
