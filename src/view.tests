// What stands around the pages, and how it all fits screens of different sizes.
import ./ledger
import ./samples { dated }
import ./screens { Screen, large }
import ./typing { enter }

// ## The map, its legend and the news

test "the map and its legend name every realm" {
  var screen = Screen()
  shown = screen.text()
  expect shown.contains("Year 1 ") and shown.contains("World 7")
  for realm in screen.app.shown().world.realms.keys() {
    name = screen.app.shown().island.name(realm)
    expect shown.contains(name) and shown.contains(name.upper_ascii())
  }
}

test "the large map names provinces too" {
  var screen = Screen(size: (120, 44))
  shown = screen.press("m")
  expect atlas.all_places().count(place => shown.contains(screen.app.shown().island.name(place)))
    > 25
}

test "the legend and the news say just what the annals do" (seed: u32, years: u8) {
  history = samples.run(seed, 10 + 2 * Int(years))
  legend = ledger.standings(history).map(standing => {
    realm = standing.realm
    war = if standing.is_at_war { " war" } else { "" }
    hunger = if history.world.realm(realm).grain <= -2 { " hunger" } else { "" }
    names = "{history.island.name(realm)} {wording.regnal_name(standing.ruler)}"
    "{map_view.swatch(history, realm).text} {standing.lands.size} {names}{war}{hunger}"
  })

  var screen = Screen.showing(history, large)
  expect screen.legend() == legend

  news = history.annals.entries.last_items(19).map(entry => dated(history, entry))
  expect screen.panes().news == news
}

// Returns the number of realms that the legend shows, and any row that follows them.
fn realms_in_legend(edit screen: Screen) -> (Size, Text?) {
  rows = screen.legend()
  history = screen.app.shown()
  swatches = history.world.realms.keys().map(realm => map_view.swatch(history, realm).text)
  shown = rows.count(
    row => swatches.any(swatch => row.strip_prefix("{swatch} ")?.get(0)?.is_digit() == true)
  )
  expect shown > 0
  (shown, rows.get(shown))
}

test "the legend's last line counts the realms that it has no room for" {
  var seven = Screen(years: 170, size: (80, 24))
  expect realms_in_legend(edit seven).0 == 7 and not seven.text().contains("more (r)")

  var small = Screen(years: 140, size: (80, 24), seed: 3)
  expect realms_in_legend(edit small) == (6, some("and 2 more (r)"))

  var roomy = Screen(years: 140, size: (120, 40), seed: 3)
  expect realms_in_legend(edit roomy).0 == 8 and not roomy.text().contains("more (r)")
}

test "at any height, the legend shows or counts every realm" {
  var screen = Screen(years: 140, size: (each(70, 80, 120), each(8..40)), seed: 3)
  screen.press(each("", "a"))
  (shown, next_row) = realms_in_legend(edit screen)
  expect shown == 8 or (shown < 7 and next_row == "and {8 - shown} more (r)")
  expect screen.text().contains("more (r)") == (shown < 8)
}

// ## Sizes

test "below 70 columns, the map is only shown by m" {
  legend = "10 Rosbourne Thyra I war"
  var wide = Screen(years: 170, size: (70, 24))
  expect wide.text().contains("ROSBOURNE") and wide.text().contains(legend)
  expect wide.text().contains("The Wars of Duntor")

  var narrow = Screen(years: 170, size: (69, 24))
  expect not narrow.text().contains("ROSBOURNE") and not narrow.text().contains(legend)
  expect narrow.text().contains("The Wars of Duntor") and narrow.press("m").contains("ROSBOURNE")
}

test "at 80 by 24, the hints and the page of keys are whole" {
  var screen = Screen(years: 170, size: (80, 24))
  for (key, hint) in [
    ("", "r realms"),
    (" ", "r realms"),
    ("r", "its book"),
    (enter, "e handout"),
  ] {
    shown = screen.press(key)
    expect shown.contains(hint) and shown.trim().ends_with("q quit")
  }

  shown = screen.press("?")
  expect ["stop time", "list the realms", "as a handout", "q      quit"].all(
    each => shown.contains(each)
  )
  expect shown.contains("S      save up to the year on the screen")
}

test "any keys can be pressed on a screen of any size" (columns: u8, rows: u8, choices: List<u8>) {
  var screen = Screen(years: 60, size: (columns, rows / 4))
  for choice in choices.first_items(30) {
    listening = screen.session.active_events()
    if listening.is_empty() { break }
    screen.session.send_event(listening[choice % listening.size])
    screen.session.advance(100ms)
    expect screen.frame().columns >= columns
  }
}
