import ./ledger
import ./samples { fall, rise }

fn texts(history: History) -> List<Text> { listings(history).map(listing => listing.text) }

test "world 7 has seven standing realms and four fallen ones in year 170" {
  expect texts(samples.run(7, 170)) == [
    "Rosbourne, ten provinces",
    "Drayux, seven provinces",
    "Thorngard, six provinces",
    "Karmere, five provinces",
    "Eldmarch, five provinces",
    "Zanwick, four provinces",
    "Verney, three provinces",
    "Duntor, fell in 150",
    "Wyrlow, fell in 145",
    "Uleth, fell in 75",
    "Alddale, fell in 43",
  ]
}

test "realms that fell in one year are alphabetical, and one that fell twice has its latest fall" {
  (first, second) = each((Place(2), Place(4)), (Place(4), Place(2)))
  history = samples.history_of([
    samples.founding(),
    rise(6) + fall(6) + rise(8) + fall(8),
    rise(first) + rise(second) + fall(first) + fall(second),
    rise(6) + fall(6) + rise(8),
  ])
  island = history.island
  expect texts(history)[2..]
    == ["{island.name(8)}, one province", "{island.name(6)}, fell in 4"]
      + ["{island.name(2)}, fell in 3", "{island.name(4)}, fell in 3"].sorted()
}

test "each realm that has stood is listed once, in order" (seed: u32, years: u8) {
  history = samples.run(seed, 4 * Int(years))
  (listed, standing) = (listings(history), ledger.standings(history))
  arisen = history.annals.entries
    .filter(entry => entry.event is :founded(_, _) | :revolted(_, _))
    .map(entry => entry.event.subject())
  expect listed.map(listing => listing.realm).sorted() == Set.of(arisen).keys().sorted()

  for at, each in standing {
    lands = english.counted(each.lands.size, "province")
    expect listed[at].text == "{history.island.name(each.realm)}, {lands}"
  }

  var order = List<(Int, Text)>()
  for listing in listed[standing.size..] {
    end = history.annals.entries.last_where(
      entry => entry.event is :fell(realm, _) and realm == listing.realm
    ) else panic("{listing.text} never fell")
    expect listing.text == "{history.island.name(listing.realm)}, fell in {end.year}"
    order.push((-end.year, listing.text))
  }

  expect order.is_sorted()
}
