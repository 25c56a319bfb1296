// People and events that several modules' tests share.
import ./annals { Annals, Entry }
import ./atlas { Atlas, Place }
import ./chronicle { Chronicle }
import ./fate
import ./events { Event, Person }
import ./history { History }
import ./wording

pub const ada = Person { name: "Ada", number: 1, sex: :woman, born: -20, nature: :steady }
pub const bors = Person { name: "Bors", number: 1, sex: :man, born: -20, nature: :bold }

// Ada rules realm 0, which has the even provinces, and Bors rules realm 1, which has the odd ones.
pub fn founding() -> List<Event> {
  [
    :founded(0, atlas.all_places().filter(place => place % 2 == 0)),
    :crowned(0, ada, :founder),
    :founded(1, atlas.all_places().filter(place => place % 2 == 1)),
    :crowned(1, bors, :founder),
  ]
}

// The province breaks away from realm 0, and becomes a realm.
pub fn rise(seat: Place, ruler: Person = bors) -> List<Event> {
  [:revolted(seat, 0), :border(seat, 0, seat, :revolt), :crowned(seat, ruler, :rebel)]
}

// Realm 0 takes it back.
pub fn fall(seat: Place, ruler: Person = bors) -> List<Event> {
  [:reign_ended(seat, ruler, :deposed), :border(seat, seat, 0, :conquest), :fell(seat, 0)]
}

// Events that are made up for a test happen on world 1's island.
pub const sample_island: Atlas = fate.invent_island(1)

// Returns the history that has these events in year 1, year 2 and so on.
pub fn history_of(years: [List<Event>]) -> History { history.replay(1, sample_island, years) }

// Writes realm 0 of that island as A, realm 1 as B and province 2 as C.
pub fn plain(text: Str) -> Text {
  text
    .replace(sample_island.name(0), "A")
    .replace(sample_island.name(1), "B")
    .replace(sample_island.name(2), "C")
}

pub fn run(seed: u32, years: Int) -> History {
  var history = History(seed)
  while history.year() < years { history.advance() }
  history
}

pub fn place(history: History, name: Str) -> Place {
  atlas.all_places().first_where(each => history.island.name(each) == name)
    else panic("there's no {name}")
}

// Returns an event as the annals show it.
pub fn dated(history: History, entry: Entry) -> Text {
  "{entry.year} {wording.describe(entry, history.island)}"
}

// A chronicler who is fed events directly, which needn't obey the rules of the world.
pub data Scribe { annals: Annals, chronicle: Chronicle }

pub fn Scribe.new() -> Scribe {
  var annals = Annals()
  annals.add_year(founding())
  Scribe { chronicle: Chronicle(annals, sample_island), annals }
}

// The same events happen in each of the years.
pub fn Scribe.live(edit self, years: Int, happened: [Event]) {
  for _ in 0..years {
    @annals.add_year(happened)
    @chronicle.read_year(@annals, sample_island)
  }
}

// Each item has an age's years, and every heading that it has had.
pub fn Scribe.ages(self) -> List<Text> {
  @chronicle.ages.all.map(age => {
    headings = age.headings.all.map(title => "{title.name.text} ({title.year})")
    plain("{age.first}-{age.last} {headings.join(", ")}")
  })
}

// Each item has an episode's years, and every name that it has had.
pub fn Scribe.episodes(self) -> List<Text> {
  @chronicle.episodes.all.map(episode => {
    names = episode.titles.all.map(title => title.name.text).join(" > ")
    ending = if episode.thread.is_over { "{episode.thread.last}" } else { "" }
    plain("{episode.thread.first}-{ending} {names}")
  })
}
