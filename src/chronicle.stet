// What the chronicler has made of the annals so far. It reads them once a year, and is shown
// nothing else but the names on the map.
import ./ages { Ages }
import ./annals { Annals }
import ./atlas { Atlas }
import ./episodes { Episodes }
import ./headings
import ./sentences { Title }
import ./tempers { Dawn }

pub type Chronicle { pub readonly ages: Ages, pub readonly episodes: Episodes }

pub spec fn Chronicle.rests_on(self, record: Annals) -> Bool {
  (every age in @ages.all { age.headings.rest_on(record) })
    and every episode in @episodes.all { episode.titles.rest_on(record) }
}

// A change of mind only adds a title, which has this year's date and cites recorded events.
pub spec fn Chronicle.only_adds_to(self, earlier: Chronicle, record: Annals) -> Bool {
  @ages.only_add_to(earlier.ages, record)
    and episodes.only_add_to(@episodes.all, earlier.episodes.all, record)
}

// The annals have just their first year, in which the realms were founded.
pub fn Chronicle.new(record: Annals, island: Atlas) -> Chronicle {
  require record.year == 1

  claim result.year() == 1 and result.rests_on(record)

  foundings = record.find(1, 1, event => tempers.is_hallmark(:founding, event))
    else panic("a world begins with its realms")
  name = headings.at_dawn(Dawn { temper: :founding, hallmarks: foundings }, record, island)
  var episodes = Episodes()
  episodes.read_year(record, island)
  Chronicle { ages: Ages(Title { year: 1, name }), episodes }
}

// The last year that it has read.
pub fn Chronicle.year(self) -> Int { @ages.last_year() }

pub fn Chronicle.read_year(edit self, record: Annals, island: Atlas) uses nothing {
  require record.year == @year() + 1

  claim @year() == record.year

  claim @only_adds_to(old self, record)

  @episodes.read_year(record, island)
  @ages.add_year()
  dawn = tempers.new_age(@ages.present(), record) else return
  ended = @ages.all.size - 1
  heading = Title { year: record.year, name: headings.at_dawn(dawn, record, island) }
  @ages.begin(dawn.hallmarks.first_year(), dawn.temper, heading)
  if headings.in_hindsight(@ages.all[ended], @ages.present(), record, island) is some(name) {
    @ages.revise(ended, Title { year: record.year, name })
  }
}

// The chronicle that comes of reading the annals a year at a time, and seeing no later year.
pub spec fn written_from(record: Annals, island: Atlas) -> Chronicle? {
  decreases record.year

  if record.year <= 1 { return begun(record, island) }
  continued(try written_from(record.previous(), island), record, island)
}

// These two never run. They let a claim call the real code, and to a proof they're none if it
// panics.
fn begun(record: Annals, island: Atlas) -> Chronicle? { Chronicle(record, island) }

fn continued(chronicle: Chronicle, record: Annals, island: Atlas) -> Chronicle? {
  if record.year != chronicle.year() + 1 { return none }
  var next = copy chronicle
  next.read_year(record, island)
  next
}

pub proof fn still_rests_on(chronicle: Chronicle, earlier: Chronicle, record: Annals) {
  require earlier.rests_on(record.previous()) and chronicle.only_adds_to(earlier, record)

  claim chronicle.rests_on(record)
}
