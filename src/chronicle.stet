// What the chronicler has made of the annals so far. It reads them once a year, and is shown
// nothing else but the names on the map.
import ./ages { Ages }
import ./annals { Annals }
import ./atlas { Atlas }
import ./episodes { Episodes }
import ./headings
import ./sentences { Title }
import ./tempers { Dawn }

pub type Chronicle { pub readonly ages: Ages, pub readonly episodes: Episodes }

pub spec fn Chronicle.rests_on(self, annals: Annals) -> Bool {
  (every age in @ages.all { age.headings.rest_on(annals) })
    and every episode in @episodes.all { episode.titles.rest_on(annals) }
}

// A change of mind only adds a title, which has this year's date and cites recorded events.
pub spec fn Chronicle.only_adds_to(self, earlier: Chronicle, annals: Annals) -> Bool {
  @ages.only_add_to(earlier.ages, annals)
    and episodes.only_add_to(@episodes.all, earlier.episodes.all, annals)
}

// The annals have just their first year, in which the realms were founded.
pub fn Chronicle.new(annals: Annals, island: Atlas) -> Chronicle {
  require annals.year == 1

  claim result.year() == 1 and result.rests_on(annals)

  foundings = annals.find(1, 1, event => tempers.is_hallmark(:founding, event))
    else panic("a world begins with its realms")
  name = headings.at_dawn(Dawn { temper: :founding, hallmarks: foundings }, annals, island)
  var episodes = Episodes()
  episodes.read_year(annals, island)
  Chronicle { ages: Ages(Title { year: 1, name }), episodes }
}

// The last year that it has read.
pub fn Chronicle.year(self) -> Int { @ages.last_year() }

pub fn Chronicle.read_year(edit self, annals: Annals, island: Atlas) uses nothing {
  require annals.year == @year() + 1

  claim @year() == annals.year

  claim @only_adds_to(old self, annals)

  @episodes.read_year(annals, island)
  @ages.add_year()
  dawn = tempers.new_age(@ages.present(), annals) else return
  ended = @ages.all.size - 1
  heading = Title { year: annals.year, name: headings.at_dawn(dawn, annals, island) }
  @ages.begin(dawn.hallmarks.first_year(), dawn.temper, heading)
  if headings.in_hindsight(@ages.all[ended], @ages.present(), annals, island) is some(name) {
    @ages.revise(ended, Title { year: annals.year, name })
  }
}

// The chronicle that comes of reading the annals a year at a time, and seeing no later year.
pub spec fn written_from(annals: Annals, island: Atlas) -> Chronicle? {
  decreases annals.year

  if annals.year <= 1 { return begun(annals, island) }
  continued(try written_from(annals.previous(), island), annals, island)
}

// These two never run. They let a claim call the real code, and to a proof they're none if it
// panics.
fn begun(annals: Annals, island: Atlas) -> Chronicle? { Chronicle(annals, island) }

fn continued(chronicle: Chronicle, annals: Annals, island: Atlas) -> Chronicle? {
  if annals.year != chronicle.year() + 1 { return none }
  var next = copy chronicle
  next.read_year(annals, island)
  next
}

pub proof fn still_rests_on(chronicle: Chronicle, earlier: Chronicle, annals: Annals) {
  require earlier.rests_on(annals.previous()) and chronicle.only_adds_to(earlier, annals)

  claim chronicle.rests_on(annals)
}
