// One world from its first year to its latest: the island, the annals and all that follows from
// them.
import ./annals { Annals, Entry }
import ./atlas { Atlas, Place }
import ./borders
import ./chronicle { Chronicle, still_rests_on, written_from }
import ./events { Event }
import ./fate
import ./world { World, left_by, owner_is_holder }

pub type History {
  pub readonly seed: u32,
  pub readonly island: Atlas,
  pub readonly annals: Annals,
  pub readonly world: World,
  pub readonly chronicle: Chronicle,
}
  // The ages reach exactly to the last year that has passed.
  claim @chronicle.year() == @annals.year

  // No heading or title, whether it stands or is struck out, cites an event that came after it.
  claim @chronicle.rests_on(@annals)

  // The chronicle follows from the annals so far, and from nothing else.
  claim written_from(@annals, @island) == some(@chronicle)

  // So does how the realms stand.
  claim left_by(@annals, @world)

// A new history is in year 1, with its realms just founded.
pub fn History.new(seed: u32) -> History {
  claim result.seed == seed and result.year() == 1

  island = fate.invent_island(seed)
  begin(seed, island, fate.decide_year(seed, 1, island, World())) catch _ {
    panic("the rules found a whole world")
  }
}

// Fails if the events don't share out the island among ruled realms.
fn begin(seed: u32, island: Atlas, founding: [Event]) -> History {
  claim if succeeds {
    result.seed == seed
      and result.island == island
      and result.year() == 1
      and result.annals.has_years([founding])
  }

  var world = World(), annals = Annals()
  world.pass_year(1, founding)
  annals.add_year(founding)
  History { seed, island, chronicle: Chronicle(annals, island), annals, world }
}

// `years` has the events of year 1, then those of year 2, and so on. Fails if they can't have
// happened.
pub fn replay(seed: u32, island: Atlas, years: [List<Event>]) -> History {
  claim if succeeds {
    result.seed == seed and result.island == island and result.annals.has_years(years)
  }

  // A failure leaves these partway through a year, so they're only a History once all have passed.
  var History { annals, world, chronicle, .. } = take begin(seed, island, years.first() else [])
  for happened in years[1..] {
    invariant chronicle.year() == annals.year and chronicle.rests_on(annals)
    invariant written_from(annals, island) == some(chronicle)
    invariant left_by(annals, world)

    world.pass_year(annals.year + 1, happened)
    annals.add_year(happened)
    spec earlier = chronicle
    chronicle.read_year(annals, island)
    proof still_rests_on(chronicle, earlier, annals)
  }

  History { seed, island, annals, world, chronicle }
}

pub fn History.year(self) -> Size { @annals.year }

// Says whether this is the same world in the same year or an earlier one, with just the events
// that `later` has of the years up to that.
pub spec fn History.is_start_of(self, later: History) -> Bool {
  @seed == later.seed
    and @island == later.island
    and @year() <= later.year()
    and @annals.entries == later.annals.up_to(@year())
}

pub fn History.advance(edit self) {
  claim @year() == old @year() + 1 and (old self).is_start_of(self)
  claim @chronicle.only_adds_to(old @chronicle, @annals)

  @add_year(fate.decide_year(@seed, @year() + 1, @island, @world))
}

// Returns the map and the chronicle as they stood in that year. They're made again from the start,
// by a chronicler who is never shown the years after it.
pub fn History.as_of(self, year: Int) -> History {
  require 1 <= year <= @year()

  claim result.year() == year and result.is_start_of(self)

  var recalled = begin(@seed, @island, @annals.events_of(1)) catch _ {
    panic("what has happened can happen again")
  }

  while recalled.year() < year {
    invariant recalled.year() <= year and recalled.is_start_of(self)

    recalled.relive_year(self)
  }

  recalled
}

// Takes the next year's events from a later year of the same history.
pub fn History.relive_year(edit self, later: History) {
  require @year() < later.year()
  proved require @is_start_of(later)

  claim @year() == old @year() + 1 and @is_start_of(later)

  @add_year(later.annals.events_of(@year() + 1))
}

fn History.add_year(edit self, happened: [Event]) {
  // Whatever the chronicler makes of the year, the annals get its events and no other change.
  claim @seed == old @seed and @island == old @island and @year() == old @year() + 1
  claim @annals.entries
    == old @annals.entries + happened.map(event => Entry { year: @annals.year, event })

  @world.pass_year(@year() + 1, happened) catch _ { panic("the year's events fit those before") }
  @annals.add_year(happened)
  @chronicle.read_year(@annals, @island)
  proof still_rests_on(@chronicle, old @chronicle, @annals)
}

// Going back to a year gives the annals, the realms and the chronicle that there were then,
// whatever has happened since.
pub proof fn the_past_is_as_it_was(then: History, now: History) {
  require then.is_start_of(now)

  claim if now.as_of(then.year()) returns recalled { identical(recalled, then) }
}

// A history is still the start of what comes of it after any number of calls of `advance`.
pub proof fn the_start_of_a_start(first: History, second: History, third: History) {
  require first.is_start_of(second) and second.is_start_of(third)

  claim first.is_start_of(third)

  annals.cuts_combine(third.annals.entries, first.year(), second.year())
}

// No province has changed hands without an event, and every such event has been carried out.
pub proof fn each_border_is_in_the_annals(history: History, place: Place) {
  claim history.world.owner(place) == borders.holder(place, place, history.annals.events())

  owner_is_holder(history.annals, history.world, place)
}
