// How the chronicler tells that one age has given way to another.
import ./ages { Age, Temper }
import ./annals { Annals, Evidence }
import ./events { Event }

// The times are judged by this many of the latest years.
const window = 10

// A new age isn't named until it has gone on for this many years.
const shortest_age = 5

// Good times that end within 25 years were only supposed to be an age. Ask this once it's over.
pub fn was_brief(age: Age) -> Bool { age.temper is :golden | :calm and age.years() < 25 }

// Says whether an event is of the kind that such an age is known for.
pub fn is_hallmark(temper: Temper, event: Event) -> Bool {
  match temper {
    :founding => event is :founded(_, _)
    :golden => event is :bounty(_)
    :calm => event is :married(_, _, _, _) | :built(_, _, _, _) | :born(_, _)
    :hunger => event is :famine(_)
    :war => event is :battle(_, _, _)
    :upheaval => event is :revolted(_, _) | :fell(_, _) | :crowned(_, _, :usurper | :restored)
  }
}

// The counts of events in the window.
data Times { bounties: Int, famines: Int, battles: Int, upsets: Int }

fn Times.new(annals: Annals) -> Times {
  recent = annals.during(annals.year - window + 1, annals.year)
  Times {
    bounties: recent.count(entry => is_hallmark(:golden, entry.event)),
    famines: recent.count(entry => is_hallmark(:hunger, entry.event)),
    battles: recent.count(entry => is_hallmark(:war, entry.event)),
    upsets: recent.count(entry => is_hallmark(:upheaval, entry.event)),
  }
}

fn Times.suggest(self) -> Temper? {
  if @upsets >= 5 { return :upheaval }
  if @battles >= 11 { return :war }
  if @famines >= 15 { return :hunger }
  if @bounties >= 12 and @famines <= 5 and @battles <= 4 { return :golden }
  if @famines <= 7 and @battles <= 3 and @upsets <= 1 { :calm } else { none }
}

// It takes less to keep an age going than to begin one.
fn Times.sustain(self, temper: Temper) -> Bool {
  match temper {
    :founding | :calm => false
    :golden => @bounties >= 8 and @battles <= 7
    :hunger => @famines >= 9
    :war => @battles >= 6
    :upheaval => @upsets >= 2
  }
}

// A new age, with all of its hallmarks so far. It began with the first of them.
pub data Dawn { temper: Temper, hallmarks: Evidence }

// The window never reaches back to the year that the present age was named, so that age keeps all
// the events that it was named for. Nor does it reach into the first ten years, which are the
// founders'.
pub fn new_age(present: Age, annals: Annals) -> Dawn? {
  claim if result is some(dawn) { annals.backs(dawn.hallmarks) }

  if annals.year - window < max(present.headings.all[0].year, window) { return none }

  times = Times(annals)
  temper = try times.suggest()
  if temper == present.temper or times.sustain(present.temper) { return none }

  hallmarks =
    try annals.find(annals.year - window + 1, annals.year, event => is_hallmark(temper, event))
  if annals.year - hallmarks.first_year() + 1 < shortest_age { return none }

  Dawn { temper, hallmarks }
}

// Returns the events that made an age what it was, along with those that ended it.
pub fn turning(age: Age, next: Age, annals: Annals) -> Evidence {
  annals.find(
    age.first,
    next.first,
    event => is_hallmark(age.temper, event) or is_hallmark(next.temper, event),
  ) else panic("an age begins with one of its hallmarks")
}
