// How the chronicler tells that one age has given way to another, and what it calls them.
import ./ages { Age, Temper }
import ./annals { Annals, Evidence }
import ./atlas { Atlas, Place }
import ./english
import ./events { Event }
import ./namesakes
import ./sentences { Sentence, commonest }

// The times are judged by this many of the latest years.
const window = 10

// A new age isn't named until it has gone on for this many years.
const shortest_age = 5

// Good times that end within 25 years were only supposed to be an age. Ask this once it's over.
pub fn was_brief(age: Age) -> Bool { age.temper is :golden | :calm and age.years() < 25 }

// Says whether an event is of the kind that such an age is known for.
pub fn is_hallmark(temper: Temper, event: Event) -> Bool {
  match temper {
    :founding => event is :founded(_, _)
    :golden => event is :bounty(_)
    :calm => event is :married(_, _, _, _) | :built(_, _, _, _) | :born(_, _)
    :hunger => event is :famine(_)
    :war => event is :battle(_, _, _)
    :upheaval => event is :revolted(_, _) | :fell(_, _) | :crowned(_, _, :usurper | :restored)
  }
}

// The counts of events in the window.
data Times { bounties: Int, famines: Int, battles: Int, upsets: Int }

fn Times.new(record: Annals) -> Times {
  recent = record.during(record.year - window + 1, record.year)
  Times {
    bounties: recent.count(entry => is_hallmark(:golden, entry.event)),
    famines: recent.count(entry => is_hallmark(:hunger, entry.event)),
    battles: recent.count(entry => is_hallmark(:war, entry.event)),
    upsets: recent.count(entry => is_hallmark(:upheaval, entry.event)),
  }
}

fn Times.suggest(self) -> Temper? {
  if @upsets >= 5 { return :upheaval }
  if @battles >= 11 { return :war }
  if @famines >= 15 { return :hunger }
  if @bounties >= 12 and @famines <= 5 and @battles <= 4 { return :golden }
  if @famines <= 7 and @battles <= 3 and @upsets <= 1 { :calm } else { none }
}

// It takes less to keep an age going than to begin one.
fn Times.sustain(self, temper: Temper) -> Bool {
  match temper {
    :founding | :calm => false
    :golden => @bounties >= 8 and @battles <= 7
    :hunger => @famines >= 9
    :war => @battles >= 6
    :upheaval => @upsets >= 2
  }
}

// A new age, which began with the first event of its heading's evidence.
pub data Dawn { temper: Temper, heading: Sentence }

// The window never reaches back to the year that the present age was named, so that age keeps all
// the events that it was named for. Nor does it reach into the first ten years, which are the
// founders'.
pub fn new_age(present: Age, record: Annals, island: Atlas) -> Dawn? {
  claim if result is some(dawn) { record.backs(dawn.heading.evidence) }

  if record.year - window < max(present.headings.all[0].year, window) { return none }

  times = Times(record)
  temper = try times.suggest()
  if temper == present.temper or times.sustain(present.temper) { return none }

  evidence =
    try record.find(record.year - window + 1, record.year, event => is_hallmark(temper, event))
  if record.year - evidence.first_year() + 1 < shortest_age { return none }

  Dawn { temper, heading: first_heading(temper, evidence, record, island) }
}

// The evidence is all of the temper's hallmarks.
pub fn first_heading(
  temper: Temper,
  evidence: Evidence,
  record: Annals,
  island: Atlas,
) -> Sentence {
  namesake = namesakes.of(evidence)
  first = evidence.first_year()
  has_fallen = temper is :golden and namesake.presence(first, record.year, record).last() == false
  name = if has_fallen { "{first}" } else { namesake.title(island) }
  Sentence { text: heading_of(temper, name), evidence }
}

fn heading_of(temper: Temper, name: Str) -> Text {
  match temper {
    :founding => "The Age of Founding"
    :golden => "The Golden Age of {name}"
    :calm => "The Quiet Days of {name}"
    :hunger => "The Lean Years of {name}"
    :war => "The Wars of {name}"
    :upheaval => "The Troubles of {name}"
  }
}

// Returns the realm that the most of these events befell, or that won the most.
pub fn foremost(evidence: Evidence) -> Place {
  commonest(evidence, event => event.subject()) else panic("evidence is never empty")
}

// Returns a better heading for an age that has just ended, if there is one.
pub fn hindsight(age: Age, next: Age, record: Annals, island: Atlas) -> Sentence? {
  claim if result is some(heading) { record.backs(heading.evidence) }

  realm = island.name(foremost(age.headings.all[0].name.evidence))
  hallmarks = try record.find(age.first, age.last, event => is_hallmark(age.temper, event))
  if was_brief(age) {
    text = match (age.temper, next.temper) {
      (:golden, :hunger | :calm) => "The Brief Summer of {realm}"
      (:golden, _) => "The False Dawn of {realm}"
      (_, :war | :upheaval) => return lull(age, next, record)
      else => return without_namesake(age, hallmarks, record)
    }

    return Sentence { text, evidence: turning(age, next, record) }
  }

  match age.temper {
    :founding => Sentence {
      text: "The Age of the {english.capitalized(english.number(hallmarks.count()))} Crowns",
      evidence: hallmarks,
    }
    :golden => without_namesake(age, hallmarks, record)
    :calm => outcome_of_calm(age, hallmarks) else without_namesake(age, hallmarks, record)
    :hunger if hallmarks.count() >= 60 => Sentence {
      text: "The Great Hunger of {hallmarks.first_year()}",
      evidence: hallmarks,
    }
    :hunger => none
    :war | :upheaval => outcome_of_strife(age, record, island)
  }
}

// It quotes the next age's heading, so it rests on that one's events as well as its own.
fn lull(age: Age, next: Age, record: Annals) -> Sentence {
  claim record.backs(result.evidence)
  claim if record.backs(next.headings.latest().name.evidence) {
    result.evidence.includes(next.headings.latest().name.evidence)
  }

  quoted = next.headings.latest().name
  Sentence {
    text: "The Lull before the {quoted.text.trim_prefix("The ")}",
    evidence: record.union(turning(age, next, record), quoted.evidence),
  }
}

// Returns the events that made an age what it was, along with those that ended it.
pub fn turning(age: Age, next: Age, record: Annals) -> Evidence {
  record.find(
    age.first,
    next.first,
    event => is_hallmark(age.temper, event) or is_hallmark(next.temper, event),
  ) else panic("an age begins with one of its hallmarks")
}

// Good times are named for their first year if their realm or ruler was there for less than half of
// them. That's no change for a golden age that has had that name from the start.
fn without_namesake(age: Age, hallmarks: Evidence, record: Annals) -> Sentence? {
  namesake = namesakes.of(age.headings.all[0].name.evidence)
  years_there = namesake.presence(age.first, age.last, record).count(is_there => is_there)
  if 2 * years_there >= age.years() { return none }
  Sentence { text: heading_of(age.temper, "{age.first}"), evidence: hallmarks }
}

// A long calm outlives the ruler that it was named for.
fn outcome_of_calm(age: Age, hallmarks: Evidence) -> Sentence? {
  if hallmarks.only(event => event is :built(_, _, _, _)) is some(works) and works.count() >= 5 {
    return Sentence { text: "The Age of Builders", evidence: works }
  }

  if age.years() < 40 { return none }
  Sentence { text: "The Long Calm", evidence: hallmarks }
}

fn outcome_of_strife(age: Age, record: Annals, island: Atlas) -> Sentence? {
  if record.find(age.first, age.last, event => event is :border(_, _, _, :conquest)) is some(all) {
    victor = foremost(all)
    if all.only(event => event.subject() == victor) is some(won) and won.count() >= 8 {
      return Sentence { text: "The Conquests of {island.name(victor)}", evidence: won }
    }
  }

  if record.find(age.first, age.last, event => event is :fell(_, _)) is some(falls) {
    crowns = sentences.tally(falls.entries, :realms)
    text = "The Fall of {english.capitalized(english.number(crowns))} Crowns"
    if crowns >= 3 { return Sentence { text, evidence: falls } }
  }

  revolts = try record.find(age.first, age.last, event => event is :revolted(_, _))
  if revolts.count() < 3 { return none }
  Sentence { text: "The Sundering of {revolts.first_year()}", evidence: revolts }
}
