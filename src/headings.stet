// What the chronicler calls an age. `at_dawn` chooses its first heading, and `in_hindsight` chooses
// any that replaces it. The functions below those each offer one heading.
import ./ages { Age, Temper }
import ./annals { Annals, Evidence }
import ./atlas { Atlas }
import ./english
import ./namesakes { Namesake }
import ./sentences { Sentence }
import ./tempers { Dawn }

// An age is named for its realm or ruler, but a golden age isn't named for a realm that has fallen.
pub fn at_dawn(dawn: Dawn, annals: Annals, island: Atlas) -> Sentence {
  claim result.evidence == dawn.hallmarks

  namesake = namesakes.of(dawn.hallmarks)
  first = dawn.hallmarks.first_year()
  if dawn.temper is :golden and namesake.has_gone(first, annals.year, annals) {
    return named_for("{first}", dawn.temper, dawn.hallmarks)
  }

  named_for(namesake.title(island), dawn.temper, dawn.hallmarks)
}

// Returns a better heading for an age that has just ended, if there is one. Where several are
// joined by `else`, the first that fits wins.
pub fn in_hindsight(age: Age, next: Age, annals: Annals, island: Atlas) -> Sentence? {
  claim if result is some(heading) { annals.backs(heading.evidence) }

  hallmarks = try annals.find(age.first, age.last, event => tempers.is_hallmark(age.temper, event))
  earned: Sentence? = match age.temper {
    :founding => age_of_crowns(hallmarks)
    :golden if tempers.was_brief(age) => brief_golden_age(age, next, annals, island)
    :golden => none
    :calm if tempers.was_brief(age) => lull(age, next, annals)
    :calm => age_of_builders(hallmarks) else long_calm(age, hallmarks)
    :hunger => great_hunger(hallmarks)
    :war | :upheaval =>
      conquests(age, annals, island) else fall_of_crowns(age, annals) else sundering(age, annals)
  }

  earned else without_namesake(age, hallmarks, annals)
}

// The usual heading for an age of that temper. `name` is that of a realm or a ruler, or a year.
fn named_for(name: Str, temper: Temper, hallmarks: Evidence) -> Sentence {
  text: Text = match temper {
    :founding => "The Age of Founding"
    :golden => "The Golden Age of {name}"
    :calm => "The Quiet Days of {name}"
    :hunger => "The Lean Years of {name}"
    :war => "The Wars of {name}"
    :upheaval => "The Troubles of {name}"
  }

  Sentence { text, evidence: hallmarks }
}

// Returns the realm or the ruler that the age's first events pointed to.
fn namesake_of(age: Age) -> Namesake { namesakes.of(age.headings.all[0].name.evidence) }

fn age_of_crowns(foundings: Evidence) -> Sentence {
  crowns = english.capitalized(english.number(foundings.count()))
  Sentence { text: "The Age of the {crowns} Crowns", evidence: foundings }
}

fn brief_golden_age(age: Age, next: Age, annals: Annals, island: Atlas) -> Sentence {
  verdict = if next.temper is :hunger | :calm { "Brief Summer" } else { "False Dawn" }
  Sentence {
    text: "The {verdict} of {namesake_of(age).title(island)}",
    evidence: tempers.turning(age, next, annals),
  }
}

// It quotes the next age's heading, so it rests on that one's events as well as its own.
fn lull(age: Age, next: Age, annals: Annals) -> Sentence? {
  claim if result is some(heading) { annals.backs(heading.evidence) }
  claim if result is some(heading) and annals.backs(next.headings.latest().name.evidence) {
    heading.evidence.includes(next.headings.latest().name.evidence)
  }

  if next.temper is not :war | :upheaval { return none }

  quoted = next.headings.latest().name
  Sentence {
    text: "The Lull before the {quoted.text.trim_prefix("The ")}",
    evidence: annals.union(tempers.turning(age, next, annals), quoted.evidence),
  }
}

fn age_of_builders(hallmarks: Evidence) -> Sentence? {
  works = try hallmarks.only(event => event is :built(_, _, _, _))
  if works.count() < 5 { return none }
  Sentence { text: "The Age of Builders", evidence: works }
}

// A long calm outlives the ruler that it was named for.
fn long_calm(age: Age, hallmarks: Evidence) -> Sentence? {
  if age.years() < 40 { return none }
  Sentence { text: "The Long Calm", evidence: hallmarks }
}

fn great_hunger(famines: Evidence) -> Sentence? {
  if famines.count() < 60 { return none }
  Sentence { text: "The Great Hunger of {famines.first_year()}", evidence: famines }
}

fn conquests(age: Age, annals: Annals, island: Atlas) -> Sentence? {
  all = try annals.find(age.first, age.last, event => event is :border(_, _, _, :conquest))
  victor = sentences.foremost(all)
  won = try all.only(event => event.subject() == victor)
  if won.count() < 8 { return none }
  Sentence { text: "The Conquests of {island.name(victor)}", evidence: won }
}

fn fall_of_crowns(age: Age, annals: Annals) -> Sentence? {
  falls = try annals.find(age.first, age.last, event => event is :fell(_, _))
  crowns = sentences.tally(falls.entries, :realms)
  if crowns < 3 { return none }
  Sentence {
    text: "The Fall of {english.capitalized(english.number(crowns))} Crowns",
    evidence: falls,
  }
}

fn sundering(age: Age, annals: Annals) -> Sentence? {
  revolts = try annals.find(age.first, age.last, event => event is :revolted(_, _))
  if revolts.count() < 3 { return none }
  Sentence { text: "The Sundering of {revolts.first_year()}", evidence: revolts }
}

// Good times are named for their first year if their realm or ruler was there for less than half of
// them. That's no change for a golden age that has had that name from the start.
fn without_namesake(age: Age, hallmarks: Evidence, annals: Annals) -> Sentence? {
  if age.temper is not :golden | :calm { return none }
  if 2 * namesake_of(age).years_there(age.first, age.last, annals) >= age.years() { return none }
  named_for("{age.first}", age.temper, hallmarks)
}
