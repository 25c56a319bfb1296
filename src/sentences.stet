// What the chronicler writes. There's no way to write anything without evidence.
import ./annals { Annals, Entry, Evidence }
import ./atlas { Atlas, Place }
import ./english
import ./events { Event }
import ./wording

pub data Sentence { text: Text, evidence: Evidence }

// A name for an age or an episode, with the year that it was given and the events known then.
pub data Title { year: Int, name: Sentence }

// The names that something has had, with the oldest first.
pub type Titles { pub readonly all: List<Title> }
  claim @all.size > 0

pub fn Titles.new(take first: Title) -> Titles {
  claim result.all == [first]

  Titles { all: [first] }
}

pub fn Titles.latest(self) -> read Title { @all[@all.size - 1] }

// A change of mind is added to the earlier names, and never replaces one.
pub spec fn Titles.followed_by(self, title: Title) -> [Title] {
  if title.name.text == @all[@all.size - 1].name.text { @all } else { @all + [title] }
}

pub fn Titles.revise(edit self, title: Title) {
  claim @all == (old self).followed_by(title)

  if title.name.text != @latest().name.text { @all.push(title) }
}

// Says whether these are the earlier titles, unchanged, and then only ones that were given in the
// latest year of the annals, for events that are in them.
pub spec fn Titles.only_add_to(self, earlier: [Title], annals: Annals) -> Bool {
  earlier.is_prefix_of(@all) and every i in earlier.size..@all.size {
    @all[i].year == annals.year and annals.backs(@all[i].name.evidence)
  }
}

// Says whether each title cites only events that had been recorded when it was given.
pub spec fn Titles.rest_on(self, annals: Annals) -> Bool {
  every title in @all {
    title.year <= annals.year
      and annals.backs(title.name.evidence)
      and every entry in title.name.evidence.entries { entry.year <= title.year }
  }
}

// Returns the place that the most events name, or the earliest of several that tie.
pub fn commonest(evidence: Evidence, place_in: fn(Event) -> Place?) -> Place? {
  var counts = Map<Place, Int>()
  for entry in evidence.entries {
    if place_in(entry.event) is some(place) { counts.increment(place) }
  }

  counts.keys().max_by(place => counts[place])
}

// Returns the realm that the most of these events befell, or that won the most.
pub fn foremost(evidence: Evidence) -> Place {
  commonest(evidence, event => event.subject()) else panic("evidence is never empty")
}

// Returns "in 12" or "between 12 and 30".
pub fn dates(evidence: Evidence) -> Text {
  (first, last) = (evidence.first_year(), evidence.last_year())
  if first == last { "in {first}" } else { "between {first} and {last}" }
}

// Tells the events one by one.
pub fn retell(evidence: Evidence, island: Atlas) -> Sentence {
  years = evidence.entries.group_by(entry => entry.year).map((year, entries) => {
    "{year}, {entries.map(entry => wording.clause(entry, island)).join(", and ")}"
  })

  Sentence { text: "In {years.join("; in ")}.", evidence }
}

// What a sentence counts. One province can change hands many times, and one realm can fall again.
pub type Unit = events | provinces | realms

pub fn tally(entries: [Entry], unit: Unit) -> Size {
  match unit {
    :events => entries.size
    :provinces => Set.of(entries.filter_map(entry => entry.event.province())).size
    :realms => Set.of(entries.map(entry => entry.event.subject())).size
  }
}

// Returns "five provinces", or "five different provinces" if some of them moved more than once.
pub fn provinces(changes: Evidence) -> Text {
  count = tally(changes.entries, :provinces)
  english.counted(count, if count < changes.count() { "different province" } else { "province" })
}

// Sums up the events with `summary`, unless there's just one thing to count. Then they're told as
// they were.
pub fn sum_up(
  evidence: Evidence,
  island: Atlas,
  summary: fn() -> Text,
  unit: Unit = :events,
) -> Sentence {
  if tally(evidence.entries, unit) == 1 { return retell(evidence, island) }
  Sentence { text: "{english.capitalized(summary())}.", evidence }
}

// Returns "three of them" or "all of them", or none if there are too few to be worth a remark.
pub fn share(evidence: Evidence, wanted: fn(Event) -> Bool, unit: Unit = :events) -> Text? {
  count = tally(evidence.entries.filter(entry => wanted(entry.event)), unit)
  if count < 2 { return none }
  if count < tally(evidence.entries, unit) { return "{english.number(count)} of them" }
  if count == 2 { "both of them" } else { "all of them" }
}

// Returns a remark such as ", three of them in Vael", or nothing if there's no share.
pub fn aside(part: Text?, link: Str, realm: Str) -> Text {
  if part is some(amount) { ", {amount} {link} {realm}" } else { "" }
}
