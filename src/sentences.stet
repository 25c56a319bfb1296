// What the chronicler writes. There's no way to write anything without evidence.
import ./annals { Evidence }
import ./atlas { Place }
import ./events { Event }

pub data Sentence { text: Text, evidence: Evidence }

// A name for an age or an episode, with the year that it was given and the events known then.
pub data Title { year: Int, name: Sentence }

// The names that something has had, with the oldest first.
pub type Titles { pub readonly all: List<Title> }
  claim @all.size > 0

pub fn Titles.new(take first: Title) -> Titles {
  claim result.all == [first]

  Titles { all: [first] }
}

pub fn Titles.latest(self) -> read Title { @all[@all.size - 1] }

pub fn Titles.former(self) -> [Title] { @all[..@all.size - 1] }

// A change of mind is added to the earlier names, and never replaces one.
pub fn Titles.revise(edit self, title: Title) {
  claim @all
    == if title.name.text == (old self).latest().name.text { old @all } else { old @all + [title] }

  if title.name.text != @latest().name.text { @all.push(title) }
}

// Returns the place that the most events name, or the earliest of several that tie.
pub fn commonest(evidence: Evidence, place_in: fn(Event) -> Place?) -> Place? {
  var counts = Map<Place, Int>()
  for entry in evidence.entries {
    if place_in(entry.event) is some(place) { counts.increment(place) }
  }

  counts.keys().max_by(place => counts[place])
}
