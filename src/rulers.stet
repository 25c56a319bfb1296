// The page of a realm's book that has a line for each reign.
import ./annals { Annals, Entry, Evidence }
import ./atlas { Place }
import ./english
import ./events { Event }
import ./sentences { Sentence }
import ./wording

pub fn tell(annals: Annals, realm: Place) -> List<Sentence> {
  claim every sentence in result { annals.backs(sentence.evidence) }

  // Each of the realm's coronations begins just one line, in order, and nothing else begins one.
  claim result.map(sentence => sentence.evidence.entries[0])
    == annals.entries.filter(entry => entry.event is :crowned(home, _, _) and home == realm)

  // No line cites another realm's reign.
  claim every sentence in result {
    every entry in sentence.evidence.entries { entry.event.subject() == realm }
  }

  successions = annals.find(1, annals.year, event => is_succession(realm, event)) else return []
  reigns = successions.split_before(event => event is :crowned(_, _, _))
  told = reigns.map(reign => Sentence { text: describe(reign), evidence: reign })
  prove told.map(sentence => sentence.evidence.entries[0]) == reigns.map(part => part.entries[0])
  proof coronations_are_successions(annals.entries, annals.year, realm)
  told
}

fn is_succession(realm: Place, event: Event) -> Bool {
  event is :crowned(home, _, _) | :reign_ended(home, _, _) and home == realm
}

proof fn coronations_are_successions(entries: [Entry], last: Int, realm: Place) {
  require every entry in entries { 1 <= entry.year <= last }

  claim entries
      .filter(entry => 1 <= entry.year <= last and is_succession(realm, entry.event))
      .filter(entry => entry.event is :crowned(_, _, _))
    == entries.filter(entry => entry.event is :crowned(home, _, _) and home == realm)
}

fn describe(reign: Evidence) -> Text {
  claim reign.entries[0].event is :crowned(_, _, _)

  :crowned(_, ruler, right) = reign.first().event else panic("a reign opens with its coronation")
  (name, first, last) = (wording.titled(ruler), reign.first_year(), reign.last_year())
  :reign_ended(_, _, ending) =
    reign.last().event else return "{name} (since {first}), {right.name}."
  "{name} ({english.span(first, last)}), {right.name}, {wording.how_ended(ruler, ending, last)}."
}
