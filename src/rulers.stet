// The page of a realm's book that has a line for each reign.
import ./annals { Annals, Evidence }
import ./atlas { Place }
import ./english
import ./events { Event }
import ./sentences { Sentence }
import ./wording

pub fn tell(record: Annals, realm: Place) -> List<Sentence> {
  successions = record.find(1, record.year, event => is_succession(realm, event)) else return []
  successions
    .split_before(event => event is :crowned(_, _, _))
    .map(reign => Sentence { text: describe(reign), evidence: reign })
}

fn is_succession(realm: Place, event: Event) -> Bool {
  event is :crowned(home, _, _) | :reign_ended(home, _, _) and home == realm
}

fn describe(reign: Evidence) -> Text {
  :crowned(_, ruler, right) = reign.first().event else panic("a reign opens with its coronation")
  (name, first, last) = (wording.titled(ruler), reign.first_year(), reign.last_year())
  :reign_ended(_, _, ending) =
    reign.last().event else return "{name} (since {first}), {right.name}."
  "{name} ({english.span(first, last)}), {right.name}, {wording.how_ended(ruler, ending, last)}."
}
