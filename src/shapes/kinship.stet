// Two houses that marry each other for generations, until they fight or become one.
import /src/annals { Evidence }
import /src/atlas { Atlas, Place }
import /src/english { times }
import /src/events { Event }
import /src/plots { Verdict }
import /src/sentences { Sentence, retell, sum_up }

pub fn concerns(a: Place, b: Place, event: Event) -> Bool {
  match event {
    :married(x, _, _, y) | :war(x, y, _) => (x, y) == (a, b) or (x, y) == (b, a)
    :border(seat, x, y, :inheritance) => seat == x and ((x, y) == (a, b) or (x, y) == (b, a))
    :fell(realm, _) => realm == a or realm == b
    else => false
  }
}

fn is_wedding(event: Event) -> Bool { event is :married(_, _, _, _) }

pub fn judge(a: Place, b: Place, evidence: Evidence, island: Atlas) -> Verdict {
  pair = "{island.name(a)} and {island.name(b)}"
  is_over = not evidence.entries.all(entry => is_wedding(entry.event))
  has_fought = evidence.entries.any(entry => entry.event is :war(_, _, _))
  if evidence.entries.any(entry => entry.event is :border(_, _, _, :inheritance)) {
    return Verdict { name: "The Union of {pair}", is_over }
  }

  if evidence.entries.count(entry => is_wedding(entry.event)) < 3 { return Verdict { is_over } }

  Verdict {
    name: "The {if has_fought { "Broken Bond" } else { "Entwined Houses" }} of {pair}",
    is_over,
  }
}

pub fn tell(a: Place, b: Place, evidence: Evidence, island: Atlas) -> List<Sentence> {
  claim every sentence in result { evidence.includes(sentence.evidence) }

  var told = List<Sentence>()
  if evidence.only(is_wedding) is some(weddings) {
    houses = "the houses of {island.name(a)} and {island.name(b)}"
    years = english.listed(weddings.entries.map(entry => "{entry.year}"))
    told.push(
      sum_up(weddings, island, () => "{houses} married {times(weddings.count())}, in {years}")
    )
  }

  if evidence.only(event => not is_wedding(event)) is some(ending) {
    told.push(retell(ending, island))
  }

  told
}
