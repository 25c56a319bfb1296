// A reign that earns its ruler a byname.
import /src/annals { Evidence }
import /src/atlas { Atlas, Place }
import /src/english { counted }
import /src/events { Event, Person }
import /src/plots { Verdict }
import /src/sentences { Sentence, dates, provinces, retell, sum_up }
import /src/wording

pub fn concerns(realm: Place, ruler: Person, event: Event) -> Bool {
  match event {
    :crowned(home, who, _) | :reign_ended(home, who, _) | :built(home, who, _, _) =>
      home == realm and who == ruler
    :border(_, from, to, _) => from == realm or to == realm
    else => false
  }
}

// Leaves out what happened before the coronation in its year, or after the end of the reign.
fn while_reigning(evidence: Evidence) -> Evidence {
  evidence.stretch(event => event is :crowned(_, _, _), event => event is :reign_ended(_, _, _))
    else panic("a reign opens with its coronation")
}

fn is_work(event: Event) -> Bool { event is :built(_, _, _, _) }

fn is_conquest(realm: Place, event: Event) -> Bool {
  event is :border(_, _, to, :conquest) and to == realm
}

fn is_loss(realm: Place, event: Event) -> Bool { event is :border(_, from, _, _) and from == realm }

pub fn judge(realm: Place, ruler: Person, evidence: Evidence, island: Atlas) -> Verdict {
  reign = while_reigning(evidence)
  is_over = reign.last().event is :reign_ended(_, _, _)
  works = reign.entries.count(entry => is_work(entry.event))
  conquests = reign.entries.count(entry => is_conquest(realm, entry.event))
  losses = reign.entries.count(entry => is_loss(realm, entry.event))
  byname = byname(works, conquests, losses, years: reign.last_year() - reign.first_year())
    else return Verdict { is_over }
  Verdict { name: "{wording.regnal_name(ruler)} the {byname}, of {island.name(realm)}", is_over }
}

fn byname(works: Int, conquests: Int, losses: Int, years: Int) -> Text? {
  if conquests >= 7 {
    return if losses >= conquests { "Rash" } else if works >= 2 { "Great" } else { "Conqueror" }
  }

  if works >= 3 { return "Builder" }
  if losses >= conquests + 7 { return "Unlucky" }
  if years >= 65 { "Enduring" } else { none }
}

pub fn tell(realm: Place, ruler: Person, evidence: Evidence, island: Atlas) -> List<Sentence> {
  claim every sentence in result { evidence.includes(sentence.evidence) }

  reign = while_reigning(evidence)
  under = "under {wording.regnal_name(ruler)}, {island.name(realm)}"
  var told = List<Sentence>()
  if reign.only(event => event is :crowned(_, _, _)) is some(coronation) {
    told.push(retell(coronation, island))
  }

  if reign.only(is_work) is some(works) {
    sites = works.entries.filter_map(entry => {
      :built(_, _, work, site) = entry.event else return none
      "the {work.name} at {island.name(site)} in {entry.year}"
    })

    told.push(sum_up(works, island, () => "{under} built {english.listed(sites)}"))
  }

  if reign.only(event => is_conquest(realm, event)) is some(won) {
    told.push(
      sum_up(won, island, () => "{under} conquered {provinces(won)} {dates(won)}", :provinces)
    )
  }

  if reign.only(event => is_loss(realm, event)) is some(lost) {
    told.push(
      sum_up(lost, island, () => "{under} lost {provinces(lost)} {dates(lost)}", :provinces)
    )
  }

  if reign.last().event is :reign_ended(_, _, _) {
    ends = reign.only(event => event is :crowned(_, _, _) | :reign_ended(_, _, _))
      else panic("the reign has ended")
    after = "after {counted(ends.last_year() - ends.first_year(), "year")} on the throne"
    text = "In {ends.last_year()}, {after}, {wording.clause(ends.last(), island)}."
    told.push(Sentence { text, evidence: ends })
  }

  told
}
