// A throne that nobody keeps for long.
import /src/annals { Evidence }
import /src/atlas { Atlas, Place }
import /src/english { capitalized, number }
import /src/events { Event }
import /src/plots { Verdict }
import /src/sentences { Sentence, retell, sum_up }
import /src/wording

pub fn concerns(realm: Place, event: Event) -> Bool {
  event is :crowned(_, _, _) | :reign_ended(_, _, _) | :fell(_, _) and event.subject() == realm
}

pub fn judge(realm: Place, evidence: Evidence, island: Atlas) -> Verdict {
  is_over = evidence.last().event is :fell(_, _)
  count = evidence.entries.count(entry => entry.event is :crowned(_, _, _))
  if count < 3 { return Verdict { is_over } }

  Verdict { name: "The {capitalized(number(count))} Coronations of {island.name(realm)}", is_over }
}

pub fn tell(realm: Place, evidence: Evidence, island: Atlas) -> List<Sentence> {
  claim every sentence in result { evidence.includes(sentence.evidence) }

  var told = List<Sentence>()
  if evidence.only(event => event is :crowned(_, _, _)) is some(coronations) {
    rulers = coronations.entries.filter_map(entry => {
      :crowned(_, ruler, _) = entry.event else return none
      "{wording.regnal_name(ruler)} in {entry.year}"
    })

    told.push(
      sum_up(coronations, island, () => "{island.name(realm)} crowned {english.listed(rulers)}")
    )
  }

  if evidence.only(is_violent) is some(violence) { told.push(retell(violence, island)) }
  told
}

fn is_violent(event: Event) -> Bool {
  event is :reign_ended(_, _, :slain | :murdered | :deposed) | :fell(_, _)
}
