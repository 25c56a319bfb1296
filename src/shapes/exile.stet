// A ruler who is driven out, and comes home or doesn't.
import /src/annals { Entry, Evidence }
import /src/atlas { Atlas, Place }
import /src/english { counted, times }
import /src/events { Event, Person }
import /src/plots { Verdict }
import /src/sentences { Sentence, dates, retell, sum_up }
import /src/wording

pub fn concerns(realm: Place, person: Person, event: Event) -> Bool {
  match event {
    :reign_ended(home, who, :deposed) | :exiled(home, who, _) | :repulsed(home, who) =>
      home == realm and who == person
    :returned(home, who) | :died_in_exile(home, who) => home == realm and who == person
    else => false
  }
}

pub fn judge(realm: Place, person: Person, evidence: Evidence, island: Atlas) -> Verdict {
  name = "{wording.regnal_name(person)} of {island.name(realm)}"
  ending = evidence.only(is_ending) else return Verdict { name: "The Exile of {name}" }
  title = match ending.first().event {
    :returned(_, _) if years_away(evidence) >= 15 => "The Long Road Home of {name}"
    :returned(_, _) => "The Return of {name}"
    _ if evidence.entries.any(entry => entry.event is :repulsed(_, _)) => "The Lost Cause of {name}"
    else => "The Foreign Grave of {name}"
  }

  Verdict { name: title, is_over: true }
}

fn is_downfall(event: Event) -> Bool { event is :reign_ended(_, _, _) | :exiled(_, _, _) }

fn is_ending(event: Event) -> Bool { event is :returned(_, _) | :died_in_exile(_, _) }

fn years_away(evidence: Evidence) -> Int { evidence.last_year() - evidence.first_year() }

pub fn tell(realm: Place, person: Person, evidence: Evidence, island: Atlas) -> List<Sentence> {
  claim every sentence in result { evidence.includes(sentence.evidence) }

  var told = List<Sentence>()

  // One who comes home may be deposed again that same year, which is no part of the flight.
  if evidence.stretch(is_downfall, event => event is :exiled(_, _, _)) is some(flight) {
    told.push(tell_flight(flight, island))
  }

  if evidence.only(event => event is :repulsed(_, _)) is some(attempts) {
    attempt = "{wording.regnal_name(person)} tried to retake {island.name(realm)}"
    told.push(
      sum_up(
        attempts,
        island,
        () => "{attempt} {times(attempts.count())} {dates(attempts)}, in vain",
      )
    )
  }

  if evidence.only(event => event is :exiled(_, _, _) or is_ending(event)) is some(absence)
      and is_ending(absence.last().event) {
    after = "after {counted(years_away(absence), "year")} abroad"
    told.push(Sentence {
      text: "In {absence.last_year()}, {after}, {wording.clause(absence.last(), island)}.",
      evidence: absence,
    })
  }

  told
}

// An heir flees without having been deposed.
fn tell_flight(flight: Evidence, island: Atlas) -> Sentence {
  [Entry { year, event: :reign_ended(_, _, _) }, Entry { event: :exiled(_, _, host), .. }] =
    flight.entries else return retell(flight, island)
  downfall = wording.clause(flight.first(), island)
  Sentence {
    text: "In {year}, {downfall}, and fled to the court of {island.name(host)}.",
    evidence: flight,
  }
}
