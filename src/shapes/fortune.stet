// A realm's rise or its decline, judged by the provinces that it gains and loses.
import /src/annals { Evidence }
import /src/atlas { Atlas, Place }
import /src/events { Event }
import /src/plots { Verdict }
import /src/sentences { Sentence, dates, provinces, retell, sum_up }

pub type Direction = rise | decline

pub fn concerns(realm: Place, event: Event) -> Bool {
  match event {
    :border(_, from, to, _) => from == realm or to == realm
    :fell(fallen, to) => fallen == realm or to == realm
    else => false
  }
}

// The episode is over once the realm has gone half of the way back to where it began.
pub fn judge(realm: Place, direction: Direction, evidence: Evidence, island: Atlas) -> Verdict {
  var distance = 0, farthest = 0, this_year = 0
  for entry in evidence.entries {
    :border(_, _, to, _) = entry.event else continue
    step = if (to == realm) == (direction is :rise) { 1 } else { -1 }
    distance += step
    farthest = max(farthest, distance)
    if entry.year == evidence.last_year() { this_year += step }
  }

  has_fallen = evidence.entries.any(entry => entry.event is :fell(fallen, _) and fallen == realm)
  has_turned = 2 * distance <= farthest
  is_over = has_fallen or has_turned

  // What happens all in one year is an event, and not yet an episode.
  if farthest < 5 or evidence.first_year() == evidence.last_year() { return Verdict { is_over } }

  has_conquered =
    evidence.entries.any(entry => entry.event is :border(_, _, to, :conquest) and to == realm)
  name = island.name(realm)
  title = match direction {
    :rise if is_over and has_conquered => "The Overreach of {name}"
    :rise if is_over => "The Waxing and Waning of {name}"
    :rise if farthest >= 10 => "The Empire of {name}"
    :rise => "The Rise of {name}"
    :decline if has_fallen => "The Decline and Fall of {name}"
    :decline if has_turned => "The Ordeal and Recovery of {name}"
    :decline => "The Decline of {name}"
  }

  // A rise or a decline that's still going on is only announced in a year that takes it further.
  Verdict { name: title, is_over, can_be_first: is_over or this_year > 0 }
}

pub fn tell(
  realm: Place,
  direction: Direction,
  evidence: Evidence,
  island: Atlas,
) -> List<Sentence> {
  claim every sentence in result { evidence.includes(sentence.evidence) }

  var told = List<Sentence>()
  for is_gain in [direction is :rise, direction is :decline] {
    changes = evidence.only(event => event is :border(_, _, to, _) and (to == realm) == is_gain)
      else continue
    told.push(sum_up(changes, island, () => summary(realm, is_gain, changes, island), :provinces))
  }

  if evidence.only(event => event is :fell(_, _)) is some(falls) {
    told.push(retell(falls, island))
  }

  told
}

fn summary(realm: Place, is_gain: Bool, changes: Evidence, island: Atlas) -> Text {
  other = sentences.commonest(changes, event => other_party(realm, event))
    else panic("a border has two sides")
  share = sentences.share(changes, event => other_party(realm, event) == some(other), :provinces)
  (verb, side) = if is_gain { ("gained", "from") } else { ("lost", "to") }
  change = "{island.name(realm)} {verb} {provinces(changes)} {dates(changes)}"
  change + sentences.aside(share, side, island.name(other))
}

fn other_party(realm: Place, event: Event) -> Place? {
  :border(_, from, to, _) = event else return none
  if from == realm { to } else { from }
}
