// Two realms that go to war again and again, until they marry or one of them is gone.
import /src/annals { Evidence }
import /src/atlas { Atlas, Place }
import /src/english { number, times }
import /src/events { Event, Means }
import /src/plots { Verdict }
import /src/sentences { Sentence, aside, dates, retell, sum_up }

pub fn concerns(a: Place, b: Place, event: Event) -> Bool {
  match event {
    :war(x, y, _) | :battle(x, y, _) | :peace(x, y) | :married(x, _, _, y) =>
      (x, y) == (a, b) or (x, y) == (b, a)
    :border(_, x, y, :conquest) => (x, y) == (a, b) or (x, y) == (b, a)
    :border(seat, x, y, :inheritance) => seat == x and ((x, y) == (a, b) or (x, y) == (b, a))
    :fell(realm, _) => realm == a or realm == b
    else => false
  }
}

pub fn judge(a: Place, b: Place, evidence: Evidence, island: Atlas) -> Verdict {
  latest = evidence.last().event
  is_over = latest is :married(_, _, _, _) | :fell(_, _)
  wars = evidence.entries.count(entry => entry.event is :war(_, _, _))
  if wars < 3 { return Verdict { is_over } }

  pair = "{island.name(a)} and {island.name(b)}"
  name = match latest {
    :married(_, _, _, _) => "The Reconciliation of {pair}"
    :fell(loser, victor) if seat_change(evidence) == (loser, victor, :conquest) =>
      "The Triumph of {island.name(victor)} over {island.name(loser)}"
    :fell(_, _) if seat_change(evidence) is some((realm, heir, :inheritance)) =>
      "The Inheritance of {island.name(realm)} by {island.name(heir)}"
    _ if prize(evidence) is some((province, _)) => "The Struggle for {island.name(province)}"
    _ if wars >= 5 => "The Long Feud of {pair}"
    else => "The Rivalry of {pair}"
  }

  Verdict { name, is_over }
}

// If one rival's seat has passed to the other, returns whose it was, who got it, and how.
fn seat_change(evidence: Evidence) -> (Place, Place, Means)? {
  for entry in reverse evidence.entries {
    if entry.event is :border(land, from, to, means) and land == from { return (from, to, means) }
  }

  none
}

// Returns the province that has been conquered the most, and those changes, if there were three.
fn prize(evidence: Evidence) -> (Place, Evidence)? {
  conquests = try evidence.only(event => event is :border(_, _, _, :conquest))
  province = try sentences.commonest(conquests, event => event.province())
  changes = try conquests.only(event => event.province() == some(province))
  if changes.count() >= 3 { (province, changes) } else { none }
}

pub fn tell(a: Place, b: Place, evidence: Evidence, island: Atlas) -> List<Sentence> {
  claim every sentence in result { evidence.includes(sentence.evidence) }

  (first, second) = (island.name(a), island.name(b))
  var told = List<Sentence>()
  if evidence.only(event => event is :war(_, _, _)) is some(wars) {
    told.push(
      sum_up(
        wars,
        island,
        () => "{first} and {second} went to war {times(wars.count())} {dates(wars)}",
      )
    )
  }

  if evidence.only(event => event is :battle(_, _, _)) is some(battles) {
    wins = battles.entries.count(entry => entry.event.subject() == a)
    leader = if 2 * wins >= battles.count() { a } else { b }
    share = sentences.share(battles, event => event.subject() == leader)
    fought = "they fought {number(battles.count())} battles"
    told.push(sum_up(battles, island, () => fought + aside(share, "won by", island.name(leader))))
  }

  if prize(evidence) is some((province, changes)) {
    years = english.listed(changes.entries.map(entry => "{entry.year}"))
    told.push(Sentence {
      text: "{island.name(province)} passed between them by conquest {times(changes.count())}, in {years}.",
      evidence: changes,
    })
  }

  if evidence.only(is_ending) is some(ending) { told.push(retell(ending, island)) }
  told
}

fn is_ending(event: Event) -> Bool {
  event is :married(_, _, _, _) | :border(_, _, _, :inheritance) | :fell(_, _)
}
