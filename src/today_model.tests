// A plain model of the Today page. It reads the annals once from the start, and keeps each event
// for as long as it matters. It uses none of the world's code, and no search of the annals.
import ./annals { Entry }
import ./atlas { Place }
import ./english
import ./events { Person }
import ./history { History }
import ./wording

// A sentence, and the events that it opens to.
pub type Told = (Text, List<Entry>)

data Feud { enemy: Place, entries: List<Entry> }

data Dossier {
  grants: List<(Entry, List<Place>)> = [],  // each with the provinces that it still accounts for
  coronation: Entry? = none,
  birth: Entry? = none,
  wars: List<Feud> = [],
  grudge: Feud? = none,
  fall: Entry? = none,
  flights: List<Entry> = [],
}

fn Dossier.note(edit self, realm: Place, entry: Entry) {
  match entry.event {
    :founded(seat, lands) if seat == realm => @grants.push((entry, lands))
    :revolted(seat, master) if seat == realm => {
      @fall = none
      @grudge = Feud { enemy: master, entries: [entry] }
    }
    :border(land, _, to, _) if to == realm => @grants.push((entry, [land]))
    :border(land, from, to, means) if from == realm => {
      for edit grant in @grants { grant.1.retain(each => each != land) }
      @grants.retain(grant => not grant.1.is_empty())
      if means is not :dowry | :inheritance { @grudge = Feud { enemy: to, entries: [entry] } }
    }
    :crowned(home, _, _) if home == realm => (@coronation, @birth) = (entry, none)
    :born(home, _) if home == realm => @birth = entry
    :war(a, b, _) if a == realm => @wars.push(Feud { enemy: b, entries: [entry] })
    :war(a, b, _) if b == realm => {
      @wars.push(Feud { enemy: a, entries: [entry] })
      @grudge = Feud { enemy: a, entries: [entry] }
    }
    :battle(a, b, _) if [a, b].has(realm) => for edit war in @wars {
      if [a, b].has(war.enemy) { war.entries.push(entry) }
    }
    :peace(a, b) if [a, b].has(realm) => @wars.retain(war => not [a, b].has(war.enemy))
    :married(a, _, _, b) if [a, b].has(realm) => if @grudge?.enemy == a or @grudge?.enemy == b {
      @grudge = none
    }
    :fell(fallen, _) if fallen == realm => self = Dossier { fall: entry, flights: @flights }
    :fell(fallen, _) => {
      @wars.retain(war => war.enemy != fallen)
      if @grudge?.enemy == fallen { @grudge = none }
    }
    :exiled(home, _, host) if [home, host].has(realm) => @flights.push(entry)
    :returned(home, who) | :died_in_exile(home, who) =>
      @flights.retain(each => not (each.event is :exiled(a, b, _) and (a, b) == (home, who)))
    else => {}
  }
}

fn age(history: History, person: Person) -> Text {
  years = history.year() - person.born
  if years == 0 { "in infancy" } else { "aged {years}" }
}

pub fn page(history: History, realm: Place) -> List<Told> {
  var dossier = Dossier {}, told = List<Told>()
  for entry in history.annals.entries { dossier.note(realm, entry) }

  island = history.island
  name = island.name(realm)
  if dossier.fall is some(entry) and entry.event is :fell(_, to) {
    told.push(("In {entry.year}, the realm of {name} passed to {island.name(to)}.", [entry]))
  } else {
    lands = dossier.grants.flat_map(grant => grant.1.map(land => Text(island.name(land)))).sorted()
    text = "{name} holds {english.counted(lands.size, "province")}: {english.listed(lands)}."
    told.push((text, dossier.grants.map(grant => grant.0)))
  }

  if dossier.coronation is some(entry) and entry.event is :crowned(_, ruler, _) {
    text = "{wording.titled(ruler)}, {age(history, ruler)}, has reigned since {entry.year}."
    told.push((text, [entry]))
  }

  if dossier.birth is some(entry) and entry.event is :born(_, heir) {
    told.push(("The heir is {heir.name}, {age(history, heir)}.", [entry]))
  }

  for war in dossier.wars {
    won = war.entries[1..].count(entry => entry.event.subject() == realm)
    score = "battles won {won}, lost {war.entries.size - 1 - won}"
    since = "since {war.entries[0].year} ({score})"
    told.push(("{name} has been at war with {island.name(war.enemy)} {since}.", war.entries))
  }

  if dossier.grudge is some(grudge) {
    told.push(("{name} bears a grudge against {island.name(grudge.enemy)}.", grudge.entries))
  }

  for entry in dossier.flights {
    :exiled(home, who, host) = entry.event else panic("only flights are kept")
    flight = "fled from {island.name(home)} to {island.name(host)} in {entry.year}"
    text = "{wording.regnal_name(who)}, now {age(history, who)}, {flight}, and is still in exile."
    told.push((text, [entry]))
  }

  told
}
