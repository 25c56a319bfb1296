// The page of a realm's book that says how it stands. The world says what's so, and the annals are
// searched for the events that made it so.
import ./annals { Evidence }
import ./atlas { Place }
import ./english
import ./events { Event, Person }
import ./history { History }
import ./sentences { Sentence }
import ./wording
import ./world { Exile, War }

pub fn tell(history: History, realm: Place) -> List<Sentence> {
  claim every sentence in result { history.annals.backs(sentence.evidence) }

  var told = List<Sentence>()
  if history.world.realms.get(realm) is some(standing) {
    told.push(tell_lands(history, realm))
    told.push(tell_ruler(history, realm))
    if standing.heir is some(heir) { told.push(tell_heir(history, realm, heir)) }
    for war in history.world.wars {
      if war.involves(realm) { told.push(tell_war(history, realm, war)) }
    }

    if standing.grudge is some(enemy) { told.push(tell_grudge(history, realm, enemy)) }
  } else {
    fall = latest(history, event => event is :fell(fallen, _) and fallen == realm)
    told.push(sentences.retell(fall, history.island))
  }

  for exile in history.world.exiles {
    if tell_exile(history, realm, exile) is some(sentence) { told.push(sentence) }
  }

  told
}

fn latest(history: History, wanted: fn(Event) -> Bool) -> Evidence {
  history.annals.since_latest(wanted, _ => false) else panic("only events change the world")
}

fn tell_lands(history: History, realm: Place) -> Sentence {
  lands = history.island.alphabetical(history.world.lands(realm))
  names = english.listed(lands.map(land => Text(history.island.name(land))))
  Sentence {
    text: "{history.island.name(realm)} holds {english.counted(lands.size, "province")}: {names}.",
    evidence: history.annals.latest_of_each(lands, (land, event) => gives(event, land, realm))
      else panic("a realm was given its seat"),
  }
}

// A founding gives a realm its seat even if an edited save leaves that out of its lands.
fn gives(event: Event, land: Place, realm: Place) -> Bool {
  match event {
    :founded(seat, lands) => seat == realm and (land == seat or lands.has(land))
    :border(province, _, to, _) => to == realm and province == land
    else => false
  }
}

fn tell_ruler(history: History, realm: Place) -> Sentence {
  ruler = history.world.ruler(realm)
  coronation = latest(history, event => event is :crowned(home, _, _) and home == realm)
  age = wording.aged(ruler, history.year())
  Sentence {
    text: "{wording.titled(ruler)}, {age}, has reigned since {coronation.first_year()}.",
    evidence: coronation,
  }
}

fn tell_heir(history: History, realm: Place, heir: Person) -> Sentence {
  Sentence {
    text: "The heir is {heir.name}, {wording.aged(heir, history.year())}.",
    evidence: latest(history, event => event is :born(home, _) and home == realm),
  }
}

fn tell_war(history: History, realm: Place, war: War) -> Sentence {
  evidence = history.annals.since_latest(
    event => event is :war(a, b, _) and war.involves(a) and war.involves(b),
    event => event is :battle(a, b, _) and war.involves(a) and war.involves(b),
  ) else panic("a war is declared")
  won = evidence.entries.count(entry => entry.event is :battle(winner, _, _) and winner == realm)
  lost = evidence.entries.count(entry => entry.event is :battle(_, loser, _) and loser == realm)
  enemy = history.island.name(if war.attacker == realm { war.defender } else { war.attacker })
  Sentence {
    text: "{history.island.name(realm)} has been at war with {enemy} since {evidence.first_year()} (battles won {won}, lost {lost}).",
    evidence,
  }
}

fn tell_grudge(history: History, realm: Place, enemy: Place) -> Sentence {
  Sentence {
    text: "{history.island.name(realm)} bears a grudge against {history.island.name(enemy)}.",
    evidence: latest(history, event => world.grievance(event) == (realm, enemy)),
  }
}

// Returns none if the exile fled neither from this realm nor to it.
fn tell_exile(history: History, realm: Place, exile: Exile) -> Sentence? {
  flight = latest(
    history,
    event => event is :exiled(home, who, _) and home == exile.realm and who == exile.person,
  )
  :exiled(home, who, host) = flight.first().event else panic("that was the search")
  if realm != home and realm != host { return none }

  route = "from {history.island.name(home)} to {history.island.name(host)}"
  Sentence {
    text: "{wording.regnal_name(who)}, now {wording.aged(who, history.year())}, fled {route} in {flight.first_year()}, and is still in exile.",
    evidence: flight,
  }
}
