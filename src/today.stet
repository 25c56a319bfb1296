// The page of a realm's book that says how it stands. The world says what's so, and the annals are
// searched for the events that made it so.
import ./annals { Evidence }
import ./atlas { Place }
import ./english
import ./events { Event, Person }
import ./history { History }
import ./sentences { Sentence }
import ./wording
import ./world { Exile, War }

pub fn tell(story: History, realm: Place) -> List<Sentence> {
  claim every sentence in result { story.record.backs(sentence.evidence) }

  var told = List<Sentence>()
  if story.state.realms.get(realm) is some(standing) {
    told.push(tell_lands(story, realm))
    told.push(tell_ruler(story, realm))
    if standing.heir is some(heir) { told.push(tell_heir(story, realm, heir)) }
    for war in story.state.wars {
      if war.involves(realm) { told.push(tell_war(story, realm, war)) }
    }

    if standing.grudge is some(enemy) { told.push(tell_grudge(story, realm, enemy)) }
  } else {
    fall = latest(story, event => event is :fell(fallen, _) and fallen == realm)
    told.push(sentences.retell(fall, story.island))
  }

  for exile in story.state.exiles {
    if tell_exile(story, realm, exile) is some(sentence) { told.push(sentence) }
  }

  told
}

fn latest(story: History, wanted: fn(Event) -> Bool) -> Evidence {
  story.record.since_latest(wanted, _ => false) else panic("only events change the world")
}

fn tell_lands(story: History, realm: Place) -> Sentence {
  lands = story.island.alphabetical(story.state.lands(realm))
  names = english.listed(lands.map(land => Text(story.island.name(land))))
  Sentence {
    text: "{story.island.name(realm)} holds {english.counted(lands.size, "province")}: {names}.",
    evidence: story.record.latest_of_each(lands, (land, event) => gives(event, land, realm))
      else panic("a realm was given its seat"),
  }
}

// A founding gives a realm its seat even if an edited save leaves that out of its lands.
fn gives(event: Event, land: Place, realm: Place) -> Bool {
  match event {
    :founded(seat, lands) => seat == realm and (land == seat or lands.has(land))
    :border(province, _, to, _) => to == realm and province == land
    else => false
  }
}

fn tell_ruler(story: History, realm: Place) -> Sentence {
  ruler = story.state.ruler(realm)
  coronation = latest(story, event => event is :crowned(home, _, _) and home == realm)
  age = wording.aged(ruler, story.year())
  Sentence {
    text: "{wording.titled(ruler)}, {age}, has reigned since {coronation.first_year()}.",
    evidence: coronation,
  }
}

fn tell_heir(story: History, realm: Place, heir: Person) -> Sentence {
  Sentence {
    text: "The heir is {heir.name}, {wording.aged(heir, story.year())}.",
    evidence: latest(story, event => event is :born(home, _) and home == realm),
  }
}

fn tell_war(story: History, realm: Place, war: War) -> Sentence {
  evidence = story.record.since_latest(
    event => event is :war(a, b, _) and war.involves(a) and war.involves(b),
    event => event is :battle(a, b, _) and war.involves(a) and war.involves(b),
  ) else panic("a war is declared")
  won = evidence.entries.count(entry => entry.event is :battle(winner, _, _) and winner == realm)
  lost = evidence.entries.count(entry => entry.event is :battle(_, loser, _) and loser == realm)
  enemy = story.island.name(if war.attacker == realm { war.defender } else { war.attacker })
  Sentence {
    text: "{story.island.name(realm)} has been at war with {enemy} since {evidence.first_year()} (battles won {won}, lost {lost}).",
    evidence,
  }
}

fn tell_grudge(story: History, realm: Place, enemy: Place) -> Sentence {
  Sentence {
    text: "{story.island.name(realm)} bears a grudge against {story.island.name(enemy)}.",
    evidence: latest(story, event => world.grievance(event) == (realm, enemy)),
  }
}

// Returns none if the exile fled neither from this realm nor to it.
fn tell_exile(story: History, realm: Place, exile: Exile) -> Sentence? {
  flight = latest(
    story,
    event => event is :exiled(home, who, _) and home == exile.realm and who == exile.person,
  )
  :exiled(home, who, host) = flight.first().event else panic("that was the search")
  if realm != home and realm != host { return none }

  route = "from {story.island.name(home)} to {story.island.name(host)}"
  Sentence {
    text: "{wording.regnal_name(who)}, now {wording.aged(who, story.year())}, fled {route} in {flight.first_year()}, and is still in exile.",
    evidence: flight,
  }
}
