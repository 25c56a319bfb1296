// The kinds of small event that make up a history. An event is a bare fact, with no opinion in it.
import json { Json }
import ./atlas { Place }
import ./names { Name }

pub type Sex = woman | man
pub type Nature = bold | steady | devout

// `number` is the II of Aldric II, and is 0 until the person is first crowned. Those who were grown
// when the annals began were born before year 1.
pub data Person { name: Name, number: u32 = 0, sex: Sex, born: i32, nature: Nature }

pub type Right = founder | heir | chosen | usurper | rebel | restored
pub type Ending = old_age | illness | slain | murdered | deposed
pub type Cause = ambition | revenge | hunger
pub type Means = conquest | dowry | inheritance | revolt
pub type Work = abbey | aqueduct | bridge | citadel | college | granary | library | observatory

pub type Event =
  | founded(realm: Place, lands: List<Place>)
  | revolted(realm: Place, against: Place)
  | fell(realm: Place, to: Place)
  | bounty(realm: Place)
  | famine(realm: Place)
  | built(realm: Place, ruler: Person, work: Work, site: Place)
  | married(realm: Place, ruler: Person, consort: Name, house: Place)
  | born(realm: Place, heir: Person)
  | crowned(realm: Place, ruler: Person, right: Right)
  | reign_ended(realm: Place, ruler: Person, ending: Ending)
  | exiled(realm: Place, exile: Person, host: Place)
  | repulsed(realm: Place, exile: Person)
  | returned(realm: Place, exile: Person)
  | died_in_exile(realm: Place, exile: Person)
  | war(attacker: Place, defender: Place, cause: Cause)
  | battle(winner: Place, loser: Place, field: Place)
  | peace(attacker: Place, defender: Place)
  | border(province: Place, from: Place, to: Place, means: Means)

pub Event is Json

// Returns the realm that acted, won or gained, or else the one that the event befell.
pub fn Event.subject(self) -> Place {
  match self {
    :founded(realm, _) | :revolted(realm, _) | :fell(realm, _) => realm
    :bounty(realm) | :famine(realm) | :built(realm, _, _, _) => realm
    :married(realm, _, _, _) | :born(realm, _) => realm
    :crowned(realm, _, _) | :reign_ended(realm, _, _) => realm
    :exiled(realm, _, _) | :repulsed(realm, _) | :returned(realm, _) => realm
    :died_in_exile(realm, _) => realm
    :war(realm, _, _) | :battle(realm, _, _) | :peace(realm, _) | :border(_, _, realm, _) => realm
  }
}

// Returns the province that changed hands, if one did.
pub fn Event.province(self) -> Place? {
  :border(province, _, _, _) = self else return none
  province
}

// Returns every realm and province that the event names.
pub fn Event.places(self) -> List<Place> {
  match self {
    :revolted(a, b) | :fell(a, b) | :built(a, _, _, b) | :married(a, _, _, b) => [a, b]
    :exiled(a, _, b) | :war(a, b, _) | :peace(a, b) => [a, b]
    :battle(a, b, c) | :border(a, b, c, _) => [a, b, c]
    :founded(_, _) | :bounty(_) | :famine(_) | :born(_, _) | :crowned(_, _, _) => [@subject()]
    :reign_ended(_, _, _) | :repulsed(_, _) | :returned(_, _) | :died_in_exile(_, _) => [@subject()]
  }
}
