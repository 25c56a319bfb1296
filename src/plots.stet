// The shapes of episode that the chronicler watches for. Each has a module in shapes/, which says
// what events belong to it, what to call it, and how to tell it.
import ./annals { Evidence }
import ./atlas { Atlas, Place }
import ./events { Event, Person }
import ./sentences { Sentence }
import ./shapes/rivalry
import ./shapes/unrest
import ./shapes/kinship
import ./shapes/reign
import ./shapes/exile
import ./shapes/fortune

// Of two realms, the one with the lower number comes first.
pub type Plot =
  | rivalry(Place, Place)
  | fortune(Place, fortune.Direction)
  | exile(Place, Person)
  | reign(Place, Person)
  | kinship(Place, Place)
  | unrest(Place)

// An episode has no name until there's enough of it. A name that can't be its first may still
// replace an earlier one.
pub data Verdict { name: Text? = none, is_over: Bool = false, can_be_first: Bool = true }

// Returns the plots that this event could be the start of.
pub fn opened_by(event: Event) -> List<Plot> {
  match event {
    :war(a, b, _) => [:rivalry(min(a, b), max(a, b))]
    :border(_, from, to, _) => [:fortune(to, :rise), :fortune(from, :decline)]
    :exiled(realm, person, _) => [:exile(realm, person)]
    :crowned(realm, ruler, _) => [:reign(realm, ruler), :unrest(realm)]
    :married(a, _, _, b) => [:kinship(min(a, b), max(a, b))]
    else => []
  }
}

pub fn Plot.concerns(self, event: Event) -> Bool {
  match self {
    :rivalry(a, b) => rivalry.concerns(a, b, event)
    :fortune(realm, _) => fortune.concerns(realm, event)
    :exile(realm, person) => exile.concerns(realm, person, event)
    :reign(realm, ruler) => reign.concerns(realm, ruler, event)
    :kinship(a, b) => kinship.concerns(a, b, event)
    :unrest(realm) => unrest.concerns(realm, event)
  }
}

// Says whether the episode belongs in that realm's book. An exile's doesn't belong in the host's.
pub fn Plot.is_about(self, realm: Place) -> Bool {
  match self {
    :rivalry(a, b) | :kinship(a, b) => a == realm or b == realm
    :fortune(home, _) | :exile(home, _) | :reign(home, _) | :unrest(home) => home == realm
  }
}

// An episode is over once this many years have added nothing to it. None means that it never
// lapses.
pub fn Plot.patience(self) -> Int? {
  match self {
    :rivalry(_, _) => 25
    :fortune(_, _) => 20
    :exile(_, _) | :reign(_, _) => none
    :kinship(_, _) => 40
    :unrest(_) => 8
  }
}

// Here and in `tell`, the evidence is every event that concerns the plot, since the year it opened.
pub fn Plot.judge(self, evidence: Evidence, island: Atlas) -> Verdict {
  match self {
    :rivalry(a, b) => rivalry.judge(a, b, evidence, island)
    :fortune(realm, direction) => fortune.judge(realm, direction, evidence, island)
    :exile(realm, person) => exile.judge(realm, person, evidence, island)
    :reign(realm, ruler) => reign.judge(realm, ruler, evidence, island)
    :kinship(a, b) => kinship.judge(a, b, evidence, island)
    :unrest(realm) => unrest.judge(realm, evidence, island)
  }
}

pub fn Plot.tell(self, evidence: Evidence, island: Atlas) -> List<Sentence> {
  match self {
    :rivalry(a, b) => rivalry.tell(a, b, evidence, island)
    :fortune(realm, direction) => fortune.tell(realm, direction, evidence, island)
    :exile(realm, person) => exile.tell(realm, person, evidence, island)
    :reign(realm, ruler) => reign.tell(realm, ruler, evidence, island)
    :kinship(a, b) => kinship.tell(a, b, evidence, island)
    :unrest(realm) => unrest.tell(realm, evidence, island)
  }
}
