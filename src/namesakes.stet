// The realm or the ruler that an age is named for, and when it was there.
import ./annals { Annals, Evidence }
import ./atlas { Atlas, Place }
import ./events { Event, Person }
import ./sentences
import ./wording

pub type Namesake = realm(Place) | ruler(Place, Person)

// Returns the first ruler who weds or builds in these events, or else their foremost realm.
pub fn of(evidence: Evidence) -> Namesake {
  for entry in evidence.entries {
    if entry.event is :married(realm, ruler, _, _) | :built(realm, ruler, _, _) {
      return :ruler(realm, ruler)
    }
  }

  :realm(sentences.foremost(evidence))
}

pub fn Namesake.title(self, island: Atlas) -> Text {
  match self {
    :realm(realm) => island.name(realm)
    :ruler(_, ruler) => wording.titled(ruler)
  }
}

// A realm arrives when it's founded or rises again, and leaves when it falls. A ruler arrives when
// crowned, and leaves when the reign ends.
type Move = arrives | leaves

fn Namesake.move_in(self, event: Event) -> Move? {
  match event {
    :founded(realm, _) | :revolted(realm, _) if self == :realm(realm) => :arrives
    :fell(realm, _) if self == :realm(realm) => :leaves
    :crowned(realm, ruler, _) if self == :ruler(realm, ruler) => :arrives
    :reign_ended(realm, ruler, _) if self == :ruler(realm, ruler) => :leaves
    else => none
  }
}

fn Namesake.moves(self, first: Int, last: Int, annals: Annals) -> List<Move> {
  annals.during(first, last).filter_map(entry => @move_in(entry.event))
}

// Says whether it left in those years, and didn't come back.
pub fn Namesake.has_gone(self, first: Int, last: Int, annals: Annals) -> Bool {
  @moves(first, last, annals).last() is some(:leaves)
}

// Counts the years at whose end the realm stood, or the ruler reigned. They have to include those
// of the events that it was chosen from, and then no earlier year needs to be searched.
pub fn Namesake.years_there(self, first: Int, last: Int, annals: Annals) -> Int {
  var is_there = match @moves(first, last, annals).first() {
    some(:arrives) => false  // It had yet to come.
    some(:leaves) => true    // It was there to leave.
    none => true             // It was there for those events, and so all along.
  }

  var years = 0
  for year in first..=last {
    if @moves(year, year, annals).last() is some(move) { is_there = move is :arrives }
    if is_there { years += 1 }
  }

  years
}
