// The realm or the ruler that an age is named for, and when it was there.
import ./annals { Annals, Evidence }
import ./atlas { Atlas, Place }
import ./events { Event, Person }
import ./tempers
import ./wording

pub type Namesake = realm(Place) | ruler(Place, Person)

// Returns the first ruler who weds or builds in these events, or else their foremost realm.
pub fn of(evidence: Evidence) -> Namesake {
  for entry in evidence.entries {
    if entry.event is :married(realm, ruler, _, _) | :built(realm, ruler, _, _) {
      return :ruler(realm, ruler)
    }
  }

  :realm(tempers.foremost(evidence))
}

pub fn Namesake.title(self, island: Atlas) -> Text {
  match self {
    :realm(realm) => island.name(realm)
    :ruler(_, ruler) => wording.titled(ruler)
  }
}

// Says, for each of those years, whether the realm stood or the ruler reigned at its end. They have
// to include the years of the events that it was chosen from, and then no earlier one is needed.
pub fn Namesake.presence(self, first: Int, last: Int, record: Annals) -> List<Bool> {
  // It was there at some time, so it was there from the start unless its first move is to come.
  moves = record.during(first, last).filter_map(entry => @is_there_after(entry.event))
  var is_there = moves.first() != true, year_ends = List<Bool>()
  for year in first..=last {
    for entry in record.during(year, year) { is_there = @is_there_after(entry.event) else is_there }
    year_ends.push(is_there)
  }

  year_ends
}

// Returns none if the event makes no difference to that.
fn Namesake.is_there_after(self, event: Event) -> Bool? {
  match event {
    :founded(realm, _) | :revolted(realm, _) if self == :realm(realm) => true
    :fell(realm, _) if self == :realm(realm) => false
    :crowned(realm, ruler, _) if self == :ruler(realm, ruler) => true
    :reign_ended(realm, ruler, _) if self == :ruler(realm, ruler) => false
    else => none
  }
}
