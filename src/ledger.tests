// Works out how the realms stand from the annals alone, to check what's shown of them. It uses none
// of the world's code.
import ./atlas { Place }
import ./events { Person }
import ./history { History }

pub data Standing { realm: Place, lands: List<Place>, ruler: Person, is_at_war: Bool }

// Returns the realm that holds each province.
pub fn holders(history: History) -> List<Place> {
  var held = atlas.all_places()
  for entry in history.annals.entries {
    if entry.event is :border(province, _, to, _) { held[province] = to }
    if entry.event is :founded(realm, lands) {
      for land in lands { held[land] = realm }
    }
  }

  held
}

// The largest realm comes first, and of two that tie, the older.
pub fn standings(history: History) -> List<Standing> {
  var realms = List<Place>(), rulers = Map<Place, Person>(), wars = List<List<Place>>()
  for entry in history.annals.entries {
    match entry.event {
      :founded(realm, _) | :revolted(realm, _) => realms.push(realm)
      :crowned(realm, ruler, _) => rulers[realm] = ruler
      :war(a, b, _) => wars.push([a, b])
      :peace(a, b) => wars.retain(sides => not (sides.has(a) and sides.has(b)))
      :fell(fallen, _) => {
        realms.retain(realm => realm != fallen)
        wars.retain(sides => not sides.has(fallen))
      }
      else => {}
    }
  }

  held = holders(history)
  realms
    .map(realm => Standing {
      realm,
      lands: atlas.all_places().filter(place => held[place] == realm),
      ruler: rulers[realm],
      is_at_war: wars.any(sides => sides.has(realm)),
    })
    .sorted_by(standing => -standing.lands.size)
}

// Says whether the realm had a ruler at the end of that year, as every standing one does. With
// `ruler`, it has to be that one.
pub fn is_ruled(history: History, year: Int, realm: Place, ruler: Person? = none) -> Bool {
  latest = history.annals.during(1, year).last_where(
    entry => entry.event is :crowned(home, _, _) | :reign_ended(home, _, _) and home == realm
  ) else return false
  latest.event is :crowned(_, who, _) and who == (ruler else who)
}
