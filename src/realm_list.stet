// The list of every realm that has stood, each of which has a book.
import ./atlas { Place }
import ./english
import ./history { History }

pub data Listing { realm: Place, text: Text }

// Standing realms come first, as in the legend, and then the fallen, with the latest fall first.
pub fn listings(history: History) -> List<Listing> {
  standing = history.world.realms_by_size().map(realm => Listing {
    realm,
    text: "{history.island.name(realm)}, {english.counted(history.world.lands(realm).size, "province")}",
  })

  var last_falls = Map<Place, Int>()
  for entry in history.annals.entries {
    if entry.event is :fell(realm, _) and not history.world.realms.has(realm) {
      last_falls[realm] = entry.year
    }
  }

  fallen = history.island.alphabetical(last_falls.keys()).sorted_by(realm => -last_falls[realm])
  standing + fallen.map(realm => Listing {
    realm,
    text: "{history.island.name(realm)}, fell in {last_falls[realm]}",
  })
}
