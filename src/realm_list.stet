// The list of every realm that has stood, each of which has a book.
import ./atlas { Place }
import ./english
import ./history { History }

pub data Listing { realm: Place, text: Text }

// Standing realms come first, as in the legend, and then the fallen, with the latest fall first.
pub fn listings(story: History) -> List<Listing> {
  standing = story.state.realms_by_size().map(realm => Listing {
    realm,
    text: "{story.island.name(realm)}, {english.counted(story.state.lands(realm).size, "province")}",
  })

  var last_falls = Map<Place, Int>()
  for entry in story.record.entries {
    if entry.event is :fell(realm, _) and not story.state.realms.has(realm) {
      last_falls[realm] = entry.year
    }
  }

  fallen = story.island.alphabetical(last_falls.keys()).sorted_by(realm => -last_falls[realm])
  standing + fallen.map(realm => Listing {
    realm,
    text: "{story.island.name(realm)}, fell in {last_falls[realm]}",
  })
}
