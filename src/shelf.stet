// Where the user is among the realms' books. What it shows is worked out once for each year, and
// not for each frame, since that takes a search of the whole annals.
import ./atlas { Place }
import ./history { History }
import ./realm_list { Listing }

pub type Shelf { pub readonly listings: List<Listing>, pub chosen: Size = 0 }

pub fn Shelf.new(story: History) -> Shelf { Shelf { listings: realm_list.listings(story) } }

pub fn Shelf.realm(self) -> Place { @listings[@chosen].realm }

// Returns the same place in another year, or the top of the list if the realm hadn't yet arisen.
pub fn Shelf.in_year_of(self, story: History) -> Shelf {
  var moved = Shelf(story)
  moved.chosen = moved.listings.find_where(listing => listing.realm == @realm()) else return moved
  moved
}
