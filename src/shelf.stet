// Where the user is among the realms' books. What it shows is worked out once for each page and
// year, and not for each frame, since that takes a search of the whole annals.
import ./atlas { Place }
import ./books { Leaf }
import ./chapters { Line }
import ./history { History }
import ./realm_list { Listing }

pub type Shelf {
  pub readonly listings: List<Listing>,
  pub chosen: Size = 0,
  pub readonly leaf: Leaf? = none,      // the page of the chosen realm's book, if that's open
  pub readonly lines: List<Line> = [],  // that page's
  pub line: Size = 0,
}

pub fn Shelf.new(history: History) -> Shelf { Shelf { listings: realm_list.listings(history) } }

pub fn Shelf.realm(self) -> Place { @listings[@chosen].realm }

pub fn Shelf.open_book(edit self, history: History, leaf: Leaf) {
  (@leaf, @lines, @line) = (leaf, books.page(history, @realm(), leaf), 0)
}

pub fn Shelf.close_book(edit self) { (@leaf, @lines, @line) = (none, [], 0) }

// Returns the same place in another year, or the top of the list if the realm hadn't yet arisen.
pub fn Shelf.in_year_of(self, history: History) -> Shelf {
  var moved = Shelf(history)
  moved.chosen = moved.listings.find_where(listing => listing.realm == @realm()) else return moved
  if @leaf is some(leaf) { moved.open_book(history, leaf) }

  // The page may be shorter in that year.
  moved.line = min(@line, max(moved.lines.size - 1, 0))
  moved
}
