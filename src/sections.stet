// Where the user is reading. What a section shows is worked out once for each page and year, and
// not for each frame, since that takes a search of the whole annals.
import ./atlas { Place }
import ./books { Leaf }
import ./chapters { Line }
import ./history { History }
import ./realm_list { Listing }

pub type Section = chronicle | realms(Shelf) | book(Book)

// The lines of a chapter or of a book's page, and which of them is chosen.
pub type Sheet { pub readonly lines: List<Line>, pub chosen: Size = 0 }

pub fn Sheet.new(take lines: List<Line>) -> Sheet { Sheet { lines } }

// The list of realms, and which of them is chosen.
pub type Shelf { pub readonly listings: List<Listing>, pub chosen: Size = 0 }

pub fn Shelf.new(history: History) -> Shelf { Shelf { listings: realm_list.listings(history) } }

pub fn Shelf.realm(self) -> Place { @listings[@chosen].realm }

// The chosen realm's book, open at one of its pages. It keeps the shelf to go back to.
pub type Book {
  pub readonly shelf: Shelf,
  pub readonly realm_name: Text,
  pub readonly leaf: Leaf,
  pub sheet: Sheet,
}

pub fn Shelf.open_book(self, history: History, leaf: Leaf) -> Book {
  Book {
    shelf: self,
    realm_name: history.island.name(@realm()),
    leaf,
    sheet: Sheet(books.page(history, @realm(), leaf)),
  }
}

// Returns the realm that's chosen in the list, or whose book is open.
pub fn Section.realm(self) -> Place? {
  match self {
    :chronicle => none
    :realms(shelf) => shelf.realm()
    :book(book) => book.shelf.realm()
  }
}

// Returns the section that Esc leads to.
pub fn Section.outer(take self) -> Section {
  match self {
    :chronicle | :realms(_) => :chronicle
    :book(book) => :realms(book.shelf)
  }
}

// Returns the same spot in another year, or the top of the list if the realm hadn't yet arisen.
pub fn Section.in_year_of(self, history: History) -> Section {
  realm = @realm() else return :chronicle
  var shelf = Shelf(history)
  shelf.chosen = shelf.listings.find_where(each => each.realm == realm) else return :realms(shelf)
  :book(before) = self else return :realms(shelf)

  // The page may be shorter in that year.
  var book = shelf.open_book(history, before.leaf)
  book.sheet.chosen = min(before.sheet.chosen, max(book.sheet.lines.size - 1, 0))
  :book(book)
}
