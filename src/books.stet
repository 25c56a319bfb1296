// Sets out a realm's book for reading. It's made afresh from a history, and nothing of it is kept.
import ./atlas { Place }
import ./chapters { Line }
import ./history { History }
import ./rulers
import ./today

// The pages of a book, in order.
pub table Leaf | title: Str {
  today        | "Today"
  rulers       | "Rulers"
  stories      | "Stories"
}

// This stands in for the lines of a page that has none, which only Stories can be.
pub const blank_page = "No stories yet."

// The realm must have stood at some time.
pub fn page(history: History, realm: Place, leaf: Leaf) -> List<Line> {
  // Every line opens to events that were really recorded.
  claim every line in result { history.annals.backs(line.sentence.evidence) }

  // Every reign is in its realm's Rulers exactly once, and in no other's.
  claim if leaf is :rulers {
    result.map(line => line.sentence.evidence.entries[0]) == history.annals.entries.filter(
      entry => entry.event is :crowned(home, _, _) and home == realm
    )
  }

  claim if leaf is :rulers {
    every line in result {
      every entry in line.sentence.evidence.entries { entry.event.subject() == realm }
    }
  }

  match leaf {
    :today => chapters.body(today.tell(history, realm))
    :rulers => chapters.body(rulers.tell(history.annals, realm))
    :stories => stories(history, realm)
  }
}

// The sort is stable, so episodes with the same first year stay in the order that they were named.
fn stories(history: History, realm: Place) -> List<Line> {
  history.chronicle.episodes.all
    .filter(episode => episode.thread.plot.is_about(realm))
    .sorted_by(episode => episode.thread.first)
    .flat_map(episode => chapters.passage(history, episode))
}

// Going back to a year gives the book that there was then, whatever has happened since.
pub proof fn a_past_book_is_as_it_was(then: History, now: History, realm: Place, leaf: Leaf) {
  require then.is_start_of(now)

  claim if now.as_of(then.year()) returns recalled {
    page(recalled, realm, leaf) == page(then, realm, leaf)
  }

  // A page depends on nothing but the history, and that's the same in every part.
  history.the_past_is_as_it_was(then, now)
}
