// People and events that several modules' tests share.
import ./atlas
import ./events { Event, Person }
import ./history { History }

pub const ada = Person { name: "Ada", number: 1, sex: :woman, born: -20, nature: :steady }
pub const bors = Person { name: "Bors", number: 1, sex: :man, born: -20, nature: :bold }

// Ada rules realm 0, which has the even provinces, and Bors rules realm 1, which has the odd ones.
pub fn founding() -> List<Event> {
  [
    :founded(0, atlas.all_places().filter(place => place % 2 == 0)),
    :crowned(0, ada, :founder),
    :founded(1, atlas.all_places().filter(place => place % 2 == 1)),
    :crowned(1, bors, :founder),
  ]
}

pub fn run(seed: u32, years: Int) -> History {
  var story = History(seed)
  while story.year() < years { story.advance() }
  story
}
