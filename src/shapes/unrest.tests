import /src/events { Person }
import /src/samples { Scribe, ada }

// The founder's is the first coronation.
fn after_coronations(count: u32, years_apart: Int) -> List<Text> {
  var scribe = Scribe()
  for number in 2..=count {
    scribe.live(years_apart - 1, [])
    scribe.live(1, [:crowned(0, Person { ..ada, number }, :usurper)])
  }

  scribe.episodes()
}

test "coronations make an episode when they come close together, and its name keeps count" {
  expect after_coronations(2, 1).is_empty() and after_coronations(4, 9).is_empty()
  expect after_coronations(4, 8) == ["1- The Three Coronations of A > The Four Coronations of A"]
}

test "a troubled throne's episode ends with its realm" {
  var scribe = Scribe()
  scribe.live(2, [:crowned(0, Person { ..ada, number: 2 }, :usurper)])
  scribe.live(1, [:fell(0, 1)])
  expect scribe.episodes() == ["1-4 The Three Coronations of A"]
}
