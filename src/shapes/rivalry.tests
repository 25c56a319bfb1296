import /src/samples { Scribe, ada }

const clash: List<Event> = [:war(1, 0, :revenge), :battle(0, 1, 2), :peace(1, 0)]

fn after_wars(count: Int) -> Scribe {
  var scribe = Scribe()
  scribe.live(count, clash)
  scribe
}

test "it takes three wars to make a rivalry, and five to make a feud" {
  expect after_wars(2).episodes().is_empty()
  expect after_wars(3).episodes() == ["2- The Rivalry of A and B"]
  expect after_wars(5).episodes() == ["2- The Rivalry of A and B > The Long Feud of A and B"]
}

test "a rivalry is renamed for how it ends" {
  (ending, told): (List<Event>, Text) = each(
    ([:married(0, ada, "Col", 1)], "2-5 The Rivalry of A and B > The Reconciliation of A and B"),
    (
      [:border(1, 1, 0, :conquest), :fell(1, 0)],
      "2-5 The Rivalry of A and B > The Triumph of A over B",
    ),
    (
      [:border(1, 1, 0, :inheritance), :fell(1, 0)],
      "2-5 The Rivalry of A and B > The Inheritance of B by A",
    ),
    ([:fell(1, 2)], "2-5 The Rivalry of A and B"),
    ([:border(1, 1, 2, :inheritance), :fell(1, 2)], "2-5 The Rivalry of A and B"),
  )
  var scribe = after_wars(3)
  scribe.live(1, ending)
  expect scribe.episodes() == [told]
}

test "a rivalry over one province is named for it" {
  var scribe = Scribe()
  for (from, to) in [(0, 1), (1, 0), (0, 1)] {
    scribe.live(1, clash + [:border(2, Place(from), Place(to), :conquest)])
  }

  expect scribe.episodes() == ["2- The Struggle for C"]
}

test "a rivalry is over after 25 quiet years, and a later war doesn't reopen it" {
  var scribe = after_wars(3)
  scribe.live(24, [])
  expect scribe.episodes() == ["2- The Rivalry of A and B"]

  scribe.live(1, [])
  scribe.live(1, clash)
  expect scribe.episodes() == ["2-4 The Rivalry of A and B"]
}
