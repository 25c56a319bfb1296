import /src/samples { Scribe, ada }

test "an exile is renamed for how it ends, however long that takes" {
  (years, ending, name): (Int, List<Event>, Text) = each(
    (14, [:returned(0, ada)], "The Return"),
    (15, [:returned(0, ada)], "The Long Road Home"),
    (60, [:died_in_exile(0, ada)], "The Foreign Grave"),
    (9, [:repulsed(0, ada), :died_in_exile(0, ada)], "The Lost Cause"),
  )
  var scribe = Scribe()
  scribe.live(1, [:exiled(0, ada, 1)])
  scribe.live(years - 1, [])
  expect scribe.episodes() == ["2- The Exile of Ada I of A"]

  scribe.live(1, ending)
  expect scribe.episodes() == ["2-{2 + years} The Exile of Ada I of A > {name} of Ada I of A"]
}
