import /src/samples { Scribe, ada }

test "an exile is renamed for how it ends, however long that takes" {
  (years, ending, name): (Int, List<Event>, Text) = each(
    (14, [:returned(0, ada)], "The Return"),
    (15, [:returned(0, ada)], "The Long Road Home"),
    (60, [:died_in_exile(0, ada)], "The Foreign Grave"),
    (9, [:repulsed(0, ada), :died_in_exile(0, ada)], "The Lost Cause"),
  )
  var scribe = Scribe()
  scribe.live(1, [:exiled(0, ada, 1)])
  scribe.live(years - 1, [])
  expect scribe.episodes() == ["2- The Exile of Ada I of A"]

  scribe.live(1, ending)
  expect scribe.episodes() == ["2-{2 + years} The Exile of Ada I of A > {name} of Ada I of A"]
}

// This happens in world 237, in year 351, when a second exile comes home just after the first.
test "being deposed again in the year of a return isn't told as part of the flight" {
  var scribe = Scribe()
  scribe.live(1, [:reign_ended(0, ada, :deposed), :exiled(0, ada, 1)])
  scribe.live(9, [])
  scribe.live(1, [:returned(0, ada), :crowned(0, ada, :restored), :reign_ended(0, ada, :deposed)])

  evidence = scribe.chronicle.episodes.all[0].thread.evidence(scribe.annals)
  expect tell(0, ada, evidence, samples.sample_island).map(sentence => samples.plain(sentence.text))
    == [
      "In 2, Queen Ada I of A was deposed, aged 22, and fled to the court of B.",
      "In 12, after ten years abroad, Ada I came home to A.",
    ]
}
