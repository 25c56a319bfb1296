import ./samples { Scribe, ada }

test "one eventful year isn't yet an age" {
  var scribe = Scribe()
  scribe.live(30, [])
  scribe.live(1, [:born(0, ada)])
  scribe.live(3, [])
  expect scribe.ages().size == 1

  scribe.live(1, [])
  expect scribe.ages()[1] == "32-36 The Quiet Days of A (36)"
}

test "years in which nothing happens still belong to an age" {
  var scribe = Scribe()
  scribe.live(99, [])
  expect scribe.ages() == ["1-100 The Age of Founding (1)"]
}

test "a running world has ages of every temper, and golden ages both true and false" {
  ages = samples.run(1, 2000).chronicle.ages.all
  expect Temper.all.all(temper => ages.any(age => age.temper == temper))
  expect ages.any(age => age.headings.latest().name.text.contains("Golden Age"))
  expect ages.any(age => age.headings.latest().name.text.contains("False Dawn"))
  expect 40 <= ages.size <= 130
}
