import ./samples { Scribe, ada }

const plenty: List<Event> = [:bounty(0), :bounty(0)]
const dearth: List<Event> = [:famine(1), :famine(1)]
const fighting: List<Event> = [:battle(1, 0, 2), :battle(1, 0, 2)]

// Each line has an age's years, and every heading that it has had.
fn contents(scribe: Scribe) -> List<Text> {
  scribe.chronicle.ages.all.map(age => {
    headings = age.headings.all.map(title => "{title.name.text} ({title.year})")
    samples.plain("{age.first}-{age.last} {headings.join(", ")}")
  })
}

// Returns a chronicler in year 10, when the first age can end.
fn after_founding() -> Scribe {
  var scribe = Scribe()
  scribe.live(9, [])
  scribe
}

test "a golden age that proves brief is renamed, but not before it has ended" {
  var scribe = after_founding()
  scribe.live(15, plenty)
  scribe.live(5, fighting)
  expect contents(scribe)[1..] == ["11-30 The Golden Age of A (20)"]

  scribe.live(1, fighting)
  expect contents(scribe) == [
    "1-10 The Age of Founding (1), The Age of the Two Crowns (20)",
    "11-25 The Golden Age of A (20), The False Dawn of A (31)",
    "26-31 The Wars of B (31)",
  ]
}

test "a golden age keeps its name if it lasts 25 years" {
  (years, told) = each(
    (24, "11-34 The Golden Age of A (20), The Brief Summer of A (42)"),
    (25, "11-35 The Golden Age of A (20)"),
  )
  var scribe = after_founding()
  scribe.live(years, plenty)
  scribe.live(10, dearth)
  expect contents(scribe)[1] == told
}

test "other ages are renamed for what came of them" {
  (happened, name): (List<Event>, Text) = each(
    (dearth + dearth, "The Great Hunger of 11"),
    (fighting + [:border(2, 0, 1, :conquest)], "The Conquests of B"),
    ([:fell(0, 1), :fell(2, 1), :fell(3, 1)], "The Fall of Three Crowns"),
    ([:fell(0, 1), :fell(2, 1)], "The Troubles of A"),
    ([:revolted(2, 0)], "The Sundering of 11"),
    ([:built(0, ada, :abbey, 2)], "The Age of Builders"),
  )
  var scribe = after_founding()
  scribe.live(30, happened)
  scribe.live(10, plenty)
  expect samples.plain(scribe.chronicle.ages.all[1].headings.latest().name.text) == name
}

test "one eventful year isn't yet an age" {
  var scribe = Scribe()
  scribe.live(30, [])
  scribe.live(1, [:born(0, ada)])
  scribe.live(3, [])
  expect contents(scribe).size == 1

  scribe.live(1, [])
  expect contents(scribe)[1] == "32-36 The Quiet Days of A (36)"
}

test "a calm of forty years is renamed when it ends" {
  var scribe = after_founding()
  scribe.live(40, [:married(0, ada, "Col", 1)])
  scribe.live(10, dearth)
  expect contents(scribe)[1] == "11-50 The Quiet Days of Queen Ada I (20), The Long Calm (58)"
}

test "years in which nothing happens still belong to an age" {
  var scribe = Scribe()
  scribe.live(99, [])
  expect contents(scribe) == ["1-100 The Age of Founding (1)"]
}

test "a running world has ages of every temper, and golden ages both true and false" {
  ages = samples.run(1, 2000).chronicle.ages.all
  expect Temper.all.all(temper => ages.any(age => age.temper == temper))
  expect ages.any(age => age.headings.latest().name.text.contains("Golden Age"))
  expect ages.any(age => age.headings.latest().name.text.contains("False Dawn"))
  expect 40 <= ages.size <= 130
}
