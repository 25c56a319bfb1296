import ./chapters { Line }
import ./chronicle_audit
import ./events { Event, Person }
import ./atlas { Place }
import ./excerpts { struck_out }
import ./history { History }
import ./samples { Scribe, ada, bors }

// ## Ages of made-up events

const plenty: List<Event> = [:bounty(0), :bounty(0)]
const dearth: List<Event> = [:famine(1), :famine(1)]
const fighting: List<Event> = [:battle(1, 0, 2), :battle(1, 0, 2)]

// Returns a chronicler in year 10, when the first age can end.
fn after_founding() -> Scribe {
  var scribe = Scribe()
  scribe.live(9, [])
  scribe
}

test "a golden age that proves brief is renamed, but not before it has ended" {
  var scribe = after_founding()
  scribe.live(15, plenty)
  scribe.live(5, fighting)
  expect scribe.ages()[1..] == ["11-30 The Golden Age of A (20)"]

  scribe.live(1, fighting)
  expect scribe.ages() == [
    "1-10 The Age of Founding (1), The Age of the Two Crowns (20)",
    "11-25 The Golden Age of A (20), The False Dawn of A (31)",
    "26-31 The Wars of B (31)",
  ]
}

test "a golden age keeps its name if it lasts 25 years" {
  (years, told) = each(
    (24, "11-34 The Golden Age of A (20), The Brief Summer of A (42)"),
    (25, "11-35 The Golden Age of A (20)"),
  )
  var scribe = after_founding()
  scribe.live(years, plenty)
  scribe.live(10, dearth)
  expect scribe.ages()[1] == told
}

test "other ages are renamed for what came of them" {
  (happened, name): (List<Event>, Text) = each(
    (dearth + dearth, "The Great Hunger of 11"),
    (fighting + [:border(2, 0, 1, :conquest)], "The Conquests of B"),
    ([:fell(0, 1), :fell(2, 1), :fell(3, 1)], "The Fall of Three Crowns"),
    ([:fell(0, 1), :fell(2, 1)], "The Troubles of A"),
    ([:revolted(2, 0)], "The Sundering of 11"),
    ([:built(0, ada, :abbey, 2)], "The Age of Builders"),
  )
  var scribe = after_founding()
  scribe.live(30, happened)
  scribe.live(10, plenty)
  expect samples.plain(scribe.chronicle.ages.all[1].headings.latest().name.text) == name
}

test "a calm of forty years is renamed when it ends" {
  var scribe = after_founding()
  scribe.live(40, [:married(0, ada, "Col", 1)])
  scribe.live(10, dearth)
  expect scribe.ages()[1] == "11-50 The Quiet Days of Queen Ada I (20), The Long Calm (58)"
}

type GoodTimes = harvests | births | weddings
type YearOfChange = Int where 2 <= it <= 48
type LastGoodYear = Int where 25 <= it <= 48

// In a drawn world, few ages see a realm rise again or a ruler return. Here realm 2 rises or falls
// in each of the drawn years, with the same ruler each time, and famine ends the good times.
test "however a realm and its ruler come and go, an age is named truly" (
  times: GoodTimes,
  changes: List<YearOfChange>,
  last: LastGoodYear,
) {
  col = Person { ..bors, name: "Col" }
  var years: List<List<Event>> = [samples.founding()], stands = false
  for year in 2..=last {
    var happened = List<Event>()
    for _ in 0..changes.first_items(5).count(each => each == year) {
      happened += if stands { samples.fall(2, col) } else { samples.rise(2, col) }

      stands = not stands
    }

    (realm, ruler): (Place, Person) = if stands { (2, col) } else { (0, ada) }
    happened += match times {
      :harvests => [:bounty(realm), :bounty(realm)]
      :births => [:born(realm, Person { ..col, number: 0, born: i32(year) })]
      :weddings => [:married(realm, ruler, "Dara", 1)]
    }

    years.push(happened)
  }

  years.grow_by(10, [:famine(1), :famine(1)])
  chronicle_audit.check(samples.history_of(years))
}

// ## Ages of real worlds

// Returns the lines of the chapter that begins in that year.
fn chapter_from(history: History, first: Int) -> List<Line> {
  chapters.chapter(
    history,
    history.chronicle.ages.all.find_where(age => age.first == first) else panic("none does"),
  )
}

// Returns a chapter's heading and its years, and then the one that's struck out, if there is one.
fn headings(seed: u32, year: Int, first: Int) -> List<Text> {
  lines = chapter_from(samples.run(seed, year), first).split_where(line => line.role is :episode)
  own = lines.first() else panic("a chapter has a heading")
  ["{own[0].sentence.text}, {own[0].years}"] + struck_out(own)
}

test "a golden age isn't named for a realm that has fallen by then" {
  expect headings(736, 46, first: 37) == ["The Golden Age of 37, 37–46"]
  expect headings(736, 146, first: 37) == ["The Golden Age of 37, 37–81"]
  expect headings(466, 30, first: 21) == ["The Golden Age of 21, 21–30"]
  expect headings(466, 44, first: 21)
    == ["The False Dawn of Ulent, 21–37", "The Golden Age of 21, my title from 30 to 44"]
}

test "a golden age loses its realm's name when it ends, if that stood for less than half of it" {
  expect headings(228, 76, first: 24) == ["The Golden Age of Wenmoor, 24–76"]
  expect headings(228, 77, first: 24)
    == ["The Golden Age of 24, 24–68", "The Golden Age of Wenmoor, my title from 32 to 77"]

  cited = chapter_from(samples.run(228, 77), 24)[0].sentence.evidence.entries
  expect cited.size == 60 and cited.all(entry => entry.event is :bounty(_))
}

test "quiet days keep the name of a ruler who reigned for half of them, but not for less" {
  expect headings(78, 64, first: 33)
    == ["The Quiet Days of 33, 33–54", "The Quiet Days of Queen Wynne I, my title from 42 to 64"]
  expect chapter_from(samples.run(78, 64), 33)[0].sentence.evidence.count() == 14
  expect headings(183, 200, first: 113) == ["The Quiet Days of Queen Imogen I, 113–136"]
}

test "a lull also opens to the events of the heading that it quotes" {
  history = samples.run(149, 40)
  lines = chapter_from(history, 11)
  expect (lines[0].sentence.text, lines[0].years)
    == ("The Lull before the Wars of Grimcombe", "11–21")

  cited = lines[0].sentence.evidence.entries
  told = cited.map(entry => samples.dated(history, entry))
  expect told.size == 13 and cited[1..].all(entry => entry.event is :battle(_, _, _))
  expect [told[0], told[1], told[12]] == [
    "11 Wynne was born heir to Hestor.",
    "22 Thorncrag defeated Irmarch at Drayhaven.",
    "30 Grimcombe defeated Hestor at Ithia.",
  ]

  brevity =
    lines.first_where(line => line.sentence.text.starts_with("The age lasted only eleven years,"))
  expect brevity?.sentence.evidence.count() == 2
}

test "a lull keeps its words when the heading that it quotes is struck out" {
  lull = "The Lull before the Wars of Selbourne, 21–32"
  expect headings(229, 60, first: 21)[0] == lull and headings(229, 72, first: 21)[0] == lull
  expect headings(229, 60, first: 33) == ["The Wars of Selbourne, 33–60"]
  expect headings(229, 72, first: 33)
    == ["The Sundering of 37, 33–62", "The Wars of Selbourne, my title from 40 to 72"]
}
