// A fact-checker for the chronicle. It reads the numbers and the names back out of a sentence's
// words, and counts the annals again by itself. It uses none of the chronicler's code.
import ./annals { Entry }
import ./atlas { Place }
import ./chapters { Line }
import ./events { Event }
import ./history { History }
import ./sentences { Sentence, Titles }
import ./wording

const number_words: List<Text> = [
  "no", "one", "two", "three", "four", "five", "six", "seven", "eight", "nine", "ten", "eleven",
  "twelve",
]

// What a sentence says, beside all that was recorded in the years that it's about. `nouns` has the
// words that come after its numbers.
pub data Reading {
  text: Text,
  numbers: List<Int>,
  nouns: List<Text>,
  places: List<Place>,
  cited: List<Entry>,
  recorded: List<Entry>,
}

pub fn read_back(history: History, sentence: Sentence, first: Int, last: Int) -> Reading {
  var numbers = List<Int>(), nouns = List<Text>(), places = List<Place>()
  for token in sentence.text.words() {
    word = token.trim_chars(ascii_set(".,:;"))
    lower = word.lower_ascii()
    if nouns.size < numbers.size and lower != "different" { nouns.push(lower) }
    if (word.to_int() else number_words.find(lower)) is some(value) { numbers.push(value) }
    if lower == "once" { numbers.push(1) }
    if lower == "twice" { numbers.push(2) }
    places.extend(atlas.all_places().filter(place => history.island.name(place) == word))
  }

  recorded = history.annals.entries.filter(entry => first <= entry.year <= last)
  cited = sentence.evidence.entries
  expect not cited.is_empty() and cited.all(entry => recorded.has(entry))

  // Whatever kind of line it is, it can't name a place that's in none of its events.
  strangers = places.filter(place => not cited.any(entry => entry.event.places().has(place)))
  expect (sentence.text, strangers) == (sentence.text, [])

  Reading { text: sentence.text, numbers, nouns, places, cited, recorded }
}

pub fn Reading.says(self, phrase: Str) -> Bool { @text.contains(phrase) }

// The sentence must cite every such event of its years, and nothing else.
pub fn Reading.cites_all(self, wanted: fn(Event) -> Bool) {
  expect (@text, @cited) == (@text, @recorded.filter(entry => wanted(entry.event)))
}

// The same for border changes. It may leave out dowries, revolts and inheritances only if its words
// say that it's about conquests.
pub fn Reading.cites_all_borders(self, wanted: fn(Place, Place, Place) -> Bool) {
  is_of_conquests = @says("conque") or @says("the sword")
  @cites_all(
    event => event is :border(land, from, to, means)
      and wanted(land, from, to)
      and (means is :conquest or not is_of_conquests)
  )
}

// These must be all of the sentence's numbers, in order.
pub fn Reading.states(self, expected: [Int]) { expect (@text, @numbers) == (@text, copy expected) }

// A number has to count the things that its noun names, which several events may share.
fn Reading.things(self, wanted: fn(Event) -> Bool) -> Int {
  happened = @cited.map(entry => entry.event).filter(event => wanted(event))
  if @nouns.has("provinces") {
    return atlas.all_places()
      .count(place => happened.any(event => event is :border(land, _, _, _) and land == place))
  }

  if not @nouns.has("realms") and not @nouns.has("crowns") { return happened.size }
  atlas.all_places().count(place => happened.any(event => event.subject() == place))
}

// The words for a total are all plural.
pub fn Reading.total(self) -> List<Int> {
  expect (@text, @things(_ => true) > 1) == (@text, true)
  [@things(_ => true)]
}

pub fn Reading.count(self, wanted: fn(Event) -> Bool) -> Int {
  @cited.count(entry => wanted(entry.event))
}

// Returns the number in a remark such as "six of them", which "all of them" doesn't have.
pub fn Reading.share(self, wanted: fn(Event) -> Bool) -> List<Int> {
  if not @says(" of them") { return [] }

  (part, whole) = (@things(wanted), @things(_ => true))
  is_all = @says("all of them") or (@says("both of them") and whole == 2)
  if is_all and part == whole { [] } else { [part] }
}

pub fn Reading.each_year(self) -> List<Int> { @cited.map(entry => entry.year) }

// The first year and the last, or just one if they're the same.
pub fn Reading.span(self) -> List<Int> {
  var years = @each_year().sorted()
  years.dedup()
  if years.size <= 2 { years } else { [years[0], years[years.size - 1]] }
}

pub fn Reading.is_retelling(self, history: History) -> Bool {
  var told = "", year = 0
  for entry in @cited {
    if entry.year == year {
      told.add(", and ")
    } else {
      told.add("{if year == 0 { "In" } else { "; in" }} {entry.year}, ")
    }

    told.add(wording.clause(entry, history.island))
    year = entry.year
  }

  @text == "{told}."
}

// The lines must begin with the latest title, and go on with each earlier one and the years in
// which it was used. The rest must be sentences.
pub fn check_titles(titles: Titles, lines: [Line]) {
  count = titles.all.size
  expect lines[0].sentence.text == titles.all[count - 1].name.text
  for at, line in lines[1..count] {
    (title, successor) = (titles.all[at], titles.all[at + 1])
    expect line.role is :former_title and line.sentence == title.name
    expect line.years == "my title from {title.year} to {successor.year}"
      and title.year < successor.year
  }

  expect lines[count..].all(line => line.role is :body and line.years.is_empty())
}

// Each topic that has any events must have a sentence, which cites them all and nothing else. That
// goes for a sentence that retells its events too, whose words don't say what it's meant to cover.
pub fn check_topics(told: [Line], topics: [List<Entry>]) {
  expected = topics.filter(entries => not entries.is_empty())
  for at, line in told {
    expect (line.sentence.text, line.sentence.evidence.entries)
      == (line.sentence.text, expected.get(at) else [])
  }

  expect told.size == expected.size
}
