import ./annals { Entry }
import ./events { Person }
import ./history { History }
import ./realm_list
import ./samples { ada, bors }

fn page(history: History, name: Str) -> List<Sentence> {
  tell(history.annals, samples.place(history, name))
}

test "each reign has its years, its right and its ending" {
  told = page(samples.run(7, 170), "Verney")
  expect told.map(sentence => sentence.text) == [
    "Queen Imogen I (1–32), founder, died in bed.",
    "King Tancred I (32–76), heir, died in bed.",
    "King Ulric I (76–80), heir, died of a fever.",
    "Queen Elspeth I (80–82), heir, was deposed.",
    "King Yorath I (82–101), usurper, died in bed.",
    "King Emeric I (101–135), chosen, died in bed.",
    "King Garrick I (since 135), heir.",
  ]
  expect told.map(sentence => sentence.evidence.count()) == [2, 2, 2, 2, 2, 2, 1]
}

test "a restored ruler has a line for each reign" {
  expect page(samples.run(6, 110), "Orecca").map(sentence => sentence.text) == [
    "King Ivo I (49–54), rebel, died of a fever.",
    "King Merric I (54–78), heir, was deposed.",
    "King Merric I (since 101), restored.",
  ]
}

test "a reign within one year gives that year once, even if it's repeated" {
  child = Person { name: "Col", number: 1, sex: :man, born: 0, nature: :steady }
  brief: List<Event> = [:crowned(0, child, :restored), :reign_ended(0, child, :slain)]
  year: List<Event> = [:reign_ended(0, ada, :slain)] + brief + brief + [:crowned(0, bors, :usurper)]
  history = samples.history_of([samples.founding(), year])
  expect tell(history.annals, 0).map(sentence => sentence.text) == [
    "Queen Ada I (1–2), founder, fell in battle.",
    "King Col I (2), restored, was killed in the war.",
    "King Col I (2), restored, was killed in the war.",
    "King Bors I (since 2), usurper.",
  ]
}

// Reads a line's years back out of its words. The last is none if the reign goes on.
fn years_of(sentence: Sentence) -> (Int, Int?) {
  span = sentence.text.cut('(').1?.cut(')').0 else panic("{sentence.text} has no years")
  (first, last) = span.trim_prefix("since ").cut_text("–")
  start = first.to_int() else panic("{span} has no first year")
  (start, if span.starts_with("since ") { none } else { (last else first).to_int() })
}

fn check_words(history: History, realm: Place, sentence: Sentence) {
  [coronation, ..] = sentence.evidence.entries else panic("there's evidence")
  :crowned(home, ruler, right) = coronation.event else panic("{sentence.text} has no coronation")
  (name, rest) = sentence.text.cut_text(" (")
  (stated_right, ending) = (rest?.cut_text("), ").1 else "").trim_suffix(".").cut_text(", ")
  expect home == realm and name == wording.titled(ruler) and stated_right == right.name

  match sentence.evidence.entries[1..] {
    [] => expect years_of(sentence) == (coronation.year, none) and ending is none
    [end] => {
      expect end.event is :reign_ended(from, who, _) and (from, who) == (realm, ruler)
      expect years_of(sentence) == (coronation.year, some(end.year))
      expect wording.clause(end, history.island)
        .starts_with("{name} of {history.island.name(realm)} {ending else "?"}, ")
    }
    else => panic("{sentence.text} has too many events")
  }
}

// Returns the first and last years of each time that the realm stood.
fn lives(history: History, realm: Place) -> List<(Int, Int?)> {
  var spans = List<(Int, Int?)>()
  for entry in history.annals.entries.filter(each => each.event.subject() == realm) {
    if entry.event is :founded(_, _) | :revolted(_, _) { spans.push((entry.year, none)) }
    if entry.event is :fell(_, _) { spans[spans.size - 1].1 = entry.year }
  }

  spans
}

// Joins the spans that meet.
fn joined(spans: [(Int, Int?)]) -> List<(Int, Int?)> {
  var whole = List<(Int, Int?)>()
  for (first, last) in spans {
    if whole.last()?.1 == some(first) {
      whole[whole.size - 1].1 = last
    } else {
      whole.push((first, last))
    }
  }

  whole
}

fn check_every_realm(history: History) {
  var cited = List<Entry>()
  for listing in realm_list.listings(history) {
    told = tell(history.annals, listing.realm)
    for sentence in told {
      check_words(history, listing.realm, sentence)
      cited.extend(sentence.evidence.entries)
    }

    expect joined(told.map(years_of)) == joined(lives(history, listing.realm))
  }

  recorded =
    history.annals.entries.filter(entry => entry.event is :crowned(_, _, _) | :reign_ended(_, _, _))
  expect cited.sorted_by(entry => entry.event.subject())
    == recorded.sorted_by(entry => entry.event.subject())
}

test "every reign is in just its realm's book, with no gap while that stood" (
  seed: u32,
  years: u8,
) {
  check_every_realm(samples.run(seed, 4 * Int(years)))
}

test "the same goes for a long history" { check_every_realm(samples.run(each(1, 2, 3), 5000)) }
