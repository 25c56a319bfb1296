// Whole chronicles are given to the fact-checker here. The examples of what they say are beside the
// modules that say it.
import ./chronicle_audit
import ./events { Event, Person }
import ./history { replay }
import ./samples { ada, bors }

test "every sentence agrees with the annals, in any world and year" (seed: u32, years: u8) {
  chronicle_audit.check(samples.run(seed, 20 + 2 * Int(years)))
}

test "every sentence of a long history agrees with the annals" {
  chronicle_audit.check(samples.run(each(1, 2, 3), 2000))
}

test "every sentence of the first years agrees with the annals" {
  chronicle_audit.check(samples.run(7, each(1..20)))
}

test "a ruler who is deposed in the year of their birth is told of correctly" {
  heir = Person { name: "Col", sex: :man, born: 2, nature: :steady }
  king = Person { ..heir, number: 1 }
  coup: List<Event> = [
    :born(0, heir),
    :reign_ended(0, ada, :illness),
    :crowned(0, king, :heir),
    :reign_ended(0, king, :deposed),
    :exiled(0, king, 1),
    :crowned(0, bors, :usurper),
  ]
  history = samples.history_of([samples.founding(), coup])
  expect chapter(history, 0)
    .any(line => line.sentence.text.contains("deposed, in infancy, and fled"))
  chronicle_audit.check(history)
}

test "a former title is dated by the years in which the chapter had it" {
  // Each item has a chapter's headings as a reader saw them, with the first year for each.
  var history = History(each(1, 2, 3)), seen = List<List<(Text, Int)>>()
  while history.year() < 120 {
    seen.grow_to(count(history), [])
    for at in max(count(history) - 2, 0)..count(history) {
      heading = chapter(history, at)[0].sentence.text
      if not seen[at].any(((text, _)) => text == heading) {
        seen[at].push((heading, history.year()))
      }
    }

    history.advance()
  }

  expect seen.any(headings => headings.size > 1)
  for at, headings in seen {
    if headings is [(former, from), (_, to)] {
      struck = chapter(history, at)[1]
      expect (struck.sentence.text, struck.years) == (former, "my title from {from} to {to}")
    }
  }
}

fn is_upset(event: Event) -> Bool {
  event is :exiled(_, _, _) | :returned(_, _) | :revolted(_, _) | :fell(_, _)
}

// Returns the year's events with each choice of its first few changes of ruler left out.
fn abridgements(happened: [Event]) -> List<List<Event>> {
  var versions: List<List<Event>> = [[]]
  for event in happened {
    can_go = is_upset(event) or event is :crowned(_, _, _) | :reign_ended(_, _, _)
    without: List<List<Event>> = if can_go and versions.size < 32 { copy versions } else { [] }
    versions = versions.map(version => version + [event]) + without
  }

  versions
}

// No later event contradicts an edit to a record's last year, so that's where one can get through.
test "with events cut from its last year, a record is refused, or runs on and is told truly" (
  seed: u32,
) {
  history = samples.run(seed, 150)
  years = history.annals.by_year()
  for at, happened in years {
    if not happened.any(is_upset) { continue }
    for abridged in abridgements(happened) {
      var loaded = replay(seed, history.island, years[..at] + [abridged]) catch _ { continue }
      for _ in 0..100 { loaded.advance() }
      chronicle_audit.check(loaded)
    }
  }
}
