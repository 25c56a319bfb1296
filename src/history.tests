import ./chapters
import ./samples
import ./sentences { Titles }

fn whole_text(history: History) -> List<List<chapters.Line>> {
  List.filled_by(chapters.count(history), at => chapters.chapter(history, at))
}

test "the chronicle of a past year is the one that was written then" (seed: u32, year: u8) {
  then = samples.run(seed, year)
  recalled = samples.run(seed, 300).as_of(then.year())
  expect recalled == then and whole_text(recalled) == whole_text(then)
}

fn all_titles(history: History) -> (List<Titles>, List<Titles>) {
  (
    history.chronicle.ages.all.map(age => age.headings),
    history.chronicle.episodes.all.map(each => each.titles),
  )
}

fn only_adds_to(before: [Titles], after: [Titles], year: Int) -> Bool {
  before.size <= after.size and List.filled_by(after.size, at => at).all(at => {
    kept: [sentences.Title] = if at < before.size { before[at].all } else { [] }
    after[at].all.first_items(kept.size) == kept
      and after[at].all[kept.size..].all(
        title => title.year == year and title.name.evidence.entries.all(entry => entry.year <= year)
      )
  })
}

test "each year only adds events and titles, and no title cites a later event" (seed: u32) {
  var history = History(seed)
  for year in 2..=200 {
    entries = copy history.annals.entries
    (headings, titles) = all_titles(history)
    history.advance()
    (new_headings, new_titles) = all_titles(history)
    expect history.annals.entries[..entries.size] == entries
    expect only_adds_to(headings, new_headings, year) and only_adds_to(titles, new_titles, year)
  }
}
