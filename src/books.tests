import ./plots { Plot }
import ./realm_list
import ./samples

fn story_lines(history: History, name: Str) -> List<Line> {
  page(history, samples.place(history, name), :stories)
}

fn titles(history: History, name: Str) -> List<Text> {
  story_lines(history, name)
    .filter(line => line.role is :episode)
    .map(line => "{line.sentence.text} ({line.years})")
}

test "a realm's stories go by first year, and leave out an exile that it only hosts" {
  history = samples.run(7, 170)
  expect titles(history, "Verney") == [
    "The Entwined Houses of Verney and Karmere (2–77)",
    "Tancred I the Builder, of Verney (32–76)",
    "The Three Coronations of Verney (76–82)",
    "The Foreign Grave of Elspeth I of Verney (82–100)",
    "The Long Feud of Drayux and Verney (since 125)",
  ]
  expect titles(history, "Duntor").has("The Exile of Adela II of Duntor (since 150)")
}

test "a rivalry belongs to both rivals, and not to the province that they fight over" {
  history = samples.run(6, 130)
  expect titles(history, each("Eldand", "Ulminster")).has("The Struggle for Branost (60–79)")
  expect story_lines(history, "Branost").is_empty()
}

test "a past year's stories know nothing of how they end" {
  history = samples.run(6, 110)
  expect titles(history, "Orecca").has("The Long Road Home of Merric I of Orecca (78–101)")
  expect titles(history.as_of(100), "Orecca").has("The Exile of Merric I of Orecca (since 78)")
  expect not story_lines(history.as_of(100), "Orecca")
    .any(line => line.sentence.text.contains("Road"))
}

// Returns each episode's title among these lines, with the lines that follow it.
fn passages(lines: [Line]) -> List<List<Line>> {
  var found = List<List<Line>>()
  for line in lines {
    if line.role is :episode { found.push([]) }
    if not found.is_empty() { found[found.size - 1].push(line) }
  }

  found
}

fn realms_of(plot: Plot) -> List<Place> {
  match plot {
    :rivalry(a, b) | :kinship(a, b) => [a, b]
    :fortune(realm, _) | :exile(realm, _) | :reign(realm, _) | :unrest(realm) => [realm]
  }
}

test "Stories has just the chronicle's passages about the realm, in order" (seed: u32, years: u8) {
  history = samples.run(seed, 3 * Int(years))
  episodes = history.chronicle.episodes.all

  // Each episode's passage is read out of the chapter that it has reached.
  var told = List<(Int, Size, List<Line>)>()
  for chapter, age in history.chronicle.ages.all {
    positions = List
      .filled_by(episodes.size, at => at)
      .filter(at => age.first <= episodes[at].thread.last <= age.last)
    for i, passage in passages(chapters.chapter(history, chapter)) {
      told.push((episodes[positions[i]].thread.first, positions[i], passage))
    }
  }

  told.sort_by(each => (each.0, each.1))
  expect told.size == episodes.size
  for listing in realm_list.listings(history) {
    expect page(history, listing.realm, :stories)
      == told
        .filter(each => realms_of(episodes[each.1].thread.plot).has(listing.realm))
        .flat_map(each => copy each.2)
  }
}

fn whole_book(history: History, realm: Place) -> List<List<Line>> {
  Leaf.all.map(leaf => page(history, realm, leaf))
}

test "the books of a past year are the ones that there were then" (seed: u32, year: u8) {
  then = samples.run(seed, year)
  recalled = samples.run(seed, 300).as_of(then.year())
  expect realm_list.listings(recalled) == realm_list.listings(then)
  for listing in realm_list.listings(then) {
    expect whole_book(recalled, listing.realm) == whole_book(then, listing.realm)
  }
}
