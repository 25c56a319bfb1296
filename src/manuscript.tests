import ./ledger
import ./realm_list
import ./samples

test "the manuscript has every line of the chronicle in order, and each sentence's events" {
  history = samples.run(7, 200)
  text = write(history)
  expect text.starts_with("# The Chronicle of World 7\n\nAs written in year 200.\n")

  var rest = text[..]
  for at in 0..chapters.count(history) {
    for line in chapters.chapter(history, at) {
      rest = rest.cut_text(line.sentence.text).1 else panic("{line.sentence.text} is missing")
      if line.role is not :body { continue }

      folded = rest.cut_text("</details>").0
      expect folded.count("<li>") == line.sentence.evidence.count()
    }
  }
}

// Returns the paragraphs, without their line ends.
fn paragraphs(history: History) -> List<Text> {
  write(history).split_text("\n\n").map(each => each.replace("\n", ""))
}

test "the manuscript opens with a warning, and each realm's ruler and lands" (
  seed: u32,
  years: u8,
) {
  history = samples.run(seed, 1 + Int(years))
  roll = ledger.standings(history).map(standing => {
    lands = standing.lands.map(land => Text(history.island.name(land))).join(", ")
    "- **{history.island.name(standing.realm)}**, under {wording.titled(standing.ruler)}: {lands}"
  })

  expect paragraphs(history)[..4] == [
    "# The Chronicle of World {seed}",
    "As written in year {1 + Int(years)}.",
    "Each save replaces this file, so copy it before you add notes.",
    roll.join(""),
  ]
}

test "each paragraph has its line's years, or its events with their dates" (seed: u32, years: u8) {
  history = samples.run(seed, 2 * Int(years))
  lines = List
    .filled_by(chapters.count(history), at => chapters.chapter(history, at))
    .flat_map(each => copy each)
  written = paragraphs(history)
  expect written.size == 4 + lines.size
  for at, line in lines {
    (text, found) = (line.sentence.text, written[4 + at])
    match line.role {
      :heading => expect found == "## {text} ({line.years})"
      :episode => expect found == "### {text} ({line.years})"
      :former_title => expect found == "~~{text}~~ ({line.years})"
      :body => {
        items = found.trim_prefix("<details><summary>{text}</summary><ul><li>")
          .trim_suffix("</li></ul></details>")
          .split_text("</li><li>")
        expect items.size == line.sentence.evidence.count()
        for i, entry in line.sentence.evidence.entries {
          (year, words) = items[i].cut_text(": ")
          expect year.to_int() == entry.year
            and words == wording.describe(entry, history.island)[..]
        }
      }
    }
  }
}

// Returns the age that follows each use of the phrase, as in "was deposed, aged 30".
fn ages_after(text: Str, phrase: Str) -> List<Int> {
  text.split_text(phrase).list()[1..].map(rest => {
    if rest.starts_with(", in infancy") { return 0 }
    rest.strip_prefix(", aged ")?.split_in(ascii_set(".,;")).first()?.to_int()
      else panic("no age follows {phrase}")
  })
}

// The manuscript has every sentence, and every event that one opens to.
test "no child falls in battle, wherever a death is told" (seed: u32) {
  text = write(samples.run(seed, 500))
  expect ages_after(text, "fell in battle").all(age => age >= 16)
  expect ages_after(text, "killed in the war").all(age => age < 16)
}

test "a book has its three pages, with each line in the chronicle's form" (seed: u32, years: u8) {
  history = samples.run(seed, 1 + Int(years))
  chronicle = write(history)
  for listing in realm_list.listings(history) {
    [today, rulers, stories] = Leaf.all.map(leaf => {
      books.page(history, listing.realm, leaf).map(line => paragraph(history, line)).join("\n")
    }) else panic("there are three pages")

    expect stories.split_text("\n### ").all(passage => chronicle.contains(passage))
    expect write_book(history, listing.realm)
      == [
        "# The Book of {history.island.name(listing.realm)}, World {seed}\n",
        "As written in year {history.year()}.\n",
        "Writing this book again replaces this file, so copy it before you add notes.\n",
        "## Today\n",
        today,
        "## Rulers\n",
        rulers,
        "## Stories\n",
        if stories.is_empty() { "No stories yet.\n" } else { stories },
      ].join("\n")
  }
}
