// The whole chronicle, or a realm's book, as Markdown, with each sentence's events folded away
// beneath it.
import ./atlas { Place }
import ./books { Leaf }
import ./chapters { Line }
import ./history { History }
import ./wording

pub fn write(history: History) -> Text {
  var text = "# The Chronicle of World {history.seed}\n\nAs written in year {history.year()}.\n\n"
  text.add("Each save replaces this file, so copy it before you add notes.\n\n")
  for realm in history.world.realms_by_size() {
    lands = history.world.lands(realm).map(land => Text(history.island.name(land))).join(", ")
    ruler = wording.titled(history.world.ruler(realm))
    text.add("- **{history.island.name(realm)}**, under {ruler}: {lands}\n")
  }

  for at in 0..chapters.count(history) {
    for line in chapters.chapter(history, at) { text.add("\n{paragraph(history, line)}") }
  }

  text
}

pub fn write_book(history: History, realm: Place) -> Text {
  var text = "# The Book of {history.island.name(realm)}, World {history.seed}\n\n"
  text.add("As written in year {history.year()}.\n\n")
  text.add("Writing this book again replaces this file, so copy it before you add notes.\n")
  for leaf in Leaf.all {
    lines = books.page(history, realm, leaf)
    text.add("\n## {leaf.title}\n")
    if lines.is_empty() { text.add("\n{books.blank_page}\n") }
    for line in lines { text.add("\n{paragraph(history, line)}") }
  }

  text
}

// Names are plain letters, so nothing here needs escaping.
fn paragraph(history: History, line: Line) -> Text {
  text = line.sentence.text
  match line.role {
    :heading => "## {text} ({line.years})\n"
    :episode => "### {text} ({line.years})\n"
    :former_title => "~~{text}~~ ({line.years})\n"
    :body => {
      events = line.sentence.evidence.entries.map(entry => {
        "<li>{entry.year}: {wording.describe(entry, history.island)}</li>"
      })

      "<details><summary>{text}</summary>\n<ul>{events.join("")}</ul></details>\n"
    }
  }
}
