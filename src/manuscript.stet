// The whole chronicle, or a realm's book, as Markdown, with each sentence's events folded away
// beneath it.
import ./atlas { Place }
import ./books { Leaf }
import ./chapters { Line }
import ./history { History }
import ./wording

pub fn write(story: History) -> Text {
  var text = "# The Chronicle of World {story.seed}\n\nAs written in year {story.year()}.\n\n"
  text.add("Each save replaces this file, so copy it before you add notes.\n\n")
  for realm in story.state.realms_by_size() {
    lands = story.state.lands(realm).map(land => Text(story.island.name(land))).join(", ")
    ruler = wording.titled(story.state.ruler(realm))
    text.add("- **{story.island.name(realm)}**, under {ruler}: {lands}\n")
  }

  for at in 0..chapters.count(story) {
    for line in chapters.chapter(story, at) { text.add("\n{paragraph(story, line)}") }
  }

  text
}

pub fn write_book(story: History, realm: Place) -> Text {
  var text = "# The Book of {story.island.name(realm)}, World {story.seed}\n\n"
  text.add("As written in year {story.year()}.\n\n")
  text.add("Writing this book again replaces this file, so copy it before you add notes.\n")
  for leaf in Leaf.all {
    lines = books.page(story, realm, leaf)
    text.add("\n## {leaf.title}\n")
    if lines.is_empty() { text.add("\n{books.blank_page}\n") }
    for line in lines { text.add("\n{paragraph(story, line)}") }
  }

  text
}

// Names are plain letters, so nothing here needs escaping.
fn paragraph(story: History, line: Line) -> Text {
  text = line.sentence.text
  match line.role {
    :heading => "## {text} ({line.years})\n"
    :episode => "### {text} ({line.years})\n"
    :former_title => "~~{text}~~ ({line.years})\n"
    :body => {
      events = line.sentence.evidence.entries.map(entry => {
        "<li>{entry.year}: {wording.describe(entry, story.island)}</li>"
      })

      "<details><summary>{text}</summary>\n<ul>{events.join("")}</ul></details>\n"
    }
  }
}
