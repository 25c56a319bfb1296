import ./samples

test "the manuscript has every line of the chronicle in order, and each sentence's events" {
  story = samples.run(7, 200)
  text = write(story)
  expect text.starts_with("# The Chronicle of World 7\n\nAs written in year 200.\n")

  var rest = text[..]
  for at in 0..chapters.count(story) {
    for line in chapters.chapter(story, at) {
      rest = rest.cut_text(line.sentence.text).1 else panic("{line.sentence.text} is missing")
      if line.role is not :body { continue }

      folded = rest.cut_text("</details>").0
      expect folded.count("<li>") == line.sentence.evidence.count()
    }
  }
}
