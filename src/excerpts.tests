// Finds lines in a chronicle, for the tests that give examples of what it says.
import ./chapters { Line }
import ./history { History }

pub fn has_line(history: History, text: Str) -> Bool {
  List
    .filled_by(chapters.count(history), at => chapters.chapter(history, at))
    .any(lines => lines.any(line => line.sentence.text == text))
}

// Returns the lines of the episode that has that title and those years, with its title first.
pub fn told_as(history: History, title: Str, years: Str) -> List<Line>? {
  history.chronicle.episodes.all
    .map(episode => chapters.passage(history, episode))
    .first_where(lines => lines[0].sentence.text == title and lines[0].years == years)
}

// Each item has a title that's struck out, and its years.
pub fn struck_out(lines: [Line]) -> List<Text> {
  lines.filter(line => line.role is :former_title).map(line => "{line.sentence.text}, {line.years}")
}
