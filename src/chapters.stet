// Sets out the chronicle for reading, with a chapter for each age.
import ./english
import ./episodes { Episode }
import ./history { History }
import ./sentences { Sentence, Titles }
import ./surveys

pub type Role = heading | episode | former_title | body

// `years` stands beside a title. It has the years that the title covers, or for a former title the
// years in which the chronicler used it.
pub data Line { role: Role, sentence: Sentence, years: Text = "" }

pub fn count(history: History) -> Size { history.chronicle.ages.all.size }

pub fn chapter(history: History, at: Size) -> List<Line> {
  require at < count(history)

  // Every line opens to events that were really recorded.
  claim every line in result { history.annals.backs(line.sentence.evidence) }

  ages = history.chronicle.ages.all[..]
  age = ages[at]
  heading = Line {
    role: :heading,
    sentence: age.headings.latest().name,
    years: english.span(age.first, age.last),
  }

  var lines = [heading]
    + former_titles(age.headings)
    + body(surveys.survey(age, ages.get(at + 1), history.annals, history.island))

  // An episode may run through several ages, and is told in the one that it has reached.
  for episode in history.chronicle.episodes.all {
    if age.first <= episode.thread.last <= age.last { lines += passage(history, episode) }
  }

  lines
}

pub fn passage(history: History, episode: Episode) -> List<Line> {
  proved require episode.titles.rest_on(history.annals)

  claim every line in result { history.annals.backs(line.sentence.evidence) }

  thread = episode.thread
  evidence = thread.evidence(history.annals)
  title = Line {
    role: :episode,
    sentence: Sentence { text: episode.titles.latest().name.text, evidence },
    years: if thread.is_over {
      english.span(thread.first, thread.last)
    } else {
      "since {thread.first}"
    },
  }

  [title] + former_titles(episode.titles) + body(thread.plot.tell(evidence, history.island))
}

fn former_titles(titles: Titles) -> List<Line> {
  List.filled_by(titles.all.size - 1, at => Line {
    role: :former_title,
    sentence: titles.all[at].name,
    years: "my title from {titles.all[at].year} to {titles.all[at + 1].year}",
  })
}

pub fn body(told: [Sentence]) -> List<Line> { told.map(sentence => Line { role: :body, sentence }) }
