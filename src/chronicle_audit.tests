// Fact-checks every line of a whole chronicle against the annals. One that the checker doesn't know
// how to read fails the test.
import ./age_audit
import ./chapters
import ./episode_audit
import ./history { History }

pub fn check(history: History) {
  var next_year = 1
  for at, age in history.chronicle.ages.all {
    expect age.first == next_year
    next_year = age.last + 1
    lines = chapters.chapter(history, at)
    passages = lines.split_where(line => line.role is :episode).list()
    age_audit.check(history, age, history.chronicle.ages.all.get(at + 1), passages[0])

    told =
      history.chronicle.episodes.all.filter(episode => age.first <= episode.thread.last <= age.last)
    titles = lines.filter(line => line.role is :episode)
    expect titles.size == told.size
    for i, episode in told {
      episode_audit.check(history, episode, [titles[i]] + passages[i + 1])
    }
  }

  expect next_year == history.year() + 1
}
