// Every sentence of whole chronicles is checked against the annals. One that the checker doesn't
// know how to read fails the test.
import ./ages { Age }
import ./audit { Reading }
import ./episode_audit
import ./events { Event, Person }
import ./samples { ada, bors }
import ./wording

fn check_survey(it: Reading) {
  realm = it.places.last() else 0
  if it.says("realms were founded") {
    it.cites_all(event => event is :founded(_, _))
    it.states(it.total() + [1])
    expect it.places == it.cited.map(entry => entry.event.subject())
  } else if it.says("rich harvests") {
    it.cites_all(event => event is :bounty(_))
    it.states(it.span() + it.total() + it.share(event => event == :bounty(realm)))
  } else if it.says("failed harvests") {
    it.cites_all(event => event is :famine(_))
    it.states(it.span() + it.total() + it.share(event => event == :famine(realm)))
  } else if it.says("the realms fought") {
    it.cites_all(event => event is :battle(_, _, _))
    it.states(
      it.span() + it.total() + it.share(event => event is :battle(by, _, _) and by == realm)
    )
  } else if it.says("the sword won") {
    it.cites_all(event => event is :border(_, _, _, :conquest))
    it.states(
      it.span() + it.total() + it.share(event => event is :border(_, _, to, _) and to == realm)
    )
  } else if it.says("great works") {
    it.cites_all(event => event is :built(_, _, _, _))
    it.states(
      it.span() + it.total() + it.share(event => event is :built(by, _, _, _) and by == realm)
    )
  } else if it.says("royal weddings") {
    it.cites_all(event => event is :married(_, _, _, _))
    it.states(it.total() + it.span())
  } else {
    check_roll(it)
  }
}

// A roll names a realm and a year for each event.
fn check_roll(it: Reading) {
  it.states(it.total() + it.each_year())
  expect it.places == it.cited.map(entry => entry.event.subject())
  if it.says("seized by usurpers") {
    return it.cites_all(event => event is :crowned(_, _, :usurper))
  }

  if it.says("broke away") { return it.cites_all(event => event is :revolted(_, _)) }
  expect it.says("came to an end")
  it.cites_all(event => event is :fell(_, _))
}

fn check_heading(it: Reading) {
  if it.says("Crowns") {
    it.cites_all(event => if it.says("Fall") {
      event is :fell(_, _)
    } else {
      event is :founded(_, _)
    })

    it.states(it.total())
  } else {
    it.states(if it.places.is_empty() and it.numbers.size > 0 { [it.cited[0].year] } else { [] })
  }

  expect it.places.all(place => it.cited.any(entry => entry.event.subject() == place))
    or it.says("Lull")
}

fn check_age(story: History, age: Age, lines: [Line]) {
  expect lines[0].role is :heading and lines[0].years == "{age.first}–{age.last}"
  audit.check_titles(age.headings, lines)
  expect lines[0].sentence == age.headings.latest().name
  for line in lines {
    // Only what says that an age was brief may reach into the year that ended it.
    text = line.sentence.text
    is_about_its_end =
      ["lasted only", "False Dawn", "Brief Summer", "Lull"].any(phrase => text.contains(phrase))
    it = audit.read_back(story, line.sentence, age.first, age.last + Int(is_about_its_end))
    if line.role is not :body {
      check_heading(it)
    } else if is_about_its_end {
      expect it.numbers[..2] == [age.last + 1 - age.first, age.last + 1] and it.numbers[0] < 25
      expect it.span() == [age.first, age.last + 1]
      expect it.cited.any(
        entry => entry.year == age.last + 1
          and text.ends_with("when {wording.clause(entry, story.island)}.")
      )
    } else if not it.is_retelling(story) {
      check_survey(it)
    }
  }
}

fn check_chronicle(story: History) {
  var next_year = 1
  for at, age in story.book.eras.all {
    expect age.first == next_year
    next_year = age.last + 1
    lines = chapter(story, at)
    passages = lines.split_where(line => line.role is :episode).list()
    check_age(story, age, passages[0])

    told = story.book.stories.all.filter(episode => age.first <= episode.thread.last <= age.last)
    titles = lines.filter(line => line.role is :episode)
    expect titles.size == told.size
    for i, episode in told {
      episode_audit.check(story, episode, [titles[i]] + passages[i + 1])
    }
  }

  expect next_year == story.year() + 1
}

test "every sentence agrees with the annals, in any world and year" (seed: u32, years: u8) {
  check_chronicle(samples.run(seed, 20 + 2 * Int(years)))
}

test "every sentence of a long history agrees with the annals" {
  check_chronicle(samples.run(each(1, 2, 3), 2000))
}

test "a ruler who is deposed in the year of their birth is told of correctly" {
  heir = Person { name: "Col", sex: :man, born: 2, nature: :steady }
  king = Person { ..heir, number: 1 }
  coup: List<Event> = [
    :born(0, heir),
    :reign_ended(0, ada, :illness),
    :crowned(0, king, :heir),
    :reign_ended(0, king, :deposed),
    :exiled(0, king, 1),
    :crowned(0, bors, :usurper),
  ]
  story = history.replay(1, History(1).island, [samples.founding(), coup])
  expect chapter(story, 0).any(line => line.sentence.text.contains("deposed, in infancy, and fled"))
  check_chronicle(story)
}

test "a former title is dated by the years in which the chapter had it" {
  // Each item has a chapter's headings as a reader saw them, with the first year for each.
  var story = History(each(1, 2, 3)), seen = List<List<(Text, Int)>>()
  while story.year() < 120 {
    seen.grow_to(count(story), [])
    for at in max(count(story) - 2, 0)..count(story) {
      heading = chapter(story, at)[0].sentence.text
      if not seen[at].any(((text, _)) => text == heading) { seen[at].push((heading, story.year())) }
    }

    story.advance()
  }

  expect seen.any(headings => headings.size > 1)
  for at, headings in seen {
    if headings is [(former, from), (_, to)] {
      struck = chapter(story, at)[1]
      expect (struck.sentence.text, struck.years) == (former, "my title from {from} to {to}")
    }
  }
}
