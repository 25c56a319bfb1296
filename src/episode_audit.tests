// Fact-checks an episode's sentences. One that it doesn't know how to read fails the test.
import ./atlas { Place }
import ./audit { Reading }
import ./chapters { Line }
import ./episodes { Episode }
import ./events { Person }
import ./history { History }
import ./wording

pub fn check(story: History, episode: Episode, lines: [Line]) {
  (first, last) = (episode.thread.first, episode.thread.last)
  expect lines.any(line => line.role is :body)
  for line in lines {
    it = audit.read_back(story, line.sentence, first, last)
    if line.role is :episode {
      expect it.span() == if first == last { [first][..] } else { [first, last][..] }
      expect ["{first}–{last}", "{first}", "since {first}"].has(line.years)
    }

    if line.role is not :body {
      expect it.places.all(place => it.cited.any(entry => entry.event.places().has(place)))
    } else if not it.is_retelling(story) {
      match episode.thread.plot {
        :rivalry(a, b) => check_rivalry(it, a, b)
        :fortune(realm, _) => check_fortune(it, realm)
        :exile(realm, person) => check_exile(it, story, realm, person)
      }
    }
  }
}

fn check_rivalry(it: Reading, a: Place, b: Place) {
  pair = [(a, b), (b, a)]
  if it.says("went to war") {
    it.cites_all(event => event is :war(x, y, _) and pair.has((x, y)))
    it.states(it.total() + it.span())
    expect it.places == [a, b]
  } else if it.says("Of their") {
    it.cites_all(event => event is :battle(x, y, _) and pair.has((x, y)))
    it.states(it.total() + [it.count(event => event is :battle(x, _, _) and x == it.places[0])])
  } else {
    expect it.says("passed between them")
    it.cites_all(
      event => event is :border(land, x, y, :conquest) and land == it.places[0] and pair.has((x, y))
    )
    it.states(it.total() + it.each_year())
  }
}

fn check_fortune(it: Reading, realm: Place) {
  [named, other] = it.places else panic("{it.text} should name two realms")
  is_gain = it.says(" gained ")
  expect named == realm and (is_gain or it.says(" lost "))
  it.cites_all(
    event => event is :border(_, from, to, _) and realm == if is_gain { to } else { from }
  )
  share =
    it.share(event => event is :border(_, from, to, _) and other == if is_gain { from } else { to })
  it.states(it.total() + it.span() + share)
}

fn check_exile(it: Reading, story: History, realm: Place, person: Person) {
  expect it.says(person.name) and it.places == [realm]
  if it.says("in vain") {
    it.cites_all(event => event == :repulsed(realm, person))
    return it.states(it.total() + it.span())
  }

  [flight, ending] = it.cited else panic("{it.text} should cite a flight and its ending")
  expect flight.event is :exiled(home, who, _) and (home, who) == (realm, person)
  expect ending.event == :returned(realm, person) or ending.event == :died_in_exile(realm, person)
  expect it.numbers[..2] == [ending.year, ending.year - flight.year]
  expect it.text.ends_with(" abroad, {wording.clause(ending, story.island)}.")
}
