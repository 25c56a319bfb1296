// Fact-checks an episode's sentences. One that it doesn't know how to read fails the test.
import ./annals { Entry }
import ./atlas { Place }
import ./audit { Reading }
import ./chapters { Line }
import ./episodes { Episode }
import ./events { Event, Person }
import ./history { History }
import ./plots { Plot }
import ./title_audit
import ./wording

pub fn check(history: History, episode: Episode, lines: [Line]) {
  (first, last) = (episode.thread.first, episode.thread.last)
  expect lines.any(line => line.role is :body)
  audit.check_titles(episode.titles, lines)

  plot = episode.thread.plot
  whole = history.annals.entries.filter(
    entry => first <= entry.year <= last and belongs(plot, entry.event)
  )
  expect lines[0].sentence.evidence.entries == whole
  audit.check_topics(lines[episode.titles.all.size..], topics(plot, whole))
  for title in episode.titles.all {
    expect title.name.evidence.entries == whole.filter(entry => entry.year <= title.year)
    title_audit.check(history, plot, audit.read_back(history, title.name, first, title.year))
  }

  title_audit.check_first(history, episode.titles.all[0])

  // The title that stands has to be true of all that has happened since it was given, too.
  title_audit.check(history, plot, audit.read_back(history, lines[0].sentence, first, last))

  for line in lines {
    it = audit.read_back(history, line.sentence, first, last)
    if line.role is :episode {
      expect it.span() == if first == last { [first][..] } else { [first, last][..] }
      span = if first == last { "{first}" } else { "{first}–{last}" }
      expect line.years == if episode.thread.is_over { span } else { "since {first}" }
    }

    if line.role is not :body {
      it.states(
        if it.says("Coronations") { [it.count(event => event is :crowned(_, _, _))] } else { [] }
      )
    } else if not it.is_retelling(history) {
      match episode.thread.plot {
        :rivalry(a, b) => check_rivalry(it, a, b)
        :fortune(realm, _) => check_fortune(it, realm)
        :exile(realm, person) => check_exile(it, history, realm, person)
        :reign(realm, ruler) => check_reign(it, history, realm, ruler)
        :kinship(a, b) => check_kinship(it, a, b)
        :unrest(realm) => check_unrest(it, realm)
      }
    }
  }
}

fn is_pair(a: Place, b: Place, x: Place, y: Place) -> Bool { [(a, b), (b, a)].has((x, y)) }

fn belongs(plot: Plot, event: Event) -> Bool {
  match (plot, event) {
    (
      :rivalry(a, b),
      :war(x, y, _) | :battle(x, y, _) | :peace(x, y) | :border(_, x, y, :conquest),
    ) => is_pair(a, b, x, y)
    (:rivalry(a, b) | :kinship(a, b), :married(x, _, _, y)) => is_pair(a, b, x, y)
    (:rivalry(a, b) | :kinship(a, b), :fell(fallen, _)) => [a, b].has(fallen)
    (:kinship(a, b), :war(x, y, _)) => is_pair(a, b, x, y)
    (:rivalry(a, b) | :kinship(a, b), :border(land, x, y, :inheritance)) =>
      land == x and is_pair(a, b, x, y)
    (:fortune(realm, _) | :reign(realm, _), :border(_, x, y, _)) => [x, y].has(realm)
    (:fortune(realm, _), :fell(x, y)) => [x, y].has(realm)
    (
      :reign(realm, person),
      :crowned(home, who, _) | :reign_ended(home, who, _) | :built(home, who, _, _),
    ) => (home, who) == (realm, person)
    (:exile(realm, person), :exiled(home, who, _) | :reign_ended(home, who, :deposed)) =>
      (home, who) == (realm, person)
    (
      :exile(realm, person),
      :repulsed(home, who) | :returned(home, who) | :died_in_exile(home, who),
    ) => (home, who) == (realm, person)
    (:unrest(realm), :crowned(home, _, _) | :reign_ended(home, _, _) | :fell(home, _)) =>
      home == realm
    else => false
  }
}

fn only(entries: [Entry], wanted: fn(Event) -> Bool) -> List<Entry> {
  entries.filter(entry => wanted(entry.event))
}

// Returns the events that each of an episode's sentences should be about, out of all of its own.
fn topics(plot: Plot, all: [Entry]) -> List<List<Entry>> {
  match plot {
    :rivalry(_, _) => [
      only(all, event => event is :war(_, _, _)),
      only(all, event => event is :battle(_, _, _)),
      most_contested(all),
      only(
        all,
        event => event is :married(_, _, _, _) | :border(_, _, _, :inheritance) | :fell(_, _),
      ),
    ]
    :fortune(realm, direction) => {
      gains = only(all, event => event is :border(_, _, to, _) and to == realm)
      losses = only(all, event => event is :border(_, from, _, _) and from == realm)
      falls = only(all, event => event is :fell(_, _))
      if direction is :rise { [gains, losses, falls] } else { [losses, gains, falls] }
    }
    :exile(_, _) => {
      flight =
        all.find_where(entry => entry.event is :exiled(_, _, _)) else panic("an exile has fled")
      ending = only(all, event => event is :returned(_, _) | :died_in_exile(_, _))
      [
        copy all[..flight + 1],
        only(all, event => event is :repulsed(_, _)),
        if ending.is_empty() { [] } else { [all[flight]] + ending },
      ]
    }
    :reign(realm, ruler) => {
      reign = while_reigning(all, realm, ruler)
      ends = only(reign, event => event is :crowned(_, _, _) | :reign_ended(_, _, _))
      [
        [ends[0]],
        only(reign, event => event is :built(_, _, _, _)),
        only(reign, event => event is :border(_, _, to, :conquest) and to == realm),
        only(reign, event => event is :border(_, from, _, _) and from == realm),
        if ends.size == 1 { [] } else { ends },
      ]
    }
    :kinship(_, _) => [
      only(all, event => event is :married(_, _, _, _)),
      only(all, event => event is not :married(_, _, _, _)),
    ]
    :unrest(_) => [
      only(all, event => event is :crowned(_, _, _)),
      only(all, event => event is not :crowned(_, _, _) | :reign_ended(_, _, :old_age | :illness)),
    ]
  }
}

// Returns the conquests of the province that has had the most, if there were three.
pub fn most_contested(entries: [Entry]) -> List<Entry> {
  var most = List<Entry>()
  for entry in entries {
    :border(province, _, _, _) = entry.event else continue
    changes = only(entries, event => event is :border(land, _, _, :conquest) and land == province)
    if changes.size > max(most.size, 2) { most = changes }
  }

  most
}

pub fn while_reigning(entries: [Entry], realm: Place, ruler: Person) -> List<Entry> {
  var reign = List<Entry>(), is_reigning = false
  for entry in entries {
    if entry.event is :crowned(home, who, _) and home == realm { is_reigning = who == ruler }
    if is_reigning { reign.push(entry) }
    if entry.event is :reign_ended(home, _, _) and home == realm { is_reigning = false }
  }

  reign
}

fn check_rivalry(it: Reading, a: Place, b: Place) {
  pair = [(a, b), (b, a)]
  if it.says("went to war") {
    it.cites_all(event => event is :war(x, y, _) and pair.has((x, y)))
    it.states(it.total() + it.span())
    expect it.places == [a, b]
  } else if it.says("They fought") {
    it.cites_all(event => event is :battle(x, y, _) and pair.has((x, y)))
    it.states(it.total() + it.share(event => event is :battle(x, _, _) and it.places == [x]))
    expect it.places.all(
      leader => 2 * it.count(event => event.subject() == leader) >= it.cited.size
    )
  } else {
    expect it.says("passed between them")
    it.cites_all_borders((land, x, y) => land == it.places[0] and pair.has((x, y)))
    it.states(it.total() + it.each_year())
  }
}

fn check_fortune(it: Reading, realm: Place) {
  (named, other) = (it.places[0], it.places[it.places.size - 1])
  is_gain = it.says(" gained ")
  expect named == realm and (is_gain or it.says(" lost "))
  it.cites_all_borders((_, from, to) => realm == if is_gain { to } else { from })
  share =
    it.share(event => event is :border(_, from, to, _) and other == if is_gain { from } else { to })
  it.states(it.total() + it.span() + share)
}

fn check_exile(it: Reading, history: History, realm: Place, person: Person) {
  if it.says(", and fled to") {
    [downfall, Entry { year, event: :exiled(home, who, host) }] =
      it.cited else panic("{it.text} should cite a downfall and a flight")
    expect downfall == Entry { year, event: :reign_ended(realm, person, :deposed) }
    expect (home, who) == (realm, person) and it.places == [realm, host] and it.says(person.name)
    expect it.says("in infancy") == (year == person.born)
    return it.states(if year == person.born { [year] } else { [year, year - person.born] })
  }

  expect it.says(person.name) and it.places == [realm]
  if it.says("in vain") {
    it.cites_all(event => event == :repulsed(realm, person))
    return it.states(it.total() + it.span())
  }

  [flight, ending] = it.cited else panic("{it.text} should cite a flight and its ending")
  expect flight.event is :exiled(home, who, _) and (home, who) == (realm, person)
  expect ending.event == :returned(realm, person) or ending.event == :died_in_exile(realm, person)
  check_years_until(it, history, " abroad")
}

// The sentence counts the years from one event to another, and then tells the second.
fn check_years_until(it: Reading, history: History, phrase: Str) {
  [start, end] = it.cited else panic("{it.text} should cite two events")
  expect it.numbers[..2] == [end.year, end.year - start.year]
  expect it.text.ends_with("{phrase}, {wording.clause(end, history.island)}.")
}

fn check_reign(whole_years: Reading, history: History, realm: Place, ruler: Person) {
  it = Reading { ..whole_years, recorded: while_reigning(whole_years.recorded, realm, ruler) }
  expect it.says(ruler.name) and it.places[0] == realm
  if it.says("on the throne") {
    it.cites_all(
      event => event is :crowned(_, _, _) | :reign_ended(_, _, _) and event.subject() == realm
    )
    check_years_until(it, history, " on the throne")
  } else if it.says(" built ") {
    it.cites_all(event => event is :built(home, _, _, _) and home == realm)
    it.states(it.each_year())
    expect it.places[1..] == it.cited.map(entry => entry.event.places()[1])
    expect it.cited.all(
      entry => entry.event is :built(_, _, work, site)
        and it.says("the {work.name} at {history.island.name(site)} in {entry.year}")
    )
  } else if it.says(" conquered ") {
    it.cites_all_borders((_, _, to) => to == realm)
    it.states(it.total() + it.span())
  } else {
    expect it.says(" lost ")
    it.cites_all_borders((_, from, _) => from == realm)
    it.states(it.total() + it.span())
  }
}

fn check_kinship(it: Reading, a: Place, b: Place) {
  expect it.says("The houses of") and it.places == [a, b]
  it.cites_all(event => event is :married(x, _, _, y) and [(a, b), (b, a)].has((x, y)))
  it.states(it.total() + it.each_year())
}

fn check_unrest(it: Reading, realm: Place) {
  expect it.says(" crowned ") and it.places == [realm]
  it.cites_all(event => event is :crowned(home, _, _) and home == realm)
  it.states(it.each_year())
  expect it.cited.all(
    entry => entry.event is :crowned(_, ruler, _)
      and it.says("{wording.regnal_name(ruler)} in {entry.year}")
  )
}
