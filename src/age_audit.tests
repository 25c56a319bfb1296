// Fact-checks an age's headings and sentences. One that it doesn't know how to read fails the test.
import ./ages { Age, Temper }
import ./annals { Entry }
import ./atlas { Place }
import ./audit { Reading }
import ./chapters { Line }
import ./events { Event, Person }
import ./history { History }
import ./ledger
import ./sentences { Title }
import ./wording

type Kind =
  | founding
  | bounty
  | famine
  | battle
  | conquest
  | coup
  | restoration
  | work
  | wedding
  | birth
  | revolt
  | fall
  | other

fn kind_of(event: Event) -> Kind {
  match event {
    :founded(_, _) => :founding
    :bounty(_) => :bounty
    :famine(_) => :famine
    :battle(_, _, _) => :battle
    :border(_, _, _, :conquest) => :conquest
    :crowned(_, _, :usurper) => :coup
    :crowned(_, _, :restored) => :restoration
    :built(_, _, _, _) => :work
    :married(_, _, _, _) => :wedding
    :born(_, _) => :birth
    :revolted(_, _) => :revolt
    :fell(_, _) => :fall
    else => :other
  }
}

// What such an age is named for.
fn signs_of(temper: Temper) -> List<Kind> {
  match temper {
    :founding => [:founding]
    :golden => [:bounty]
    :calm => [:wedding, :work, :birth]
    :hunger => [:famine]
    :war => [:battle]
    :upheaval => [:revolt, :fall, :coup, :restoration]
  }
}

// What its chapter has a sentence about, if there was any.
fn topics_of(temper: Temper) -> List<Kind> {
  match temper {
    :founding => [:founding, :wedding, :battle, :revolt, :fall]
    :golden => [:bounty, :work, :wedding, :revolt, :fall]
    :calm => [:wedding, :work, :battle, :revolt, :fall]
    :hunger => [:famine, :coup, :battle, :revolt, :fall]
    :war => [:battle, :conquest, :revolt, :fall]
    :upheaval => [:coup, :conquest, :revolt, :fall]
  }
}

fn recorded(history: History, first: Int, last: Int, kinds: [Kind]) -> List<Entry> {
  history.annals.entries.filter(
    entry => first <= entry.year <= last and kinds.has(kind_of(entry.event))
  )
}

// `next` is the age that followed, if there's one.
pub fn check(history: History, age: Age, next: read Age?, lines: [Line]) {
  expect lines[0].role is :heading and lines[0].sentence == age.headings.latest().name
  expect lines[0].years == if history.year() == 1 { "1" } else { "{age.first}–{age.last}" }
  audit.check_titles(age.headings, lines)
  check_first_heading(history, age)
  for title in age.headings.all[1..] {
    check_revision(history, age, next else panic("only an age that's over is renamed"), title)
  }

  if next is some(successor) { check_namesake(history, age, successor) }

  var told = lines[age.headings.all.size..]
  if next is some(successor) and was_brief(age) {
    check_brevity(history, age, successor, told[told.size - 1])
    told = told[..told.size - 1]
  }

  audit.check_topics(
    told,
    topics_of(age.temper).map(kind => recorded(history, age.first, age.last, [kind])),
  )
  for line in told {
    it = audit.read_back(history, line.sentence, age.first, age.last)
    if not it.is_retelling(history) { check_survey(it) }
  }
}

fn was_brief(age: Age) -> Bool {
  age.temper is :golden | :calm and age.last + 1 - age.first < 25
}

// Only what says that an age was brief may reach into the year that ended it.
fn rise_and_end(history: History, age: Age, next: Age) -> List<Entry> {
  recorded(history, age.first, age.last + 1, signs_of(age.temper) + signs_of(next.temper))
}

fn check_brevity(history: History, age: Age, next: Age, line: Line) {
  it = audit.read_back(history, line.sentence, age.first, age.last + 1)
  expect it.says("lasted only") and it.numbers[..2] == [age.last + 1 - age.first, age.last + 1]
  expect it.cited == rise_and_end(history, age, next) and it.span() == [age.first, age.last + 1]

  omen = recorded(history, next.first, next.first, signs_of(next.temper))[0]
  expect it.text.ends_with("when {wording.clause(omen, history.island)}.")
}

// Says whether no other realm has more of these events.
fn is_foremost(realm: Place, entries: [Entry]) -> Bool {
  subjects = entries.map(entry => entry.event.subject())
  subjects.all(
    other => subjects.count(each => each == other) <= subjects.count(each => each == realm)
  )
}

table opening(temper: Temper) -> Str {
  :founding => "The Age of Founding"
  :golden   => "The Golden Age of "
  :calm     => "The Quiet Days of "
  :hunger   => "The Lean Years of "
  :war      => "The Wars of "
  :upheaval => "The Troubles of "
}

// Returns the realm that an age's first events point to, and the ruler too if they name one.
fn namesake(age: Age) -> (Place, Person?) {
  cited = age.headings.all[0].name.evidence.entries
  for entry in cited {
    if entry.event is :married(realm, ruler, _, _) | :built(realm, ruler, _, _) {
      return (realm, ruler)
    }
  }

  realm = cited.map(entry => entry.event.subject()).first_where(each => is_foremost(each, cited))
    else panic("some realm has the most")
  (realm, none)
}

fn named_for_year(age: Age) -> Text { "{opening(age.temper)}{age.first}" }

// An age begins with the first of the signs that it's named for, and keeps all of them.
fn check_first_heading(history: History, age: Age) {
  title = age.headings.all[0]
  it = audit.read_back(history, title.name, age.first, age.last)
  expect it.cited == recorded(history, age.first, title.year, signs_of(age.temper))
  expect it.cited[0].year == age.first and it.text.starts_with(opening(age.temper))
  if age.temper is :founding { return it.states([]) }

  expect 5 <= title.year + 1 - age.first <= 10
  (realm, ruler) = namesake(age)
  expect it.text
    == if age.temper is :golden and not ledger.is_ruled(history, title.year, realm) {
      named_for_year(age)
    } else {
      "{opening(age.temper)}{ruler.map(wording.titled) else Text(history.island.name(realm))}"
    }
}

// Good times that are over, and have earned no other heading, keep the one that they had if its
// realm or ruler was there for half of them. Otherwise they're named for their first year.
fn check_namesake(history: History, age: Age, next: Age) {
  if age.temper is not :golden | :calm { return }

  (first, latest) = (age.headings.all[0].name.text, age.headings.latest().name.text)
  if has_earned_another(history, age, next) {
    expect not latest.starts_with(opening(age.temper))
    return
  }

  (realm, ruler) = namesake(age)
  years = List.filled_by(age.last + 1 - age.first, at => age.first + at)
  there = years.count(year => ledger.is_ruled(history, year, realm, ruler))
  expect latest == if there >= years.size - there { first } else { named_for_year(age) }
}

fn has_earned_another(history: History, age: Age, next: Age) -> Bool {
  if was_brief(age) {
    return age.temper is :golden or next.temper is :war | :upheaval
  }

  age.temper is :calm
    and (age.last + 1 - age.first >= 40
      or recorded(history, age.first, age.last, [:work]).size >= 5)
}

// An age gets its last heading in the year that the next gets its first.
fn check_revision(history: History, age: Age, next: Age, title: Title) {
  expect title.year == next.headings.all[0].year
  if title.name.text == named_for_year(age) {
    expect age.temper is :golden | :calm
    expect title.name.evidence.entries
      == recorded(history, age.first, age.last, signs_of(age.temper))
    return
  }

  if not was_brief(age) {
    return check_outcome(history, age, audit.read_back(history, title.name, age.first, age.last))
  }

  it = audit.read_back(history, title.name, age.first, title.year)
  is_violent = next.temper is :war | :upheaval
  if age.temper is :golden {
    realm = history.island.name(namesake(age).0)
    expect it.text == "The {if is_violent { "False Dawn" } else { "Brief Summer" }} of {realm}"
    expect it.cited == rise_and_end(history, age, next)
  } else {
    expect is_violent and it.text == "The Lull before the {next.headings.all[0].name.text[4..]}"

    // It goes on with the rest of the signs that the next age was named for.
    later_signs = recorded(history, next.first + 1, title.year, signs_of(next.temper))
    expect it.cited == rise_and_end(history, age, next) + later_signs
  }
}

fn check_outcome(history: History, age: Age, it: Reading) {
  if it.says("The Conquests of") {
    [victor] = it.places else panic("{it.text} should name a realm")
    expect is_foremost(victor, recorded(history, age.first, age.last, [:conquest]))
    it.cites_all(event => event is :border(_, _, to, :conquest) and to == victor)
    return it.states([])
  }

  (kinds, numbers): (List<Kind>, List<Int>) = if it.says("Crowns") {
    ([if it.says("The Fall of") { :fall } else { :founding }], it.total())
  } else if it.says("The Great Hunger of") {
    ([:famine], [it.cited[0].year])
  } else if it.says("The Sundering of") {
    expect it.cited.size >= 3
    ([:revolt], [it.cited[0].year])
  } else if it.says("The Age of Builders") {
    ([:work], [])
  } else {
    expect it.says("The Long Calm") and age.last + 1 - age.first >= 40
    (signs_of(:calm), [])
  }

  it.cites_all(event => kinds.has(kind_of(event)))
  it.states(numbers)
  expect it.places.is_empty()
}

fn check_survey(it: Reading) {
  // A remark is about the realm that had the most.
  realm = it.places.last() else 0
  expect not it.says(" of them") or is_foremost(realm, it.cited)
  if it.says("realms were founded") {
    it.cites_all(event => event is :founded(_, _))
    it.states(it.total() + [1])
    expect it.places == it.cited.map(entry => entry.event.subject())
  } else if it.says("rich harvests") {
    it.cites_all(event => event is :bounty(_))
    it.states(it.span() + it.total() + it.share(event => event == :bounty(realm)))
  } else if it.says("failed harvests") {
    it.cites_all(event => event is :famine(_))
    it.states(it.span() + it.total() + it.share(event => event == :famine(realm)))
  } else if it.says("the realms fought") {
    it.cites_all(event => event is :battle(_, _, _))
    it.states(
      it.span() + it.total() + it.share(event => event is :battle(by, _, _) and by == realm)
    )
  } else if it.says("the sword won") {
    it.cites_all_borders((_, _, _) => true)
    it.states(
      it.span() + it.total() + it.share(event => event is :border(_, _, to, _) and to == realm)
    )
  } else if it.says("great works") {
    it.cites_all(event => event is :built(_, _, _, _))
    it.states(
      it.span() + it.total() + it.share(event => event is :built(by, _, _, _) and by == realm)
    )
  } else if it.says("royal weddings") {
    it.cites_all(event => event is :married(_, _, _, _))
    it.states(it.total() + it.span())
  } else {
    check_roll(it)
  }
}

// A roll names a realm and a year for each event.
fn check_roll(it: Reading) {
  it.states(it.total() + it.each_year())
  expect it.places == it.cited.map(entry => entry.event.subject())
  if it.says("seized by usurpers") {
    return it.cites_all(event => event is :crowned(_, _, :usurper))
  }

  if it.says("broke away") { return it.cites_all(event => event is :revolted(_, _)) }
  expect it.says("came to an end")
  it.cites_all(event => event is :fell(_, _))
}
