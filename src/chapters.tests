// Every sentence of whole chronicles is checked against the annals. One that the checker doesn't
// know how to read fails the test.
import ./age_audit
import ./episode_audit
import ./atlas { Place }
import ./events { Event, Means, Person }
import ./history { replay }
import ./samples { ada, bors }
import ./wording

fn check_chronicle(history: History) {
  var next_year = 1
  for at, age in history.chronicle.ages.all {
    expect age.first == next_year
    next_year = age.last + 1
    lines = chapter(history, at)
    passages = lines.split_where(line => line.role is :episode).list()
    age_audit.check(history, age, history.chronicle.ages.all.get(at + 1), passages[0])

    told =
      history.chronicle.episodes.all.filter(episode => age.first <= episode.thread.last <= age.last)
    titles = lines.filter(line => line.role is :episode)
    expect titles.size == told.size
    for i, episode in told {
      episode_audit.check(history, episode, [titles[i]] + passages[i + 1])
    }
  }

  expect next_year == history.year() + 1
}

test "every sentence agrees with the annals, in any world and year" (seed: u32, years: u8) {
  check_chronicle(samples.run(seed, 20 + 2 * Int(years)))
}

test "every sentence of a long history agrees with the annals" {
  check_chronicle(samples.run(each(1, 2, 3), 2000))
}

test "every sentence of the first years agrees with the annals" {
  check_chronicle(samples.run(7, each(1..20)))
}

test "a ruler who is deposed in the year of their birth is told of correctly" {
  heir = Person { name: "Col", sex: :man, born: 2, nature: :steady }
  king = Person { ..heir, number: 1 }
  coup: List<Event> = [
    :born(0, heir),
    :reign_ended(0, ada, :illness),
    :crowned(0, king, :heir),
    :reign_ended(0, king, :deposed),
    :exiled(0, king, 1),
    :crowned(0, bors, :usurper),
  ]
  history = samples.history_of([samples.founding(), coup])
  expect chapter(history, 0)
    .any(line => line.sentence.text.contains("deposed, in infancy, and fled"))
  check_chronicle(history)
}

test "a former title is dated by the years in which the chapter had it" {
  // Each item has a chapter's headings as a reader saw them, with the first year for each.
  var history = History(each(1, 2, 3)), seen = List<List<(Text, Int)>>()
  while history.year() < 120 {
    seen.grow_to(count(history), [])
    for at in max(count(history) - 2, 0)..count(history) {
      heading = chapter(history, at)[0].sentence.text
      if not seen[at].any(((text, _)) => text == heading) {
        seen[at].push((heading, history.year()))
      }
    }

    history.advance()
  }

  expect seen.any(headings => headings.size > 1)
  for at, headings in seen {
    if headings is [(former, from), (_, to)] {
      struck = chapter(history, at)[1]
      expect (struck.sentence.text, struck.years) == (former, "my title from {from} to {to}")
    }
  }
}

fn has_line(history: History, text: Str) -> Bool {
  List
    .filled_by(count(history), at => chapter(history, at))
    .any(lines => lines.any(line => line.sentence.text == text))
}

test "a realm or a province is counted once, however often it comes up" {
  (seed, year, text): (u32, Int, Text) = each(
    (
      34,
      91,
      "In 64, the realm of Ravost passed to Ulmark; in 91, the realm of Ravost passed to Ulmark.",
    ),
    (229, 70, "Two realms broke away: Naria in 37, Naria again in 44 and Halumber in 58."),
    (
      199,
      70,
      "Three crowns were seized by usurpers, in Morost in 27, Yarney in 37, Eldumber in 37 and Eldumber again in 39.",
    ),
    (79, 130, "The Fall of Three Crowns"),
    (
      219,
      400,
      "Between 277 and 388 the sword won 25 different provinces, nine of them for Caelshaw.",
    ),
    (
      135,
      31,
      "Osost gained five different provinces between 2 and 31, four of them from Orbourne.",
    ),
    (42, 86, "Under Brenna I, Thornost lost four different provinces between 57 and 86."),
  )
  expect has_line(samples.run(seed, year), text)
}

// Halcombe was conquered three times, and then went back as a dowry when the rivalry ended.
test "a count of a province's conquests isn't given as all the times that it changed hands" {
  expect has_line(
    samples.run(21, 205),
    "Halcombe passed between them by conquest three times, in 167, 184 and 196.",
  )
}

// Returns the lines of each episode, with its title first.
fn episodes_told(history: History) -> List<List<Line>> {
  history.chronicle.episodes.all.map(episode => passage(history, episode))
}

fn told_as(history: History, title: Str, years: Str) -> List<Line>? {
  episodes_told(history)
    .first_where(lines => lines[0].sentence.text == title and lines[0].years == years)
}

// Each item has a title that's struck out, and its years.
fn struck_out(lines: [Line]) -> List<Text> {
  lines.filter(line => line.role is :former_title).map(line => "{line.sentence.text}, {line.years}")
}

test "a rivalry that ends in an inheritance is named for it, and closes with it" {
  history = samples.run(254, 170)
  lines =
    told_as(history, "The Inheritance of Yarfell by Belune", "136–162") else panic("it's told")
  expect struck_out(lines) == ["The Rivalry of Belune and Yarfell, my title from 160 to 162"]

  closing = lines[lines.size - 1].sentence
  expect closing.text
    == "In 162, Belune inherited the seat of Yarfell, and the realm of Yarfell passed to Belune."
  expect closing.evidence.entries.map(entry => wording.describe(entry, history.island))
    == ["Belune inherited the seat of Yarfell.", "The realm of Yarfell passed to Belune."]
}

test "an inheritance leaves a union of houses as it was, and a conquest is still a triumph" {
  (seed, year, title, years): (u32, Int, Text, Text) = each(
    (117, 300, "The Inheritance of Ithcrag by Orene", "234–290"),
    (117, 300, "The Union of Ithcrag and Orene", "290"),
    (1, 150, "The Triumph of Marmark over Yarby", "61–146"),
  )
  expect told_as(samples.run(seed, year), title, years) is not none
}

// Returns the first year of each episode that has that title, or once had it.
fn beginnings(history: History, title: Str) -> List<Int> {
  history.chronicle.episodes.all
    .filter(episode => episode.titles.all.any(each => each.name.text == title))
    .map(episode => episode.thread.first)
}

test "a decline isn't announced in a year of victory, or a rise in a year of defeat" {
  history = samples.run(1, 1000)
  expect not beginnings(history, "The Decline of Norumber").has(540)
  expect not beginnings(history, "The Rise of Aldbourne").has(664)

  overreach = told_as(history, "The Overreach of Norumber", "520–540") else panic("it's told")
  expect struck_out(overreach) == ["The Rise of Norumber, my title from 528 to 540"]
}

test "a rise that had to wait is named in a later year of gains" {
  year = each(42..=48)
  expect beginnings(samples.run(43, year), "The Rise of Hesisle")
    == if year < 48 { [] } else { [41] }
}

test "a rise that is over before it can be named has no former title" {
  waning = told_as(samples.run(178, 40), "The Waxing and Waning of Dunbourne", "22–32")
    else panic("it's told")
  expect struck_out(waning).is_empty()
}

test "a finished rise is only an overreach if the realm conquered something" {
  waning = told_as(samples.run(401, 65), "The Waxing and Waning of Hesumber", "60–65")
    else panic("it isn't told")
  expect waning[0].sentence.evidence.count() == 11

  renamed = told_as(samples.run(15, 155), "The Waxing and Waning of Dunhaven", "117–155")
    else panic("it isn't told")
  expect struck_out(renamed) is [rise]
    and rise.starts_with("The Rise of Dunhaven,")
    and rise.ends_with(" to 155")

  expect told_as(samples.run(7, 180), "The Overreach of Duntor", "23–53") is not none
}

// Returns the lines of the chapter that begins in that year.
fn chapter_from(history: History, first: Int) -> List<Line> {
  chapter(
    history,
    history.chronicle.ages.all.find_where(age => age.first == first) else panic("none does"),
  )
}

// Returns a chapter's heading and its years, and then the one that's struck out, if there is one.
fn headings(seed: u32, year: Int, first: Int) -> List<Text> {
  lines = chapter_from(samples.run(seed, year), first).split_where(line => line.role is :episode)
  own = lines.first() else panic("a chapter has a heading")
  ["{own[0].sentence.text}, {own[0].years}"] + struck_out(own)
}

test "a golden age isn't named for a realm that has fallen by then" {
  expect headings(736, 46, first: 37) == ["The Golden Age of 37, 37–46"]
  expect headings(736, 146, first: 37) == ["The Golden Age of 37, 37–81"]
  expect headings(466, 30, first: 21) == ["The Golden Age of 21, 21–30"]
  expect headings(466, 44, first: 21)
    == ["The False Dawn of Ulent, 21–37", "The Golden Age of 21, my title from 30 to 44"]
}

test "a golden age loses its realm's name when it ends, if that stood for less than half of it" {
  expect headings(228, 76, first: 24) == ["The Golden Age of Wenmoor, 24–76"]
  expect headings(228, 77, first: 24)
    == ["The Golden Age of 24, 24–68", "The Golden Age of Wenmoor, my title from 32 to 77"]

  cited = chapter_from(samples.run(228, 77), 24)[0].sentence.evidence.entries
  expect cited.size == 60 and cited.all(entry => entry.event is :bounty(_))
}

test "quiet days keep the name of a ruler who reigned for half of them, but not for less" {
  expect headings(78, 64, first: 33)
    == ["The Quiet Days of 33, 33–54", "The Quiet Days of Queen Wynne I, my title from 42 to 64"]
  expect chapter_from(samples.run(78, 64), 33)[0].sentence.evidence.count() == 14
  expect headings(183, 200, first: 113) == ["The Quiet Days of Queen Imogen I, 113–136"]
}

test "a lull also opens to the events of the heading that it quotes" {
  history = samples.run(149, 40)
  lines = chapter_from(history, 11)
  expect (lines[0].sentence.text, lines[0].years)
    == ("The Lull before the Wars of Grimcombe", "11–21")

  cited = lines[0].sentence.evidence.entries
  told = cited.map(entry => samples.dated(history, entry))
  expect told.size == 13 and cited[1..].all(entry => entry.event is :battle(_, _, _))
  expect [told[0], told[1], told[12]] == [
    "11 Wynne was born heir to Hestor.",
    "22 Thorncrag defeated Irmarch at Drayhaven.",
    "30 Grimcombe defeated Hestor at Ithia.",
  ]

  brevity =
    lines.first_where(line => line.sentence.text.starts_with("The age lasted only eleven years,"))
  expect brevity?.sentence.evidence.count() == 2
}

test "a lull keeps its words when the heading that it quotes is struck out" {
  lull = "The Lull before the Wars of Selbourne, 21–32"
  expect headings(229, 60, first: 21)[0] == lull and headings(229, 72, first: 21)[0] == lull
  expect headings(229, 60, first: 33) == ["The Wars of Selbourne, 33–60"]
  expect headings(229, 72, first: 33)
    == ["The Sundering of 37, 33–62", "The Wars of Selbourne, my title from 40 to 72"]
}

fn after_year(history: History, happened: List<Event>) -> History {
  replay(history.seed, history.island, history.annals.by_year() + [happened])
}

// The realm's ruler dies, and all of these lands pass to another.
fn passing(history: History, realm: Place, lands: [Place], to: Place, means: Means) -> List<Event> {
  var happened: List<Event> = [:reign_ended(realm, history.world.ruler(realm), :illness)]
  for land in lands { happened.push(:border(land, realm, to, means)) }
  happened + [:fell(realm, to)]
}

// Few rivalries end in an inheritance, so a drawn world seldom has one.
test "however one rival passes to the other, the rivalry is told truly" {
  col = Person { ..bors, name: "Col" }
  var history = samples.history_of([samples.founding(), samples.rise(2, col)])

  is_over_land = each(false, true)
  for _ in 0..each(2, 3, 5) {
    holder = history.world.owner(4)
    spoils: List<Event> = if is_over_land {
      [:border(4, holder, 1 - holder, :conquest)]
    } else {
      []
    }

    war: List<Event> = [:war(0, 1, :revenge), :battle(1 - holder, holder, 4), :peace(0, 1)]
    history = after_year(history, war + spoils)
  }

  // In that same year the rivals may have married, and the one that's left may pass to a third.
  (loser, successor): (Place, Place) = each((0, 1), (1, 0))
  var ending: List<Event> = if each(false, true) { [:married(0, ada, "Dara", 1)] } else { [] }
  ending += passing(history, loser, history.world.lands(loser), successor, each(Means.all))
  if each(false, true) {
    lands = history.world.lands(0) + history.world.lands(1)
    ending += passing(history, successor, lands, 2, :inheritance)
  }

  check_chronicle(after_year(history, ending))
}

type GoodTimes = harvests | births | weddings
type YearOfChange = Int where 2 <= it <= 48
type LastGoodYear = Int where 25 <= it <= 48

// In a drawn world, few ages see a realm rise again or a ruler return. Here realm 2 rises or falls
// in each of the drawn years, with the same ruler each time, and famine ends the good times.
test "however a realm and its ruler come and go, an age is named truly" (
  times: GoodTimes,
  changes: List<YearOfChange>,
  last: LastGoodYear,
) {
  col = Person { ..bors, name: "Col" }
  var years: List<List<Event>> = [samples.founding()], stands = false
  for year in 2..=last {
    var happened = List<Event>()
    for _ in 0..changes.first_items(5).count(each => each == year) {
      happened += if stands { samples.fall(2, col) } else { samples.rise(2, col) }

      stands = not stands
    }

    (realm, ruler): (Place, Person) = if stands { (2, col) } else { (0, ada) }
    happened += match times {
      :harvests => [:bounty(realm), :bounty(realm)]
      :births => [:born(realm, Person { ..col, number: 0, born: i32(year) })]
      :weddings => [:married(realm, ruler, "Dara", 1)]
    }

    years.push(happened)
  }

  years.grow_by(10, [:famine(1), :famine(1)])
  check_chronicle(samples.history_of(years))
}

fn is_upset(event: Event) -> Bool {
  event is :exiled(_, _, _) | :returned(_, _) | :revolted(_, _) | :fell(_, _)
}

// Returns the year's events with each choice of its first few changes of ruler left out.
fn abridgements(happened: [Event]) -> List<List<Event>> {
  var versions: List<List<Event>> = [[]]
  for event in happened {
    can_go = is_upset(event) or event is :crowned(_, _, _) | :reign_ended(_, _, _)
    without: List<List<Event>> = if can_go and versions.size < 32 { copy versions } else { [] }
    versions = versions.map(version => version + [event]) + without
  }

  versions
}

// No later event contradicts an edit to a record's last year, so that's where one can get through.
test "with events cut from its last year, a record is refused, or runs on and is told truly" (
  seed: u32,
) {
  history = samples.run(seed, 150)
  years = history.annals.by_year()
  for at, happened in years {
    if not happened.any(is_upset) { continue }
    for abridged in abridgements(happened) {
      var loaded = replay(seed, history.island, years[..at] + [abridged]) catch _ { continue }
      for _ in 0..100 { loaded.advance() }
      check_chronicle(loaded)
    }
  }
}
