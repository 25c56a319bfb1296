import /src/events { Means }
import /src/excerpts { struck_out, told_as }
import /src/history { History }
import /src/plots { Plot }
import /src/samples { Scribe }

const gain: Event = :border(2, 1, 0, :conquest)
const loss: Event = :border(2, 0, 1, :conquest)

test "five provinces make a rise for one realm and a decline for the other" {
  var scribe = Scribe()
  scribe.live(4, [gain])
  expect scribe.episodes().is_empty()

  scribe.live(1, [gain])
  expect scribe.episodes() == ["2- The Rise of A", "2- The Decline of B"]
}

test "both are renamed if half of the provinces go back" {
  var scribe = Scribe()
  scribe.live(6, [gain])
  scribe.live(3, [loss])
  expect scribe.episodes() == [
    "2-10 The Rise of A > The Overreach of A",
    "2-10 The Decline of B > The Ordeal and Recovery of B",
  ]
}

test "a rise can become an empire, and a decline a fall" {
  var scribe = Scribe()
  scribe.live(10, [gain])
  scribe.live(1, [:fell(1, 0)])
  expect scribe.episodes() == [
    "2- The Rise of A > The Empire of A",
    "2-12 The Decline of B > The Decline and Fall of B",
    "1- Ada I the Conqueror, of A",
    "1- Bors I the Unlucky, of B",
  ]
}

// The provinces that A gets from B in one year, and then those that it gives back.
data Swing {
  won: Int where 0 <= it <= 11,
  won_by: Means,
  lost: Int where 0 <= it <= 5,
  lost_by: Means,
}

// A plain model of the titles that A's rise gets, with their years, if it begins in year 2.
fn titles_of_rise(swings: [Swing]) -> List<(Int, Text)> {
  var titles = List<(Int, Text)>(), ahead = 0, most = 0
  for at, swing in swings {
    most = max(most, ahead + swing.won)
    ahead += swing.won - swing.lost
    has_turned = ahead <= most / 2
    has_conquered = swings[..at + 1].any(each => each.won > 0 and each.won_by is :conquest)
    ending = if has_conquered { "Overreach" } else { "Waxing and Waning" }
    word: Text = if has_turned { ending } else if most >= 10 { "Empire" } else { "Rise" }
    is_due = if titles.last() is some((_, latest)) {
      word != latest
    } else {
      at > 0 and most >= 5 and (has_turned or swing.won > swing.lost)
    }

    if is_due { titles.push((2 + at, word)) }
    if has_turned { break }
  }

  titles
}

// The fact-checker only reads the titles that were given, so it can't tell that one came late.
test "a rise or a decline is named in the first year that fits it, and is then revised in any" (
  first: Swing,
  later: List<Swing>,
) {
  swings = [Swing { ..first, won: max(first.won, 1) }] + later.first_items(8)
  var scribe = Scribe()
  for swing in swings {
    gains = List.filled(swing.won, Event.border(2, 1, 0, swing.won_by))
    scribe.live(1, gains + List.filled(swing.lost, Event.border(2, 0, 1, swing.lost_by)))
  }

  rise = titles_of_rise(swings)
  expect titles_since_year_2(scribe, :fortune(0, :rise))
    == rise.map(((year, word)) => (year, "The {word} of A"))

  // B's decline is the same episode from the other side, with no title that answers to an empire.
  var decline = rise.map(
    ((year, word)) => (
      year,
      "The {if word is "Rise" | "Empire" { "Decline" } else { "Ordeal and Recovery" }} of B",
    )
  )
  decline.dedup_by(title => title.1)
  expect titles_since_year_2(scribe, :fortune(1, :decline)) == decline
}

fn titles_since_year_2(scribe: Scribe, plot: Plot) -> List<(Int, Text)> {
  episode = scribe.chronicle.episodes.all.first_where(
    each => each.thread.plot == plot and each.thread.first == 2
  ) else return []
  episode.titles.all.map(title => (title.year, samples.plain(title.name.text)))
}

// Returns the first year of each episode that has that title, or once had it.
fn beginnings(history: History, title: Str) -> List<Int> {
  history.chronicle.episodes.all
    .filter(episode => episode.titles.all.any(each => each.name.text == title))
    .map(episode => episode.thread.first)
}

test "a decline isn't announced in a year of victory, or a rise in a year of defeat" {
  history = samples.run(1, 1000)
  expect not beginnings(history, "The Decline of Norumber").has(540)
  expect not beginnings(history, "The Rise of Aldbourne").has(664)

  overreach = told_as(history, "The Overreach of Norumber", "520–540") else panic("it's told")
  expect struck_out(overreach) == ["The Rise of Norumber, my title from 528 to 540"]
}

test "a rise that had to wait is named in a later year of gains" {
  year = each(42..=48)
  expect beginnings(samples.run(43, year), "The Rise of Hesisle")
    == if year < 48 { [] } else { [41] }
}

test "a rise that is over before it can be named has no former title" {
  waning = told_as(samples.run(178, 40), "The Waxing and Waning of Dunbourne", "22–32")
    else panic("it's told")
  expect struck_out(waning).is_empty()
}

test "a finished rise is only an overreach if the realm conquered something" {
  waning = told_as(samples.run(401, 65), "The Waxing and Waning of Hesumber", "60–65")
    else panic("it isn't told")
  expect waning[0].sentence.evidence.count() == 11

  renamed = told_as(samples.run(15, 155), "The Waxing and Waning of Dunhaven", "117–155")
    else panic("it isn't told")
  expect struck_out(renamed) is [rise]
    and rise.starts_with("The Rise of Dunhaven,")
    and rise.ends_with(" to 155")

  expect told_as(samples.run(7, 180), "The Overreach of Duntor", "23–53") is not none
}
