import /src/chronicle_audit
import /src/events { Means, Person }
import /src/excerpts { has_line, struck_out, told_as }
import /src/history { History, replay }
import /src/samples { Scribe, ada, bors }
import /src/wording

const clash: List<Event> = [:war(1, 0, :revenge), :battle(0, 1, 2), :peace(1, 0)]

fn after_wars(count: Int) -> Scribe {
  var scribe = Scribe()
  scribe.live(count, clash)
  scribe
}

test "it takes three wars to make a rivalry, and five to make a feud" {
  expect after_wars(2).episodes().is_empty()
  expect after_wars(3).episodes() == ["2- The Rivalry of A and B"]
  expect after_wars(5).episodes() == ["2- The Rivalry of A and B > The Long Feud of A and B"]
}

test "a rivalry is renamed for how it ends" {
  (ending, told): (List<Event>, Text) = each(
    ([:married(0, ada, "Col", 1)], "2-5 The Rivalry of A and B > The Reconciliation of A and B"),
    (
      [:border(1, 1, 0, :conquest), :fell(1, 0)],
      "2-5 The Rivalry of A and B > The Triumph of A over B",
    ),
    (
      [:border(1, 1, 0, :inheritance), :fell(1, 0)],
      "2-5 The Rivalry of A and B > The Inheritance of B by A",
    ),
    ([:fell(1, 2)], "2-5 The Rivalry of A and B"),
    ([:border(1, 1, 2, :inheritance), :fell(1, 2)], "2-5 The Rivalry of A and B"),
  )
  var scribe = after_wars(3)
  scribe.live(1, ending)
  expect scribe.episodes() == [told]
}

test "a rivalry over one province is named for it" {
  var scribe = Scribe()
  for (from, to) in [(0, 1), (1, 0), (0, 1)] {
    scribe.live(1, clash + [:border(2, Place(from), Place(to), :conquest)])
  }

  expect scribe.episodes() == ["2- The Struggle for C"]
}

test "a rivalry is over after 25 quiet years, and a later war doesn't reopen it" {
  var scribe = after_wars(3)
  scribe.live(24, [])
  expect scribe.episodes() == ["2- The Rivalry of A and B"]

  scribe.live(1, [])
  scribe.live(1, clash)
  expect scribe.episodes() == ["2-4 The Rivalry of A and B"]
}

// Halcombe was conquered three times, and then went back as a dowry when the rivalry ended.
test "a count of a province's conquests isn't given as all the times that it changed hands" {
  expect has_line(
    samples.run(21, 205),
    "Halcombe passed between them by conquest three times, in 167, 184 and 196.",
  )
}

test "a rivalry that ends in an inheritance is named for it, and closes with it" {
  history = samples.run(254, 170)
  lines =
    told_as(history, "The Inheritance of Yarfell by Belune", "136–162") else panic("it's told")
  expect struck_out(lines) == ["The Rivalry of Belune and Yarfell, my title from 160 to 162"]

  closing = lines[lines.size - 1].sentence
  expect closing.text
    == "In 162, Belune inherited the seat of Yarfell, and the realm of Yarfell passed to Belune."
  expect closing.evidence.entries.map(entry => wording.describe(entry, history.island))
    == ["Belune inherited the seat of Yarfell.", "The realm of Yarfell passed to Belune."]
}

test "an inheritance leaves a union of houses as it was, and a conquest is still a triumph" {
  (seed, year, title, years): (u32, Int, Text, Text) = each(
    (117, 300, "The Inheritance of Ithcrag by Orene", "234–290"),
    (117, 300, "The Union of Ithcrag and Orene", "290"),
    (1, 150, "The Triumph of Marmark over Yarby", "61–146"),
  )
  expect told_as(samples.run(seed, year), title, years) is not none
}

fn after_year(history: History, happened: List<Event>) -> History {
  replay(history.seed, history.island, history.annals.by_year() + [happened])
}

// The realm's ruler dies, and all of these lands pass to another.
fn passing(history: History, realm: Place, lands: [Place], to: Place, means: Means) -> List<Event> {
  var happened: List<Event> = [:reign_ended(realm, history.world.ruler(realm), :illness)]
  for land in lands { happened.push(:border(land, realm, to, means)) }
  happened + [:fell(realm, to)]
}

// Few rivalries end in an inheritance, so a drawn world seldom has one.
test "however one rival passes to the other, the rivalry is told truly" {
  col = Person { ..bors, name: "Col" }
  var history = samples.history_of([samples.founding(), samples.rise(2, col)])

  is_over_land = each(false, true)
  for _ in 0..each(2, 3, 5) {
    holder = history.world.owner(4)
    spoils: List<Event> = if is_over_land {
      [:border(4, holder, 1 - holder, :conquest)]
    } else {
      []
    }

    war: List<Event> = [:war(0, 1, :revenge), :battle(1 - holder, holder, 4), :peace(0, 1)]
    history = after_year(history, war + spoils)
  }

  // In that same year the rivals may have married, and the one that's left may pass to a third.
  (loser, successor): (Place, Place) = each((0, 1), (1, 0))
  var ending: List<Event> = if each(false, true) { [:married(0, ada, "Dara", 1)] } else { [] }
  ending += passing(history, loser, history.world.lands(loser), successor, each(Means.all))
  if each(false, true) {
    lands = history.world.lands(0) + history.world.lands(1)
    ending += passing(history, successor, lands, 2, :inheritance)
  }

  chronicle_audit.check(after_year(history, ending))
}
