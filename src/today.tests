import ./realm_list
import ./samples { ada, bors }
import ./today_model

fn page(history: History, name: Str) -> List<Sentence> {
  tell(history, samples.place(history, name))
}

fn texts(history: History, name: Str) -> List<Text> { page(history, name).map(each => each.text) }

const adela = "Adela II, now aged 66, fled from Duntor to Verney in 150, and is still in exile."

test "a standing realm has its lands, ruler, heir, war, grudge and guest" {
  history = samples.run(7, 170)
  expect texts(history, "Verney") == [
    "Verney holds three provinces: Brancrag, Lorheim and Verney.",
    "King Garrick I, aged 65, has reigned since 135.",
    "The heir is Vesna, aged 31.",
    "Verney has been at war with Drayux since 170 (battles won 0, lost 1).",
    "Verney bears a grudge against Drayux.",
    adela,
  ]

  told = page(history, "Verney")
  expect told.map(sentence => sentence.evidence.entries.map(entry => entry.year))
    == [[1, 150, 158], [135], [139], [170, 170], [165], [150]]
  expect told[4].evidence.entries.map(entry => samples.dated(history, entry))
    == ["165 Drayux took Wyrlow from Verney."]
}

test "a fallen realm has its latest fall and its exiles" {
  expect texts(samples.run(7, 170), "Duntor")
    == ["In 150, the realm of Duntor passed to Thorngard.", adela]
  expect texts(samples.run(6, 100), "Orecca") == [
    "In 78, the realm of Orecca passed to Ulminster.",
    "Merric I, now aged 47, fled from Orecca to Galcombe in 78, and is still in exile.",
  ]
  expect texts(samples.run(7, 180), "Verney")[..1]
    == ["In 174, the realm of Verney passed to Drayux."]
  expect texts(samples.run(7, 180), "Verney")
    .has("Vesna, now aged 41, fled from Verney to Eldmarch in 174, and is still in exile.")
}

fn after(years: [List<Event>]) -> History { samples.history_of([samples.founding()] + years) }

test "someone who was born this year is in infancy" {
  baby = Person { name: "Col", sex: :man, born: 2, nature: :steady }
  expect tell(after([[:born(0, baby)]]), 0)[2].text == "The heir is Col, in infancy."

  king = Person { ..baby, number: 1 }
  crowning: List<Event> = [:born(0, baby), :reign_ended(0, ada, :illness), :crowned(0, king, :heir)]
  expect tell(after([crowning]), 0)[1].text == "King Col I, in infancy, has reigned since 2."

  coup: List<Event> = [
    :reign_ended(0, king, :deposed),
    :exiled(0, king, 1),
    :crowned(0, bors, :usurper),
  ]
  expect tell(after([crowning + coup]), 1)[2].text.starts_with("Col I, now in infancy, fled from ")
}

test "a war leaves out the battles of one that ended in the year that it began" {
  history = after([
    [:war(0, 1, :hunger), :battle(0, 1, 3), :peace(0, 1), :war(0, 1, :hunger), :battle(1, 0, 2)],
  ])
  war = tell(history, 0)[2]
  expect war.text.ends_with(" since 2 (battles won 0, lost 1).") and war.evidence.count() == 2
}

test "a realm that an edited save founds with no lands has its seat from that founding" {
  founding: List<Event> = [
    :founded(0, atlas.all_places().filter(place => place != 1)),
    :crowned(0, ada, :founder),
    :founded(1, []),
    :crowned(1, bors, :founder),
  ]
  history = samples.history_of([founding])
  lands = tell(history, 1)[0]
  expect lands.text == "{history.island.name(1)} holds one province: {history.island.name(1)}."
  expect lands.evidence.entries.map(entry => entry.event) == [founding[2]]
}

fn check_every_realm(history: History) {
  for listing in realm_list.listings(history) {
    expect tell(history, listing.realm).map(sentence => (sentence.text, sentence.evidence.entries))
      == today_model.page(history, listing.realm)
  }
}

test "every sentence and its events agree with a model, in any world and year" (
  seed: u32,
  years: u8,
) {
  check_every_realm(samples.run(seed, 4 * Int(years)))
}

test "every sentence and its events agree with a model, year after year" {
  var history = History(each(3, 6, 7))
  while history.year() <= 400 {
    check_every_realm(history)
    history.advance()
  }
}
