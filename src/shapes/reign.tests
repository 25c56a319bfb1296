import /src/samples { Scribe, ada, bors }

const conquest: Event = :border(2, 1, 0, :conquest)

fn bynames(scribe: Scribe) -> List<Text> { scribe.episodes().filter(name => name.contains("Ada")) }

test "a conqueror who loses it all again is remembered as rash" {
  var scribe = Scribe()
  scribe.live(7, [conquest])
  expect bynames(scribe) == ["1- Ada I the Conqueror, of A"]

  scribe.live(7, [:border(2, 0, 1, :conquest)])
  scribe.live(1, [:reign_ended(0, ada, :illness)])
  expect bynames(scribe) == ["1-16 Ada I the Conqueror, of A > Ada I the Rash, of A"]
}

test "a ruler gets no credit for what was done in the same year under another" {
  heir = Person { ..ada, number: 2 }
  var scribe = Scribe()
  scribe.live(3, [conquest, conquest])
  scribe.live(1, [:reign_ended(0, ada, :slain), :crowned(0, bors, :heir), conquest])
  scribe.live(1, [conquest, :reign_ended(0, bors, :slain), :crowned(0, heir, :heir)])
  scribe.live(3, [conquest, conquest])
  expect bynames(scribe).is_empty()
}

test "a byname stays until another is earned" {
  var scribe = Scribe()
  scribe.live(7, [:border(2, 0, 1, :conquest)])
  scribe.live(6, [conquest])
  expect bynames(scribe) == ["1- Ada I the Unlucky, of A"]

  scribe.live(1, [conquest])
  expect bynames(scribe) == ["1- Ada I the Unlucky, of A > Ada I the Rash, of A"]
}

test "a reign of 65 years is enduring" {
  (years, told): (Int, List<Text>) = each((64, []), (65, ["1-66 Ada I the Enduring, of A"]))
  var scribe = Scribe()
  scribe.live(years - 1, [])
  scribe.live(1, [:reign_ended(0, ada, :old_age)])
  expect bynames(scribe) == told
}

test byname {
  2, 6, 12, 64 => none
  2, 7, 6, 0   => "Great"
  3, 0, 9, 70  => "Builder"
  0, 1, 8, 70  => "Unlucky"
  0, 0, 0, 65  => "Enduring"
}
