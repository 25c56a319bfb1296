import /src/samples { Scribe, ada }

const wedding: Event = :married(0, ada, "Col", 1)

test "three weddings entwine two houses, until a war breaks the bond" {
  var scribe = Scribe()
  scribe.live(2, [wedding])
  expect scribe.episodes().is_empty()

  scribe.live(1, [wedding])
  scribe.live(1, [:war(1, 0, :ambition)])
  expect scribe.episodes() == ["2-5 The Entwined Houses of A and B > The Broken Bond of A and B"]
}

test "one wedding is an episode if it joins the realms" {
  var scribe = Scribe()
  scribe.live(1, [wedding])
  scribe.live(1, [:border(0, 0, 1, :inheritance), :fell(0, 1)])
  expect scribe.episodes() == ["2-3 The Union of A and B"]
}
