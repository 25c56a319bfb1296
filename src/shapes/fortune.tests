import /src/samples { Scribe }

const gain: Event = :border(2, 1, 0, :conquest)
const loss: Event = :border(2, 0, 1, :conquest)

test "five provinces make a rise for one realm and a decline for the other" {
  var scribe = Scribe()
  scribe.live(4, [gain])
  expect scribe.episodes().is_empty()

  scribe.live(1, [gain])
  expect scribe.episodes() == ["2- The Rise of A", "2- The Decline of B"]
}

test "both are renamed if half of the provinces go back" {
  var scribe = Scribe()
  scribe.live(6, [gain])
  scribe.live(3, [loss])
  expect scribe.episodes() == [
    "2-10 The Rise of A > The Overreach of A",
    "2-10 The Decline of B > The Ordeal and Recovery of B",
  ]
}

test "a rise can become an empire, and a decline a fall" {
  var scribe = Scribe()
  scribe.live(10, [gain])
  scribe.live(1, [:fell(1, 0)])
  expect scribe.episodes() == [
    "2- The Rise of A > The Empire of A",
    "2-12 The Decline of B > The Decline and Fall of B",
    "1- Ada I the Conqueror, of A",
    "1- Bors I the Unlucky, of B",
  ]
}
