// Invents the names of places.
import random { Rng }

// A name is plain letters, so it's safe to show or export even if it was read from a file.
pub type Name = Text where not it.is_empty() and it.bytes.all(byte => byte.is_letter())

const place_starts: List<Text> = [
  "Ald", "Ash", "Bel", "Bran", "Cael", "Cor", "Dun", "Dray", "Eld", "Esk", "Fal", "Fen", "Gal",
  "Grim", "Hal", "Hes", "Ith", "Ir", "Jor", "Kar", "Kes", "Lor", "Lyn", "Mar", "Mor", "Nar", "Nor",
  "Or", "Os", "Pel", "Pen", "Quen", "Rav", "Ros", "Sel", "Sar", "Tal", "Thorn", "Ul", "Um", "Vael",
  "Ver", "Wen", "Wyr", "Yar", "Zan",
]

const place_endings: List<Text> = [
  "mere", "mark", "wick", "holt", "dale", "moor", "ia", "and", "eth", "ay", "oria", "gard", "fell",
  "ith", "esse", "mont", "haven", "wold", "une", "ary",
]

// No two of the names begin alike, so that they're easy to tell apart.
pub fn places(edit rng: Rng, count: Size) -> List<Name> {
  require count <= place_starts.size

  rng.sample(place_starts, count).map(start => Name("{start}{pick(edit rng, place_endings)}"))
}

fn pick(edit rng: Rng, words: [Text]) -> Text {
  rng.choice(words) else panic("no list of words is empty")
}
