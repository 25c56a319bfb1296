// Invents the names of places and people.
import random { Rng }
import ./events { Sex }

// A name is plain letters, so it's safe to show or export even if it was read from a file.
pub type Name = Text where not it.is_empty() and it.bytes.all(byte => byte.is_letter())

const place_starts: List<Text> = [
  "Ald", "Ash", "Bel", "Bran", "Cael", "Cor", "Dun", "Dray", "Eld", "Esk", "Fal", "Fen", "Gal",
  "Grim", "Hal", "Hes", "Ith", "Ir", "Jor", "Kar", "Kes", "Lor", "Lyn", "Mar", "Mor", "Nar", "Nor",
  "Or", "Os", "Pel", "Pen", "Quen", "Rav", "Ros", "Sel", "Sar", "Tal", "Thorn", "Ul", "Um", "Vael",
  "Ver", "Wen", "Wyr", "Yar", "Zan",
]

const place_endings: List<Text> = [
  "mere", "mark", "wick", "holt", "dale", "moor", "ia", "and", "eth", "ay", "oria", "gard", "fell",
  "ith", "esse", "mont", "haven", "wold", "une", "ary",
]

const women: List<Text> = [
  "Adela", "Brenna", "Cerys", "Dagna", "Edith", "Freya", "Gisla", "Hilde", "Isolde", "Jessamy",
  "Katla", "Linnet", "Maud", "Nessa", "Orla", "Petra", "Rowena", "Sigrid", "Thyra", "Una", "Vesna",
  "Wynne", "Ysolt", "Zora", "Averil", "Elspeth", "Imogen", "Morwen", "Sabeth", "Tamsin", "Odile",
]

const men: List<Text> = [
  "Aldric", "Bertram", "Corvin", "Dunstan", "Edmar", "Fulk", "Godric", "Hamon", "Ivo", "Jocelin",
  "Kenric", "Leof", "Merric", "Niall", "Osric", "Piers", "Ranulf", "Soren", "Tancred", "Ulric",
  "Valdis", "Wystan", "Yorath", "Anselm", "Baldwin", "Emeric", "Garrick", "Lothar", "Odo", "Rurik",
  "Torvald",
]

// Each house has a few favorite names, which come round again over the generations.
pub fn person(edit rng: Rng, sex: Sex, house: Size) -> Name {
  choices = if sex is :woman { women[..] } else { men[..] }
  Name(choices[(house * 5 + rng.below(9)) % choices.size])
}

// No two of the names begin alike, so that they're easy to tell apart.
pub fn places(edit rng: Rng, count: Size) -> List<Name> {
  require count <= place_starts.size

  rng.sample(place_starts, count).map(start => Name("{start}{pick(edit rng, place_endings)}"))
}

fn pick(edit rng: Rng, words: [Text]) -> Text {
  rng.choice(words) else panic("no list of words is empty")
}
