// Invents the names of places and people.
import random { Rng }
import ./events { Sex }

// A name is plain letters, so it's safe to show or export even if it was read from a file.
pub type Name = Text where not it.is_empty() and it.bytes.all(byte => byte.is_letter())

const place_starts: List<Text> = [
  "Ald", "Ash", "Bel", "Bran", "Cael", "Cor", "Dun", "Dray", "Eld", "Esk", "Fal", "Fen", "Gal",
  "Grim", "Hal", "Hes", "Ith", "Ir", "Jor", "Kar", "Kes", "Lor", "Lyn", "Mar", "Mor", "Nar", "Nor",
  "Or", "Os", "Pel", "Pen", "Quen", "Rav", "Ros", "Sel", "Sar", "Tal", "Thorn", "Ul", "Um", "Vael",
  "Ver", "Wen", "Wyr", "Yar", "Zan",
]

const place_endings: List<Text> = [
  "mere", "mark", "wick", "holt", "dale", "moor", "ia", "and", "eth", "ay", "ovia", "gard", "fell",
  "ost", "esse", "crag", "haven", "wold", "une", "by", "stead", "march", "ford", "heim", "shaw",
  "combe", "ica", "anth", "ux", "ion", "ada", "minster", "bourne", "ney", "ecca", "ent", "umber",
  "isle", "ach", "ene", "low", "tor",
]

const women: List<Name> = [
  "Adela", "Brenna", "Cerys", "Dagna", "Edith", "Freya", "Gisla", "Hilde", "Isolde", "Jessamy",
  "Katla", "Linnet", "Maud", "Nessa", "Orla", "Petra", "Rowena", "Sigrid", "Thyra", "Una", "Vesna",
  "Wynne", "Ysolt", "Zora", "Averil", "Elspeth", "Imogen", "Morwen", "Sabeth", "Tamsin", "Odile",
]

const men: List<Name> = [
  "Aldric", "Bertram", "Corvin", "Dunstan", "Edmar", "Fulk", "Godric", "Hamon", "Ivo", "Jocelin",
  "Kenric", "Leof", "Merric", "Niall", "Osric", "Piers", "Ranulf", "Soren", "Tancred", "Ulric",
  "Valdis", "Wystan", "Yorath", "Anselm", "Baldwin", "Emeric", "Garrick", "Lothar", "Odo", "Rurik",
  "Torvald",
]

// Each house has a few favorite names, which come round again over the generations.
pub fn person(edit rng: Rng, sex: Sex, house: Size) -> Name {
  choices = if sex is :woman { women[..] } else { men[..] }
  choices[(house * 5 + rng.below(9)) % choices.size]
}

// No two of the names begin or end alike, so that they're easy to tell apart.
pub fn places(edit rng: Rng, count: Size) -> List<Name> {
  require count <= min(place_starts.size, place_endings.size)

  starts = rng.sample(place_starts, count)
  endings = rng.sample(place_endings, count)

  // allow(slow-guard): a name is only a few letters long.
  List.filled_by(count, at => Name("{starts[at]}{endings[at]}"))
}
