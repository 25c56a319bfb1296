// Small pieces of English.

const small_numbers: List<Text> = [
  "no", "one", "two", "three", "four", "five", "six", "seven", "eight", "nine", "ten", "eleven",
  "twelve",
]

pub fn number(count: Int) -> Text { small_numbers.get(count) else "{count}" }

// The noun's plural has to be made by adding an s.
pub fn counted(count: Int, noun: Str) -> Text {
  "{number(count)} {noun}{if count == 1 { "" } else { "s" }}"
}

pub fn times(count: Int) -> Text {
  match count {
    1 => "once"
    2 => "twice"
    else => "{number(count)} times"
  }
}

pub fn listed(items: [Text]) -> Text {
  if items.size < 2 { return items.join("") }
  "{items[..items.size - 1].join(", ")} and {items[items.size - 1]}"
}

pub fn capitalized(text: Str) -> Text {
  first = text.first_bytes(1)
  "{first.upper_ascii()}{text[first.size..]}"
}

// Both years are included.
pub fn span(first: Int, last: Int) -> Text {
  if first == last { "{first}" } else { "{first}–{last}" }
}

const numerals: List<(Int, Text)> = [
  (1000, "M"),
  (900, "CM"),
  (500, "D"),
  (400, "CD"),
  (100, "C"),
  (90, "XC"),
  (50, "L"),
  (40, "XL"),
  (10, "X"),
  (9, "IX"),
  (5, "V"),
  (4, "IV"),
  (1, "I"),
]

// Roman numerals only go from 1 to 3,999, so any other number is written in digits.
pub fn roman(value: Int) -> Text {
  if not 1 <= value <= 3999 { return "{value}" }

  var written = "", left = value
  for (worth, letters) in numerals {
    written.add(letters.repeat(left / worth))
    left %= worth
  }

  written
}

test counted {
  0, "war"  => "no wars"
  1, "war"  => "one war"
  12, "war" => "twelve wars"
  13, "war" => "13 wars"
}

test roman {
  1    => "I"
  14   => "XIV"
  1999 => "MCMXCIX"
  4000 => "4000"
}

expect listed(["a"]) == "a" and listed(["a", "b", "c"]) == "a, b and c"
expect capitalized("one war") == "One war" and capitalized("") == ""
