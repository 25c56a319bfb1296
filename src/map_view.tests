// These tests read a drawn map as a person would, by matching its colors to the legend's.
import ./ledger
import ./samples
import ./world { World, tincture_count }

data Glyph { char: Char, style: Style }

fn drawn(history: History, size: (Int, Int), marked: [Place] = []) -> List<List<Glyph>> {
  var frame = Frame.new(size)
  draw(edit frame, history, marked)
  frame.runs().map(row => row.flat_map(run => run.text.char_list()
    .map(char => Glyph { char, style: run.style })))
}

// Returns every color that passes for a realm's, which is its sample in the legend or a little
// lighter or darker.
fn key_to(history: History) -> Map<Color, Place> {
  var key = Map<Color, Place>()
  for standing in ledger.standings(history) {
    sample = swatch(history, standing.realm)
    tincture = tinctures.first_where(each => each.shade(94) == sample.style.background)
      else panic("a sample has one of the tinctures")
    expect sample.text == "{tincture.hatching}".repeat(2)
    for percent in 70..=100 {
      expect not key.has(tincture.shade(percent))
      key[tincture.shade(percent)] = standing.realm
    }
  }

  key
}

// Returns the colors of a character's upper half and its lower.
fn Glyph.halves(self) -> (Color, Color) {
  match @char {
    '▀' => (@style.color, @style.background)
    '▄' => (@style.background, @style.color)
    else => (@style.background, @style.background)
  }
}

// Each size has the margins that it leaves beside the grid and above it, in pixels, and the number
// of cells across a pixel.
const layouts: List<((Int, Int), Int, Int, Int)> = [
  ((96, 36), 0, 0, 1),
  ((100, 36), 2, 0, 1),
  ((32, 15), 0, 3, 3),
]

test "every pixel has the color of the realm that the annals give it to" (seed: u32, years: u8) {
  history = samples.run(seed, 2 * Int(years))
  (held, key) = (ledger.holders(history), key_to(history))
  for (size, left, top, scale) in layouts {
    for row, glyphs in drawn(history, size) {
      for column, glyph in glyphs {
        if Int(glyph.char) < 128 and u8(Int(glyph.char)).is_letter() { continue }

        for half, color in [glyph.halves().0, glyph.halves().1] {
          (x, y) = ((column - left) * scale + scale / 2, (2 * row + half - top) * scale + scale / 2)
          is_on_grid = 0 <= x < atlas.width and 0 <= y < atlas.height
          cell = if is_on_grid {
            history.island.province_at(Cell(y * atlas.width + x))
          } else {
            none
          }

          place = cell else {
            expect color == sea
            continue
          }

          expect (x, y, key.get(color)) == (x, y, some(held[place]))
          expect glyph.char is '▀' | '▄'
            or swatch(history, held[place]).text.starts_with("{glyph.char}")
        }
      }
    }
  }
}

data Word { text: Text, middle: Int, row: Int, style: Style }

fn words(rows: [List<Glyph>]) -> List<Word> {
  var found = List<Word>()
  for row, glyphs in rows {
    var text = ""
    for column in 0..=glyphs.size {
      if glyphs.get(column) is some(glyph) and glyph.char is 'a'..='z' | 'A'..='Z' {
        text.push_char(glyph.char)
      } else if not text.is_empty() {
        middle = column - text.size + text.size / 2
        found.push(Word { text, middle, row, style: glyphs[column - 1].style })
        text = ""
      }
    }
  }

  found
}

test "each name is at its town, in its holder's color, or marked" (seed: u32, years: u8, a: Place) {
  history = samples.run(seed, 2 * Int(years))
  (held, key) = (ledger.holders(history), key_to(history))

  // The margins leave room for a name at the coast.
  labels = words(drawn(history, (116, 36), marked: [a]))
  expect labels.count(label => label.style.reverse) == 1
  for label in labels {
    place = atlas.all_places()
        .first_where(each => label.text.equals_no_case_ascii(history.island.name(each)))
      else panic("{label.text} isn't a province")
    town = history.island.town(place)
    expect label.middle == 10 + town % atlas.width
      and (label.row - town / atlas.width / 2).abs() <= 1
    expect (label.text == label.text.upper_ascii()) == (held[place] == place)
    expect if place == a {
      label.style.reverse
    } else {
      key.get(label.style.background) == held[place]
    }
  }
}

fn check_marks(history: History) {
  size = (35, 13)  // as it is at 80 by 24
  for standing in ledger.standings(history) {
    rows = drawn(history, size, marked: standing.lands)
    named = words(rows).filter(word => word.style.reverse).map(word => word.text.lower_ascii())
    names = standing.lands.map(land => history.island.name(land).lower_ascii())
    expect named.all(name => names.has(name))
    for at, land in standing.lands {
      (column, row) = Projection(Frame.new(size)).locate(history.island.town(land))
      expect named.has(names[at]) or rows[row][column].style.reverse
    }
  }
}

test "on a crowded map, each marked province is named or has its town marked" (
  seed: u32,
  years: u8,
) {
  check_marks(samples.run(seed, 2 * Int(years)))
}

// Eskby's town is in the last row, where another name comes first.
test "a marked name isn't moved off the map" { check_marks(History(108)) }

test "no two realms on a map can have the same color or hatching" {
  expect Set.of(tinctures.map(each => each.hatching)).size == tincture_count
  var world = World()
  world.pass_year(1, samples.founding())
  for seat in [2, 14, 16, 28, 30, 4, 18, 32, 6, 20, 34, 8].map(each => Place(each)) {
    world.pass_year(2, samples.rise(seat))
  }

  expect Set.of(world.realms.map((_, realm) => realm.tincture)).size == tincture_count
}
