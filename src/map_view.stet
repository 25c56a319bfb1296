// Draws the island at any size. Each character holds two square pixels, one above the other.
import extra/tui { Color, Frame, Run, Style }
import ./atlas { Cell, Place }
import ./history { History }
import ./world

const sea: Color = :rgb(16, 32, 52)
const wave = Style { color: :rgb(44, 74, 108), background: sea }

// Each realm has a hatching as well as a color, so the map can be read without color.
data Tincture { red: Int, green: Int, blue: Int, hatching: Char }

const tinctures: [Tincture; world.tincture_count] = [
  Tincture { red: 205, green: 92, blue: 82, hatching: '/' },
  Tincture { red: 92, green: 146, blue: 210, hatching: '.' },
  Tincture { red: 222, green: 188, blue: 88, hatching: ':' },
  Tincture { red: 104, green: 170, blue: 98, hatching: '"' },
  Tincture { red: 166, green: 120, blue: 200, hatching: '-' },
  Tincture { red: 228, green: 142, blue: 70, hatching: '\\' },
  Tincture { red: 78, green: 182, blue: 172, hatching: ',' },
  Tincture { red: 226, green: 146, blue: 176, hatching: '\'' },
  Tincture { red: 178, green: 200, blue: 96, hatching: '^' },
  Tincture { red: 168, green: 126, blue: 92, hatching: '=' },
  Tincture { red: 158, green: 204, blue: 230, hatching: '`' },
  Tincture { red: 214, green: 204, blue: 178, hatching: ';' },
  Tincture { red: 142, green: 150, blue: 160, hatching: '|' },
  Tincture { red: 188, green: 88, blue: 140, hatching: '_' },
]

fn Tincture.shade(self, percent: Int) -> Color {
  :rgb(u8(@red * percent / 100), u8(@green * percent / 100), u8(@blue * percent / 100))
}

fn tincture_of(history: History, realm: Place) -> Tincture {
  tinctures[history.world.realm(realm).tincture]
}

// Returns a sample of a realm's land, for a legend.
pub fn swatch(history: History, realm: Place) -> Run {
  tincture = tincture_of(history, realm)
  Run {
    text: "{tincture.hatching}{tincture.hatching}",
    style: Style { color: tincture.shade(80), background: tincture.shade(94) },
  }
}

// Where the atlas's grid lies in a frame, in pixels.
data Projection { left: Int, top: Int, width: Int, height: Int }

fn Projection.new(frame: Frame) -> Projection {
  width = min(frame.columns, frame.rows * 2 * atlas.width / atlas.height)
  height = width * atlas.height / atlas.width
  Projection { left: (frame.columns - width) / 2, top: frame.rows - height / 2, width, height }
}

fn Projection.cell_at(self, column: Int, pixel_row: Int) -> Cell? {
  (x, y) = (column - @left, pixel_row - @top)
  if not (0 <= x < @width and 0 <= y < @height) { return none }

  // This is the cell under the middle of the pixel.
  grid_row = (2 * y + 1) * atlas.height / (2 * @height)
  Cell(grid_row * atlas.width + (2 * x + 1) * atlas.width / (2 * @width))
}

// Returns the column and the row of the character that shows a cell.
fn Projection.locate(self, cell: Cell) -> (Int, Int) {
  column = @left + cell % atlas.width * @width / atlas.width
  (column, (@top + cell / atlas.width * @height / atlas.height) / 2)
}

// Rows that the map needs to fill this many columns.
pub fn rows_for(columns: Size) -> Size { columns * atlas.height / atlas.width / 2 }

// The marked provinces are named, and stand out.
pub fn draw(edit frame: Frame, history: History, marked: [Place]) {
  projection = Projection(frame)
  for row in 0..frame.rows {
    for column in 0..frame.columns {
      upper = province_at(history, projection, column, 2 * row)
      lower = province_at(history, projection, column, 2 * row + 1)
      (glyph, style) = if upper is none and lower is none {
        (if (column + row * row * 5) % 13 == 0 { '~' } else { ' ' }, wave)
      } else {
        land(history, upper, lower)
      }

      frame.put(column, row, "{glyph}", style)
    }
  }

  put_labels(edit frame, history, projection, marked)
}

fn province_at(history: History, projection: Projection, column: Int, pixel_row: Int) -> Place? {
  history.island.province_at(try projection.cell_at(column, pixel_row))
}

fn land(history: History, upper: Place?, lower: Place?) -> (Char, Style) {
  (above, below) = (color_of(history, upper), color_of(history, lower))
  top = upper else return ('▄', Style { color: below, background: above })
  realm = history.world.owner(top)
  if lower.map(bottom => history.world.owner(bottom)) != some(realm) {
    return ('▀', Style { color: above, background: below })
  }

  tincture = tincture_of(history, realm)
  (tincture.hatching, Style { color: tincture.shade(brightness(top) - 10), background: above })
}

// The provinces of a realm differ a little, so that they can be told apart.
fn brightness(province: Place) -> Int { 100 - 4 * (province % 5) }

fn color_of(history: History, province: Place?) -> Color {
  place = province else return sea
  tincture_of(history, history.world.owner(place)).shade(brightness(place))
}

// A map has to be this wide to name the provinces as well as the realms.
const detailed_width = 72

const ink: Color = :rgb(20, 16, 12)
const highlight = Style { bold: true, reverse: true }

// Marked provinces are named first, and then the largest realms. A name that would cover another is
// left out, and if its province is marked, the town gets a star.
fn put_labels(edit frame: Frame, history: History, projection: Projection, marked: [Place]) {
  var places = List<Place>(), taken = List<Label>()
  lesser = if projection.width >= detailed_width { atlas.all_places() } else { [] }
  for place in marked + history.world.realms_by_size() + lesser { places.push_unique(place) }
  for place in places {
    is_seat = history.world.owner(place) == place
    name = history.island.name(place)
    text = if is_seat { name.upper_ascii() } else { Text(name) }
    (column, town_row) = projection.locate(history.island.town(place))
    start = max(min(column - text.size / 2, frame.columns - text.size), 0)

    // A mark mustn't be lost over the edge of the map.
    label = [town_row, town_row + 1, town_row - 1]
        .filter(row => 0 <= row < frame.rows or not marked.has(place))
        .map(row => Label { row, start, end: start + text.size })
        .first_where(choice => not taken.any(other => other.touches(choice))) else {
      if marked.has(place) { put_star(edit frame, edit taken, column, town_row) }
      continue
    }

    style = if marked.has(place) {
      highlight
    } else {
      Style { color: ink, background: color_of(history, place), bold: is_seat }
    }

    frame.put(start, label.row, text, style)
    taken.push(label)
  }
}

// Only marks have been put so far, so a town that's covered already stands out.
fn put_star(edit frame: Frame, edit taken: List<Label>, column: Int, row: Int) {
  if taken.any(other => other.row == row and other.start <= column < other.end) { return }

  frame.put(column, row, "*", highlight)
  taken.push(Label { row, start: column, end: column + 1 })
}

data Label { row: Int, start: Int, end: Int }

fn Label.touches(self, other: Label) -> Bool {
  @row == other.row and @start <= other.end and other.start <= @end
}
