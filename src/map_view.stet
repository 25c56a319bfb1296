// Draws the island at any size. Each character holds two square pixels, one above the other.
import extra/tui { Color, Frame, Style }
import ./atlas { Atlas, Cell, Place }

const sea: Color = :rgb(16, 32, 52)
const wave = Style { color: :rgb(44, 74, 108), background: sea }

// Where the atlas's grid lies in a frame, in pixels.
data Projection { left: Int, top: Int, width: Int, height: Int }

fn Projection.new(frame: Frame) -> Projection {
  width = min(frame.columns, frame.rows * 2 * atlas.width / atlas.height)
  height = width * atlas.height / atlas.width
  Projection { left: (frame.columns - width) / 2, top: frame.rows - height / 2, width, height }
}

fn Projection.cell_at(self, column: Int, pixel_row: Int) -> Cell? {
  (x, y) = (column - @left, pixel_row - @top)
  if not (0 <= x < @width and 0 <= y < @height) { return none }

  // This is the cell under the middle of the pixel.
  grid_row = (2 * y + 1) * atlas.height / (2 * @height)
  Cell(grid_row * atlas.width + (2 * x + 1) * atlas.width / (2 * @width))
}

pub fn draw(edit frame: Frame, island: Atlas) {
  projection = Projection(frame)
  for row in 0..frame.rows {
    for column in 0..frame.columns {
      upper = province_at(island, projection, column, 2 * row)
      lower = province_at(island, projection, column, 2 * row + 1)
      if upper is none and lower is none {
        frame.put(column, row, if (column + row * row * 5) % 13 == 0 { "~" } else { " " }, wave)
      } else {
        frame.put(column, row, "▀", Style { color: color_of(upper), background: color_of(lower) })
      }
    }
  }
}

fn province_at(island: Atlas, projection: Projection, column: Int, pixel_row: Int) -> Place? {
  island.province_at(try projection.cell_at(column, pixel_row))
}

fn color_of(province: Place?) -> Color {
  if province is some(place) { :rgb(90, u8(110 + 3 * place), 70) } else { sea }
}
