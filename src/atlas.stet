// The island and its provinces, which never change.
import json { Json }
import random { Rng }
import ./names { Name }

pub const width = 96
pub const height = 72
pub const province_count = 40

// The number of a province. A realm is known by the province that is its seat, and has its name.
pub type Place = Int where 0 <= it < province_count

// A position in the grid, counted row by row from the top left.
pub type Cell = Int where 0 <= it < width * height

pub data Province { name: Name, town: Cell, neighbors: List<Place> }

// A cell that's in no province is water.
pub type Atlas { provinces: List<Province>, cells: List<Place?> }
  where provinces.size == province_count and cells.size == width * height

pub Atlas is Json

pub fn Atlas.name(self, place: Place) -> Str { @provinces[place].name }

pub fn Atlas.alphabetical(self, places: [Place]) -> List<Place> {
  places.sorted_by(place => @name(place).lower_ascii())
}

pub fn Atlas.town(self, place: Place) -> Cell { @provinces[place].town }

pub fn Atlas.neighbors(self, place: Place) -> [Place] { @provinces[place].neighbors }

pub fn Atlas.province_at(self, cell: Cell) -> Place? { @cells[cell] }

pub fn all_places() -> List<Place> { List.filled_by(province_count, number => Place(number)) }

// Returns the square of the distance between two cells.
pub fn distance_squared(a: Cell, b: Cell) -> Int {
  across = a % width - b % width
  down = a / width - b / width
  across * across + down * down
}

pub fn invent(edit rng: Rng) -> Atlas {
  land = raise_island(edit rng)
  towns = scatter_towns(edit rng, land)
  cells = divide(edit rng, land, towns)
  place_names = names.places(edit rng, province_count)
  provinces = all_places().map(place => Province {
    name: place_names[place],
    town: towns[place],
    neighbors: neighbors_of(place, cells),
  })

  Atlas { provinces, cells }
}

const land_cells = width * height * 56 / 100

// The island grows from the middle, always onto the lowest ground beside it, so it's in one piece.
fn raise_island(edit rng: Rng) -> List<Cell> {
  bays = smooth_noise(edit rng, spacing: 15, peak: 1500)
  coves = smooth_noise(edit rng, spacing: 6, peak: 850)
  middle = Cell(height / 2 * width + width / 2)
  var land = List<Cell>(), seen = Set.of([middle]), shore = Heap<(Int, Cell)>()
  shore.push((0, middle), (a, b) => a < b)
  while land.size < land_cells {
    (_, cell) = shore.pop((a, b) => a < b) else panic("the grid is larger than the island")
    land.push(cell)
    for next in cells_beside(cell) {
      if seen.has(next) { continue }
      seen.add(next)
      shore.push((outwardness(next) + bays[next] + coves[next], next), (a, b) => a < b)
    }
  }

  land
}

// This is 0 in the middle of the grid, and rises steeply near its edges.
fn outwardness(cell: Cell) -> Int {
  across = (2 * (cell % width) - width) * 100 / width
  down = (2 * (cell / width) - height) * 100 / height
  (across * across + down * down) / 14 + max(across.abs(), down.abs()).pow(8) / 10.pow(13)
}

// Returns a number below `peak` for each cell, which changes gently over `spacing` cells.
fn smooth_noise(edit rng: Rng, spacing: Int, peak: Int) -> List<Int> {
  columns = width / spacing + 2
  knots = List.filled_by(columns * (height / spacing + 2), _ => rng.below(peak))
  List.filled_by(width * height, cell => {
    (x, y) = (cell % width, cell / width)
    knot = y / spacing * columns + x / spacing
    upper = blend(knots[knot], knots[knot + 1], x % spacing, spacing)
    lower = blend(knots[knot + columns], knots[knot + columns + 1], x % spacing, spacing)
    blend(upper, lower, y % spacing, spacing)
  })
}

fn blend(from: Int, to: Int, step: Int, steps: Int) -> Int { from + (to - from) * step / steps }

// Each town takes the loneliest of a few inland sites, which spaces them without making a grid.
fn scatter_towns(edit rng: Rng, land: [Cell]) -> List<Cell> {
  is_land = Set.of(land)
  var sites = land.filter(cell => cells_beside(cell).all(next => is_land.has(next)))
  var towns = List<Cell>()
  while towns.size < province_count {
    candidates = rng.sample(sites, 12)
    town = candidates.max_by(site => towns.map(other => distance_squared(site, other)).min() else 0)
      else panic("there are more sites than towns")
    sites.retain(site => site != town)
    towns.push(town)
  }

  towns
}

// Each cell goes to the town that reaches it first over rough ground.
fn divide(edit rng: Rng, land: [Cell], towns: [Cell]) -> List<Place?> {
  roughness = smooth_noise(edit rng, spacing: 4, peak: 30)
  is_land = Set.of(land)
  var cells: List<Place?> = List.filled(width * height, none), fronts = Heap<(Int, Cell, Place)>()
  for place in all_places() { fronts.push((0, towns[place], place), (a, b) => a < b) }
  while fronts.pop((a, b) => a < b) is some((effort, cell, place)) {
    if cells[cell] is not none { continue }
    cells[cell] = place
    for next in cells_beside(cell) {
      if is_land.has(next) and cells[next] is none {
        fronts.push((effort + 5 + roughness[next], next, place), (a, b) => a < b)
      }
    }
  }

  cells
}

fn neighbors_of(place: Place, cells: [Place?]) -> List<Place> {
  var neighbors = List<Place>()
  for cell, province in cells {
    if province != some(place) { continue }
    for next in cells_beside(Cell(cell)) {
      if cells[next] is some(other) and other != place { neighbors.push_unique(other) }
    }
  }

  neighbors
}

fn cells_beside(cell: Cell) -> List<Cell> {
  var beside = List<Cell>()
  if cell % width > 0 { beside.push(cell - 1) }
  if cell % width < width - 1 { beside.push(cell + 1) }
  if cell >= width { beside.push(cell - width) }
  if cell < width * (height - 1) { beside.push(cell + width) }
  beside
}
