// A set of a grid's cells, which can be widened by a ship in the same time whatever its beam.
import ./grid { Cell, Grid }
import ./ship { Beam }

pub type Region { pub readonly grid: Grid, rows: List<List<Bool>> }
  claim @rows.size == @grid.height
  claim every row in @rows { row.size == @grid.width }

pub fn Region.of(grid: Grid, includes: fn(Cell) -> Bool) -> Region {
  rows = List.filled_by(grid.height, y => List.filled_by(grid.width, x => includes(Cell { x, y })))
  Region { grid, rows }
}

pub fn Region.of_cells(grid: Grid, cells: [Cell]) -> Region {
  claim result.grid == grid
  claim every cell: Cell { result.has(cell) == cells.has(cell) }

  var region = Region.of(grid, _ => false)
  for cell in cells { region.rows[cell.y][cell.x] = true }

  region
}

pub fn Region.has(self, cell: Cell) -> Bool { @grid.has(cell) and @rows[cell.y][cell.x] }

// Returns the places where a ship would be over some cell of the region. Those are also the cells
// that it would be over from some place in the region.
pub fn Region.widened(self, beam: Beam) -> Region {
  claim result.grid == @grid
  claim every center: Cell {
    result.has(center)
      == (@grid.has(center) and any cell: Cell { @has(cell) and ship.is_over(beam, center, cell) })
  }

  // In each column, only the region's nearest cell matters, since the ship is widest there.
  half_widths = ship.half_widths(beam)
  rows = @rows_away().map(distances => cover_row(distances, half_widths))
  Region { grid: @grid, rows }
}

// No ship reaches this far from its center.
const out_of_reach = ship.max_beam / 2 + 1

// Returns how far each cell is from the region's nearest cell in its column, up to `out_of_reach`.
fn Region.rows_away(self) -> List<List<u8>> {
  var distances = @rows.map(row => row.map(is_in => if is_in { u8(0) } else { u8(out_of_reach) }))
  for y in 1..distances.size { pass_on(distances[y - 1], edit distances[y]) }
  for y in reverse 1..distances.size { pass_on(distances[y], edit distances[y - 1]) }

  distances
}

fn pass_on(neighbor: [u8], edit row: List<u8>) {
  require neighbor.size == row.size

  for x in 0..row.size { row[x] = min(row[x], min(neighbor[x], out_of_reach) + 1) }
}

// Each column that's near enough to the region covers a stretch of the row to each side of it.
fn cover_row(distances: [u8], half_widths: [Int]) -> List<Bool> {
  var row = List.filled(distances.size, false), right_end = -1, left_end = distances.size
  for x in 0..distances.size {
    if half_widths.get(distances[x]) is some(half_width) {
      right_end = max(right_end, x + half_width)
    }

    row[x] = x <= right_end
  }

  for x in reverse 0..distances.size {
    if half_widths.get(distances[x]) is some(half_width) {
      left_end = min(left_end, x - half_width)
    }

    if left_end <= x { row[x] = true }
  }

  row
}
