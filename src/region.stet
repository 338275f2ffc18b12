// A set of a grid's cells, which can be widened by a ship in the same time whatever its beam.
import ./grid { Cell, Grid }
import ./ship { Beam }

pub type Region { pub readonly grid: Grid, rows: List<List<Bool>> }
  claim @rows.size == @grid.height
  claim every row in @rows { row.size == @grid.width }

pub fn Region.of(grid: Grid, includes: fn(Cell) -> Bool) -> Region {
  rows = List.filled_by(grid.height, y => List.filled_by(grid.width, x => includes(Cell { x, y })))
  Region { grid, rows }
}

pub fn Region.of_cells(grid: Grid, cells: [Cell]) -> Region {
  claim result.grid == grid
  claim every cell: Cell { result.has(cell) == cells.has(cell) }

  var region = Region.of(grid, _ => false)
  for cell in cells { region.rows[cell.y][cell.x] = true }

  region
}

pub fn Region.has(self, cell: Cell) -> Bool { @grid.has(cell) and @rows[cell.y][cell.x] }

// Returns the places where a ship would be over some cell of the region. Those are also the cells
// that it would be over from some place in the region.
pub fn Region.widened(self, beam: Beam) -> Region {
  claim result.grid == @grid
  claim every center: Cell {
    result.has(center)
      == (@grid.has(center) and any cell: Cell { @has(cell) and ship.is_over(beam, center, cell) })
  }

  // In each column, only the region's nearest cell matters, since the ship is widest there.
  half_widths = ship.half_widths(beam)
  distances = @rows_away()
  rows = distances.map(row => cover_row(row, half_widths))
  prove every center: Cell, column: Int {
    if @grid.has(center) and reaches(distances[center.y], half_widths, column, center.x) {
      any cell: Cell { @has(cell) and ship.is_over(beam, center, cell) }
    }
  } by {
    if @grid.has(center) and reaches(distances[center.y], half_widths, column, center.x) {
      prove @is_within(column, center.y, distances[center.y][column])
    }
  }

  Region { grid: @grid, rows }
}

// No ship reaches this far from its center.
const out_of_reach = ship.max_beam / 2 + 1

// Returns how far each cell is from the region's nearest cell in its column, up to `out_of_reach`.
fn Region.rows_away(self) -> List<List<u8>> {
  claim @is_bounded_by(result)
  claim every cell: Cell, y: Int {
    if @has(cell) and 0 <= y < @grid.height { result[y][cell.x] <= (cell.y - y).abs() }
  }

  var distances = @rows.map(row => row.map(is_in => if is_in { u8(0) } else { u8(out_of_reach) }))
  prove every y in 0..@grid.height {
    every x in 0..@grid.width { @is_within(x, y, distances[y][x]) }
  } by {
    if @rows[y][x] { own_cell_is_within(self, Cell { x, y }) }
  }

  for y in 1..distances.size {
    invariant @is_bounded_by(distances)
    invariant every cell: Cell, row: Int {
      if @has(cell) and (row == cell.y or cell.y <= row < y) {
        distances[row][cell.x] <= row - cell.y
      }
    }

    pass_on(distances[y - 1], edit distances[y])
  }

  for y in reverse 1..distances.size {
    invariant @is_bounded_by(distances)
    invariant every cell: Cell, row: Int {
      if @has(cell) and 0 <= row < @grid.height and (row >= cell.y or row >= y - 1) {
        distances[row][cell.x] <= (row - cell.y).abs()
      }
    }

    pass_on(distances[y], edit distances[y - 1])
  }

  distances
}

// Returns whether each distance that's within reach has a cell of the region that near.
spec fn Region.is_bounded_by(self, distances: [List<u8>]) -> Bool {
  distances.size == @grid.height
    and (every row in distances { row.size == @grid.width })
    and every y in 0..@grid.height {
      every x in 0..@grid.width { @is_within(x, y, distances[y][x]) }
    }
}

spec fn Region.is_within(self, x: Int, y: Int, distance: Int) -> Bool {
  distance >= out_of_reach or any cell: Cell {
    @has(cell) and cell.x == x and (cell.y - y).abs() <= distance
  }
}

proof fn own_cell_is_within(region: Region, cell: Cell) {
  require region.has(cell)
  claim region.is_within(cell.x, cell.y, 0)
}

// A cell is at most one further from the region than its neighbor in the next row is.
fn pass_on(neighbor: [u8], edit row: List<u8>) {
  require neighbor.size == row.size
  claim row.size == neighbor.size
  claim every x in 0..row.size {
    row[x] == min((old row)[x], min(neighbor[x], out_of_reach) + 1)
  }

  for x in 0..row.size { row[x] = min(row[x], min(neighbor[x], out_of_reach) + 1) }
}

// Each column that's near enough to the region covers a stretch of the row to each side of it.
fn cover_row(distances: [u8], half_widths: [Int]) -> List<Bool> {
  claim result.size == distances.size
  claim every x in 0..result.size {
    result[x] == any column in 0..distances.size { reaches(distances, half_widths, column, x) }
  }

  var row = List.filled(distances.size, false), right_end = -1, left_end = distances.size
  for x in 0..distances.size {
    invariant every column in 0..x {
      if half_widths.get(distances[column]) is some(width) { column + width <= right_end }
    }

    invariant right_end == -1 or any column in 0..x {
      half_widths.get(distances[column]) is some(width) and column + width == right_end
    }

    invariant every done in 0..x {
      row[done] == any column in 0..=done { reaches(distances, half_widths, column, done) }
    }

    if half_widths.get(distances[x]) is some(half_width) {
      right_end = max(right_end, x + half_width)
    }

    row[x] = x <= right_end
  }

  for x in reverse 0..distances.size {
    invariant every column in x..distances.size {
      if half_widths.get(distances[column]) is some(width) { column - width >= left_end }
    }

    invariant left_end == distances.size or any column in x..distances.size {
      half_widths.get(distances[column]) is some(width) and column - width == left_end
    }

    if half_widths.get(distances[x]) is some(half_width) {
      left_end = min(left_end, x - half_width)
    }

    if left_end <= x { row[x] = true }
  }

  row
}

spec fn reaches(distances: [u8], half_widths: [Int], column: Int, x: Int) -> Bool {
  distances.get(column) is some(distance)
    and half_widths.get(distance) is some(width)
    and (column - x).abs() <= width
}
