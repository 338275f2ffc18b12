// Which cells a ship is over. It's a circle centered on a cell, so its heading doesn't matter.
import ./grid { Cell, Grid, max_side }

pub const max_beam = 255

// The ship's diameter, in cells.
pub type Beam = Int where 1 <= it <= max_beam

// Just touching a cell doesn't count.
pub spec fn is_over(beam: Beam, center: Cell, cell: Cell) -> Bool {
  covers(beam, cell.x - center.x, cell.y - center.y)
}

spec fn covers(beam: Int, dx: Int, dy: Int) -> Bool {
  across = max(0, 2 * dx.abs() - 1)
  down = max(0, 2 * dy.abs() - 1)
  across * across + down * down < beam * beam
}

// How many cells the ship reaches from its center, along the center's row or column.
pub fn radius(beam: Beam) -> Int { beam / 2 }

pub spec fn stays_in(grid: Grid, beam: Beam, center: Cell) -> Bool {
  every cell: Cell {
    if is_over(beam, center, cell) { grid.has(cell) }
  }
}

proof fn reaches_its_radius(beam: Beam, center: Cell) {
  require 0 <= center.x < max_side and 0 <= center.y < max_side
  claim is_over(beam, center, Cell { ..center, x: center.x - radius(beam) })
    and is_over(beam, center, Cell { ..center, x: center.x + radius(beam) })
    and is_over(beam, center, Cell { ..center, y: center.y - radius(beam) })
    and is_over(beam, center, Cell { ..center, y: center.y + radius(beam) })
}

pub fn fits(grid: Grid, beam: Beam, center: Cell) -> Bool {
  claim result == stays_in(grid, beam, center) by {
    if grid.has(center) { reaches_its_radius(beam, center) }
  }

  margin = radius(beam)
  margin <= center.x < grid.width - margin and margin <= center.y < grid.height - margin
}

// Returns how far the ship reaches to each side in its center's row, and then in each row further
// from that. It's the same for columns.
pub fn half_widths(beam: Beam) -> List<Int> {
  claim result.size == radius(beam) + 1
  claim every half_width in result { 0 <= half_width <= radius(beam) }
  claim every far in 0..result.size {
    every near in 0..far { result[near] >= result[far] }
  }

  claim every center: Cell, cell: Cell {
    is_over(beam, center, cell)
      == ((cell.y - center.y).abs() <= radius(beam)
        and (cell.x - center.x).abs() <= result[(cell.y - center.y).abs()])
  }

  List.filled_by(radius(beam) + 1, rows_away => {
    to_edge = max(0, 2 * rows_away - 1)  // in half cells, from the center to that row's nearer edge
    ((beam * beam - to_edge * to_edge - 1).isqrt() + 1) / 2
  })
}

// Visits the cells that a ship comes over along a route: those under it at the start, and then
// those that each step adds. A cell comes up again if the ship leaves it and returns.
pub fn sweep(beam: Beam, route: [Cell], visit: fn(Cell)) {
  start = route.first() else return
  rows = half_widths(beam)
  reach = radius(beam)
  for dy in -reach..=reach {
    half_width = rows[dy.abs()]
    for dx in -half_width..=half_width { visit(Cell { x: start.x + dx, y: start.y + dy }) }
  }

  for i in 1..route.size {
    center = route[i]
    (step_x, step_y) = (center.x - route[i - 1].x, center.y - route[i - 1].y)
    for aside in -reach..=reach {
      ahead = rows[aside.abs()]
      visit(Cell {
        x: center.x + ahead * step_x + aside * step_y,
        y: center.y + ahead * step_y + aside * step_x,
      })
    }
  }
}
