// A verdict on every cell of a grid, for one required depth.
import ./grid { Cell, Grid, Square, are_apart }
import ./patch { Patch }
import ./region { Region }
import ./ship { Beam }
import ./summary { Depth, Verdict }

pub type Chart { pub readonly grid: Grid, rows: List<List<Verdict>> }
  claim @rows.size == @grid.height
  claim every row in @rows { row.size == @grid.width }

// A cell that no patch covers is undecided, as they all are before the overview.
pub fn Chart.of(grid: Grid, patches: [Patch], required: Depth) -> Chart {
  claim result.grid == grid
  claim result.rests_on(patches, required)

  // Nothing that has arrived is left off the chart.
  claim if are_apart(patches.map(patch => patch.square)) {
    every patch in patches { result.shows(patch, required) }
  }

  blank = List.filled(grid.width, Verdict.undecided)
  var chart = Chart { grid, rows: List.filled(grid.height, blank) }
  for patch in patches { chart.paint(patch, required) }

  chart
}

// Returns whether each deep or blocked cell has a patch that says so.
pub spec fn Chart.rests_on(self, patches: [Patch], required: Depth) -> Bool {
  every cell: Cell {
    if @grid.has(cell) and @at(cell) != :undecided {
      any patch in patches {
        patch.square.has(cell) and patch.verdict(cell, required) == @at(cell)
      }
    }
  }
}

pub spec fn Chart.shows(self, patch: Patch, required: Depth) -> Bool {
  every cell: Cell {
    if patch.square.has(cell) { @at(cell) == patch.verdict(cell, required) }
  }
}

// There's no water outside the grid.
pub fn Chart.at(self, cell: Cell) -> Verdict {
  if @grid.has(cell) { @rows[cell.y][cell.x] } else { :blocked }
}

// Charts the places where a ship's center could be. Each gets the worst verdict of any cell that
// the ship would be over there.
pub fn Chart.for_ship(self, beam: Beam) -> Chart {
  claim result.grid == @grid
  claim every center: Cell {
    (result.at(center) == :deep) == @is_deep_under(beam, center)
      and (result.at(center) == :blocked) == @is_blocked_under(beam, center)
  }

  aground = Region.of(@grid, cell => @at(cell) is :blocked).widened(beam)
  in_doubt = Region.of(@grid, cell => @at(cell) is :undecided).widened(beam)
  rows = List.filled_by(@grid.height, y => List.filled_by(@grid.width, x => {
    center = Cell { x, y }
    if aground.has(center) or not ship.fits(@grid, beam, center) { return Verdict.blocked }
    if in_doubt.has(center) { Verdict.undecided } else { Verdict.deep }
  }))

  Chart { grid: @grid, rows }
}

pub spec fn Chart.is_deep_under(self, beam: Beam, center: Cell) -> Bool {
  every cell: Cell {
    if ship.is_over(beam, center, cell) { @at(cell) == :deep }
  }
}

pub spec fn Chart.is_blocked_under(self, beam: Beam, center: Cell) -> Bool {
  any cell: Cell { ship.is_over(beam, center, cell) and @at(cell) == :blocked }
}

// Returns the grid's blocked cells that a ship would be over at any of these places, row by row.
pub fn Chart.blocked_under(self, beam: Beam, centers: [Cell]) -> List<Cell> {
  claim every cell: Cell {
    result.has(cell)
      == (@grid.has(cell)
        and @at(cell) == :blocked
        and any center in centers { ship.is_over(beam, center, cell) })
  }

  under = Region.of_cells(@grid, centers).widened(beam)
  var blocked = List<Cell>()
  for y in 0..@grid.height {
    for x in 0..@grid.width {
      invariant every cell: Cell {
        blocked.has(cell)
          == (under.has(cell)
            and @at(cell) == :blocked
            and (cell.y < y or (cell.y == y and cell.x < x)))
      }

      cell = Cell { x, y }
      if under.has(cell) and @at(cell) is :blocked { blocked.push(cell) }
    }
  }

  blocked
}

// Blocks a square whatever its depth, so that a search finds some other way. The chart is then only
// good for planning.
pub fn Chart.rule_out(edit self, square: Square) {
  for y in square.y..square.y + square.height {
    for x in square.x..square.x + square.width { @rows[y][x] = :blocked }
  }
}

fn Chart.paint(edit self, patch: Patch, required: Depth) {
  claim @grid == old @grid
  claim @shows(patch, required)
  claim every cell: Cell {
    @at(cell) == (old self).at(cell)
      or (patch.square.has(cell) and @at(cell) == patch.verdict(cell, required))
  }

  square = patch.square
  for y in square.y..square.y + square.height {
    for x in square.x..square.x + square.width {
      @rows[y][x] = patch.verdict(Cell { x, y }, required)
    }
  }
}
