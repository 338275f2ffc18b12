// A verdict on every cell of a grid, for one required depth.
import ./grid { Cell, Grid, Square, are_apart }
import ./patch { Patch }
import ./summary { Depth, Verdict }

pub type Chart { pub readonly grid: Grid, rows: List<List<Verdict>> }
  claim @rows.size == @grid.height
  claim every row in @rows { row.size == @grid.width }

// A cell that no patch covers is undecided, as they all are before the overview.
pub fn Chart.of(grid: Grid, patches: [Patch], required: Depth) -> Chart {
  claim result.grid == grid
  claim result.rests_on(patches, required)

  // Nothing that has arrived is left off the chart.
  claim if are_apart(patches.map(patch => patch.square)) {
    every patch in patches { result.shows(patch, required) }
  }

  blank = List.filled(grid.width, Verdict.undecided)
  var chart = Chart { grid, rows: List.filled(grid.height, blank) }
  for patch in patches { chart.paint(patch, required) }

  chart
}

// Returns whether each deep or blocked cell has a patch that says so.
pub spec fn Chart.rests_on(self, patches: [Patch], required: Depth) -> Bool {
  every cell: Cell {
    if @grid.has(cell) and @at(cell) != :undecided {
      any patch in patches {
        patch.square.has(cell) and patch.verdict(cell, required) == @at(cell)
      }
    }
  }
}

pub spec fn Chart.shows(self, patch: Patch, required: Depth) -> Bool {
  every cell: Cell {
    if patch.square.has(cell) { @at(cell) == patch.verdict(cell, required) }
  }
}

// There's no water outside the grid.
pub fn Chart.at(self, cell: Cell) -> Verdict {
  if @grid.has(cell) { @rows[cell.y][cell.x] } else { :blocked }
}

// Blocks a square whatever its depth, so that a search finds some other way. The chart is then only
// good for planning.
pub fn Chart.rule_out(edit self, square: Square) {
  for y in square.y..square.y + square.height {
    for x in square.x..square.x + square.width { @rows[y][x] = :blocked }
  }
}

fn Chart.paint(edit self, patch: Patch, required: Depth) {
  claim @grid == old @grid
  claim @shows(patch, required)
  claim every cell: Cell {
    @at(cell) == (old self).at(cell)
      or (patch.square.has(cell) and @at(cell) == patch.verdict(cell, required))
  }

  square = patch.square
  for y in square.y..square.y + square.height {
    for x in square.x..square.x + square.width {
      @rows[y][x] = patch.verdict(Cell { x, y }, required)
    }
  }
}
