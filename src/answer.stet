// Decides whether a channel that's deep and wide enough joins two cells, from what has arrived so
// far.
import ./chart { Chart }
import ./grid { Cell, Grid }
import ./original { Seabed, sounding_at }
import ./patch { Patch }
import ./search { Reach }
import ./ship { Beam }
import ./summary { Depth, Verdict }

pub data Question { required: Depth, from: Cell, to: Cell, beam: Beam = 1 }

pub type Answer =
  | open(List<Cell>)       // a route for the ship's center, with proven cells under the ship
  | barrier(List<Cell>)    // blocked cells that the ship would have to come over
  | undecided(List<Cell>)  // the possible route with the fewest unproven places

pub fn Question.fits(self, grid: Grid) -> Bool {
  ship.fits(grid, @beam, @from) and ship.fits(grid, @beam, @to)
}

pub fn of(grid: Grid, patches: [Patch], question: Question) -> Answer {
  require question.fits(grid)

  // Whatever the rest of the seabed turns out to be, a ship on an open route doesn't run aground,
  // and a barrier doesn't hide a channel.
  claim every seabed: Seabed {
    if could_be(seabed, patches) and result is :open(route) {
      is_channel(seabed, grid, question, route)
    }
  }

  claim every seabed: Seabed, route: [Cell] {
    if could_be(seabed, patches) and result is :barrier(_) {
      not is_channel(seabed, grid, question, route)
    }
  }

  // A barrier's cells are real shoals and gaps, and would stop the ship by themselves.
  claim every seabed: Seabed {
    if could_be(seabed, patches) and result is :barrier(wall) {
      every cell in wall {
        grid.has(cell) and not sounding_at(seabed, cell).is_deep(question.required)
      }
    }
  }

  claim if result is :barrier(wall) { stops_the_ship(grid, question, wall) }

  decide(Chart.of(grid, patches, question.required), question)
}

// Returns whether a seabed, given as its rows, agrees with everything that has arrived.
pub spec fn could_be(seabed: Seabed, patches: [Patch]) -> Bool {
  every patch in patches {
    every cell: Cell {
      if patch.square.has(cell) { patch.allows(cell, sounding_at(seabed, cell)) }
    }
  }
}

pub spec fn is_channel(seabed: Seabed, grid: Grid, question: Question, route: [Cell]) -> Bool {
  is_route(grid, question, route) and every center in route {
    every cell: Cell {
      if ship.is_over(question.beam, center, cell) {
        grid.has(cell) and sounding_at(seabed, cell) is :depth(depth) and depth >= question.required
      }
    }
  }
}

pub fn decide(chart: Chart, question: Question) -> Answer {
  require question.fits(chart.grid)
  claim if result is :open(route) {
    is_route(chart.grid, question, route)
      and every center in route { chart.is_deep_under(question.beam, center) }
  }

  claim if result is :barrier(wall) {
    stops_the_ship(chart.grid, question, wall)
      and every cell in wall { chart.grid.has(cell) and chart.at(cell) == :blocked }
  }

  // Such a ship is only over its center, and widening the chart would just take time.
  if question.beam == 1 { return decide_for_center(chart, question) }

  found = decide_for_center(chart.for_ship(question.beam), question)
  :barrier(wall) = found else return found

  // Where the ship would stick out, it's the grid's edge that stops it, and not a shoal.
  aground = wall.filter(center => ship.fits(chart.grid, question.beam, center))
  :barrier(chart.blocked_under(question.beam, aground))
}

// Takes a chart of the places for the ship's center, and so a barrier is made of those.
fn decide_for_center(chart: Chart, question: Question) -> Answer {
  require question.fits(chart.grid)
  claim if result is :open(route) {
    is_route(chart.grid, question, route) and every cell in route { chart.at(cell) == :deep }
  }

  claim if result is :barrier(wall) {
    stops_every_route(chart.grid, question, wall)
      and every cell in wall { chart.grid.has(cell) and chart.at(cell) == :blocked }
  }

  for end in [question.from, question.to] {
    if chart.at(end) is :blocked { return :barrier([end]) }
  }

  near_side = search.spread(chart.grid, question.from, question.to, cell => chart.at(cell))
  route =
    near_side.way_to(question.to) else return :barrier(find_barrier(chart, question, near_side))
  if not route.all(cell => chart.at(cell) is :deep) { return :undecided(route) }
  if not check_route(chart.grid, question, route) { panic("the search found a broken route") }
  :open(route)
}

// ## Routes

// A route stays in the grid, and only steps between cells that share an edge.
pub spec fn is_route(grid: Grid, question: Question, cells: [Cell]) -> Bool {
  cells.size > 0
    and cells[0] == question.from
    and cells[cells.size - 1] == question.to
    and (every cell in cells { grid.has(cell) })
    and (every i in 1..cells.size { share_an_edge(cells[i - 1], cells[i]) })
}

spec fn share_an_edge(a: Cell, b: Cell) -> Bool {
  (a.x == b.x and (a.y == b.y + 1 or b.y == a.y + 1))
    or (a.y == b.y and (a.x == b.x + 1 or b.x == a.x + 1))
}

fn check_route(grid: Grid, question: Question, cells: [Cell]) -> Bool {
  claim if result { is_route(grid, question, cells) }

  if cells.first() != question.from or cells.last() != question.to { return false }
  if not cells.all(cell => grid.has(cell)) { return false }
  for i in 1..cells.size {
    if not cells[i - 1].neighbors().has(cells[i]) { return false }
  }

  true
}

// ## Barriers

// Returns whether a ship that stays in the grid comes over the wall, whatever route it takes.
spec fn stops_the_ship(grid: Grid, question: Question, wall: [Cell]) -> Bool {
  every route: [Cell] {
    if is_route(grid, question, route) {
      any center in route {
        any cell: Cell {
          ship.is_over(question.beam, center, cell) and (wall.has(cell) or not grid.has(cell))
        }
      }
    }
  }
}

pub spec fn stops_every_route(grid: Grid, question: Question, wall: [Cell]) -> Bool {
  every route: [Cell] {
    if is_route(grid, question, route) {
      any cell in route { wall.has(cell) }
    }
  }
}

// All of the cells that border the near side are blocked. This keeps just those that also face the
// far side, which leaves out islands. The far side can't get to an island along the grid's edge,
// where the ship doesn't fit.
fn find_barrier(chart: Chart, question: Question, near_side: Reach) -> List<Cell> {
  claim stops_every_route(chart.grid, question, result)
  claim every cell in result { chart.grid.has(cell) and chart.at(cell) == :blocked }

  far_side = search.spread(chart.grid, question.to, question.from, cell => {
    if chart.at(cell) is not :blocked { return Verdict.deep }  // This is only a shortcut.
    is_beyond = ship.fits(chart.grid, question.beam, cell) and not near_side.borders(cell)
    if is_beyond { Verdict.deep } else { Verdict.blocked }
  })

  wall = border_of(chart.grid, far_side)
  is_sealed = far_side.has(question.to)
    and not far_side.has(question.from)
    and wall.all(cell => chart.at(cell) is :blocked)
  if not is_sealed { panic("the search found a barrier with a hole") }

  prove every route: [Cell] {
    if is_route(chart.grid, question, route) {
      any cell in route { wall.has(cell) }
    }
  } by {
    if is_route(chart.grid, question, route) {
      entering_crosses_border(far_side, route, route.size - 1)
    }
  }

  wall
}

fn border_of(grid: Grid, side: Reach) -> List<Cell> {
  claim every cell in result { grid.has(cell) }
  claim every cell: Cell {
    if grid.has(cell) and side.borders(cell) { result.has(cell) }
  }

  var border = List<Cell>()
  for y in 0..grid.height {
    for x in 0..grid.width {
      if side.borders(Cell { x, y }) { border.push(Cell { x, y }) }
    }
  }

  border
}

// A route that starts outside a region, and is inside it by step `last`, has been on its border.
proof fn entering_crosses_border(side: Reach, route: [Cell], last: Int) {
  require 0 <= last < route.size and not side.has(route[0]) and side.has(route[last])
  require every i in 1..route.size { share_an_edge(route[i - 1], route[i]) }
  claim any cell in route { side.borders(cell) }
  decreases last

  if side.has(route[last - 1]) { entering_crosses_border(side, route, last - 1) }
}
