import ./model

test "beams 2 and 3 cover 3 by 3 cells, and beam 4 covers 5 by 5 without the corners" {
  expect half_widths(1) == [0]
  expect half_widths(2) == [1, 1] and half_widths(3) == [1, 1]
  expect half_widths(4) == [2, 2, 1]
}

test "each row of each ship ends where the model's does" {
  for beam in 1..=max_beam {
    rows = half_widths(beam)
    expect not model.is_under(beam, 0, rows.size)
    for dy, dx in rows {
      expect model.is_under(beam, dx, dy) and not model.is_under(beam, dx + 1, dy)
    }
  }
}

test "a ship fits just where all of its cells are in the grid" {
  grid = Grid { width: 9, height: 7 }
  beam = each(1..=9)
  cells = model.footprint(beam)
  for (x, y) in (model.Area { x: -1, y: -1, width: 11, height: 9 }).points() {
    expect fits(grid, beam, Cell { x, y })
      == cells.all(((dx, dy)) => grid.has(Cell { x: x + dx, y: y + dy }))
  }

  expect not fits(grid, beam, Cell { x: each(Int.min_value(), Int.max_value()), y: 3 })
}

type SmallBeam = Int where 1 <= it <= 12
type Heading = Int where 0 <= it <= 3

test "a sweep visits just the cells under the ship along its route" (
  beam: SmallBeam,
  steps: [Heading; 12],
) {
  var route: List<Cell> = [Cell { x: 20, y: 30 }], visited = Set<Cell>()
  for i, step in steps { route.push(route[i].neighbors()[step]) }

  sweep(beam, route, cell => { visited.add(cell) })
  under = model.footprint(beam)
  expect visited == Set.of(route.flat_map(center => under.map(((dx, dy)) => Cell {
    x: center.x + dx,
    y: center.y + dy,
  })))
}
