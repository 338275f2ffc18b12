import ./model

fn expect_widened_as_in_model(grid: Grid, cells: [Cell], beam: Beam) {
  widened = Region.of(grid, cell => cells.has(cell)).widened(beam)
  for y in 0..grid.height {
    for x in 0..grid.width {
      expect widened.has(Cell { x, y })
        == cells.any(cell => model.is_under(beam, cell.x - x, cell.y - y))
    }
  }
}

type Extent = Int where 1 <= it <= 24

test "a widened region is where the ship would be over it" (
  width: Extent,
  height: Extent,
  places: [(u8, u8); 6],
  beam: Extent,
) {
  cells = places.map(((x, y)) => Cell { x: x % width, y: y % height })
  expect_widened_as_in_model(Grid { width, height }, cells, beam)
}

test "the widest ships reach as far as they should, and no further" {
  cells =
    each<List<Cell>>([], [Cell { x: 130, y: 140 }], [Cell { x: 0, y: 299 }, Cell { x: 9, y: 0 }])
  expect_widened_as_in_model(Grid { width: 270, height: 300 }, cells, each(253, 254, 255))
}
