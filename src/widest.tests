import random
import ./grid { Square }
import ./model
import ./summary

test "the widest beams are those that the model finds by trying them all" (seed: u64) {
  var rng = random.new(seed)
  grid = Grid { width: 1 + rng.below(22), height: 1 + rng.below(16) }
  sparseness = 3 + rng.below(150)
  picture = List.filled_by(grid.height, _ => {
    List.filled_by(grid.width, _ => "#??.".bytes[min(rng.below(sparseness), 3)])
  })

  var patches = List<Patch>()
  for y, row in picture {
    for x, mark in row {
      square = Square { x, y, width: 1, height: 1 }
      patch = Patch(square, summary.of_cells(square, [:depth(if mark == '#' { 1 } else { 9 })]))
      patches.push(if mark == '?' { patch.disputed() } else { patch })
    }
  }

  // These tend toward the middle, where there's room for a wide ship.
  ends = List.filled_by(2, _ => Cell {
    x: (rng.below(grid.width) + rng.below(grid.width)) / 2,
    y: (rng.below(grid.height) + rng.below(grid.height)) / 2,
  })

  found = of(grid, patches, Crossing { required: 5, from: ends[0], to: ends[1] })
  expect "WIDEST {found.proven} {found.possible}"
    == model.widest_line(picture, (ends[0].x, ends[0].y), (ends[1].x, ends[1].y))
}
