import random
import ./model
import ./pictures { patches_of, required }

test "the widest beams are those that the model finds by trying them all" (seed: u64) {
  var rng = random.new(seed)
  grid = Grid { width: 1 + rng.below(22), height: 1 + rng.below(16) }
  sparseness = 3 + rng.below(150)
  picture = List.filled_by(grid.height, _ => {
    List.filled_by(grid.width, _ => "#??.".bytes[min(rng.below(sparseness), 3)])
  })

  // These tend toward the middle, where there's room for a wide ship.
  ends = List.filled_by(2, _ => Cell {
    x: (rng.below(grid.width) + rng.below(grid.width)) / 2,
    y: (rng.below(grid.height) + rng.below(grid.height)) / 2,
  })

  found = of(grid, patches_of(picture), Crossing { required, from: ends[0], to: ends[1] })
  expect "WIDEST {found.proven} {found.possible}"
    == model.widest_line(picture, (ends[0].x, ends[0].y), (ends[1].x, ends[1].y))
}
