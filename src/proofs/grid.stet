// Lemmas about tiles, and about adding something up over a square's cells.
part of grid

// The code and its claims both call these two, so this ties them to the cells.
pub proof fn overlaps_and_contains_go_by_cells(a: Square, b: Square) {
  claim a.overlaps(b) == any cell: Cell { a.has(cell) and b.has(cell) }
  claim a.contains(b) == every cell: Cell {
    if b.has(cell) { a.has(cell) }
  }

  shared_corner = Cell { x: max(a.x, b.x), y: max(a.y, b.y) }
  prove a.overlaps(b) == (a.has(shared_corner) and b.has(shared_corner))
  (first, last) = (Cell { x: b.x, y: b.y }, Cell { x: b.x + b.width - 1, y: b.y + b.height - 1 })
  prove b.has(first) and b.has(last) and a.contains(b) == (a.has(first) and a.has(last))
}

// This ties `is_tiled_by` to the cells as well.
pub proof fn tiles_have_each_cell_once(whole: Square, parts: [Square], cell: Cell) {
  require whole.is_tiled_by(parts)
  claim parts.count(part => part.has(cell)) == Int(whole.has(cell))
}

pub proof fn a_tile_has_the_corner(whole: Square, parts: [Square]) {
  require whole.is_tiled_by(parts)
  claim any part in parts { part.x == whole.x and part.y == whole.y }

  a_tile_has(whole, parts, Cell { x: whole.x, y: whole.y })
}

pub proof fn a_tile_has(whole: Square, parts: [Square], cell: Cell) {
  require whole.is_tiled_by(parts), whole.has(cell)
  claim any part in parts { part.has(cell) }
}

proof fn cell_is_listed_once(square: Square, cell: Cell) {
  claim square.cells().count_of(cell) == Int(square.has(cell))
}

proof fn cell_is_in_one_part(parts: [Square], cell: Cell) {
  require are_apart(parts)
  claim parts.flat_map(part => part.cells()).count_of(cell)
    == Int(parts.any(part => part.has(cell)))
  decreases parts.size

  if parts.last() is some(last) {
    cell_is_in_one_part(parts[..parts.size - 1], cell)
    cell_is_listed_once(last, cell)
  }
}

// Tiles have the same cells as the whole, in another order.
pub proof fn tiles_add_up(whole: Square, parts: [Square], amount: fn(Cell) -> Int) {
  require whole.is_tiled_by(parts)
  claim parts.sum(part => part.cells().sum(amount)) == whole.cells().sum(amount)

  joined = parts.flat_map(part => part.cells())
  prove every cell in joined + whole.cells() {
    joined.count_of(cell) == whole.cells().count_of(cell)
  } by {
    cell_is_in_one_part(parts, cell)
    cell_is_listed_once(whole, cell)
  }

  permutation_sum(joined, whole.cells(), amount)
  subtotals_add_up(parts, amount)
}

proof fn subtotals_add_up(parts: [Square], amount: fn(Cell) -> Int) {
  claim parts.sum(part => part.cells().sum(amount))
    == parts.flat_map(part => part.cells()).sum(amount)
  decreases parts.size

  if parts.size > 0 { subtotals_add_up(parts[..parts.size - 1], amount) }
}

pub proof fn part_has_its_area(whole: Square, part: Square) {
  require whole.contains(part)
  claim whole.cells().count(cell => part.has(cell)) == part.area()

  inside = whole.cells().filter(cell => part.has(cell))
  prove every cell in inside + part.cells() {
    inside.count_of(cell) == part.cells().count_of(cell)
  } by {
    cell_is_listed_once(whole, cell)
  }

  permutation_size(inside, part.cells())
}
