// Lemmas that show that summary.stet works out the same summaries as an honest launch.
part of original

pub proof fn summary_is_unique(seabed: Seabed, square: Square, a: Summary, b: Summary) {
  require is_summary_of(seabed, square, a), is_summary_of(seabed, square, b)
  claim a == b
}

pub proof fn cells_add_up(seabed: Seabed, square: Square, cells: List<Sounding>) {
  require cells == soundings_in(seabed, square)
  claim is_summary_of(seabed, square, summaries.of_cells(square, cells))

  prove every sounding in cells { occurs_in(seabed, square, sounding) }
  prove every cell: Cell {
    if square.has(cell) { cells[square.index_of(cell)] == sounding_at(seabed, cell) }
  }

  prove range_list(0, cells.size).sum(i => checksum_of(square.cell_at(i), cells[i]))
    == total_in(seabed, square)
}

pub proof fn parts_add_up(seabed: Seabed, whole: Square, squares: [Square], parts: [Summary]) {
  require whole.is_tiled_by(squares), are_summaries_of(seabed, squares, parts)
  claim is_summary_of(seabed, whole, summaries.of_parts(parts))

  grid.tiles_add_up(whole, squares, cell => checksum_of(cell, sounding_at(seabed, cell)))
  checksums_add_up(seabed, squares, parts)
}

proof fn checksums_add_up(seabed: Seabed, squares: [Square], parts: [Summary]) {
  require are_summaries_of(seabed, squares, parts)
  claim parts.sum(part => Int(part.checksum)).floor_mod(1 << 64)
    == squares.sum(square => total_in(seabed, square)).floor_mod(1 << 64)
  decreases parts.size

  if parts.size > 0 {
    checksums_add_up(seabed, squares[..parts.size - 1], parts[..parts.size - 1])
  }
}
