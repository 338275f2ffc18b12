// Lemmas that show that an honest launch's pieces pass every check.
part of patch

proof fn true_summary_is_plausible(seabed: Seabed, square: Square, summary: Summary) {
  require is_summary_of(seabed, square, summary)
  claim is_plausible(square, summary)

  if summary.only_sounding() is some(sounding) {
    cells = List.filled(square.area(), sounding)
    original.cells_add_up(seabed, square, cells)
  }
}

pub proof fn true_overview_is_accepted(
  seabed: Seabed,
  grid: Grid,
  checksum: u64,
  parts: List<Summary>,
) {
  require checksum == original.total_in(seabed, grid.whole()).floor_mod(1 << 64)
  require are_summaries_of(seabed, grid.large_squares(), parts)
  claim patches_of_overview(grid, checksum, parts) succeeds

  original.parts_add_up(seabed, grid.whole(), grid.large_squares(), parts)
  true_summaries_are_plausible(seabed, grid.large_squares(), parts)
}

pub proof fn true_quarters_are_accepted(seabed: Seabed, patch: Patch, parts: List<Summary>) {
  require patch.is_true_of(seabed), are_summaries_of(seabed, patch.square.quarters(), parts)
  claim patch.split(parts) succeeds

  original.parts_add_up(seabed, patch.square, patch.square.quarters(), parts)
  original.summary_is_unique(seabed, patch.square, patch.summary, summaries.of_parts(parts))
  true_summaries_are_plausible(seabed, patch.square.quarters(), parts)
}

pub proof fn true_cells_are_accepted(seabed: Seabed, patch: Patch, cells: List<Sounding>) {
  require patch.is_true_of(seabed), cells == soundings_in(seabed, patch.square)
  claim patch.filled_with(cells) succeeds

  original.cells_add_up(seabed, patch.square, cells)
  original.summary_is_unique(
    seabed,
    patch.square,
    patch.summary,
    summaries.of_cells(patch.square, cells),
  )
}

proof fn true_summaries_are_plausible(seabed: Seabed, squares: [Square], parts: [Summary]) {
  require are_summaries_of(seabed, squares, parts)
  claim are_plausible(squares, parts)

  prove every i, square in squares { is_plausible(square, parts[i]) } by {
    true_summary_is_plausible(seabed, square, parts[i])
  }
}

// A flat square's cells are never sent, but are the launch's all the same.
proof fn fresh_patch_is_true(seabed: Seabed, patch: Patch) {
  about patch.is_true_of(seabed)
  claim if patch.is_fresh() and is_summary_of(seabed, patch.square, patch.summary) {
    patch.is_true_of(seabed)
  }
}

pub proof fn true_patch_allows_the_original(seabed: Seabed, patch: Patch) {
  require patch.is_true_of(seabed)
  claim every cell: Cell {
    if patch.square.has(cell) { patch.allows(cell, sounding_at(seabed, cell)) }
  }
}
