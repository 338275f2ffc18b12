// Lemmas that show that each change keeps the state valid.
part of state

// Returns whether `finer` can take the place of a patch, or else of a grid that has none yet.
spec fn State.has_place_for(self, name: Name, place: Square, finer: [Patch]) -> Bool {
  place.is_tiled_by(finer.map(patch => patch.square))
    and (every patch in finer { patch.is_valid() })
    and @surveys.row(name) is some(survey)
    and if survey.has_overview() {
      @patches.row(key_of(name, place)) is some(earlier)
        and earlier.square == place
        and every patch in finer { patch.can_follow(earlier) }
    } else {
      place == survey.grid.whole()
    }
}

// Returns whether this is `before` with `finer` put in it.
spec fn State.has_stored(self, before: State, name: Name, finer: [Patch]) -> Bool {
  (every patch in finer { @patches.row(key_of(name, patch.square)) == patch })
    and (every key: PatchKey {
      @patches.row(key) == before.patches.row(key)
        or any patch in finer { key == key_of(name, patch.square) }
    })
    and (every other: Name {
      other == name or @surveys.row(other) == before.surveys.row(other)
    })
    and before.surveys.row(name) is some(was)
    and @surveys.row(name) is some(now)
    and now.grid == was.grid
    and now.checksum == was.checksum
    and now.pieces > was.pieces
    and now.filled_cells == was.filled_cells + filled_area(finer)
}

proof fn storing_keeps_patches_in_place(
  before: State,
  after: State,
  name: Name,
  place: Square,
  finer: [Patch],
) {
  require before.is_valid(),
    before.has_place_for(name, place, finer),
    after.has_stored(before, name, finer)
  claim after.patches_are_in_place()
}

proof fn storing_keeps_patches_apart(
  before: State,
  after: State,
  name: Name,
  place: Square,
  finer: [Patch],
) {
  require before.is_valid(),
    before.has_place_for(name, place, finer),
    after.has_stored(before, name, finer)
  claim after.patches_are_apart()

  // The tile in the top left corner has the old patch's key, so that patch is gone.
  grid.a_tile_has_the_corner(place, finer.map(patch => patch.square))
}

proof fn storing_keeps_grids_covered(
  before: State,
  after: State,
  name: Name,
  place: Square,
  finer: [Patch],
) {
  require before.is_valid(),
    before.has_place_for(name, place, finer),
    after.has_stored(before, name, finer)
  claim after.patches_cover_grids()

  prove every key: PatchKey {
    if key != key_of(name, place) and before.patches.row(key) is some(patch) {
      after.patches.row(key) == patch
    }
  }
}

proof fn storing_only_refines(
  before: State,
  after: State,
  name: Name,
  place: Square,
  finer: [Patch],
) {
  require before.is_valid(),
    before.has_place_for(name, place, finer),
    after.has_stored(before, name, finer)
  claim after.only_refines(before)
}

proof fn true_piece_passes(seabed: Seabed, state: State, header: Header, piece: Piece) {
  require state.is_true_of(seabed, header.name), header.is_true_of(seabed)
  require piece.is_true_of(seabed, header.grid)
  claim not state.fails_own_summary(header.name, piece)
  claim if piece is :overview(parts) {
    patches_of_overview(header.grid, header.checksum, parts) succeeds
  }

  match piece {
    :overview(parts) => true_overview_is_accepted(seabed, header.grid, header.checksum, parts)
    :quarters(square, parts) => if state.patch_or_joined(header.name, square) is some(patch) {
      true_quarters_are_accepted(seabed, patch, parts)
    }
    :cells(square, cells) => if state.patch_or_joined(header.name, square) is some(patch) {
      true_cells_are_accepted(seabed, patch, cells)
    }
  }
}

proof fn true_summary_fits(
  seabed: Seabed,
  state: State,
  name: Name,
  square: Square,
  summary: Summary,
) {
  require state.is_true_of(seabed, name), original.is_summary_of(seabed, square, summary)
  claim if state.patch_or_joined(name, square) is some(patch) { patch.summary == summary }
  claim every patch in state.patches_of(name) {
    if patch.square.contains(square) { patch.summary.includes(summary) }
  }

  if state.patch_or_joined(name, square) is some(patch) {
    original.summary_is_unique(seabed, square, patch.summary, summary)
  }
}

proof fn true_cells_add_up_inside(
  seabed: Seabed,
  state: State,
  name: Name,
  square: Square,
  cells: List<Sounding>,
) {
  require state.is_true_of(seabed, name), cells == original.soundings_in(seabed, square)
  claim every patch in state.patches_of(name) {
    if square.contains(patch.square) {
      patch.summary == summaries.of_part(square, cells, patch.square)
    }
  } by {
    original.summary_is_unique(
      seabed,
      patch.square,
      patch.summary,
      summaries.of_part(square, cells, patch.square),
    )
  }
}
