// Takes in a launch's pieces. `State.judge` says what each kind is compared with and when it's
// kept, and `State.receive` carries that out, and claims what follows from it.
part of state

// ## Judging a piece
//
// A piece is kept if its square still needs it, and it agrees with that square's summary. But a
// launch that reconnects may briefly have two connections, which both get the same requests. So a
// piece may come late, when its square is already split or filled. If the survey has been dropped
// and announced again, its square may have no summary at all. Such a piece is never kept, but is
// still compared with what's stored.

type Ruling =
  | keep(List<Patch>)     // These take the place of what was known about the piece's square.
  | skip                  // The piece contradicts nothing, but isn't needed.
  | refuse(List<Square>)  // The piece contradicts what was said of these squares.

fn State.judge(self, header: Header, piece: Piece) -> Ruling {
  claim if succeeds and @is_valid() and result is :keep(finer) {
    @has_place_for(header.name, piece.place_in(header.grid), finer)
  }

  claim every seabed: Seabed {
    if succeeds
        and @is_true_of(seabed, header.name)
        and piece.is_true_of(seabed, header.grid)
        and result is :keep(finer) {
      every patch in finer { patch.is_true_of(seabed) }
    }
  }

  survey = @survey_of(header)
  match piece {
    :overview(parts) => @judge_overview(header.name, survey, parts)
    :quarters(square, parts) => @judge_quarters(header.name, square, parts)
    :cells(square, cells) => @judge_cells(header.name, square, cells)
  }
}

// Every overview has to add up to the grid's checksum. The first is kept, and a later one is
// compared with it square by square.
fn State.judge_overview(self, name: Name, survey: Survey, parts: [Summary]) -> Ruling {
  large = patches_of_overview(survey.grid, survey.checksum, parts) catch _ {
    fail Rejection.contradiction
  }

  if not survey.has_overview() { return :keep(large) }
  squares = @misfits(name, survey.grid.large_squares(), parts)
  if squares.is_empty() { :skip } else { :refuse(squares) }
}

// Quarters have to add up to their square's summary, if it ever had one. If the square isn't one
// patch, each quarter also has to fit what's stored.
fn State.judge_quarters(self, name: Name, square: Square, parts: [Summary]) -> Ruling {
  if @patch(name, square) is some(patch) {
    quarters = patch.split(parts) catch _ { return :refuse([square]) }

    // Only its cells can clear a disputed square, since its quarters could repeat the mistake.
    return if patch.detail is :summarized { :keep(quarters) } else { :skip }
  }

  if @patch_or_joined(name, square) is some(joined) {
    _ = joined.split(parts) catch _ { return :refuse([square]) }
  }

  agrees =
    parts.size == square.quarters().size and @misfits(name, square.quarters(), parts).is_empty()
  if agrees { :skip } else { :refuse([square]) }
}

// Cells have to add up to their square's summary. If the square isn't one patch, their summary has
// to fit what's stored, and they have to add up to each patch inside it.
fn State.judge_cells(self, name: Name, square: Square, cells: List<Sounding>) -> Ruling {
  claim every seabed: Seabed {
    if @is_true_of(seabed, name) and cells == original.soundings_in(seabed, square) {
      result is not :refuse(_)
    }
  } by {
    if @is_true_of(seabed, name) and cells == original.soundings_in(seabed, square) {
      original.cells_add_up(seabed, square, cells)
      if @patch(name, square) is some(patch) { true_cells_are_accepted(seabed, patch, cells) }
    }
  }

  if @patch(name, square) is some(patch) {
    filled = patch.filled_with(cells) catch _ { return :refuse([square]) }
    return if patch.is_filled() { :skip } else { :keep([filled]) }
  }

  agrees = cells.size == square.area()
    and @fits(name, square, summaries.of_cells(square, cells))
    and @add_up_inside(name, square, cells)
  if agrees { :skip } else { :refuse([square]) }
}

// ## Comparing a late piece with what's stored

// A new summary has to equal the one that its square had. If the square never had one, the summary
// has to stay within that of the square around it.
fn State.fits(self, name: Name, square: Square, summary: Summary) -> Bool {
  claim every seabed: Seabed {
    if @is_true_of(seabed, name) and original.is_summary_of(seabed, square, summary) { result }
  } by {
    true_summary_fits(seabed, self, name, square, summary)
  }

  claim if @patch_or_joined(name, square) is some(patch) { result == (patch.summary == summary) }

  if @patch_or_joined(name, square) is some(patch) { return patch.summary == summary }
  @patches_of(name).all(patch => {
    not patch.square.contains(square) or patch.summary.has_room_for(summary)
  })
}

// Returns the squares whose new summaries don't fit.
fn State.misfits(self, name: Name, squares: [Square], parts: [Summary]) -> List<Square> {
  proved require parts.size == squares.size and are_apart(squares)
  claim every i, square in squares {
    if @patch_or_joined(name, square) is some(patch) {
      result.has(square) == (patch.summary != parts[i])
    }
  }

  claim every seabed: Seabed {
    if @is_true_of(seabed, name) and original.are_summaries_of(seabed, squares, parts) {
      result.is_empty()
    }
  }

  var found = List<Square>()
  for i, square in squares {
    invariant every other in found { squares[..i].has(other) }

    if not @fits(name, square, parts[i]) { found.push(square) }
  }

  found
}

// Returns whether a square's cells add up to the summary of each patch inside it.
fn State.add_up_inside(self, name: Name, square: Square, cells: List<Sounding>) -> Bool {
  require cells.size == square.area()
  claim every seabed: Seabed {
    if @is_true_of(seabed, name) and cells == original.soundings_in(seabed, square) { result }
  } by {
    true_cells_add_up_inside(seabed, self, name, square, cells)
  }

  @patches_of(name).all(patch => {
    not square.contains(patch.square)
      or patch.summary == summaries.of_part(square, cells, patch.square)
  })
}

// If the square has been split, its quarters still add up to the summary that it had. Returns none
// if it was never summarized, as when its survey has been dropped and announced again.
fn State.patch_or_joined(self, name: Name, square: Square) -> Patch? {
  claim if result is some(patch) { patch.square == square }
  claim if @patch(name, square) is some(patch) { result == patch }
  claim every seabed: Seabed {
    if @is_true_of(seabed, name) and result is some(patch) { patch.is_true_of(seabed) }
  }

  decreases square.width + square.height

  if @patch(name, square) is some(patch) { return patch }
  if square.width == 1 and square.height == 1 { return none }
  quarters = square.quarters()
  var parts = List<Summary>()
  for done, quarter in quarters {
    invariant every seabed: Seabed {
      if @is_true_of(seabed, name) { original.are_summaries_of(seabed, quarters[..done], parts) }
    }

    parts.push((try @patch_or_joined(name, quarter)).summary)
  }

  Patch.joined(square, parts)
}

// ## Carrying out a ruling

// Returns the squares that are refused. That isn't a failure, since the disputes are saved.
pub fn State.receive(edit self, header: Header, piece: Piece) -> List<Square> {
  claim if (old self).is_valid() { @is_valid() and @only_refines(old self) }
  claim if fails { identical(self, old self) }

  // A piece only goes to the grid that it was sent for, whose checksum an overview has to match.
  claim if succeeds {
    (old @surveys).row(header.name) is some(survey)
      and survey.grid == header.grid
      and survey.checksum == header.checksum
  }

  claim if succeeds and piece is :overview(parts) {
    summaries.of_parts(parts).checksum == header.checksum
      and are_plausible(header.grid.large_squares(), parts)
  }

  // Quarters or cells are refused if they contradict their square's summary, and while that square
  // is one patch, for no other reason.
  claim if succeeds and piece is :quarters(square, _) | :cells(square, _) {
    if (old self).fails_own_summary(header.name, piece) {
      result == [square]
    } else {
      result.is_empty() or (result == [square] and (old self).patch(header.name, square) is none)
    }
  }

  // A later overview is refused in just those squares where it differs from the first.
  claim if succeeds
      and piece is :overview(parts)
      and (old @surveys).row(header.name)?.has_overview() == true {
    every i, square in header.grid.large_squares() {
      if (old self).patch_or_joined(header.name, square) is some(patch) {
        result.has(square) == (patch.summary != parts[i])
      }
    }
  }

  // None of a refused piece is kept, and its summary is no longer relied on.
  claim if succeeds and not result.is_empty() { @has_only_disputed(old self, header.name, result) }

  // Only cells that match its summary clear a dispute.
  claim every key: PatchKey {
    if (old self).is_valid()
        and (old @patches).row(key) is some(patch)
        and patch.detail is :disputed
        and @patches.row(key) != patch {
      key.0 == header.name
        and piece is :cells(square, cells)
        and square == patch.square
        and patch.matches_cells(cells)
    }
  }

  // Cells that aren't refused are kept as they were sent, in their own square.
  claim if succeeds
      and result.is_empty()
      and piece is :cells(square, cells)
      and (old self).patch(header.name, square)?.is_filled() == false {
    @patch(header.name, square)?.detail is some(:filled(kept)) and kept.value == cells
  }

  // So are the summaries that the survey was waiting for.
  claim if succeeds
      and piece is :overview(parts)
      and (old @surveys).row(header.name)?.has_overview() == false {
    result.is_empty() and @holds_summaries(header.name, header.grid.large_squares(), parts)
  }

  claim if succeeds
      and result.is_empty()
      and piece is :quarters(square, parts)
      and (old self).patch(header.name, square)?.detail is some(:summarized) {
    @holds_summaries(header.name, square.quarters(), parts)
  }

  // A survey stays true of the launch's seabed, unless a false piece gets past the checks.
  claim every seabed: Seabed, name: Name {
    if succeeds
        and (old self).is_true_of(seabed, name)
        and (name != header.name
          or not result.is_empty()
          or piece.is_true_of(seabed, header.grid)) {
      @is_true_of(seabed, name)
    }
  }

  // An honest launch's piece is never refused.
  claim every seabed: Seabed {
    if (old @surveys).row(header.name)?.has_header(header) == true
        and (old self).is_true_of(seabed, header.name)
        and header.is_true_of(seabed)
        and piece.is_true_of(seabed, header.grid) {
      succeeds and result.is_empty()
    }
  } by {
    true_piece_passes(seabed, old self, header, piece)
  }

  match @judge(header, piece) {
    :keep(finer) => {
      @keep(header.name, proof_only(piece.place_in(header.grid)), finer)
      []
    }
    :skip => []
    :refuse(squares) => {
      @dispute(header.name, squares)
      squares
    }
  }
}

// Returns whether quarters or cells fail to add up to the summary that their square has, or had.
spec fn State.fails_own_summary(self, name: Name, piece: Piece) -> Bool {
  match piece {
    :overview(_) => false
    :quarters(square, parts) => @patch_or_joined(name, square)?.matches_quarters(parts) == false
    :cells(square, cells) => @patch_or_joined(name, square)?.matches_cells(cells) == false
  }
}

spec fn State.has_only_disputed(self, before: State, name: Name, squares: [Square]) -> Bool {
  every key: PatchKey {
    @patches.row(key) == match before.patches.row(key) {
      some(patch)
        if key.0 == name
          and squares.any(square => square.overlaps(patch.square))
          and patch.detail is :summarized => some(patch.disputed())
      unchanged => unchanged
    }
  }
}

spec fn State.holds_summaries(self, name: Name, squares: [Square], parts: [Summary]) -> Bool {
  parts.size == squares.size
    and every i, square in squares { @patch(name, square)?.summary == parts[i] }
}

spec fn Piece.place_in(self, grid: Grid) -> Square {
  match self {
    :overview(_) => grid.whole()
    :quarters(square, _) | :cells(square, _) => square
  }
}

// A square has the same key as its first quarter, so this replaces the patch that was refined.
fn State.keep(edit self, name: Name, place: ProofOnly<Square>, finer: [Patch]) {
  proved require place.is_tiled_by(finer.map(patch => patch.square))
  claim @has_stored(old self, name, finer)
  claim if (old self).is_valid() and (old self).has_place_for(name, place, finer) {
    @is_valid() and @only_refines(old self)
  } by {
    storing_keeps_patches_in_place(old self, self, name, place, finer)
    storing_keeps_patches_apart(old self, self, name, place, finer)
    storing_keeps_grids_covered(old self, self, name, place, finer)
    storing_adds_to_count(old self, self, name, place, finer)
    storing_only_refines(old self, self, name, place, finer)
  }

  var survey = @surveys.get(name) else panic("the caller found the survey")
  survey.pieces += 1
  for patch in finer {
    if patch.is_filled() { survey.filled_cells += patch.square.area() }
    @patches.put(key_of(name, patch.square), patch)
  }

  @surveys.put(name, survey)
}

// Disputes every summary that overlaps one of the squares, unless its cells have arrived.
fn State.dispute(edit self, name: Name, squares: [Square]) {
  claim @has_only_disputed(old self, name, squares)
  claim if (old self).is_valid() { @is_valid() and @only_refines(old self) }

  var survey = @surveys.get(name) else panic("the caller found the survey")
  keys = @patches.keys_in(:under(name))
  for done, key in keys {
    invariant identical(@surveys, old @surveys)
    invariant every other: PatchKey {
      @patches.row(other) == match (old @patches).row(other) {
        some(patch)
          if keys[..done].has(other)
            and squares.any(square => square.overlaps(patch.square))
            and patch.detail is :summarized => some(patch.disputed())
        unchanged => unchanged
      }
    }

    if @patches.get(key) is some(patch)
        and patch.detail is :summarized
        and squares.any(square => square.overlaps(patch.square)) {
      @patches.put(key, patch.disputed())
      survey.disputes += 1
    }
  }

  @surveys.put(name, survey)
}
