// Checks each piece that a launch sends, and stores it or disputes its square.
part of state

// Returns the squares that are refused. That isn't a failure, since the disputes are saved.
//
// A launch that reconnects may briefly have two connections, which both get the same requests. So
// a piece that's no longer needed is only checked.
pub fn State.receive(edit self, header: Header, piece: Piece) -> List<Square> {
  claim if (old self).is_valid() { @is_valid() and @only_refines(old self) }
  claim if fails { identical(self, old self) }

  // A piece only goes to the grid that it was sent for, whose checksum an overview has to match.
  claim if succeeds {
    (old @surveys).row(header.name) is some(survey)
      and survey.grid == header.grid
      and survey.checksum == header.checksum
  }

  claim if succeeds and piece is :overview(parts) {
    summaries.of_parts(parts).checksum == header.checksum
      and patches.are_plausible(header.grid.large_squares(), parts)
  }

  // Quarters or cells are refused if they contradict their square's summary, and while that square
  // is one patch, for no other reason.
  claim if succeeds and piece is :quarters(square, _) | :cells(square, _) {
    if (old self).is_contradicted_by(header.name, piece) {
      result == [square]
    } else {
      result.is_empty() or (result == [square] and (old self).patch(header.name, square) is none)
    }
  }

  // A later overview is refused in just those squares where it differs from the first.
  claim if succeeds and piece is :overview(parts) and (old @surveys).row(header.name)?.pieces != 0 {
    every i, square in header.grid.large_squares() {
      if (old self).patch_or_joined(header.name, square) is some(patch) {
        result.has(square) == (patch.summary != parts[i])
      }
    }
  }

  // None of a refused piece is kept, and its summary is no longer relied on.
  claim if succeeds and not result.is_empty() { @has_only_disputed(old self, header.name, result) }

  // Only cells that match its summary clear a dispute.
  claim every key: PatchKey {
    if (old self).is_valid()
        and (old @patches).row(key) is some(patch)
        and patch.detail is :disputed
        and @patches.row(key) != patch {
      key.0 == header.name
        and piece is :cells(square, cells)
        and square == patch.square
        and patch.matches_cells(cells)
    }
  }

  // Cells that aren't refused are kept as they were sent, in their own square.
  claim if succeeds
      and result.is_empty()
      and piece is :cells(square, cells)
      and (old self).patch(header.name, square)?.is_filled() == false {
    @patch(header.name, square)?.detail is some(:filled(kept)) and kept.value == cells
  }

  // So are the summaries that the survey was waiting for.
  claim if succeeds and piece is :overview(parts) and (old @surveys).row(header.name)?.pieces == 0 {
    result.is_empty() and @holds_summaries(header.name, header.grid.large_squares(), parts)
  }

  claim if succeeds
      and result.is_empty()
      and piece is :quarters(square, parts)
      and (old self).patch(header.name, square)?.detail is some(:summarized) {
    @holds_summaries(header.name, square.quarters(), parts)
  }

  // A survey stays true of the launch's seabed, unless a false piece gets past the checks.
  claim every seabed: Seabed, name: Name {
    if succeeds
        and (old self).is_true_of(seabed, name)
        and (name != header.name
          or not result.is_empty()
          or piece.is_true_of(seabed, header.grid)) {
      @is_true_of(seabed, name)
    }
  }

  // An honest launch's piece is never refused.
  claim every seabed: Seabed {
    if (old @surveys).row(header.name)?.has_header(header) == true
        and (old self).is_true_of(seabed, header.name)
        and header.is_true_of(seabed)
        and piece.is_true_of(seabed, header.grid) {
      succeeds and result.is_empty()
    }
  } by {
    true_piece_passes(seabed, old self, header, piece)
  }

  survey = @survey_of(header)
  if piece is :quarters(square, _) | :cells(square, _)
      and @patch(header.name, square) is none
      and @contradicts_other_squares(header.name, piece) {
    return @refuse(header.name, [square])
  }

  match piece {
    :overview(parts) => {
      large = patches.of_overview(survey.grid, survey.checksum, parts) catch _ {
        fail Rejection.contradiction
      }

      if survey.pieces > 0 {
        return @refuse(header.name, @contradicted(header.name, survey.grid.large_squares(), parts))
      }

      @accept(header.name, proof_only(survey.grid.whole()), large)
    }
    :quarters(square, parts) => {
      patch = @patch_or_joined(header.name, square) else return []
      quarters = patch.split(parts) catch _ { return @refuse(header.name, [square]) }

      // Only its cells can clear a disputed square, since its quarters could repeat the mistake.
      if @patch(header.name, square)?.detail is some(:summarized) {
        @accept(header.name, proof_only(square), quarters)
      }
    }
    :cells(square, cells) => {
      patch = @patch_or_joined(header.name, square) else return []
      filled = patch.filled_with(cells) catch _ { return @refuse(header.name, [square]) }
      if @patch(header.name, square)?.is_filled() == false {
        @accept(header.name, proof_only(square), [filled])
      }
    }
  }

  []
}

// Returns the squares whose new summaries contradict earlier ones.
fn State.contradicted(self, name: Name, squares: [Square], parts: [Summary]) -> List<Square> {
  proved require parts.size == squares.size and are_apart(squares)
  claim every i, square in squares {
    if @patch_or_joined(name, square) is some(patch) {
      result.has(square) == (patch.summary != parts[i])
    }
  }

  claim every seabed: Seabed {
    if @is_true_of(seabed, name) and original.are_summaries_of(seabed, squares, parts) {
      result.is_empty()
    }
  }

  var found = List<Square>()
  for i, square in squares {
    invariant every other in found { squares[..i].has(other) }

    if @contradicts(name, square, parts[i]) { found.push(square) }
  }

  found
}

// A square that was never summarized has to fit the summary of the one around it.
fn State.contradicts(self, name: Name, square: Square, summary: Summary) -> Bool {
  claim every seabed: Seabed {
    if @is_true_of(seabed, name) and original.is_summary_of(seabed, square, summary) { not result }
  } by {
    true_summary_contradicts_nothing(seabed, self, name, square, summary)
  }

  claim if @patch_or_joined(name, square) is some(patch) { result == (patch.summary != summary) }

  if @patch_or_joined(name, square) is some(patch) { return patch.summary != summary }
  @patches_of(name).any(patch => {
    patch.square.contains(square) and not patch.summary.has_room_for(summary)
  })
}

// Checks quarters or cells against the summaries inside their square, or the one around it.
fn State.contradicts_other_squares(self, name: Name, piece: Piece) -> Bool {
  claim every seabed: Seabed, grid: Grid {
    if @is_true_of(seabed, name) and piece.is_true_of(seabed, grid) { not result }
  } by {
    if piece is :cells(square, cells) {
      true_cells_contradict_nothing(seabed, self, name, square, cells)
    }
  }

  match piece {
    :quarters(square, parts) if parts.size == square.quarters().size =>
      not @contradicted(name, square.quarters(), parts).is_empty()
    :cells(square, cells) if cells.size == square.area() => {
      if @contradicts(name, square, summaries.of_cells(square, cells)) { return true }
      @patches_of(name).any(patch => {
        square.contains(patch.square)
          and patch.summary != summaries.of_part(square, cells, patch.square)
      })
    }
    else => false
  }
}

spec fn State.is_contradicted_by(self, name: Name, piece: Piece) -> Bool {
  match piece {
    :overview(_) => false
    :quarters(square, parts) => @patch_or_joined(name, square)?.matches_quarters(parts) == false
    :cells(square, cells) => @patch_or_joined(name, square)?.matches_cells(cells) == false
  }
}

spec fn State.has_only_disputed(self, before: State, name: Name, squares: [Square]) -> Bool {
  every key: PatchKey {
    @patches.row(key) == match before.patches.row(key) {
      some(patch)
        if key.0 == name
          and squares.any(square => square.overlaps(patch.square))
          and patch.detail is :summarized => some(patch.disputed())
      unchanged => unchanged
    }
  }
}

spec fn State.holds_summaries(self, name: Name, squares: [Square], parts: [Summary]) -> Bool {
  parts.size == squares.size
    and every i, square in squares { @patch(name, square)?.summary == parts[i] }
}

// If the square has been split, its quarters still add up to the summary that it had. Returns none
// if it was never summarized, as when its survey has been dropped and announced again.
fn State.patch_or_joined(self, name: Name, square: Square) -> Patch? {
  claim if result is some(patch) { patch.square == square }
  claim if @patch(name, square) is some(patch) { result == patch }
  claim every seabed: Seabed {
    if @is_true_of(seabed, name) and result is some(patch) { patch.is_true_of(seabed) }
  }

  decreases square.width + square.height

  if @patch(name, square) is some(patch) { return patch }
  if square.width == 1 and square.height == 1 { return none }
  quarters = square.quarters()
  var parts = List<Summary>()
  for done, quarter in quarters {
    invariant every seabed: Seabed {
      if @is_true_of(seabed, name) { original.are_summaries_of(seabed, quarters[..done], parts) }
    }

    parts.push((try @patch_or_joined(name, quarter)).summary)
  }

  Patch.joined(square, parts)
}

// A square has the same key as its first quarter, so this replaces the patch that was refined.
fn State.accept(edit self, name: Name, place: ProofOnly<Square>, finer: [Patch]) {
  proved require place.is_tiled_by(finer.map(patch => patch.square))
  claim @has_stored(old self, name, finer)
  claim if (old self).is_valid() and (old self).has_place_for(name, place, finer) {
    @is_valid() and @only_refines(old self)
  } by {
    storing_keeps_patches_in_place(old self, self, name, place, finer)
    storing_keeps_patches_apart(old self, self, name, place, finer)
    storing_keeps_grids_covered(old self, self, name, place, finer)
    storing_adds_to_count(old self, self, name, place, finer)
    storing_only_refines(old self, self, name, place, finer)
  }

  var survey = @surveys.get(name) else panic("the caller found the survey")
  survey.pieces += 1
  for patch in finer {
    if patch.is_filled() { survey.filled_cells += patch.square.area() }
    @patches.put(key_of(name, patch.square), patch)
  }

  @surveys.put(name, survey)
}

// Disputes every summary that overlaps one of the squares, unless its cells have arrived.
fn State.refuse(edit self, name: Name, squares: [Square]) -> List<Square> {
  claim result == squares and @has_only_disputed(old self, name, squares)
  claim if (old self).is_valid() { @is_valid() and @only_refines(old self) }

  if squares.is_empty() { return [] }
  var survey = @surveys.get(name) else panic("the caller found the survey")
  keys = @patches.keys_in(:under(name))
  for done, key in keys {
    invariant identical(@surveys, old @surveys)
    invariant every other: PatchKey {
      @patches.row(other) == match (old @patches).row(other) {
        some(patch)
          if keys[..done].has(other)
            and squares.any(square => square.overlaps(patch.square))
            and patch.detail is :summarized => some(patch.disputed())
        unchanged => unchanged
      }
    }

    if @patches.get(key) is some(patch)
        and patch.detail is :summarized
        and squares.any(square => square.overlaps(patch.square)) {
      @patches.put(key, patch.disputed())
      survey.disputes += 1
    }
  }

  @surveys.put(name, survey)
  squares
}
