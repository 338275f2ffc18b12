// What the server knows about one square, and the only ways for that to grow. A survey's patches
// cover its grid without overlapping.
import server/store
import ./grid { Cell, Grid, Offset, Square, large_side }
import ./original { Seabed, are_summaries_of, is_summary_of, sounding_at, soundings_in }
import ./summary as summaries { Depth, Sounding, Summary, Verdict }

part proofs/patch

// A piece doesn't agree with what the launch said earlier.
pub data Contradiction {}

pub type Detail =
  | summarized
  | disputed  // A piece contradicted the summary, so either of them may be wrong.
  | filled(Frozen<List<Sounding>>)

pub type Patch {
  pub readonly square: Square,
  pub readonly summary: Summary,
  pub readonly detail: Detail,
} where detail is not :filled(_) or (detail is :filled(cells) and cells.size == square.area())

pub Patch is store.Row

// A square whose cells are all the same is filled in at once, so they never have to be sent.
pub fn Patch.new(square: Square, summary: Summary) -> Patch fails Contradiction {
  claim succeeds == is_plausible(square, summary)
  claim if succeeds {
    result.square == square and result.summary == summary and result.is_fresh()
  }

  if square.area() < summary.fewest_cells() { fail Contradiction {} }
  patch = Patch { square, summary, detail: :summarized }
  sounding = summary.only_sounding() else return patch
  patch.filled_with(List.filled(square.area(), sounding))
}

// Returns a split square as it was before, given the summaries of its quarters.
pub fn Patch.joined(square: Square, parts: [Summary]) -> Patch {
  claim every seabed: Seabed {
    if are_summaries_of(seabed, square.quarters(), parts) { result.is_true_of(seabed) }
  } by {
    if are_summaries_of(seabed, square.quarters(), parts) {
      original.parts_add_up(seabed, square, square.quarters(), parts)
    }
  }

  Patch { square, summary: summaries.of_parts(parts), detail: :summarized }
}

// By itself, a summary's checksum can only be checked if it says what every cell is.
pub spec fn is_plausible(square: Square, summary: Summary) -> Bool {
  if square.area() < summary.fewest_cells() { return false }
  sounding = summary.only_sounding() else return true
  summaries.of_cells(square, List.filled(square.area(), sounding)) == summary
}

pub spec fn are_plausible(squares: [Square], parts: [Summary]) -> Bool {
  parts.size == squares.size and every i, square in squares { is_plausible(square, parts[i]) }
}

// Returns whether the patch holds all that its summary says, and no more.
pub spec fn Patch.is_fresh(self) -> Bool {
  sounding = @summary.only_sounding() else return @detail is :summarized
  @detail is :filled(cells) and every kept in cells.value { kept == sounding }
}

// `patches_near_row` relies on the size. The store's index relies on the span, and would never have
// a patch requested without one.
pub spec fn Patch.is_valid(self) -> Bool {
  @square.width <= large_side
    and @square.height <= large_side
    and if @detail is :filled(cells) {
      summaries.of_cells(@square, cells.value) == @summary
    } else {
      @summary.span is not none
    }
}

pub fn Patch.is_filled(self) -> Bool { @detail is :filled(_) }

// Returns whether one of the square's cells could have this sounding, for all that's known.
pub spec fn Patch.allows(self, cell: Cell, sounding: Sounding) -> Bool {
  match @detail {
    :summarized => @summary.allows(sounding)
    :disputed => true
    :filled(cells) =>
      cells.get((cell.y - @square.y) * @square.width + cell.x - @square.x) == sounding
  }
}

// Returns whether everything that the patch holds is what an honest launch would have sent.
pub spec fn Patch.is_true_of(self, seabed: Seabed) -> Bool {
  is_summary_of(seabed, @square, @summary)
    and if @detail is :filled(cells) { cells.value == soundings_in(seabed, @square) }
}

pub fn Patch.verdict(self, cell: Cell, required: Depth) -> Verdict {
  require @square.has(cell)
  claim every sounding: Sounding {
    if @allows(cell, sounding) {
      result != if sounding.is_deep(required) { Verdict.blocked } else { Verdict.deep }
    }
  }

  claim (result is :undecided)
    == (@detail is :disputed
      or (@detail is :summarized and @summary.verdict(required) is :undecided))

  match @detail {
    :summarized => @summary.verdict(required)
    :disputed => :undecided
    :filled(cells) => if cells[@square.index_of(cell)].is_deep(required) { :deep } else { :blocked }
  }
}

// Returns whether the patches cover the grid without overlapping, in order of their top rows.
pub spec fn are_laid_out(grid: Grid, patches: [Patch]) -> Bool {
  grid.whole().is_tiled_by(patches.map(patch => patch.square))
    and are_in_order(patches)
    and every patch in patches { patch.is_valid() }
}

pub spec fn are_in_order(patches: [Patch]) -> Bool {
  every j in 0..patches.size {
    every i in 0..j { patches[i].square.y <= patches[j].square.y }
  }
}

// Narrows patches, in order of their top rows, to those that start close enough to reach row y.
pub inline fn patches_near_row(patches: [Patch], y: Offset) -> [Patch] {
  claim every patch in result { patches.has(patch) }
  claim if are_in_order(patches) {
    (every patch in result { patch.square.y <= y }) and every patch in patches {
      if patch.is_valid() and 0 <= y - patch.square.y < patch.square.height { result.has(patch) }
    }
  }

  first = patches.partition_point(patch => patch.square.y <= y - large_side)
  end = patches.partition_point(patch => patch.square.y <= y)
  patches[first..end]
}

pub fn patch_covering(patches: [Patch], cell: Cell) -> Patch? {
  claim if result is some(patch) { patches.has(patch) and patch.square.has(cell) }
  claim every grid: Grid {
    if are_laid_out(grid, patches) and grid.has(cell) { result is not none }
  }

  patches_near_row(patches, cell.y).first_where(patch => patch.square.has(cell))
}

// Returns a patch for each of a grid's large squares.
pub fn patches_of_overview(grid: Grid, checksum: u64, parts: [Summary]) -> List<Patch>
    fails Contradiction {
  claim succeeds
    == (summaries.of_parts(parts).checksum == checksum
      and are_plausible(grid.large_squares(), parts))
  claim if succeeds { are_made_of(result, grid.large_squares(), parts) }

  if summaries.of_parts(parts).checksum != checksum { fail Contradiction {} }
  pair_up(grid.large_squares(), parts)
}

pub spec fn Patch.matches_quarters(self, parts: [Summary]) -> Bool {
  are_plausible(@square.quarters(), parts) and summaries.of_parts(parts) == @summary
}

// Returns the patches that replace this one, given the summaries of its quarters.
pub fn Patch.split(self, parts: [Summary]) -> List<Patch> fails Contradiction {
  claim succeeds == @matches_quarters(parts)
  claim if succeeds { are_made_of(result, @square.quarters(), parts) }

  // No quarter is shallower or deeper than the launch first said, or has a gap that it left out.
  claim if succeeds {
    every quarter in result { @summary.includes(quarter.summary) }
  }

  if summaries.of_parts(parts) != @summary { fail Contradiction {} }
  pair_up(@square.quarters(), parts)
}

pub spec fn Patch.matches_cells(self, cells: [Sounding]) -> Bool {
  cells.size == @square.area() and summaries.of_cells(@square, cells) == @summary
}

// Returns the patch that replaces this one, given its cells.
pub fn Patch.filled_with(self, take cells: List<Sounding>) -> Patch fails Contradiction {
  claim succeeds == @matches_cells(cells)
  claim if succeeds { result.square == @square and result.summary == @summary }
  claim if succeeds { result.detail is :filled(kept) and kept.value == cells }

  // No cell is shallower or deeper than the launch first said, or is a gap that it left out.
  claim if succeeds {
    every sounding in cells { @summary.allows(sounding) }
  }

  if cells.size != @square.area() or summaries.of_cells(@square, cells) != @summary {
    fail Contradiction {}
  }

  Patch { ..self, detail: :filled(Frozen.of(cells)) }
}

pub fn Patch.disputed(self) -> Patch {
  claim result.square == @square and result.summary == @summary and result.detail is :disputed

  Patch { ..self, detail: :disputed }
}

// Returns whether this patch may take over some of an earlier one's cells.
pub spec fn Patch.can_follow(self, earlier: Patch) -> Bool {
  match earlier.detail {
    :summarized => earlier.square.contains(@square) and earlier.summary.includes(@summary)
    :disputed => @square == earlier.square and @summary == earlier.summary and @is_filled()
    :filled(_) => false
  }
}

pub spec fn are_made_of(patches: [Patch], squares: [Square], parts: [Summary]) -> Bool {
  patches.map(patch => patch.square) == squares
    and patches.map(patch => patch.summary) == parts
    and every patch in patches { patch.is_fresh() }
}

fn pair_up(squares: [Square], parts: [Summary]) -> List<Patch> fails Contradiction {
  claim succeeds == are_plausible(squares, parts)
  claim if succeeds { are_made_of(result, squares, parts) }

  if parts.size != squares.size { fail Contradiction {} }
  var patches = List<Patch>()
  for i, square in squares { patches.push(Patch(square, parts[i])) }

  patches
}
