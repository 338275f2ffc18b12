// Shows that exporting a finished survey finds every cell.
part of export

// This is a lemma, and nothing calls it. It's a plain function because a `proof fn` can't claim
// that a call never panics.
pub fn nothing_is_missing(grid: Grid, patches: [Patch], y: Offset) -> Bool {
  proved require are_laid_out(grid, patches) and y < grid.height
  proved require every patch in patches { patch.is_filled() }
  claim never panics
  claim result

  gather(grid, patches, y).all(found => found is not none)
}
