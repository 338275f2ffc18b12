// Puts a finished survey's patches back together.
import ./grid as grids { Cell, Grid, Offset }
import ./patch { Patch, are_laid_out, patches_near_row }
import ./summary { Sounding }

part proofs/export

// The patches have to be filled, and in order of their top rows.
pub fn row(grid: Grid, patches: [Patch], y: Offset) -> List<Sounding> {
  claim result.size == grid.width
  claim every x, sounding in result { has_arrived(patches, Cell { x, y }, sounding) }

  gather(grid, patches, y).map(sounding => sounding else panic("the patches cover the grid"))
}

fn gather(grid: Grid, patches: [Patch], y: Offset) -> List<Sounding?> {
  claim result.size == grid.width
  claim every x, found in result {
    if found is some(sounding) { has_arrived(patches, Cell { x, y }, sounding) }
  }

  claim if are_laid_out(grid, patches) and y < grid.height {
    every found in result { found is not none }
  } by {
    prove every x, found in result { found is not none } by {
      grids.a_tile_has(grid.whole(), patches.map(patch => patch.square), Cell { x, y })
    }
  }

  var soundings = List.filled<Sounding?>(grid.width, none)
  near = patches_near_row(patches, y)
  for done, patch in near {
    invariant soundings.size == grid.width
    invariant every at, found in soundings {
      if found is some(sounding) { has_arrived(patches, Cell { x: at, y }, sounding) }
    }

    invariant every i in 0..done {
      every at, found in soundings {
        if near[i].square.has(Cell { x: at, y }) { found is not none }
      }
    }

    if y < patch.square.y + patch.square.height { copy_row(edit soundings, patch, y) }
  }

  soundings
}

fn copy_row(edit soundings: List<Sounding?>, patch: Patch, y: Offset) {
  claim soundings.size == old soundings.size
  claim every x, found in soundings {
    if patch.square.has(Cell { x, y }) {
      found is some(sounding) and patch.is_filled() and patch.allows(Cell { x, y }, sounding)
    } else {
      found == (old soundings)[x]
    }
  }

  square = patch.square
  :filled(cells) = patch.detail else panic("the survey is complete")
  for x in square.x..square.x + square.width {
    soundings[x] = cells[square.index_of(Cell { x, y })]
  }
}

spec fn has_arrived(patches: [Patch], cell: Cell, sounding: Sounding) -> Bool {
  any patch in patches {
    patch.square.has(cell) and patch.is_filled() and patch.allows(cell, sounding)
  }
}
