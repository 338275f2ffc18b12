// Puts a finished survey's patches back together.
import ./grid { Cell, Grid }
import ./patch as patching { Patch }
import ./summary { Sounding }

// The patches have to be filled, and in order of their top rows.
pub fn row(grid: Grid, patches: [Patch], y: Int) -> List<Sounding> {
  var soundings = List.filled<Sounding?>(grid.width, none)
  for patch in patching.near_row(patches, y) {
    square = patch.square
    if y >= square.y + square.height { continue }
    :filled(cells) = patch.detail else panic("the survey is complete")
    for x in square.x..square.x + square.width {
      soundings[x] = cells[square.index_of(Cell { x, y })]
    }
  }

  soundings.map(sounding => sounding else panic("the patches cover the grid"))
}
