// Puts a finished survey's patches back together.
import ./grid { Cell, Grid, large_side }
import ./patch { Patch }
import ./summary { Sounding }

// The patches have to be filled, and in order of their top rows.
pub fn row(grid: Grid, patches: [Patch], y: Int) -> List<Sounding> {
  // No patch is higher than a large square, so only these can reach the row.
  first = patches.partition_point(patch => patch.square.y <= y - large_side)
  end = patches.partition_point(patch => patch.square.y <= y)

  var soundings = List.filled<Sounding?>(grid.width, none)
  for patch in patches[first..end] {
    square = patch.square
    if y >= square.y + square.height { continue }
    :filled(cells) = patch.detail else panic("the survey is complete")
    for x in square.x..square.x + square.width {
      soundings[x] = cells[square.index_of(Cell { x, y })]
    }
  }

  soundings.map(sounding => sounding else panic("the patches cover the grid"))
}
