// Lets a test draw what's known of a grid, with `.` for a deep cell, `#` for a blocked one and `?`
// for one that's undecided.
import ./grid { Square }
import ./patch { Patch }
import ./summary { Depth }

// What the picture's cells are deep or blocked for.
pub const required: Depth = 5

// A cell is undecided if it's disputed or has no patch, so this uses each for half of them.
pub fn patches_of(picture: [List<u8>]) -> List<Patch> {
  var patches = List<Patch>()
  for y, row in picture {
    for x, mark in row {
      if mark == '?' and (x + y) % 2 == 0 { continue }
      square = Square { x, y, width: 1, height: 1 }
      patch = Patch(square, summary.of_cells(square, [:depth(if mark == '#' { 1 } else { 9 })]))
      patches.push(if mark == '?' { patch.disputed() } else { patch })
    }
  }

  patches
}
