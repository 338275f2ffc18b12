// Finds how wide a ship can get between two cells, from what has arrived so far.
import ./answer { Question, could_be, is_channel }
import ./grid { Cell, Grid }
import ./original { Seabed }
import ./patch { Patch }
import ./ship { Beam, max_beam }
import ./summary { Depth }

// A question without its beam.
pub data Crossing { required: Depth, from: Cell, to: Cell }

pub fn Crossing.is_in(self, grid: Grid) -> Bool { grid.has(@from) and grid.has(@to) }

pub fn Crossing.with_beam(self, beam: Beam) -> Question {
  // The claims below call this too, so this ties it to what was asked.
  claim result.required == @required and result.from == @from and result.to == @to
  claim result.beam == beam

  Question { required: @required, from: @from, to: @to, beam }
}

// The greatest beam whose answer is open, and the greatest whose answer is open or undecided. Each
// is 0 if there's none.
pub data Widest { proven: Int, possible: Int }

pub fn of(grid: Grid, patches: [Patch], crossing: Crossing) -> Widest {
  claim 0 <= result.proven <= result.possible <= max_beam

  // Whatever the rest of the seabed turns out to be, each ship up to the proven beam gets through,
  // and none that's wider than the possible one does.
  claim every seabed: Seabed, beam: Beam {
    if could_be(seabed, patches) and beam <= result.proven {
      any route: [Cell] { is_channel(seabed, grid, crossing.with_beam(beam), route) }
    }
  }

  claim every seabed: Seabed, beam: Beam, route: [Cell] {
    if could_be(seabed, patches) and beam > result.possible {
      not is_channel(seabed, grid, crossing.with_beam(beam), route)
    }
  }

  possible = greatest(max_beam, beam => {
    asked = crossing.with_beam(beam)
    asked.fits(grid) and answer.of(grid, patches, asked) is not :barrier(_)
  })

  prove every seabed: Seabed, route: [Cell] {
    if could_be(seabed, patches) and possible < max_beam {
      not is_channel(seabed, grid, crossing.with_beam(possible + 1), route)
    }
  }

  // Each of these beams fits, but the proof is steadier if that's tested again.
  proven = greatest(possible, beam => {
    asked = crossing.with_beam(beam)
    asked.fits(grid) and answer.of(grid, patches, asked) is :open(_)
  })

  Widest { proven, possible }
}

// Returns the greatest beam up to `limit` that passes, or 0. A ship can follow any wider one's
// route, so this bisects.
fn greatest(limit: Int, passes: fn(Beam) -> Bool) -> Int {
  require 0 <= limit <= max_beam
  claim 0 <= result <= limit
  claim result == 0 or passes(result)
  claim result == limit or not passes(result + 1)

  var low = 0, high = limit
  while low < high {
    middle = (low + high + 1) / 2
    if passes(middle) { low = middle } else { high = middle - 1 }
  }

  low
}
