// The launch's original seabed, and what an honest launch says about it. The server never has the
// seabed, so this is only for claims, which hold for every seabed that it could be.
import splitmix
import ./grid { Cell, Square }
import ./summary as summaries { Sounding, Summary }

part proofs/original

// A list of rows.
pub type Seabed = List<List<Sounding>>

pub spec fn sounding_at(seabed: Seabed, cell: Cell) -> Sounding {
  seabed.get(cell.y)?.get(cell.x) else :unsurveyed
}

pub spec fn soundings_in(seabed: Seabed, square: Square) -> [Sounding] {
  square.cells().map(cell => sounding_at(seabed, cell))
}

// This follows README.md, and not the code in summary.stet that it's a check on.
pub spec fn is_summary_of(seabed: Seabed, square: Square, summary: Summary) -> Bool {
  opaque

  (every cell: Cell {
    if square.has(cell) { summary.allows(sounding_at(seabed, cell)) }
  })
    and (if summary.has_gaps { occurs_in(seabed, square, :unsurveyed) })
    and (if summary.span is some(span) {
      occurs_in(seabed, square, :depth(span.shallowest))
        and occurs_in(seabed, square, :depth(span.deepest))
    })
    and summary.checksum == total_in(seabed, square).floor_mod(1 << 64)
}

pub spec fn are_summaries_of(seabed: Seabed, squares: [Square], parts: [Summary]) -> Bool {
  parts.size == squares.size
    and every i, square in squares { is_summary_of(seabed, square, parts[i]) }
}

pub spec fn occurs_in(seabed: Seabed, square: Square, sounding: Sounding) -> Bool {
  any cell: Cell { square.has(cell) and sounding_at(seabed, cell) == sounding }
}

// A square's checksum, before it's cut to 64 bits.
pub spec fn total_in(seabed: Seabed, square: Square) -> Int {
  square.cells().sum(cell => checksum_of(cell, sounding_at(seabed, cell)))
}

pub spec fn checksum_of(cell: Cell, sounding: Sounding) -> Int {
  opaque

  :depth(depth) = sounding else return 0
  seed = (u64.wrap(cell.x) <<% 48) | (u64.wrap(cell.y) <<% 32) | u64(u32.wrap(depth))
  splitmix.mix(seed +% splitmix.increment)
}
