// What a launch says about a square before it sends the cells, and what follows from that.
import splitmix
import ./grid { Cell, Square }
import ./original

// A larger number is deeper. Ground that dries has a negative depth.
pub type Depth = i32

pub type Sounding = unsurveyed | depth(Depth)

pub data Span { shallowest: Depth, deepest: Depth } where shallowest <= deepest

pub data Summary {
  span: Span?,     // of the surveyed cells, if there are any
  has_gaps: Bool,  // whether any cell is unsurveyed
  checksum: u64,   // the wrapping sum of its cells' checksums, and so also of its quarters'
}

// What's known about water, for a vessel that requires a certain depth.
pub type Verdict = deep | undecided | blocked

const of_no_cells: Summary = Summary { span: none, has_gaps: false, checksum: 0 }

pub fn Sounding.is_deep(self, required: Depth) -> Bool {
  self is :depth(depth) and depth >= required
}

// Returns whether a square with this summary could hold the sounding.
pub spec fn Summary.allows(self, sounding: Sounding) -> Bool {
  match sounding {
    :unsurveyed => @has_gaps
    :depth(depth) => @span is some(span) and span.shallowest <= depth <= span.deepest
  }
}

pub fn Summary.verdict(self, required: Depth) -> Verdict {
  claim every sounding: Sounding {
    if @allows(sounding) {
      result != if sounding.is_deep(required) { Verdict.blocked } else { Verdict.deep }
    }
  }

  // It's only undecided if the square could hold both kinds of cell.
  claim if result is :undecided {
    @span is some(span) and span.deepest >= required and (@has_gaps or span.shallowest < required)
  }

  span = @span else return :blocked
  if span.deepest < required { return :blocked }
  if span.shallowest >= required and not @has_gaps { :deep } else { :undecided }
}

// Returns the sounding that all of the cells have, if the summary allows only one.
pub fn Summary.only_sounding(self) -> Sounding? {
  span = @span else return :unsurveyed
  if span.shallowest == span.deepest and not @has_gaps { :depth(span.deepest) } else { none }
}

// It takes a cell for each different extreme, and one more for a gap.
pub fn Summary.fewest_cells(self) -> Size {
  span = @span else return Int(@has_gaps)
  Int(@has_gaps) + if span.shallowest == span.deepest { 1 } else { 2 }
}

// Summarizes a square's cells, which are listed row by row.
pub fn of_cells(square: Square, cells: [Sounding]) -> Summary {
  require cells.size == square.area()
  claim never panics
  claim every sounding in cells { result.allows(sounding) }
  claim if result.has_gaps { cells.has(:unsurveyed) }
  claim if result.span is some(span) {
    cells.has(:depth(span.shallowest)) and cells.has(:depth(span.deepest))
  }

  claim result.checksum
    == range_list(0, cells.size)
      .sum(i => original.checksum_of(square.cell_at(i), cells[i]))
      .floor_mod(1 << 64)

  var summary = of_no_cells
  for i, sounding in cells {
    cell = Cell { x: square.x + i % square.width, y: square.y + i / square.width }
    summary = merge(summary, of_cell(cell, sounding))
  }

  summary
}

// Summarizes a part of a square, from the whole square's cells.
pub fn of_part(whole: Square, cells: [Sounding], part: Square) -> Summary {
  require cells.size == whole.area(), whole.contains(part)
  claim every seabed: original.Seabed {
    if cells == original.soundings_in(seabed, whole) {
      original.is_summary_of(seabed, part, result)
    }
  }

  inside = List.filled_by(part.area(), i => {
    cells[whole.index_of(Cell { x: part.x + i % part.width, y: part.y + i / part.width })]
  })

  prove every seabed: original.Seabed {
    if cells == original.soundings_in(seabed, whole) {
      original.is_summary_of(seabed, part, of_cells(part, inside))
    }
  } by {
    prove every i, cell in part.cells() {
      whole.has(cell) and inside[i] == cells[whole.index_of(cell)]
    }

    original.cells_add_up(seabed, part, inside)
  }

  of_cells(part, inside)
}

// Summarizes a square from the summaries of its parts.
pub fn of_parts(parts: [Summary]) -> Summary {
  claim every part in parts { result.includes(part) }
  claim if result.has_gaps {
    any part in parts { part.has_gaps }
  }

  claim if result.span is some(span) {
    (any part in parts { part.span?.shallowest == span.shallowest })
      and (any part in parts { part.span?.deepest == span.deepest })
  }

  claim result.checksum == parts.sum(part => Int(part.checksum)).floor_mod(1 << 64)

  var summary = of_no_cells
  for part in parts { summary = merge(summary, part) }

  summary
}

pub spec fn Summary.includes(self, part: Summary) -> Bool {
  every sounding: Sounding {
    if part.allows(sounding) { @allows(sounding) }
  }
}

pub fn Summary.has_room_for(self, part: Summary) -> Bool {
  claim result == @includes(part) by {
    prove if @includes(part) and part.has_gaps { @allows(:unsurveyed) }
    prove if @includes(part) and part.span is some(span) {
      @allows(:depth(span.shallowest)) and @allows(:depth(span.deepest))
    }
  }

  both = merge(self, part)
  both.span == @span and both.has_gaps == @has_gaps
}

fn of_cell(cell: Cell, sounding: Sounding) -> Summary {
  claim result.checksum == original.checksum_of(cell, sounding)

  :depth(depth) = sounding else return Summary { span: none, has_gaps: true, checksum: 0 }

  // No two keys mix to the same number, so one wrong depth always changes a square's checksum.
  key = (u64(cell.x) << 48) | (u64(cell.y) << 32) | u64(u32.wrap(depth))
  Summary {
    span: Span { shallowest: depth, deepest: depth },
    has_gaps: false,
    checksum: splitmix.mix(key +% splitmix.increment),
  }
}

fn merge(a: Summary, b: Summary) -> Summary {
  span: Span? = match (a.span, b.span) {
    (some(first), some(second)) => Span {
      shallowest: min(first.shallowest, second.shallowest),
      deepest: max(first.deepest, second.deepest),
    }
    else => a.span else b.span
  }

  Summary { span, has_gaps: a.has_gaps or b.has_gaps, checksum: a.checksum +% b.checksum }
}
