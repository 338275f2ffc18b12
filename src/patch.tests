const strip: Square = Square { x: 8, y: 3, width: 4, height: 1 }
const originals: List<Sounding> = [:depth(5), :depth(7), :depth(6), :depth(9)]

fn summarized(cells: [Sounding]) -> Patch { Patch(strip, summaries.of_cells(strip, cells)) }

fn halves(cells: [Sounding]) -> List<Summary> {
  quarters = strip.quarters()
  [summaries.of_cells(quarters[0], cells[..2]), summaries.of_cells(quarters[1], cells[2..])]
}

test "the launch's own cells and quarters are always accepted" (cells: [Sounding; 4]) {
  expect summarized(cells).filled_with(cells[..]).is_filled()
  expect summarized(cells).split(halves(cells)).size == 2
}

test "a piece with any one cell changed is refused, even if its extremes are the same" {
  at = each(0..4)
  other: Sounding = each(:unsurveyed, :depth(4), :depth(8), :depth(10))
  var cells = copy originals
  cells[at] = other
  expect summarized(originals).filled_with(cells) fails Contradiction {}
  expect summarized(originals).split(halves(cells)) fails Contradiction {}
}

test "a piece has to reach the extremes that its summary gave" {
  wider = Summary {
    ..summaries.of_cells(strip, originals),
    span: summaries.Span { shallowest: 5, deepest: 10 },
  }

  expect Patch(strip, wider).filled_with(originals) fails Contradiction {}
  expect Patch(strip, wider).split(halves(originals)) fails Contradiction {}
}

test "a piece of the wrong size is refused" {
  patch = summarized(originals)
  expect patch.filled_with(originals[..3]) fails Contradiction {}
  expect patch.split([patch.summary]) fails Contradiction {}
}

test "a flat square is filled from its summary, if its checksum agrees" {
  flat = summarized(List.filled(4, Sounding.depth(5)))
  expect flat.is_filled() and not summarized(originals).is_filled()
  expect Patch(strip, Summary { ..flat.summary, checksum: 1 }) fails Contradiction {}
}

test "an overview has to add up to the grid's checksum" {
  grid = Grid { width: 4, height: 1 }
  whole = summaries.of_cells(grid.large_squares()[0], originals)
  expect patches_of_overview(grid, whole.checksum, [whole]).size == 1
  expect patches_of_overview(grid, whole.checksum +% 1, [whole]) fails Contradiction {}
}

// Returns every way to fill this many cells with gaps and two depths.
fn fillings(count: Size) -> List<List<Sounding>> {
  if count == 0 { return [[]] }
  choices: List<Sounding> = [:unsurveyed, :depth(4), :depth(6)]
  fillings(count - 1).flat_map(rest => choices.map(last => rest + [last]))
}

test "a summary is accepted just when some cells of its square could give its extremes and gaps" {
  square = Square { x: 0, y: 0, width: each(1..=3), height: each(1..=2) }
  possible = fillings(square.area()).map(cells => summaries.of_cells(square, cells))
  for claimed in fillings(3).map(cells => summaries.of_cells(Square { ..strip, width: 3 }, cells)) {
    if possible.first_where(it => (it.span, it.has_gaps) == (claimed.span, claimed.has_gaps))
        is some(real) {
      expect Patch(square, real).summary == real
    } else {
      expect Patch(square, claimed) fails Contradiction {}
    }
  }
}
