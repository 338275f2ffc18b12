import ./summary { Sounding }

const pair: List<Sounding> = [:depth(5), :depth(9)]

fn patch_at(x: Int, cells: [Sounding]) -> Patch {
  square = Square { x, y: 0, width: cells.size, height: 1 }
  Patch(square, summary.of_cells(square, cells))
}

fn verdicts(patches: [Patch], required: Depth) -> List<Verdict> {
  chart = Chart.of(Grid { width: 3, height: 1 }, patches, required)
  List.filled_by(3, x => chart.at(Cell { x, y: 0 }))
}

test "a summary decides all of its cells or none, and cells decide themselves" {
  patch = patch_at(1, pair)
  expect verdicts([patch], 5) == [:undecided, :deep, :deep]
  expect verdicts([patch], 9) == [:undecided, :undecided, :undecided]
  expect verdicts([patch], 10) == [:undecided, :blocked, :blocked]
  expect verdicts([patch.filled_with(pair)], 9) == [:undecided, :blocked, :deep]
}

test "an unsurveyed cell is blocked at any depth" (required: Depth) {
  cells: List<Sounding> = [:unsurveyed, :depth(Depth.max_value()), :unsurveyed]
  expect verdicts([patch_at(0, cells).filled_with(cells)], required) == [:blocked, :deep, :blocked]
}

test "a disputed square decides nothing" (required: Depth) {
  expect verdicts([patch_at(0, pair).disputed()], required).all(verdict => verdict is :undecided)
}
