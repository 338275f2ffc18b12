fn row(x: Int, cells: [Sounding]) -> Summary {
  of_cells(Square { x, y: 7, width: cells.size, height: 1 }, cells)
}

test "a summary has the extremes of the surveyed cells, and says if there are others" {
  summary = row(0, [:depth(9), :unsurveyed, :depth(-3), :depth(4)])
  expect summary.span == Span { shallowest: -3, deepest: 9 } and summary.has_gaps
  expect row(0, [:unsurveyed]) == Summary { span: none, has_gaps: true, checksum: 0 }
}

test "exactly the required depth is deep enough" {
  summary = row(0, [:depth(5), :depth(9)])
  expect [5, 6, 9, 10].map(required => summary.verdict(Depth(required)))
    == [:deep, :undecided, :undecided, :blocked]
}

test "a gap keeps a square from being deep, whatever depth is required" (required: Depth) {
  expect row(0, [:depth(9), :unsurveyed]).verdict(required) != :deep
  expect row(0, [:unsurveyed]).verdict(required) == :blocked
}

test "the summaries of two halves add up to the whole's" (
  left: [Sounding; 3],
  right: [Sounding; 2],
) {
  expect of_parts([row(0, left), row(3, right)]) == row(0, left[..] + right[..])
}

test "the checksum notices a cell that's changed or moved" (a: Sounding, b: Sounding) {
  if a == b { return }
  expect row(0, [a, b]).checksum != row(0, [b, b]).checksum
  expect row(0, [a, b]).checksum != row(0, [b, a]).checksum
}

test "only a flat square, or one with no soundings, is known from its summary" {
  expect row(0, [:depth(4), :depth(4)]).only_sounding() == :depth(4)
  expect row(0, [:unsurveyed, :unsurveyed]).only_sounding() == :unsurveyed
  expect row(0, [:depth(4), :unsurveyed]).only_sounding() is none
  expect row(0, [:depth(4), :depth(5)]).only_sounding() is none
}
