import ./summary

type Mark = shoal | unknown | refused

fn patch_of(square: Square, first: i32, second: i32) -> Patch {
  Patch(square, summary.of_cells(square, [:depth(first), :depth(second)]))
}

// Steers a ship across a bar, which has `margin` columns of deep water on each side. Each mark is
// for the bar's square in one row.
fn steer_across(marks: [Mark], margin: Int, beam: Beam) -> Plan {
  grid = Grid { width: 2 * margin + 2, height: marks.size }
  var patches = List<Patch>(), refused = Set<Square>()
  for y, mark in marks {
    for x in 0..grid.width by 2 {
      square = Square { x, y, width: 2, height: 1 }
      patches.push(match mark {
        _ if x != margin => patch_of(square, 9, 9)
        :shoal => patch_of(square, 1, 2)
        :unknown => patch_of(square, 1, 9)
        :refused => patch_of(square, 1, 9).disputed()
      })

      if x == margin and mark is :refused { refused.add(square) }
    }
  }

  // The endpoints are in the top corners, as far in as a ship of up to beam 5 needs.
  inset = if beam == 1 { 0 } else { 2 }
  (from, to) = (Cell { x: inset, y: inset }, Cell { x: grid.width - 1 - inset, y: inset })
  plan_for(grid, patches, Question { required: 5, from, to, beam }, refused)
}

fn Plan.requests(self) -> List<Request> {
  :request(requests) = self else return []
  expect not requests.is_empty()  // The upload would end.
  requests
}

test "a question only stops steering when this launch can't settle it" (marks: [Mark; 10]) {
  plan = steer_across(marks, 2, 1)
  expect (plan is :settled) == marks.all(mark => mark is :shoal)
  expect plan.requests().is_empty() == not marks.has(:unknown)
  expect plan.requests().all(request => request is :cells(square) and marks[square.y] is :unknown)
}

// A ship needs as many of the bar's squares in a row as it covers.
test "a wide ship's question steers to its whole width, until this launch can't settle it" (
  marks: [Mark; 12],
  is_wider: Bool,
) {
  beam = if is_wider { 5 } else { 3 }
  plan = steer_across(marks, 6, beam)
  passages = List.filled_by(13 - beam, y => y).filter(y => not marks[y..y + beam].has(:shoal))
  expect (plan is :settled) == passages.is_empty()

  requests = plan.requests()
  expect requests.all(request => request is :cells(square) and marks[square.y] is :unknown)
  expect Set.of(requests).size == requests.size

  // It steers if this launch could open some passage, and asks for all of one's squares at once.
  usable = passages.filter(y => not marks[y..y + beam].has(:refused))
  expect usable.is_empty() or not requests.is_empty()
  if usable == passages and not passages.is_empty() { expect requests.size >= beam }
}
