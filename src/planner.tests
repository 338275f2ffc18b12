// Plays whole uploads of generated seabeds, and after each round compares the server's answer with
// a slow model's, which works from the real depths and the list of what has been sent.
import graph
import random
import ./answer { Answer, Question }
import ./export
import ./grid { Cell, Grid }
import ./launch/seabed { Seabed }
import ./patch { Patch }
import ./protocol
import ./summary

type Extent = Int where 1 <= it <= 90
type Level = Int where 0 <= it <= 9

// A rectangle of one depth. It's moved and cut to fit the grid.
data Bank { x: u8, y: u8, width: Extent, height: Extent, depth: Level? }

// The open water is 5 to 9 deep, so a required depth in that range makes a maze of it.
fn seabed_of(grid: Grid, seed: u8, banks: [Bank]) -> Seabed {
  var rng = random.new(seed)
  Seabed.filled_by(grid.width, grid.height, (x, y) => {
    bank = banks.last_where(bank => {
      0 <= x - bank.x % grid.width < bank.width and 0 <= y - bank.y % grid.height < bank.height
    })

    if bank is some(found) { found.depth.map(depth => i32(depth)) } else { i32(5 + rng.below(5)) }
  })
}

// For each cell, whether it's known to be deep enough, and whether it may be.
data Model {
  seabed: Seabed,
  question: Question,
  proven: Set<Cell> = Set(),
  possible: Set<Cell> = Set(),
}

fn cells_of(square: Square) -> List<Cell> {
  List.filled_by(square.area(), i => Cell {
    x: square.x + i % square.width,
    y: square.y + i / square.width,
  })
}

// Learns what a summary of these cells says.
fn Model.learn_range(edit self, cells: [Cell]) {
  deep =
    cells.count(cell => @seabed.depth_at(cell.x, cell.y) is some(d) and d >= @question.required)
  for cell in cells {
    if deep == cells.size { @proven.add(cell) }
    if deep > 0 { @possible.add(cell) } else { @possible.swap_remove(cell) }
  }
}

fn Model.learn(edit self, grid: Grid, request: Request) {
  match request {
    :overview => for square in grid.large_squares() { @learn_range(cells_of(square)) }
    :quarters(square) => for quarter in square.quarters() { @learn_range(cells_of(quarter)) }
    :cells(square) => for cell in cells_of(square) { @learn_range([cell]) }
  }
}

fn Model.joins(self, water: Set<Cell>) -> Bool {
  reached = graph.reachable([@question.from], cell => {
    beside =
      [(1, 0), (-1, 0), (0, 1), (0, -1)].map(((x, y)) => Cell { x: cell.x + x, y: cell.y + y })
    beside.filter(next => water.has(next))
  })

  water.has(@question.from) and reached.has(@question.to)
}

fn Model.expect_answer(self, found: Answer) {
  match found {
    :open(route) => expect route.all(cell => @proven.has(cell)) and @joins(Set.of(route))
    :barrier(wall) => expect not wall.any(cell => @possible.has(cell)) and not @joins(@possible)
    :undecided(_) => expect @joins(@possible) and not @joins(@proven)
  }
}

fn deliver(edit state: State, header: Header, seabed: Seabed, requests: [Request]) {
  reply = seabed.reply(protocol.need_line(requests)) else panic("the launch can't answer")
  for i, line in reply.lines() {
    piece = protocol.parse_piece(header.grid, requests[i], line) else panic("can't parse {line}")
    expect state.receive(header, piece).is_empty()
  }
}

test "an answer comes exactly when it's known, and the grid arrives intact" (
  width: Extent,
  height: Extent,
  seed: u8,
  banks: [Bank; 4],
  required: Level,
  ends: [u8; 4],
) {
  set_time_limit(120s)
  grid = Grid { width, height }
  seabed = seabed_of(grid, seed, banks)
  question = Question {
    required: i32(required),
    from: Cell { x: ends[0] % width, y: ends[1] % height },
    to: Cell { x: width - 1 - ends[2] % width, y: height - 1 - ends[3] % height },
  }

  header = protocol.parse_header(seabed.header("bar")) else panic("can't parse the header")
  var state = State.new(), model = Model { seabed, question }
  state.announce(header)

  var requests: List<Request> = [:overview]
  while not requests.is_empty() {
    deliver(edit state, header, seabed, requests)
    for request in requests { model.learn(grid, request) }

    patches = state.snapshot("bar").1
    model.expect_answer(answer.of(grid, patches, question))
    requests =
      steering.requests_for(grid, patches, question, Set()) else to_collect(state, header, Set())
  }

  (survey, patches) = state.snapshot("bar")
  expect survey.is_complete()
  rows = List.filled_by(height, y => protocol.row_line(export.row(grid, patches, y)))
  expect rows.join("\n") == seabed.text()
}

type Mark = shoal | unknown | refused

fn patch_of(square: Square, first: i32, second: i32) -> Patch {
  Patch(square, summary.of_cells(square, [:depth(first), :depth(second)]))
}

// A bar lies between deep water on each side, and each mark is for one of its squares.
test "a question only stops steering when this launch can't settle it" (marks: [Mark; 10]) {
  var patches = List<Patch>(), refused = Set<Square>()
  for y, mark in marks {
    bar = Square { x: 2, y, width: 2, height: 1 }
    if mark is :refused { refused.add(bar) }
    patch = patch_of(bar, 1, if mark is :shoal { 2 } else { 9 })
    patches.push(patch_of(Square { ..bar, x: 0 }, 9, 9))
    patches.push(if mark is :refused { patch.disputed() } else { patch })
    patches.push(patch_of(Square { ..bar, x: 4 }, 9, 9))
  }

  question = Question { required: 5, from: Cell { x: 0, y: 0 }, to: Cell { x: 5, y: 0 } }
  wanted = steering.requests_for(Grid { width: 6, height: 10 }, patches, question, refused)
  expect (wanted is none) == marks.all(mark => mark is :shoal)
  expect (wanted else []).is_empty() == not marks.has(:unknown)
  expect (wanted else []).all(request => request is :cells(square) and marks[square.y] is :unknown)
}

// Each mark is for a square of a bar, as above, and a ship needs as many in a row as it covers.
test "a wide ship's question steers to its whole width, until this launch can't settle it" (
  marks: [Mark; 12],
  is_wider: Bool,
) {
  var patches = List<Patch>(), refused = Set<Square>()
  for y, mark in marks {
    bar = Square { x: 6, y, width: 2, height: 1 }
    if mark is :refused { refused.add(bar) }
    patch = patch_of(bar, 1, if mark is :shoal { 2 } else { 9 })
    for x in 0..14 by 2 {
      patches.push(
        if x != bar.x {
          patch_of(Square { ..bar, x }, 9, 9)
        } else if mark is :refused {
          patch.disputed()
        } else {
          patch
        }
      )
    }
  }

  beam = if is_wider { 5 } else { 3 }
  question = Question { required: 5, from: Cell { x: 2, y: 2 }, to: Cell { x: 11, y: 2 }, beam }
  wanted = steering.requests_for(Grid { width: 14, height: 12 }, patches, question, refused)
  passages = List.filled_by(13 - beam, y => y).filter(y => not marks[y..y + beam].has(:shoal))
  expect (wanted is none) == passages.is_empty()

  requests = wanted else []
  expect requests.all(request => request is :cells(square) and marks[square.y] is :unknown)
  expect Set.of(requests).size == requests.size

  // It steers if this launch could open some passage, and asks for a whole passage's squares at
  // once.
  usable = passages.filter(y => not marks[y..y + beam].has(:refused))
  expect usable.is_empty() or not requests.is_empty()
  if usable == passages and not passages.is_empty() { expect requests.size >= beam }
}
