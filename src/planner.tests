// Plays whole uploads of generated seabeds, and after each round compares the server's answer with
// a slow model's, which works from the real depths and the list of what has been sent.
import graph
import random
import ./answer { Answer, Question }
import ./export
import ./grid { Cell, Grid }
import ./launch/seabed { Seabed }
import ./protocol

type Extent = Int where 1 <= it <= 90
type Level = Int where 0 <= it <= 9

// A rectangle of one depth. It's moved and cut to fit the grid.
data Bank { x: u8, y: u8, width: Extent, height: Extent, depth: Level? }

// The open water is 5 to 9 deep, so a required depth in that range makes a maze of it.
fn seabed_of(grid: Grid, seed: u8, banks: [Bank]) -> Seabed {
  var rng = random.new(seed)
  Seabed.filled_by(grid.width, grid.height, (x, y) => {
    bank = banks.last_where(bank => {
      0 <= x - bank.x % grid.width < bank.width and 0 <= y - bank.y % grid.height < bank.height
    })

    if bank is some(found) { found.depth.map(depth => i32(depth)) } else { i32(5 + rng.below(5)) }
  })
}

// For each cell, whether it's known to be deep enough, and whether it may be.
data Model {
  seabed: Seabed,
  question: Question,
  proven: Set<Cell> = Set(),
  possible: Set<Cell> = Set(),
}

fn cells_of(square: Square) -> List<Cell> {
  List.filled_by(square.area(), i => Cell {
    x: square.x + i % square.width,
    y: square.y + i / square.width,
  })
}

// Learns what a summary of these cells says.
fn Model.learn_range(edit self, cells: [Cell]) {
  deep =
    cells.count(cell => @seabed.depth_at(cell.x, cell.y) is some(d) and d >= @question.required)
  for cell in cells {
    if deep == cells.size { @proven.add(cell) }
    if deep > 0 { @possible.add(cell) } else { @possible.swap_remove(cell) }
  }
}

fn Model.learn(edit self, grid: Grid, request: Request) {
  match request {
    :overview => for square in grid.large_squares() { @learn_range(cells_of(square)) }
    :quarters(square) => for quarter in square.quarters() { @learn_range(cells_of(quarter)) }
    :cells(square) => for cell in cells_of(square) { @learn_range([cell]) }
  }
}

fn Model.joins(self, water: Set<Cell>) -> Bool {
  reached = graph.reachable([@question.from], cell => {
    beside =
      [(1, 0), (-1, 0), (0, 1), (0, -1)].map(((x, y)) => Cell { x: cell.x + x, y: cell.y + y })
    beside.filter(next => water.has(next))
  })

  water.has(@question.from) and reached.has(@question.to)
}

fn Model.expect_answer(self, found: Answer) {
  match found {
    :open(route) => expect route.all(cell => @proven.has(cell)) and @joins(Set.of(route))
    :barrier(wall) => expect not wall.any(cell => @possible.has(cell)) and not @joins(@possible)
    :undecided(_) => expect @joins(@possible) and not @joins(@proven)
  }
}

fn deliver(edit state: State, header: Header, seabed: Seabed, requests: [Request]) {
  reply = seabed.reply(protocol.need_line(requests)) else panic("the launch can't answer")
  for i, line in reply.lines() {
    piece = protocol.parse_piece(header.grid, requests[i], line) else panic("can't parse {line}")
    expect state.receive(header, piece).is_empty()
  }
}

test "an answer comes exactly when it's known, and the grid arrives intact" (
  width: Extent,
  height: Extent,
  seed: u8,
  banks: [Bank; 4],
  required: Level,
  ends: [u8; 4],
) {
  set_time_limit(120s)
  grid = Grid { width, height }
  seabed = seabed_of(grid, seed, banks)
  question = Question {
    required: i32(required),
    from: Cell { x: ends[0] % width, y: ends[1] % height },
    to: Cell { x: width - 1 - ends[2] % width, y: height - 1 - ends[3] % height },
  }

  header = protocol.parse_header(seabed.header("bar")) else panic("can't parse the header")
  var state = State.new(), model = Model { seabed, question }
  state.announce(header)

  var requests: List<Request> = [:overview]
  while not requests.is_empty() {
    deliver(edit state, header, seabed, requests)
    for request in requests { model.learn(grid, request) }

    patches = state.snapshot("bar").1
    model.expect_answer(answer.of(grid, patches, question))
    requests = match steering.plan_for(grid, patches, question, Set()) {
      :request(steered) => steered
      :stalled => panic("no square was refused")
      :settled => to_collect(state, header, Set())
    }
  }

  (survey, patches) = state.snapshot("bar")
  expect survey.is_complete()
  rows = List.filled_by(height, y => protocol.row_line(export.row(grid, patches, y)))
  expect rows.join("\n") == seabed.text()
}
