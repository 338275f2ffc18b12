import random

const square: Square = Square { x: 0, y: 0, width: 2, height: 1 }
const cells: List<Sounding> = [:depth(4), :depth(6)]
const wrong_cells: List<Sounding> = [:depth(3), :depth(6)]

// Returns a state with one survey, whose overview has arrived.
fn after_overview() -> (State, Header) {
  whole = summaries.of_cells(square, cells)
  header = Header { name: "bar", grid: Grid { width: 2, height: 1 }, checksum: whole.checksum }
  var state = State.new()
  state.announce(header)
  expect state.receive(header, :overview([whole])).is_empty()
  (state, header)
}

test "a contradiction of cells that have arrived is refused, and leaves them in use" {
  (fresh, header) = after_overview()
  var state = fresh
  expect state.receive(header, :cells(square, cells)).is_empty()
  before = state.snapshot("bar")
  expect state.receive(header, :cells(square, wrong_cells)) == [square]
  expect state.snapshot("bar") == before
}

test "quarters that agree with a disputed summary don't clear it" {
  (fresh, header) = after_overview()
  var state = fresh
  expect state.receive(header, :cells(square, wrong_cells)) == [square]
  halves = List.filled_by(2, i => summaries.of_cells(square.quarters()[i], cells[i..i + 1]))
  expect state.receive(header, :quarters(square, halves)).is_empty()
  expect state.snapshot("bar").1.map(patch => patch.detail) == [:disputed]
}

test "dropping a survey leaves alone one whose name starts the same way" {
  (fresh, header) = after_overview()
  var state = fresh
  state.announce(Header { ..header, name: "ba" })
  expect state.snapshot("ba").1.is_empty()
  state.drop("ba")
  expect state.snapshot("bar").1.size == 1
}

// Returns whether `State.rules` allows this edit, after the launch has sent these cells.
fn is_allowed(sent: List<Sounding>, make_edit: fn(edit State, Patch) fails Rejection) -> Bool {
  (fresh, header) = after_overview()
  var before = fresh
  expect before.receive(header, :cells(square, sent)).is_empty() == (sent == cells)

  var after = copy before, tx = saved_state.fake_tx("", Moment.epoch())
  make_edit(edit after, before.snapshot("bar").1[0])
  saved_state.run_rules(before, after, edit tx)
  tx.broken_rule is none
}

test "cells that have arrived can only go along with their survey" {
  key = key_of("bar", square)
  expect not is_allowed(cells, (state, patch) => state.patches.put(key, patch.disputed()))
  expect not is_allowed(cells, (state, _) => state.patches.remove(key))
  expect is_allowed(cells, (state, _) => state.drop("bar"))
}

test "a disputed square can only be filled under the same summary, or dropped" {
  key = key_of("bar", square)
  summarized = Patch(square, summaries.of_cells(square, cells))
  filled = summarized.filled_with(cells)
  revised = Patch(square, summaries.of_cells(square, wrong_cells)).filled_with(wrong_cells)
  expect not is_allowed(wrong_cells, (state, _) => state.patches.put(key, summarized))
  expect not is_allowed(wrong_cells, (state, _) => state.patches.put(key, revised))
  expect not is_allowed(wrong_cells, (state, _) => state.patches.remove(key))
  expect is_allowed(wrong_cells, (state, _) => state.patches.put(key, filled))
  expect is_allowed(wrong_cells, (state, _) => state.drop("bar"))
}

// ## Late pieces

type Level = Int where 0 <= it <= 3
type Refinement = split | fill | contradict

const block: Square = Square { x: 0, y: 0, width: 7, height: 4 }

fn cells_in(seabed: [Sounding], part: Square) -> List<Sounding> {
  List.filled_by(part.area(), i => {
    seabed[block.index_of(Cell { x: part.x + i % part.width, y: part.y + i / part.width })]
  })
}

fn piece_of(seabed: [Sounding], part: Square, is_cells: Bool) -> Piece {
  if is_cells { return :cells(part, cells_in(seabed, part)) }
  :quarters(part, part.quarters().map(it => summaries.of_cells(it, cells_in(seabed, it))))
}

// Returns the seabed with a new depth at one of the square's cells.
fn spoiled(edit rng: random.Rng, seabed: [Sounding], part: Square) -> List<Sounding> {
  cell = Cell { x: part.x + rng.below(part.width), y: part.y + rng.below(part.height) }
  var changed = copy seabed
  changed[block.index_of(cell)] = :depth(9)
  changed
}

test "a piece is checked against its summary, whatever has happened to its square since" (
  levels: [Level; 28],
  steps: [Refinement; 5],
  seed: u64,
  is_cells: Bool,
) {
  seabed = levels.map(level => if level == 0 { Sounding.unsurveyed } else { :depth(i32(level)) })
  overview = summaries.of_cells(block, seabed)
  header = Header { name: "bar", grid: Grid { width: 7, height: 4 }, checksum: overview.checksum }
  var state = State.new(), rng = random.new(seed), summarized = Set<Square>()
  state.announce(header)
  expect state.receive(header, :overview([overview])).is_empty()

  for step in steps {
    chosen = rng.choice(state.snapshot("bar").1)?.square else panic("there's always a patch")
    summarized.add(chosen)
    sent = if step is :contradict { spoiled(edit rng, seabed, chosen) } else { seabed }
    _ = state.receive(header, piece_of(sent, chosen, step is :fill))
  }

  for late in summarized {
    var honest = copy state, faulty = copy state
    expect honest.receive(header, piece_of(seabed, late, is_cells)).is_empty()
    expect faulty.receive(header, piece_of(spoiled(edit rng, seabed, late), late, is_cells))
      == [late]

    // No summary in that square is relied on any more, and nothing else has changed.
    expect faulty.snapshot("bar").1 == state.snapshot("bar").1.map(patch => {
      is_inside = late.has(Cell { x: patch.square.x, y: patch.square.y })
      if is_inside and not patch.is_filled() { patch.disputed() } else { patch }
    })
  }
}

// ## Pieces in any order

type Kind = overview | quarters | cells

// A piece for the square that's this many splits down from the whole block.
data Move { kind: Kind, splits: Level, is_false: Bool }

// Returns a summary with the right checksum, but any gaps and any two different extremes.
fn misstated(edit rng: random.Rng, summary: Summary) -> Summary {
  shallowest = 1 + rng.below(2)
  span = summaries.Span { shallowest: i32(shallowest), deepest: i32(shallowest + 1 + rng.below(2)) }
  Summary { ..summary, span, has_gaps: rng.below(2) == 0 }
}

// Returns the summary of a square, and of every square that it could be split into.
fn all_summaries(seabed: [Sounding], part: Square) -> List<(Square, Summary)> {
  own = (part, summaries.of_cells(part, cells_in(seabed, part)))
  if part.area() == 1 { return [own] }
  part.quarters().flat_map(quarter => all_summaries(seabed, quarter)) + [own]
}

// Returns a piece, and all that it says of any square.
fn Move.piece(
  self,
  edit rng: random.Rng,
  seabed: [Sounding],
  part: Square,
) -> (Piece, List<(Square, Summary)>) {
  if @kind is :cells {
    sent = if @is_false { spoiled(edit rng, seabed, part) } else { copy seabed }
    return (:cells(part, cells_in(sent, part)), all_summaries(sent, part))
  }

  squares: List<Square> = if @kind is :overview { [part] } else { part.quarters() }
  var parts = squares.map(it => summaries.of_cells(it, cells_in(seabed, it)))
  at = rng.below(parts.size)
  if @is_false and squares[at].area() >= 3 { parts[at] = misstated(edit rng, parts[at]) }

  said = List.filled_by(parts.size, i => (squares[i], parts[i]))
  piece: Piece = if @kind is :overview { :overview(parts) } else { :quarters(part, parts) }
  (piece, said + [(part, summaries.of_parts(parts))])
}

fn is_within(part: Square, whole: Square) -> Bool {
  whole.has(Cell { x: part.x, y: part.y }) and part.area() <= whole.area()
}

fn goes_beyond(part: Summary, whole: Summary) -> Bool {
  if part.has_gaps and not whole.has_gaps { return true }
  inner = part.span else return false
  outer = whole.span else return true
  inner.shallowest < outer.shallowest or inner.deepest > outer.deepest
}

// A piece may be for a square that isn't summarized yet, if the survey was dropped meanwhile.
test "any piece is refused just when it contradicts some summary that was stored before it" (
  levels: [Level; 28],
  moves: [Move; 16],
  seed: u64,
) {
  seabed = levels.map(level => if level == 0 { Sounding.unsurveyed } else { :depth(i32(level)) })
  checksum = summaries.of_cells(block, seabed).checksum
  header = Header { name: "bar", grid: Grid { width: 7, height: 4 }, checksum }
  var state = State.new(), rng = random.new(seed), stored = Map<Square, Summary>()
  state.announce(header)

  for move in moves {
    var part = block
    for _ in 0..if move.kind is :overview { 0 } else { move.splits } {
      part = rng.choice(part.quarters()) else panic("a square has a quarter")
    }

    (piece, said) = move.piece(edit rng, seabed, part)
    is_contradiction = said.any(((place, summary)) => stored.any((whole, earlier) => {
      if place == whole { return summary != earlier }
      is_within(place, whole) and goes_beyond(summary, earlier)
    }))

    before = state.snapshot("bar").1
    expect state.receive(header, piece) == if is_contradiction { [part] } else { [] }
    for patch in state.snapshot("bar").1 { stored[patch.square] = patch.summary }

    if is_contradiction {
      expect state.snapshot("bar").1 == before.map(patch => {
        is_touched = is_within(patch.square, part) or is_within(part, patch.square)
        if is_touched and not patch.is_filled() { patch.disputed() } else { patch }
      })
    }
  }
}
