import random

test "a contradiction of cells that have arrived is refused, and leaves them in use" {
  (fresh, header) = after_overview()
  var state = fresh
  expect state.receive(header, :cells(square, cells)).is_empty()
  before = state.snapshot("bar")
  expect state.receive(header, :cells(square, wrong_cells)) == [square]
  expect state.snapshot("bar") == before
}

test "quarters that agree with a disputed summary don't clear it" {
  (fresh, header) = after_overview()
  var state = fresh
  expect state.receive(header, :cells(square, wrong_cells)) == [square]
  halves = List.filled_by(2, i => summaries.of_cells(square.quarters()[i], cells[i..i + 1]))
  expect state.receive(header, :quarters(square, halves)).is_empty()
  expect state.snapshot("bar").1.map(patch => patch.detail) == [:disputed]
}

// ## Late pieces

type Level = Int where 0 <= it <= 3
type Refinement = split | fill | contradict

const block: Square = Square { x: 0, y: 0, width: 7, height: 4 }

// Level 0 is an unsurveyed cell.
fn seabed_of(levels: [Level; 28]) -> List<Sounding> {
  levels[..].map(level => if level == 0 { Sounding.unsurveyed } else { :depth(i32(level)) })
}

// Returns a state whose one survey is of this seabed, and has had no pieces.
fn after_announcing(seabed: [Sounding]) -> (State, Header) {
  grid = Grid { width: block.width, height: block.height }
  header = Header { name: "bar", grid, checksum: summaries.of_cells(block, seabed).checksum }
  var state = State.new()
  state.announce(header)
  (state, header)
}

// Returns the patches as they should be once a piece for `part` is refused. No summary in or around
// that square is relied on any more, and nothing else has changed.
fn after_refusal(before: [Patch], part: Square) -> List<Patch> {
  before.map(patch => {
    is_touched = is_within(patch.square, part) or is_within(part, patch.square)
    if is_touched and not patch.is_filled() { patch.disputed() } else { patch }
  })
}

fn is_within(part: Square, whole: Square) -> Bool {
  whole.has(Cell { x: part.x, y: part.y }) and part.area() <= whole.area()
}

fn cells_in(seabed: [Sounding], part: Square) -> List<Sounding> {
  List.filled_by(part.area(), i => {
    seabed[block.index_of(Cell { x: part.x + i % part.width, y: part.y + i / part.width })]
  })
}

fn piece_of(seabed: [Sounding], part: Square, is_cells: Bool) -> Piece {
  if is_cells { return :cells(part, cells_in(seabed, part)) }
  :quarters(part, part.quarters().map(it => summaries.of_cells(it, cells_in(seabed, it))))
}

// Returns the seabed with a new depth at one of the square's cells.
fn spoiled(edit rng: random.Rng, seabed: [Sounding], part: Square) -> List<Sounding> {
  cell = Cell { x: part.x + rng.below(part.width), y: part.y + rng.below(part.height) }
  var changed = copy seabed
  changed[block.index_of(cell)] = :depth(9)
  changed
}

test "a piece is checked against its summary, whatever has happened to its square since" (
  levels: [Level; 28],
  steps: [Refinement; 5],
  seed: u64,
  is_cells: Bool,
) {
  seabed = seabed_of(levels)
  (fresh, header) = after_announcing(seabed)
  var state = fresh, rng = random.new(seed), summarized = Set<Square>()
  expect state.receive(header, :overview([summaries.of_cells(block, seabed)])).is_empty()

  for step in steps {
    chosen = rng.choice(state.snapshot("bar").1)?.square else panic("there's always a patch")
    summarized.add(chosen)
    sent = if step is :contradict { spoiled(edit rng, seabed, chosen) } else { seabed }
    _ = state.receive(header, piece_of(sent, chosen, step is :fill))
  }

  for late in summarized {
    var honest = copy state, faulty = copy state
    expect honest.receive(header, piece_of(seabed, late, is_cells)).is_empty()
    expect faulty.receive(header, piece_of(spoiled(edit rng, seabed, late), late, is_cells))
      == [late]
    expect faulty.snapshot("bar").1 == after_refusal(state.snapshot("bar").1, late)
  }
}

// ## Pieces in any order

type Kind = overview | quarters | cells

// A piece for the square that's this many splits down from the whole block.
data Move { kind: Kind, splits: Level, is_false: Bool }

// Returns a summary with the right checksum, but any gaps and any two different extremes.
fn misstated(edit rng: random.Rng, summary: Summary) -> Summary {
  shallowest = 1 + rng.below(2)
  span = summaries.Span { shallowest: i32(shallowest), deepest: i32(shallowest + 1 + rng.below(2)) }
  Summary { ..summary, span, has_gaps: rng.below(2) == 0 }
}

// Returns the summary of a square, and of every square that it could be split into.
fn all_summaries(seabed: [Sounding], part: Square) -> List<(Square, Summary)> {
  own = (part, summaries.of_cells(part, cells_in(seabed, part)))
  if part.area() == 1 { return [own] }
  part.quarters().flat_map(quarter => all_summaries(seabed, quarter)) + [own]
}

// Returns a piece, and all that it says of any square.
fn Move.piece(
  self,
  edit rng: random.Rng,
  seabed: [Sounding],
  part: Square,
) -> (Piece, List<(Square, Summary)>) {
  if @kind is :cells {
    sent = if @is_false { spoiled(edit rng, seabed, part) } else { copy seabed }
    return (:cells(part, cells_in(sent, part)), all_summaries(sent, part))
  }

  squares: List<Square> = if @kind is :overview { [part] } else { part.quarters() }
  var parts = squares.map(it => summaries.of_cells(it, cells_in(seabed, it)))
  at = rng.below(parts.size)
  if @is_false and squares[at].area() >= 3 { parts[at] = misstated(edit rng, parts[at]) }

  said = List.filled_by(parts.size, i => (squares[i], parts[i]))
  piece: Piece = if @kind is :overview { :overview(parts) } else { :quarters(part, parts) }
  (piece, said + [(part, summaries.of_parts(parts))])
}

fn goes_beyond(part: Summary, whole: Summary) -> Bool {
  if part.has_gaps and not whole.has_gaps { return true }
  inner = part.span else return false
  outer = whole.span else return true
  inner.shallowest < outer.shallowest or inner.deepest > outer.deepest
}

// A piece may be for a square that isn't summarized yet, if the survey was dropped meanwhile.
test "any piece is refused just when it contradicts some summary that was stored before it" (
  levels: [Level; 28],
  moves: [Move; 16],
  seed: u64,
) {
  seabed = seabed_of(levels)
  (fresh, header) = after_announcing(seabed)
  var state = fresh, rng = random.new(seed), stored = Map<Square, Summary>()

  for move in moves {
    var part = block
    for _ in 0..if move.kind is :overview { 0 } else { move.splits } {
      part = rng.choice(part.quarters()) else panic("a square has a quarter")
    }

    (piece, said) = move.piece(edit rng, seabed, part)
    is_contradiction = said.any(((place, summary)) => stored.any((whole, earlier) => {
      if place == whole { return summary != earlier }
      is_within(place, whole) and goes_beyond(summary, earlier)
    }))

    before = state.snapshot("bar").1
    expect state.receive(header, piece) == if is_contradiction { [part] } else { [] }
    for patch in state.snapshot("bar").1 { stored[patch.square] = patch.summary }

    if is_contradiction {
      expect state.snapshot("bar").1 == after_refusal(before, part)
    }
  }
}
