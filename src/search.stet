// Searches a grid for the way that crosses the fewest undecided cells. Nothing here is proved, so
// answer.stet checks what it finds.
import ./grid { Cell, Grid }
import ./summary { Verdict }

// How the search first came to a cell.
type Arrival = not_reached | start | from_left | from_right | from_above | from_below

pub type Reach { grid: Grid, arrivals: List<Arrival> }
  claim @arrivals.size == @grid.area()

// Spreads out from `start` through cells that aren't blocked, and stops early if it reaches `goal`.
// Deep water is searched breadth first, so a way that stays in it is a shortest one.
pub fn spread(grid: Grid, start: Cell, goal: Cell, verdict_at: fn(Cell) -> Verdict) -> Reach {
  var reach = Reach { grid, arrivals: List.filled(grid.area(), Arrival.not_reached) }
  if verdict_at(start) is :blocked { return reach }
  reach.arrivals[reach.index_of(start)] = :start

  // The way to a cell in `later` crosses one more undecided cell than to one in `now`.
  var now = Deque<Cell>(), later = Deque<Cell>()
  now.push_back(start)
  while not reach.has(goal) {
    if now.is_empty() { swap(edit now, edit later) }
    cell = now.pop_front() else break
    for (next, arrival) in steps_from(cell) {
      if not grid.has(next) or reach.has(next) { continue }
      match verdict_at(next) {
        :deep => now.push_back(next)
        :undecided => later.push_back(next)
        :blocked => continue
      }

      reach.arrivals[reach.index_of(next)] = arrival
    }
  }

  reach
}

fn steps_from(cell: Cell) -> [(Cell, Arrival); 4] {
  [left, right, above, below] = cell.neighbors()
  [(right, :from_left), (left, :from_right), (below, :from_above), (above, :from_below)]
}

fn Reach.index_of(self, cell: Cell) -> Int { cell.y * @grid.width + cell.x }

pub fn Reach.has(self, cell: Cell) -> Bool {
  @grid.has(cell) and @arrivals[@index_of(cell)] is not :not_reached
}

// Returns whether a cell wasn't reached, but is next to one that was.
pub fn Reach.borders(self, cell: Cell) -> Bool {
  not @has(cell) and cell.neighbors().any(neighbor => @has(neighbor))
}

// Returns the cells from the start to `end`, if that was reached.
pub fn Reach.way_to(self, end: Cell) -> List<Cell>? {
  var way = List<Cell>(), cell = end
  loop {
    way.push(cell)
    [left, right, above, below] = cell.neighbors()
    cell = match @arrivals[@index_of(cell)] {
      :not_reached => return none
      :start => return way.reversed()
      :from_left => left
      :from_right => right
      :from_above => above
      :from_below => below
    }
  }
}
