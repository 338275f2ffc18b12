// The geometry of a survey's grid. Cell 0,0 is at the top left.
part proofs/grid

pub const max_side = 2048
pub const large_side = 64  // The side of the squares that a launch summarizes first.

pub type Side = Int where 1 <= it <= max_side
pub type Offset = Int where 0 <= it < max_side

pub data Cell { x: Int, y: Int }
pub data Grid { width: Side, height: Side }

// At the grid's right and bottom edges a square is cut short, so its sides may differ.
pub data Square { x: Offset, y: Offset, width: Side, height: Side }
  where x + width <= max_side and y + height <= max_side

// Returns the cells to the left, to the right, above and below, which may be outside the grid.
pub fn Cell.neighbors(self) -> [Cell; 4] {
  [
    Cell { x: @x - 1, y: @y },
    Cell { x: @x + 1, y: @y },
    Cell { x: @x, y: @y - 1 },
    Cell { x: @x, y: @y + 1 },
  ]
}

pub fn Grid.area(self) -> Size { @width * @height }

pub fn Grid.has(self, cell: Cell) -> Bool { 0 <= cell.x < @width and 0 <= cell.y < @height }

pub spec fn Grid.whole(self) -> Square { Square { x: 0, y: 0, width: @width, height: @height } }

// Returns the large squares, row by row.
pub fn Grid.large_squares(self) -> List<Square> {
  claim @whole().is_tiled_by(result)
  claim every square in result { square.width <= large_side and square.height <= large_side }

  var squares = List<Square>()
  for y in 0..@height by large_side {
    for x in 0..@width by large_side {
      invariant are_apart(squares)
      invariant every square in squares {
        @whole().contains(square)
          and square.y + square.height <= y + large_side
          and (square.y + square.height <= y or square.x + square.width <= x)
      }

      invariant every cell: Cell {
        if @has(cell) and (cell.y < y or (cell.y < y + large_side and cell.x < x)) {
          any square in squares { square.has(cell) }
        }
      }

      width = min(large_side, @width - x)
      height = min(large_side, @height - y)
      squares.push(Square { x, y, width, height })
    }
  }

  squares
}

pub fn Square.area(self) -> Size { @width * @height }

pub fn Square.has(self, cell: Cell) -> Bool {
  @x <= cell.x < @x + @width and @y <= cell.y < @y + @height
}

pub fn Square.contains(self, part: Square) -> Bool {
  @x <= part.x
    and part.x + part.width <= @x + @width
    and @y <= part.y
    and part.y + part.height <= @y + @height
}

pub fn Square.overlaps(self, other: Square) -> Bool {
  @x < other.x + other.width
    and other.x < @x + @width
    and @y < other.y + other.height
    and other.y < @y + @height
}

pub spec fn are_apart(squares: [Square]) -> Bool {
  every j in 0..squares.size {
    every i in 0..j { not squares[i].overlaps(squares[j]) }
  }
}

// Returns whether each of the square's cells is in exactly one part, and no other cell is in any.
pub spec fn Square.is_tiled_by(self, parts: [Square]) -> Bool {
  are_apart(parts)
    and (every part in parts { @contains(part) })
    and (every cell: Cell {
      if @has(cell) {
        any part in parts { part.has(cell) }
      }
    })
}

// A square's cells are listed row by row.
pub fn Square.index_of(self, cell: Cell) -> Size {
  require @has(cell)
  claim result < @area()

  (cell.y - @y) * @width + (cell.x - @x)
}

pub spec fn Square.cell_at(self, index: Int) -> Cell {
  if not (0 <= index < @area()) { return Cell { x: -1, y: -1 } }
  Cell { x: @x + index % @width, y: @y + index / @width }
}

pub spec fn Square.cells(self) -> [Cell] {
  claim result.size == @area()
  claim every i, cell in result { @has(cell) and @index_of(cell) == i }
  claim every cell: Cell {
    if @has(cell) { result[@index_of(cell)] == cell }
  }

  range_list(0, @area()).map(index => @cell_at(index))
}

// Returns the quarters, row by row. The left and top ones get the odd column and row, so a square
// that's one cell wide or high has fewer than four.
pub fn Square.quarters(self) -> List<Square> {
  claim @is_tiled_by(result)
  claim every quarter in result {
    @width + @height == 2 or quarter.width + quarter.height < @width + @height
  }

  left = (@width + 1) / 2
  top = (@height + 1) / 2
  right = @width - left
  bottom = @height - top

  var quarters: List<Square> = [Square { x: @x, y: @y, width: left, height: top }]
  if right > 0 {
    quarters.push(Square { x: @x + left, y: @y, width: right, height: top })
  }

  if bottom > 0 {
    quarters.push(Square { x: @x, y: @y + top, width: left, height: bottom })
  }

  if right > 0 and bottom > 0 {
    quarters.push(Square { x: @x + left, y: @y + top, width: right, height: bottom })
  }

  quarters
}

expect Square { x: 64, y: 0, width: 5, height: 1 }.quarters()
  == [Square { x: 64, y: 0, width: 3, height: 1 }, Square { x: 67, y: 0, width: 2, height: 1 }]

test "each cell of a grid is in exactly one large square" (grid: Grid, x: Offset, y: Offset) {
  cell = Cell { x, y }
  squares = grid.large_squares()
  expect squares.count(square => square.has(cell)) == if grid.has(cell) { 1 } else { 0 }
  expect squares.sum(square => square.area()) == grid.area()
}
