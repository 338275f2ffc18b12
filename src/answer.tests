import ./grid { Square }

// Charts a picture in which `.` is deep, `#` is blocked and `?` is undecided.
fn chart_of(rows: [Str]) -> Chart {
  var patches = List<Patch>()
  for y, row in rows {
    for x, mark in row.bytes {
      if mark == '?' { continue }
      square = Square { x, y, width: 1, height: 1 }
      patches.push(Patch(square, summary.of_cells(square, [
        :depth(if mark == '.' { 9 } else { 1 }),
      ])))
    }
  }

  Chart.of(Grid { width: rows[0].size, height: rows.size }, patches, 5)
}

// Asks for a route from the top left to the top right, and draws the answer's cells as `*`.
fn answer_to(rows: [Str]) -> (Text, List<Text>) {
  to = Cell { x: rows[0].size - 1, y: 0 }
  (kind, cells) = match decide(chart_of(rows), Question {
    required: 5,
    from: Cell { x: 0, y: 0 },
    to,
  }) {
    :open(route) => ("open", route)
    :barrier(wall) => ("barrier", wall)
    :undecided(route) => ("undecided", route)
  }

  var picture = rows.map(row => copy row.bytes)
  for cell in cells { picture[cell.y][cell.x] = '*' }

  (kind, picture.map(row => row.utf8_lossy()))
}

test "a long proven route beats a short possible one" {
  expect answer_to([".?.", ".#.", "...", "..."]) == ("open", ["*?*", "*#*", "***", "..."])
}

test "the possible route crosses the fewest undecided cells" {
  expect answer_to([".??.", ".##.", ".?.."]) == ("undecided", ["*??*", "*##*", "****"])
}

test "shoals that touch at a corner are a barrier" {
  expect answer_to([".#..", "..#."]) == ("barrier", [".*..", "..*."])
}

test "a barrier needs no other cell decided, and leaves out islands" {
  expect answer_to(["???#??", "?#?#?#", "???#??"]) == ("barrier", ["???*??", "?#?*?#", "???*??"])
}

test "both ends have to be deep too, even if they're one cell" {
  expect answer_to(["#.."]) == ("barrier", ["*.."])
  expect answer_to(["..#"]) == ("barrier", ["..*"])
  expect answer_to(["?.."]).0 == "undecided" and answer_to(["..?"]).0 == "undecided"
  expect [".", "#", "?"].map(cell => answer_to([cell]).0) == ["open", "barrier", "undecided"]
}

test "the check refuses a route with a jump, a diagonal, a wrong end or a cell off the grid" {
  question = Question { required: 5, from: Cell { x: 0, y: 0 }, to: Cell { x: 1, y: 1 } }
  cells = each<List<(Int, Int)>>(
    [],
    [(0, 0), (1, 1)],
    [(0, 0), (1, 0)],
    [(1, 0), (1, 1)],
    [(0, 0), (0, -1), (1, -1), (1, 0), (1, 1)],
  )
  route = cells.map(((x, y)) => Cell { x, y })
  expect not check_route(Grid { width: 2, height: 2 }, question, route)
}
