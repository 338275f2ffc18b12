import random
import ./model
import ./pictures { required }
import ./protocol

fn chart_of(rows: [Str]) -> Chart {
  patches = pictures.patches_of(rows.map(row => copy row.bytes))
  Chart.of(Grid { width: rows[0].size, height: rows.size }, patches, required)
}

// Asks for a route from the top left to the top right, and draws the answer's cells as `*`.
fn answer_to(rows: [Str], beam: Beam = 1) -> (Text, List<Text>) {
  from = Cell { x: beam / 2, y: beam / 2 }
  to = Cell { ..from, x: rows[0].size - 1 - beam / 2 }
  (kind, cells) = match decide(chart_of(rows), Question { required, from, to, beam }) {
    :open(route) => ("open", route)
    :barrier(wall) => ("barrier", wall)
    :undecided(route) => ("undecided", route)
  }

  var picture = rows.map(row => copy row.bytes)
  for cell in cells { picture[cell.y][cell.x] = '*' }

  (kind, picture.map(row => row.utf8_lossy()))
}

test "a long proven route beats a short possible one" {
  expect answer_to([".?.", ".#.", "...", "..."]) == ("open", ["*?*", "*#*", "***", "..."])
}

test "the possible route crosses the fewest undecided cells" {
  expect answer_to([".??.", ".##.", ".?.."]) == ("undecided", ["*??*", "*##*", "****"])
}

test "shoals that touch at a corner are a barrier" {
  expect answer_to([".#..", "..#."]) == ("barrier", [".*..", "..*."])
}

test "a barrier needs no other cell decided, and leaves out islands" {
  expect answer_to(["???#??", "?#?#?#", "???#??"]) == ("barrier", ["???*??", "?#?*?#", "???*??"])
}

test "both ends have to be deep too, even if they're one cell" {
  expect answer_to(["#.."]) == ("barrier", ["*.."])
  expect answer_to(["..#"]) == ("barrier", ["..*"])
  expect answer_to(["?.."]).0 == "undecided" and answer_to(["..?"]).0 == "undecided"
  expect [".", "#", "?"].map(cell => answer_to([cell]).0) == ["open", "barrier", "undecided"]
}

test "the check refuses a route with a jump, a diagonal, a wrong end or a cell off the grid" {
  question = Question { required, from: Cell { x: 0, y: 0 }, to: Cell { x: 1, y: 1 } }
  cells = each<List<(Int, Int)>>(
    [],
    [(0, 0), (1, 1)],
    [(0, 0), (1, 0)],
    [(1, 0), (1, 1)],
    [(0, 0), (0, -1), (1, -1), (1, 0), (1, 1)],
  )
  route = cells.map(((x, y)) => Cell { x, y })
  expect not check_route(Grid { width: 2, height: 2 }, question, route)
}

fn expect_as_in_model(rows: [Text], from: Cell, to: Cell, beam: Beam = 1) {
  found = decide(chart_of(rows.map(row => row[..])), Question { required, from, to, beam })
  picture = rows.map(row => copy row.bytes)
  model.expect_answer(picture, (from.x, from.y), (to.x, to.y), beam, protocol.answer_line(found))
}

test "every chart of nine cells gets the model's answer" {
  set_time_limit(120s)
  for number in 0..3.pow(9) {
    marks = List.filled_by(9, i => [".", "#", "?"][number / 3.pow(i) % 3])
    rows = List.filled_by(3, y => marks[y * 3..y * 3 + 3].join(""))
    expect_as_in_model(rows, Cell { x: 0, y: 0 }, Cell { x: 2, y: 1 })
  }
}

test "an open route through a maze is a shortest one" (seed: u64) {
  var rng = random.new(seed)
  rows =
    List.filled_by(12, _ => List.filled_by(12, _ => ["#", "?", "."][min(rng.below(8), 2)]).join(""))
  ends = List.filled_by(2, _ => Cell { x: rng.below(12), y: rng.below(12) })
  expect_as_in_model(rows, ends[0], ends[1])
}

// ## Wider ships

test "a wide ship keeps its distance from a shoal, and from an undecided cell" {
  mark = each("#", "?")
  expect answer_to(["...{mark}...", ".......", ".......", "......."], 3)
    == ("open", ["...{mark}...", ".*...*.", ".*****.", "......."])
}

test "a wide ship's barrier has only the blocked cells that one more step would bring it over" {
  expect answer_to(["...##...", "...?#...", "...##..."], 3)
    == ("barrier", ["...*#...", "...?#...", "...*#..."])
}

test "a ship that's blocked at an endpoint gets the cells under it, at the first one if it's both" {
  expect answer_to(["#.....#", "...#...", ".#....."], 3)
    == ("barrier", ["*.....#", "...#...", ".*....."])
  expect answer_to(["?.....#", "...#...", "....#.."], 3)
    == ("barrier", ["?.....*", "...#...", "....*.."])
}

test "a shoal at the grid's edge is an island, even if the ship can't pass between them" {
  rows = List.filled_by(12, y => if y == 10 {
    "......#.........#......"
  } else {
    "................#......"
  })

  (kind, picture) = answer_to(rows.map(row => row[..]), each(2, 3, 4, 5))
  expect kind == "barrier" and picture[10] == "......#.........*......"
}

type SmallBeam = Int where 1 <= it <= 8

test "a ship of any beam gets the model's answer among scattered shoals" (
  seed: u64,
  beam: SmallBeam,
) {
  var rng = random.new(seed)
  for _ in 0..10 {
    (width, height) = (beam + 1 + rng.below(20), beam + 1 + rng.below(20))
    sparseness = 3 + rng.below(6 * beam * beam)
    rows = List.filled_by(height, _ => {
      List.filled_by(width, _ => ["#", "#", "?", "."][min(rng.below(sparseness + 2), 3)]).join("")
    })

    margin = beam / 2
    ends = List.filled_by(2, _ => Cell {
      x: margin + rng.below(width - 2 * margin),
      y: margin + rng.below(height - 2 * margin),
    })

    expect_as_in_model(rows, ends[0], ends[1], beam)
  }
}
