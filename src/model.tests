// A slow model of what the server should know and say during an upload. It works from the real
// depths and the protocol's lines, and shares no code with the server.

pub type Point = (Int, Int)

// A picture in which `.` is deep, `#` is blocked and `?` is undecided.
type Picture = List<List<u8>>

// Returns how many cells are on a shortest route that only crosses the given marks.
fn shortest(picture: Picture, marks: Str, from: Point, to: Point) -> Int? {
  var left = copy picture, frontier: List<Point> = [from], length = 1
  while not frontier.is_empty() {
    var next = List<Point>()
    for (x, y) in frontier {
      mark = left.get(y)?.get(x) else continue
      if not marks.has(mark) { continue }
      if (x, y) == to { return length }
      left[y][x] = ' '
      next.extend([(x + 1, y), (x - 1, y), (x, y + 1), (x, y - 1)])
    }

    frontier = next
    length += 1
  }

  none
}

fn numbers_in(word: Str) -> List<Int> {
  word.split(',').map(number => number.to_int() else panic("not a number: {word}"))
}

pub fn expect_answer(picture: Picture, from: Point, to: Point, line: Str) {
  words = line.words().list()
  cells = words[1..].map(numbers_in).map(numbers => (numbers[0], numbers[1]))
  if shortest(picture, ".", from, to) is some(length) {
    expect words[0] == "OPEN"
    expect cells.size == length and cells.first() == from and cells.last() == to
    expect cells.all(((x, y)) => picture[y][x] == '.')
    for i, (x, y) in cells[1..] { expect (x - cells[i].0).abs() + (y - cells[i].1).abs() == 1 }
  } else if shortest(picture, ".?", from, to) is none {
    expect words[0] == "BARRIER"
    expect cells.all(((x, y)) => picture[y][x] == '#')

    // The barrier has to stop every route by itself.
    var around = copy picture
    for (x, y) in cells { around[y][x] = ' ' }

    expect shortest(around, ".?#", from, to) is none
  } else {
    expect line == "UNDECIDED"
  }
}
