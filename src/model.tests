// A slow model of what the server should know and say during an upload. It works from the real
// depths and the protocol's lines, and shares no code with the server.
import ./launch/seabed { Seabed }

pub type Point = (Int, Int)

// ## Ships

pub fn is_under(beam: Int, dx: Int, dy: Int) -> Bool {
  max(0, 2 * dx.abs() - 1).pow(2) + max(0, 2 * dy.abs() - 1).pow(2) < beam.pow(2)
}

// Returns the cells under a ship that's centered on 0,0.
pub fn footprint(beam: Int) -> List<Point> {
  around = Area { x: -beam, y: -beam, width: 2 * beam + 1, height: 2 * beam + 1 }
  around.points().filter(((dx, dy)) => is_under(beam, dx, dy))
}

// ## Answers

// A picture in which `.` is deep, `#` is blocked and `?` is undecided.
type Picture = List<List<u8>>

// Marks each cell with the worst that's under a ship there, or with a space if it would stick out.
fn for_ship(picture: Picture, beam: Int) -> Picture {
  under = footprint(beam)
  List.filled_by(picture.size, y => List.filled_by(picture[y].size, x => {
    var worst: u8 = '.'
    for (dx, dy) in under {
      mark = picture.get(y + dy)?.get(x + dx) else return u8(' ')
      if worst != '#' and mark != '.' { worst = mark }
    }

    worst
  }))
}

fn beside(point: Point) -> [Point; 4] {
  (x, y) = point
  [(x + 1, y), (x - 1, y), (x, y + 1), (x, y - 1)]
}

fn mark_at(picture: Picture, point: Point) -> u8 { picture.get(point.1)?.get(point.0) else ' ' }

// Marks with `*` each cell that can be reached across the given marks.
fn flooded(picture: Picture, marks: Str, from: Point) -> Picture {
  var wet = copy picture, pending: List<Point> = [from]
  while pending.pop() is some(point) {
    if not marks.has(mark_at(wet, point)) { continue }
    wet[point.1][point.0] = '*'
    pending.extend(beside(point))
  }

  wet
}

// Returns how many cells are on a shortest route that only crosses the given marks.
fn shortest(picture: Picture, marks: Str, from: Point, to: Point) -> Int? {
  var left = copy picture, frontier: List<Point> = [from], length = 1
  while not frontier.is_empty() {
    var next = List<Point>()
    for (x, y) in frontier {
      mark = left.get(y)?.get(x) else continue
      if not marks.has(mark) { continue }
      if (x, y) == to { return length }
      left[y][x] = ' '
      next.extend(beside((x, y)))
    }

    frontier = next
    length += 1
  }

  none
}

fn numbers_in(word: Str) -> List<Int> {
  word.split(',').map(number => number.to_int() else panic("not a number: {word}"))
}

// Returns the places where the ship is stopped.
fn stopped_at(places: Picture, from: Point, to: Point) -> List<Point> {
  for end in [from, to] {
    if mark_at(places, end) == '#' { return [end] }
  }

  near = flooded(places, ".?", from)
  rim = points_of(places).filter(point => {
    mark_at(near, point) == '#' and beside(point).any(other => mark_at(near, other) == '*')
  })

  // An island is a part of the rim that can't be seen from the second endpoint's side.
  var fenced = copy places
  for (x, y) in rim { fenced[y][x] = ' ' }

  far = flooded(fenced, ".?#", to)
  rim.filter(point => beside(point).any(other => mark_at(far, other) == '*'))
}

fn points_of(picture: Picture) -> List<Point> {
  Area { x: 0, y: 0, width: picture[0].size, height: picture.size }.points()
}

pub fn expect_answer(picture: Picture, from: Point, to: Point, beam: Int, line: Str) {
  places = for_ship(picture, beam)
  if mark_at(places, from) == ' ' or mark_at(places, to) == ' ' {
    expect line == "ERR outside"
    return
  }

  words = line.words().list()
  cells = words[1..].map(numbers_in).map(numbers => (numbers[0], numbers[1]))
  if shortest(places, ".", from, to) is some(length) {
    expect words[0] == "OPEN"
    expect cells.size == length and cells.first() == from and cells.last() == to
    expect cells.all(((x, y)) => places[y][x] == '.')
    for i, (x, y) in cells[1..] { expect (x - cells[i].0).abs() + (y - cells[i].1).abs() == 1 }
  } else if shortest(places, ".?", from, to) is none {
    expect words[0] == "BARRIER"
    ship = footprint(beam)
    under = Set.of(
      stopped_at(places, from, to).flat_map(((x, y)) => ship.map(((dx, dy)) => (x + dx, y + dy)))
    )
    expect cells
      == points_of(picture).filter(point => mark_at(picture, point) == '#' and under.has(point))

    // The barrier has to stop the ship by itself.
    var alone = picture.map(row => List.filled(row.size, u8('.')))
    for (x, y) in cells { alone[y][x] = '#' }

    expect shortest(for_ship(alone, beam), ".", from, to) is none
  } else {
    expect line == "UNDECIDED"
  }
}

// Tries every beam that's no wider than the grid.
pub fn widest_line(picture: Picture, from: Point, to: Point) -> Text {
  var proven = 0, possible = 0
  for beam in 1..=min(picture.size, picture[0].size) {
    places = for_ship(picture, beam)
    if shortest(places, ".", from, to) is not none { proven = beam }
    if shortest(places, ".?", from, to) is not none { possible = beam }
  }

  "WIDEST {proven} {possible}"
}

// ## Uploads

pub data Ask { required: i32, from: Point, to: Point, beam: Int }

pub fn Ask.line(self, name: Str) -> Text {
  words = "ASK {name} {@required} {@from.0},{@from.1} {@to.0},{@to.1}"
  if @beam == 1 { words } else { "{words} {@beam}" }
}

pub data Area { x: Int, y: Int, width: Int, height: Int }

pub fn Area.points(self) -> List<Point> {
  List.filled_by(@width * @height, i => (@x + i % @width, @y + i / @width))
}

type Status = summarized | disputed | filled

data Known { area: Area, status: Status }

pub type Model {
  pub readonly seabed: Seabed,
  pub readonly name: Text = "bar",
  known: List<Known> = [],
  refused: List<Area> = [],  // since the launch last connected
  pub readonly asked: List<Ask> = [],
}

pub fn Model.new(seabed: Seabed) -> Model { Model { seabed } }

pub fn Model.area_of(self, request: Str) -> Area {
  place = request.cut(':').1
    else return Area { x: 0, y: 0, width: @seabed.width, height: @seabed.height }
  [x, y, width, height] = numbers_in(place) else panic("not a square: {place}")
  Area { x, y, width, height }
}

fn Model.depths_in(self, area: Area) -> List<i32?> {
  area.points().map(((x, y)) => @seabed.depth_at(x, y))
}

pub fn Model.reconnect(edit self) { @refused.clear() }

pub fn Model.drop(edit self) {
  @known.clear()
  @refused.clear()
}

// Returns what staff are told.
pub fn Model.rename(edit self, name: Str) -> Text {
  if @known.is_empty() or @known.any(known => known.status is not :filled) {
    return "ERR incomplete"
  }

  @name = name
  "OK"
}

pub fn Model.ask(edit self, ask: Ask) { @asked.push_unique(ask) }

pub fn Model.accept(edit self, request: Str) {
  area = @area_of(request)
  @known.retain(known => known.area != area)
  match request.cut(':').0 {
    "overview" => @summarize(area, 64, 64)
    "quarters" => @summarize(area, area.width.ceil_div(2), area.height.ceil_div(2))
    else => @known.push(Known { area, status: :filled })
  }
}

fn Area.cut_into(self, width: Int, height: Int) -> List<Area> {
  corners = @points().filter(((x, y)) => (x - @x) % width == 0 and (y - @y) % height == 0)
  corners.map(((x, y)) => Area {
    x,
    y,
    width: min(width, @x + @width - x),
    height: min(height, @y + @height - y),
  })
}

fn Model.summarize(edit self, whole: Area, width: Int, height: Int) {
  for area in whole.cut_into(width, height) {
    depths = @depths_in(area)
    is_flat = depths.all(depth => depth == depths[0])
    @known.push(Known { area, status: if is_flat { :filled } else { :summarized } })
  }
}

pub fn Model.refuse(edit self, request: Str) {
  area = @area_of(request)
  @known.retain(known => known.area != area)
  @known.push(Known { area, status: :disputed })
  @refused.push(area)
}

fn Model.large_squares(self) -> List<Area> { @area_of("overview").cut_into(64, 64) }

pub fn Model.has_cells_for(self, summaries: [Text]) -> Bool {
  for i, area in @large_squares() {
    depths = summaries[i].cut('/').0
    extremes = Set.of(depths.trim_suffix("?").replace("..", " ").words().map(word => copy word))
    if area.width * area.height < extremes.size + depths.count("?") { return false }
  }

  true
}

// Takes a second overview's summaries, and returns the lines that refuse them. The first was true.
pub fn Model.compare_overview(edit self, summaries: [Text]) -> List<Text> {
  first = (@seabed.piece("overview") else "").words().map(word => copy word)
  var lines = List<Text>()
  for i, area in @large_squares() {
    if summaries[i] == first[i] { continue }
    lines.push("REFUSED {area.x},{area.y},{area.width},{area.height}")
    for edit known in @known {
      is_part = (known.area.x / 64, known.area.y / 64) == (area.x / 64, area.y / 64)
      if is_part and known.status is :summarized { known.status = :disputed }
    }
  }

  lines
}

// Returns the mark of each of a square's cells.
fn Model.marks(self, known: Known, required: i32) -> List<u8> {
  real = @depths_in(known.area)
    .map(cell => if cell is some(depth) and depth >= required { u8('.') } else { u8('#') })
  is_known = match known.status {
    :summarized => real.all(mark => mark == real[0])
    :disputed => false
    :filled => true
  }

  if is_known { real } else { List.filled(real.size, u8('?')) }
}

fn Model.picture(self, required: i32) -> Picture {
  var picture = List.filled(@seabed.height, List.filled(@seabed.width, u8('?')))
  for known in @known {
    marks = @marks(known, required)
    for i, (x, y) in known.area.points() { picture[y][x] = marks[i] }
  }

  picture
}

pub fn Model.expect_answer_to(self, ask: Ask, line: Str) {
  expect_answer(@picture(ask.required), ask.from, ask.to, ask.beam, line)
}

fn Model.is_undecided(self, ask: Ask) -> Bool {
  places = for_ship(@picture(ask.required), ask.beam)
  shortest(places, ".", ask.from, ask.to) is none
    and shortest(places, ".?", ask.from, ask.to) is not none
}

fn Model.has_way_around_refused(self, ask: Ask) -> Bool {
  var picture = @picture(ask.required)
  for (x, y) in @refused.flat_map(area => area.points()) { picture[y][x] = '#' }

  shortest(for_ship(picture, ask.beam), ".?", ask.from, ask.to) is not none
}

pub fn Model.listing(self) -> Text {
  arrived = @known
    .filter(known => known.status is :filled)
    .sum(known => known.area.width * known.area.height)
  "SURVEYS 1\n{@name} {@seabed.width} {@seabed.height} {arrived}"
}

// Checks what the server says to the launch at the start of a round.
pub fn Model.expect_round(self, line: Str) {
  wanted = @known.filter(known => known.status is not :filled and not @refused.has(known.area))
  if @known.is_empty() {
    expect line == "NEED overview"
  } else if wanted.is_empty() {
    expect line == if @refused.is_empty() { "DONE" } else { "ERR disputed" }
  } else {
    expect line.starts_with("NEED ")
    @expect_requests(wanted, line.trim_prefix("NEED "))
  }
}

fn Model.expect_requests(self, take wanted: List<Known>, requests: Str) {
  undecided = @asked.filter(ask => @is_undecided(ask))
  can_steer = undecided.any(ask => @has_way_around_refused(ask))
  for request in requests.words() {
    at = wanted.find_where(known => known.area == @area_of(request))
      else panic("{request} isn't needed")
    chosen = wanted.remove(at)
    expect request.starts_with("cells:") or chosen.status is :summarized

    // A question that's waiting on a refused square can't steer.
    if undecided.is_empty() {
      expect wanted.all(other => @shallowest(chosen.area) <= @shallowest(other.area))
    } else if can_steer {
      expect undecided.any(ask => @marks(chosen, ask.required).has('?'))
    }
  }
}

fn Model.shallowest(self, area: Area) -> i32 {
  @depths_in(area).filter_map(cell => cell).min() else panic("it has no soundings")
}
