// The launch's side of the protocol: a whole grid, and the lines that it sends about it. This
// shares no code with the server, so that each is a check on the other.

const max_side = 2048
const large_side = 64
const byte_order_mark = "\u{feff}"

// A depth is none if its cell is unsurveyed.
pub data Seabed { width: Size, height: Size, depths: List<i32?> }

pub type Problem = not_a_row | no_ending | stray_cr

pub data InvalidGrid { line_number: Int, problem: Problem = :not_a_row }

pub InvalidGrid is Shown {
  fn text(self) -> LogLine {
    match @problem {
      :not_a_row =>
        "line {@line_number} isn't a row of the grid, which has 1 to 2048 equal rows of depths or ?"
      :no_ending => "line {@line_number} doesn't end in LF or CRLF, so the file may be cut short"
      :stray_cr => "line {@line_number} has a CR that isn't followed by LF"
    }
  }
}

data Area { x: Size, y: Size, width: Size, height: Size }

pub fn Seabed.filled_by(width: Size, height: Size, depth_at: fn(Int, Int) -> i32?) -> Seabed {
  Seabed {
    width,
    height,
    depths: List.filled_by(width * height, i => depth_at(i % width, i / width)),
  }
}

// Reads a line for each row, with a whole number or ? for each cell.
pub fn Seabed.parse(text: Str) -> Seabed {
  rows = text.trim_prefix(byte_order_mark).split_inclusive('\n')
  width = rows.first()?.words().count() else fail InvalidGrid { line_number: 1 }

  var depths = List<i32?>()
  for y, row in rows {
    invalid = InvalidGrid { line_number: y + 1 }
    if row.trim_suffix("\r\n").has('\r') { fail InvalidGrid { ..invalid, problem: :stray_cr } }
    if not row.ends_with("\n") { fail InvalidGrid { ..invalid, problem: :no_ending } }

    words = row.words().list()
    if words.size != width or not (1 <= width <= max_side) or y >= max_side { fail invalid }
    for word in words {
      depths.push(if word == "?" { none } else { parse_depth(word) else fail invalid })
    }
  }

  Seabed { width, height: rows.size, depths }
}

fn parse_depth(word: Str) -> i32? { i32.of(try word.to_int()) }

// Writes the rows as `parse` reads them, but without the last line's ending.
pub fn Seabed.text(self) -> Text {
  List.filled_by(@height, y => @cells(Area { x: 0, y, width: @width, height: 1 })).join("\n")
}

pub fn Seabed.depth_at(self, x: Size, y: Size) -> i32? { @depths[y * @width + x] }

pub fn Seabed.header(self, name: Str) -> Text {
  checksum = @checksum(Area { x: 0, y: 0, width: @width, height: @height })
  "UPLOAD {name} {@width} {@height} {checksum.hex(16)}"
}

// Returns a line for each request in a NEED line, or none if the line isn't a valid one.
pub fn Seabed.reply(self, need: Str) -> Text? {
  var lines = List<Text>()
  for request in (try need.strip_prefix("NEED ")).words() { lines.push(try @piece(request)) }

  lines.join("\n")
}

pub fn Seabed.piece(self, request: Str) -> Text? {
  match request.cut(':') {
    ("overview", none) => {
      @summaries(Area { x: 0, y: 0, width: @width, height: @height }, large_side, large_side)
    }
    ("quarters", some(place)) => {
      area = try @parse_area(place)
      @summaries(area, area.width.ceil_div(2), area.height.ceil_div(2))
    }
    ("cells", some(place)) => @cells(try @parse_area(place))
    else => none
  }
}

fn Seabed.parse_area(self, text: Str) -> Area? {
  numbers = text.split(',').map(word => word.to_int())
  [some(x), some(y), some(width), some(height)] = numbers else return none
  if not (0 <= x < @width and 1 <= width <= @width - x) { return none }
  if not (0 <= y < @height and 1 <= height <= @height - y) { return none }
  Area { x, y, width, height }
}

fn Seabed.depths_in(self, area: Area) -> List<i32?> {
  List.filled_by(
    area.width * area.height,
    i => @depth_at(area.x + i % area.width, area.y + i / area.width),
  )
}

fn Seabed.cells(self, area: Area) -> Text {
  @depths_in(area).map(cell => if cell is some(depth) { "{depth}" } else { "?" }).join(" ")
}

// Cuts an area into parts of the given size, or less at its edges, and summarizes each.
fn Seabed.summaries(self, area: Area, part_width: Size, part_height: Size) -> Text {
  var words = List<Text>()
  for row in 0..area.height.ceil_div(part_height) {
    for column in 0..area.width.ceil_div(part_width) {
      words.push(@summary(Area {
        x: area.x + column * part_width,
        y: area.y + row * part_height,
        width: min(part_width, area.width - column * part_width),
        height: min(part_height, area.height - row * part_height),
      }))
    }
  }

  words.join(" ")
}

fn Seabed.summary(self, area: Area) -> Text {
  cells = @depths_in(area)
  surveyed = cells.filter_map(cell => cell)
  span = match (surveyed.min(), surveyed.max()) {
    (some(shallowest), some(deepest)) => "{shallowest}..{deepest}"
    else => ""
  }

  "{span}{if surveyed.size < cells.size { "?" } else { "" }}/{@checksum(area).hex(16)}"
}

fn Seabed.checksum(self, area: Area) -> u64 {
  var sum: u64 = 0
  for y in area.y..area.y + area.height {
    for x in area.x..area.x + area.width {
      if @depth_at(x, y) is some(depth) { sum = sum +% cell_checksum(x, y, depth) }
    }
  }

  sum
}

fn cell_checksum(x: Size, y: Size, depth: i32) -> u64 {
  var z = ((u64(x) << 48) | (u64(y) << 32) | u64(u32.wrap(depth))) +% 0x9e37_79b9_7f4a_7c15
  z = (z ^ (z >> 30)) *% 0xbf58_476d_1ce4_e5b9
  z = (z ^ (z >> 27)) *% 0x94d0_49bb_1331_11eb
  z ^ (z >> 31)
}
