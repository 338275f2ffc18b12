// Turns lines into values, and values into lines. A parser returns none for a malformed line.
import ./answer { Answer, Question }
import ./grid { Cell, Grid, Side, Square }
import ./ship { Beam }
import ./state { Header, Name, Piece, Request }
import ./summary { Depth, Sounding, Span, Summary }
import ./widest { Crossing }

pub const max_command_size = 256

// ## Launches

pub fn parse_header(line: Str) -> Header? {
  ["UPLOAD", name, width, height, checksum] = line.words().list() else return none
  Header {
    name: try Name.of(name),
    grid: Grid { width: try Side.of(try width.to_int()), height: try Side.of(try height.to_int()) },
    checksum: try parse_checksum(checksum),
  }
}

fn parse_checksum(word: Str) -> u64? {
  if word.size != 16 { return none }
  var checksum: u64 = 0
  for byte in word.bytes { checksum = (checksum << 4) | u64(try byte.to_digit(16)) }

  checksum
}

// Parses the launch's reply to a request, which has a word for each square or cell.
pub fn parse_piece(grid: Grid, request: Request, line: Str) -> Piece? {
  // Cells are read exactly as they were written, and belong to the square that was requested.
  claim every sent: List<Sounding> {
    if request is :cells(square)
        and sent.size == square.area()
        and line.word_list() == sent.map(sounding => spelling(sounding)) {
      result is some(:cells(place, cells)) and place == square and cells == sent
    }
  }

  match request {
    :overview => :overview(try parse_words(line, grid.large_squares().size, parse_summary))
    :quarters(square) =>
      :quarters(square, try parse_words(line, square.quarters().size, parse_summary))
    :cells(square) => :cells(square, try parse_words(line, square.area(), parse_sounding))
  }
}

fn parse_words<T: Owned>(line: Str, count: Size, parse: fn(Str) -> T?) -> List<T>? {
  words = line.words().list()
  if words.size != count { return none }
  var items = List<T>()
  for word in words { items.push(try parse(word)) }

  items
}

// Reads "12..40/CHECKSUM", "12..40?/CHECKSUM" if there are gaps, or "?/CHECKSUM" if that's all.
fn parse_summary(word: Str) -> Summary? {
  (depths, rest) = word.cut('/')
  checksum = try parse_checksum(try rest)
  if depths == "?" { return Summary { span: none, has_gaps: true, checksum } }

  (first, second) = depths.trim_suffix("?").cut_text("..")
  shallowest = try parse_depth(first)
  deepest = try parse_depth(try second)
  if shallowest > deepest { return none }
  Summary { span: Span { shallowest, deepest }, has_gaps: depths.ends_with("?"), checksum }
}

spec fn spelling(sounding: Sounding) -> [u8] {
  if sounding is :depth(depth) { signed_decimal(depth) } else { ['?'] }
}

fn parse_sounding(word: Str) -> Sounding? {
  claim every sounding: Sounding {
    if word.bytes == spelling(sounding) { result == sounding }
  }

  if word == "?" { :unsurveyed } else { :depth(try parse_depth(word)) }
}

fn parse_depth(word: Str) -> Depth? { Depth.of(try word.to_int()) }

pub fn need_line(requests: [Request]) -> Text {
  words = requests.map(request => match request {
    :overview => "overview"
    :quarters(square) => "quarters:{square_word(square)}"
    :cells(square) => "cells:{square_word(square)}"
  })

  "NEED {words.join(" ")}"
}

pub fn square_word(square: Square) -> Text {
  "{square.x},{square.y},{square.width},{square.height}"
}

// ## Staff

pub type Command =
  | surveys
  | ask(Name, Question)
  | watch(Name, Question)
  | widest(Name, Crossing)
  | grid(Name)
  | drop(Name)
  | rename(Name, Name)

pub fn parse_command(line: Str) -> Command? {
  words = line.words().list()
  match words {
    ["SURVEYS"] => :surveys
    ["ASK", name, ..] => :ask(try Name.of(name), try parse_question(words[2..]))
    ["WATCH", name, ..] => :watch(try Name.of(name), try parse_question(words[2..]))
    ["WIDEST", name, depth, from, to] =>
      :widest(try Name.of(name), try parse_crossing(depth, from, to))
    ["GRID", name] => :grid(try Name.of(name))
    ["DROP", name] => :drop(try Name.of(name))
    ["RENAME", from, to] => :rename(try Name.of(from), try Name.of(to))
    else => none
  }
}

fn parse_question(words: [Str]) -> Question? {
  [depth, from, to, ..] = words else return none
  beam: Beam = match words[3..] {
    [] => 1
    [word] => try Beam.of(try word.to_int())
    else => return none
  }

  (try parse_crossing(depth, from, to)).with_beam(beam)
}

fn parse_crossing(depth: Str, from: Str, to: Str) -> Crossing? {
  Crossing { required: try parse_depth(depth), from: try parse_cell(from), to: try parse_cell(to) }
}

fn parse_cell(word: Str) -> Cell? {
  (x, y) = word.cut(',')
  Cell { x: try x.to_int(), y: try y?.to_int() }
}

// A possible route isn't shown, so that nobody can take it for a proven one.
pub fn answer_line(found: Answer) -> Text {
  match found {
    :open(route) => cells_line("OPEN", route)
    :barrier(wall) => cells_line("BARRIER", wall)
    :undecided(_) => "UNDECIDED"
  }
}

fn cells_line(first_word: Str, cells: [Cell]) -> Text {
  var line = copy first_word
  for cell in cells { line.add(" {cell.x},{cell.y}") }

  line
}

pub fn row_line(soundings: [Sounding]) -> Text {
  claim result.bytes == soundings.map(sounding => spelling(sounding)).join(" ")

  soundings.map(sounding => if sounding is :depth(depth) { "{depth}" } else { "?" }).join(" ")
}
