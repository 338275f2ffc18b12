// Turns lines into values, and values into lines. A parser returns none for a malformed line.
import ./grid { Grid, Side }
import ./state { Header, Name }

pub fn parse_header(line: Str) -> Header? {
  ["UPLOAD", name, width, height, checksum] = line.words().list() else return none
  Header {
    name: try Name.of(name),
    grid: Grid { width: try Side.of(try width.to_int()), height: try Side.of(try height.to_int()) },
    checksum: try parse_checksum(checksum),
  }
}

fn parse_checksum(word: Str) -> u64? {
  if word.size != 16 { return none }
  var checksum: u64 = 0
  for byte in word.bytes { checksum = (checksum << 4) | u64(try byte.to_digit(16)) }

  checksum
}
