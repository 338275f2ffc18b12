test "a grid reads back as it was written" {
  text = "-2147483648 ? 0\n7 2147483647 ?"
  expect Seabed.parse("{each("", byte_order_mark)}{text}\n").text() == text
}

test "a file that isn't a grid is refused, with its line" {
  expect Seabed.parse("") fails InvalidGrid { line_number: 1, problem: :not_a_row }
  expect Seabed.parse("\n") fails InvalidGrid { line_number: 1, problem: :not_a_row }
  expect Seabed.parse("1 2\n3\n") fails InvalidGrid { line_number: 2, problem: :not_a_row }
  expect Seabed.parse("1 2\n3 4.5\n") fails InvalidGrid { line_number: 2, problem: :not_a_row }
  expect Seabed.parse("2147483648\n") fails InvalidGrid { line_number: 1, problem: :not_a_row }
  expect Seabed.parse("1\n".repeat(2049)) fails InvalidGrid {
    line_number: 2049,
    problem: :not_a_row,
  }
}

test "a file with a bad line ending is refused, with its line" {
  expect Seabed.parse("100 100\n100 10") fails InvalidGrid { line_number: 2, problem: :no_ending }
  expect Seabed.parse("1 2\n3") fails InvalidGrid { line_number: 2, problem: :no_ending }
  expect Seabed.parse("1 2\r3 4\r") fails InvalidGrid { line_number: 1, problem: :stray_cr }
  expect Seabed.parse("1 2\r3 4\n") fails InvalidGrid { line_number: 1, problem: :stray_cr }
  expect Seabed.parse("1 2\r\n3 4\r") fails InvalidGrid { line_number: 2, problem: :stray_cr }
}

data Row { depths: [i32?; 2], has_crlf: Bool }

fn Row.line(self) -> Text {
  words = @depths.map(cell => if cell is some(depth) { "{depth}" } else { "?" })
  "{words.join(" ")}{if @has_crlf { "\r\n" } else { "\n" }}"
}

test "wherever a file is cut, it's refused at that line, or gives its whole rows exactly" (
  rows: [Row; 3],
) {
  var whole = "", depths = List<i32?>()
  for y, row in rows {
    line = row.line()
    for size in 1..line.size {
      expect Seabed.parse(whole + line[..size]) fails e and e.line_number == y + 1
    }

    whole.add(line)
    depths.extend(row.depths)
    expect Seabed.parse(whole) == Seabed { width: 2, height: y + 1, depths }
  }
}

test "a CR anywhere but in a CRLF is refused at its line" (rows: [Row; 3]) {
  text = rows.map(row => row.line()).join("")
  for at in 0..=text.size {
    changed = "{text[..at]}\r{text[at..]}"
    if changed.count("\r") == changed.count("\r\n") {
      expect Seabed.parse(changed) == Seabed.parse(text)
    } else {
      expect Seabed.parse(changed) fails e and e.line_number == text[..at].count("\n") + 1
    }
  }
}

// The checksum of a 0 at 0,0 is SplitMix64's published first output for the seed 0.
test "each request gets a line" {
  seabed = Seabed.parse("0 ? ?\n")
  expect seabed.header("bar") == "UPLOAD bar 3 1 e220a8397b1dcdaf"
  expect seabed.reply("NEED overview") == "0..0?/e220a8397b1dcdaf"
  expect seabed.reply("NEED quarters:0,0,3,1 cells:0,0,2,1")
    == "0..0?/e220a8397b1dcdaf ?/0000000000000000\n0 ?"
}

test "a request for something outside the grid gets no reply" {
  need = each("NEED cells:2,0,2,1", "NEED quarters:0,0,0,1", "NEED cells:0,-1,1,1", "NEED more")
  expect Seabed.parse("0 ? ?\n").reply(need) is none
}
