test "a grid reads back as it was written" {
  text = "-2147483648 ? 0\n7 2147483647 ?"
  expect Seabed.parse("{text}\n").text() == text
}

test "a file that isn't a grid is refused, with its line" {
  expect Seabed.parse("") fails InvalidGrid { line_number: 1 }
  expect Seabed.parse("1 2\n3") fails InvalidGrid { line_number: 2 }
  expect Seabed.parse("1 2\n3 4.5") fails InvalidGrid { line_number: 2 }
  expect Seabed.parse("2147483648") fails InvalidGrid { line_number: 1 }
  expect Seabed.parse("1\n".repeat(2049)) fails InvalidGrid { line_number: 2049 }
}

test "a file with a bad line ending is refused, with its line" {
  (text, line) =
    each(("100 100\n100 10", 2), ("1 2\r3 4\r", 1), ("1 2\r3 4\n", 1), ("1 2\r\n3 4\r", 2))
  expect Seabed.parse(text) fails e and e.line_number == line
}

// The checksum of a 0 at 0,0 is SplitMix64's published first output for the seed 0.
test "each request gets a line" {
  seabed = Seabed.parse("0 ? ?")
  expect seabed.header("bar") == "UPLOAD bar 3 1 e220a8397b1dcdaf"
  expect seabed.reply("NEED overview") == "0..0?/e220a8397b1dcdaf"
  expect seabed.reply("NEED quarters:0,0,3,1 cells:0,0,2,1")
    == "0..0?/e220a8397b1dcdaf ?/0000000000000000\n0 ?"
}

test "a request for something outside the grid gets no reply" {
  need = each("NEED cells:2,0,2,1", "NEED quarters:0,0,0,1", "NEED cells:0,-1,1,1", "NEED more")
  expect Seabed.parse("0 ? ?").reply(need) is none
}
