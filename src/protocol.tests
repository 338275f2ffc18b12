test "a summary has a span, a gap or both" {
  span = Span { shallowest: -5, deepest: -2 }
  expect parse_summary("-5..-2/00000000000000ff")
    == Summary { span, has_gaps: false, checksum: 255 }
  expect parse_summary("-5..-2?/00000000000000ff")
    == Summary { span, has_gaps: true, checksum: 255 }
  expect parse_summary("?/0000000000000000") == Summary { span: none, has_gaps: true, checksum: 0 }

  depths = each("", "5", "5..", "5..4", "1..2??", "1..2147483648", "1...2")
  expect parse_summary("{depths}/00000000000000ff") is none
}
