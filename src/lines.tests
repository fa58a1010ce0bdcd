import scan

fn position_in(source: Str, offset: Size) -> Text { "{LineIndex.new(source).position(offset)}" }

expect position_in("", 0) == "1:1"
expect position_in("a\n", 1) == "1:2" and position_in("a\n", 2) == "2:1"
expect position_in("a\r\nb\rc", 5) == "2:3"
expect position_in("\t♞😀x", 8) == "1:4"

fn expect_same_as_scan(source: Str) {
  index = LineIndex.new(source)
  for offset in 0..=source.size {
    if not source.is_boundary(offset) { continue }
    expected = scan.position(source, offset)
    expect index.position(offset) == Position { line: expected.line, column: expected.column }
  }
}

test "positions agree with Stet's scan module" (piece: Text, times: u8) {
  expect_same_as_scan("{piece.first_chars(8)}\n{piece.first_chars(3)}".repeat(times % 40))
}

test "a checkpoint may fall on a line break, inside a character or at the end" {
  expect_same_as_scan("x".repeat(each(120..130)) + each("", "\n", "😀\n😀", "é".repeat(200)))
}
