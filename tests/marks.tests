// Marking a reader's place, and going back to it.
import lexkit { MarkRefused }
import ./helpers { listed, span_of, spans_of }
import ./sums_lexer { read }

test "going back restores the place and its trivia, as often as I like" {
  var reader = read("a b c")
  _ = reader.take()
  mark = reader.mark()
  for _ in 0..2 {
    expect span_of(reader.take()) == "2-3"
    reader.go_back(mark)
    expect reader.offset() == 1 and spans_of(reader.trivia()) == ["1-2"]
  }
}

test "going back drops the complaints made since, even at the mark's own place" {
  var reader = read("a b")
  before = reader.mark()
  reader.complain("X")
  after = reader.mark()
  reader.complain("Y")
  _ = reader.take()
  reader.complain("Z")

  reader.go_back(after)
  expect listed(reader) == ["0-1 X"]
  reader.go_back(before)
  expect listed(reader).is_empty()
  reader.complain("Y")
  expect listed(reader) == ["0-1 Y"]
}

test "a later mark can't be used to go forward" {
  var reader = read("a b")
  first = reader.mark()
  _ = reader.take()
  later = reader.mark()
  reader.go_back(first)
  expect reader.go_back(later) fails MarkRefused {}
  expect reader.offset() == 0
}

test "a later mark is refused if one of its complaints was undone, even if another replaced it" {
  var reader = read("a b")
  first = reader.mark()
  reader.complain("X")
  later = reader.mark()
  reader.go_back(first)
  expect reader.go_back(later) fails MarkRefused {}

  reader.complain("Y")
  _ = reader.take()
  expect reader.go_back(later) fails MarkRefused {}
  expect reader.offset() == 1 and listed(reader) == ["0-1 Y"]
}

test "another reader's mark is refused if it's past this source's end" {
  var other = read("a b c"), reader = read("a")
  for _ in 0..3 { _ = other.take() }
  _ = reader.take()
  expect reader.go_back(other.mark()) fails MarkRefused {}
}

test "another reader's mark can't set up two complaints at one token" {
  var other = read("a b"), reader = read("a b")
  other.complain("X")
  _ = reader.take()
  reader.complain("Y")
  expect reader.go_back(other.mark()) fails MarkRefused {}
  expect reader.offset() == 1 and listed(reader) == ["2-3 Y"]
}

test "a later mark is refused if it would drop a complaint from before its place" {
  var reader = read("a b c d")
  first = reader.mark()
  for _ in 0..2 { _ = reader.take() }
  later = reader.mark()
  reader.go_back(first)
  reader.complain("X")
  for _ in 0..3 { _ = reader.take() }
  expect reader.go_back(later) fails MarkRefused {}
  expect reader.offset() == 5 and listed(reader) == ["0-1 X"]

  reader.go_back(first)
  expect listed(reader).is_empty()
}

test "another reader's mark is refused if it would drop a complaint from before its place" {
  var other = read("a b c d"), reader = read("a b c d")
  for _ in 0..2 { _ = other.take() }
  reader.complain("X")
  for _ in 0..3 { _ = reader.take() }
  expect reader.go_back(other.mark()) fails MarkRefused {}
  expect listed(reader) == ["0-1 X"]
}

test "going back drops a complaint at the token that follows the mark" {
  var reader = read(each("a b c d", "a+b+c"))
  _ = reader.take()
  mark = reader.mark()
  reader.complain("X")
  for _ in 0..2 { _ = reader.take() }
  reader.go_back(mark)
  expect reader.offset() == 1 and listed(reader).is_empty()
}

test "a refusal says why" {
  expect "{MarkRefused {}}" == "that mark has been undone, or is another reader's"
}

test "a later mark works again once I've passed its place, if it hides nothing" {
  var reader = read("a b c d")
  first = reader.mark()
  for _ in 0..2 { _ = reader.take() }
  later = reader.mark()
  reader.go_back(first)
  for _ in 0..3 { _ = reader.take() }
  reader.complain("X")
  reader.go_back(later)
  expect reader.offset() == 3 and listed(reader).is_empty()
}

test "another reader's mark is used if it fits" {
  var other = read("a b c d"), reader = read("a b c d")
  _ = other.take()
  for _ in 0..3 { _ = reader.take() }
  reader.complain("X")
  reader.go_back(other.mark())
  expect reader.offset() == 1 and listed(reader).is_empty()
}
