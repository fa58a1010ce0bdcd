// A parser's complaints, and the list that they join.
import lexkit { Cursor }
import ./helpers { listed, span_of }
import ./sums_lexer { Kind, Mode, Problem, Sums, read }

test "a complaint about an empty source is listed at 0-0" {
  var reader = read("")
  reader.complain("X")
  expect listed(reader) == ["0-0 X"]
}

test "expecting takes a token that passes, and doesn't complain" {
  var reader = read(" a")
  expect span_of(reader.expect(kind => kind == :name, "X")) == "1-2"
  expect listed(reader).is_empty()
}

test "a complaint is dropped at an error token, and where one already stands" {
  var reader = read("a § b")
  expect listed(reader) == ["2-4 failed(unexpected)"]
  _ = reader.take()
  expect reader.expect(kind => kind == :plus, "X") is none and reader.offset() == 1
  expect span_of(reader.take()) == "2-4"
  expect reader.expect(kind => kind == :plus, "Y") is none
  reader.complain("Z")
  expect listed(reader) == ["2-4 failed(unexpected)", "5-6 Y"]
}

test "a complaint with no next token is at the source's end, past any trivia" {
  var reader = read("a +\n")
  for _ in 0..2 { _ = reader.take() }
  _ = reader.expect(kind => kind == :name, "X")
  reader.complain("Y")
  expect listed(reader) == ["4-4 X"]
}

test "a complaint at the end is dropped if a mode is unclosed" {
  var reader = read("#a")
  for _ in 0..2 { _ = reader.take() }
  reader.complain("X")
  expect listed(reader) == ["0-1 unclosed(directive)"]
}

test "a complaint at the end stands if the trivia that's left closes the last mode" {
  var reader = read("#a\n")
  for _ in 0..2 { _ = reader.take() }
  reader.complain("X")
  expect listed(reader) == ["3-3 X"]
}

// Each character opens two modes. A ! then fails, and a ? stalls instead.
fn open_two(edit cursor: Cursor<Mode>) -> Kind fails Problem {
  if cursor.is_at("?") { return :name }
  cursor.push_mode(:round)
  cursor.push_mode(:directive)
  if cursor.eat_char() == '!' { fail :unexpected }
  :open
}

test "on a tie, the error comes first, then modes from the outermost, then the complaint" {
  var reader = Sums.new("(!?", :top, open_two, _ => false)
  for complaint in ["X", "Y", "Z"] {
    reader.complain(complaint)
    _ = reader.take()
  }

  expect listed(reader) == [
    "0-1 unclosed(round)",
    "0-1 unclosed(directive)",
    "0-1 X",
    "1-2 failed(unexpected)",
    "1-2 unclosed(round)",
    "1-2 unclosed(directive)",
    "2-3 stalled",
  ]
}

// Where complaints hold a Text, a peeked token's text can't be kept across a change. README.md
// says what can.
test "a peeked span, copied trivia and a taken token outlast a complaint that's a Text" {
  var reader = read(" a b")
  peeked = try reader.peek()
  trivia = copy reader.trivia()
  reader.complain("no {peeked.text} here")
  taken = try reader.take()
  reader.complain("X")
  expect peeked.span == taken.span and trivia[0].text == " " and taken.text == "a"
  expect listed(reader) == ["1-2 no a here", "3-4 X"]
}
