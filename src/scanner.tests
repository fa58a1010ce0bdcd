type Kind = word | open | close
type Problem = unknown | unclosed_quote
type Mode = top | round | square

fn brackets(edit cursor: Cursor<Mode>) -> Kind fails Problem {
  if cursor.eat_run(ascii_set("abc")) != "" { return :word }
  if cursor.eat("(") {
    cursor.push_mode(:round)
    return :open
  }

  if cursor.mode() == :round and cursor.eat(")") {
    _ = cursor.pop_mode()
    return :close
  }

  if not cursor.eat("'") { fail :unknown }
  _ = cursor.eat_until("'")
  if cursor.eat("'") { :word } else { fail :unclosed_quote }
}

fn span(start: Size, end: Size) -> Span { Span { start, end } }

test "tokens come in order, and then there are no more" {
  var scanner = Scanner<Mode>.new("ab(", :top)
  expect scanner.next(brackets) == Token { outcome: :ok(:word), text: "ab", span: span(0, 2) }
  expect scanner.next(brackets) == Token { outcome: :ok(:open), text: "(", span: span(2, 3) }
  expect scanner.is_at_end() and scanner.next(brackets) is none and scanner.peek(brackets) is none
}

test "the recognizer isn't called at the end" {
  var scanner = Scanner<Mode>.new("", :top), calls = 0
  _ = scanner.next((edit cursor) => {
    calls += 1
    brackets(edit cursor)
  })

  expect calls == 0
}

test "a failure that consumed nothing covers one whole character" {
  char = each("?", "é", "♞", "😀")
  source = "{char}a"
  var scanner = Scanner<Mode>.new(source, :top)
  token = try scanner.next(brackets)
  expect token.outcome == :failed(:unknown) and token.text == char
  expect token.is_error() and token.kind() is none
  expect (try scanner.next(brackets)).kind() == :word
}

test "a failure covers all that was consumed" {
  var scanner = Scanner<Mode>.new("'a(é", :top)
  token = try scanner.next(brackets)
  expect token.outcome == :failed(:unclosed_quote) and token.text == "'a(é"
}

// Replaces the innermost mode, and then goes wrong.
fn unsettle(edit cursor: Cursor<Mode>, should_eat: Bool, should_fail: Bool) -> Kind fails Problem {
  _ = cursor.pop_mode()
  cursor.push_mode(:square)
  if should_eat { _ = cursor.eat_char() }
  if should_fail { fail :unknown }
  :word
}

test "consuming nothing is an error that covers one character" {
  var scanner = Scanner<Mode>.new("éa", :top)
  token = scanner.next((edit cursor) => unsettle(edit cursor, false, false))
  expect token == Token { outcome: :stalled, text: "é", span: span(0, 2) }
}

test "a stalled token leaves the modes as they were" {
  var scanner = Scanner<Mode>.new("(a", :top)
  _ = scanner.next(brackets)
  token = scanner.next((edit cursor) => unsettle(edit cursor, false, false))
  expect token == Token { outcome: :stalled, text: "a", span: span(1, 2) }
  expect scanner.open_modes == [OpenMode { mode: :round, opened_by: span(0, 1) }]
}

test "a failure keeps its changes of mode, whether or not it consumed anything" {
  should_eat = each(false, true)
  var scanner = Scanner<Mode>.new("((é", :top)
  for _ in 0..2 { _ = scanner.next(brackets) }
  token = scanner.next((edit cursor) => unsettle(edit cursor, should_eat, true))
  expect token == Token { outcome: :failed(:unknown), text: "é", span: span(2, 4) }
  expect scanner.open_modes == [
    OpenMode { mode: :round, opened_by: span(0, 1) },
    OpenMode { mode: :square, opened_by: span(2, 4) },
  ]
}

test "one token can close a mode and open another" {
  var scanner = Scanner<Mode>.new("((a", :top)
  for _ in 0..2 { _ = scanner.next(brackets) }
  _ = scanner.next((edit cursor) => unsettle(edit cursor, true, false))
  expect scanner.open_modes.map(open => open.mode) == [:round, :square]
  expect scanner.open_modes.map(open => open.opened_by) == [span(0, 1), span(2, 3)]
}

test "peeking at a token that would change the mode changes nothing" {
  var scanner = Scanner<Mode>.new("()", :top)
  for kind in [Kind.open, Kind.close] {
    before = scanner
    peeked = try before.peek(brackets)
    expect scanner.peek(brackets) == peeked and scanner == before
    expect scanner.next(brackets) == peeked and peeked.kind() == kind
  }
}

test "a cursor from another source can't split a character or pass the end" {
  eaten = each(1, 3, 9)
  var scanner = Scanner<Mode>.new("éé", :top)
  token = try scanner.next<Kind, Problem>((edit cursor) => {
    cursor = Cursor.new("123456789", eaten, :top, [])
    :word
  })

  expect token.outcome == :stalled and token.text == "é"
}
