type Problem = unknown

fn nested(edit cursor: Cursor<Char>) -> Char fails Problem {
  char = cursor.eat_char() else fail :unknown
  match char {
    '(' | '[' => cursor.push_mode(char)
    ')' | ']' => if not cursor.pop_mode() { fail :unknown }
    else => fail :unknown
  }

  char
}

test "an empty source has no tokens" {
  result = scan("", '.', nested)
  expect result.tokens.is_empty() and result.is_clean()
}

test "modes that never close are reported, with the tokens that opened them" {
  result = scan("(()[[]", '.', nested)
  expect result.unclosed == [
    OpenMode { mode: '(', opened_by: Span { start: 0, end: 1 } },
    OpenMode { mode: '[', opened_by: Span { start: 3, end: 4 } },
  ]
}

test "a scan is clean only without errors and open modes" {
  expect scan("([])", '.', nested).is_clean()
  expect not scan(each("(", ")", "(?)"), '.', nested).is_clean()
}

test "a scan whose only error is a stalled token isn't clean" {
  source = each("a12", "1a2", "12a")
  result =
    scan<(), Bool, Problem>(source, (), (edit cursor) => cursor.eat_run(ascii_set("12")) != "")
  expect result.tokens.count(token => token.outcome is :stalled) == 1
  expect result.tokens.all(token => token.outcome is not :failed(_)) and result.unclosed.is_empty()
  expect not result.is_clean()
}

test "the recognizer is called once for each token, in order" {
  var starts = List<Size>()
  result = scan("(é)]", '.', (edit cursor) => {
    starts.push(cursor.start)
    nested(edit cursor)
  })

  expect starts == [0, 1, 3, 4] and result.tokens.size == 4
}

test "neighbouring errors stay apart" {
  result = scan("?é)", '.', nested)
  expect result.tokens.map(token => token.text) == ["?", "é", ")"]
  expect result.tokens.all(token => token.is_error())
}

test "a lexer needs no modes, and no failures if it names a type for them" {
  result =
    scan<(), Bool, Problem>("12a", (), (edit cursor) => cursor.eat_run(ascii_set("12")) != "")
  expect result.tokens.map(token => token.outcome) == [:ok(true), :stalled]
}
