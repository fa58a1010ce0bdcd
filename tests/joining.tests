// Scanning with one error token for each run of junk.
import lexkit { Cursor, OpenMode, Reader, Span, scan, scan_joined }
import ./helpers { described }
import ./junk_lexer { Mode, recognize }

fn joined(source: Str) -> List<Text> { described(scan_joined(source, Mode.top, recognize).tokens) }

test "a run of junk is one error, but only if I ask" {
  with_joining = scan_joined("a §é$ b", Mode.top, recognize)
  expect described(with_joining.tokens)
    == ["0-1 name", "1-2 spaces", "2-7 unexpected", "7-8 spaces", "8-9 name"]
  expect with_joining.tokens[2].text == "§é$" and not with_joining.is_clean()

  without = scan("a §é$ b", Mode.top, recognize)
  expect without.tokens.size == 7 and not without.is_clean()
  expect described(without.tokens[2..5]) == ["2-4 unexpected", "4-6 unexpected", "6-7 unexpected"]
}

test "any token between two errors keeps them apart" {
  result = scan_joined("§ §a§", Mode.top, recognize)
  expect result.tokens.size == 5 and result == scan("§ §a§", Mode.top, recognize)
}

test "an empty source has no tokens, and is clean" {
  result = scan_joined("", Mode.top, recognize)
  expect result.tokens.is_empty() and result.is_clean()
}

test "good tokens are never joined" {
  expect joined("(())") == ["0-1 open", "1-2 open", "2-3 close", "3-4 close"]
}

test "errors are joined only if they're alike, whether or not they consumed anything" {
  expect joined("$$??$\"x")
    == ["0-2 unexpected", "2-4 stalled", "4-5 unexpected", "5-7 unterminated"]
  expect joined("$@ab$") == ["0-5 unexpected"]
}

test "a token that starts a line isn't joined to the one before it" {
  expect joined("\"a\n\"b\n") == ["0-3 unterminated", "3-6 unterminated"]
  expect joined("$$\n$$") == ["0-3 unexpected", "3-5 unexpected"]
  expect joined("\n\n") == ["0-1 unexpected", "1-2 unexpected"]
}

test "a lone CR doesn't start a line" {
  expect joined("$\r$\r\n$") == ["0-5 unexpected", "5-6 unexpected"]
}

test "a mode that's opened inside a run keeps the span of the failure that opened it" {
  result = scan_joined("$<$", Mode.top, recognize)
  expect described(result.tokens) == ["0-3 unexpected"]
  expect result.unclosed == [OpenMode { mode: Mode.round, opened_by: Span { start: 1, end: 2 } }]
}

test "the recognizer is still called once for each part, at its start and in its mode" {
  var calls = List<(Size, Int)>()
  _ = scan_joined("§<@ab>??", Mode.top, (edit cursor) => {
    calls.push((cursor.start, cursor.depth()))
    recognize(edit cursor)
  })

  expect calls == [(0, 0), (2, 0), (3, 1), (6, 1), (7, 0), (8, 0)]
}

// A Path can't be compared, and a unique type can't be copied either.
unique type Opaque { path: Path }
data Weighed { weight: F64 }

fn fail_opaquely(edit _cursor: Cursor<()>) -> Bool fails Opaque { fail Opaque { path: "a" } }

fn weigh(edit cursor: Cursor<()>) -> Opaque fails Weighed {
  fail Weighed {
    weight: if cursor.is_at("n") { 0.0 / 0.0 } else { F64(cursor.source[cursor.start]) },
  }
}

test "without joining, problems needn't be comparable" {
  expect scan("ab", (), fail_opaquely).tokens.size == 2
  expect Reader<(), Bool, Opaque, Text>.new("ab", (), fail_opaquely, _ => false).tokens().size == 2
}

test "problems are compared by all that they hold, and kinds aren't compared" {
  expect scan_joined("aabbnn", (), weigh).tokens.map(token => token.text) == ["aa", "bb", "n", "n"]
}
