// Scans large and hostile sources with the template lexer. Any step that took more than linear time
// would keep this from finishing.
import lexkit { Cursor, LineIndex, Scanner }
import ../examples/template

data WrongScan { name: Text }

fn check(name: Str, source: Str, tokens: Int, errors: Int, unclosed: Int) {
  started = Clock.monotonic()
  scan = lexkit.scan(source, template.Mode.text, template.recognize)
  Console.print("{name}: {source.size} bytes, {tokens} tokens in {Clock.monotonic() - started}")

  index = LineIndex.new(source)
  var joined = "", column = 1
  for token in scan.tokens {
    if index.position(token.span.start).column != column { fail WrongScan { name } }
    joined.add(token.text)
    column += token.text.char_count()
  }

  counts = (scan.tokens.size, scan.tokens.count(token => token.is_error()), scan.unclosed.size)
  if joined != source or counts != (tokens, errors, unclosed) { fail WrongScan { name } }
}

// Keeps a copy of the scanner one token in front, as README.md advises.
fn check_scanner_lookahead(source: Str) {
  var scanner = Scanner.new(source, template.Mode.text)
  var ahead = copy scanner
  _ = ahead.next(template.recognize)
  while scanner.next(template.recognize) is not none {
    if ahead.next(template.recognize) != scanner.peek(template.recognize) {
      fail WrongScan { name: "scanner lookahead" }
    }
  }
}

// Reads spaces, or else one character and says whether ( is next. A copy looks past any spaces.
fn is_call(edit cursor: Cursor<()>) -> Bool fails template.Problem {
  if cursor.eat_run(" ") != "" { return false }
  _ = cursor.eat_char()
  var ahead = copy cursor
  _ = ahead.eat_run(" ")
  ahead.is_at("(")
}

fn check_cursor_lookahead(spaces: Size) {
  source = "f{" ".repeat(spaces)}("
  outcomes = lexkit.scan(source, (), is_call).tokens.map(token => token.outcome)
  if outcomes != [:ok(true), :ok(false), :ok(false)] { fail WrongScan { name: "cursor lookahead" } }
}

// Always fails, and consumes nothing. It opens a mode at ( and closes one anywhere else.
fn fail_and_move(edit cursor: Cursor<template.Mode>) -> Bool fails template.Problem {
  if cursor.is_at("(") { cursor.push_mode(:string) } else { _ = cursor.pop_mode() }
  fail :unexpected
}

fn check_failures_at_depth(pops: Size) {
  source = "(".repeat(2 * pops) + ")".repeat(pops)
  scan = lexkit.scan(source, template.Mode.text, fail_and_move)
  counts = (scan.tokens.count(token => token.is_error()), scan.unclosed.size)
  if counts != (3 * pops, pops) { fail WrongScan { name: "failures at depth" } }
}

fn main() {
  n = 1_000_000
  check("ordinary", `Hi {{ user.name || "guest" }}`.repeat(n / 2), 14 * n / 2, 0, 0)
  check("deep", `{{"`.repeat(n) + `"}}`.repeat(n), 4 * n, 0, 0)
  check("errors at depth", `{{"`.repeat(n) + "\{\{" + "§".repeat(n), 3 * n + 1, n, 2 * n + 1)
  check("unclosed comments", "\{\{" + "/* ".repeat(n), 2, 1, 1)
  check_scanner_lookahead(`{{"`.repeat(n))
  check_cursor_lookahead(n)
  check_failures_at_depth(n)
}
