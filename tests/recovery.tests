// A recognizer that fails can leave or enter modes, and so recover from a mistake in the source.
import lexkit { Cursor, OpenMode, Outcome, Scan, Scanner, Span, Token }

type Mode = top | string | bracket | skipping
type Kind = space | name | open | text | close
type Problem = unexpected | unterminated

const spaces = ascii_set(" \n")
const letters = ascii_set_where(c => c is 'a'..='z')

// Reads names and strings. A string that reaches a line break is left there, with a failure.
fn strings(edit cursor: Cursor<Mode>, should_eat_break: Bool = true) -> Kind fails Problem {
  if cursor.mode() == :string {
    if cursor.eat_while(char => char is not '"' | '\n') != "" { return :text }
    _ = cursor.pop_mode()
    if cursor.eat("\"") { return :close }
    if should_eat_break { _ = cursor.eat("\n") }
    fail :unterminated
  }

  if cursor.eat_run(spaces) != "" { return :space }
  if cursor.eat_run(letters) != "" { return :name }
  if not cursor.eat("\"") { fail :unexpected }
  cursor.push_mode(:string)
  :open
}

fn eat_bracket(edit cursor: Cursor<Mode>) -> Bool {
  if not cursor.eat("(") { return false }
  cursor.push_mode(:bracket)
  true
}

fn outline(scan: Scan<Mode, Kind, Problem>) -> List<(Outcome<Kind, Problem>, Size, Size)> {
  scan.tokens.map(token => (token.outcome, token.span.start, token.span.end))
}

fn opened(mode: Mode, start: Size, end: Size) -> OpenMode<Mode> {
  OpenMode { mode, opened_by: Span { start, end } }
}

test "a string that's left at its line break doesn't turn the next one inside out" {
  should_eat_break = each(true, false)
  scan =
    lexkit.scan("\"a\nb \"c\"\n", Mode.top, (edit cursor) => strings(edit cursor, should_eat_break))
  expect outline(scan) == [
    (:ok(:open), 0, 1),
    (:ok(:text), 1, 2),
    (:failed(:unterminated), 2, 3),
    (:ok(:name), 3, 4),
    (:ok(:space), 4, 5),
    (:ok(:open), 5, 6),
    (:ok(:text), 6, 7),
    (:ok(:close), 7, 8),
    (:ok(:space), 8, 9),
  ]

  expect scan.unclosed.is_empty() and not scan.is_clean()
}

test "one missing quote is one error, however many strings follow" {
  source = "\"a\n" + "b \"c\"\n".repeat(1000)
  scan = lexkit.scan(source, Mode.top, (edit cursor) => strings(edit cursor))
  expect scan.tokens.count(token => token.is_error()) == 1 and scan.unclosed.is_empty()
}

test "peeking at a failure changes no mode, and taking it does" {
  var scanner = Scanner<Mode>.new("\"a\nb \"c\"\n", :top)
  for _ in 0..2 { _ = scanner.next((edit cursor) => strings(edit cursor)) }
  failure = Token<Kind, Problem> {
    outcome: :failed(:unterminated),
    text: "\n",
    span: Span { start: 2, end: 3 },
  }

  for _ in 0..2 {
    expect scanner.peek((edit cursor) => strings(edit cursor)) == failure
    expect scanner.open_modes == [opened(:string, 0, 1)]
  }

  expect scanner.next((edit cursor) => strings(edit cursor)) == failure
  expect scanner.open_modes.is_empty()
}

test "a mode that's pushed by a failure that consumed nothing has the whole character's span" {
  scan = lexkit.scan<Mode, Kind, Problem>("é", :top, (edit cursor) => {
    cursor.push_mode(:skipping)
    fail Problem.unexpected
  })

  expect outline(scan) == [(:failed(:unexpected), 0, 2)]
  expect scan.unclosed == [opened(:skipping, 0, 2)]
}

test "a failure can close every mode and open another, which the next call finds" {
  var pops = List<Bool>(), found = List<(Mode, Int)>()
  scan = lexkit.scan<Mode, Kind, Problem>("((!x", :top, (edit cursor) => {
    if eat_bracket(edit cursor) { return :open }
    if cursor.eat("!") {
      for _ in 0..3 { pops.push(cursor.pop_mode()) }
      cursor.push_mode(:skipping)
      fail Problem.unexpected
    }

    found.push((cursor.mode(), cursor.depth()))
    _ = cursor.eat("x")
    :name
  })

  expect outline(scan)
    == [(:ok(:open), 0, 1), (:ok(:open), 1, 2), (:failed(:unexpected), 2, 3), (:ok(:name), 3, 4)]
  expect pops == [true, true, false] and found == [(:skipping, 1)]
  expect scan.unclosed == [opened(:skipping, 2, 3)]
}

test "a mode that a failure pushed can be popped, and the scan still isn't clean" {
  scan = lexkit.scan<Mode, Kind, Problem>("!x", :top, (edit cursor) => {
    _ = cursor.eat_char()
    if cursor.pop_mode() { return :close }
    cursor.push_mode(:skipping)
    fail Problem.unexpected
  })

  expect outline(scan) == [(:failed(:unexpected), 0, 1), (:ok(:close), 1, 2)]
  expect scan.unclosed.is_empty() and not scan.is_clean()
}

test "a stalled token's pop is dropped" {
  scan = lexkit.scan<Mode, Kind, Problem>("(x", :top, (edit cursor) => {
    if eat_bracket(edit cursor) { return :open }
    _ = cursor.pop_mode()
    :close
  })

  expect outline(scan) == [(:ok(:open), 0, 1), (:stalled, 1, 2)]
  expect scan.unclosed == [opened(:bracket, 0, 1)]
}

test "restoring a saved cursor before failing undoes a push" {
  scan = lexkit.scan<Mode, Kind, Problem>("ab", :top, (edit cursor) => {
    saved = cursor
    _ = cursor.eat_while(_ => true)
    cursor.push_mode(:skipping)
    cursor = saved
    fail Problem.unexpected
  })

  expect outline(scan) == [(:failed(:unexpected), 0, 1), (:failed(:unexpected), 1, 2)]
  expect scan.unclosed.is_empty()
}

test "restoring a saved cursor before failing undoes a pop" {
  scan = lexkit.scan<Mode, Kind, Problem>("(x", :top, (edit cursor) => {
    if eat_bracket(edit cursor) { return :open }
    saved = cursor
    _ = cursor.pop_mode()
    cursor = saved
    fail Problem.unexpected
  })

  expect outline(scan) == [(:ok(:open), 0, 1), (:failed(:unexpected), 1, 2)]
  expect scan.unclosed == [opened(:bracket, 0, 1)]
}

// The stack that such a cursor borrowed isn't this scan's, so only its depth and its pushes count.
test "a failure on another scan's cursor brings in none of that scan's open modes" {
  var outer = Scanner<Mode>.new("((x", :top)
  for _ in 0..2 {
    _ = outer.next<Kind, Problem>((edit cursor) => if eat_bracket(edit cursor) {
      :open
    } else {
      :name
    })
  }

  _ = outer.next<Kind, Problem>((edit other) => {
    other.push_mode(:skipping)
    scan = lexkit.scan<Mode, Kind, Problem>("\"😀", :top, (edit cursor) => {
      if cursor.is_at("\"") { return strings(edit cursor) }
      cursor = copy other
      fail Problem.unexpected
    })

    expect outline(scan) == [(:ok(:open), 0, 1), (:failed(:unexpected), 1, 5)]
    expect scan.unclosed == [opened(:string, 0, 1), opened(:skipping, 1, 5)]
    :name
  })
}
