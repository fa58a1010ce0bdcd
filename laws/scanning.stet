// Laws about what each call of a recognizer sees, and the token and the modes that it leaves.

part of proved

pub fn scan_with_any_replies(source: Str, replies: [Reply]) -> Scan<Int, Int, Refused> {
  require replies.size == source.size
  claim never panics
  claim terminates

  lexkit.scan(source, 0, (edit cursor) => give(edit cursor, replies[cursor.start]))
}

// A call is an error exactly if it fails or consumes nothing. Its token covers what it consumed, or
// else one character.
pub fn errors_become_tokens(edit scanner: Scanner<Int>, reply: Reply) -> Token<Int, Refused>? {
  require not scanner.is_at_end()
  spec start = old scanner.offset
  spec end = reply.cursor.offset
  spec has_consumed = end > start and (old scanner).source.is_boundary(end)

  claim result is some(token)
    and if reply.should_fail {
      token.outcome == :failed(Refused { code: reply.code })
    } else if has_consumed {
      token.outcome == :ok(reply.code)
    } else {
      token.outcome == :stalled
    }

  claim scanner.offset == if has_consumed { end } else { start + utf8_width(scanner.source[start]) }

  scanner.next((edit cursor) => give(edit cursor, reply))
}

// Peeking only reads its scanner, and returns the token that comes next.
pub fn peek_shows_next(scanner: Scanner<Int>, reply: Reply) -> Bool {
  claim result

  var ahead = copy scanner
  peeked = scanner.peek((edit cursor) => give(edit cursor, reply))
  peeked == ahead.next((edit cursor) => give(edit cursor, reply))
}

// Both `peek` and `next` call their recognizer at the scanner's place, and in its innermost mode.
// Under that it finds each of the scanner's other modes in turn, and then the base mode.
pub fn recognizers_start_at_the_scanner(scanner: Scanner<Int>, pops: Size) -> Bool {
  require not scanner.is_at_end()
  claim result

  depth = max(scanner.open_modes.size - pops, 0)
  expected = Outcome<Int, View>.failed(View {
    source: scanner.source,
    start: scanner.offset,
    offset: scanner.offset,
    mode: if depth == 0 { scanner.base_mode } else { scanner.open_modes[depth - 1].mode },
    depth,
  })

  var ahead = copy scanner
  scanner.peek((edit cursor) => report_view(edit cursor, pops))?.outcome == expected
    and ahead.next((edit cursor) => report_view(edit cursor, pops))?.outcome == expected
}

// After a good token or a failure, the modes that are open are those of a plain stack that made the
// same moves, and each has the span of the token that pushed it. A stalled token changes none.
pub fn modes_are_a_stack(edit scanner: Scanner<Int>, turn: Turn) -> Token<Int, Refused>? {
  require not scanner.is_at_end()
  claim result is some(token) and follows(token, turn, scanner.source)
  claim if result is some(token) {
    scanner.open_modes == open_after(old scanner.open_modes, token, turn)
  }

  scanner.next((edit cursor) => play(edit cursor, turn))
}

// The text after a failure is never read in a mode that the recognizer had left. The next call
// starts in the mode, and at the depth, that the failing one ended in.
pub fn scanning_resumes_where_a_failure_ended(edit scanner: Scanner<Int>, turn: Turn) -> Bool {
  require not scanner.is_at_end()
  claim result

  failure = scanner.next((edit cursor) => fail_with_view(edit cursor, turn))?.outcome
  some(:failed(left)) = failure else return false
  if scanner.is_at_end() { return true }
  scanner.peek((edit cursor) => report_view(edit cursor, 0))?.outcome is some(:failed(found))
    and found.mode == left.mode
    and found.depth == left.depth
}

// The same for a whole scan, whose recognizer plays the turn for the offset that it's called at.
// Each token has its turn's outcome, and `unclosed` is all that a plain stack would have left.
pub fn scan_reports_everything(
  source: Str,
  base_mode: Int,
  turns: [Turn],
) -> Scan<Int, Int, Refused> {
  require turns.size == source.size
  claim is_report_of(result, source, turns)
  claim same as scan_by_steps

  lexkit.scan(source, base_mode, (edit cursor) => play(edit cursor, turns[cursor.start]))
}

// Recovering never hides a mistake. If a call failed, the scan isn't clean, whatever became of the
// modes.
pub fn failures_are_never_clean(source: Str, turns: [Turn]) -> Bool {
  require turns.size == source.size
  claim result

  scan = scan_reports_everything(source, 0, turns)
  not scan.is_clean() or scan.tokens.all(token => not turns[token.span.start].should_fail)
}

// `scan`'s invariants can't mention the turns, so they're stated on this loop, which is proved to
// give the same result.
fn scan_by_steps(source: Str, base_mode: Int, turns: [Turn]) -> Scan<Int, Int, Refused> {
  require turns.size == source.size
  claim is_report_of(result, source, turns)
  claim never panics
  claim terminates

  var scanner = Scanner.new(source, base_mode), tokens = List<Token<Int, Refused>>()
  while scanner.next((edit cursor) => play(edit cursor, turns[cursor.start])) is some(token) {
    invariant every done in tokens {
      done.span.start < source.size and follows(done, turns[done.span.start], source)
    }

    // The scanner's stack is the plain one after every token, and not only at the end.
    invariant scanner.open_modes == left_open(tokens, turns)
    decreases source.size - scanner.offset

    tokens.push(token)
  }

  Scan { tokens, unclosed: scanner.open_modes }
}

spec fn is_report_of(scan: Scan<Int, Int, Refused>, source: [u8], turns: [Turn]) -> Bool {
  scan.unclosed == left_open(scan.tokens, turns) and every token in scan.tokens {
    turns.get(token.span.start) is some(turn) and follows(token, turn, source)
  }
}

// The modes that are open after these tokens.
spec fn left_open(tokens: [Token<Int, Refused>], turns: [Turn]) -> [OpenMode<Int>] {
  last = tokens.last() else return []
  before = left_open(tokens[..tokens.size - 1], turns)
  if turns.get(last.span.start) is some(turn) { open_after(before, last, turn) } else { before }
}

// Whether a token ends where README.md's table says for this turn, and has the outcome given there.
spec fn follows(token: Token<Int, Refused>, turn: Turn, source: [u8]) -> Bool {
  start = token.span.start
  if start >= source.size { return false }
  has_consumed = turn.size > 0 and source.is_boundary(start + turn.size)
  token.span.end == start + if has_consumed { turn.size } else { utf8_width(source[start]) }
    and match token.outcome {
      :ok(kind) => kind == turn.code and has_consumed and not turn.should_fail
      :failed(problem) => problem.code == turn.code and turn.should_fail
      :stalled => not has_consumed and not turn.should_fail
    }
}

// The modes that are open once this token is done.
spec fn open_after(
  open: [OpenMode<Int>],
  token: Token<Int, Refused>,
  turn: Turn,
) -> [OpenMode<Int>] {
  if token.outcome is :stalled { open } else { stack_after(open, turn.moves, token.span) }
}

spec fn stack_after(start: [OpenMode<Int>], moves: [Move], opened_by: Span) -> [OpenMode<Int>] {
  last = moves.last() else return start
  before = stack_after(start, moves[..moves.size - 1], opened_by)
  match last {
    :push(mode) => before + [OpenMode { mode, opened_by }]
    :pop => before[..max(before.size - 1, 0)]
  }
}
