// Laws about several calls. This file has no "pub module" line, so users can't import it.
//
// A function that takes a recognizer is only proved for those that it's given. So it's given one
// here that stands for all of them.
import ./lexkit {
  Cursor, Diagnostic, LineIndex, Mark, OpenMode, Operators, Outcome, Reader, Scan, Scanner, Span,
  Token,
}
import ./src/cursor { has_char }
import ./src/joining { join_errors }
import ./src/nesting { NestedScan }
import ./src/tiling { end_of, is_tiling_up_to }

pub data Refused { code: Int }

// All that a scanner can see of one call: the cursor that it leaves, which may be any cursor on any
// source, and whether it returns or fails.
pub data Reply { cursor: Cursor<Int>, code: Int, should_fail: Bool }

fn give(edit cursor: Cursor<Int>, reply: Reply) -> Int fails Refused {
  from reply

  cursor = copy reply.cursor
  if reply.should_fail { fail Refused { code: reply.code } }
  reply.code
}

pub fn scan_with_any_replies(source: Str, replies: [Reply]) -> Scan<Int, Int, Refused> {
  require replies.size == source.size
  claim never panics
  claim terminates

  lexkit.scan(source, 0, (edit cursor) => give(edit cursor, replies[cursor.start]))
}

// A call is an error exactly if it fails or consumes nothing. Its token covers what it consumed, or
// else one character.
pub fn errors_become_tokens(edit scanner: Scanner<Int>, reply: Reply) -> Token<Int, Refused>? {
  require not scanner.is_at_end()
  spec start = old scanner.offset
  spec end = reply.cursor.offset
  spec has_consumed = end > start and (old scanner).source.is_boundary(end)

  claim result is some(token)
    and if reply.should_fail {
      token.outcome == :failed(Refused { code: reply.code })
    } else if has_consumed {
      token.outcome == :ok(reply.code)
    } else {
      token.outcome == :stalled
    }

  claim scanner.offset == if has_consumed { end } else { start + utf8_width(scanner.source[start]) }

  scanner.next((edit cursor) => give(edit cursor, reply))
}

// Peeking only reads its scanner, and returns the token that comes next.
pub fn peek_shows_next(scanner: Scanner<Int>, reply: Reply) -> Bool {
  claim result

  var ahead = copy scanner
  peeked = scanner.peek((edit cursor) => give(edit cursor, reply))
  peeked == ahead.next((edit cursor) => give(edit cursor, reply))
}

// What a recognizer finds when it's called, and once it has closed some modes.
pub data View { source: Text, start: Size, offset: Size, mode: Int, depth: Int }

fn report_view(edit cursor: Cursor<Int>, pops: Size) -> Int fails View {
  close_modes(edit cursor, pops)
  fail View {
    source: cursor.source,
    start: cursor.start,
    offset: cursor.offset,
    mode: cursor.mode(),
    depth: cursor.depth(),
  }
}

fn close_modes(edit cursor: Cursor<Int>, pops: Size) {
  spec before = (old cursor).modes()

  claim cursor.is_in_place_of(old cursor)
  claim cursor.modes() == before[..max(before.size - pops, 0)]

  for done in 0..pops {
    invariant cursor.modes() == before[..max(before.size - done, 0)]

    _ = cursor.pop_mode()
  }
}

// Both `peek` and `next` call their recognizer at the scanner's place, and in its innermost mode.
// Under that it finds each of the scanner's other modes in turn, and then the base mode.
pub fn recognizers_start_at_the_scanner(scanner: Scanner<Int>, pops: Size) -> Bool {
  require not scanner.is_at_end()
  claim result

  depth = max(scanner.open_modes.size - pops, 0)
  expected = Outcome<Int, View>.failed(View {
    source: scanner.source,
    start: scanner.offset,
    offset: scanner.offset,
    mode: if depth == 0 { scanner.base_mode } else { scanner.open_modes[depth - 1].mode },
    depth,
  })

  var ahead = copy scanner
  scanner.peek((edit cursor) => report_view(edit cursor, pops))?.outcome == expected
    and ahead.next((edit cursor) => report_view(edit cursor, pops))?.outcome == expected
}

pub type Move = push(Int) | pop

// What a recognizer can do in one call by the cursor's methods: consume `size` bytes, which does
// nothing if they aren't whole characters, push and pop modes, and then return `code` or fail.
pub data Turn { size: Size, moves: List<Move>, code: Int, should_fail: Bool }

fn play(edit cursor: Cursor<Int>, turn: Turn) -> Int fails Refused {
  _ = cursor.eat_bytes(turn.size)
  make_moves(edit cursor, turn.moves)
  if turn.should_fail { fail Refused { code: turn.code } }
  turn.code
}

fn make_moves(edit cursor: Cursor<Int>, moves: [Move]) {
  claim cursor.offset == old cursor.offset and cursor.is_built_on(old cursor)

  // This is for any span, since a failure's token can cover a character that it didn't consume.
  claim every span: Span {
    cursor.open_modes(span) == stack_after((old cursor).open_modes(span), moves, span)
  }

  for done, move in moves {
    invariant every span: Span {
      cursor.open_modes(span) == stack_after((old cursor).open_modes(span), moves[..done], span)
    }

    match move {
      :push(mode) => cursor.push_mode(mode)
      :pop => _ = cursor.pop_mode()
    }
  }
}

// After a good token or a failure, the modes that are open are those of a plain stack that made the
// same moves, and each has the span of the token that pushed it. A stalled token changes none.
pub fn modes_are_a_stack(edit scanner: Scanner<Int>, turn: Turn) -> Token<Int, Refused>? {
  require not scanner.is_at_end()
  claim result is some(token) and follows(token, turn, scanner.source)
  claim if result is some(token) {
    scanner.open_modes == open_after(old scanner.open_modes, token, turn)
  }

  scanner.next((edit cursor) => play(edit cursor, turn))
}

// The same for a whole scan, whose recognizer plays the turn for the offset that it's called at.
// Each token has its turn's outcome, and `unclosed` is all that a plain stack would have left.
pub fn scan_reports_everything(
  source: Str,
  base_mode: Int,
  turns: [Turn],
) -> Scan<Int, Int, Refused> {
  require turns.size == source.size
  claim is_report_of(result, source, turns)
  claim same as scan_by_steps

  lexkit.scan(source, base_mode, (edit cursor) => play(edit cursor, turns[cursor.start]))
}

// `scan`'s invariants can't mention the turns, so they're stated on this loop, which is proved to
// give the same result.
fn scan_by_steps(source: Str, base_mode: Int, turns: [Turn]) -> Scan<Int, Int, Refused> {
  require turns.size == source.size
  claim is_report_of(result, source, turns)
  claim never panics
  claim terminates

  var scanner = Scanner.new(source, base_mode), tokens = List<Token<Int, Refused>>()
  while scanner.next((edit cursor) => play(edit cursor, turns[cursor.start])) is some(token) {
    invariant every done in tokens {
      done.span.start < source.size and follows(done, turns[done.span.start], source)
    }

    // The scanner's stack is the plain one after every token, and not only at the end.
    invariant scanner.open_modes == left_open(tokens, turns)
    decreases source.size - scanner.offset

    tokens.push(token)
  }

  Scan { tokens, unclosed: scanner.open_modes }
}

spec fn is_report_of(scan: Scan<Int, Int, Refused>, source: [u8], turns: [Turn]) -> Bool {
  scan.unclosed == left_open(scan.tokens, turns) and every token in scan.tokens {
    turns.get(token.span.start) is some(turn) and follows(token, turn, source)
  }
}

// The modes that are open after these tokens.
spec fn left_open(tokens: [Token<Int, Refused>], turns: [Turn]) -> [OpenMode<Int>] {
  last = tokens.last() else return []
  before = left_open(tokens[..tokens.size - 1], turns)
  if turns.get(last.span.start) is some(turn) { open_after(before, last, turn) } else { before }
}

// Whether a token ends where README.md's table says for this turn, and has the outcome given there.
spec fn follows(token: Token<Int, Refused>, turn: Turn, source: [u8]) -> Bool {
  start = token.span.start
  if start >= source.size { return false }
  has_consumed = turn.size > 0 and source.is_boundary(start + turn.size)
  token.span.end == start + if has_consumed { turn.size } else { utf8_width(source[start]) }
    and match token.outcome {
      :ok(kind) => kind == turn.code and has_consumed and not turn.should_fail
      :failed(problem) => problem.code == turn.code and turn.should_fail
      :stalled => not has_consumed and not turn.should_fail
    }
}

// The modes that are open once this token is done.
spec fn open_after(
  open: [OpenMode<Int>],
  token: Token<Int, Refused>,
  turn: Turn,
) -> [OpenMode<Int>] {
  if token.outcome is :stalled { open } else { stack_after(open, turn.moves, token.span) }
}

spec fn stack_after(start: [OpenMode<Int>], moves: [Move], opened_by: Span) -> [OpenMode<Int>] {
  last = moves.last() else return start
  before = stack_after(start, moves[..moves.size - 1], opened_by)
  match last {
    :push(mode) => before + [OpenMode { mode, opened_by }]
    :pop => before[..max(before.size - 1, 0)]
  }
}

// Plays a turn as a failure, which says where it left the cursor.
fn fail_with_view(edit cursor: Cursor<Int>, turn: Turn) -> Int fails View {
  _ = cursor.eat_bytes(turn.size)
  make_moves(edit cursor, turn.moves)
  report_view(edit cursor, 0)
}

// The text after a failure is never read in a mode that the recognizer had left. The next call
// starts in the mode, and at the depth, that the failing one ended in.
pub fn scanning_resumes_where_a_failure_ended(edit scanner: Scanner<Int>, turn: Turn) -> Bool {
  require not scanner.is_at_end()
  claim result

  failure = scanner.next((edit cursor) => fail_with_view(edit cursor, turn))?.outcome
  some(:failed(left)) = failure else return false
  if scanner.is_at_end() { return true }
  scanner.peek((edit cursor) => report_view(edit cursor, 0))?.outcome is some(:failed(found))
    and found.mode == left.mode
    and found.depth == left.depth
}

// Recovering never hides a mistake. If a call failed, the scan isn't clean, whatever became of the
// modes.
pub fn failures_are_never_clean(source: Str, turns: [Turn]) -> Bool {
  require turns.size == source.size
  claim result

  scan = scan_reports_everything(source, 0, turns)
  not scan.is_clean() or scan.tokens.all(token => not turns[token.span.start].should_fail)
}

// `scan_joined` is `scan` and then `join_errors`, so its unclosed modes are `scan`'s.
pub fn joining_follows_a_scan(
  source: Str,
  base_mode: Int,
  turns: [Turn],
) -> Scan<Int, Int, Refused> {
  require turns.size == source.size
  claim same as scan_then_join

  lexkit.scan_joined(source, base_mode, (edit cursor) => play(edit cursor, turns[cursor.start]))
}

fn scan_then_join(source: Str, base_mode: Int, turns: [Turn]) -> Scan<Int, Int, Refused> {
  require turns.size == source.size
  claim never panics
  claim terminates

  plain = lexkit.scan(source, base_mode, (edit cursor) => play(edit cursor, turns[cursor.start]))
  Scan { tokens: join_errors(source, plain.tokens, (_, _) => {}), unclosed: plain.unclosed }
}

// Joining never hides a mistake or makes one up. Every byte is in a token with the outcome that it
// had without joining.
pub fn joining_keeps_each_outcome(
  source: Str,
  parts: List<Token<Int, Refused>>,
) -> List<Token<Int, Refused>> {
  proved require is_tiling_up_to(parts, source, end_of(parts))
  claim is_tiling_up_to(result, source, end_of(parts))
  claim every offset: Int {
    every token in result {
      every part in parts {
        if covers(token, offset) and covers(part, offset) { token.outcome == part.outcome }
      }
    }
  }

  join_errors(source, parts, (_, _) => {})
}

spec fn covers(token: Token<Int, Refused>, offset: Int) -> Bool {
  token.span.start <= offset < token.span.end
}

// Two tables with the same entries give the same match, whatever order those were added in.
pub fn order_is_ignored(a: [(Str, Int)], b: [(Str, Int)], text: Str) -> Bool {
  proved require is_permutation(a, b)
  claim if succeeds { result }

  Operators.of(a).longest_match(text) == Operators.of(b).longest_match(text)
}

// A cursor is at the start of a line exactly where a LineIndex gives column 1.
pub fn line_starts_agree(cursor: Cursor<Int>) -> Bool {
  claim result

  cursor.is_at_line_start() == (LineIndex.new(cursor.source).position(cursor.offset).column == 1)
}

// eat_while consumes the characters that pass the test, up to the first that doesn't.
pub fn eat_while_takes_a_run(edit cursor: Cursor<Int>, accepts: fn(Char) -> Bool) -> Str {
  claim cursor.has_eaten(old cursor, result)
  claim every char: Char {
    if has_char(result, char) { accepts(char) }
  }

  claim if cursor.peek() is some(next) { not accepts(next) }

  cursor.eat_while(accepts)
}

// A reader's tokens and unclosed modes are those of a scan. It gets them from a NestedScan, which
// `Stream.new` claims to keep as it is.
pub fn readers_have_the_scans_tokens(
  source: Str,
  base_mode: Int,
  turns: [Turn],
) -> Scan<Int, Int, Refused> {
  require turns.size == source.size
  claim same as scan_by_steps

  scan = NestedScan.new(source, base_mode, (edit cursor) => play(edit cursor, turns[cursor.start]))
  Scan { tokens: scan.tokens, unclosed: scan.unclosed }
}

// Making a reader ends without a panic, whatever the recognizer does and whichever kinds are
// trivia.
pub fn read_with_any_replies(source: Str, replies: [Reply], trivia: [Int]) -> IntReader {
  require replies.size == source.size
  claim never panics
  claim terminates

  IntReader.new(
    source,
    0,
    (edit cursor) => give(edit cursor, replies[cursor.start]),
    kind => trivia.has(kind),
  )
}

// So does making one that joins errors.
pub fn join_with_any_replies(source: Str, replies: [Reply], trivia: [Int]) -> IntReader {
  require replies.size == source.size
  claim never panics
  claim terminates

  IntReader.new_joined(
    source,
    0,
    (edit cursor) => give(edit cursor, replies[cursor.start]),
    kind => trivia.has(kind),
  )
}

pub type IntReader = Reader<Int, Int, Refused, Int>

// Whatever a parser has done since it made a mark, short of going back past it, it can go back
// there. It has then taken the same tokens as it had, and the same complaints stand.
pub fn going_back_undoes_everything(edit reader: IntReader, earlier: IntReader) -> Bool {
  proved require reader.continues(earlier)
  claim result and reader.continues(earlier)
  claim reader.taken() == earlier.taken() and reader.standing() == earlier.standing()

  reader.go_back(earlier.mark()) catch _ { return false }
  true
}

// Each call but `go_back` continues the state before it, and so does any series of them.
pub proof fn continuing_is_transitive(first: IntReader, second: IntReader, third: IntReader) {
  require second.continues(first), third.continues(second)
  claim third.continues(first)
}

// Going back to one mark doesn't go back past any that was made before it.
pub fn earlier_marks_stay_good(edit reader: IntReader, first: IntReader, second: IntReader) {
  proved require second.continues(first), reader.continues(second)
  claim reader.continues(first)

  _ = going_back_undoes_everything(edit reader, second)
}

// Whatever the mark, and whoever made it, a complaint still stands if its token is still taken.
pub fn going_back_hides_nothing(edit reader: IntReader, mark: Mark) {
  claim every entry in (old reader).standing() {
    if reader.taken().any(token => token.span == entry.span) { reader.standing().has(entry) }
  }

  reader.go_back(mark) catch _ {}
}

// A parser that has complained is never told that all is well, even if its complaint was dropped.
// `later` is any state that it can reach without going back past the complaint.
pub fn complaints_are_never_silent(
  edit reader: IntReader,
  complaint: Int,
  later: IntReader,
) -> Bool {
  claim if later.continues(reader) { result }

  reader.complain(complaint)
  not later.diagnostics().is_empty()
}

// No token that the recognizer refused, and no unclosed mode, is missing from the list.
pub fn mistakes_are_never_hidden(reader: IntReader) -> List<Diagnostic<Int, Refused, Int>> {
  claim every token in reader.tokens() {
    if token.is_error() {
      result.any(entry => entry.span == token.span and entry.cause is :failed(_) | :stalled)
    }
  }

  reader.diagnostics()
}
