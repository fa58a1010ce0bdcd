// Laws about several calls. This file has no "pub module" line, so users can't import it.
//
// A function that takes a recognizer is only proved for those that it's given. So it's given one
// here that stands for all of them.
import ./lexkit { Cursor, LineIndex, OpenMode, Operators, Outcome, Scan, Scanner, Span, Token }

pub data Refused { code: Int }

// All that a scanner can see of one call: the cursor that it leaves, which may be any cursor on any
// source, and whether it returns or fails.
pub data Reply { cursor: Cursor<Int>, code: Int, should_fail: Bool }

fn give(edit cursor: Cursor<Int>, reply: Reply) -> Int fails Refused {
  from reply

  cursor = copy reply.cursor
  if reply.should_fail { fail Refused { code: reply.code } }
  reply.code
}

pub fn scan_with_any_replies(source: Str, replies: [Reply]) -> Scan<Int, Int, Refused> {
  require replies.size == source.size
  claim never panics
  claim terminates

  lexkit.scan(source, 0, (edit cursor) => give(edit cursor, replies[cursor.start]))
}

// A call is an error exactly if it fails or consumes nothing. Its token covers what it consumed, or
// else one character.
pub fn errors_become_tokens(edit scanner: Scanner<Int>, reply: Reply) -> Token<Int, Refused>? {
  require not scanner.is_at_end()
  spec start = old scanner.offset
  spec end = reply.cursor.offset
  spec has_consumed = end > start and (old scanner).source.is_boundary(end)

  claim result is some(token)
    and if reply.should_fail {
      token.outcome == :failed(Refused { code: reply.code })
    } else if has_consumed {
      token.outcome == :ok(reply.code)
    } else {
      token.outcome == :stalled
    }

  claim scanner.offset == if has_consumed { end } else { start + utf8_width(scanner.source[start]) }

  scanner.next((edit cursor) => give(edit cursor, reply))
}

// Peeking only reads its scanner, and returns the token that comes next.
pub fn peek_shows_next(scanner: Scanner<Int>, reply: Reply) -> Bool {
  claim result

  var ahead = copy scanner
  peeked = scanner.peek((edit cursor) => give(edit cursor, reply))
  peeked == ahead.next((edit cursor) => give(edit cursor, reply))
}

pub type Move = push(Int) | pop

// After a good token, the modes that are open are those of a plain stack that made the same moves.
pub fn modes_are_a_stack(edit scanner: Scanner<Int>, moves: [Move]) {
  require not scanner.is_at_end()
  claim modes_of(scanner.open_modes) == stack_after(modes_of(old scanner.open_modes), moves)

  _ = scanner.next((edit cursor) => make_moves(edit cursor, moves))
}

fn make_moves(edit cursor: Cursor<Int>, moves: [Move]) -> Int fails Refused {
  require not cursor.is_at_end()

  _ = cursor.eat_char()
  for done, move in moves {
    invariant cursor.modes() == stack_after((old cursor).modes(), moves[..done])
    invariant cursor.is_built_on(old cursor) and cursor.offset > old cursor.offset

    match move {
      :push(mode) => cursor.push_mode(mode)
      :pop => _ = cursor.pop_mode()
    }
  }

  0
}

spec fn modes_of(open: [OpenMode<Int>]) -> [Int] { open.map(each => each.mode) }

spec fn stack_after(start: [Int], moves: [Move]) -> [Int] {
  last = moves.last() else return start
  before = stack_after(start, moves[..moves.size - 1])
  match last {
    :push(mode) => before + [mode]
    :pop => before[..max(before.size - 1, 0)]
  }
}

// Two tables with the same entries give the same match, whatever order those were added in.
pub fn order_is_ignored(a: [(Str, Int)], b: [(Str, Int)], text: Str) -> Bool {
  proved require is_permutation(a, b)
  claim if succeeds { result }

  Operators.of(a).longest_match(text) == Operators.of(b).longest_match(text)
}

// A cursor is at the start of a line exactly where a LineIndex gives column 1.
pub fn line_starts_agree(cursor: Cursor<Int>) -> Bool {
  claim result

  cursor.is_at_line_start() == (LineIndex.new(cursor.source).position(cursor.offset).column == 1)
}
