// A function that takes a recognizer is only proved for those that it's given. So the laws give it
// one of two that stand for all of them:
// - `give` leaves any cursor at all, as a Reply says.
// - `play` keeps to the cursor's methods, as a Turn says, so that its modes can be followed.
// The two at the end, which fail with a View, let a law see what a recognizer sees.

part of proved

pub data Refused { code: Int }

// All that a scanner can see of one call: the cursor that it leaves, which may be any cursor on any
// source, and whether it returns or fails.
pub data Reply { cursor: Cursor<Int>, code: Int, should_fail: Bool }

fn give(edit cursor: Cursor<Int>, reply: Reply) -> Int fails Refused {
  from reply

  cursor = copy reply.cursor
  if reply.should_fail { fail Refused { code: reply.code } }
  reply.code
}

pub type Move = push(Int) | pop

// What a recognizer can do in one call by the cursor's methods: consume `size` bytes, which does
// nothing if they aren't whole characters, push and pop modes, and then return `code` or fail.
pub data Turn { size: Size, moves: List<Move>, code: Int, should_fail: Bool }

fn play(edit cursor: Cursor<Int>, turn: Turn) -> Int fails Refused {
  _ = cursor.eat_bytes(turn.size)
  make_moves(edit cursor, turn.moves)
  if turn.should_fail { fail Refused { code: turn.code } }
  turn.code
}

fn make_moves(edit cursor: Cursor<Int>, moves: [Move]) {
  claim cursor.offset == old cursor.offset and cursor.is_built_on(old cursor)

  // This is for any span, since a failure's token can cover a character that it didn't consume.
  claim every span: Span {
    cursor.open_modes(span) == stack_after((old cursor).open_modes(span), moves, span)
  }

  for done, move in moves {
    invariant every span: Span {
      cursor.open_modes(span) == stack_after((old cursor).open_modes(span), moves[..done], span)
    }

    match move {
      :push(mode) => cursor.push_mode(mode)
      :pop => _ = cursor.pop_mode()
    }
  }
}

// What a recognizer finds when it's called, and once it has closed some modes.
pub data View { source: Text, start: Size, offset: Size, mode: Int, depth: Int }

fn report_view(edit cursor: Cursor<Int>, pops: Size) -> Int fails View {
  close_modes(edit cursor, pops)
  fail View {
    source: cursor.source,
    start: cursor.start,
    offset: cursor.offset,
    mode: cursor.mode(),
    depth: cursor.depth(),
  }
}

fn close_modes(edit cursor: Cursor<Int>, pops: Size) {
  spec before = (old cursor).modes()

  claim cursor.is_in_place_of(old cursor)
  claim cursor.modes() == before[..max(before.size - pops, 0)]

  for done in 0..pops {
    invariant cursor.modes() == before[..max(before.size - done, 0)]

    _ = cursor.pop_mode()
  }
}

// Plays a turn as a failure, which says where it left the cursor.
fn fail_with_view(edit cursor: Cursor<Int>, turn: Turn) -> Int fails View {
  _ = cursor.eat_bytes(turn.size)
  make_moves(edit cursor, turn.moves)
  report_view(edit cursor, 0)
}
