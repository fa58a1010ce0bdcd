// Compares the package with a plain model, under recognizers that do anything at all.
import lexkit { Cursor, OpenMode, Reader, Scan, Scanner, Span, Token }

type Move = eat | push(u8) | pop
data Turn { moves: List<Move>, should_fail: Bool }
data Refused { mode: u8 }

// Makes a turn's moves. Its kind, or its failure, says which mode that left it in.
fn play(edit cursor: Cursor<u8>, turn: Turn) -> u8 fails Refused {
  for move in turn.moves {
    match move {
      :eat => _ = cursor.eat_char()
      :push(mode) => cursor.push_mode(mode)
      :pop => _ = cursor.pop_mode()
    }
  }

  if turn.should_fail { fail Refused { mode: cursor.mode() } }
  cursor.mode()
}

fn turn_at(turns: [Turn], offset: Size) -> Turn {
  if turns.is_empty() { Turn { moves: [], should_fail: false } } else { turns[offset % turns.size] }
}

// Plays the turn for the offset that it's called at.
fn recognize(edit cursor: Cursor<u8>, turns: [Turn]) -> u8 fails Refused {
  play(edit cursor, turn_at(turns, cursor.start))
}

fn scan_with(source: Str, turns: [Turn]) -> Scan<u8, u8, Refused> {
  lexkit.scan(source, u8(0), (edit cursor) => recognize(edit cursor, turns))
}

data Piece { outcome: lexkit.Outcome<u8, Refused>, text: Text, span: Span }

// Keeps the characters that are left in a list, and copies the whole stack for each token.
fn model(source: Str, turns: [Turn]) -> (List<Piece>, List<OpenMode<u8>>) {
  var left = source.char_list(), start: Size = 0, pieces = List<Piece>()
  var open = List<OpenMode<u8>>()
  while not left.is_empty() {
    turn = turn_at(turns, start)
    eaten = min(turn.moves.count(move => move is :eat), left.size)
    var text = ""
    for _ in 0..max(eaten, 1) { text.push_char(left.remove(0)) }
    span = Span { start, end: start + text.size }

    var changed = open
    for move in turn.moves {
      if move is :push(mode) { changed.push(OpenMode { mode, opened_by: span }) }
      if move is :pop { _ = changed.pop() }
    }

    mode = changed.last()?.mode else 0
    if turn.should_fail {
      pieces.push(Piece { outcome: :failed(Refused { mode }), text, span })
      open = changed
    } else if eaten == 0 {
      pieces.push(Piece { outcome: :stalled, text, span })
    } else {
      pieces.push(Piece { outcome: :ok(mode), text, span })
      open = changed
    }

    start = span.end
  }

  (pieces, open)
}

fn pieces_of(tokens: [Token<u8, Refused>]) -> List<Piece> {
  tokens.map(token => Piece { outcome: token.outcome, text: token.text, span: token.span })
}

test "a scan agrees with the model" (source: Text, turns: List<Turn>) {
  result = scan_with(source, turns)
  (pieces, open) = model(source, turns)
  expect pieces_of(result.tokens) == pieces
  expect result.unclosed == open
  expect result.is_clean() == (open.is_empty() and pieces.all(piece => piece.outcome is :ok(_)))
  expect result.tokens.map(token => token.text).join("") == source
}

// Joins one pair at a time, from the end.
fn joined(source: Str, take parts: List<Piece>) -> List<Piece> {
  lines = lexkit.LineIndex.new(source)
  var pieces = parts
  for at in reverse 1..max(pieces.size, 1) {
    if pieces[at].outcome is :ok(_) or pieces[at].outcome != pieces[at - 1].outcome { continue }
    if lines.position(pieces[at].span.start).column == 1 { continue }
    second = pieces.remove(at)
    pieces[at - 1].text.add(second.text)
    pieces[at - 1].span.end = second.span.end
  }

  pieces
}

test "a scan and a reader that join errors agree with the model" (
  lines: List<Text>,
  turns: List<Turn>,
) {
  source = lines.join(each("\n", "\r\n", "\r"))
  result = lexkit.scan_joined(source, u8(0), (edit cursor) => recognize(edit cursor, turns))
  (parts, open) = model(source, turns)
  expect pieces_of(result.tokens) == joined(source, parts) and result.unclosed == open
  expect result.is_clean() == (open.is_empty() and parts.all(part => part.outcome is :ok(_)))

  reader = Reader<u8, u8, Refused, Int>.new_joined(
    source,
    0,
    (edit cursor) => recognize(edit cursor, turns),
    kind => kind == 0,
  )
  expect reader.tokens() == result.tokens
}

test "peeking, even with another recognizer, doesn't change what comes next" (
  source: Text,
  turns: List<Turn>,
  other: Turn,
) {
  result = scan_with(source, turns)
  var scanner = Scanner<u8>.new(source, 0)
  for token in result.tokens {
    turn = turn_at(turns, token.span.start)
    _ = scanner.peek((edit cursor) => play(edit cursor, other))
    expect scanner.peek((edit cursor) => play(edit cursor, turn)) == token
    expect scanner.next((edit cursor) => play(edit cursor, turn)) == token
  }

  expect scanner.is_at_end() and scanner.open_modes == result.unclosed
}
