// What a parser reads tokens with.

must only panic explicitly

import ./cursor { Cursor }
import ./stream { Stream }
import ./token { Token }

// A place among the tokens of a whole source. "The next token" always means the next one that isn't
// trivia.
pub type Reader<Mode: Owned, Kind: Owned, Problem: Owned> {
  stream: Stream<Mode, Kind, Problem>,
  // How many tokens have been taken, trivia included.
  place: Size = 0,
}

// Scans all of `source`, as `scan` does, and starts before its first token. `is_trivia` is asked
// once about each good token. An error token is never trivia.
pub fn Reader.new<Mode: Owned + Copy, Kind: Owned, Problem: Owned>(
  source: Str,
  take base_mode: Mode,
  recognize: fn(edit Cursor<Mode>) -> Kind fails Problem,
  is_trivia: fn(Kind) -> Bool,
) -> Reader<Mode, Kind, Problem> {
  from source

  Reader { stream: Stream.new(source, base_mode, recognize, is_trivia) }
}

// Returns all of the source's tokens, trivia included, wherever the reader is.
pub fn Reader.tokens(self) -> [Token<Kind, Problem>] { @stream.tokens }

// Returns the byte offset of the reader's place, which is the end of the last token that it took.
pub fn Reader.offset(self) -> Size { @stream.offset(@place) }

// Returns the next token, or the one that's `ahead` tokens after it. Returns none past the end.
pub fn Reader.peek(self, ahead: Size = 0) -> read Token<Kind, Problem>? {
  @stream.tokens.get(@stream.find_next(@place, ahead))
}

// Returns the trivia from here up to the next token, or up to the end.
pub fn Reader.trivia(self) -> [Token<Kind, Problem>] {
  @stream.tokens[@place..@stream.find_next(@place)]
}

// Takes the next token, even if it's an error, and passes the trivia before it. If there's no next
// token, it doesn't move.
pub fn Reader.take<Mode: Owned, Kind: Owned + Copy, Problem: Owned + Copy>(
  edit self,
) -> Token<Kind, Problem>? {
  next = @stream.find_next(@place)
  if next == @stream.tokens.size { return none }
  @place = next + 1
  @stream.tokens[next]
}

// Takes the next token if it's good and its kind passes the test. Otherwise it doesn't move.
pub fn Reader.take_if<Mode: Owned, Kind: Owned + Copy, Problem: Owned + Copy>(
  edit self,
  accepts: fn(Kind) -> Bool,
) -> Token<Kind, Problem>? {
  if @peek() is some(next) and next.kind() is some(kind) and accepts(kind) { @take() } else { none }
}
