// A whole source's tokens, indexed so that a reader can move among them in constant time.

must only panic explicitly

import ./cursor { Cursor, OpenMode }
import ./scanner { Scanner }
import ./span { Span }
import ./token { Token }

// A stream never changes. A place in it is the number of tokens before that place, trivia included.
pub type Stream<Mode: Owned, Kind: Owned, Problem: Owned> {
  pub readonly source: Str,
  pub readonly tokens: List<Token<Kind, Problem>>,
  pub readonly unclosed: List<OpenMode<Mode>>,

  // The index of each token that isn't trivia, and for each place, how many of those are before it.
  significant: List<Size>,
  ranks: List<Size>,
}

pub fn Stream.new<Mode: Owned + Copy, Kind: Owned, Problem: Owned>(
  source: Str,
  take base_mode: Mode,
  recognize: fn(edit Cursor<Mode>) -> Kind fails Problem,
  is_trivia: fn(Kind) -> Bool,
) -> Stream<Mode, Kind, Problem> {
  from source

  var scanner = Scanner.new(source, base_mode), tokens = List<Token<Kind, Problem>>()
  while scanner.next(recognize) is some(token) { tokens.push(token) }

  var significant = List<Size>(), ranks: List<Size> = [0]
  for index, token in tokens {
    if not (token.kind() is some(kind) and is_trivia(kind)) { significant.push(index) }
    ranks.push(significant.size)
  }

  Stream { source, tokens, unclosed: scanner.open_modes, significant, ranks }
}

// Returns the byte offset of a place.
pub fn Stream.offset(self, place: Size) -> Size {
  require place <= @tokens.size

  if place == 0 { 0 } else { @tokens[place - 1].span.end }
}

// Returns the index of the next token that isn't trivia, or of the one that's `ahead` of those
// further on. If there's none, it returns the number of tokens.
pub fn Stream.find_next(self, place: Size, ahead: Size = 0) -> Size {
  require place <= @tokens.size

  @significant.get(@ranks[place] + ahead) else @tokens.size
}

// Returns the span of the token at `index`, or an empty one at the source's end if there's none.
pub fn Stream.span_at(self, index: Size) -> Span {
  @tokens.get(index)?.span else Span { start: @source.size, end: @source.size }
}

// Returns true if the token at `index` is an error, or if there's none and a mode is unclosed.
pub fn Stream.has_mistake_at(self, index: Size) -> Bool {
  if @tokens.get(index) is some(token) { token.is_error() } else { not @unclosed.is_empty() }
}
