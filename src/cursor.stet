// The cursor that a recognizer reads one token with.

must only panic explicitly

import ./operators { Operators }
import ./span { Span }

// A mode that has been pushed and not yet popped, with the span of the token that pushed it. If
// that's a failure that was joined into a run, it's the failure's own span.
pub data OpenMode<Mode: Owned> { mode: Mode, opened_by: Span }

// A place in the source, which only moves forward, and only by whole characters. The methods that
// begin with "eat" consume text, and leave the cursor where it was if they don't match.
//
// A cursor is a small value, so to backtrack, keep a copy of it and assign that back. That undoes
// changes of mode too.
pub type Cursor<Mode: Owned> {
  // The whole input, including what came before this token.
  pub readonly source: Str,
  // The byte offset at which this token starts.
  pub readonly start: Size,
  // The byte offset of the next character.
  pub readonly offset: Size,

  // The stack of modes is `base`, then `kept`, then `pushed`. The first two are borrowed from the
  // scanner, so that copying a cursor copies only the modes that this token has pushed.
  base: read Mode,
  internal readonly kept: [OpenMode<Mode>],
  internal pushed: List<Mode>,
}
  claim @start <= @offset and @source.is_boundary(@start) and @source.is_boundary(@offset)

internal fn Cursor.new(
  source: Str,
  start: Size,
  base: Mode,
  open: [OpenMode<Mode>],
) -> Cursor<Mode> {
  require source.is_boundary(start)

  Cursor { source, start, offset: start, base, kept: open, pushed: [] }
}

pub fn Cursor.is_at_end(self) -> Bool {
  claim result == (@peek() is none)

  @offset == @source.size
}

// Returns true at the start of the source, and just after a line feed.
pub fn Cursor.is_at_line_start(self) -> Bool {
  claim result == (@offset == 0 or appears_at(@source, "\n", @offset - 1))

  @offset == 0 or @source[@offset - 1] == '\n'
}

// Returns what has been consumed of this token.
pub fn Cursor.lexeme(self) -> Str {
  claim result.bytes == @source.bytes[@start..@offset]

  @source[@start..@offset]
}

// Returns all that hasn't been consumed.
pub fn Cursor.rest(self) -> Str {
  claim @source.bytes[..@offset] + result.bytes == @source.bytes

  @source[@offset..]
}

// Returns the next character, or the one that's `ahead` characters after it. It steps over those
// in between on each call, so to look past a long run, eat it from a copy of the cursor.
pub fn Cursor.peek(self, ahead: Size = 0) -> Char? {
  claim is_char_at(result, @source.bytes[@offset..], ahead)

  char_at(@rest(), ahead)
}

fn char_at(text: Str, index: Size) -> Char? {
  claim is_char_at(result, text, index)

  var rest = text
  for passed in 0..index {
    invariant passed <= utf8_chars(text).size and utf8_chars(rest) == utf8_chars(text)[passed..]

    _ = try rest.next_char()
  }

  rest.next_char()
}

// Returns true if `text` comes next.
pub fn Cursor.is_at(self, text: Str) -> Bool {
  claim result == appears_at(@source, text, @offset)

  @rest().starts_with(text)
}

// Consumes any one character. Returns none at the end.
pub fn Cursor.eat_char(edit self) -> Char? {
  claim result == (old self).peek() and @has_eaten_char(old self, result)

  @eat_if(_ => true)
}

// Consumes one character, if it passes the test.
pub fn Cursor.eat_if(edit self, accepts: fn(Char) -> Bool) -> Char? {
  claim result == if (old self).peek() is some(next) and accepts(next) { some(next) } else { none }
  claim @has_eaten_char(old self, result)

  var rest = @rest()
  char = try rest.next_char()
  if not accepts(char) { return none }
  @offset = @source.size - rest.size
  char
}

// Consumes `text`, if it comes next.
pub fn Cursor.eat(edit self, text: Str) -> Bool {
  claim result == (old self).is_at(text) and @has_eaten(old self, if result { text } else { "" })

  rest = @rest().strip_prefix(text) else return false
  @offset = @source.size - rest.size
  true
}

// Consumes characters for as long as they pass the test, and returns them.
//
// Its claims are in laws/cursor.stet. With them here, `stet add` can't prove eat_to's guard.
pub fn Cursor.eat_while(edit self, accepts: fn(Char) -> Bool) -> Str {
  var rest = @rest(), end = @offset
  while rest.next_char() is some(char) and accepts(char) {
    invariant @offset <= end and @source.is_boundary(end) and rest == @source[end..]

    // Every character of the run so far has passed the test.
    invariant every seen: Char {
      if has_char(@source.bytes[@offset..end], seen) { accepts(seen) }
    }

    proof one_more_char(@source, @offset, end)
    end = @source.size - rest.size
  }

  @eat_to(end)
}

// Consumes a run of ASCII characters, and returns it. This is faster than eat_while.
pub fn Cursor.eat_run(edit self, set: AsciiSet) -> Str {
  claim @has_eaten(old self, result)
  claim every byte in result.bytes { set.has(byte) }
  claim @is_at_end() or not set.has(@source[@offset])

  @eat_to(@source.skip(@offset, set))
}

// Consumes and returns all that comes before `stop`, or all the rest if there's no `stop`.
pub fn Cursor.eat_until(edit self, stop: Str) -> Str {
  from self
  claim @has_eaten(old self, result)
  claim every at in old @offset..@offset { not appears_at(@source, stop, at) }
  claim @is_at_end() or @is_at(stop)

  (before, _) = @rest().cut_text(stop)
  @eat_to(@offset + before.size)
}

// Consumes `size` bytes, for a token that other code has measured in rest(). Returns none if that
// would pass the end or split a character.
pub fn Cursor.eat_bytes(edit self, size: Size) -> Str? {
  claim (result is not none) == @source.is_boundary(old @offset + size)
  claim @has_eaten(old self, result else "") and if result is some(text) { text.size == size }

  if not @source.is_boundary(@offset + size) { return none }
  @eat_to(@offset + size)
}

// Consumes the longest operator that comes next, and returns its kind.
pub fn Cursor.eat_operator<Mode: Owned, Kind: Owned + Copy>(
  edit self,
  operators: Operators<Kind>,
) -> Kind? {
  claim if operators.longest_match((old self).rest()) is some(found) {
    identical(result, some(found.kind)) and @has_eaten(old self, found.spelling)
  } else {
    result is none and identical(self, old self)
  }

  operator = try operators.longest_match(@rest())
  _ = @eat_to(@offset + operator.spelling.size)
  operator.kind
}

fn Cursor.eat_to(edit self, end: Int) -> Str {
  require @offset <= end, @source.is_boundary(end)

  text = @source[@offset..end]
  @offset = end
  text
}

// Returns the innermost mode that's open, or the base mode if none is.
pub fn Cursor.mode(self) -> read Mode {
  claim identical(result, if @depth() == 0 { @base } else { @modes()[@depth() - 1] })

  if not @pushed.is_empty() { return @pushed[@pushed.size - 1] }
  if not @kept.is_empty() { return @kept[@kept.size - 1].mode }
  @base
}

// Returns how many modes are open. The base mode doesn't count.
pub fn Cursor.depth(self) -> Int {
  claim result == @modes().size

  @kept.size + @pushed.size
}

// Opens a mode inside the current one.
pub fn Cursor.push_mode(edit self, take mode: Mode) {
  claim identical(@modes(), (old self).modes() + [old mode]) and @is_in_place_of(old self)

  @pushed.push(mode)
}

// Closes the innermost mode. Returns false if none is open, since the base mode can't be closed.
pub fn Cursor.pop_mode(edit self) -> Bool {
  spec before = (old self).modes()

  claim result == (before.size > 0)
  claim identical(@modes(), before[..max(before.size - 1, 0)]) and @is_in_place_of(old self)

  if @pushed.pop() is not none { return true }
  if @kept.is_empty() { return false }
  @kept = @kept[..@kept.size - 1]
  true
}

// The modes that are open, outermost first.
pub spec fn Cursor.modes(self) -> [Mode] { @kept.map(open => open.mode) + @pushed }

// The same with their spans, if this cursor's token turns out to cover `span`.
pub spec fn Cursor.open_modes(self, span: Span) -> [OpenMode<Mode>] {
  @kept + @pushed.map(mode => OpenMode { mode, opened_by: span })
}

// Whether nothing but the open modes has changed since `earlier`.
pub spec fn Cursor.is_in_place_of(self, earlier: Cursor<Mode>) -> Bool {
  @source == earlier.source
    and @start == earlier.start
    and @offset == earlier.offset
    and identical(@base, earlier.base)
}

// Whether this cursor still borrows the same stack as `earlier`, or the outer part of it.
pub spec fn Cursor.is_built_on(self, earlier: Cursor<Mode>) -> Bool {
  @kept.size <= earlier.kept.size and identical(@kept, earlier.kept[..@kept.size])
}

// Whether this is what `text` has at `index`, counted in characters, or none if it's too short.
pub spec fn is_char_at(found: Char?, text: [u8], index: Int) -> Bool {
  chars = utf8_chars(text)
  if found is some(char) { chars.get(index) == Int(char) } else { index >= chars.size }
}

// Whether `char` is one of the characters of `text`.
pub spec fn has_char(text: [u8], char: Char) -> Bool { utf8_chars(text).has(Int(char)) }

// Whether `text` came next for `earlier`, and moving past it is all that has changed since.
pub spec fn Cursor.has_eaten(self, earlier: Cursor<Mode>, text: [u8]) -> Bool {
  appears_at(earlier.source, text, earlier.offset)
    and @offset == earlier.offset + text.size
    and @source == earlier.source
    and @start == earlier.start
    and identical(@base, earlier.base)
    and identical(@kept, earlier.kept)
    and identical(@pushed, earlier.pushed)
}

// The same for one character, or for nothing if there's none.
pub spec fn Cursor.has_eaten_char(self, earlier: Cursor<Mode>, eaten: Char?) -> Bool {
  @has_eaten(earlier, if eaten is some(char) { utf8_of(Int(char)) } else { [] })
}

// Extending text[start..end] over the next character adds just that one to its characters.
proof fn one_more_char(text: Str, start: Int, end: Int) {
  require start <= end < text.size, text.is_boundary(start), text.is_boundary(end)

  spec next = end + utf8_width(text[end])

  claim utf8_chars(text.bytes[start..next])
    == utf8_chars(text.bytes[start..end]) + [utf8_point(text.bytes[end..], 0)]

  utf8_part(text, start, end)
  utf8_chars_join(text.bytes[start..end], text.bytes[end..next])
}
