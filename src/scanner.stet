// Runs a recognizer over a source, one token at a time.

must only panic explicitly

import ./cursor { Cursor, OpenMode }
import ./span { Span }
import ./token { Outcome, Token }

// A place between two tokens. A copy is independent, so it can look any number of tokens ahead.
// Making one copies every open mode.
pub type Scanner<Mode: Owned> {
  pub readonly source: Str,
  // The byte offset at which the next token starts.
  pub readonly offset: Size,
  // The mode that applies while no other is open.
  pub readonly base_mode: Mode,
  // The modes that are open, outermost first. At the end, these are the ones that never closed.
  pub readonly open_modes: List<OpenMode<Mode>>,
} where source.is_boundary(offset)

// All that one call of a recognizer decided. Nothing has changed until `next` applies it.
type Step<Mode: Owned, Kind: Owned, Problem: Owned> {
  outcome: Outcome<Kind, Problem>,
  end: Size,
  // How many of the open modes stay open, and the modes to open inside those.
  kept: Size,
  pushed: List<Mode> = [],
}

pub fn Scanner.new(source: Str, take base_mode: Mode) -> Scanner<Mode> {
  claim result.source == source and result.offset == 0
  claim identical(result.base_mode, old base_mode) and result.open_modes.is_empty()

  Scanner { source, offset: 0, base_mode, open_modes: [] }
}

pub fn Scanner.is_at_end(self) -> Bool { @offset == @source.size }

// Calls `recognize` once and returns the token, or returns none at the end without calling it.
//
// If it fails or consumes nothing, the token is an error, which covers what was consumed, or one
// character if nothing was. The modes are as it left them, even if it failed. But if it returns a
// kind and consumes nothing, the token is stalled, and the modes stay as they were.
pub fn Scanner.next<Mode: Owned, Kind: Owned, Problem: Owned>(
  edit self,
  recognize: fn(edit Cursor<Mode>) -> Kind fails Problem,
) -> Token<Kind, Problem>? {
  from self
  claim @source == old @source and identical(@base_mode, old @base_mode)
  claim (result is none) == (old @offset == @source.size)
  claim if result is some(token) {
    token.span.start == old @offset and token.span.end == @offset and token.is_piece_of(@source)
  } else {
    identical(self, old self)
  }

  claim if result is some(token) and token.outcome is :stalled {
    identical(@open_modes, old @open_modes)
  }

  claim if result is some(token) {
    every i, open in @open_modes {
      open.opened_by == token.span or identical((old @open_modes).get(i), some(open))
    }
  }

  if @is_at_end() { return none }
  Step { outcome, end, kept, pushed } = take @plan(recognize)
  span = Span { start: @offset, end }
  @open_modes.truncate(kept)
  open_all(edit @open_modes, pushed, span)
  @offset = end
  Token { outcome, text: @source[span.start..end], span }
}

// Returns the token that `next` would. It isn't cached, so `next` calls its recognizer again.
pub fn Scanner.peek<Mode: Owned, Kind: Owned, Problem: Owned>(
  self,
  recognize: fn(edit Cursor<Mode>) -> Kind fails Problem,
) -> Token<Kind, Problem>? {
  from self

  if @is_at_end() { return none }
  Step { outcome, end, .. } = take @plan(recognize)
  Token { outcome, text: @source[@offset..end], span: Span { start: @offset, end } }
}

fn Scanner.plan<Mode: Owned, Kind: Owned, Problem: Owned>(
  self,
  recognize: fn(edit Cursor<Mode>) -> Kind fails Problem,
) -> Step<Mode, Kind, Problem> {
  require not @is_at_end()
  claim @offset < result.end and @source.is_boundary(result.end)

  var cursor = Cursor.new(@source, @offset, @base_mode, @open_modes)
  outcome = Outcome<Kind, Problem>.ok(recognize(edit cursor)) catch problem { :failed(problem) }

  // A recognizer can assign to its cursor, so this doesn't assume that it's still on this source.
  has_advanced = cursor.offset > @offset and @source.is_boundary(cursor.offset)
  end = if has_advanced { cursor.offset } else { @end_of_char() }
  if outcome is :ok(_) and not has_advanced {
    return Step { outcome: :stalled, end, kept: @open_modes.size }
  }

  Step { outcome, end, kept: cursor.kept.size, pushed: take cursor.pushed }
}

fn Scanner.end_of_char(self) -> Size {
  var rest = @source[@offset..]
  _ = rest.next_char()
  @source.size - rest.size
}

fn open_all<Mode: Owned>(edit open: List<OpenMode<Mode>>, take modes: List<Mode>, opened_by: Span) {
  claim open.size == old open.size + old modes.size and identical(open[..old open.size], old open)
  claim every i, mode in old modes {
    identical(open[old open.size + i].mode, mode) and open[old open.size + i].opened_by == opened_by
  }

  for mode in take modes { open.push(OpenMode { mode, opened_by }) }
}
