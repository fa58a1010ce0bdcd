// What a scanner produces.

must only panic explicitly

import ./span { Span }

// What the recognizer made of a piece of the source. A token is an error unless it's `ok`.
pub type Outcome<Kind: Owned, Problem: Owned> =
  | ok(Kind)         // It consumed the token's text, and returned this kind.
  | failed(Problem)  // It failed with this problem.
  | stalled          // It returned a kind, but consumed nothing.

// A piece of the source that's never empty. `text` borrows the source.
pub data Token<Kind: Owned, Problem: Owned> {
  outcome: Outcome<Kind, Problem>,
  text: Str,
  span: Span,
}

pub fn Token.is_error(self) -> Bool {
  claim result == (@outcome is :failed(_) | :stalled)

  @outcome is not :ok(_)
}

// Returns none for an error token.
pub fn Token.kind(self) -> read Kind? {
  claim (result is none) == @is_error()
  claim if @outcome is :ok(kind) { identical(result, some(kind)) }

  if @outcome is :ok(kind) { kind } else { none }
}

// Whether the token covers one or more whole characters of `source`, and has those as its text.
pub spec fn Token.is_piece_of(self, source: Str) -> Bool {
  @span.start < @span.end
    and source.is_boundary(@span.start)
    and source.is_boundary(@span.end)
    and @text.bytes == source.bytes[@span.start..@span.end]
}

// Whether one of these tokens has exactly this span, and isn't stalled.
pub spec fn has_unstalled_token<Kind: Owned, Problem: Owned>(
  tokens: [Token<Kind, Problem>],
  span: Span,
) -> Bool {
  any token in tokens { token.span == span and token.outcome is not :stalled }
}
