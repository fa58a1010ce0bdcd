// Turns a whole source into tokens. Plain scans and readers all come through here.

must only panic explicitly

import ./cursor { Cursor, OpenMode }
import ./scanner { Scanner }
import ./span { Span }
import ./tiling { are_in_order, is_tiling_up_to }
import ./token { Token, has_unstalled_token }

// A whole source, scanned.
pub data Scan<Mode: Owned, Kind: Owned, Problem: Owned> {
  tokens: List<Token<Kind, Problem>>,
  // The modes that were still open at the end, outermost first.
  unclosed: List<OpenMode<Mode>>,
}

// Returns true if no token is an error and no mode was left open.
pub fn Scan.is_clean(self) -> Bool {
  claim result == (@unclosed.size == 0 and every token in @tokens { token.outcome is :ok(_) })

  @unclosed.is_empty() and not @tokens.any(token => token.is_error())
}

// Scans all of `source`. It calls `on_token` with each token's span and the modes that it left
// open, for a caller that needs more than a Scan keeps.
pub fn scan_all<Mode: Owned + Copy, Kind: Owned, Problem: Owned>(
  source: Str,
  take base_mode: Mode,
  recognize: fn(edit Cursor<Mode>) -> Kind fails Problem,
  on_token: fn(Span, [OpenMode<Mode>]),
) -> Scan<Mode, Kind, Problem> {
  from source

  var scanner = Scanner.new(source, base_mode), tokens = List<Token<Kind, Problem>>()
  while scanner.next(recognize) is some(token) {
    invariant tokens.flat_map(done => done.text.bytes) == source.bytes[..scanner.offset]

    // Each token so far starts where the one before it ends.
    invariant is_tiling_up_to(tokens, source, scanner.offset) and are_in_order(tokens)

    // A stalled token opens no mode, and a mode keeps its span for as long as it's open.
    invariant every open in scanner.open_modes { has_unstalled_token(tokens, open.opened_by) }
    decreases source.size - scanner.offset

    on_token(token.span, scanner.open_modes)
    tokens.push(token)
  }

  Scan { tokens, unclosed: scanner.open_modes }
}
