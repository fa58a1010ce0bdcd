// A toolkit for hand-written lexers. You write a recognizer, which reads one token from a Cursor
// and returns its kind, and `scan` or a Scanner calls it until the source is used up. A Reader
// hands the tokens to a parser.

pub module

must only panic explicitly

import ./src/cursor
import ./src/diagnostic
import ./src/joining { is_fully_joined, join_errors }
import ./src/lines
import ./src/operators
import ./src/reader
import ./src/scanner
import ./src/scanning { scan_all }
import ./src/span
import ./src/tiling { is_tiling }
import ./src/token

pub type Cursor<Mode: Owned> = cursor.Cursor<Mode>
pub type OpenMode<Mode: Owned> = cursor.OpenMode<Mode>
pub type Span = span.Span
pub type Outcome<Kind: Owned, Problem: Owned> = token.Outcome<Kind, Problem>
pub type Token<Kind: Owned, Problem: Owned> = token.Token<Kind, Problem>
pub type Scanner<Mode: Owned> = scanner.Scanner<Mode>
pub type Scan<Mode: Owned, Kind: Owned, Problem: Owned> = scanning.Scan<Mode, Kind, Problem>
pub type Operators<Kind: Owned> = operators.Operators<Kind>
pub type Operator<Kind: Owned> = operators.Operator<Kind>
pub type OperatorError = operators.OperatorError
pub type LineIndex = lines.LineIndex
pub type Position = lines.Position

pub type Reader<Mode: Owned, Kind: Owned, Problem: Owned, Complaint: Owned> =
  reader.Reader<Mode, Kind, Problem, Complaint>

pub type Mark = reader.Mark
pub type MarkRefused = reader.MarkRefused

pub type Diagnostic<Mode: Owned, Problem: Owned, Complaint: Owned> =
  diagnostic.Diagnostic<Mode, Problem, Complaint>

pub type Cause<Mode: Owned, Problem: Owned, Complaint: Owned> =
  diagnostic.Cause<Mode, Problem, Complaint>

// Splits all of `source` into tokens. It never fails, since a failure of `recognize` becomes an
// error token, as Scanner.next describes. If your lexer has no modes, pass `()` for `base_mode`.
pub fn scan<Mode: Owned + Copy, Kind: Owned, Problem: Owned>(
  source: Str,
  take base_mode: Mode,
  recognize: fn(edit Cursor<Mode>) -> Kind fails Problem,
) -> Scan<Mode, Kind, Problem> {
  from source
  claim result.tokens.flat_map(token => token.text.bytes) == source.bytes
  claim is_tiling(result.tokens, source)

  // An unclosed mode is never blamed on a stalled token, or on a place that isn't a token.
  claim every open in result.unclosed { has_unstalled_token(result.tokens, open.opened_by) }

  scan_all(source, base_mode, recognize, (_, _) => {})
}

// Scans as `scan` does, and then makes one error token of each run of errors. An error is joined to
// the one just before it if both stalled, or both failed with equal problems, unless it starts a
// line. The unclosed modes are `scan`'s, so one that was opened inside a run has its part's span.
//
// This isn't an option of `scan`, since that would need every user's Problem to be Equal.
pub fn scan_joined<Mode: Owned + Copy, Kind: Owned, Problem: Owned + Equal>(
  source: Str,
  take base_mode: Mode,
  recognize: fn(edit Cursor<Mode>) -> Kind fails Problem,
) -> Scan<Mode, Kind, Problem> {
  from source
  claim is_tiling(result.tokens, source)
  claim is_fully_joined(result.tokens, source)

  Scan { tokens, unclosed } = take scan(source, base_mode, recognize)
  Scan { tokens: join_errors(source, tokens, (_, _) => {}), unclosed }
}

// The rest are for users' own claims, which can't import from src/.

// Where these tokens stop, which is where the next one has to start.
pub spec fn end_of<Kind: Owned, Problem: Owned>(tokens: [Token<Kind, Problem>]) -> Int {
  tiling.end_of(tokens)
}

// Whether one of these tokens has exactly this span, and isn't stalled.
pub spec fn has_unstalled_token<Kind: Owned, Problem: Owned>(
  tokens: [Token<Kind, Problem>],
  span: Span,
) -> Bool {
  token.has_unstalled_token(tokens, span)
}
