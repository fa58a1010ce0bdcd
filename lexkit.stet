// A toolkit for hand-written lexers.

pub module

import ./src/cursor
import ./src/scanner
import ./src/span
import ./src/token

pub type Cursor<Mode: Owned> = cursor.Cursor<Mode>
pub type OpenMode<Mode: Owned> = cursor.OpenMode<Mode>
pub type Span = span.Span
pub type Outcome<Kind: Owned, Problem> = token.Outcome<Kind, Problem>
pub type Token<Kind: Owned, Problem> = token.Token<Kind, Problem>
pub type Scanner<Mode: Owned> = scanner.Scanner<Mode>
