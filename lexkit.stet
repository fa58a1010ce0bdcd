// A toolkit for hand-written lexers.

pub module

import ./src/cursor
import ./src/span

pub type Cursor<Mode: Owned> = cursor.Cursor<Mode>
pub type OpenMode<Mode: Owned> = cursor.OpenMode<Mode>
pub type Span = span.Span
