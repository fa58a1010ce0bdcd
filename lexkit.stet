// A toolkit for hand-written lexers.

pub module

import ./src/cursor

pub type Cursor = cursor.Cursor
