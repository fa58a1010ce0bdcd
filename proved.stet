// Laws about several calls, with a part in laws/ for each subject. laws/stand_ins.stet has the
// recognizers that they're proved for. This module has no "pub module" line, so users can't import
// it.

part laws/stand_ins, laws/scanning, laws/joining, laws/cursor, laws/operators, laws/reading

import ./lexkit {
  Cursor, Diagnostic, LineIndex, Mark, OpenMode, Operators, Outcome, Reader, Scan, Scanner, Span,
  Token,
}
import ./src/cursor { has_char }
import ./src/joining { join_errors }
import ./src/nesting { NestedScan }
import ./src/tiling { end_of, is_tiling_up_to }
