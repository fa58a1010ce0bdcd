// Turns byte offsets into lines and columns, for messages.

must only panic explicitly

// Both count from 1. A line ends at LF, so CR LF is one line break. A column is one Char, even if
// that's a tab.
pub data Position { line: Int, column: Int }

Position is Shown {
  fn text(self) -> Text { "{@line}:{@column}" }
}

// The index keeps the position of every 128th byte. An index of line starts, like the one in Stet's
// `scan`, would count the whole line for each lookup, which is quadratic on minified input.
const stride = 128

// Finds any offset's position in constant time. It borrows the source.
pub type LineIndex { source: Str, checkpoints: List<Position> }
  claim @checkpoints.size == @source.size / stride + 1

pub fn LineIndex.new(source: Str) -> LineIndex {
  var position = Position { line: 1, column: 1 }
  var checkpoints: List<Position> = [position]
  for block in 0..source.size / stride {
    position = after(position, source.bytes[block * stride..(block + 1) * stride])
    checkpoints.push(position)
  }

  LineIndex { source, checkpoints }
}

// Returns the position of a span's start or end, or of any other offset between two characters.
pub fn LineIndex.position(self, offset: Size) -> Position {
  require @source.is_boundary(offset)

  block = offset / stride
  after(@checkpoints[block], @source.bytes[block * stride..offset])
}

// A block may begin or end inside a character, so this counts the bytes that start one.
fn after(start: Position, bytes: [u8]) -> Position {
  var line = start.line, column = start.column
  for byte in bytes {
    if byte == '\n' {
      line += 1
      column = 1
    } else if byte is not 128..=191 {
      column += 1
    }
  }

  Position { line, column }
}
