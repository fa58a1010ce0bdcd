// Turns byte offsets into lines and columns, for messages.

must only panic explicitly

import ./excerpt { excerpt }
import ./span { Span }

// Both count from 1. A line ends at LF, so CR LF is one line break. A column is one Char, even if
// that's a tab.
pub data Position { line: Int, column: Int }

Position is Shown {
  fn text(self) -> Text { "{@line}:{@column}" }
}

// The index keeps the position of every 128th byte. An index of line starts, like the one in Stet's
// `scan`, would count the whole line for each lookup, which is quadratic on minified input.
const stride = 128

// Finds any offset's position in constant time. It borrows the source.
pub type LineIndex { internal readonly source: Str, checkpoints: List<Position> }
  claim @checkpoints.size == @source.size / stride + 1
  claim every block, position in @checkpoints {
    position.is_end_of(@source.bytes[..block * stride])
  }

pub fn LineIndex.new(source: Str) -> LineIndex {
  claim result.source == source

  var position = Position { line: 1, column: 1 }
  var checkpoints: List<Position> = [position]
  for block in 0..source.size / stride {
    position = advance(position, source, block * stride, (block + 1) * stride)
    checkpoints.push(position)
  }

  LineIndex { source, checkpoints }
}

// Returns the position of a span's start or end, or of any other offset between two characters.
pub fn LineIndex.position(self, offset: Size) -> Position {
  require @source.is_boundary(offset)
  claim result.is_end_of(@source.bytes[..offset])
  claim (result.column == 1) == (offset == 0 or @source[offset - 1] == '\n') by {
    lines_begin_with_a_char(@source, offset)
  }

  block = offset / stride
  advance(@checkpoints[block], @source, block * stride, offset)
}

// Returns three lines, with no LF after the last: "LINE:COLUMN: message", the line of source that
// `span` starts in, and a ^ under each terminal column of the span. Only 40 characters are shown on
// each side of the span's start. A control character of the source, other than a tab, is shown as
// U+FFFD.
pub fn LineIndex.show(self, span: Span, message: Str) -> Text {
  require span.start <= span.end, @source.is_boundary(span.start), @source.is_boundary(span.end)

  shown = excerpt(@source, span)
  "{@position(span.start)}: {message}\n{shown.line}\n{shown.pointer}"
}

// Moves the position of `start` on to `end`. Either may be inside a character, so this counts the
// bytes that begin one.
fn advance(position: Position, source: [u8], start: Size, end: Size) -> Position {
  require start <= end <= source.size
  proved require position.is_end_of(source[..start])
  claim result.is_end_of(source[..end])

  var line = position.line, column = position.column
  for at in start..end {
    byte = source[at]
    if byte == '\n' {
      line += 1
      column = 1
    } else if byte is not 128..=191 {
      column += 1
    }
  }

  Position { line, column }
}

// Whether this is the position just after `text`, counted from its beginning.
pub spec fn Position.is_end_of(self, text: [u8]) -> Bool {
  @line == 1 + text.count(byte => byte == '\n') and @column == 1 + chars_in_last_line(text)
}

spec fn chars_in_last_line(text: [u8]) -> Int {
  claim result >= 0

  if text.size == 0 or text[text.size - 1] == '\n' { return 0 }
  chars_in_last_line(text[..text.size - 1]) + if text.is_boundary(text.size - 1) { 1 } else { 0 }
}

// In valid text, a byte that follows a line feed always begins a character.
proof fn lines_begin_with_a_char(text: Str, end: Int) {
  require 0 <= end <= text.size
  decreases end
  claim end == 0 or text[end - 1] == '\n' or chars_in_last_line(text.bytes[..end]) > 0

  if end > 0 { lines_begin_with_a_char(text, end - 1) }
}
