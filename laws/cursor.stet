// Laws about the cursor.

part of proved

// A cursor is at the start of a line exactly where a LineIndex gives column 1.
pub fn line_starts_agree(cursor: Cursor<Int>) -> Bool {
  claim result

  cursor.is_at_line_start() == (LineIndex.new(cursor.source).position(cursor.offset).column == 1)
}

// eat_while consumes the characters that pass the test, up to the first that doesn't.
pub fn eat_while_takes_a_run(edit cursor: Cursor<Int>, accepts: fn(Char) -> Bool) -> Str {
  claim cursor.has_eaten(old cursor, result)
  claim every char: Char {
    if has_char(result, char) { accepts(char) }
  }

  claim if cursor.peek() is some(next) { not accepts(next) }

  cursor.eat_while(accepts)
}
