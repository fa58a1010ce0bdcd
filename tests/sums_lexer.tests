// The lexer that the reader's tests share.
import lexkit { Cursor, Reader }

pub type Mode = top | round | directive
pub type Kind = spaces | line_feed | name | plus | open | close | bar | hash
pub type Problem = unexpected
pub type Sums = Reader<Mode, Kind, Problem, Text>

const letters = ascii_set_where(c => c is 'a'..='z' | 'A'..='Z')

// ( and # push a mode. ) pops, | pops and pushes, ! pops and fails, and an LF pops a directive.
pub fn recognize(edit cursor: Cursor<Mode>) -> Kind fails Problem {
  if cursor.eat_run(" ") != "" { return :spaces }
  if cursor.eat_run(letters) != "" { return :name }
  char = cursor.eat_char() else fail :unexpected
  if char is ')' | '|' | '!' or (char == '\n' and cursor.mode() == :directive) {
    _ = cursor.pop_mode()
  }

  if char is '(' | '|' { cursor.push_mode(:round) }
  if char == '#' { cursor.push_mode(:directive) }
  match char {
    '\n' => :line_feed
    '+' => :plus
    '(' => :open
    ')' => :close
    '|' => :bar
    '#' => :hash
    else => fail :unexpected
  }
}

pub fn read(source: Str) -> Sums {
  Sums.new(source, :top, recognize, kind => kind is :spaces | :line_feed)
}
