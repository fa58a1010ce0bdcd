// The lexer that the tests of joining share.
import lexkit { Cursor, Reader }

pub type Mode = top | round
pub type Kind = spaces | name | open | close
pub type Problem = unexpected | unterminated
pub type Junk = Reader<Mode, Kind, Problem, Text>

const letters = ascii_set_where(c => c is 'a'..='z' | 'A'..='Z')

// " and @ consume text and fail, and ? stalls. < and > push and pop as ( and ) do, but are junk.
pub fn recognize(edit cursor: Cursor<Mode>) -> Kind fails Problem {
  if cursor.eat_run(" ") != "" { return :spaces }
  if cursor.eat_run(letters) != "" or cursor.is_at("?") { return :name }
  if cursor.peek() is some('(' | '<') { cursor.push_mode(:round) }
  if cursor.peek() is some(')' | '>') { _ = cursor.pop_mode() }
  if cursor.eat("(") { return :open }
  if cursor.eat(")") { return :close }
  if cursor.eat("\"") {
    _ = cursor.eat_until("\n")
    _ = cursor.eat("\n")
    fail :unterminated
  }

  if cursor.eat("@") { _ = cursor.eat_run(letters) }
  fail :unexpected
}

pub fn read_joined(source: Str) -> Junk {
  Junk.new_joined(source, :top, recognize, kind => kind == :spaces)
}
