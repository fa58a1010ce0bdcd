// When a mode holds a Text, what `rest()`, `lexeme()` and a Scanner's `peek` return can't be kept
// across a change. These are the ways round that README.md gives, and neither copies the source.
import lexkit { Cursor, Scanner }

type Mode = top | heredoc(Text)
type Kind = open | body | close
type Problem = no_tag

const capitals = ascii_set_where(c => c is 'A'..='Z')

// A word in capitals opens a heredoc, and the same word closes it.
fn recognize(edit cursor: Cursor<Mode>) -> Kind fails Problem {
  if copy cursor.mode() is :heredoc(tag) {
    if cursor.eat_until(tag) != "" { return :body }
    _ = cursor.eat(tag)
    _ = cursor.pop_mode()
    return :close
  }

  rest = cursor.source[cursor.offset..]
  size = rest.skip(0, capitals)
  if size == 0 { fail :no_tag }
  _ = cursor.eat_bytes(size)
  cursor.push_mode(:heredoc(rest[..size]))
  :open
}

test "a slice of the source outlasts a change to the cursor" {
  scan = lexkit.scan("END é EN END", Mode.top, recognize)
  expect scan.tokens.map(token => token.text) == ["END", " é EN ", "END"]
  expect scan.is_clean()
}

test "a token from next outlasts later calls" {
  var scanner = Scanner<Mode>.new("A b A?", :top), texts = List<Str>()
  while scanner.peek(recognize) is some(peeked) and not peeked.is_error() {
    texts.push((try scanner.next(recognize)).text)
  }

  expect texts == ["A", " b ", "A"]
}
