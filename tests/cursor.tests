// Compares the cursor with a plain list of characters, as a recognizer meets it: after other
// tokens, inside a mode, and with any part of its own token consumed.
import lexkit { Cursor, LineIndex, Scanner }

// With so few letters, texts often match. They have every width, and two share their first bytes.
table Letter | char: Char {
  a          | 'a'
  line_feed  | '\n'
  cr         | '\r'
  e_acute    | 'é'
  knight     | '♞'
  rook       | '♜'
  smile      | '😀'
}

type Word = List<Letter> where it.size <= 3

type Step =
  | eat_char
  | eat_if(Word)
  | eat(Word)
  | eat_while(Word)
  | eat_while_not(Word)
  | eat_run
  | eat_until(Word)
  | eat_bytes(Few)

type Few = Size where it <= 8
type Problem = impossible

const run_chars = ascii_set("a\n")

fn chars_of(letters: [Letter]) -> List<Char> { letters.map(letter => letter.char) }

fn text_of(chars: [Char]) -> Text {
  var text = ""
  for char in chars { text.push_char(char) }
  text
}

fn begins(chars: [Char], word: Word) -> Bool { chars.first_items(word.size) == chars_of(word) }

// Returns how many of the characters that are left a step should consume.
fn model(left: [Char], step: Step) -> Size {
  count = match step {
    :eat_char => min(left.size, 1)
    :eat_if(word) => left.first_items(1).count(char => chars_of(word).has(char))
    :eat(word) => if begins(left, word) { word.size } else { 0 }
    :eat_while(word) => left.find_where(char => not chars_of(word).has(char)) else left.size
    :eat_while_not(word) => left.find_where(char => chars_of(word).has(char)) else left.size
    :eat_run => left.find_where(char => char is not 'a' | '\n') else left.size
    :eat_until(word) => counts(left).first_where(n => begins(left[n..], word)) else left.size
    :eat_bytes(size) => counts(left).first_where(n => text_of(left[..n]).size == size) else 0
  }

  Size(count)
}

fn counts(chars: [Char]) -> List<Int> { List.filled_by(chars.size + 1, n => n) }

// Takes a step, and returns what the cursor says that it consumed.
fn take_step(edit cursor: Cursor<Int>, step: Step) -> Text {
  match step {
    :eat_char => text_or_empty(cursor.eat_char())
    :eat_if(word) => text_or_empty(cursor.eat_if(char => chars_of(word).has(char)))
    :eat(word) => if cursor.eat(text_of(chars_of(word))) { text_of(chars_of(word)) } else { "" }
    :eat_while(word) => cursor.eat_while(char => chars_of(word).has(char))
    :eat_while_not(word) => cursor.eat_while(char => not chars_of(word).has(char))
    :eat_run => cursor.eat_run(run_chars)
    :eat_until(word) => cursor.eat_until(text_of(chars_of(word)))
    :eat_bytes(size) => cursor.eat_bytes(size) else ""
  }
}

fn text_or_empty(char: Char?) -> Text {
  if char is some(found) { text_of([found]) } else { "" }
}

// Checks all that can be seen from a cursor whose token has the characters from `start` to `at`.
fn expect_view(cursor: Cursor<Int>, chars: [Char], start: Size, at: Size, probe: Word) {
  left = chars[at..]
  expect cursor.lexeme() == text_of(chars[start..at]) and cursor.rest() == text_of(left)
  expect cursor.is_at_end() == left.is_empty()
  for ahead in 0..=left.size { expect cursor.peek(ahead) == left.get(ahead) }

  expect cursor.is_at(text_of(left.first_items(2)))
  expect cursor.is_at(text_of(chars_of(probe))) == begins(left, probe)

  column = LineIndex.new(cursor.source).position(cursor.offset).column
  expect cursor.is_at_line_start() == (at == 0 or chars[at - 1] == '\n')
  expect cursor.is_at_line_start() == (column == 1)
}

test "a cursor agrees with a list of characters" (
  first_token: Word,
  letters: List<Letter>,
  steps: List<Step>,
  probe: Word,
) {
  chars = chars_of(first_token + letters + [:a])
  source = text_of(chars)
  start = first_token.size
  var scanner = Scanner<Int>.new(source, 0)
  if start > 0 {
    _ = scanner.next<Bool, Problem>((edit cursor) => {
      cursor.push_mode(1)
      cursor.eat(text_of(chars[..start]))
    })
  }

  token = scanner.next<Size, Problem>((edit cursor) => {
    var at = start
    cursor.push_mode(2)
    expect_view(cursor, chars, start, at, probe)
    for step in steps {
      end = at + model(chars[at..], step)
      expect take_step(edit cursor, step) == text_of(chars[at..end])
      at = end
      expect_view(cursor, chars, start, at, probe)
      expect cursor.mode() == 2 and cursor.depth() == min(start, 1) + 1
    }

    at
  })

  expect token is not none
}
