fn cursor_on(source: Str, start: Size = 0) -> Cursor<Int> { Cursor.new(source, start, 0, []) }

test "lookahead counts characters, and not bytes" {
  cursor = cursor_on("é♞😀x")
  expect cursor.peek() == 'é' and cursor.peek(1) == '♞' and cursor.peek(3) == 'x'
  expect cursor.peek(4) is none and cursor.peek(1 << 50) is none
  expect cursor.is_at("é♞") and not cursor.is_at("♞")
}

test "lookahead starts at the cursor once part of a token has been consumed" {
  var cursor = cursor_on("x é♞1", 2)
  expect cursor.eat("é")
  expect cursor.peek() == '♞' and cursor.peek(1) == '1' and cursor.peek(2) is none
  expect cursor.is_at("♞1") and not cursor.is_at(each("é", "x", "♞1 "))
}

test "peek sees the characters that eat_char then consumes" (source: Text) {
  first = cursor_on(source)
  var cursor = cursor_on(source)
  for ahead, char in source.char_list() {
    expect not cursor.is_at_end()
    expect first.peek(ahead) == char and cursor.eat_char() == char
  }

  expect cursor.is_at_end() and cursor.eat_char() is none and cursor.lexeme() == source
}

test "a helper that doesn't match consumes nothing" {
  var cursor = cursor_on("élan")
  expect not cursor.eat("élans") and not cursor.eat("e")
  expect cursor.eat_if(char => char.is_digit()) is none
  expect cursor.eat_while(char => char.is_digit()) == ""
  expect cursor.eat_run(ascii_set("elan")) == ""
  expect cursor.eat_until("é") == ""
  expect cursor.eat_bytes(1) is none and cursor.eat_bytes(6) is none
  expect cursor.offset == 0
}

test "each helper returns what it consumed" {
  var cursor = cursor_on("x = 12€€ /* a*b */!", 4)
  expect cursor.eat_run(ascii_set("0123456789")) == "12"
  expect cursor.eat_while(char => char == '€') == "€€"
  expect cursor.eat_if(char => char.is_space()) == ' '
  expect cursor.eat("/*")
  expect cursor.eat_until("*/") == " a*b "
  expect cursor.eat_bytes(2) == "*/"
  expect cursor.lexeme() == "12€€ /* a*b */" and cursor.rest() == "!"
}

test "eat_while goes on past any line break that its test accepts" {
  var cursor = cursor_on(" \n\r\n\r\tx\n")
  expect cursor.eat_while(char => char.is_space()) == " \n\r\n\r\t"
  expect cursor.eat_while(_ => true) == "x\n" and cursor.is_at_end()
}

test "a test that keeps count is asked once about each character, in order" {
  var cursor = cursor_on("aé♞😀x"), asked = ""
  expect cursor.eat_while(char => {
    asked.push_char(char)
    asked.char_count() <= 2
  }) == "aé"

  expect cursor.eat_if(char => {
    asked.push_char(char)
    true
  }) == '♞'

  expect asked == "aé♞♞"
}

test "eat_until takes the rest if its stop never comes" {
  var cursor = cursor_on("a*é")
  expect cursor.eat_until("*/") == "a*é" and cursor.is_at_end()
}

test "an empty text comes next everywhere" {
  var cursor = cursor_on(each("", "ab"))
  expect cursor.is_at("") and cursor.eat("") and cursor.eat_until("") == ""
  expect cursor.offset == 0
}

test "eat_operator consumes just the longest match" {
  operators = Operators<Int>.of([("-", 1), ("-→", 2)])
  var cursor = cursor_on("-→--x")
  for kind in [2, 1, 1] { expect cursor.eat_operator(operators) == kind }
  expect cursor.eat_operator(operators) is none and cursor.rest() == "x"
}

test "a line starts the source, and follows each line feed" {
  starts = [0, 1, 2, 3, 4].filter(at => cursor_on("a\r\nb", at).is_at_line_start())
  expect starts == [0, 3]
}

test "a line can start inside a token, but not after a lone CR" {
  var cursor = cursor_on("a\rb\n\né\r\n"), starts = List<Size>()
  while cursor.eat_char() is not none {
    if cursor.is_at_line_start() { starts.push(cursor.offset) }
  }

  expect starts == [4, 5, 9]
}

test "assigning a copy back undoes what was consumed and pushed" {
  var cursor = cursor_on("1..2")
  _ = cursor.eat_char()
  saved = cursor
  expect cursor.eat(".")
  cursor.push_mode(7)
  cursor = saved
  expect cursor.lexeme() == "1" and cursor.mode() == 0 and cursor.depth() == 0
}

type ModeStep = push(Text) | pop

test "the modes behave like a plain stack" (earlier: List<Text>, steps: List<ModeStep>) {
  base: Text = "base"
  open = earlier.map(mode => OpenMode { mode, opened_by: Span { start: 0, end: 1 } })
  var cursor = Cursor.new("ab", 1, base, open), model = earlier
  for step in steps {
    match step {
      :push(mode) => {
        cursor.push_mode(mode)
        model.push(mode)
      }
      :pop => expect cursor.pop_mode() == (model.pop() is not none)
    }

    expect cursor.mode() == (model.last() else base) and cursor.depth() == model.size
  }
}
