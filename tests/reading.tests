// Looking at a reader's tokens, and taking them.
import lexkit
import ./helpers { listed, span_of, spans_of }
import ./sums_lexer { Mode, Sums, read, recognize }

test "looking and taking pass over trivia, and stop at the end" {
  var reader = read(" a + b ")
  for ahead, span in ["1-2", "3-4", "5-6", "none"] { expect span_of(reader.peek(ahead)) == span }
  expect spans_of(reader.trivia()) == ["0-1"]
  expect reader.take_if(kind => kind == :plus) is none and reader.offset() == 0

  for span in ["1-2", "3-4", "5-6", "none"] { expect span_of(reader.take()) == span }
  expect spans_of(reader.trivia()) == ["6-7"] and reader.offset() == 6
  expect listed(reader).is_empty()
}

test "an empty source has no next token" {
  var reader = read("")
  expect reader.peek() is none and reader.take() is none and reader.trivia().is_empty()
}

test "looking as far as a Size can say gives none" {
  var reader = read("a b")
  _ = reader.take()
  expect reader.peek(1 << 56) is none
}

test "take_if takes a good token that passes, and never an error" {
  var reader = read(" a §")
  expect span_of(reader.take_if(kind => kind == :name)) == "1-2"
  expect reader.take_if(_ => true) is none and reader.offset() == 2
  expect span_of(reader.take()) == "3-5"
}

test "an error token isn't trivia, even if every kind is" {
  reader = Sums.new("a §+", :top, recognize, _ => true)
  expect spans_of(reader.trivia()) == ["0-1", "1-2"]
  expect span_of(reader.peek()) == "2-4" and reader.peek(1) is none
}

test "a byte order mark is an ordinary character" {
  source = "\u{feff}a"
  reader = read(source)
  expect spans_of(reader.tokens()) == ["0-3", "3-4"]
  expect reader.tokens().map(token => token.outcome) == [:failed(:unexpected), :ok(:name)]
  expect "{lexkit.LineIndex.new(source).position(3)}" == "1:2"
}

test "a reader has the tokens that a scan gives" (source: Text) {
  expect read(source).tokens() == lexkit.scan(source, Mode.top, recognize).tokens
}
