// Recovering from a mistake by skipping the rest of a mode.
import lexkit { Cursor }
import ./helpers { after_taking, listed, skip, span_of, spans_of }
import ./sums_lexer { Kind, Mode, Problem, Sums, read, recognize }

test "a skip passes over nested modes and errors, and takes the closer" {
  var reader = after_taking(3, read("(a + + (b) é) c"))
  _ = reader.expect(kind => kind == :name, "X")
  expect spans_of(reader.skip_mode())
    == ["4-5", "5-6", "6-7", "7-8", "8-9", "9-10", "10-11", "11-13", "13-14"]
  expect span_of(reader.peek()) == "15-16"
  expect listed(reader) == ["5-6 X", "11-13 failed(unexpected)"]
}

test "a failure closes a mode, and so does a token that pops it and pushes another" {
  var reader = after_taking(1, read("(a|b!c d"))
  for text in ["a|", "b!", "c d", ""] { expect skip(edit reader) == text }
}

test "trivia can close a mode" {
  var reader = after_taking(1, read("#a\n b"))
  expect skip(edit reader) == "a\n"
  expect spans_of(reader.trivia()) == ["3-4"] and span_of(reader.peek()) == "4-5"
}

test "the mode that's skipped is the one at my place, and not the one at the next token" {
  var reader = after_taking(3, read("(#a\n b) c"))
  expect skip(edit reader) == "\n"
  expect skip(edit reader) == " b)"
}

test "a nested mode that's replaced doesn't end the skip" {
  var reader = after_taking(1, read("((a|b))c"))
  expect skip(edit reader) == "(a|b))"
}

test "if the mode never closes, a skip takes all the rest" {
  var reader = read("(a (b\n")
  reader.complain("X")
  _ = reader.take()
  expect spans_of(reader.skip_mode()) == ["1-2", "2-3", "3-4", "4-5", "5-6"]
  _ = reader.expect(kind => kind == :close, "Y")
  expect listed(reader) == ["0-1 unclosed(round)", "0-1 X", "3-4 unclosed(round)"]
}

test "going back undoes a skip and a complaint, and the list keeps the error" {
  var reader = read("a b § c")
  reader.complain("X")
  _ = reader.take()
  mark = reader.mark()
  reader.complain("Y")
  expect skip(edit reader) == " b § c"
  reader.go_back(mark)
  expect span_of(reader.peek()) == "2-3"
  expect listed(reader) == ["0-1 X", "4-6 failed(unexpected)"]
  reader.complain("Z")
  expect listed(reader) == ["0-1 X", "2-3 Z", "4-6 failed(unexpected)"]
}

// A ? pops but stalls, and a ; pops two modes.
fn with_odd_pops(edit cursor: Cursor<Mode>) -> Kind fails Problem {
  if cursor.peek() is not some('?' | ';') { return recognize(edit cursor) }
  _ = cursor.pop_mode()
  if cursor.eat(";") { _ = cursor.pop_mode() }
  :close
}

test "a stalled token closes nothing, and one token can close a nested mode and mine" {
  var reader = Sums.new("(?(;a", :top, with_odd_pops, _ => false)
  _ = reader.take()
  expect skip(edit reader) == "?(;"
}
