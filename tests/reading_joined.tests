// A reader with one error token for each run of junk.
import lexkit { Cursor, Reader, Span }
import ./helpers { after_taking, described, listed, skip }
import ./junk_lexer { Junk, Kind, Mode, Problem, read_joined, recognize }

test "a run is one error when I look, complain, list and take" {
  var reader = after_taking(1, read_joined("a $$$ b"))
  expect reader.peek(0)?.span == Span { start: 2, end: 5 }
  expect reader.peek(1)?.span == Span { start: 6, end: 7 }
  expect reader.expect(kind => kind == :name, "X") is none and reader.offset() == 1
  expect listed(reader) == ["2-5 failed(unexpected)"]
  expect reader.show(reader.diagnostics()[0].span, "bad") == "1:3: bad\na $$$ b\n  ^^^"
  expect reader.take()?.text == "$$$" and reader.offset() == 5
}

test "a reader joins nothing unless I ask" {
  expect listed(Junk.new("??", :top, recognize, _ => false)) == ["0-1 stalled", "1-2 stalled"]
  expect listed(read_joined("??")) == ["0-2 stalled"]
}

test "a skip passes over runs, and the list has each once" {
  var reader = after_taking(1, read_joined("(a $$ (b) $$) (c"))
  expect described(reader.skip_mode()) == [
    "1-2 name", "2-3 spaces", "3-5 unexpected", "5-6 spaces", "6-7 open", "7-8 name", "8-9 close",
    "9-10 spaces", "10-12 unexpected", "12-13 close",
  ]

  expect listed(reader)
    == ["3-5 failed(unexpected)", "10-12 failed(unexpected)", "14-15 unclosed(round)"]
}

test "a run ends a skip if any part of it closes my mode, even if a later part opens another" {
  run = each(">$$", "$>$", "$$>", "><$", "$><", "<>>")
  source = "(a{run}b)c"
  var reader = after_taking(1, read_joined(source))
  expect skip(edit reader) == "a{run}"
}

test "a run that closes only what it opened doesn't end a skip" {
  var reader = after_taking(1, read_joined("(a<$>b)c"))
  expect skip(edit reader) == "a<$>b)"
}

test "after a run, the mode that's skipped is the innermost one that it left open" {
  var reader = after_taking(1, read_joined("$<<>$a)b"))
  expect skip(edit reader) == "a)"
}

test "a mode that's opened inside a run is listed after it, with its opener's span" {
  expect listed(read_joined("<$<"))
    == ["0-3 failed(unexpected)", "0-1 unclosed(round)", "2-3 unclosed(round)"]
}

fn stall(edit _cursor: Cursor<Mode>) -> Kind fails Problem { :name }

test "a recognizer that always stalls gives one error for each line, and none is trivia" {
  source = "ab\ncé"
  runs: List<Text> = ["0-3 stalled", "3-6 stalled"]
  expect described(lexkit.scan_joined(source, Mode.top, stall).tokens) == runs
  reader = Junk.new_joined(source, :top, stall, _ => true)
  expect listed(reader) == runs and reader.trivia().is_empty()
}
