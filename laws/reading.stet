// Laws about a reader's tokens, its marks and its list.

part of proved

pub type IntReader = Reader<Int, Int, Refused, Int>

// A reader's tokens and unclosed modes are those of a scan. It gets them from a NestedScan, which
// `Stream.new` claims to keep as it is.
pub fn readers_have_the_scans_tokens(
  source: Str,
  base_mode: Int,
  turns: [Turn],
) -> Scan<Int, Int, Refused> {
  require turns.size == source.size
  claim same as scan_by_steps

  scan = NestedScan.new(source, base_mode, (edit cursor) => play(edit cursor, turns[cursor.start]))
  Scan { tokens: scan.tokens, unclosed: scan.unclosed }
}

// Making a reader ends without a panic, whatever the recognizer does and whichever kinds are
// trivia.
pub fn read_with_any_replies(source: Str, replies: [Reply], trivia: [Int]) -> IntReader {
  require replies.size == source.size
  claim never panics
  claim terminates

  IntReader.new(
    source,
    0,
    (edit cursor) => give(edit cursor, replies[cursor.start]),
    kind => trivia.has(kind),
  )
}

// So does making one that joins errors.
pub fn join_with_any_replies(source: Str, replies: [Reply], trivia: [Int]) -> IntReader {
  require replies.size == source.size
  claim never panics
  claim terminates

  IntReader.new_joined(
    source,
    0,
    (edit cursor) => give(edit cursor, replies[cursor.start]),
    kind => trivia.has(kind),
  )
}

// Whatever a parser has done since it made a mark, short of going back past it, it can go back
// there. It has then taken the same tokens as it had, and the same complaints stand.
pub fn going_back_undoes_everything(edit reader: IntReader, earlier: IntReader) -> Bool {
  proved require reader.continues(earlier)
  claim result and reader.continues(earlier)
  claim reader.taken() == earlier.taken() and reader.standing() == earlier.standing()

  reader.go_back(earlier.mark()) catch _ { return false }
  true
}

// Each call but `go_back` continues the state before it, and so does any series of them.
pub proof fn continuing_is_transitive(first: IntReader, second: IntReader, third: IntReader) {
  require second.continues(first), third.continues(second)
  claim third.continues(first)
}

// Going back to one mark doesn't go back past any that was made before it.
pub fn earlier_marks_stay_good(edit reader: IntReader, first: IntReader, second: IntReader) {
  proved require second.continues(first), reader.continues(second)
  claim reader.continues(first)

  _ = going_back_undoes_everything(edit reader, second)
}

// Whatever the mark, and whoever made it, a complaint still stands if its token is still taken.
pub fn going_back_hides_nothing(edit reader: IntReader, mark: Mark) {
  claim every entry in (old reader).standing() {
    if reader.taken().any(token => token.span == entry.span) { reader.standing().has(entry) }
  }

  reader.go_back(mark) catch _ {}
}

// A parser that has complained is never told that all is well, even if its complaint was dropped.
// `later` is any state that it can reach without going back past the complaint.
pub fn complaints_are_never_silent(
  edit reader: IntReader,
  complaint: Int,
  later: IntReader,
) -> Bool {
  claim if later.continues(reader) { result }

  reader.complain(complaint)
  not later.diagnostics().is_empty()
}

// No token that the recognizer refused, and no unclosed mode, is missing from the list.
pub fn mistakes_are_never_hidden(reader: IntReader) -> List<Diagnostic<Int, Refused, Int>> {
  claim every token in reader.tokens() {
    if token.is_error() {
      result.any(entry => entry.span == token.span and entry.cause is :failed(_) | :stalled)
    }
  }

  claim every entry in reader.unclosed() { result.has(entry) }

  reader.diagnostics()
}
