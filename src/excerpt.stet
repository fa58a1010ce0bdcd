// Shows a span in its line of source.

must only panic explicitly

import unicode
import ./span { Span }

// How many characters are shown before a span's start, and how many from there on. Nothing further
// away is read, so a long line costs no more than a short one.
const width = 40

// What's shown of the line on one side of a span's start, and whether it has more than that.
data Side { text: Str, is_cut: Bool }

// The line that a span starts in, and one to go under it that points at the span.
pub data Excerpt { line: Text, pointer: Text }

pub fn excerpt(source: Str, span: Span) -> Excerpt {
  require span.start <= span.end, source.is_boundary(span.start), source.is_boundary(span.end)
  claim is_harmless(result.line)

  var head = source[..span.start]
  tail = source[span.start..]

  // A span can start in the middle of a CR LF, and that CR isn't shown either.
  if tail.starts_with("\n") { head = head.trim_suffix("\r") }
  before = end_of_last_line(head)
  after = start_of_first_line(tail)

  lead = "{ellipsis(before)}{before.text}"
  var padding = ""
  for char in lead.chars {
    for _ in 0..columns(char) {
      padding.push(if char == '\t' { '\t' } else { ' ' })
    }
  }

  var carets = ""
  for char in after.text.first_bytes(span.end - span.start).chars {
    for _ in 0..columns(char) { carets.push('^') }
  }

  if carets.is_empty() { carets.push('^') }
  Excerpt { line: shown_text("{lead}{after.text}{ellipsis(after)}"), pointer: padding + carets }
}

fn shown_text(text: Str) -> Text {
  var shown = ""
  for char in text.chars {
    invariant is_harmless(shown)

    shown.push_char(shown_char(char))
  }

  shown
}

// Replaces what a terminal would obey. Char.is_unsafe_to_print would replace more than these.
fn shown_char(char: Char) -> Char {
  match char {
    '\t' => char
    '\u{0}'..='\u{1f}' | '\u{7f}'..='\u{9f}' => '\u{fffd}'
    '\u{202a}'..='\u{202e}' | '\u{2066}'..='\u{2069}' => '\u{fffd}'
    else => char
  }
}

// How many terminal columns a character of the source takes once it's shown. A tab counts as one,
// since the padding repeats it.
fn columns(char: Char) -> Int {
  if char == '\t' { 1 } else { unicode.char_width(shown_char(char)) }
}

fn ellipsis(side: Side) -> Str {
  if side.is_cut { "…" } else { "" }
}

fn end_of_last_line(text: Str) -> Side {
  var rest = text
  for _ in 0..width {
    if ends_at_line_start(rest) { break }
    _ = rest.next_back()
  }

  Side { text: text[rest.size..], is_cut: not ends_at_line_start(rest) }
}

fn start_of_first_line(text: Str) -> Side {
  var rest = text
  for _ in 0..width {
    if starts_at_line_end(rest) { break }
    _ = rest.next_char()
  }

  Side { text: text[..text.size - rest.size], is_cut: not starts_at_line_end(rest) }
}

fn ends_at_line_start(text: Str) -> Bool { text.is_empty() or text.ends_with("\n") }

fn starts_at_line_end(text: Str) -> Bool {
  text.is_empty() or text.starts_with("\n") or text.starts_with("\r\n")
}

// Whether `text` has no control character but the tab, and none that embeds, overrides or isolates
// a direction of writing.
spec fn is_harmless(text: [u8]) -> Bool {
  every code in utf8_chars(text) {
    code == 0x09
      or 0x20 <= code < 0x7f
      or 0x9f < code < 0x202a
      or 0x202e < code < 0x2066
      or 0x2069 < code
  }
}
