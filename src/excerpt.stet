// Shows a span in its line of source.

must only panic explicitly

import unicode
import ./span { Span }

// How many characters are shown before a span's start, and how many from there on. Nothing further
// away is read, so a long line costs no more than a short one.
const chars_per_side = 40

// What's shown of the line on one side of a span's start, and whether it has more than that.
data Side { text: Str, is_cut: Bool }

// How a character of the source is drawn: as `shown`, in this many terminal columns. Before a span,
// each of those has a `filler` under it.
data Glyph { shown: Char, columns: Int, filler: u8 = ' ' }

// The line that a span starts in, and one to go under it that points at the span.
pub data Excerpt { line: Text, pointer: Text }

pub fn excerpt(source: Str, span: Span) -> Excerpt {
  require span.start <= span.end, source.is_boundary(span.start), source.is_boundary(span.end)
  claim is_harmless(result.line)

  (before, after) = sides_of(source, span.start)
  lead = "{ellipsis(before)}{before.text}"
  covered = after.text.first_bytes(span.end - span.start)
  Excerpt {
    line: shown_text("{lead}{after.text}{ellipsis(after)}"),
    pointer: padding_under(lead) + carets_under(covered),
  }
}

fn shown_text(text: Str) -> Text {
  var shown = ""
  for char in text.chars {
    // No glyph is harmful, so the text stays harmless as it grows.
    invariant is_harmless(shown)

    shown.push_char(glyph_of(char).shown)
  }

  shown
}

fn padding_under(text: Str) -> Text {
  var padding = ""
  for char in text.chars {
    glyph = glyph_of(char)
    for _ in 0..glyph.columns { padding.push(glyph.filler) }
  }

  padding
}

// There's always at least one, so that even an empty span is pointed at.
fn carets_under(text: Str) -> Text {
  var columns = 0
  for char in text.chars { columns += glyph_of(char).columns }
  "^".repeat(max(columns, 1))
}

// Replaces what a terminal would obey. Char.is_unsafe_to_print would replace more than these.
// Only the terminal knows how wide a tab is, so another tab goes under it.
inline fn glyph_of(char: Char) -> Glyph {
  match char {
    '\t' => Glyph { shown: char, columns: 1, filler: '\t' }
    '\u{0}'..='\u{1f}' | '\u{7f}'..='\u{9f}' | '\u{202a}'..='\u{202e}'
      | '\u{2066}'..='\u{2069}' => Glyph { shown: '\u{fffd}', columns: 1 }
    else => Glyph { shown: char, columns: unicode.char_width(char) }
  }
}

// Cuts the line that `offset` is in, and returns what's shown before it and from there on.
fn sides_of(source: Str, offset: Size) -> (Side, Side) {
  require source.is_boundary(offset)

  var head = source[..offset]
  tail = source[offset..]

  // A span can start in the middle of a CR LF, and that CR isn't shown either.
  if tail.starts_with("\n") { head = head.trim_suffix("\r") }
  (end_of_last_line(head), start_of_first_line(tail))
}

fn ellipsis(side: Side) -> Str {
  if side.is_cut { "…" } else { "" }
}

fn end_of_last_line(text: Str) -> Side {
  var rest = text
  for _ in 0..chars_per_side {
    if ends_at_line_start(rest) { break }
    _ = rest.next_back()
  }

  Side { text: text[rest.size..], is_cut: not ends_at_line_start(rest) }
}

fn start_of_first_line(text: Str) -> Side {
  var rest = text
  for _ in 0..chars_per_side {
    if starts_at_line_end(rest) { break }
    _ = rest.next_char()
  }

  Side { text: text[..text.size - rest.size], is_cut: not starts_at_line_end(rest) }
}

fn ends_at_line_start(text: Str) -> Bool { text.is_empty() or text.ends_with("\n") }

fn starts_at_line_end(text: Str) -> Bool {
  text.is_empty() or text.starts_with("\n") or text.starts_with("\r\n")
}

// Whether `text` has no control character but the tab, and none that embeds, overrides or isolates
// a direction of writing.
spec fn is_harmless(text: [u8]) -> Bool {
  every code in utf8_chars(text) {
    code == 0x09
      or 0x20 <= code < 0x7f
      or 0x9f < code < 0x202a
      or 0x202e < code < 0x2066
      or 0x2069 < code
  }
}
