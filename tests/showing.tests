// Showing a span in its line of source.
import lexkit { LineIndex, Span }
import unicode
import ./sums_lexer { read }

fn shown(source: Str, start: Size, end: Size) -> Text {
  read(source).show(Span { start, end }, "bad")
}

const mixed = "a\n\té + bc\r\nd\n"

test "a span is shown in its line, with tabs kept, and only as far as that line goes" {
  expect shown(mixed, 8, each(10, 13)) == "2:6: bad\n\té + bc\n\t    ^^"
}

test "a span with nothing to show still has one caret" {
  expect shown(mixed, 14, 14) == "4:1: bad\n\n^"
  expect shown("", 0, 0) == "1:1: bad\n\n^"
  expect shown("ab", 1, 1) == "1:2: bad\nab\n ^"
}

test "a long line is cut on both sides" {
  line = "…{"a".repeat(40)}§{"b".repeat(39)}…"
  expect shown("{"a".repeat(100)}§{"b".repeat(100)}", 100, 102)
    == "1:101: bad\n{line}\n{" ".repeat(41)}^"
}

test "exactly 40 characters on each side aren't cut" {
  side = "😀".repeat(40)
  expect shown("\n{side}{side}{each("", "\n", "\r\n")}", 161, 321)
    == "2:41: bad\n{side}{side}\n{" ".repeat(80)}{"^".repeat(80)}"
}

test "an ellipsis gets no caret, and a lone CR is a character" {
  side = "a".repeat(40)
  expect shown("{side}\r", 0, 41) == "1:1: bad\n{side}…\n{"^".repeat(40)}"
  expect shown("a\r\r\n", 0, 4) == "1:1: bad\na�\n^^"
}

test "a span at either half of a CR LF points just past the line" {
  side = "a".repeat(40)
  expect shown("{side}\r\nb", 40, 41) == "1:41: bad\n{side}\n{" ".repeat(40)}^"
  expect shown("{side}\r\nb", 41, 43) == "1:42: bad\n{side}\n{" ".repeat(40)}^"
}

test "an escape or a lone CR is shown as U+FFFD" {
  expect shown("ab \u{1b}[2J cd", 3, 4) == "1:4: bad\nab �[2J cd\n   ^"
  expect shown("abc\rde $\r\n", 7, 8) == "1:8: bad\nabc�de $\n       ^"
}

test "control characters are replaced in the shown line, but not in the tokens" {
  source = "\t\u{0}\u{7f}\u{9b}\u{202e}$"
  expect shown(source, 8, 9) == "1:6: bad\n\t����$\n\t    ^"
  expect read(source).tokens().map(token => token.text).join("") == source
}

test "my message is shown as I gave it" {
  message = "\u{1b}[1mbad\r\n\u{202e}"
  expect read("a").show(Span { start: 0, end: 1 }, message) == "1:1: {message}\na\n^"
}

test "a wide character or an emoji takes two columns" {
  expect shown("日本語 $", 10, 11) == "1:5: bad\n日本語 $\n       ^"
  expect shown("日本語 $", 0, 9) == "1:1: bad\n日本語 $\n^^^^^^"
  expect shown("😀 $", 5, 6) == "1:3: bad\n😀 $\n   ^"
}

test "a combining accent takes no column, but still gets a caret if it's the whole span" {
  source = "e\u{301} $"
  expect shown(source, 4, 5) == "1:4: bad\n{source}\n  ^"
  expect shown(source, 1, 3) == "1:2: bad\n{source}\n ^"
}

test "a tab inside the span gets one caret" {
  expect shown("a\t日b", 0, 5) == "1:1: bad\na\t日b\n^^^^"
}

test "a symbol that's text by default takes one column, even before U+FE0F" {
  source = "©\u{2764}\u{fe0f} $"
  expect shown(source, 9, 10) == "1:5: bad\n{source}\n   ^"
}

test "the column and the cut still count characters" {
  expect shown("日".repeat(100), 150, 153) == "1:51: bad\n…{"日".repeat(80)}…\n{" ".repeat(81)}^^"
}

const replaced = [(0x00, 0x08), (0x0a, 0x1f), (0x7f, 0x9f), (0x202a, 0x202e), (0x2066, 0x2069)]

fn model_char(char: Char) -> Char {
  if replaced.any(((low, high)) => low <= Int(char) <= high) { '�' } else { char }
}

// Finds the whole line as a list of characters, and cuts it afterwards.
fn model(chars: [Char], start: Size, end: Size) -> Text {
  first = (chars[..start].find_last_where(char => char == '\n') else -1) + 1
  var stop = start + (chars[start..].find('\n') else chars.size - start)
  if stop < chars.size and stop > first and chars[stop - 1] == '\r' { stop -= 1 }
  at = min(start, stop)

  var line = "", pointer = ""
  if at - first > 40 {
    line.add("…")
    pointer.add(" ")
  }

  for index in max(first, at - 40)..min(stop, at + 40) {
    char = model_char(chars[index])
    line.push_char(char)
    if index < at {
      pointer.add(if char == '\t' { "\t" } else { " ".repeat(unicode.char_width(char)) })
    } else if index < end {
      pointer.add(if char == '\t' { "^" } else { "^".repeat(unicode.char_width(char)) })
    }
  }

  if stop - at > 40 { line.add("…") }
  if not pointer.has('^') { pointer.add("^") }
  "{chars[..start].count(char => char == '\n') + 1}:{start - first + 1}: bad\n{line}\n{pointer}"
}

table Piece | text: Str  | times: Size {
  letter    | "a"        | 1
  tab       | "\t"       | 1
  cr        | "\r"       | 1
  lf        | "\n"       | 1
  crlf      | "\r\n"     | 1
  escape    | "\u{1b}"   | 1
  override  | "\u{202e}" | 20
  accent    | "\u{301}"  | 13
  wide      | "😀"       | 19
  long      | "é"        | 39
}

test "a span from any character agrees with a plain model" (pieces: List<Piece>, length: u8) {
  source = pieces.first_items(8).map(piece => piece.text.repeat(piece.times)).join("")
  expect_agreement(source, length % 50)
}

test "any text is shown as the model shows it" (source: Text, length: u8) {
  expect_agreement(source.first_chars(100), length % 50)
}

test "just the listed characters are replaced, before a span, in it and after it" {
  for code in 0..0x2100 {
    char = Char.of(u32(code)) else panic("surrogates come later")
    expect_agreement("{char}{char}", 1)
  }
}

// Tries a span of `length` characters from each place in the source.
fn expect_agreement(source: Str, length: Size) {
  chars = source.char_list()
  index = LineIndex.new(source)
  for start in 0..=chars.size {
    end = min(start + length, chars.size)
    span = Span { start: source.first_chars(start).size, end: source.first_chars(end).size }
    expect index.show(span, "bad") == model(chars, start, end)
  }
}

// The model takes its widths from the same library as `show`, so these are counted by hand.
table Sample       | text: Str            | columns: Size {
  letter           | "a"                  | 1
  ideograph        | "日"                 | 2
  hangul           | "한"                 | 2
  fullwidth        | "Ａ"                 | 2
  halfwidth        | "ｱ"                  | 1
  ambiguous        | "§"                  | 1
  emoji            | "😀"                 | 2
  text_heart       | "\u{2764}\u{fe0f}"   | 1
  flag             | "\u{1f1ef}\u{1f1f5}" | 2
  joined_emoji     | "👩\u{200d}💻"       | 4
  accent           | "\u{301}"            | 0
  wide_accent      | "\u{3099}"           | 0
  zero_width_space | "\u{200b}"           | 0
  escape           | "\u{1b}"             | 1
  isolate          | "\u{2066}"           | 1
}

test "the carets are in just the columns that the span is" (
  before: List<Sample>,
  inside: List<Sample>,
) {
  lead = before.first_items(8)
  covered = inside.first_items(8)
  head = lead.map(sample => sample.text).join("")
  text = covered.map(sample => sample.text).join("")
  spaces = " ".repeat(lead.sum(sample => sample.columns))
  carets = "^".repeat(max(covered.sum(sample => sample.columns), 1))
  expect shown("{head}{text}日", head.size, head.size + text.size).lines()[2] == spaces + carets
}
