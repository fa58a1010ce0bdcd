// Reads long and deeply nested sources. Any step whose time grew with the length or the depth would
// keep this from finishing.
import lexkit { Cursor, Reader }

type Mode = top | round
type Kind = space | open | close
type Problem = unexpected
type Brackets = Reader<Mode, Kind, Problem, Text>

data WrongAnswer { name: Text }

fn recognize(edit cursor: Cursor<Mode>) -> Kind fails Problem {
  if cursor.eat(" ") { return :space }
  if cursor.eat(")") and cursor.pop_mode() { return :close }
  if not cursor.eat("(") { fail :unexpected }
  cursor.push_mode(:round)
  :open
}

fn read(source: Str) -> Brackets {
  Brackets.new(source, :top, recognize, kind => kind == :space)
}

fn check(name: Str, is_right: Bool) {
  if not is_right { fail WrongAnswer { name } }
}

fn check_nested(depth: Size) {
  source = "(".repeat(depth) + ")".repeat(depth)
  var reader = read(source)
  for at in 0..source.size {
    far = at + depth / 2
    check(
      "look",
      reader.peek(depth / 2)?.span.start == if far < source.size { some(far) } else { none },
    )
    reader.complain("X")
    mark = reader.mark()
    _ = reader.take()
    reader.go_back(mark)
    check("take", reader.take()?.span.start == at)
  }

  list = reader.diagnostics()
  check("list", list.size == source.size)
  for at, entry in list {
    shown = reader.show(entry.span, "X")
    check(
      "show",
      shown.starts_with("1:{at + 1}: X\n") and shown.ends_with("^") and shown.size < 150,
    )
  }

  var fresh = read(source)
  for _ in 0..2 { _ = fresh.take() }
  check("skip", fresh.skip_mode().size == source.size - 3)
  check("after the skip", fresh.peek()?.span.start == source.size - 1)
}

// Each space is a token, so all of them are passed each time. So is the span that's shown.
fn check_long_trivia(size: Size) {
  source = " ".repeat(size) + "("
  var reader = read(source)
  mark = reader.mark()
  for _ in 0..size {
    check("trivia", reader.trivia().size == size and reader.take()?.span.start == size)
    reader.go_back(mark)
    check("long span", reader.show(lexkit.Span { start: 0, end: size }, "X").size < 150)
  }
}

// Recovers from each of the modes in turn, from the innermost.
fn check_skips(depth: Size) {
  source = "(".repeat(depth) + "§)".repeat(depth / 2)
  var reader = read(source)
  for _ in 0..depth { _ = reader.take() }
  for _ in 0..depth / 2 { check("skips", reader.skip_mode().size == 2) }
  check("errors and unclosed modes", reader.diagnostics().size == depth)
}

// The mark is refused each time, with half of the complaints on each side of its place.
fn check_refusals(size: Size) {
  source = "(".repeat(size)
  var reader = read(source), other = read(source)
  for _ in 0..size / 2 { _ = other.take() }
  for _ in 0..size {
    reader.complain("X")
    _ = reader.take()
  }

  for _ in 0..size {
    reader.go_back(other.mark()) catch _ { continue }
    fail WrongAnswer { name: "refusal" }
  }
}

// On one long line of such characters, `show` still reads only the 40 on each side.
fn check_long_line(char: Str, pointer: Str) {
  source = char.repeat(200_000)
  reader = read(source)
  for at in 50..199_950 {
    span = lexkit.Span { start: at * char.size, end: source.size }
    check("long line", reader.show(span, "X").ends_with("…\n{pointer}"))
  }
}

fn main() {
  for depth in [200_000, 1_000_000] {
    started = Clock.monotonic()
    check_nested(depth)
    Console.print("nested {depth} deep: {Clock.monotonic() - started}")
  }

  check_long_trivia(1_000_000)
  check_skips(1_000_000)
  check_refusals(1_000_000)
  check_long_line("日", " ".repeat(81) + "^".repeat(80))
  check_long_line("\u{301}", " ^")
  check_long_line("\r", " ".repeat(41) + "^".repeat(40))
}
