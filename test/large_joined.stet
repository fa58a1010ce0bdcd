// Joins long runs of junk. If a part took longer the longer its run was, or the deeper, this
// wouldn't finish.
import lexkit { Cursor, Reader, Span, Token }

type Mode = top | round
type Kind = name
type Problem = unexpected
type Junk = Reader<Mode, Kind, Problem, Text>

data WrongAnswer { name: Text }

// Never consumes anything. It stalls at ?, and otherwise fails, pushing at < and popping at >.
fn recognize(edit cursor: Cursor<Mode>) -> Kind fails Problem {
  if cursor.is_at("?") { return :name }
  if cursor.is_at("<") { cursor.push_mode(:round) }
  if cursor.is_at(">") { _ = cursor.pop_mode() }
  fail :unexpected
}

// Returns true if the tokens are errors of `size` bytes each, and cover the source.
fn are_runs(tokens: [Token<Kind, Problem>], source: Str, size: Size) -> Bool {
  for index, token in tokens {
    span = Span { start: index * size, end: (index + 1) * size }
    if not token.is_error() or token.span != span { return false }
    if token.text != source[span.start..span.end] { return false }
  }

  tokens.size * size == source.size
}

fn check(name: Str, source: Str, size: Size, unclosed: Size = 0) {
  started = Clock.monotonic()
  scan = lexkit.scan_joined(source, Mode.top, recognize)
  reader = Junk.new_joined(source, :top, recognize, _ => false)
  Console.print("{name}: scanned and read {source.size} bytes in {Clock.monotonic() - started}")

  is_right = are_runs(scan.tokens, source, size)
    and are_runs(reader.tokens(), source, size)
    and scan.unclosed.size == unclosed
    and reader.diagnostics().size == scan.tokens.size + unclosed
  if not is_right { fail WrongAnswer { name } }
}

fn main() {
  n = 2_000_000
  check("one run", "§".repeat(n), size: 4_000_000)
  check("stalled", "?".repeat(n), size: n)
  check("deep", "<".repeat(n) + ">".repeat(n / 2), size: 3 * n / 2, unclosed: n / 2)
  check("a run on each line", "§§\n".repeat(n / 2), size: 5)
}
