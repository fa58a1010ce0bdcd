// A user's own claims, in the spec functions that the package exports. No test can call those, so
// this is what stops one from being moved or renamed.
import lexkit { Cursor, Reader, Scan, end_of, has_unstalled_token }

type Problem = unexpected
type Letters = Reader<Int, Char, Problem, Int>

fn recognize(edit cursor: Cursor<Int>) -> Char fails Problem {
  if cursor.is_at("(") { cursor.push_mode(1) }
  cursor.eat_if(char => char is 'a'..='z') else fail :unexpected
}

fn scan_letters(source: Str) -> Scan<Int, Char, Problem> {
  claim every i, token in result.tokens {
    token.is_piece_of(source) and token.span.start == end_of(result.tokens[..i])
  }

  claim end_of(result.tokens) == source.size
  claim every open in result.unclosed { has_unstalled_token(result.tokens, open.opened_by) }

  Scan { tokens, unclosed } = take lexkit.scan(source, 0, recognize)
  Scan { tokens, unclosed }
}

fn complain(edit reader: Letters) {
  claim reader.errors().size + reader.unclosed().size + reader.standing().size > 0
  claim reader.has_complained(old reader, 1) and reader.has_taken(old reader, none)
  claim reader.continues(old reader)
  claim reader.source() == (old reader).source() and reader.taken() == (old reader).taken()

  reader.complain(1)
}

fn main() {
  var reader = Letters.new("a(", 0, recognize, _ => false)
  complain(edit reader)
  Console.print("{scan_letters("a(").tokens.size} tokens, {reader.diagnostics().size} diagnostics")
}
