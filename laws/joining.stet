// Laws about joining runs of errors.

part of proved

// `scan_joined` is `scan` and then `join_errors`, so its unclosed modes are `scan`'s.
pub fn joining_follows_a_scan(
  source: Str,
  base_mode: Int,
  turns: [Turn],
) -> Scan<Int, Int, Refused> {
  require turns.size == source.size
  claim same as scan_then_join

  lexkit.scan_joined(source, base_mode, (edit cursor) => play(edit cursor, turns[cursor.start]))
}

fn scan_then_join(source: Str, base_mode: Int, turns: [Turn]) -> Scan<Int, Int, Refused> {
  require turns.size == source.size
  claim never panics
  claim terminates

  plain = lexkit.scan(source, base_mode, (edit cursor) => play(edit cursor, turns[cursor.start]))
  Scan { tokens: join_errors(source, plain.tokens, (_, _) => {}), unclosed: plain.unclosed }
}

// Joining never hides a mistake or makes one up. Every byte is in a token with the outcome that it
// had without joining.
pub fn joining_keeps_each_outcome(
  source: Str,
  parts: List<Token<Int, Refused>>,
) -> List<Token<Int, Refused>> {
  proved require is_tiling_up_to(parts, source, end_of(parts))
  claim is_tiling_up_to(result, source, end_of(parts))
  claim every offset: Int {
    every token in result {
      every part in parts {
        if covers(token, offset) and covers(part, offset) { token.outcome == part.outcome }
      }
    }
  }

  join_errors(source, parts, (_, _) => {})
}

spec fn covers(token: Token<Int, Refused>, offset: Int) -> Bool {
  token.span.start <= offset < token.span.end
}
