// Laws about several calls. This file has no "pub module" line, so users can't import it.
//
// A function that takes a recognizer is only proved for those that it's given. So it's given one
// here that stands for all of them.
import ./lexkit { Cursor, Operators, Scan, Scanner }

pub data Refused { code: Int }

// All that a scanner can see of one call: the cursor that it leaves, which may be any cursor on any
// source, and whether it returns or fails.
pub data Reply { cursor: Cursor<Int>, code: Int, should_fail: Bool }

fn give(edit cursor: Cursor<Int>, reply: Reply) -> Int fails Refused {
  from reply

  cursor = copy reply.cursor
  if reply.should_fail { fail Refused { code: reply.code } }
  reply.code
}

pub fn scan_with_any_replies(source: Str, replies: [Reply]) -> Scan<Int, Int, Refused> {
  require replies.size == source.size
  claim never panics
  claim terminates

  lexkit.scan(source, 0, (edit cursor) => give(edit cursor, replies[cursor.start]))
}

// Two tables with the same entries give the same match, whatever order those were added in.
pub fn order_is_ignored(a: [(Str, Int)], b: [(Str, Int)], text: Str) -> Bool {
  proved require is_permutation(a, b)
  claim if succeeds { result }

  Operators.of(a).longest_match(text) == Operators.of(b).longest_match(text)
}
