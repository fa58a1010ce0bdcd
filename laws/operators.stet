// Laws about operator tables.

part of proved

// Two tables with the same entries give the same match, whatever order those were added in.
pub fn order_is_ignored(a: [(Str, Int)], b: [(Str, Int)], text: Str) -> Bool {
  proved require is_permutation(a, b)
  claim if succeeds { result }

  Operators.of(a).longest_match(text) == Operators.of(b).longest_match(text)
}
