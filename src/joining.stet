// Makes one error token of each run of like errors. This is done once the source has been scanned,
// so it can't change what a recognizer sees.

must only panic explicitly

import ../lexkit { end_of }
import ./token { Token, is_tiling }

// Returns a scan's tokens, with each run of errors joined.
pub fn join_errors<Kind: Owned, Problem: Owned + Equal>(
  source: Str,
  take parts: List<Token<Kind, Problem>>,
) -> List<Token<Kind, Problem>> {
  from source, parts
  proved require is_tiling(parts, source)
  claim is_tiling(result, source) and end_of(result) == end_of(old parts)

  var tokens = List<Token<Kind, Problem>>()
  for done, part in take parts {
    invariant is_tiling(tokens, source) and end_of(tokens) == end_of((old parts)[..done])

    _ = join_or_push(edit tokens, part, source)
  }

  tokens
}

// Joins `part` to the last of the tokens and returns true, or else adds it after them.
pub fn join_or_push<Kind: Owned, Problem: Owned + Equal>(
  edit tokens: List<Token<Kind, Problem>>,
  take part: Token<Kind, Problem>,
  source: Str,
) -> Bool {
  from source, part
  proved require is_tiling(tokens, source)
  proved require part.is_piece_of(source) and part.span.start == end_of(tokens)
  claim is_tiling(tokens, source) and end_of(tokens) == old part.span.end

  if edit tokens.last() is some(run) and can_join(run, part) {
    run.span.end = part.span.end
    run.text = source[run.span.start..run.span.end]
    return true
  }

  tokens.push(part)
  false
}

fn can_join<Kind: Owned, Problem: Owned + Equal>(
  run: Token<Kind, Problem>,
  next: Token<Kind, Problem>,
) -> Bool {
  is_alike = match run.outcome {
    :ok(_) => false
    :failed(problem) => next.outcome is :failed(other) and other == problem
    :stalled => next.outcome is :stalled
  }

  is_alike and not run.text.ends_with("\n")
}
