// Makes one error token of each run of like errors. This is done once the source has been scanned,
// so it can't change what a recognizer sees.

must only panic explicitly

import ../lexkit { end_of }
import ./token { Token, is_tiling }

// Returns a scan's tokens, with each run of errors joined.
pub fn join_errors<Kind: Owned, Problem: Owned + Equal>(
  source: Str,
  take parts: List<Token<Kind, Problem>>,
) -> List<Token<Kind, Problem>> {
  from source, parts
  proved require is_tiling(parts, source)
  claim is_tiling(result, source) and end_of(result) == end_of(old parts)
  claim stand_for(result, old parts, source) and is_fully_joined(result, source)

  var tokens = List<Token<Kind, Problem>>()
  for done, part in take parts {
    invariant is_tiling(tokens, source) and end_of(tokens) == end_of((old parts)[..done])
    invariant stand_for(tokens, (old parts)[..done], source) and is_fully_joined(tokens, source)
    invariant every token in tokens { token.span.end <= end_of(tokens) }
    invariant every earlier in (old parts)[..done] { earlier.span.end <= end_of(tokens) }

    _ = join_or_push(edit tokens, part, source)
  }

  tokens
}

// Joins `part` to the last of the tokens and returns true, or else adds it after them.
pub fn join_or_push<Kind: Owned, Problem: Owned + Equal>(
  edit tokens: List<Token<Kind, Problem>>,
  take part: Token<Kind, Problem>,
  source: Str,
) -> Bool {
  from source, part
  proved require is_tiling(tokens, source)
  proved require part.is_piece_of(source) and part.span.start == end_of(tokens)
  claim is_tiling(tokens, source) and end_of(tokens) == old part.span.end

  if edit tokens.last() is some(run) and can_join(run, part) {
    run.span.end = part.span.end
    run.text = source[run.span.start..run.span.end]
    return true
  }

  tokens.push(part)
  false
}

fn can_join<Kind: Owned, Problem: Owned + Equal>(
  run: Token<Kind, Problem>,
  next: Token<Kind, Problem>,
) -> Bool {
  is_alike = match run.outcome {
    :ok(_) => false
    :failed(problem) => next.outcome is :failed(other) and other == problem
    :stalled => next.outcome is :stalled
  }

  is_alike and not run.text.ends_with("\n")
}

// Whether each token is a part that's unchanged, or a run that has the whole of each part that it
// overlaps, with that part's outcome. Only a run's first part may start a line.
pub spec fn stand_for<Kind: Owned, Problem: Owned + Equal>(
  tokens: [Token<Kind, Problem>],
  parts: [Token<Kind, Problem>],
  source: Str,
) -> Bool {
  every token in tokens {
    every part in parts {
      if token.span.start < part.span.end and part.span.start < token.span.end {
        part.span.end <= token.span.end
          and if part.span.start == token.span.start {
            identical(token.outcome, part.outcome) and (part.is_error() or identical(token, part))
          } else {
            token.span.start < part.span.start and could_join(token, part, source)
          }
      }
    }
  }
}

// Whether no two neighbours are left that could be joined.
pub spec fn is_fully_joined<Kind: Owned, Problem: Owned + Equal>(
  tokens: [Token<Kind, Problem>],
  source: Str,
) -> Bool {
  every i in 1..tokens.size { not could_join(tokens[i - 1], tokens[i], source) }
}

// Whether both stalled or both failed with equal problems, and the second doesn't start a line.
spec fn could_join<Kind: Owned, Problem: Owned + Equal>(
  first: Token<Kind, Problem>,
  second: Token<Kind, Problem>,
  source: Str,
) -> Bool {
  are_stalled = first.outcome is :stalled and second.outcome is :stalled
  are_equal = first.outcome is :failed(a) and second.outcome is :failed(b) and a == b
  (are_stalled or are_equal) and not appears_at(source, "\n", second.span.start - 1)
}
