// Makes one error token of each run of like errors. This is done once the source has been scanned,
// so it can't change what a recognizer sees.

must only panic explicitly

import ./tiling { end_of, is_tiling_up_to }
import ./token { Token }

// Returns a scan's tokens, with each run of errors joined. It calls `on_part` with each part's
// index, and whether that part was joined to the one before it.
pub fn join_errors<Kind: Owned, Problem: Owned + Equal>(
  source: Str,
  take parts: List<Token<Kind, Problem>>,
  on_part: fn(Size, Bool),
) -> List<Token<Kind, Problem>> {
  from source, parts
  proved require is_tiling_up_to(parts, source, end_of(parts))
  claim is_joining_of(result, old parts, source)

  var tokens = List<Token<Kind, Problem>>()
  for done, part in take parts {
    invariant is_joining_of(tokens, (old parts)[..done], source)

    if edit tokens.last() is some(run) and can_join(run, part) {
      run.span.end = part.span.end
      run.text = source.slice(run.span.start, run.span.end) else panic("the parts tile the source")
      on_part(done, true)
    } else {
      tokens.push(part)
      on_part(done, false)
    }
  }

  tokens
}

fn can_join<Kind: Owned, Problem: Owned + Equal>(
  run: Token<Kind, Problem>,
  next: Token<Kind, Problem>,
) -> Bool {
  is_alike = match run.outcome {
    :ok(_) => false
    :failed(problem) => next.outcome is :failed(other) and other == problem
    :stalled => next.outcome is :stalled
  }

  is_alike and not run.text.ends_with("\n")
}

// Whether `tokens` are what joining makes of `parts`.
pub spec fn is_joining_of<Kind: Owned, Problem: Owned + Equal>(
  tokens: [Token<Kind, Problem>],
  parts: [Token<Kind, Problem>],
  source: Str,
) -> Bool {
  end = end_of(parts)
  is_tiling_up_to(tokens, source, end)
    and every token in tokens { token.span.end <= end }
    and every part in parts { part.span.end <= end }
    and stand_for(tokens, parts, source)
    and is_fully_joined(tokens, source)
}

// Whether each token is a part that's unchanged, or a run that has the whole of each part that it
// overlaps, with that part's outcome. Only a run's first part may start a line.
spec fn stand_for<Kind: Owned, Problem: Owned + Equal>(
  tokens: [Token<Kind, Problem>],
  parts: [Token<Kind, Problem>],
  source: Str,
) -> Bool {
  every token in tokens {
    every part in parts {
      if token.span.start < part.span.end and part.span.start < token.span.end {
        part.span.end <= token.span.end
          and if part.span.start == token.span.start {
            identical(token.outcome, part.outcome) and (part.is_error() or identical(token, part))
          } else {
            token.span.start < part.span.start and could_join(token, part, source)
          }
      }
    }
  }
}

// Whether no two neighbours are left that could be joined.
pub spec fn is_fully_joined<Kind: Owned, Problem: Owned + Equal>(
  tokens: [Token<Kind, Problem>],
  source: Str,
) -> Bool {
  every i in 1..tokens.size { not could_join(tokens[i - 1], tokens[i], source) }
}

// Whether both stalled or both failed with equal problems, and the second doesn't start a line.
spec fn could_join<Kind: Owned, Problem: Owned + Equal>(
  first: Token<Kind, Problem>,
  second: Token<Kind, Problem>,
  source: Str,
) -> Bool {
  are_stalled = first.outcome is :stalled and second.outcome is :stalled
  are_equal = first.outcome is :failed(a) and second.outcome is :failed(b) and a == b
  (are_stalled or are_equal) and not appears_at(source, "\n", second.span.start - 1)
}
