// The terms in which claims say that tokens cover a source.

must only panic explicitly

import ./token { Token }

// Whether the tokens cover all of `source`, with no gap and no overlap.
pub spec fn is_tiling<Kind: Owned, Problem: Owned>(
  tokens: [Token<Kind, Problem>],
  source: Str,
) -> Bool {
  is_tiling_up_to(tokens, source, source.size)
}

// Whether they cover just its first `end` bytes. Each token is a piece of `source`, and starts
// where the one before it ends.
pub spec fn is_tiling_up_to<Kind: Owned, Problem: Owned>(
  tokens: [Token<Kind, Problem>],
  source: Str,
  end: Int,
) -> Bool {
  end_of(tokens) == end and every i, token in tokens {
    token.is_piece_of(source) and token.span.start == end_of(tokens[..i])
  }
}

// Where these tokens stop, which is where the next one has to start.
pub spec fn end_of<Kind: Owned, Problem: Owned>(tokens: [Token<Kind, Problem>]) -> Int {
  if tokens.size == 0 { 0 } else { tokens[tokens.size - 1].span.end }
}

// Whether each token starts later than every token before it, so that no two have the same span.
// That's true of any tiling, but the prover needs it said of tokens that aren't neighbours.
pub spec fn are_in_order<Kind: Owned, Problem: Owned>(tokens: [Token<Kind, Problem>]) -> Bool {
  every j in 0..tokens.size {
    every i in 0..j { tokens[i].span.start < tokens[j].span.start }
  }
}
