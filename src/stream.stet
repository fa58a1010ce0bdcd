// A whole source's tokens, indexed so that a reader can move among them in constant time.

must only panic explicitly

import ./nesting { NestedScan }
import ./span { Span }
import ./tiling { end_of }

// A stream never changes. A place in it is the number of tokens before that place, trivia included.
pub type Stream<Mode: Owned, Kind: Owned, Problem: Owned> {
  pub readonly scan: NestedScan<Mode, Kind, Problem>,

  // The index of each token that isn't trivia, and for each place, how many of those are before it.
  significant: List<Size>,
  ranks: List<Size>,
}
  claim is_index(@significant, @ranks, @scan.tokens.size)

pub fn Stream.new(
  take scan: NestedScan<Mode, Kind, Problem>,
  is_trivia: fn(Kind) -> Bool,
) -> Stream<Mode, Kind, Problem> {
  from scan
  claim identical(result.scan, old scan) and result.has_trivia(is_trivia)

  var significant = List<Size>(), ranks: List<Size> = [0]
  for index, token in scan.tokens {
    invariant is_index(significant, ranks, index)

    // The rank stays the same across just the trivia.
    invariant every i, done in scan.tokens[..index] {
      (ranks[i + 1] == ranks[i]) == (done.outcome is :ok(kind) and is_trivia(kind))
    }

    if not (token.kind() is some(kind) and is_trivia(kind)) { significant.push(index) }
    ranks.push(significant.size)
  }

  Stream { scan, significant, ranks }
}

// Returns the byte offset of a place.
pub fn Stream.offset(self, place: Size) -> Size {
  require place <= @scan.tokens.size
  claim result <= @scan.source.size
  claim @scan.tokens[..place].flat_map(token => token.text.bytes)
      == @scan.source.bytes[..result] by {
    tokens_join(self, place)
  }

  if place == 0 { 0 } else { @scan.tokens[place - 1].span.end }
}

// Returns the index of the next token that isn't trivia, or of the one that's `ahead` of those
// further on. If there's none, it returns the number of tokens.
pub fn Stream.find_next(self, place: Size, ahead: Size = 0) -> Size {
  require place <= @scan.tokens.size
  claim place <= result <= @scan.tokens.size
  claim result == @scan.tokens.size or not @is_trivia_at(result)
  claim if result < @scan.tokens.size {
    @count_significant(place, result) == ahead
  } else {
    @count_significant(place, result) <= ahead
  }

  claim if ahead == 0 {
    every index in place..result { @is_trivia_at(index) }
  }

  found = @significant.get(@ranks[place] + ahead) else @scan.tokens.size
  proof ranks_count(self, place, found)
  found
}

// Returns the span of the token at `index`, or an empty one at the source's end if there's none.
pub fn Stream.span_at(self, index: Size) -> Span {
  @scan.tokens.get(index)?.span else Span { start: @scan.source.size, end: @scan.source.size }
}

// Returns true if the token at `index` is an error, or if there's none and a mode is unclosed.
pub fn Stream.has_mistake_at(self, index: Size) -> Bool {
  if @scan.tokens.get(index) is some(token) {
    token.is_error()
  } else {
    not @scan.unclosed.is_empty()
  }
}

pub spec fn Stream.is_trivia_at(self, index: Int) -> Bool {
  0 <= index < @scan.tokens.size and @ranks[index + 1] == @ranks[index]
}

// Whether the trivia is exactly the good tokens whose kinds pass this test.
pub spec fn Stream.has_trivia(self, is_trivia: fn(Kind) -> Bool) -> Bool {
  every index, token in @scan.tokens {
    @is_trivia_at(index) == (token.outcome is :ok(kind) and is_trivia(kind))
  }
}

// How many of the tokens between two places aren't trivia.
pub spec fn Stream.count_significant(self, start: Int, end: Int) -> Int {
  range_list(start, end).count(index => not @is_trivia_at(index))
}

proof fn ranks_count<Mode: Owned, Kind: Owned, Problem: Owned>(
  stream: Stream<Mode, Kind, Problem>,
  start: Int,
  end: Int,
) {
  require 0 <= start <= end <= stream.scan.tokens.size
  decreases end
  claim stream.count_significant(start, end) == stream.ranks[end] - stream.ranks[start]

  if end > start { ranks_count(stream, start, end - 1) }
}

// Whether `significant` and `ranks` describe the same choice from among `size` tokens.
spec fn is_index(significant: [Size], ranks: [Size], size: Int) -> Bool {
  size >= 0
    and ranks.size == size + 1
    and ranks[0] == 0
    and ranks[size] == significant.size
    and every later in 0..=size {
      every place in 0..later { ranks[place] <= ranks[later] }
    }
    and every place in 0..size { ranks[place + 1] <= ranks[place] + 1 }
    and every rank, index in significant {
      index < size and ranks[index] == rank and ranks[index + 1] == rank + 1
    }
}

proof fn tokens_join<Mode: Owned, Kind: Owned, Problem: Owned>(
  stream: Stream<Mode, Kind, Problem>,
  place: Int,
) {
  require 0 <= place <= stream.scan.tokens.size
  decreases place
  claim stream.scan.tokens[..place].flat_map(token => token.text.bytes)
    == stream.scan.source.bytes[..end_of(stream.scan.tokens[..place])]

  if place > 0 { tokens_join(stream, place - 1) }
}
