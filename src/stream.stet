// A whole source's tokens, indexed so that a reader can move among them in constant time.

must only panic explicitly

import ../lexkit { end_of }
import ./cursor { Cursor, OpenMode }
import ./joining { is_joining_of, join_or_push }
import ./scanner { Scanner }
import ./span { Span }
import ./token { Token, are_in_order, is_tiling }

// A stream never changes. A place in it is the number of tokens before that place, trivia included.
pub type Stream<Mode: Owned, Kind: Owned, Problem: Owned> {
  pub readonly source: Str,
  pub readonly tokens: List<Token<Kind, Problem>>,
  pub readonly unclosed: List<OpenMode<Mode>>,

  // The index of each token that isn't trivia, and for each place, how many of those are before it.
  significant: List<Size>,
  ranks: List<Size>,
  // What each token did to the modes.
  nesting: List<Nesting>,
}
  claim is_tiling(@tokens, @source) and end_of(@tokens) == @source.size
  claim are_in_order(@tokens)
  claim @nesting.size == @tokens.size and is_index(@significant, @ranks, @tokens.size)

// Of the modes that were open before a token, it `kept` this many, and left `depth` open in all.
// The depth alone wouldn't show that a token popped one mode and pushed another.
data Nesting { kept: Size, depth: Size }

// A scan, with what each token did to the modes.
type NestedScan<Mode: Owned, Kind: Owned, Problem: Owned> {
  source: Str,
  tokens: List<Token<Kind, Problem>>,
  nesting: List<Nesting>,
  unclosed: List<OpenMode<Mode>>,
}
  claim is_tiling(@tokens, @source) and end_of(@tokens) == @source.size
  claim are_in_order(@tokens) and @nesting.size == @tokens.size

pub fn Stream.new<Mode: Owned + Copy, Kind: Owned, Problem: Owned>(
  source: Str,
  take base_mode: Mode,
  recognize: fn(edit Cursor<Mode>) -> Kind fails Problem,
  is_trivia: fn(Kind) -> Bool,
) -> Stream<Mode, Kind, Problem> {
  from source
  claim result.source == source
  claim every index, token in result.tokens {
    result.is_trivia_at(index) == (token.outcome is :ok(kind) and is_trivia(kind))
  }

  Stream.of(scan_nested(source, base_mode, recognize), is_trivia)
}

// The same, with each run of errors joined.
pub fn Stream.new_joined<Mode: Owned + Copy, Kind: Owned, Problem: Owned + Equal>(
  source: Str,
  take base_mode: Mode,
  recognize: fn(edit Cursor<Mode>) -> Kind fails Problem,
  is_trivia: fn(Kind) -> Bool,
) -> Stream<Mode, Kind, Problem> {
  from source
  claim result.source == source
  claim every index, token in result.tokens {
    result.is_trivia_at(index) == (token.outcome is :ok(kind) and is_trivia(kind))
  }

  Stream.of(join_nested(scan_nested(source, base_mode, recognize)), is_trivia)
}

// Scans as `scan` does. It has its own loop, since a Scan doesn't say where modes close.
fn scan_nested<Mode: Owned + Copy, Kind: Owned, Problem: Owned>(
  source: Str,
  take base_mode: Mode,
  recognize: fn(edit Cursor<Mode>) -> Kind fails Problem,
) -> NestedScan<Mode, Kind, Problem> {
  from source

  var scanner = Scanner.new(source, base_mode), tokens = List<Token<Kind, Problem>>()
  var nesting = List<Nesting>()
  while scanner.next(recognize) is some(token) {
    invariant scanner.source == source and scanner.offset == end_of(tokens)

    // The result's claims already hold of the tokens so far.
    invariant is_tiling(tokens, source) and are_in_order(tokens) and nesting.size == tokens.size
    decreases source.size - scanner.offset

    nesting.push(nesting_after(token.span, scanner.open_modes))
    tokens.push(token)
  }

  NestedScan { source, tokens, nesting, unclosed: scanner.open_modes }
}

// Joins errors as join_errors does. A run closes every mode that one of its parts closed, and
// leaves open what its last part did.
fn join_nested<Mode: Owned, Kind: Owned, Problem: Owned + Equal>(
  take scan: NestedScan<Mode, Kind, Problem>,
) -> NestedScan<Mode, Kind, Problem> {
  from scan
  claim result.source == old scan.source and identical(result.unclosed, old scan.unclosed)
  claim is_joining_of(result.tokens, old scan.tokens, result.source)

  NestedScan { source, tokens: parts, nesting: steps, unclosed } = take scan
  var tokens = List<Token<Kind, Problem>>(), nesting = List<Nesting>()
  for done, part in take parts {
    invariant is_joining_of(tokens, (old scan).tokens[..done], source)
    invariant are_in_order(tokens) and nesting.size == tokens.size

    step = steps.get(done) else panic("each part has its nesting")
    if join_or_push(edit tokens, part, source) {
      edit run = nesting.last() else panic("each token has its nesting")
      run = Nesting { kept: min(run.kept, step.kept), depth: step.depth }
    } else {
      nesting.push(step)
    }
  }

  NestedScan { source, tokens, nesting, unclosed }
}

fn Stream.of(
  take scan: NestedScan<Mode, Kind, Problem>,
  is_trivia: fn(Kind) -> Bool,
) -> Stream<Mode, Kind, Problem> {
  from scan

  NestedScan { source, tokens, nesting, unclosed } = take scan
  var significant = List<Size>(), ranks: List<Size> = [0]
  for index, token in tokens {
    invariant is_index(significant, ranks, index)

    // The rank stays the same across just the trivia.
    invariant every i, done in tokens[..index] {
      (ranks[i + 1] == ranks[i]) == (done.outcome is :ok(kind) and is_trivia(kind))
    }

    if not (token.kind() is some(kind) and is_trivia(kind)) { significant.push(index) }
    ranks.push(significant.size)
  }

  Stream { source, tokens, unclosed, significant, ranks, nesting }
}

// The modes that a token pushed are the innermost ones, and have its span.
fn nesting_after<Mode: Owned>(span: Span, open: [OpenMode<Mode>]) -> Nesting {
  last_kept = open.find_last_where(mode => mode.opened_by != span)
  Nesting { kept: if last_kept is some(index) { index + 1 } else { 0 }, depth: open.size }
}

// Returns the byte offset of a place.
pub fn Stream.offset(self, place: Size) -> Size {
  require place <= @tokens.size
  claim result <= @source.size
  claim @tokens[..place].flat_map(token => token.text.bytes) == @source.bytes[..result] by {
    tokens_join(self, place)
  }

  if place == 0 { 0 } else { @tokens[place - 1].span.end }
}

// Returns the index of the next token that isn't trivia, or of the one that's `ahead` of those
// further on. If there's none, it returns the number of tokens.
pub fn Stream.find_next(self, place: Size, ahead: Size = 0) -> Size {
  require place <= @tokens.size
  claim place <= result <= @tokens.size
  claim result == @tokens.size or not @is_trivia_at(result)
  claim if result < @tokens.size {
    @count_significant(place, result) == ahead
  } else {
    @count_significant(place, result) <= ahead
  }

  claim if ahead == 0 {
    every index in place..result { @is_trivia_at(index) }
  }

  found = @significant.get(@ranks[place] + ahead) else @tokens.size
  proof ranks_count(self, place, found)
  found
}

// Returns the place after the token that closes the innermost mode that's open at `place`. If
// there's no such mode, or no such token, it returns the last place.
pub fn Stream.end_of_mode(self, place: Size) -> Size {
  require place <= @tokens.size
  claim place <= result <= @tokens.size

  depth = if place == 0 { 0 } else { @nesting[place - 1].depth }
  closer = @nesting[place..].find_where(nesting => nesting.kept < depth) else return @tokens.size
  place + closer + 1
}

// Returns the span of the token at `index`, or an empty one at the source's end if there's none.
pub fn Stream.span_at(self, index: Size) -> Span {
  @tokens.get(index)?.span else Span { start: @source.size, end: @source.size }
}

// Returns true if the token at `index` is an error, or if there's none and a mode is unclosed.
pub fn Stream.has_mistake_at(self, index: Size) -> Bool {
  if @tokens.get(index) is some(token) { token.is_error() } else { not @unclosed.is_empty() }
}

pub spec fn Stream.is_trivia_at(self, index: Int) -> Bool {
  0 <= index < @tokens.size and @ranks[index + 1] == @ranks[index]
}

// How many of the tokens between two places aren't trivia.
pub spec fn Stream.count_significant(self, start: Int, end: Int) -> Int {
  range_list(start, end).count(index => not @is_trivia_at(index))
}

proof fn ranks_count<Mode: Owned, Kind: Owned, Problem: Owned>(
  stream: Stream<Mode, Kind, Problem>,
  start: Int,
  end: Int,
) {
  require 0 <= start <= end <= stream.tokens.size
  decreases end
  claim stream.count_significant(start, end) == stream.ranks[end] - stream.ranks[start]

  if end > start { ranks_count(stream, start, end - 1) }
}

// Whether `significant` and `ranks` describe the same choice from among `size` tokens.
spec fn is_index(significant: [Size], ranks: [Size], size: Int) -> Bool {
  size >= 0
    and ranks.size == size + 1
    and ranks[0] == 0
    and ranks[size] == significant.size
    and every later in 0..=size {
      every place in 0..later { ranks[place] <= ranks[later] }
    }
    and every place in 0..size { ranks[place + 1] <= ranks[place] + 1 }
    and every rank, index in significant {
      index < size and ranks[index] == rank and ranks[index + 1] == rank + 1
    }
}

proof fn tokens_join<Mode: Owned, Kind: Owned, Problem: Owned>(
  stream: Stream<Mode, Kind, Problem>,
  place: Int,
) {
  require 0 <= place <= stream.tokens.size
  decreases place
  claim stream.tokens[..place].flat_map(token => token.text.bytes)
    == stream.source.bytes[..end_of(stream.tokens[..place])]

  if place > 0 { tokens_join(stream, place - 1) }
}
