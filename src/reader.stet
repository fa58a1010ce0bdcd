// What a parser reads tokens with.

must only panic explicitly

import ./cursor { Cursor }
import ./diagnostic { Diagnostic }
import ./joining { is_fully_joined }
import ./lines { LineIndex }
import ./nesting { NestedScan }
import ./span { Span }
import ./stream { Stream }
import ./token { Token }

// A place among the tokens of a whole source, and the complaints that a parser has made so far.
// "The next token" always means the next one that isn't trivia.
pub type Reader<Mode: Owned, Kind: Owned, Problem: Owned, Complaint: Owned> {
  stream: Stream<Mode, Kind, Problem>,
  lines: LineIndex,
  // How many tokens have been taken, trivia included.
  place: Size = 0,
  // In the order they were made, which is also their order in the source.
  complaints: List<ComplaintRecord<Complaint>> = [],
  // How many complaints have ever stood, including those that were undone.
  made: Int = 0,
} where place <= stream.scan.tokens.size
  claim every record in @complaints {
    record.serial < @made
      and record.index <= @stream.find_next(@place)
      and not @stream.has_mistake_at(record.index)
  }

  // Complaints are in order, and no two stand at one token.
  claim every j, later in @complaints {
    every record in @complaints[..j] { record.index < later.index and record.serial < later.serial }
  }
  claim every pub method { identical(@stream, old @stream) }
  claim every pub method except [go_back] { @continues(old self) }

  // Nothing drops a complaint at a token that's still taken afterwards.
  claim every pub method {
    every i, record in old @complaints {
      if record.index < @place { identical(@complaints.get(i), some(record)) }
    }
  }

// A complaint that stands at the token with this index, or at the end if no token has it. `serial`
// is how many were made before it, which tells it from an undone one that it replaced.
type ComplaintRecord<Complaint: Owned> { complaint: Complaint, index: Size, serial: Int }

// A reader's place and complaints at one moment, to go back to.
pub type Mark { place: Size, complaint_count: Size, made: Int }

// The reader couldn't go back to that mark, and is unchanged.
pub data MarkRefused {}

MarkRefused is Shown {
  fn text(self) -> Text { "that mark has been undone, or is another reader's" }
}

// Scans all of `source`, as `scan` does, and starts before its first token. `is_trivia` is asked
// once about each good token. An error token is never trivia.
pub fn Reader.new<Mode: Owned + Copy, Kind: Owned, Problem: Owned, Complaint: Owned>(
  source: Str,
  take base_mode: Mode,
  recognize: fn(edit Cursor<Mode>) -> Kind fails Problem,
  is_trivia: fn(Kind) -> Bool,
) -> Reader<Mode, Kind, Problem, Complaint> {
  from source
  claim result.source() == source and result.taken().size == 0 and result.standing().size == 0
  claim result.stream.has_trivia(is_trivia)

  Reader {
    stream: Stream.new(NestedScan.new(source, base_mode, recognize), is_trivia),
    lines: LineIndex.new(source),
  }
}

// The same, but with each run of errors joined into one token, as `scan_joined` does.
pub fn Reader.new_joined<Mode: Owned + Copy, Kind: Owned, Problem: Owned + Equal, Complaint: Owned>(
  source: Str,
  take base_mode: Mode,
  recognize: fn(edit Cursor<Mode>) -> Kind fails Problem,
  is_trivia: fn(Kind) -> Bool,
) -> Reader<Mode, Kind, Problem, Complaint> {
  from source
  claim result.source() == source and result.taken().size == 0 and result.standing().size == 0
  claim result.stream.has_trivia(is_trivia)
  claim is_fully_joined(result.tokens(), source)

  Reader {
    stream: Stream.new(NestedScan.new(source, base_mode, recognize).joined(), is_trivia),
    lines: LineIndex.new(source),
  }
}

// Returns all of the source's tokens, trivia included, wherever the reader is.
pub fn Reader.tokens(self) -> [Token<Kind, Problem>] { @stream.scan.tokens }

// Returns the byte offset of the reader's place, which is the end of the last token that it took.
pub fn Reader.offset(self) -> Size {
  claim result <= @source().size
    and @taken().flat_map(token => token.text.bytes) == @source()[..result]

  @stream.offset(@place)
}

// Returns the next token, or the one that's `ahead` tokens after it. Returns none past the end.
pub fn Reader.peek(self, ahead: Size = 0) -> read Token<Kind, Problem>? {
  claim (result is none) == (@stream.count_significant(@place, @tokens().size) <= ahead)
  claim if result is some(token) {
    any index in @place..@tokens().size {
      identical(@tokens()[index], token)
        and not @stream.is_trivia_at(index)
        and @stream.count_significant(@place, index) == ahead
    }
  }

  @tokens().get(@stream.find_next(@place, ahead))
}

// Returns the trivia from here up to the next token, or up to the end.
pub fn Reader.trivia(self) -> [Token<Kind, Problem>] {
  claim identical(result, @tokens()[@place..@place + result.size])
    and not @stream.is_trivia_at(@place + result.size)
  claim every index in @place..@place + result.size { @stream.is_trivia_at(index) }

  @tokens()[@place..@stream.find_next(@place)]
}

// Takes the next token, even if it's an error, and passes the trivia before it. If there's no next
// token, it doesn't move.
pub fn Reader.take<Mode: Owned, Kind: Owned + Copy, Problem: Owned + Copy, Complaint: Owned>(
  edit self,
) -> Token<Kind, Problem>? {
  claim identical(result, (old self).peek()) and @has_taken(old self, result)

  next = @stream.find_next(@place)
  if next == @tokens().size { return none }
  @place = next + 1
  @tokens()[next]
}

// Takes the next token if it's good and its kind passes the test. Otherwise it doesn't move.
pub fn Reader.take_if<Mode: Owned, Kind: Owned + Copy, Problem: Owned + Copy, Complaint: Owned>(
  edit self,
  accepts: fn(Kind) -> Bool,
) -> Token<Kind, Problem>? {
  claim (result is not none) == ((old self).peek()?.outcome is some(:ok(kind)) and accepts(kind))
  claim @has_taken(old self, result)

  if @peek() is some(next) and next.kind() is some(kind) and accepts(kind) { @take() } else { none }
}

// Takes and returns every token, trivia too, up to and including the one that closes the innermost
// mode that's open here. If no mode is open, or it never closes, that's all of the rest.
pub fn Reader.skip_mode<Mode: Owned, Kind: Owned + Copy, Problem: Owned + Copy, Complaint: Owned>(
  edit self,
) -> List<Token<Kind, Problem>> {
  claim identical(@taken(), (old self).taken() + result)

  // So a parser that recovers in a loop can't get stuck.
  claim result.size > 0 or @taken().size == @tokens().size

  start = @place
  @place = @stream.scan.end_of_mode(start)
  copy @tokens()[start..@place]
}

// Takes the next token as take_if does, or else complains.
pub fn Reader.expect<Mode: Owned, Kind: Owned + Copy, Problem: Owned + Copy, Complaint: Owned>(
  edit self,
  accepts: fn(Kind) -> Bool,
  take complaint: Complaint,
) -> Token<Kind, Problem>? {
  claim (result is not none) == ((old self).peek()?.outcome is some(:ok(kind)) and accepts(kind))
  claim @has_taken(old self, result)
  claim if result is none {
    @has_complained(old self, old complaint)
  } else {
    identical(@standing(), (old self).standing())
  }

  token = @take_if(accepts)
  if token is none { @complain(complaint) }
  token
}

// Complains about the next token, or about the source's end if there's none. So that one mistake
// gives one message, the complaint is dropped at an error token, at the end if a mode is unclosed,
// and where a complaint already stands.
pub fn Reader.complain(edit self, take complaint: Complaint) {
  claim @has_complained(old self, old complaint)
  claim @errors().size + @unclosed().size + @standing().size > 0
  claim @place == old @place

  index = @stream.find_next(@place)
  if @stream.has_mistake_at(index) or @has_complaint_at_next() { return }
  @complaints.push(ComplaintRecord { complaint, index, serial: @made })
  @made += 1
}

// No complaint is beyond the next token, so only the last one could be there.
fn Reader.has_complaint_at_next(self) -> Bool {
  claim result == @standing().any(entry => entry.span == @stream.span_at(@stream.find_next(@place)))

  @complaints.last()?.index == @stream.find_next(@place)
}

pub fn Reader.mark(self) -> Mark {
  Mark { place: @place, complaint_count: @complaints.size, made: @made }
}

// Returns to a mark's place, and drops the complaints made since. That mark and earlier ones can be
// used again. A later mark, or another reader's, may be refused, and always is if it would drop a
// complaint at a token before its place.
pub fn Reader.go_back(edit self, mark: Mark) fails MarkRefused {
  claim if fails { identical(self, old self) } else { (old self).continues(self) }
  claim succeeds == (old self).reaches_by_undoing(mark)

  if not @can_go_back(mark) { fail MarkRefused {} }
  @place = mark.place
  @complaints.truncate(mark.complaint_count)
}

// The whole rule for accepting a mark. Complaints are in order, so it only has to look at the last
// one that would be kept and the first that would be dropped.
fn Reader.can_go_back(self, mark: Mark) -> Bool {
  // Going forward would pass tokens that nobody took.
  if mark.place > @place { return false }

  // A complaint that was undone can't be brought back, even if another has replaced it.
  if mark.complaint_count > @complaints.size { return false }
  if @complaints[..mark.complaint_count].last() is some(kept) {
    if kept.serial >= mark.made { return false }

    // Only another reader's mark could leave a complaint beyond its next token.
    if kept.index > @stream.find_next(mark.place) { return false }
  }

  // Dropping a complaint at a token that stays taken would hide a mistake.
  not (@complaints.get(mark.complaint_count) is some(dropped) and dropped.index < mark.place)
}

// Lists the whole source's error tokens and unclosed modes, and the complaints that stand, by where
// their spans start. On a tie, the error token comes first, then modes from the outermost, and then
// the complaint.
pub fn Reader.diagnostics<Mode: Owned + Copy, Kind: Owned, Problem: Owned + Copy, Complaint: Owned + Copy>(
  self,
) -> List<Diagnostic<Mode, Problem, Complaint>> {
  spec entries = @errors() + @unclosed() + @standing()

  claim is_permutation(result, entries)
  claim every j in 0..result.size {
    every i in 0..j { result[i].span.start <= result[j].span.start }
  }

  claim keeps_ties(result, entries, (a, b) => a.span.start < b.span.start)

  var all = @tokens().filter_map(token => of_error<Mode, Kind, Problem, Complaint>(token))
  for done, open in @stream.scan.unclosed {
    invariant identical(all, @errors() + @unclosed()[..done])

    all.push(Diagnostic { span: open.opened_by, cause: :unclosed(open.mode) })
  }

  for done, record in @complaints {
    invariant identical(all, @errors() + @unclosed() + @standing()[..done])

    all.push(Diagnostic {
      span: @stream.span_at(record.index),
      cause: :complaint(record.complaint),
    })
  }

  all.sort_by_int(diagnostic => diagnostic.span.start)  // It's stable, which settles the ties.
  all
}

// Shows a span of whole characters in three lines, as LineIndex.show does.
pub fn Reader.show(self, span: Span, message: Str) -> Text {
  require span.start <= span.end
  require @lines.source.is_boundary(span.start), @lines.source.is_boundary(span.end)

  @lines.show(span, message)
}

fn of_error<Mode: Owned, Kind: Owned, Problem: Owned + Copy, Complaint: Owned>(
  token: Token<Kind, Problem>,
) -> Diagnostic<Mode, Problem, Complaint>? {
  match token.outcome {
    :ok(_) => none
    :failed(problem) => Diagnostic { span: token.span, cause: :failed(problem) }
    :stalled => Diagnostic { span: token.span, cause: :stalled }
  }
}

pub spec fn Reader.source(self) -> [u8] { @stream.scan.source.bytes }

// The tokens before the reader's place, trivia included.
pub spec fn Reader.taken(self) -> [Token<Kind, Problem>] { @tokens()[..@place] }

// Whether `token` came next for `earlier`, and just it and its trivia have been taken since. If
// there's no token, nothing has been.
pub spec fn Reader.has_taken(
  self,
  earlier: Reader<Mode, Kind, Problem, Complaint>,
  token: Token<Kind, Problem>?,
) -> Bool {
  if token is some(next) {
    identical(token, earlier.peek())
      and identical(@taken(), earlier.taken() + earlier.trivia() + [next])
  } else {
    identical(@taken(), earlier.taken())
  }
}

// Whether `complaint` has been added since `earlier`, or dropped if that's the rule there.
pub spec fn Reader.has_complained(
  self,
  earlier: Reader<Mode, Kind, Problem, Complaint>,
  complaint: Complaint,
) -> Bool {
  next = earlier.peek()
  span = next?.span else Span { start: @stream.scan.source.size, end: @stream.scan.source.size }
  is_reported = if next is some(token) { token.is_error() } else { @unclosed().size > 0 }
  if is_reported or earlier.standing().any(entry => entry.span == span) {
    identical(@standing(), earlier.standing())
  } else {
    identical(
      @standing(),
      earlier.standing()
        + [Diagnostic<Mode, Problem, Complaint> { span, cause: :complaint(complaint) }],
    )
  }
}

// Whether this reader has only moved on since `earlier`, and added complaints from that place on.
pub spec fn Reader.continues(self, earlier: Reader<Mode, Kind, Problem, Complaint>) -> Bool {
  identical(@stream, earlier.stream)
    and earlier.place <= @place
    and earlier.made <= @made
    and earlier.complaints.size <= @complaints.size
    and identical(@complaints[..earlier.complaints.size], earlier.complaints)
    and every added in @complaints[earlier.complaints.size..] { added.index >= earlier.place }
}

// Whether undoing is all it takes to get to `mark`. Each complaint that's kept is older than the
// mark and no further on than its next token, and none that's dropped is from before its place.
spec fn Reader.reaches_by_undoing(self, mark: Mark) -> Bool {
  mark.place <= @place
    and mark.complaint_count <= @complaints.size
    and every kept in @complaints[..mark.complaint_count] {
      kept.serial < mark.made and kept.index <= @stream.find_next(mark.place)
    }
    and every dropped in @complaints[mark.complaint_count..] { dropped.index >= mark.place }
}

// An entry for each of the source's error tokens.
pub spec fn Reader.errors(self) -> [Diagnostic<Mode, Problem, Complaint>] {
  @tokens()
    .filter(token => token.outcome is not :ok(_))
    .map(token => Diagnostic<Mode, Problem, Complaint> {
      span: token.span,
      cause: if token.outcome is :failed(problem) { :failed(problem) } else { :stalled },
    })
}

// An entry for each mode that never closes, outermost first.
pub spec fn Reader.unclosed(self) -> [Diagnostic<Mode, Problem, Complaint>] {
  @stream.scan.unclosed.map(open => Diagnostic<Mode, Problem, Complaint> {
    span: open.opened_by,
    cause: :unclosed(open.mode),
  })
}

// An entry for each complaint that stands.
pub spec fn Reader.standing(self) -> [Diagnostic<Mode, Problem, Complaint>] {
  @complaints.map(record => Diagnostic<Mode, Problem, Complaint> {
    span: @stream.span_at(record.index),
    cause: :complaint(record.complaint),
  })
}
