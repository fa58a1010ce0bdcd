// Compares a reader with a plain model, for any tokens and anything that a parser does with them.
import lexkit { Cursor, Diagnostic, Mark, OpenMode, Reader, Span, Token }

type Role = trivia | name | plus | failure | stall
type Few = Int where 0 <= it <= 2
type Problem = refused

// What the recognizer does at one character. Every character is an é, which takes two bytes.
data Piece { role: Role, pops: Few, pushes: Few }

fn play(edit cursor: Cursor<Int>, piece: Piece) -> Role fails Problem {
  for _ in 0..piece.pops { _ = cursor.pop_mode() }
  for mode in 0..piece.pushes { cursor.push_mode(mode) }
  if piece.role != :stall { _ = cursor.eat_char() }
  if piece.role == :failure { fail :refused }
  piece.role
}

type Subject = Reader<Int, Role, Problem, Int>
type Entry = Diagnostic<Int, Problem, Int>

fn reader_of(source: Str, pieces: [Piece], is_joining: Bool) -> Subject {
  from source

  if is_joining {
    return Subject.new_joined(
      source,
      -1,
      (edit cursor) => play(edit cursor, pieces[cursor.start / 2]),
      role => role == :trivia,
    )
  }

  Subject.new(
    source,
    -1,
    (edit cursor) => play(edit cursor, pieces[cursor.start / 2]),
    role => role == :trivia,
  )
}

// It has no indexes, and works out each answer from the pieces. A copy of it serves as a mark.
// Its place counts pieces, and a token is known by its first piece.
data Model {
  pieces: List<Piece>,
  is_joining: Bool,
  place: Size = 0,
  complaints: List<(Span, Int)> = [],
}

fn span_at(index: Size) -> Span { Span { start: 2 * index, end: 2 * index + 2 } }

// Whether this piece is joined to the one before it.
fn Model.is_joined(self, index: Size) -> Bool {
  @is_joining
    and 0 < index < @pieces.size
    and @pieces[index].role is :failure | :stall
    and @pieces[index].role == @pieces[index - 1].role
}

fn Model.token_at(self, index: Size) -> Span {
  var end = index + 1
  while @is_joined(end) { end += 1 }
  Span { start: 2 * index, end: 2 * end }
}

fn Model.spans(self, start: Size, end: Size) -> List<Span> {
  var spans = List<Span>()
  for index in start..end {
    if not @is_joined(index) { spans.push(@token_at(index)) }
  }

  spans
}

fn Model.open_at(self, place: Size) -> List<OpenMode<Int>> {
  var open = List<OpenMode<Int>>()
  for index, piece in @pieces[..place] {
    if piece.role == :stall { continue }
    for _ in 0..piece.pops { _ = open.pop() }
    for mode in 0..piece.pushes { open.push(OpenMode { mode, opened_by: span_at(index) }) }
  }

  open
}

fn Model.upcoming(self) -> List<Size> {
  var indexes = List<Size>()
  for index in @place..@pieces.size {
    if @pieces[index].role != :trivia and not @is_joined(index) { indexes.push(index) }
  }

  indexes
}

fn Model.take_any_of(edit self, roles: [Role]) -> Span? {
  next = try @upcoming().first()
  if not roles.has(@pieces[next].role) { return none }
  span = @token_at(next)
  @place = span.end / 2
  span
}

fn Model.skip(edit self) {
  mode = @open_at(@place).last()
  while @place < @pieces.size {
    @place += 1
    if @is_joined(@place) { continue }
    if mode is some(open) and not @open_at(@place).has(open) { return }
  }
}

fn Model.complain(edit self, complaint: Int) {
  var span = Span { start: 2 * @pieces.size, end: 2 * @pieces.size }
  if @upcoming().first() is some(next) {
    if @pieces[next].role is :failure | :stall { return }
    span = span_at(next)
  } else if not @open_at(@pieces.size).is_empty() {
    return
  }

  if not @complaints.any(((other, _)) => other == span) { @complaints.push((span, complaint)) }
}

// It can't go forward, bring back a complaint, or drop one from before the mark's place. No two
// complaints are equal, since each holds the number of its step.
fn Model.can_go_back(self, mark: Model) -> Bool {
  mark.place <= @place
    and mark.complaints.all(complaint => @complaints.has(complaint))
    and @complaints.all(
      complaint => complaint.0.start >= 2 * mark.place or mark.complaints.has(complaint)
    )
}

fn Model.list(self) -> List<Entry> {
  var list = List<Entry>()
  unclosed = @open_at(@pieces.size)
  for index in 0..=@pieces.size {
    span = span_at(index)
    if @pieces.get(index)?.role is some(role) and not @is_joined(index) {
      if role == :failure {
        list.push(Entry { span: @token_at(index), cause: :failed(:refused) })
      }

      if role == :stall { list.push(Entry { span: @token_at(index), cause: :stalled }) }
    }

    for open in unclosed {
      if open.opened_by == span { list.push(Entry { span, cause: :unclosed(open.mode) }) }
    }

    for (at, complaint) in @complaints {
      if at.start == span.start { list.push(Entry { span: at, cause: :complaint(complaint) }) }
    }
  }

  list
}

type Step = take_any | take_name | expect_name | complain | skip | mark | go_back(u8)

// A mark, and all that was so when it was made. It's a later one once an earlier has been used.
data Saved { mark: Mark, model: Model, text: Text, has_complained: Bool, is_later: Bool = false }

fn text_of(tokens: [Token<Role, Problem>]) -> Text { tokens.map(token => token.text).join("") }

test "a reader agrees with the model" (pieces: List<Piece>, steps: List<Step>) {
  expect_agreement(pieces, steps, is_joining: false)
}

test "a reader that joins errors agrees with the model" (pieces: List<Piece>, steps: List<Step>) {
  expect_agreement(pieces, steps, is_joining: true)

  // Few of the drawn failures are neighbours, so this makes more runs that change modes.
  junk =
    pieces.map(piece => if piece.role == :plus { Piece { ..piece, role: :failure } } else { piece })
  expect_agreement(junk, steps, is_joining: true)
}

// Few drawn steps use a mark that the reader has gone back past, and these all do.
test "a later mark agrees with the model" (
  pieces: List<Piece>,
  first: List<Step>,
  second: List<Step>,
) {
  var steps: List<Step> = [:mark]
  steps.extend(first.filter(step => step is not :mark).first_items(3))
  steps.extend([:mark, :go_back(0)])
  steps.extend(second)
  steps.push(:go_back(1))
  expect_agreement(pieces, steps, is_joining: false)
}

fn expect_agreement(pieces: [Piece], steps: [Step], is_joining: Bool) {
  source = "é".repeat(pieces.size)
  var reader = reader_of(source, pieces, is_joining), model = Model { pieces, is_joining }
  var marks = List<Saved>(), text = "", has_complained = false
  for number, step in steps {
    trivia = text_of(reader.trivia())
    var taken: Token<Role, Problem>? = none
    match step {
      :take_any => {
        taken = reader.take()
        expect taken?.span == model.take_any_of(Role.all)
      }
      :take_name => {
        taken = reader.take_if(role => role == :name)
        expect taken?.span == model.take_any_of([:name])
      }
      :expect_name => {
        taken = reader.expect(role => role == :name, number)
        expect taken?.span == model.take_any_of([:name])
        if taken is none {
          model.complain(number)
          has_complained = true
        }
      }
      :complain => {
        reader.complain(number)
        model.complain(number)
        has_complained = true
      }
      :skip => {
        start = model.place
        skipped = reader.skip_mode()
        model.skip()
        expect skipped.map(token => token.span) == model.spans(start, model.place)
        text.add(text_of(skipped))
      }
      :mark => marks.push(Saved { mark: reader.mark(), model, text, has_complained })
      :go_back(choice) => {
        if marks.is_empty() { continue }
        chosen = choice % marks.size
        saved = copy marks[chosen]
        is_accepted = has_gone_back(edit reader, saved.mark)
        expect is_accepted == model.can_go_back(saved.model)
        if is_accepted {
          model = saved.model
          text = saved.text
          has_complained = saved.has_complained
          for edit later in marks[chosen + 1..] { later.is_later = true }
        } else {
          expect saved.is_later
        }
      }
    }

    if taken is some(token) { text.add(trivia + token.text) }
    expect text == source[..reader.offset()] and reader.offset() == 2 * model.place
    expect not (has_complained and reader.diagnostics().is_empty())
    expect_same_view(reader, model)
  }
}

fn has_gone_back(edit reader: Subject, mark: Mark) -> Bool {
  reader.go_back(mark) catch _ { return false }
  true
}

fn expect_same_view(reader: Subject, model: Model) {
  upcoming = model.upcoming()
  for ahead in 0..=upcoming.size {
    expect reader.peek(ahead)?.span == upcoming.get(ahead).map(index => model.token_at(index))
  }

  expect reader.trivia().map(token => token.span)
    == model.spans(model.place, upcoming.first() else model.pieces.size)
  expect reader.diagnostics() == model.list()
}
