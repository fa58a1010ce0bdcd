# lexkit

lexkit is a Stet package that does the bookkeeping of a hand-written lexer. It gives you a cursor with lookahead, a stack of modes, longest-match operator tables and source spans. You bring the token and mode types, and a *recognizer*, which is a function that reads one token at the cursor. Scanning always advances, and the tokens cover the input exactly, however malformed it is. A *reader* then hands those tokens to your parser, and helps it to recover and to show what's wrong.

The first two sections show the main job. After them come [two ways to handle errors](#handling-errors), the [reference](#reference), the [limits](#limits), [what's proved](#whats-proved) and [what's only tested](#whats-only-tested).

## Scan a source
Add the package to your project with `stet add PATH/TO/lexkit local/lexkit`. If you don't have a project yet, `stet new . tool empty` makes one. Each example here is a whole program. Save it as src/main.stet and run `stet run src/main.stet`, and it prints what's shown below it.

Write a recognizer that consumes one token and returns its kind, or else fails. `scan` calls it until the source is used up. A failure becomes an error token, and any mode that's still open at the end is reported.

```stet
import local/lexkit { Cursor, Operators }

type Kind = space | number | less | shift | open | close
type Mode = top | parentheses
type Problem = unexpected | unopened

const operators = Operators<Kind>.of([("<", :less), ("<<", :shift)])
const digits = ascii_set("0123456789")

fn recognize(edit cursor: Cursor<Mode>) -> Kind fails Problem {
  if cursor.eat_run(" ") != "" { return :space }
  if cursor.eat_run(digits) != "" { return :number }
  if cursor.eat(")") { return if cursor.pop_mode() { :close } else { fail :unopened } }
  if cursor.eat("(") {
    cursor.push_mode(:parentheses)
    return :open
  }

  cursor.eat_operator(operators) else fail :unexpected
}

fn main() {
  scan = lexkit.scan("(1<<é", Mode.top, recognize)
  for token in scan.tokens { Console.print("{token.text} {token.outcome}") }
  for open in scan.unclosed { Console.print("unclosed at byte {open.opened_by.start}") }
}
```
```text
( ok(open)
1 ok(number)
<< ok(shift)
é failed(unexpected)
unclosed at byte 0
```

## Parse its tokens
A `Reader` scans the whole source when it's made. It passes over *trivia*, the kinds of token that you tell it to ignore, such as spaces, and it gathers your parser's complaints with the lexer's errors. This parser checks sums. After a mistake in parentheses, it carries on from where they close.

```stet
import local/lexkit { Cursor, Reader }

type Kind = space | number | plus | open | close
type Mode = top | parentheses
type Problem = unexpected | unopened
type Parser = Reader<Mode, Kind, Problem, Text>  // The last type is that of a complaint.

fn recognize(edit cursor: Cursor<Mode>) -> Kind fails Problem {
  if cursor.eat_run(ascii_set(" \n")) != "" { return :space }
  if cursor.eat_run(ascii_set("0123456789")) != "" { return :number }
  if cursor.eat("+") { return :plus }
  if cursor.eat(")") { return if cursor.pop_mode() { :close } else { fail :unopened } }
  if not cursor.eat("(") { fail :unexpected }
  cursor.push_mode(:parentheses)
  :open
}

// These return false after a mistake that they haven't recovered from.
fn sum(edit parser: Parser) -> Bool {
  while term(edit parser) {
    if parser.take_if(kind => kind == :plus) is none { return true }
  }

  false
}

fn term(edit parser: Parser) -> Bool {
  token = parser.expect(kind => kind is :number | :open, "expected a number") else return false
  if token.kind() == :number { return true }
  if not sum(edit parser) or parser.expect(kind => kind == :close, "expected + or )") is none {
    _ = parser.skip_mode()
  }

  true
}

fn main() {
  source = "(1 + + (2)) + (3 45)\n+ (6 § 7) + (8"
  var parser = Parser.new(source, :top, recognize, kind => kind == :space)
  if sum(edit parser) and parser.peek() is not none { parser.complain("expected +") }

  for diagnostic in parser.diagnostics() {
    message = match diagnostic.cause {
      :failed(_) | :stalled => "this doesn't belong here"
      :unclosed(_) => "this never closes"
      :complaint(text) => text
    }

    Console.print(parser.show(diagnostic.span, message))
  }
}
```
```text
1:6: expected a number
(1 + + (2)) + (3 45)
     ^
1:18: expected + or )
(1 + + (2)) + (3 45)
                 ^^
2:6: this doesn't belong here
+ (6 § 7) + (8
     ^
2:13: this never closes
+ (6 § 7) + (8
            ^
```

There are two longer demos, which `stet run FILE` runs. examples/template.stet scans expressions nested inside strings, and examples/chess.stet reads game notation (most of PGN, but not marks such as `$1`).

## Handling errors
### Recovering from a missing quote
If a string isn't closed on its line, pop its mode and fail. You get one error, and the next line is read as usual.

```stet
import local/lexkit { Cursor }

type Kind = code | quote | text
type Mode = top | string
type Problem = unterminated

fn in_string(edit cursor: Cursor<Mode>) -> Kind fails Problem {
  if cursor.eat_while(char => char is not '"' | '\n') != "" { return :text }
  _ = cursor.pop_mode()  // The string ends here, at a quote or a line break.
  if cursor.eat("\"") { :quote } else { fail :unterminated }
}

fn recognize(edit cursor: Cursor<Mode>) -> Kind fails Problem {
  if cursor.mode() == :string { return in_string(edit cursor) }
  if cursor.eat_until("\"") != "" { return :code }
  _ = cursor.eat("\"")
  cursor.push_mode(:string)
  :quote
}

fn main() {
  scan = lexkit.scan("\"a\nb \"c\"", Mode.top, recognize)
  Console.print(scan.tokens.map(token => "{token.outcome}").join(" "))
}
```
```text
ok(quote) ok(text) failed(unterminated) ok(code) ok(quote) ok(text) ok(quote)
```

The error token covers the line break. If the source ends inside a string, the recognizer isn't called again, so that string's mode is in `unclosed`.

### One error for a run of junk
Call `scan_joined` in place of `scan`, or `Reader.new_joined` in place of `Reader.new`. They take the same arguments, and need problems that `==` can compare.

```stet
import local/lexkit { Cursor, Reader }

type Kind = space | number
type Problem = unexpected

fn recognize(edit cursor: Cursor<()>) -> Kind fails Problem {
  if cursor.eat_run(" ") != "" { return :space }
  if cursor.eat_run(ascii_set("0123456789")) != "" { :number } else { fail :unexpected }
}

fn main() {
  source = "1 True “demo”"
  scan = lexkit.scan_joined(source, (), recognize)
  Console.print(scan.tokens.map(token => token.text).join("|"))

  reader = Reader<(), Kind, Problem, Text>.new_joined(source, (), recognize, kind => kind == :space)
  for error in reader.diagnostics() { Console.print(reader.show(error.span, "expected a number")) }
}
```
```text
1| |True| |“demo”
1:3: expected a number
1 True “demo”
  ^^^^
1:8: expected a number
1 True “demo”
       ^^^^^^
```

## Reference
### Scanning
`scan(source, base_mode, recognize)` returns all the `tokens`, and the modes that were left `unclosed`, outermost first, each with the span of the token that opened it. `is_clean()` says that there are no errors and no such modes. To take one token at a time, make a `Scanner.new(source, base_mode)`, call its `next(recognize)` or `peek(recognize)`, and read its `open_modes` at the end. To look further ahead, copy it once and keep the copy in front.

A token has a `text`, a `span` and an `outcome`. `kind()` is none for an error token, and `is_error()` is true.

| Your recognizer | The outcome | The token covers | Its changes of mode |
|-|-|-|-|
| consumes text and returns a kind | `:ok(kind)` | what it consumed | apply |
| fails | `:failed(problem)` | what it consumed, or else one character | apply |
| returns a kind but consumes nothing | `:stalled` | one character | are dropped |

- **A failure keeps its pops and pushes,** whether or not it consumed anything. A mode that it pushed has the error token's span. To fail with the modes untouched, restore a saved cursor first.
- **Neighbouring errors stay apart,** unless you ask for them to be joined, as below.
- **Nothing is skipped.** Give whitespace and comments kinds of their own.
- **Spans count bytes** from 0, and `end` is exclusive. `LineIndex.new(source).position(offset)` gives a line and a column in constant time. Both count from 1, lines end at LF, and a column is one Char.
- For a lexer without modes, use `Cursor<()>` and pass `()`. A recognizer that never fails still has to name a failure type, as in `-> Kind fails Problem`. Kinds and modes can't borrow, so use the token's `text`, or a Text.

### Joining errors
- **An error is joined to the one just before it** if both stalled, or both failed with equal problems, whether or not they consumed anything. Any token between them keeps them apart, even trivia. A token that starts a line is never joined to the one before it.
- **A run becomes one error token,** with its parts' outcome, and a span and text that cover them all. A reader treats it like any other. It closes every mode that one of its parts closed, so a skip that ends inside a run takes all of it.
- **Nothing else changes.** The source is scanned as usual and joined afterwards, so your recognizer is still called for each part, and the good tokens and unclosed modes are the same. A mode that a failure opened inside a run keeps that failure's own span. A Scanner never joins.

### The cursor
| To | Use |
|-|-|
| Look | `peek(ahead = 0)`, `is_at(text)`, `is_at_end()`, `is_at_line_start()`, `rest()`, and `lexeme()` for the token so far |
| Consume one thing | `eat_char()`, `eat_if(test)`, `eat(text)`, `eat_operator(table)` or `eat_bytes(size)` |
| Consume a run | `eat_run(ascii_set)`, `eat_while(test)` or `eat_until(text)` |
| Use modes | `mode()`, `depth()`, `push_mode(mode)`, and `pop_mode()`, which returns false if only the base mode is left |
| Backtrack | `saved = cursor`, and later `cursor = saved` |

Lookahead starts at the cursor, after whatever this token has consumed. A line starts the source and follows each LF, so a lone CR isn't a line break. To look past a run of any length, eat it from a copy of the cursor.

### Operator tables
Build one with `Operators.of(entries)`, or with `new()` and `add(spelling, kind)`. An empty or repeated spelling is refused. `longest_match(text)` finds the longest entry that a text starts with, and `get(spelling)` finds an exact one. Look up a keyword by `get` on a whole word, since the longest match in `iffy` would be `if`.

### The reader
*The next token* is the next one that isn't trivia, and an error token is never trivia. *Your place* is just after the last token that you took, and `offset()` gives it in bytes. `tokens()` gives all that `scan` would, or `scan_joined` if you asked for joining.

| To | Use | Which |
|-|-|-|
| Look | `peek(ahead = 0)` | gives the next token or one further on, or none past the end |
| | `trivia()` | gives the trivia from your place up to the next token, or the end |
| Take | `take()` | takes the next token, even an error, and passes that trivia |
| | `take_if(test)` | does so only for a good token whose kind passes. If nothing is taken, you don't move |
| Complain | `complain(complaint)` | complains at the next token's span, or else at an empty one at the source's end |
| | `expect(test, complaint)` | is `take_if`, and complains if that takes nothing |
| Backtrack | `mark()`, and later `go_back(mark)` | returns to that place, and drops the complaints made since |
| Recover | `skip_mode()` | takes and returns every token, trivia too, through the one that closes the innermost mode that's open at your place |
| Report | `diagnostics()` | lists the whole source's error tokens and unclosed modes, and your complaints |
| | `show(span, message)` | gives three lines, as above. `LineIndex` has it too |

- **One mistake gives one message.** A complaint is dropped at an error token, at the end if a mode is unclosed, and where one already stands.
- **A mark can be used again,** until you go back to an earlier one. After that, or if it's another reader's, `go_back` may fail with `MarkRefused`, and then changes nothing. It always fails if it would move forward, or drop a complaint at a token before the mark's place. Readers have no identity, so another's mark that happens to fit is used as if it were this one's.
- **A skip passes over nested modes.** Trivia or a failure can close the mode, as can a token that pops it and pushes another. If it never closes, or none is open, the skip goes to the source's end.
- **The list is ordered by where spans start.** An unclosed mode has its opener's span, which inside a joined run is that one failure's. On a tie, the error token comes first, then modes from the outermost, then the complaint.
- **Looking, taking, marking and showing take constant time,** apart from copying the token that's taken. Going back takes time only for the complaints that it drops, and a skip for the tokens that it returns. `diagnostics()` goes through every token, so don't call it for each one.

### Showing a span
- **`show` leaves out the line's LF or CR LF,** and keeps 40 characters before the span's start and 40 from there on, with `…` for a part that's cut. The span has to be whole characters of the source, or it panics.
- **The third line counts terminal columns.** It has a space for each one before the span, and a `^` for each one of the span that's shown, and at least one. A tab before the span stays a tab, and one inside it gets one `^`. The column in the first line, and the cut at 40, count characters.
- **Terminals differ, so the `^` lines up only as far as yours follows this rule.** Each character is counted by itself: two columns for an East Asian wide or fullwidth character or an emoji, none for one that takes no space, such as a combining accent, and else one. So an emoji that's made of several characters counts as their sum. An emoji is a character that's drawn as one by default. A symbol that's text by default, such as `❤` or `©`, counts as one, and so does each of a flag's two letters.
- **A source can't control your terminal through `show`.** In the shown line, each of these is one `�` (U+FFFD): U+0000 to U+001F except the tab, U+007F to U+009F, U+202A to U+202E, and U+2066 to U+2069.
- **Your message is shown as you gave it,** so one with a line break makes more than three lines. A token's `text` is still the source's, so take care if you put it in a message.

## Limits
- **A whole source's tokens are kept in memory.** At 10 million tokens, a scan takes about 80 bytes a token, and a reader about 110. A joined run briefly takes what its parts would. A Scanner keeps no tokens.
- **The example parser recurses.** It coped with 300,000 nested parentheses, and stopped at a million. If you copy it for untrusted input, limit its depth.
- **A byte order mark is an ordinary character,** which your recognizer has to handle.
- **The recognizer's own behaviour is yours.** If it panics or never returns, so does the scan. `peek` calls it too, so a closure that counts its calls will count those.
- **Two ways of looking ahead are quadratic.** A cursor's `peek(ahead)` counts from the cursor each time, so don't loop over `ahead`. Each copy of a Scanner takes time for every open mode, so don't make one for each token of deeply nested input.
- **An operator table doesn't suit a dictionary.** A lookup goes through the entries that share a first byte, which is fine for operators and keywords.
- **If your modes hold a Text or bytes,** Stet won't let you keep what `rest()`, `lexeme()`, `mode()` or a Scanner's `peek` returned once the cursor or scanner changes. It suggests `copy`, which suits a lexeme or a mode, but **`copy cursor.rest()` makes a scan quadratic.** Slice the source instead, as in `cursor.source[cursor.offset..]`. In place of a peeked token, keep the one that `next` returns. tests/text_modes.tests reads heredocs that way.
- **If your complaints or a reader's other types hold a Text,** Stet won't let you use a peeked token's `text` once the reader changes. Use the token that `take` returns. To keep trivia, write `copy reader.trivia()`.
- **The chess demo's comments can run on without a problem being reported.** A lone CR doesn't end a `;` comment, and a `{` comment that lacks its `}` runs to the next `}`.

## What's proved
Stet proves these rules for every source. The claims are beside the code in lexkit.stet and src/, and those about several calls are in laws/.

**Scanning**
- Every token covers at least one whole character, the spans tile the source, and joining the tokens' text gives it back. `scan` always ends and never panics, as long as that's true of your recognizer.
- From `scan` and from a Scanner, each token has the outcome and covers the text that the table above says.
- `scan`'s `unclosed`, like a Scanner's `open_modes`, is exactly what a plain stack would hold after the pushes and pops of the good tokens and the failures. Each mode has the span of the token that pushed it, and a stalled token changes none of them.
- After a failure, the next call starts in the mode, and at the depth, that the failing one ended in.
- `is_clean()` is true exactly when no token failed or stalled and no mode is unclosed, so a failure that closes the last mode still counts. `is_error()` and `kind()` agree with a token's outcome.
- `next` and `peek` call the recognizer at the scanner's place, and in its innermost mode. As it pops, it finds each of the scanner's other modes in turn, and then the base mode.
- `peek` returns what `next` would, given the same answer from the recognizer. It can't change the scanner, since it only has read access.

**Joining errors**
- From `scan_joined` and `Reader.new_joined`, the tokens still tile the source, and no two neighbours are left that could be joined. Both always end and never panic, as long as that's true of your functions.
- In `scan_joined`, every byte has the outcome that `scan` gives it, so no mistake is hidden or made up. The good tokens and the unclosed modes are `scan`'s.
- `scan_joined` joins nothing that it shouldn't. A run is made of whole error tokens that all stalled or all failed with equal problems, and only its first may start a line.

**The cursor**
- `peek`, `is_at`, `is_at_end` and `rest` see the text from the cursor on, and `lexeme` is the token so far. `is_at_line_start` is true exactly where a `LineIndex` gives column 1.
- Each `eat` method consumes exactly what it matched, and changes nothing else. `eat_while` and `eat_run` stop at the first character that doesn't pass, and `eat_until` at the first place where its text comes, or else they stop at the end.
- `push_mode`, `pop_mode`, `mode` and `depth` behave as a stack, and don't move the cursor.

**Tables and positions**
- A table holds exactly the entries that were added, refuses only empty and repeated spellings, and picks the longest match, in whatever order they were added. `eat_operator` consumes just that match.
- A `LineIndex` gives the line and column that counting from the start would.

**The reader**
- From `Reader.new`, its tokens and unclosed modes are a scan's. Nothing that a parser does changes them. A token is trivia exactly if it's good and passes your test.
- `peek` and `trivia` give what the table above says. They can't change the reader, since they only have read access.
- `take`, `take_if` and `expect` take the next token exactly when they should, along with what `trivia` gave, and otherwise don't move. `skip_mode` takes just the tokens that it returns, and at least one if any is left.
- After any calls at all, the tokens that have been taken join to give the source up to `offset()`.
- A complaint has the span given above, and is dropped in just those three cases. Either way the list isn't empty afterwards, unless you go back to before it.
- A mark is never refused unless you've gone back past it, and going back restores its place and its complaints. A refusal changes nothing, and no mark moves a reader forward.
- Whatever mark you use, even another reader's, going back never drops a complaint at a token that's still taken afterwards.
- The list has each error token, unclosed mode and standing complaint exactly once, in the order given above, and nothing else.

**Showing**
- Whatever the source holds, the line that's cut from it for `show` has none of the control characters listed above.

### Where the proofs stop
The proofs don't see your own types or your recognizer. They're made with the types in laws/stand_ins.stet, where modes and kinds are Ints, and with those of the demos. Two stand-ins take your recognizer's place:
- The first may do anything to its cursor, even swap it for one from another scan, and then return or fail. For it, `scan` and both kinds of reader are proved to end and to tile the source. So are a Scanner's outcomes, and that `peek` agrees with `next`.
- The second may consume any whole characters, make any pushes and pops, and return or fail, differently at each offset. The rules about open modes, `scan`'s outcomes, `scan_joined`, and a reader having a scan's tokens are proved for this one alone.

That a reader has a scan's tokens and unclosed modes is proved of the internal `NestedScan` that `Reader.new` makes and keeps. The rules about a test that you pass to `eat_if`, `eat_while` or a reader are proved for any test that has no state or effects.

That an offset given to `position`, and each end of a span given to `show`, is between two characters of the source is checked at run time.

## What's only tested
- **Calls of your functions.** Tests check that `scan` calls the recognizer just once for each token, and `scan_joined` once for each part, and that `eat_if` and `eat_while` ask their test just once about each character.
- **A joining reader's tokens.** Tests check that `Reader.new_joined` has exactly `scan_joined`'s tokens and unclosed modes, and so that it hides no mistake and joins nothing that it shouldn't. The proof of those two rules covers its joining step, but not the reader that it returns.
- **Where `skip_mode` stops.** It's compared with a plain model, with and without joining.
- **The lines that `show` gives.** A plain model checks where the line is cut, that each control character becomes one `�` and the rest are kept, where the `^` goes, and how the three lines are put together. The widths come from Stet's `unicode` package.
- **Smaller rules.** Tests cover a cursor's backtracking, which of the two errors a table gives, and the text of errors and positions.
- **Speed.** test/large.stet scans millions of tokens and two million nested modes, has failures push and pop at that depth, and looks ahead in the two ways advised above. test/large_reader.stet looks, takes, goes back, skips and shows a million modes deep, is refused a mark among a million complaints, and shows long lines of wide, combining and control characters. test/large_joined.stet joins runs of two million errors.
- **The demos and examples.** The demos have their own tests, including that the chess demo never gives a part of a word as a move. test/import.sh runs the four examples above in a new project, after `stet add`.

The plain models are in tests/model.tests, tests/reader_model.tests, tests/showing.tests and tests/cursor.tests. To check everything, run `stet prove --thorough` and then `stet test --thorough --scripts`.
