# lexkit

The bookkeeping of a hand-written lexer, as a Stet package: a cursor with lookahead, a stack of modes, longest-match operator tables and source spans. You bring the token and mode types, and a *recognizer*, which reads one token at the cursor. Scanning always advances, and the tokens cover the input exactly, however malformed it is.

Add it to your project with `stet add PATH/TO/lexkit local/lexkit`.

```stet
import local/lexkit { Cursor, Operators }

type Kind = space | number | less | shift | open | close
type Mode = top | parentheses
type Problem = unexpected | unopened

const operators = Operators<Kind>.of([("<", :less), ("<<", :shift)])
const digits = ascii_set("0123456789")

fn recognize(edit cursor: Cursor<Mode>) -> Kind fails Problem {
  if cursor.eat_run(" ") != "" { return :space }
  if cursor.eat_run(digits) != "" { return :number }
  if cursor.eat(")") { return if cursor.pop_mode() { :close } else { fail :unopened } }
  if cursor.eat("(") {
    cursor.push_mode(:parentheses)
    return :open
  }

  cursor.eat_operator(operators) else fail :unexpected
}

fn main() {
  scan = lexkit.scan("(1<<é", Mode.top, recognize)
  for token in scan.tokens { Console.print("{token.text} {token.outcome}") }
  for open in scan.unclosed { Console.print("unclosed at byte {open.opened_by.start}") }
}
```
```text
( ok(open)
1 ok(number)
<< ok(shift)
é failed(unexpected)
unclosed at byte 0
```

There are two longer demos, which `stet run FILE` runs. examples/template.stet scans expressions nested inside strings, and examples/chess.stet reads game notation (most of PGN, but not marks such as `$1`).

## Scanning
`scan(source, base_mode, recognize)` returns all the `tokens`, and the modes that were left `unclosed`, outermost first, each with the span of the token that opened it. `is_clean()` says that there are no errors and no such modes. To take one token at a time, make a `Scanner.new(source, base_mode)`, call its `next(recognize)` or `peek(recognize)`, and read its `open_modes` at the end. To look further ahead, copy it once and keep the copy in front. Each copy takes time for every open mode, so making one for each token is quadratic on deeply nested input.

A token has a `text`, a `span` and an `outcome`. `kind()` is none for an error token, and `is_error()` is true.

| Your recognizer | The outcome | The token covers | Its changes of mode |
|-|-|-|-|
| consumes text and returns a kind | `:ok(kind)` | what it consumed | apply |
| fails | `:failed(problem)` | what it consumed, or else one character | apply |
| returns a kind but consumes nothing | `:stalled` | one character | are dropped |

- **A failure keeps its pops and pushes,** whether or not it consumed anything. A mode that it pushed has the error token's span. To fail with the modes untouched, restore a saved cursor first.
- **Neighbouring errors don't merge,** so each keeps its own problem. To get one error for a run of junk, consume the run and then fail.
- **Nothing is skipped.** Give whitespace and comments kinds of their own.
- **Spans count bytes** from 0, and `end` is exclusive. `LineIndex.new(source).position(offset)` gives a line and a column in constant time. Both count from 1, lines end at LF, and a column is one Char.
- **The recognizer's own behaviour is yours.** If it panics or never returns, so does the scan. `peek` calls it too, so a closure that counts its calls will count those.
- For a lexer without modes, use `Cursor<()>` and pass `()`. A recognizer that never fails still has to name a failure type, as in `-> Kind fails Problem`. Kinds and modes can't borrow, so use the token's `text`, or a Text.

### Recovering from a missing quote
If a string isn't closed on its line, pop its mode and fail. You get one error, and the next line is read as usual.

```stet
import local/lexkit { Cursor }

type Kind = code | quote | text
type Mode = top | string
type Problem = unterminated

fn in_string(edit cursor: Cursor<Mode>) -> Kind fails Problem {
  if cursor.eat_while(char => char is not '"' | '\n') != "" { return :text }
  _ = cursor.pop_mode()  // The string ends here, at a quote or a line break.
  if cursor.eat("\"") { :quote } else { fail :unterminated }
}

fn recognize(edit cursor: Cursor<Mode>) -> Kind fails Problem {
  if cursor.mode() == :string { return in_string(edit cursor) }
  if cursor.eat_until("\"") != "" { return :code }
  _ = cursor.eat("\"")
  cursor.push_mode(:string)
  :quote
}

fn main() {
  scan = lexkit.scan("\"a\nb \"c\"", Mode.top, recognize)
  Console.print(scan.tokens.map(token => "{token.outcome}").join(" "))
}
```
```text
ok(quote) ok(text) failed(unterminated) ok(code) ok(quote) ok(text) ok(quote)
```

The error token covers the line break. If the source ends inside a string, the recognizer isn't called again, so that string's mode is in `unclosed`.

## The cursor
| To | Use |
|-|-|
| Look | `peek(ahead = 0)`, `is_at(text)`, `is_at_end()`, `is_at_line_start()`, `rest()`, and `lexeme()` for the token so far |
| Consume one thing | `eat_char()`, `eat_if(test)`, `eat(text)`, `eat_operator(table)` or `eat_bytes(size)` |
| Consume a run | `eat_run(ascii_set)`, `eat_while(test)` or `eat_until(text)` |
| Use modes | `mode()`, `depth()`, `push_mode(mode)`, and `pop_mode()`, which returns false if only the base mode is left |
| Backtrack | `saved = cursor`, and later `cursor = saved` |

Lookahead starts at the cursor, after whatever this token has consumed. A line starts the source and follows each LF, so a lone CR isn't a line break.

`peek(ahead)` counts from the cursor each time, so a loop over `ahead` is quadratic. To look past a run of any length, eat it from a copy of the cursor.

If your modes hold a Text or bytes, Stet won't let you keep what `rest()`, `lexeme()`, `mode()` or a Scanner's `peek` returned once the cursor or scanner changes. It suggests `copy`, which suits a lexeme or a mode, but **`copy cursor.rest()` makes a scan quadratic.** Slice the source instead, as in `cursor.source[cursor.offset..]`. In place of a peeked token, keep the one that `next` returns. tests/text_modes.tests reads heredocs that way.

## Operator tables
Build one with `Operators.of(entries)`, or with `new()` and `add(spelling, kind)`. An empty or repeated spelling is refused. `longest_match(text)` finds the longest entry that a text starts with, and `get(spelling)` finds an exact one. Look up a keyword by `get` on a whole word, since the longest match in `iffy` would be `if`. A lookup goes through the entries that share a first byte, which suits operators and keywords, but not a dictionary.

## What's proved
**Scanning**
- Every token covers at least one whole character, the spans tile the source, and joining the tokens' text gives it back. `scan` ends without a panic, if each call of the recognizer does.
- From `scan` and from a Scanner, each token has the outcome and covers the text that the table above says.
- `scan`'s `unclosed`, like a Scanner's `open_modes`, is exactly what a plain stack would hold after the pushes and pops of the good tokens and the failures. Each mode has the span of the token that pushed it, and a stalled token changes none of them.
- After a failure, the next call starts in the mode, and at the depth, that the failing one ended in.
- `is_clean()` is true exactly when no token failed or stalled and no mode is unclosed, so a failure that closes the last mode still counts. `is_error()` and `kind()` agree with a token's outcome.
- `next` and `peek` call the recognizer at the scanner's place, and in its innermost mode. As it pops, it finds each of the scanner's other modes in turn, and then the base mode.
- `peek` returns what `next` would, given the same answer from the recognizer. It can't change the scanner, since it only has read access.

**The cursor**
- `peek`, `is_at`, `is_at_end` and `rest` see the text from the cursor on, and `lexeme` is the token so far. `is_at_line_start` is true exactly where a `LineIndex` gives column 1.
- Each `eat` method consumes exactly what it matched, and changes nothing else. `eat_while` and `eat_run` stop at the first character that doesn't pass, and `eat_until` at the first place where its text comes, or else they stop at the end.
- `push_mode`, `pop_mode`, `mode` and `depth` behave as a stack, and don't move the cursor.

**Tables and positions**
- A table holds exactly the entries that were added, refuses only empty and repeated spellings, and picks the longest match, in whatever order they were added. `eat_operator` consumes just that match.
- A `LineIndex` gives the line and column that counting from the start would.

### Where the proofs stop
The proofs are for the types in proved.stet and the demos, and the laws in proved.stet use Ints for modes and kinds. Those laws use two stand-ins for your recognizer:
- One may leave any cursor at all, even one on another source, and return or fail as it likes. It covers the tiling, that `scan` ends, a Scanner's outcomes, and `peek`.
- The other may consume any whole characters, make any pushes and pops, and return or fail, differently at each offset. It covers the open modes, and the outcomes that `scan` hands on.

What `eat_if` and `eat_while` accept is proved for any test that has no state or effects.

### Only tested
- That `scan` calls the recognizer just once for each token, and that `eat_if` and `eat_while` ask their test just once about each character.
- Backtracking, which of the two errors a table gives, and the text of errors and positions.
- Speed: test/large.stet scans millions of tokens and two million nested modes, has failures push and pop at that depth, and looks ahead in the two ways advised above.
- The demos, and the two examples above, which test/import.sh runs in a new project after `stet add`.

tests/model.tests also compares scans with a plain model, and tests/cursor.tests compares the cursor with a list of characters.

That an offset given to `position` is between two characters of the source is checked at run time.
