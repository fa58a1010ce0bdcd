# lexkit

The bookkeeping of a hand-written lexer, as a Stet package: a cursor with lookahead, a stack of modes, longest-match operator tables and source spans. You bring the token and mode types, and a *recognizer*, which reads one token at the cursor. Scanning always advances, and the tokens cover the input exactly, however malformed it is.

Add it to your project with `stet add PATH/TO/lexkit local/lexkit`.

```stet
import local/lexkit { Cursor, Operators }

type Kind = space | number | less | shift | open | close
type Mode = top | parentheses
type Problem = unexpected | unopened

const operators = Operators<Kind>.of([("<", :less), ("<<", :shift)])
const digits = ascii_set("0123456789")

fn recognize(edit cursor: Cursor<Mode>) -> Kind fails Problem {
  if cursor.eat_run(" ") != "" { return :space }
  if cursor.eat_run(digits) != "" { return :number }
  if cursor.eat(")") { return if cursor.pop_mode() { :close } else { fail :unopened } }
  if cursor.eat("(") {
    cursor.push_mode(:parentheses)
    return :open
  }

  cursor.eat_operator(operators) else fail :unexpected
}

fn main() {
  scan = lexkit.scan("(1<<é", Mode.top, recognize)
  for token in scan.tokens { Console.print("{token.text} {token.outcome}") }
  for open in scan.unclosed { Console.print("unclosed at byte {open.opened_by.start}") }
}
```
```text
( ok(open)
1 ok(number)
<< ok(shift)
é failed(unexpected)
unclosed at byte 0
```

There are two longer demos, which `stet run FILE` runs. examples/template.stet scans expressions nested inside strings, and examples/chess.stet reads game notation.

## Scanning
`scan(source, base_mode, recognize)` returns all the `tokens`, and the modes that were left `unclosed`, outermost first, each with the span of the token that opened it. `is_clean()` says that there are no errors and no such modes. To take one token at a time, make a `Scanner.new(source, base_mode)`, call its `next(recognize)` or `peek(recognize)`, and read its `open_modes` at the end. To look further ahead, scan with a copy of it.

A token has a `text`, a `span` and an `outcome`. `kind()` is none for an error token, and `is_error()` is true.

| Your recognizer | The outcome | The token covers | Its changes of mode |
|-|-|-|-|
| consumes text and returns a kind | `:ok(kind)` | what it consumed | apply |
| fails | `:failed(problem)` | what it consumed, or else one character | are dropped |
| returns a kind but consumes nothing | `:stalled` | one character | are dropped |

- **Neighbouring errors don't merge,** so each keeps its own problem. To get one error for a run of junk, consume the run and then fail.
- **Nothing is skipped.** Give whitespace and comments kinds of their own.
- **Spans count bytes** from 0, and `end` is exclusive. `LineIndex.new(source).position(offset)` gives a line and a column in constant time. Both count from 1, lines end at LF, and a column is one Char.
- **The recognizer's own behaviour is yours.** If it panics or never returns, so does the scan. `peek` calls it too, so a closure that counts its calls will count those.
- For a lexer without modes, use `Cursor<()>` and pass `()`. A recognizer that never fails still has to name a failure type, as in `-> Kind fails Problem`. Kinds and modes can't borrow, so use the token's `text`, or a Text.

## The cursor
| To | Use |
|-|-|
| Look | `peek(ahead = 0)`, `is_at(text)`, `is_at_end()`, `is_at_line_start()`, `rest()`, and `lexeme()` for the token so far |
| Consume one thing | `eat_char()`, `eat_if(test)`, `eat(text)`, `eat_operator(table)` or `eat_bytes(size)` |
| Consume a run | `eat_run(ascii_set)`, `eat_while(test)` or `eat_until(text)` |
| Use modes | `mode()`, `depth()`, `push_mode(mode)`, and `pop_mode()`, which returns false if only the base mode is left |
| Backtrack | `saved = cursor`, and later `cursor = saved` |

## Operator tables
Build one with `Operators.of(entries)`, or with `new()` and `add(spelling, kind)`. An empty or repeated spelling is refused. `longest_match(text)` finds the longest entry that a text starts with, and `get(spelling)` finds an exact one. Look up a keyword by `get` on a whole word, since the longest match in `iffy` would be `if`. A lookup goes through the entries that share a first byte, which suits operators and keywords, but not a dictionary.

## What's proved
- Every token covers at least one whole character, the spans tile the source, and joining the tokens' text gives it back. `scan` ends without a panic, if each call of the recognizer does.
- A token is an error exactly when the recognizer failed or consumed nothing. It covers what the table above says, and an error leaves the modes as they were.
- `peek` returns what `next` would, given the same answer from the recognizer. It can't change the scanner, since it only has read access.
- After a good token, a scanner's open modes are those of a plain stack that made the same pushes and pops.
- A table holds exactly the entries that were added, refuses only empty and repeated spellings, and picks the longest match, in whatever order they were added. `eat_operator` consumes just that match.
- A `LineIndex` gives the line and column that counting from the start would.

These are proved for the types in proved.stet and the demos. The first three use a stand-in recognizer that may leave any cursor, and return or fail as it likes.

The rest is only tested: what the cursor's other helpers see and consume, which span an open mode carries, `is_clean`, and that `scan` hands on the scanner's outcomes and open modes. tests/model.tests compares scans with a plain model, and test/large.stet scans millions of tokens and two million nested modes. That an offset given to `position` is between two characters of the source is checked at run time.
