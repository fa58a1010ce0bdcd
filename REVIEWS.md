# Reviews

## 2027-01-06, after "Give one error for a run of junk"
I found no bug in the library, and one in the chess demo.

### What I tried
All of it ran in a separate project, after `stet add`.
- 30,000 random sources against a model written from the tickets, with and without joining. They had failures that push and pop, stalls, trivia that opens and closes modes, CR, CR LF, tabs and four-byte characters. Each had a random run of looks, takes, complaints, skips and marks, and spans shown from every character. There was no difference.
- A joining reader whose modes, kinds, problems and complaints hold Text, on up to 10 MB, a million modes deep, and a million errors in a run or apart. Ten times the input took 10 to 22 times as long, and at most 4 s.
- A scan inside a recognizer, a cursor from another scan, operator tables in both orders with spellings that share a first byte, and both demos on broken input.

### Bugs
1. **The chess demo silently loses moves after a tag that lacks its `]`.** This is in examples/chess.stet, and not in the library. ⏎ is one LF.
   - Input: `[Result "*"⏎⏎1. e4 e5 2. Nf3 Nc6 *⏎⏎[Event "b"]⏎⏎1. d4 *`.
   - Right answer: a problem at 1:1, since that tag never closes, and a scan that isn't clean. The demo does report it if no `]` comes later in the file, and it reports a tag that lacks its quote.
   - What it did: `read_game` gave the moves `["d4"]` and no problems, and `is_clean()` was true. The whole first game was gone. `[Event "a"⏎[Site "b"]⏎1. e4 *` is called clean too.

### For the owner to decide
Each of these does what the tickets, README.md or NOTES.md say, but could hurt a user.
- **Should another reader's mark always be refused?** One reader on `aaa` took a token and made a mark. Another on `aaaaa` took three, complained, and went back to that mark. It moved to byte 1 without failing, and its list was then empty. So mixing up two readers can make a bad source look good.
- **Should `show` replace control characters?** An ESC `[2J` or a lone CR in the source comes out as it is. So a file from a stranger can clear or overwrite the terminal that its errors are printed on.
- **Should the `^` allow for wide characters?** For the `$` in `日本語 $`, it comes after four spaces, which on a terminal is under `語`.
- **Should the README's parser limit its depth?** People will copy it, and on a million nested parentheses it stops with "The recursion is too deep". The reader itself copes with that depth.
- **The open question in NOTES.md shows up in messages.** On `$$<$$`, where every character fails and `<` pushes a mode, the list has one error at 0–5 and an unclosed mode at 2–3, which is no token's span.

The two quadratic uses that README.md warns of are real. At 80,000 characters, a loop over `peek(ahead)` took 3.5 s, and copying a Scanner for each nested token took 6.5 s.

## 2027-01-06, a second look
I found no new bug. The chess demo's bug above is still there.

### What I tried
All of it ran in a separate project, after `stet add`. None of it gave a wrong answer.
- Nested backtracking against a plain list, on 50,000 random sources, with modes that hold Text, failures, a `peek` before each `next`, NUL, a byte order mark, and empty and huge arguments. The development, optimized and JavaScript builds agree.
- A JSON checker made with a joining reader, native and in JavaScript, on 20,000 valid and damaged documents. It accepts just those that Python does, and its 21,212 messages match a model of `show`.
- Optional kinds, modes and complaints, with `none` as a value. A caller whose types hold floats, lists and Text passes `stet prove` under `must only panic explicitly`.
- One reader, copied by 64 tasks that also scan with one table. Keeping a cursor after its call doesn't compile.
- Hidden copies: a peeked token or an open mode kept across `next`, and a reader inside a record, 200,000 modes deep. Those take linear time, as does `eat_until` with a long stop that nearly matches everywhere.
- The chess demo on other notations and typing mistakes.

### For the owner to decide
None of these breaks the tickets, README.md or NOTES.md, but each could hurt a user.
- **Should a mark that I've gone back past always be refused?** On `a b c d`, I marked, took two tokens, marked again and went back to the first mark. I complained at `a`, took three tokens, and went back to the second mark. That didn't fail. The reader was after `b`, and its list was empty, although the parser never returned to `a`. So a parser that keeps old marks can call a bad source good, with just one reader.
- **Should joining need memory for each part of a run?** 20 MB of `$` gives one token, but peaks at 785 MB in `scan_joined`, and at 1,092 MB in a reader. That's 40 to 55 times the source, as it is at 2 MB, so a large file of junk could exhaust memory. README.md says that joining comes afterwards, but not what that costs.
- **Should the chess demo read a word in pieces when it starts with a digit or a character that isn't ASCII?** One of its tests is named "a word is one move or one problem", but tries neither.
  - `1. e4 e5 2. 8c4`, with `8` mistyped for `B`, gives the pawn move `c4` and no problem. `1. e4 55 2. Nf3` loses Black's move, with no problem. I don't count these as bugs, since a move number needn't have a dot.
  - `2. ♘f3`, or `2. Кf3` in Russian, gives a problem for the piece, and also the pawn move `f3`.
- **Should a lone CR end the chess demo's `;` comment?** With CR for every line break, `1. e4 ; best␍1... e5 2. Nf3 *␍` gives only `e4`, and no problem. Elsewhere the demo takes a CR for a space, so such a file seems to work.

README.md's warning that a table doesn't suit a dictionary is real. With 20,000 spellings that all start with `\`, 20,000 lookups and building the table took 1 s, and 20 s in JavaScript.
