# Reviews

## 2027-01-06, after "Give one error for a run of junk"
I found no bug in the library, and one in the chess demo.

### What I tried
All of it ran in a separate project, after `stet add`.
- 30,000 random sources against a model written from the tickets, with and without joining. They had failures that push and pop, stalls, trivia that opens and closes modes, CR, CR LF, tabs and four-byte characters. Each had a random run of looks, takes, complaints, skips and marks, and spans shown from every character. There was no difference.
- A joining reader whose modes, kinds, problems and complaints hold Text, on up to 10 MB, a million modes deep, and a million errors in a run or apart. Ten times the input took 10 to 22 times as long, and at most 4 s.
- A scan inside a recognizer, a cursor from another scan, operator tables in both orders with spellings that share a first byte, and both demos on broken input.

### Bugs
1. **The chess demo silently loses moves after a tag that lacks its `]`.** This is in examples/chess.stet, and not in the library. ⏎ is one LF.
   - Input: `[Result "*"⏎⏎1. e4 e5 2. Nf3 Nc6 *⏎⏎[Event "b"]⏎⏎1. d4 *`.
   - Right answer: a problem at 1:1, since that tag never closes, and a scan that isn't clean. The demo does report it if no `]` comes later in the file, and it reports a tag that lacks its quote.
   - What it did: `read_game` gave the moves `["d4"]` and no problems, and `is_clean()` was true. The whole first game was gone. `[Event "a"⏎[Site "b"]⏎1. e4 *` is called clean too.

### For the owner to decide
Each of these does what the tickets, README.md or NOTES.md say, but could hurt a user.
- **Should another reader's mark always be refused?** One reader on `aaa` took a token and made a mark. Another on `aaaaa` took three, complained, and went back to that mark. It moved to byte 1 without failing, and its list was then empty. So mixing up two readers can make a bad source look good.
- **Should `show` replace control characters?** An ESC `[2J` or a lone CR in the source comes out as it is. So a file from a stranger can clear or overwrite the terminal that its errors are printed on.
- **Should the `^` allow for wide characters?** For the `$` in `日本語 $`, it comes after four spaces, which on a terminal is under `語`.
- **Should the README's parser limit its depth?** People will copy it, and on a million nested parentheses it stops with "The recursion is too deep". The reader itself copes with that depth.
- **The open question in NOTES.md shows up in messages.** On `$$<$$`, where every character fails and `<` pushes a mode, the list has one error at 0–5 and an unclosed mode at 2–3, which is no token's span.

The two quadratic uses that README.md warns of are real. At 80,000 characters, a loop over `peek(ahead)` took 3.5 s, and copying a Scanner for each nested token took 6.5 s.
