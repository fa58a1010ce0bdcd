# Notes

## Open questions
- SPEC.md doesn't say what happens to the modes that a recognizer pushed or popped before it failed or consumed nothing. Here those changes are dropped, so an error token never changes the mode. A recognizer that wants to recover by leaving a mode returns a kind of its own. One that pops and fails, say at a line break in a string, stays inside the string, and reads later strings inside out. Should a failure that consumed text keep its changes of mode instead?
- Should `rest`, `lexeme` and a Scanner's `peek` take `edit self`? Their results could then be kept across a change even when a mode holds a Text, with no need for README.md's ways round. They only read today, so they work on a read-only cursor or scanner, and peeking can't change anything.
- Should a Scanner be able to peek several tokens ahead by itself? Today that takes a copy, which costs time for every open mode. A `peek(recognize, ahead)` that borrowed the modes would cost the same at any depth. SPEC.md only asks for lookahead in the cursor.

## Rules that must always hold
1. Scanning always advances: every token covers at least one whole character, whatever my recognizer does.
2. Joining the tokens' text gives back my input exactly, and their spans tile it, however malformed it is.
3. When my recognizer fails or consumes nothing, I get an error token, and scanning carries on.
4. Peeking changes nothing.
5. An operator table picks the longest match, whatever order I added its entries in.
6. Every mode that's still open at the end is reported, and no other. Each has the span of the token that opened it.
7. Lookahead sees what comes after the cursor, however much of my token I've consumed.
8. The cursor and `LineIndex` agree on where a line starts.
9. A scan is never called clean if it has an error token of either sort, or an open mode.
10. My recognizer sees the scanner's own stack of modes, all the way down to the base mode.
