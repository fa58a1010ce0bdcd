# Notes

## Open questions
- SPEC.md doesn't say what happens to the modes that a recognizer pushed or popped before it failed or consumed nothing. Here those changes are dropped, so an error token never changes the mode. A recognizer that wants to recover by leaving a mode returns a kind of its own.

## Rules that must always hold
1. Scanning always advances: every token covers at least one whole character, whatever my recognizer does.
2. Joining the tokens' text gives back my input exactly, and their spans tile it, however malformed it is.
3. When my recognizer fails or consumes nothing, I get an error token, and scanning carries on.
4. Peeking changes nothing.
5. An operator table picks the longest match, whatever order I added its entries in.
6. Every mode that's still open at the end is reported, and no other. Each has the span of the token that opened it.
7. Lookahead sees what comes after the cursor, however much of my token I've consumed.
8. The cursor and `LineIndex` agree on where a line starts.
9. A scan is never called clean if it has an error token of either sort, or an open mode.
