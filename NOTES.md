# Notes

## Open questions
- Rule 11 has no clear meaning if a recognizer overwrites its cursor with one from another scan, as a nested scan can. That scan's open modes were pushed by none of this scan's tokens, so taking them would break rule 6. Here, as for a good token, a failure keeps at most as many of this scan's modes as that cursor kept of its own, and adds the ones that were pushed on it. Should that be refused instead?

## Rules that must always hold
1. Scanning always advances: every token covers at least one whole character, whatever my recognizer does, even to the modes as it fails.
2. Joining the tokens' text gives back my input exactly, and their spans tile it, however malformed it is.
3. When my recognizer fails or consumes nothing, I get an error token, and scanning carries on.
4. Peeking changes nothing.
5. An operator table picks the longest match, whatever order I added its entries in.
6. Every mode that's still open at the end is reported, and no other. Each has the span of the token that opened it.
7. Lookahead sees what comes after the cursor, however much of my token I've consumed.
8. The cursor and `LineIndex` agree on where a line starts.
9. A scan is never called clean if it has an error token of either sort, or an open mode. That's so even if a failure closed the last open mode.
10. My recognizer sees the scanner's own stack of modes, all the way down to the base mode.
11. After any token but a stalled one, the open modes are exactly those that my recognizer left, and each has the span of the token that pushed it. That includes a failure, whether or not it consumed anything. A stalled token changes none.
