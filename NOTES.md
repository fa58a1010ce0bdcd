# Notes

## Rules that must always hold
1. Scanning always advances: every token covers at least one whole character, whatever my recognizer does, even to the modes as it fails. When it fails or consumes nothing, I get an error token, and scanning carries on.
2. Joining the tokens' text gives back my input exactly, and their spans tile it, however malformed it is.
3. Looking ahead changes nothing, in a cursor, a scanner or a reader.
4. A cursor's lookahead sees what comes after the cursor, however much of my token I've consumed.
5. The cursor and `LineIndex` agree on where a line starts.
6. An operator table picks the longest match, whatever order I added its entries in.
7. My recognizer sees the scanner's own stack of modes, all the way down to the base mode.
8. After a good token or a failure, even one that consumed nothing, the open modes are exactly those that my recognizer left, unless it left a cursor from another scan (see below). A stalled token changes none. Every mode that's still open at the end is reported, and no other. Each open mode has the span of the token that pushed it, as it was before any joining.
9. A scan is never called clean if it has an error token of either sort, or an open mode. That's so even if a failure closed the last open mode.
10. When I ask for joining, no two neighbouring tokens are left that could be joined. They could be if both are stalled, or both failed with equal problems, and the second doesn't start a line.
11. Joining errors never hides a mistake or makes one up. With or without it, each character has the same outcome, my recognizer gets the same calls, and the good tokens and the unclosed modes are the same, spans included.
12. A reader's list has every error token and unclosed mode of the whole source exactly once, whatever my parser skips, undoes or never reaches.
13. That list is never empty after a complaint that I haven't undone, even one that was dropped.
14. Whatever mark I use, going back never drops a complaint at a token that's still taken afterwards.
15. The tokens that I've taken from a reader, with their trivia, join to give the source up to my place, however I skip and go back.
16. Looking, taking, marking, going back and showing don't slow down as the source gets longer or more deeply nested.
17. Whatever the source holds, none of these gets from it into a shown line: U+0000 to U+001F except the tab, U+007F to U+009F, U+202A to U+202E, and U+2066 to U+2069.
18. The chess demo never gives a part of a word as a move. A word is a run of ASCII letters, digits, `-`, `=` and characters that aren't ASCII.

## Other rules
- A cursor from another scan isn't refused, if my recognizer overwrites its own with one. The token ends at that cursor's offset, if that's further on and between two characters of this source, and otherwise nothing was consumed. Unless the token is stalled, this scan keeps at most as many of its own modes as that cursor kept, and adds the ones that were pushed on it.
- A span that starts between a CR and its LF is shown like one that starts at the CR, since neither is part of the line. Its column is still `LineIndex`'s, which counts the CR.
- A problem that isn't equal to itself, such as a NaN, is never joined. A run keeps its first part's problem, and each later part is compared with that one.
- In the chess demo, a tag has to close on the line where it opens, before any other `[` outside its quoted value, which is its first string. Otherwise it's one unclosed problem, up to that line's LF or the source's end, and the next line is read as usual.
- In the chess demo, a word that isn't wholly a move, a move number or a result is one problem. A move number needs no dot, and no space after its dots. `1/2-1/2` is one result, and if a word runs on from it, all of that is one problem.
