# Notes

## Open questions
- Which characters are emoji, for the two columns that `show` gives one? They're taken to be those that are drawn as emoji by default. So `❤` and `©` count as one column, even before U+FE0F, and each of a flag's two letters counts as one, which makes two for the flag. The other choice is Unicode's wider Emoji property, which also has `#` and the digits.

## Rules that must always hold
1. Scanning always advances: every token covers at least one whole character, whatever my recognizer does, even to the modes as it fails.
2. Joining the tokens' text gives back my input exactly, and their spans tile it, however malformed it is.
3. When my recognizer fails or consumes nothing, I get an error token, and scanning carries on.
4. Peeking changes nothing.
5. An operator table picks the longest match, whatever order I added its entries in.
6. Every mode that's still open at the end is reported, and no other. Each has the span of the token that opened it. If that's a failure that was joined into a run, the mode keeps the failure's own span, and not the run's.
7. Lookahead sees what comes after the cursor, however much of my token I've consumed.
8. The cursor and `LineIndex` agree on where a line starts.
9. A scan is never called clean if it has an error token of either sort, or an open mode. That's so even if a failure closed the last open mode.
10. My recognizer sees the scanner's own stack of modes, all the way down to the base mode.
11. After any token but a stalled one, the open modes are exactly those that my recognizer left, and each has the span of the token that pushed it, as it was before any joining. That includes a failure, whether or not it consumed anything. A stalled token changes none. The one exception is a cursor from another scan, below.
12. A reader's list has every error token and unclosed mode of the whole source exactly once, whatever my parser skips, undoes or never reaches.
13. That list is never empty after a complaint that I haven't undone, even one that was dropped.
14. The tokens that I've taken from a reader, with their trivia, join to give the source up to my place, however I skip and go back.
15. Looking ahead in a reader changes nothing.
16. Looking, taking, marking, going back and showing don't slow down as the source gets longer or more deeply nested.
17. Joining errors never hides a mistake or makes one up. A character is in an error token exactly if it was without joining, and with the same outcome.
18. When I ask for joining, no two neighbouring tokens are left that could be joined. They could be if both are stalled, or both failed with equal problems, and the second doesn't start a line.
19. Joining errors changes nothing else. My recognizer is called just as it is without joining, and the good tokens and the unclosed modes are the same, spans included.
20. Whatever the source holds, none of these gets from it into a shown line: U+0000 to U+001F except the tab, U+007F to U+009F, U+202A to U+202E, and U+2066 to U+2069.
21. Whatever mark I use, going back never drops a complaint at a token that's still taken afterwards.
22. The chess demo never gives a part of a word as a move. A word is a run of ASCII letters, digits, `-`, `=` and characters that aren't ASCII.

## Other rules
- A cursor from another scan isn't refused, if my recognizer overwrites its own with one. The token ends at that cursor's offset, if that's further on and between two characters of this source, and otherwise nothing was consumed. Unless the token is stalled, this scan keeps at most as many of its own modes as that cursor kept, and adds the ones that were pushed on it.
- A span that starts between a CR and its LF is shown like one that starts at the CR, since neither is part of the line. Its column is still `LineIndex`'s, which counts the CR.
- My message is shown as I gave it, so one with a line break makes more than three lines.
- Problems are compared with `==`. So one that isn't equal to itself, such as a NaN, is never joined. A run keeps its first part's problem, and each later part is compared with that one.
- In the chess demo, a tag has to close on the line where it opens, before any other `[` outside its quoted value, which is its first string. Otherwise it's one unclosed problem, up to that line's LF or the source's end, and the next line is read as usual.
- In the chess demo, a word that isn't wholly a move, a move number or a result is one problem. A move number needs no dot, and no space after its dots. `1/2-1/2` is one result, and if a word runs on from it, all of that is one problem.
