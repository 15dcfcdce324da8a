# Notes

## Rules that must always hold
1. No story is missed. Once messages settle, my search has matched every story that came after I saved it, and before any cancellation, that fits what I typed: one that has all the words of some alternative, bare or behind the prefixes in README.md, and no excluded word.
2. I'm never told of a story that doesn't match my search, or of the same story twice, however many of my alternatives it has, and wherever they're filed or moving.
3. Each alternative of my search is only ever filed under a word that it requires.
4. Each alternative only moves to a word with a lower recent count, with both words counted at the story where it moves, and with prefixed forms counted.
5. Crashes, and lost, repeated or late messages, can delay my matches but never change them.
6. I'm never told of a story that came after I cancelled.
7. Cancelling my search changes no other search's matches or moves.
8. Whichever of the spellings in README.md I or the journalist typed, my search matches the same stories, once each.

## Other rules
- A word is a run of letters and digits, with only the dots and commas that README.md allows, so an apostrophe or an emoji ends one, as do the signs ﷺ and ﷻ. But a keycap such as 1️⃣ counts as its digit, so `storm` misses "Storm1️⃣".
- Initials and thousands are judged in the standard spelling, so "É.U." is `eu`, Æ is two letters, and a direction mark beside a dot or comma changes nothing. The Arabic comma ، always ends a word.
- Case, accents, Arabic vowel marks, hamza on a letter and tatweel are ignored. ى and the Persian ی are the same as ي, ک as ك, ة as ه, ٢ as 2, ø as o, and æ as ae.
- So a hamza mark on ى or ی also makes a ئ, and a ئ or ء counts as ؤ before ؤ, as it does before و.
- Any character but a space or an invisible one, such as a direction mark, is visible text beside a line break, even a control character. A break with no visible text on one side counts as a space.
- A word counts once for each story that has it, however often the story repeats it, and in however many forms.
- A search's name has no spaces or colons, and no two searches share one, even if the first was cancelled.
- Each term of a search is one word, with no punctuation or symbol but the word's own dots or commas, a plain `-` before it, or round brackets that it's inside. So `covid-19` (write `covid 19`), `storm,`, `port*`, `port(s)` and `–football` with an en dash are refused, as is a term that starts with a tatweel.
- The outer side of a bracket needs a space, even next to another bracket or `OR`, so `(a OR b)(c OR d)` is refused.
- A search is refused if an alternative or a choice requires no word, or if any alternative requires a word that the search excludes. One bad line refuses the whole feed.
- A word that's repeated within an alternative counts once, in its first place. Repeated alternatives are kept, and count towards the limit of 64.
- A direction control (U+202A to U+202E, or U+2066 to U+2069) inside a search's name or word is shown as �.
- The report spells a word as it was first typed, in the feed's order, by a search that requires it.
- Each alternative of a new search is filed under its rarest required word at the story that the search was saved after. That isn't listed as a move.
- Of equally rare words, an alternative keeps the one that it's under, and otherwise takes the first that it names.
- An alternative is reviewed on its own, at a story that has its word, if that word is hot, and either its count has doubled since its last review or a whole window has passed. An alternative with one required word never moves.
- A cancellation takes effect at its place in the feed, however far behind the servers are. Every story before it still gets its comparisons, matches and moves, even the last one, and those matches may reach the reader after the cancellation.
- A search that's cancelled before any story has come is still filed, and listed with its first words.
- Moves are listed by story, then by the search's name, then by the alternative's number.
- A comparison is one alternative tested against one story, in the two baselines too. Work that only avoids a repeated match isn't counted, and nor is a replay after a crash.
- The desk can crash too. A crash may lose the inputs that weren't synced yet, but never a synced one, and every node comes back.
- The network stops losing packets 100 round trips after the feed is due to end, so that even `--loss 100` settles.
- The same feed and options always give the same report. With `--brief`, it's also the same whatever the faults.
- `--servers`, `--delay` and `--crashes` go up to 65,535.
