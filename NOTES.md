# Notes

## Open questions
None.

## Rules that must always hold
1. No story is missed. Once messages settle, my search has matched every later story that has its words, bare or behind the prefixes in README.md, and none of its excluded words.
2. I'm never told of a story that doesn't match my search, or of the same story twice.
3. My search is only ever filed under a word that it requires.
4. My search only moves to a word with a lower recent count, with both words counted at the story where it moves, and with prefixed forms counted.
5. Crashes, and lost, repeated or late messages, can delay my matches but never change them.

## Other rules
- A word is a run of letters and digits, so any apostrophe or emoji ends one, as do the signs ﷺ and ﷻ.
- Case, accents, Arabic vowel marks, hamza on a letter and tatweel are ignored. ى and the Persian ی are the same as ي, ک as ك, ة as ه, ٢ as 2, ø as o, and æ as ae.
- A line ends at LF or CR LF. A CR alone counts as a space, so a file with only those is one line.
- A word counts once for each story that has it, however often the story repeats it, and in however many forms.
- A search's name has no spaces or colons, and no two searches share one.
- Each term of a search is one word, with no punctuation or symbol but a plain `-` before it. So `covid-19` (write `covid 19`), `storm,`, `port*` and `–football` with an en dash are refused, as is a term that starts with a tatweel.
- A search that requires no word, or both requires and excludes one, is refused. One bad line refuses the whole feed.
- A new search is filed under its rarest required word at the story that it was saved after. That isn't listed as a move.
- Of equally rare words, a search keeps the one that it's under, and otherwise takes the first that it names.
- A search is reviewed at a story that has its word, if that word is hot, and either its count has doubled since the search's last review or a whole window has passed. A search with one required word never moves.
- A comparison is one search tested against one story. Those that are repeated in a replay after a crash aren't counted again.
- The desk can crash too. A crash may lose the inputs that weren't synced yet, but never a synced one, and every node comes back.
- The network stops losing packets 100 round trips after the feed is due to end, so that even `--loss 100` settles.
- The same feed and options always give the same report.
- `--servers`, `--delay` and `--crashes` go up to 65,535.
