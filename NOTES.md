# Notes

## Rules that must always hold
1. No story is missed. Once messages settle, my search has matched every story that came after I saved it, and before any cancellation, that fits what I typed: one that has all the words of some alternative, bare or behind the prefixes in README.md, and no excluded word.
2. I'm never told of a story that doesn't match my search, of one that came after I cancelled, or of the same story twice, however many of my alternatives it has, and wherever they're filed or moving.
3. Each alternative of my search is only ever filed under a word that it requires.
4. Each alternative only moves to a word with a lower recent count, with both words counted at the story where it moves, and with prefixed forms counted.
5. Crashes, and lost, repeated or late messages, can delay my matches but never change them.
6. Cancelling my search changes no other search's matches or moves.
7. Whichever of the spellings in README.md I or the journalist typed, my search matches the same stories, once each.

## Other rules

### Lines and words
- A line ends at LF or CR LF, and lines are numbered by LFs. Even a comment is refused if CR, U+000B, U+000C, U+0085, U+2028 or U+2029 has visible text on both sides, and otherwise that break counts as a space. Anything but a space or an invisible character is visible, even a control character.
- A word is a run of letters and digits, with only the dots and commas that README.md allows. An apostrophe, a superscript, the Arabic comma ، and the signs ﷺ and ﷻ each end one. So does an emoji, but a keycap such as 1️⃣ counts as its digit, so `storm` misses "Storm1️⃣".
- Initials and thousands are judged in the standard spelling, so "É.U." is `eu`, Æ is two letters, and a direction mark beside a dot or comma changes nothing.
- A hamza mark on ي, ى or ی also makes a ئ. Vowel marks or a tatweel may stand between a ئ or ء and the و that makes it ؤ.

### Searches
- A search's name has no spaces or colons, and no two searches share one. Spaces and direction marks around it are ignored.
- A term's `-` must be a plain one, so `–football` with an en dash is refused, as is a term that starts with a tatweel.
- A word that's repeated within an alternative counts once, in its first place. Repeated alternatives are kept.
- `cancel:` is refused unless it names exactly one earlier search that isn't cancelled yet.
- A cancellation takes effect at its place in the feed, however far behind the servers are. Every story before it still gets its comparisons, matches and moves, though those matches may reach the reader later, and no story after it gets any. The search is filed and listed even if no story came in between.

### Filing and counting
- A word counts once for each story that has it, however often and in however many forms.
- Each alternative is first filed under its rarest required word at the story that its search was saved after. That isn't listed as a move.
- Of equally rare words, an alternative keeps the one that it's under, and otherwise takes the first that it names.
- An alternative is reviewed at a story that has its word, if that word is hot, and either its count has doubled since its last review or a whole window has passed.
- All the comparison counts cover only the stories between saving and any cancelling. Work that only avoids a repeated match isn't counted, and nor is a replay after a crash.

### The report
- A word is spelled as it was first typed, in the feed's order, by a search that requires it.
- Direction marks (U+061C, U+200E and U+200F) are left out. A headline also leaves out direction controls (U+202A to U+202E and U+2066 to U+2069), and shows a tab as one space. Any other control character is shown as �, as is a direction control inside a search's name or word.
- The Alternatives section lists the alternatives of each search that has several, numbered from 1.
- Moves are listed by story, then by the search's name, then by the alternative's number.
- Cancelled comes after Moves, if anything was cancelled. It's in the feed's order, and gives the latest story's number, or 0 if there was none yet.

### Faults
- The same feed and options always give the same report.
- The desk can crash too, and every node comes back. A crash may lose the inputs that weren't synced yet, but never a synced one.
- The network stops losing packets 100 round trips after the feed is due to end, so that even `--loss 100` settles.
