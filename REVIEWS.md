# Reviews

## 2027-01-09, at ba58a32

**No bug found.**

### What I tried
- 3,000 random feeds with alternatives, prefixes, exclusions and cancellations, against a separate model written for this review. Each ran twice, with 1 to 200 servers, up to 200 crashes, and loss, duplicates and delay up to their limits. All matches, 506,087 moves, 23,934 cancellations and the three comparison totals agreed, and the faults never changed a brief report.
- About 150 odd feeds: Arabic spellings, direction marks, emoji, control characters, misplaced brackets and minuses, odd names, wrong cancellations, headlines that look like commands, and bad encodings. Also bad options, a folder as the feed, a full disk, and a report piped back in.
- Large input: a headline of 2 million words, a search of 5,000, 100,000 searches each cancelled after one story, and 6 million matches each took under 4 seconds. 20,000 stories on 65,535 servers with `--loss 100` took 9.
- The 24 given cases pass. Three feeds without cancellations give the same report as they did before cancelling was added.

### For the owner to decide
These follow README.md or NOTES.md, but could hurt a user, worst first. In 1 to 5 the run exits with 0 and says that every search matched exactly, since the check is given the same words and lines.

1. **An exclusion can hide unrelated stories.** `غزة -علي` (Gaza, but not Ali) misses "غارات على غزة", and any other story with على ("on"), since ى is the same as ي. `ميناء -طاقة` misses "بطاقة دخول ميناء", since بطاقة gives طاقة. Should exclusions be stricter than required words?
2. **Some natural searches are accepted, and then miss their stories.** `ميناء وإضراب`, the usual way to write "port and strike", misses "إضراب في ميناء بيروت", since a search's words keep their prefixes. `storm or flood` misses "Storm and flood", since it requires the word "or". Should these get a warning?
3. **Some common spellings aren't found.** `اللاجئين` misses "مساعدات للاجئين", `g7` misses "قمة لـG7", and `15` misses "و15 قتيلا". `co2` misses "CO₂ levels rise", and `CO₂` is refused as a search. `storm` misses "Storm1️⃣", since a keycap counts as its digit, though NOTES.md says that any emoji ends a word.
4. **A lone CR swallows the next line, even a cancellation.** In `search a: storm\nstory: calm\rcancel: a\nstory: storm\n`, the cancellation becomes part of a headline, and `a` is told of story 2. A file with only CRs that starts with a comment gives an empty report. Should a lone CR be refused?
5. **Two names can look the same.** `search ab:` and the same name with a direction mark between its letters are both accepted, and both printed as `ab`. So is `é` as one character and as two. Cancelling one leaves the other running.
6. **Large runs can take minutes or gigabytes.** The 20,000 stories of test/large.py take 2 seconds, but 43 with `--crashes 3000`, and I stopped `--crashes 20000` after 7 minutes. The option goes up to 65,535. 100,000 stories took a minute and 2.3 GB, and 10,000 searches with 64 alternatives each took 2.3 GB for 20 stories. Three runs shared the machine for these times.
