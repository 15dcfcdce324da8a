# Reviews

## 2027-01-09, at ba58a32

**No bug found.**

### What I tried
- 3,000 random feeds with alternatives, prefixes, exclusions and cancellations, against a separate model written for this review. Each ran twice, with 1 to 200 servers, up to 200 crashes, and loss, duplicates and delay up to their limits. All matches, 506,087 moves, 23,934 cancellations and the three comparison totals agreed, and the faults never changed a brief report.
- About 150 odd feeds: Arabic spellings, direction marks, emoji, control characters, misplaced brackets and minuses, odd names, wrong cancellations, headlines that look like commands, and bad encodings. Also bad options, a folder as the feed, a full disk, and a report piped back in.
- Large input: a headline of 2 million words, a search of 5,000, 100,000 searches each cancelled after one story, and 6 million matches each took under 4 seconds. 20,000 stories on 65,535 servers with `--loss 100` took 9.
- The 24 given cases pass. Three feeds without cancellations give the same report as they did before cancelling was added.

### For the owner to decide
These follow README.md or NOTES.md, but could hurt a user, worst first. In 1 to 5 the run exits with 0 and says that every search matched exactly, since the check is given the same words and lines.

1. **An exclusion can hide unrelated stories.** `غزة -علي` (Gaza, but not Ali) misses "غارات على غزة", and any other story with على ("on"), since ى is the same as ي. `ميناء -طاقة` misses "بطاقة دخول ميناء", since بطاقة gives طاقة. Should exclusions be stricter than required words?
2. **Some natural searches are accepted, and then miss their stories.** `ميناء وإضراب`, the usual way to write "port and strike", misses "إضراب في ميناء بيروت", since a search's words keep their prefixes. `storm or flood` misses "Storm and flood", since it requires the word "or". Should these get a warning?
3. **Some common spellings aren't found.** `اللاجئين` misses "مساعدات للاجئين", `g7` misses "قمة لـG7", and `15` misses "و15 قتيلا". `co2` misses "CO₂ levels rise", and `CO₂` is refused as a search. `storm` misses "Storm1️⃣", since a keycap counts as its digit, though NOTES.md says that any emoji ends a word.
4. **A lone CR swallows the next line, even a cancellation.** In `search a: storm\nstory: calm\rcancel: a\nstory: storm\n`, the cancellation becomes part of a headline, and `a` is told of story 2. A file with only CRs that starts with a comment gives an empty report. Should a lone CR be refused?
5. **Two names can look the same.** `search ab:` and the same name with a direction mark between its letters are both accepted, and both printed as `ab`. So is `é` as one character and as two. Cancelling one leaves the other running.
6. **Large runs can take minutes or gigabytes.** The 20,000 stories of test/large.py take 2 seconds, but 43 with `--crashes 3000`, and I stopped `--crashes 20000` after 7 minutes. The option goes up to 65,535. 100,000 stories took a minute and 2.3 GB, and 10,000 searches with 64 alternatives each took 2.3 GB for 20 stories. Three runs shared the machine for these times.

## 2027-01-09, at 8739215

A second review of the same code, which looks where the first didn't. **No bug found.**

### What I tried
- Every Unicode character but LF between two words of a headline, and about 19,000 changes of a letter's case or normal form. Only 30 of those changes gave a different word, all for rare characters such as ŀ, Balinese vowels and Arabic vowel marks in their standalone forms. No control character reached the report.
- 75,543 searches against a separate parser: every short sequence of words, minuses, `OR` and brackets, and 10,000 longer ones, with direction marks and odd spaces. Both accepted the same 8,356, with the same alternatives and matches.
- The parts of the report that `--brief` leaves out, on 1,000 sets of faults. Each run repeated exactly, listed every crash that was asked for, and never crashed a node that was down or replayed fewer inputs than before.
- A feed cut at every byte, emptied during a run, reached through links, fed a byte at a time or through a non-blocking pipe, and given twice. Also closed input and output, and the extremes of `--window`, `--hot` and `--seed`.
- Feeds that strain one thing: 100,000 searches leaving one word at once, a search that moves back and forth for 500,000 stories, a review at every story, 5,000 exclusions, and 100,000 pairs of brackets. Each took about 10 seconds or less. A search of 50,000 words took 14, and the 100,000 searches took 56 with both `--servers` and `--delay` at 65,535.
- The ticket's "no slower": test/large.py's feed without its cancellations took 2.4 to 3.1 seconds in four runs, and 2.6 to 3.1 before cancelling was added.

### For the owner to decide
None of these breaks a rule in SPEC.md, README.md or NOTES.md, but each could hurt a user, worst first. None gives a warning. The first review's six are still open.

1. **Hamza on different letters gives different words.** `مسؤول` (official) misses "مسئول في غزة", and `غزة -مسؤول` matches it. `شؤون` misses "شئون" too. Both spellings are common in the news. NOTES.md says that hamza is ignored, but the letter under it still counts. Should ؤ and ئ be the same?
2. **Abbreviations and numbers are split at their punctuation.** `uk storm` misses "Storm hits U.K.", `trade -us` matches "U.S. trade talks", `1000 dead` misses "1,000 dead", and `5 million` matches "2.5 million flee". `U.K.` and `1,000` are refused as searches. The other way round, `2027` misses "عام 2027م". Should these be read as a reader would read them?
3. **The harshest faults test crashes least.** With `--loss 100 --crashes 100` on test/large.py's feed, all 74 server crashes came before any packet had arrived, so none lost or replayed an input. With `--delay 1000 --crashes 100`, the last crash was at tick 79,752 of 1,108,391. Someone who turns the faults up may think that recovery was tested harder. Should crashes be spread over the whole run?
4. **Some direction marks are printed as �.** The headline `قمة <U+2066>G7<U+2069> في روما` matches rightly, but is shown as "قمة �G7� في روما". So are U+202C and a tab. Isolates are a usual way to put a Latin name in Arabic text, and the ticket on prefixes asked for "the headline as written". Should they be left out, as U+200F is?
5. **There are more ways to swallow a cancellation** than the first review's lone CR. U+2028 does it too, and so does `cat a b` when `a` doesn't end with a newline. `story: calmcancel: a` is then a headline, and `a` is told of later stories.
6. **One long name widens every row.** A name of 5,000 letters among 20,000 searches makes the report 100 MB. Should names have a limit?
