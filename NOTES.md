# Notes

## Open questions
- **Should a word match its other forms?** The spec doesn't say, so only whole words match: "port" doesn't find "ports", and "ميناء" doesn't find "الميناء". Arabic readers will notice this most, since the article and some prepositions join the word.
- **What is a "combination" of words?** Here it's one or more words that a story must have, and any number that it must not have. There is no "or", since a search needs a required word to be filed under.

## Rules that must always hold
1. No story is missed. Once messages settle, my search has matched every story that a single server would have found.
2. I'm never told of a story that doesn't match my search, or of the same story twice.
3. My search is only ever filed under a word that it requires.
4. My search only moves to a word with a lower recent count, with both words counted at the story where it moves.
5. Crashes, and lost, repeated or late messages, can delay my matches but never change them.
