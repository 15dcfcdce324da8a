#!/usr/bin/env python3
# Runs the built program, $PROGRAM, on a long feed with breaking news, and checks what it prints
# against matches and counts that are worked out here, from its words before they get any prefixes.
# `large.py STORIES SEARCHES` changes the size.
import bisect
import collections
import itertools
import os
import random
import re
import subprocess
import sys

STORIES, SEARCHES = map(int, sys.argv[1:]) if sys.argv[1:] else (20_000, 2_000)
WINDOW = 200
WORDS = [f"word{n}" if n % 2 else f"خبر{n}" for n in range(3_000)]
WEIGHTS = list(itertools.accumulate(1 / (rank + 5) for rank in range(len(WORDS))))
PREFIXES = [a + b for a in ["", "و", "ف"] for b in ["", "ب", "ك", "لـ", "ال", "بال", "كال", "لل"]]

rng = random.Random(1)
stories_with = collections.defaultdict(list)
searches = {}
cancelled_after = {}


# Returns a search's text, its alternatives and the word that it excludes.
def any_search(number):
    excluded, *words = rng.sample(WORDS[:100], 13)
    if number % 100 == 0:  # This has the most alternatives that are allowed.
        groups = [words[:4], words[4:8], words[8:]]
        text = " ".join(f"({' OR '.join(group)})" for group in groups)
        return text, list(itertools.product(*groups)), excluded
    if number % 10 == 0:
        a, b, c, d, e = words[:5]
        return f"({a} أو {b}) {c} OR {a} {d} {e}", [(a, c), (b, c), (a, d, e)], excluded
    required = words[: rng.randint(2, 3)]
    return " ".join(required), [required], excluded


def write_feed(feed):
    for number in range(1, STORIES + 1):
        while len(searches) * STORIES < number * SEARCHES:
            text, alternatives, excluded = any_search(len(searches))
            name = f"reader{len(searches)}"
            searches[name] = (alternatives, excluded, number - 1)
            feed.write(f"search {name}: {text} -{excluded}\n")
        if number % 500 == 1:
            breaking = rng.choice(WORDS[50:100])
        words = rng.choices(WORDS, cum_weights=WEIGHTS, k=10) + [breaking]
        written = [rng.choice(PREFIXES) + word if rng.random() < 0.5 else word for word in words]
        feed.write(f"story: {' '.join(written)}\n")
        for word in set(words):
            stories_with[word].append(number)
        if rng.random() < SEARCHES / STORIES / 4:
            name = f"reader{rng.randrange(len(searches))}"
            if name not in cancelled_after:
                cancelled_after[name] = number
                feed.write(f"cancel: {name}\n")


def followed(name):
    return range(searches[name][2] + 1, cancelled_after.get(name, STORIES) + 1)


def expected_matches(name):
    alternatives, excluded, _ = searches[name]
    numbers = followed(name)
    found = set()
    for first, *others in alternatives:
        found |= set(stories_with[first]).intersection(*(stories_with[w] for w in others))
    return sorted(n for n in found.difference(stories_with[excluded]) if n in numbers)


def with_count(word, as_of):
    numbers = stories_with[word]
    return word, bisect.bisect(numbers, as_of) - bisect.bisect(numbers, as_of - WINDOW)


# Returns the rows of the report's matches, alternatives, moves, cancellations and comparisons.
def run(options):
    command = [os.environ["PROGRAM"], "feed", f"--window={WINDOW}", "--hot=20", *options.split()]
    report = subprocess.run(command, check=True, stdout=subprocess.PIPE, encoding="utf-8").stdout
    return [
        [re.split("  +", line.strip()) for line in section.splitlines()[2:]]
        for section in report.split("\n\n")[1:6]
    ]


with open("feed", "w", encoding="utf-8") as feed:
    write_feed(feed)

stormy = run("--servers 8 --crashes 40 --loss 30 --duplicates 20 --delay 20")
matches, alternatives, moves, cancelled, comparisons = stormy
assert cancelled == [[str(after), name] for name, after in cancelled_after.items()]
assert [name for name, _, _ in matches] == list(searches)
required, filed_under = {}, {}
for name, first_word, listed in matches:
    assert listed == (" ".join(map(str, expected_matches(name))) or "none"), name
    own = searches[name][0]
    if len(own) == 1:
        required[name], filed_under[name] = own[0], first_word
    else:
        assert first_word == f"{len(own)} alternatives", name
        required.update((f"{name} #{n}", words) for n, words in enumerate(own, 1))

assert [name for name, _, _ in alternatives] == [name for name in required if "#" in name]
for name, words, first_filed in alternatives:
    assert words == " ".join(required[name]), name
    filed_under[name] = first_filed.removeprefix("under ")

assert all(filed_under[name] in words for name, words in required.items())

assert len(moves) > SEARCHES // 4
for after, name, change in moves:
    old, new = with_count(filed_under[name], int(after)), with_count(change.split()[4], int(after))
    assert change == "from %s (%d) to %s (%d)" % (old + new), (name, after)
    assert new[1] < old[1] and new[0] in required[name], (name, after)
    assert int(after) in followed(name.split()[0]), (name, after)
    filed_under[name] = new[0]

total, without_moves, single_server = (int(count) for _, count in comparisons[-3:])
assert total < without_moves < single_server
assert single_server == sum(len(searches[name][0]) * len(followed(name)) for name in searches)

alone = run("--servers 1 --crashes 0 --loss 0")
assert alone[:4] == stormy[:4] and alone[4][-3:] == comparisons[-3:]
