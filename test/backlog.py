#!/usr/bin/env python3
# Checks that the built program, $PROGRAM, isn't much slower when work piles up: when faults give a
# server a backlog of messages, or when a flood of searches is cancelled.
import os
import resource
import subprocess

SIZE = 40_000
MAX_SLOWDOWN = 8  # A run that rescans its backlog for each message is many times slower than this.


def cpu_seconds(lines, options):
    with open("feed", "w") as feed:
        feed.write("\n".join(lines))
    before = resource.getrusage(resource.RUSAGE_CHILDREN).ru_utime
    command = [os.environ["PROGRAM"], "feed", *options.split()]
    subprocess.run(command, check=True, stdout=subprocess.DEVNULL)
    return resource.getrusage(resource.RUSAGE_CHILDREN).ru_utime - before


def searches(name, words, count=SIZE):
    return [f"search {name}{n}: {words.format(n % 500)}" for n in range(count)]


def stories(words, count):
    return [f"story: {words.format(n % 500)}" for n in range(count)]


# Each gives the server for "storm" a long queue of one kind, while the others are asking it things.
FEEDS = {
    "searches": searches("a", "storm town{}") + stories("calm", 1) + searches("b", "town{} storm"),
    "stories": stories("storm day{}", SIZE // 2) + searches("a", "town{} storm", SIZE // 4),
    "moves and matches": searches("a", "storm town{}") + stories("storm town{}", 500),
}


def check_backlog(queue, lines):
    calm = cpu_seconds(lines, "--servers 16 --crashes 0 --loss 0")
    for faults in ["--delay 1000", "--loss 100", "--loss 95 --duplicates 100"]:
        slow = cpu_seconds(lines, f"--servers 16 --crashes 0 {faults}")
        assert slow < MAX_SLOWDOWN * calm, f"{queue}, {faults}: {slow:.1f} s, not {calm:.1f} s"


# A cancellation mustn't cost a pass over all the other searches that are filed under its word.
def check_cancellations():
    saved, story = searches("a", "storm town{}"), stories("storm", 1)
    cancellations = [f"cancel: a{n}" for n in range(SIZE)]
    options = "--servers 1 --crashes 0 --loss 0"
    calm = cpu_seconds(saved + story, options)
    slow = cpu_seconds(saved + cancellations + story, options)
    assert slow < MAX_SLOWDOWN * calm, f"cancelling: {slow:.1f} s, not {calm:.1f} s"


for queue, lines in FEEDS.items():
    check_backlog(queue, lines)
check_cancellations()
