#!/usr/bin/env python3
# Checks that the built program, $PROGRAM, isn't much slower when faults make messages pile up.
import os
import resource
import subprocess

SIZE = 40_000
MAX_SLOWDOWN = 8  # A run that rescans its backlog for each message is many times slower than this.


def cpu_seconds(options):
    before = resource.getrusage(resource.RUSAGE_CHILDREN).ru_utime
    command = [os.environ["PROGRAM"], "feed", *options.split()]
    subprocess.run(command, check=True, stdout=subprocess.DEVNULL)
    return resource.getrusage(resource.RUSAGE_CHILDREN).ru_utime - before


def searches(name, words):
    return [f"search {name}{n}: {words.format(n % 500)}" for n in range(SIZE)]


lines = searches("a", "storm town{}") + ["story: calm"] + searches("b", "town{} storm")
with open("feed", "w") as feed:
    feed.write("\n".join(lines))

calm = cpu_seconds("--servers 16 --crashes 0 --loss 0")
slow = cpu_seconds("--servers 16 --delay 1000")
assert slow < MAX_SLOWDOWN * calm, f"{slow:.1f} s, against {calm:.1f} s without faults"
