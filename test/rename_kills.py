#!/usr/bin/env python3
# Kills real renames at random moments, while several players compete for a few names and merges
# run. A reader checks that every place keeps its score, and has one name that no other has.
import concurrent.futures
import random
import time
from subprocess import DEVNULL

from harness import KILLED, kill_after, run

PLAYERS = 300
NAMES = [f"name{n}" for n in range(6)]
MOVERS = [100, 101, 102]  # Their places, less one. They have the same score.


def delay(rng):
    return rng.random() ** 2 * 0.03  # Most are short, as a rename is.


def listed_names():
    rows = [line.split("\t") for line in run("page", "--count", "9999").splitlines()]
    assert [int(score) for _, _, score in rows] == [-(at // 10) for at in range(PLAYERS)]
    names = [name for _, name, _ in rows]
    assert len(set(names)) == PLAYERS
    assert all(at in MOVERS or name == f"player{at}" for at, name in enumerate(names))
    return names


def keep_renaming(at):
    rng = random.Random(at)
    name = f"player{at}"
    for _ in range(150):
        wanted = rng.choice(NAMES)
        code = kill_after(delay(rng), "rename", name, wanted, refusals=[6], stderr=DEVNULL)
        found = listed_names()[at]
        assert found in {0: [wanted], 6: [name], KILLED: [name, wanted]}[code]
        name = found


run("create", "--log-limit", "10", "--block-size", "4")
run("import", input="".join(f"player{at} {-(at // 10)}\n" for at in range(PLAYERS)))
with concurrent.futures.ThreadPoolExecutor() as pool:
    movers = [pool.submit(keep_renaming, at) for at in MOVERS]
    merges = random.Random(1)
    while not all(mover.done() for mover in movers):
        kill_after(delay(merges), "compact")
        assert run("verify") == f"ok: {PLAYERS} players\n"
        time.sleep(0.1)
    for mover in movers:
        mover.result()
