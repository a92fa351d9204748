#!/usr/bin/env python3
# Kills real writers at random moments, while a reader checks that everyone is listed once,
# both on the board and in backups that are taken as README.md shows.
import concurrent.futures
import os
import random

from harness import backup, kill_after, run

PLAYERS = [f"player{n}" for n in range(3000)]


def scores_since(earlier, folder="board"):
    rows = [line.split("\t") for line in run("page", "--count", "9999", folder=folder).splitlines()]
    assert sorted(player for _, player, _ in rows) == sorted(PLAYERS)
    scores = {player: int(score) for _, player, score in rows}
    assert all(scores[player] >= score for player, score in earlier.items())
    return scores


def kill_writers(seed):
    rng = random.Random(seed)
    for score in range(1, 100):
        players = rng.sample(PLAYERS, rng.choice([1, 20, 1000]))
        arguments = rng.choice([["import"], ["import", "--batch", "30"], ["compact"]])
        with open(f"input{seed}", "w+") as lines:
            lines.writelines(f"{player} {score}\n" for player in players)
            lines.seek(0)
            code = kill_after(rng.random() * 0.02, *arguments, stdin=lines)
        is_saved = code == 0 and arguments[0] == "import"
        scores_since({player: score for player in players if is_saved})


run("create", "--log-limit", "100", "--block-size", "8")
run("import", input="".join(f"{player} 0\n" for player in PLAYERS))
with concurrent.futures.ThreadPoolExecutor() as pool:
    killers = [pool.submit(kill_writers, seed) for seed in range(2)]
    scores = {}
    while not all(killer.done() for killer in killers):
        scores = scores_since(scores)
        with backup() as copy:
            scores = scores_since(scores, copy)
    for killer in killers:
        killer.result()

assert run("verify") == f"ok: {len(PLAYERS):,} players\n"
run("compact")
assert len(os.listdir("board")) == 3, os.listdir("board")
