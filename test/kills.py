#!/usr/bin/env python3
# Kills real writers at random moments, while a reader checks that everyone is listed once,
# both on the board and in backups that are taken as README.md shows.
import concurrent.futures
import os
import random
import shutil
import subprocess
import time

PLAYERS = [f"player{n}" for n in range(3000)]
PROGRAM = os.environ["PROGRAM"]


def run(*arguments, input="", folder="board"):
    return subprocess.run(
        [PROGRAM, folder, *arguments], input=input, stdout=subprocess.PIPE, text=True, check=True
    ).stdout


def scores_since(earlier, folder="board"):
    rows = [line.split("\t") for line in run("page", "--count", "9999", folder=folder).splitlines()]
    assert sorted(player for _, player, _ in rows) == sorted(PLAYERS)
    scores = {player: int(score) for _, player, score in rows}
    assert all(scores[player] >= score for player, score in earlier.items())
    return scores


def kill_writers(seed):
    rng = random.Random(seed)
    for score in range(1, 100):
        players = rng.sample(PLAYERS, rng.choice([1, 20, 1000]))
        arguments = rng.choice([["import"], ["import", "--batch", "30"], ["compact"]])
        with open(f"input{seed}", "w+") as lines:
            lines.writelines(f"{player} {score}\n" for player in players)
            lines.seek(0)
            command = [PROGRAM, "board", *arguments]
            writer = subprocess.Popen(command, stdin=lines, stdout=subprocess.DEVNULL)
        time.sleep(rng.random() * 0.02)
        writer.kill()
        assert writer.wait() in (0, -9)
        is_saved = writer.returncode == 0 and arguments[0] == "import"
        scores_since({player: score for player in players if is_saved})


run("create", "--log-limit", "100", "--block-size", "8")
run("import", input="".join(f"{player} 0\n" for player in PLAYERS))
with concurrent.futures.ThreadPoolExecutor() as pool:
    killers = [pool.submit(kill_writers, seed) for seed in range(2)]
    scores = {}
    while not all(killer.done() for killer in killers):
        scores = scores_since(scores)
        subprocess.run("flock --shared board/ cp -R board/. backup", shell=True, check=True)
        scores = scores_since(scores, "backup")
        shutil.rmtree("backup")
    for killer in killers:
        killer.result()

assert run("verify") == f"ok: {len(PLAYERS):,} players\n"
run("compact")
assert len(os.listdir("board")) == 3, os.listdir("board")
