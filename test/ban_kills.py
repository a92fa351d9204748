#!/usr/bin/env python3
# Kills real bans, unbans and removals at random moments, while a cheater's import and merges run.
# Each has to be whole or not there at all, on the board and in a backup.
import concurrent.futures
import os
import random
import time

from harness import backup, kill_after, run

rng = random.Random(1)
scores = {f"player{n:04}": n % 7 for n in range(2000)}  # In the order that they're submitted.


def expected(scores, banned):
    listed = sorted((name for name in scores if name not in banned), key=lambda name: -scores[name])
    page = "".join(f"{at + 1}\t{name}\t{scores[name]}\n" for at, name in enumerate(listed))
    return page, "".join(f"{name}\t{scores.get(name, '-')}\n" for name in sorted(banned))


def found(folder):
    return run("page", "--count", "9999", folder=folder), run("bans", folder=folder)


def moderate(scores, banned):
    names = sorted(scores)
    for _ in range(120):
        command = rng.choice(["ban", "ban", "unban", "unban", "remove"])
        wave = set(rng.sample(names, rng.choice([1, 20] if command == "remove" else [1, 20, 500])))
        is_saved = kill_after(rng.random() * 0.02, command, *sorted(wave)) == 0
        after = {
            "ban": (scores, banned | wave),
            "unban": (scores, banned - wave),
            "remove": ({name: scores[name] for name in scores if name not in wave}, banned),
        }[command]
        with backup() as copy:
            if is_saved or found("board") != expected(scores, banned):
                scores, banned = after
            assert found("board") == found(copy) == expected(scores, banned)
    return scores, banned


run("create", "--log-limit", "100", "--block-size", "8")
run("import", input="".join(f"{name} {score}\n" for name, score in scores.items()))
everyone = set(scores)
run("ban", "cheater")
with concurrent.futures.ThreadPoolExecutor() as pool:
    moderator = pool.submit(moderate, scores, {"cheater"})
    merges = random.Random(2)
    while not moderator.done():
        assert run("import", input="cheater 99\n") == "0 joined, 0 improved, 0 kept, 1 refused\n"
        kill_after(merges.random() * 0.02, "compact")
        time.sleep(0.03)
    scores, banned = moderator.result()

assert run("verify") == f"ok: {len(scores.keys() - banned):,} players\n"
run("compact")
files = b"".join(open(f"board/{name}", "rb").read() for name in os.listdir("board"))
assert {name for name in everyone if name.encode() in files} == everyone & (scores.keys() | banned)
