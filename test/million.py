#!/usr/bin/env python3
# Runs every command on a million players, and compares the answers with a plain sort.
import random

from harness import run

PLAYERS = 1_000_000
rng = random.Random(1)
best = {}  # Each player's sort key: their score, negated, and when they reached it.
banned = set()
turn = 0


def submit_all(scores):
    global turn
    for player, score in scores:
        turn += 1
        if player not in banned:
            best[player] = min(best.get(player, (-score, turn)), (-score, turn))
    run("import", input="".join(f"{player} {score}\n" for player, score in scores))


def moderate(command, players):
    for start in range(0, len(players), 50_000):  # More might not fit on a command line.
        wave = players[start : start + 50_000]
        assert [line.split("\t")[0] for line in run(command, *wave).splitlines()] == wave


def check():
    players = sorted((player for player in best if player not in banned), key=best.get)
    rows = [f"{at + 1}\t{player}\t{-best[player][0]}\n" for at, player in enumerate(players)]
    assert run("page", "--count", 2 * PLAYERS) == "".join(rows)
    for at in [0, len(players) - 1, *rng.sample(range(len(players)), 100)]:
        assert run("rank", players[at]) == "".join(rows[max(at - 1, 0) : at + 1]), at
        assert run("page", "--from", at + 1) == "".join(rows[at : at + 10]), at
    assert run("verify") == f"ok: {len(players):,} players\n"
    held = [f"{player}\t{-best[player][0] if player in best else '-'}\n" for player in sorted(banned)]
    assert run("bans") == "".join(held)


run("create")
submit_all([(f"player{n}", rng.randrange(10_000)) for n in rng.sample(range(PLAYERS), PLAYERS)])

# Ever smaller waves of scores leave several runs that have cancellations, and some in the log.
for size in [250_000, 150_000, 40_000, 10_000, 500]:
    submit_all([(f"player{rng.randrange(PLAYERS)}", rng.randrange(12_000)) for _ in range(size)])

assert run("stats").count("run-") >= 4
check()

assert run("submit", "player7", 20_000).startswith("improved")
best["player7"] = (-20_000, turn + 1)
run("compact")
assert [line.split()[1] for line in run("stats").splitlines()] == [str(PLAYERS), str(PLAYERS), "0"]
check()

# The top 100,000 are banned and keep playing. Some scores are removed, and some bans are lifted.
top = sorted(best, key=best.get)[:100_000]
moderate("ban", top)
banned.update(top)
removed = top[:5000] + rng.sample([player for player in best if player not in banned], 5000)
moderate("remove", removed)
for player in removed:
    del best[player]
submit_all([(f"player{rng.randrange(PLAYERS)}", rng.randrange(12_000)) for _ in range(20_000)])
for size in [3000, 100]:
    lifted = rng.sample(sorted(banned), size)
    moderate("unban", lifted)
    banned.difference_update(lifted)

# Players take new names, names that removed players left, and then names that each other left.
free = [f"guest{n}" for n in range(50)] + [name for name in removed[-50:] if name not in best]
for player in rng.sample([player for player in best if player not in banned], 1100):
    name = free.pop(rng.randrange(len(free)))
    assert run("rename", player, name) == f"renamed with {-best[player][0]}\n"
    best[name] = best.pop(player)
    free.append(player)

check()
