#!/usr/bin/env python3
# Bans players beside a real import, which a long log keeps busy with the lock for each small batch.
import subprocess

from harness import command, run

SECONDS = 5  # The simulated tests hold a writer to one. Here, other scripts share the machine.

run("create", "--log-limit", "100000")
run("import", input="".join(f"old{n} {n}\n" for n in range(50_000)))
with open("scores", "w+") as scores:
    scores.writelines(f"new{n} {n}\n" for n in range(1_000_000))
    scores.seek(0)
    importer = subprocess.Popen(command("import", "--batch", "10"), stdin=scores)

try:
    for n in range(20):
        assert run("ban", f"old{n}", timeout=SECONDS) == f"old{n}\tbanned with {n}\n"
    assert importer.poll() is None
finally:
    importer.kill()
    importer.wait()

run("rank", "new0")
run("verify")
