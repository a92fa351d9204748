# What the Python scripts here share. Each runs the built program on a board in its own folder.
import contextlib
import os
import shutil
import subprocess
import time

KILLED = -9


def command(*arguments, folder="board"):
    return [os.environ["PROGRAM"], folder, *map(str, arguments)]


def run(*arguments, input="", folder="board", timeout=None):
    """Returns what a command printed. It has to succeed."""
    line = command(*arguments, folder=folder)
    return subprocess.run(
        line, input=input, stdout=subprocess.PIPE, text=True, check=True, timeout=timeout
    ).stdout


def kill_after(seconds, *arguments, refusals=(), **streams):
    """Starts a writer and kills it. Returns KILLED, or 0 or one of `refusals` if it had ended."""
    writer = subprocess.Popen(command(*arguments), stdout=subprocess.DEVNULL, **streams)
    time.sleep(seconds)
    writer.kill()
    code = writer.wait()
    assert code in (KILLED, 0, *refusals), code
    return code


@contextlib.contextmanager
def backup():
    """Gives the name of a backup that's taken as README.md shows, and then removes it."""
    subprocess.run("flock --shared board/ cp -R board/. backup", shell=True, check=True)
    yield "backup"
    shutil.rmtree("backup")
