# Reviews

## 2027-01-07, of 7dba365
One minor bug, which loses no score. I found no wrong rank, lost score, panic or slow command, apart from the gaps that are listed for the owner.

### What I tried
- About 120 random histories of 200 commands against a plain model, with many ties, names that are reused or banned, and tiny logs and blocks. About 190 more had kills and failed system calls put in by strace, and about 80 were shared with builds of four earlier releases.
- Up to 48 writers renaming at once, some of them killed, beside readers, compacts and backups. Commands during a long import, and kills during a merge of a million players.
- 19,000 commands on a board whose log, mark or run was cut, zeroed or had a wrong bit. Links, a board inside a board, closed streams, and `page` piped into `import`.
- Odd names, one of 50 MB, the extreme scores and options, and a million players with 300,000 of them banned.

I didn't try a real power cut.

### Bug: after a kill, a `remove` or an `unban` that changes nothing shuts out the release before `ban`
`old` is a build of 75b0663, the release before `ban`.

```sh
leaderboard b create
leaderboard b submit ann 50
strace -o /dev/null -e inject=write:signal=KILL:when=2 leaderboard b submit bob 70
old b page                    # lists bob and ann
leaderboard b remove nobody   # "had no score". `unban nobody` has the same effect
old b page
```

- **Right answer:** bob and ann again, as it is without the kill, or with `submit ann 1` in place of the `remove`. NOTES.md says that this release refuses a board that a ban, an unban, a removal or a rename has changed, and "still reads and writes any other board". None has changed this one.
- **What it did:** `old` exits with 4 and `b/log is damaged: the list of runs can't be read`, even after a `compact`. This release still reads the board correctly.
- It only matters while that release is in use. The ticket for bans allowed it, for any board "on which these commands have been used", so the owner may prefer to reword the promise.

### For the owner to decide
I saw each of these. The first isn't in README.md or NOTES.md, and the others follow from what they say.
1. **A copy made of hard links isn't a backup, and can stop the live board.** After `cp -al b copy`, a score that's submitted to `b` shows in `copy` too. A `compact` of either makes the other exit with 4 from then on. NOTES.md only rules out symbolic links. Should hard links be refused, or warned of?
2. **A name of `-h` or `--help` makes a command do nothing and exit with 0,** unless `--` comes before it. `rename ann -h` and `ban ann -h` print the usage, and ann is neither renamed nor banned. Players now choose their names, and only NOTES.md mentions `--`. Should README.md tell servers always to pass it?
3. **A renamed player can be listed twice, or miss a ban.** Import `guest7 50`, rename guest7 to ann, and import the same file, as one does to finish an interrupted import: both names are listed with 50. A `ban` or a `remove` of a name that its player has just left exits with 0, and they stay listed. Should a board remember old names?
4. **`rank` can show a rename that isn't on the disk yet.** README.md says to look with `rank` after a killed rename. Kill one at the sync of its batch, and `rank` shows the new name without syncing anything. So a power cut soon after could undo a rename that the studio has just confirmed. Should `rank` be enough?
5. **Some losses still pass `verify`.** Should any of these be caught, or added to README.md's limit?
   - With just `log` and `log-mark` put back from a backup whose runs are still there, the later scores are gone. The next `submit` then deletes the newer run that held them.
   - With an older log, the last score is gone if the newer slot of `log-mark` is zeroed too. So are all the later ones if `log-mark` is missing, on a board that a release without marks created and this one hasn't yet flushed.
   - A run that the first release wrote can be swapped for another board's, and that board's players are then listed.
6. **A file of your own that's named like a run is deleted without a word.** An empty `run-20270107` in the board's folder was gone after the next writer. A folder with such a name, if it isn't empty, makes each `submit` and `rename` save its change and then exit with 3.
7. **An imported line with no tab and no score can still be accepted.** `Player 2` joins as `Player` with 2. And a name can be invisible, such as one no-break space.

## 2027-01-07, of a2e4145
A second look at the same code. One bug, which is a long wait and loses no score. I found no wrong rank, lost score or panic. The bug and the questions above are still open.

### What I tried
- How long a writer waits: beside a busy `import`, 200 readers, or 200 other writers. Only the first was slow.
- A kill at each of 181 system calls of `compact`, `submit`, `ban` and `remove`, and then erasing a renamed player. No file kept either name, and the next flush left no part-written file.
- Writes cut short by 372 limits on a file's size, too few file handles, and a full standard output. Each change was saved whole or not at all, and the board stayed sound.
- `import` from a pipe that doesn't block, a connection that's reset, and a terminal. Files with other owners and modes.
- Every Unicode character in a name, names and folders that look like commands or options, and odd ways to write a score.
- Pages of a million players, with stretches of about 2,000 removed between the listed ones, and blocks of 2, 128 and 100,000.

I didn't try a real power cut, a slow disk other than by strace, or a second user.

### Bug: a busy `import` with small batches keeps a `ban` waiting for minutes
Here strace makes each sync take 5 ms, as on an ordinary disk. This machine's take 0.2 ms.

```sh
leaderboard b create
seq 1000000 | sed 's/.*/p& &/' > scores
strace -f --seccomp-bpf -o /dev/null -e trace=fsync -e inject=fsync:delay_exit=5000 \
  leaderboard b import --batch 10 < scores &
for i in 1 2 3 4 5 6 7; do time leaderboard b ban mal$i; done
```

- **Right answer:** each `ban` is done within a batch or a few, and a batch takes 30 ms. README.md says that "writers take turns", and that a ban applies to an import "even if it was already running". Until it's saved, the cheater stays listed.
- **What it did:** the wait varies. Of seven bans, three took 35 s, 137 s and 141 s, and the import saved 4,990 batches during the last. Alone, a `ban` takes 4 ms. After 10 s it says "waiting for the lock on b: end the run that has it".
- The longest waits were 149 s with `--batch 1`, and 73 s with `--batch 100`. It also happens without strace: 143 s with `--batch 10`, on a board with `--log-limit 100000` and 50,000 players to start with.
- With the default batch, a ban took under a second. With the default log and this machine's own syncs, it took under 2 s.

### For the owner to decide
I saw each of these.
1. **An `import` that's stopped drops up to 249,999 whole lines that it has read.** After 200,000 lines down an open pipe, two idle seconds and a SIGTERM, the board was empty. A reset connection does the same, with 3, while a line that's cut off saves those before it. Nor is a folder with no board noticed until the first batch. That follows from NOTES.md, but a live feed can't be sent again, and a small `--batch` can meet the bug above. Should an import save when its input goes quiet?
2. **A new run doesn't get the board's owner or permissions,** though the log keeps its own. On a board whose files are all 600, `compact` leaves every name and score in a file that's 644. And root's `compact` with umask 077, on another user's board, leaves the only run as root's with 600, which that user may not read. Should a run take after the log?
3. **A name can be too long to ban.** `import` accepts one of 140,000 bytes, but Linux passes no argument over 128 KB. So `ban`, `remove`, `rename` and `rank` can't be given it, and that player stays on the board for good. Should names have a limit?
4. **With very large blocks, a page over many removed players is slow.** With `--block-size 100000` and 2,000 removed after each listed player, 300 rows took 15 s, where the default took 0.2 s. Should the size have a limit?
