# Reviews

## 2027-01-07, of 7dba365
One minor bug, which loses no score. I found no wrong rank, lost score, panic or slow command, apart from the gaps that are listed for the owner.

### What I tried
- About 120 random histories of 200 commands against a plain model, with many ties, names that are reused or banned, and tiny logs and blocks. About 190 more had kills and failed system calls put in by strace, and about 80 were shared with builds of four earlier releases.
- Up to 48 writers renaming at once, some of them killed, beside readers, compacts and backups. Commands during a long import, and kills during a merge of a million players.
- 19,000 commands on a board whose log, mark or run was cut, zeroed or had a wrong bit. Links, a board inside a board, closed streams, and `page` piped into `import`.
- Odd names, one of 50 MB, the extreme scores and options, and a million players with 300,000 of them banned.

I didn't try a real power cut.

### Bug: after a kill, a `remove` or an `unban` that changes nothing shuts out the release before `ban`
`old` is a build of 75b0663, the release before `ban`.

```sh
leaderboard b create
leaderboard b submit ann 50
strace -o /dev/null -e inject=write:signal=KILL:when=2 leaderboard b submit bob 70
old b page                    # lists bob and ann
leaderboard b remove nobody   # "had no score". `unban nobody` has the same effect
old b page
```

- **Right answer:** bob and ann again, as it is without the kill, or with `submit ann 1` in place of the `remove`. NOTES.md says that this release refuses a board that a ban, an unban, a removal or a rename has changed, and "still reads and writes any other board". None has changed this one.
- **What it did:** `old` exits with 4 and `b/log is damaged: the list of runs can't be read`, even after a `compact`. This release still reads the board correctly.
- It only matters while that release is in use. The ticket for bans allowed it, for any board "on which these commands have been used", so the owner may prefer to reword the promise.

### For the owner to decide
I saw each of these. The first isn't in README.md or NOTES.md, and the others follow from what they say.
1. **A copy made of hard links isn't a backup, and can stop the live board.** After `cp -al b copy`, a score that's submitted to `b` shows in `copy` too. A `compact` of either makes the other exit with 4 from then on. NOTES.md only rules out symbolic links. Should hard links be refused, or warned of?
2. **A name of `-h` or `--help` makes a command do nothing and exit with 0,** unless `--` comes before it. `rename ann -h` and `ban ann -h` print the usage, and ann is neither renamed nor banned. Players now choose their names, and only NOTES.md mentions `--`. Should README.md tell servers always to pass it?
3. **A renamed player can be listed twice, or miss a ban.** Import `guest7 50`, rename guest7 to ann, and import the same file, as one does to finish an interrupted import: both names are listed with 50. A `ban` or a `remove` of a name that its player has just left exits with 0, and they stay listed. Should a board remember old names?
4. **`rank` can show a rename that isn't on the disk yet.** README.md says to look with `rank` after a killed rename. Kill one at the sync of its batch, and `rank` shows the new name without syncing anything. So a power cut soon after could undo a rename that the studio has just confirmed. Should `rank` be enough?
5. **Some losses still pass `verify`.** Should any of these be caught, or added to README.md's limit?
   - With just `log` and `log-mark` put back from a backup whose runs are still there, the later scores are gone. The next `submit` then deletes the newer run that held them.
   - With an older log, the last score is gone if the newer slot of `log-mark` is zeroed too. So are all the later ones if `log-mark` is missing, on a board that a release without marks created and this one hasn't yet flushed.
   - A run that the first release wrote can be swapped for another board's, and that board's players are then listed.
6. **A file of your own that's named like a run is deleted without a word.** An empty `run-20270107` in the board's folder was gone after the next writer. A folder with such a name, if it isn't empty, makes each `submit` and `rename` save its change and then exit with 3.
7. **An imported line with no tab and no score can still be accepted.** `Player 2` joins as `Player` with 2. And a name can be invisible, such as one no-break space.
