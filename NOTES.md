# Notes

## Open questions about the spec
- How should a name of over 128 KB, which an earlier release imported, be banned or removed? The commands take any length, but Linux passes no argument that long. Reading names from standard input would do it, but no ticket asks for that.

## Rules that must always hold
1. My rank is exactly one more than the number of live entries ahead of mine.
2. If we have the same score, whoever reached it first is ahead, whatever names we've had since.
3. My score is only ever replaced by a better one, and only `ban` and `remove` take it off the board. Sending the same score again doesn't cost me my place.
4. No kill leaves me listed twice, or missing.
5. Once I've been told that my score is saved, it stays saved, even through a power cut. So does a ban, an unban, a removal or a rename.
6. A page shows the same places as the ranks do, and no flush or merge changes either.
7. A damaged file is reported, and is never read as a different leaderboard.
8. Wherever an import's input is cut off, only its whole lines are submitted.
9. A board that has lost a score, a ban, an unban, a removal or a rename that I was told is saved is reported as damaged, and no command then changes or removes its files. README.md gives the limit.
10. No kill, power cut, failed write or other command running at once makes a sound board count as damaged, or stops a half-made one from being created again.
11. From when I'm banned until I'm unbanned, no score of mine is listed, counted or accepted, whatever is merged or killed meanwhile.
12. Unless my score was removed, lifting my ban puts me exactly where I'd be if I had never been banned, and had sent nothing meanwhile.
13. A removed score never comes back by itself.
14. A `ban`, an `unban` or a `remove` saves all of its changes or none, and prints nothing until they're saved.
15. Once a `compact` that follows my removal has finished, the board's files hold no record of my name, unless I'm banned or have rejoined.
16. No earlier release reads a board as other standings than this one does.
17. A rename is saved whole or not at all, so I'm never listed under both names, or under neither.
18. A rename never changes anybody's score or place, and one that's refused changes nothing.
19. Nothing that's done to a copy of my board changes or damages the board, or the other way round.
20. A name that looks like a call for help never makes a command exit with 0 without doing its job.
21. A command by root, or with another umask, never changes who can read or write my board. README.md gives the limit.

## Other rules that a user would notice
- A score is any signed 64-bit whole number, and better means higher. For a game in which less is better, submit negative numbers.
- Earlier means accepted earlier by the board, so two entries never tie. A score that was earned offline and sent late counts as late.
- A player whose score was removed is a newcomer. They can join with any score, and are behind all who already have it. Importing an old file again submits its lines afresh, so that makes them join too, unless they're banned.
- A name that's given twice to `ban`, `unban` or `remove` is handled twice, so its second result is `already banned`, `not banned` or `had no score`. One of these commands that's killed, or exits with 3, may have saved its changes, and then gives those results when it's sent again.
- A `rename` that's killed, or exits with 3, may have been saved. Sending it again then exits with 1, and syncs the log so that the first try lasts. But if a newcomer has taken the old name meanwhile, the second try is about them. So look with `rank` first.
- Nothing links a player's old name to their new one. A ban or a removal of the old name doesn't touch them, and a score that's sent under it, even by importing an old file again, is a newcomer's.
- An imported line is judged when its batch is saved. So a ban refuses lines that were read before it, an unban lets them in, and a rename leaves them under the old name. A refused score is never kept.
- In `stats` and for `--log-limit`, a ban and a held score each count as a record, as their cancellations do. A rename is two records.
- Names are compared byte for byte, so `Ann` and `ann` are two players, and so are names that only look alike. A name is UTF-8, with no control characters or marks of text direction, no ASCII space at either end, and no byte-order mark at its start.
- A player whose name is over 1,000 bytes keeps their score, but can't submit another until they're renamed.
- A `submit` that's killed, or exits with 3, may have saved its score. It's always safe to send it again.
- An `import` saves 250,000 lines at a time, each batch whole or not at all, and nobody sees a line until its batch is saved. Running it again finishes an interrupted one, with ties in the same order.
- After each batch, an `import` lets in every writer who is then waiting, so it's slower while others keep writing. One that's suspended as it waits costs the import about a third of its time. A writer of an earlier release isn't let in first.
- An `import` skips blank lines and any byte-order mark at the start of a line, and stops at a bad one after saving those before it. A last line that has no line feed is a bad one, unless it's blank.
- On an imported line that has a tab, the name is all that's before the first tab, and the score is all that's after it, so an empty cell makes a bad line. On any other, the score is the last word. Spaces around either are dropped, and so are further tabs around the score. A line of only spaces and tabs is blank.
- A page that's past the end of the board is empty, and isn't an error.
- Each command sees one moment of the board, so a player can move between the pages of two commands.
- A command stays with the folder that it opened, even an `import` that runs for days. So to start a season or restore a backup, move the whole folder aside or repoint a link to it. Files that are changed inside a board's folder while a writer runs can lose scores, and they can't be symbolic links.
- A command that meets damage stops with 4, perhaps after printing some correct rows. It changes nothing, apart from the batches that an `import` had already saved. Nothing repairs a board.
- The exception to rule 7 is damage that can't be told from a crash, and takes no saved score: to the receipt at the very end of the log, or to a slot in `log-mark`. The board then reads as it should, but until the next save, a loss that only that slot would have shown isn't noticed.
- A board that an earlier release saved gets its `log-mark`, and so comes under rule 9, at the next command that can change it, other than a refused `rename`.
- A folder counts as a board if it has a log, a file that's named like a run, or the `log-mark` of a finished `create`. If its log is missing, it's damaged. Any other folder gives 2.
- A board is also damaged if its `log-mark` is missing, unless its last flush, or its `create`, was by an earlier release. Those releases can't read a board that this one has created or flushed, and exit with 4.
- The release before `rename` exits with 4 on a board that a rename has ever changed. The one before `ban` does too, and also if a `ban`, an `unban` or a `remove` has. Each still reads and writes any other board.
- A `create` that's stopped leaves either a whole empty board, or a folder that `create` accepts again.
- A copy made of hard links has to be taken while no writer runs, or under the backup's lock. It shares the board's files until a command replaces them, so a `chmod`, or a write by another program or an earlier release, reaches both until then.
- A run from another board, or from another copy of this one, counts as damage. That isn't noticed for a run that the first release wrote, until a merge or `compact` rewrites it.
- A file that's already on a board keeps its permissions until it's replaced. So a `compact` by someone who can read them mends the runs that an earlier release made with the wrong ones.
- A file that can't be opened or read stops a command with 3, and doesn't count as damage.
- A killed merge can leave files behind. The next writer, other than a refused `rename`, removes whole runs, and the next flush removes a part-written one. `compact` also removes any that an earlier release left.
