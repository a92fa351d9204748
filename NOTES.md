# Notes

## Rules that must always hold
1. My rank is exactly one more than the number of live entries ahead of mine. A page shows the same places as the ranks do, and no flush or merge changes either.
2. If we have the same score, whoever reached it first is ahead, whatever names we've had since.
3. My score is only ever replaced by a better one, and only `ban` and `remove` take it off the board. Sending the same score again doesn't cost me my place.
4. A change is saved whole or not at all, whether it's a score, an import's batch, a rename, or all the names of one `ban`, `unban` or `remove`. So no kill leaves me listed twice, under two names, or missing.
5. No change is reported until it's saved, and it then stays saved, even through a power cut.
6. Wherever an import's input is cut off, only its whole lines are submitted.
7. A damaged file is reported, and is never read as a different leaderboard. A board that has lost a change which was reported as saved is damaged too, and no command then changes or removes its files. README.md gives the limits.
8. No kill, power cut, failed write or other command running at once makes a sound board count as damaged. A `create` that's stopped leaves either a whole empty board, or a folder that `create` accepts again.
9. From when I'm banned until I'm unbanned, no score of mine is listed, counted or accepted, whatever is merged or killed meanwhile.
10. Unless my score was removed, lifting my ban puts me exactly where I'd be if I had never been banned, and had sent nothing meanwhile.
11. A removed score never comes back by itself. Once a later `compact` has finished, the board's files hold no record of my name, unless I'm banned or have rejoined.
12. A rename never changes anybody's score or place, and one that's refused changes nothing.
13. No earlier release reads a board as other standings than this one does.
14. Nothing that's done to a copy of my board changes or damages the board, or the other way round.
15. A name that looks like a call for help never makes a command exit with 0 without doing its job.
16. A command by root, or with another umask, never changes who can read or write my board. README.md gives the limit.

## Other rules that a user would notice
### Scores and names
- A score is any signed 64-bit whole number. For a game in which less is better, submit negative numbers.
- Earlier means accepted earlier by the board, so two entries never tie. A score that was earned offline and sent late counts as late.
- Names are compared byte for byte, so `Ann` and `ann` are two players, and so are names that only look alike. A name is UTF-8, with no control characters or marks of text direction, no ASCII space at either end, and no byte-order mark at its start.
- A player whose name is over 1,000 bytes keeps their score, but can't submit another until they're renamed.
- A name that a removal or a rename has freed is a newcomer's. They can join with any score, and are behind all who already have it. Importing an old file again submits its lines afresh, so that makes such a name join too, unless it's banned.
- Nothing links a player's old name to their new one, so a ban or a removal of the old name doesn't touch them.
- A name that's given twice to `ban`, `unban` or `remove` is handled twice, so its second result is `already banned`, `not banned` or `had no score`.

### Imports
- On a line that has a tab, the name is all that's before the first tab, and the score is all that's after it, so an empty cell makes a bad line. On any other, the score is the last word. Spaces around either are dropped, and so are further tabs around the score.
- An `import` skips any byte-order mark at the start of a line, and lines that have only spaces and tabs. It stops at a bad line, after saving those before it. A last line that has no line feed is a bad one, unless it's blank.
- A line is judged when its batch is saved. So a ban refuses lines that were read before it, an unban lets them in, and a rename leaves them under the old name. A refused score is never kept.
- After each batch, an `import` lets in every writer who is then waiting, so it's slower while others keep writing. One that's suspended as it waits costs the import about a third of its time. A writer of an earlier release isn't let in first.

### Reading
- A page that's past the end of the board is empty, and isn't an error.
- Each command sees one moment of the board, so a player can move between the pages of two commands.
- In `stats` and for `--log-limit`, a ban and a held score each count as a record, as their cancellations do. A rename is two records.
- With very large blocks, such as `--block-size 100000`, a page over many removed players takes seconds.

### The board's folder
- A folder counts as a board if it has a log, a file that's named like a run, or the `log-mark` of a finished `create`. Any other folder gives 2.
- A command stays with the folder that it opened, even an `import` that runs for days. So to start a season, move the whole folder aside or repoint a link to it. Files that are changed inside a board's folder while a writer runs can lose scores, and they can't be symbolic links.
- A killed merge can leave files behind. The next writer, other than a refused `rename`, removes whole runs, and the next flush removes a part-written one. `compact` also removes any that an earlier release left.
- A copy made of hard links shares the board's files until a command replaces them. Until then, a `chmod`, or a write by another program or an earlier release, reaches both.
- A file keeps its permissions until it's replaced. So a `compact` by someone who can read them mends the runs that an earlier release made with the wrong ones.

### Damage
- A command that meets damage stops with 4, perhaps after printing some correct rows. It changes nothing, apart from the batches that an `import` had already saved. Nothing repairs a board.
- A file that can't be opened or read stops a command with 3, and doesn't count as damage.
- The exception to rule 7 is damage that can't be told from a crash, and takes no saved score: to the receipt at the very end of the log, or to a slot in `log-mark`. The board then reads as it should.
- A board is damaged if its `log-mark` is missing, unless its last flush, or its `create`, was by a release that kept no mark. Such a board gets its mark at the next command that can change it, other than a refused `rename`. While it has none, a loss from its log isn't noticed.
- A run from another board, or from another copy of this one, counts as damage. That isn't noticed for a run that the first release wrote, until a merge or `compact` rewrites it.
