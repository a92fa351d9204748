# leaderboard

`leaderboard` keeps a game's high scores in a folder, and tells any of a million players their exact place, and who is just ahead, in a few milliseconds. It's a storage engine with a command that drives it, for a game's server to call.

Each player has one score, which is their best. A higher score is ahead, and of two equal scores, the one that was submitted first is ahead. A studio can also rename a player, ban a cheater or remove a score.

## Getting started
Build the program, and put it on your PATH. These commands are run from the top of this project.

```sh
stet build -o out/leaderboard
export PATH="$PWD/out:$PATH"
cd "$(mktemp -d)"
```

Now make a board in a new folder named `board`, give it some scores, and ask where a player stands.

```console
$ leaderboard board create
$ leaderboard board submit ann 50
joined with 50
$ printf 'bob 70\ncy 50\nbob 60\n' | leaderboard board import
2 joined, 0 improved, 1 kept
$ leaderboard board submit cy 70
improved from 50 to 70
$ leaderboard board rank ann
2	cy	70
3	ann	50
$ leaderboard board page --from 1 --count 2
1	bob	70
2	cy	70
```

Each row has a place, a player and a score, with tabs between them. `rank` shows that ann is third, just behind cy. Bob kept his 70, since 60 isn't better, and he's ahead of cy because he got there first. [Operating a board](#operating-a-board) has the other commands.

## What's proved, and what's tested
The rules for ranks, pages and changes are proved, which means that the compiler has checked them for every input. That the files hold what those rules expect, and that they survive a crash, is mostly only tested. `stet prove --thorough` checks the proofs, and `stet test --thorough --scripts` runs the tests.

A few words are needed here. An *entry* is a player's score, with a *turn*, the number that breaks ties. A board saves *records*, each of which adds an entry or cancels one, and an entry is *live* until it's canceled. New records go in the *log*, and the *mark* says how far that has got. A *flush* moves them into sorted files called *runs*, which *merges* combine.

### Proved
Each of these has the limits that are under "Where the proofs stop".

These are proved of ranks and pages.
- A higher score is ahead, and then an earlier one, and that order has no circles.
- **A rank is exactly one more than the number of live entries ahead.** The search for a place finds its holder. A page lists the holders of its places in order, and skips or repeats none. Its rows are right even if it then meets damage.
- **A merge leaves each entry as live or as canceled as it was.** It makes up no record, and gives its records in order.
- Each new score gets a turn that's later than any in the log. A flush never sets the turns back.

These are proved of changes to a board.
- **A `submit` or an `import` accepts no score of a banned player, and leaves each of its other players with one live entry, their best.** Of equal scores, their first counts. Nobody else's entry is touched, and playing again never puts a player behind someone they were ahead of.
- **`ban`, `unban` and `remove` change just the players that they name.** A ban takes a listed entry off and holds it. An unban lists that very entry again, with its score and its turn. A removal cancels it, listed or held, and leaves any ban. None of them lists a player who is then banned, or brings back a removed score, and doing one again changes nothing.
- **A rename moves one entry to the new name, with its score and its turn, and changes no other.** The count of players and everyone else's rank stay the same. With valid names and a sound board, it's refused just if OLD isn't listed, or NEW is listed or banned, for the first of those reasons. It then saves no record.
- `import` submits only lines that it took to be whole. Telling a whole line from one that was cut off is only tested.

These are proved of saving and reading.
- **A change is only reported once the log has been synced to the disk, and then its mark.** For `import`, that covers every score that it read. That the saved bytes hold the change is only tested.
- Nothing is added to a log that was found unfinished. A batch's receipt, which shows that it was finished, is written only once the batch is synced.
- A flush replaces the log only after its run is written, and removes files, other than a draft, only after that. Which files it removes is only tested.
- A board is checked for lost scores before it's read, and before any command but `create` writes or removes a file. That this check finds a loss is only tested.
- The log and the mark are written in place only after a check for a second name has found none, or the log has been replaced. That the check is right, and is of that file, is only tested.
- Every file that a command saves starts as a draft that's made to take after the log. What permissions that gives it is only tested.
- The checksum test passes only bytes that match their checksums. That every block and batch is put through it is only tested.
- A command opens one folder, and reaches every file through that, whatever happens to its name. A writer takes an exclusive lock before it reads the board, and a reader has a lock while it reads the log.

### Where the proofs stop
**Finding a player is only partly proved.** The rules for changes start from the entry, ban and held score that a lookup finds. It's proved that a lookup goes to the newest run that mentions the player, and finds their latest entry that isn't canceled there, or else none. That this is their live entry, however the runs were merged, is only tested.

**A proof can't know what's in a file.** So those about ranks, pages, merges and lookups hold on two conditions:
1. The blocks that are read are those of sorted trees with the right counts (src/layouts.stet). That's proved of the records that are sorted in memory. For a run's file it's only tested, by trying those same conditions on what the writer saves.
2. For ranks and pages, the records add up to a board (src/standings.stet): each entry has been added as often as it's been canceled, or once more, and no two live ones share a turn. It's proved that a new best score, a ban, an unban, a removal, a rename and a merge each keep that true, if no other live entry has the turn of one that's added. That the commands save just those steps is only tested.

**The proofs don't cover a command from end to end.** That it hands the right names, scores and action to the proved rules, and prints their answer, is only tested. Nothing proves that it succeeds or finishes.

### Only tested
Tests compare the commands with a plain list on generated histories, and with a plain sort for a million players. Simulations try kills, power cuts, disk failures and a second command at the file operations of each kind of change, and the scripts in test/ kill real processes. Nothing has been tried with a real power cut. Each of the following is tested, and isn't proved.

- A run's trees are written rightly, the log reads back, and the right files are taken to make up the board.
- `import` reads its lines as the right players and scores, keeps their order, and stops at a bad one, wherever its input is cut off.
- `submit`, `import`, `rename`, `ban`, `unban` and `remove` report the right results, and `rank`, `page` and `bans` ask for the right rows and print them.
- No kill leaves a player listed twice or missing, and a saved score stays saved. That includes a sync that fails while a reader is waiting or just before its writer is killed, and two racing creates.
- A ban, an unban, a removal or a rename is saved whole or not at all, and stays saved. A ban stops an import which is running, and `verify` finds a ban that's damaged or inconsistent.
- A refused rename changes no file, and has the right exit code.
- A name that looks like a call for help never makes a command exit with 0 without doing its job.
- A name of over 1,000 bytes is refused, and one that's already on a board can still be ranked, banned, removed or renamed.
- No file has a removed name after a `compact`.
- A board that has had no rename is saved byte for byte as the release before `rename` saved it, and any other has fields which that release refuses. The same goes for the release before `ban`, apart from the case under [Earlier releases](#earlier-releases).
- A log that's missing, older, cut, zeroed or from another copy gives every saved score, or else makes each command exit with 4 and change nothing, even if other files are missing too. [Damage and backups](#damage-and-backups) gives the limits, and a backup that's taken as it shows is sound.
- No kill, power cut, failed write or second command makes a sound board count as damaged, or stops a half-made one from being created.
- On a run with a damaged block, each command gives the right answer, or else exits with 4 and changes nothing. A good block from another run counts as damage.
- A board and a copy made of hard links leave each other alone, under faults and with commands on both at once.
- Each new file has the log's permissions, owner and group, for any umask and wherever a command is killed. A user who may not give those opens up nothing. The other users are simulated.
- Writers go one at a time, and each holds its lock until it's done. They get in soon beside an import, and don't halt it. A command acts wholly on one board if another takes its name meanwhile.
- A rank or a page reads few blocks, and so do they and a `submit` with the top players banned.

### Checked as it runs
The program checks the checksum of every block and frame that it reads, and any index or sum that isn't proved to fit.

## Operating a board
Every command names the board's folder first.

| `leaderboard FOLDER …` | What it does |
|-|-|
| `create [--log-limit N] [--block-size N]` | Makes an empty board, in a folder that's missing or empty |
| `submit PLAYER SCORE` | Saves the score, if it's the player's best |
| `import [--batch N]` | Submits each `PLAYER SCORE` line of standard input, in order. Each has to end in a line feed, and a tab ends the name |
| `rank PLAYER [--ahead N] [--behind N]` | Shows the player's place, below the one player who is just ahead |
| `page [--from N] [--count N]` | Lists ten players, from a given place |
| `rename OLD NEW` | Moves the player's score to a new name, in one step. They keep their place |
| `ban PLAYER...` | Takes each player off the board, holds their score aside, and refuses their scores from then on |
| `unban PLAYER...` | Lifts each ban, and puts any held score back. It still counts from when it was submitted |
| `remove PLAYER...` | Deletes each player's score for good, whether it's listed or held. A ban stays |
| `bans` | Lists the banned names in byte order, each with its held score or `-` |
| `stats` | Counts the players, and the records in each file |
| `compact` | Merges everything into one run. Merges also happen by themselves |
| `verify` | Reads every block, and checks every rank and ban |

The exit code is 1 if `rank`'s player isn't on the board or is banned, 2 for a wrong command, name, line or folder, 3 if reading or writing failed, 4 if the board is damaged, and 5 if `submit`'s player is banned. `rename`'s refusals are below.

Any number of commands can run at once. Writers go one at a time, and readers don't wait for a merge. Beside one `import`, another writer gets in within a second or three batches, whichever is longer. That needs Linux.

### Names
**A server should always put `--` before names,** and any options before that, as in `ban -- ann -h` or `rank --ahead 3 -- ann`. Players choose their names, and one that starts with a dash is otherwise taken for an option.

`submit`, `import` and `rename`'s NEW take names of at most 1,000 bytes. A longer one gives 2, and is a bad line in an import, where the padding around it doesn't count. A board may have longer names from an earlier release, so `rank`, `ban`, `unban`, `remove` and `rename`'s OLD take any length that a command line can hold.

**The limit:** Linux passes no argument of 128 KB or more. A name that long, which an earlier release imported, stays on the board, and can't be ranked, renamed, banned or removed.

After `submit`, `rank`, `rename`, `ban`, `unban` or `remove`, a `-h` or `--help` with no `--` before it prints the usage on standard error, changes nothing and exits with 2. Help anywhere else, such as `leaderboard board help ban`, exits with 0.

### Renames
Once `rename ann 'Ann Lee'` is saved, it prints `renamed with 50`. The score still counts from when it was submitted, so nobody's place changes. Later scores for NEW are compared with it, and OLD is free for a newcomer. A player can be renamed any number of times, even back to an earlier name.

A rename that's refused changes nothing, and says why on standard error. The first of these that applies gives the exit code:

| Code | Why it's refused |
|-|-|
| 2 | A name is missing or invalid, there's anything else on the command line, or the folder isn't a board |
| 4 | The board is damaged |
| 1 | OLD isn't on the board. That includes a banned player, even if a score is held for them |
| 6 | NEW is taken: it's already on the board, even if it's the same name as OLD |
| 5 | NEW is banned, with or without a held score. Nobody can be listed under a banned name |

### Bans and removals
This goes on from the example above.

```console
$ leaderboard board ban bob mal
bob	banned with 70
mal	banned with no score
$ leaderboard board bans
bob	70
mal	-
$ leaderboard board unban bob
bob	unbanned with 70
$ leaderboard board remove ann
ann	removed 50
```

`ban`, `unban` and `remove` handle their names in order, and save all of their changes or none. They then print each name, a tab and its result, and exit with 0 whatever the results are.

| Command | Results |
|-|-|
| `ban` | `banned with 50`, `banned with no score` or `already banned` |
| `unban` | `unbanned with 50`, `unbanned with no score` or `not banned` |
| `remove` | `removed 50` or `had no score` |

A banned player is left out of every page, rank and count of players. `import` skips their lines, even if it was already running, and its summary then ends like `, 3 refused`.

To correct a false score, `remove` it and submit the right one. To erase an account, `remove` it and then run `compact`. The board's files then have no record of the name, unless it's banned or has rejoined. Backups keep what they had.

### Commands that are stopped
A command that's killed, or exits with 3, may have saved its change.

- It's always safe to send a `submit` again.
- If a `ban`, an `unban` or a `remove` was saved, sending it again gives `already banned`, `not banned` or `had no score`.
- An `import` saves 250,000 lines at a time, or as many as `--batch` says, and nobody sees a line until its batch is saved. One that's stopped drops its unsaved batch, however long its input has been quiet, so give a live feed a small batch. Running it again on the same lines finishes the job, with ties in the same order.
- Look with `rank` before sending a `rename` again, since a newcomer may have taken the old name, and the second try would be about them. But `rank` can show a killed rename that isn't yet on the disk, which a power cut could still undo. If the old name is still free, sending the rename again exits with 1, and makes the first try last.

### Damage and backups
A board is damaged if its log is missing, or lacks a score, a ban, an unban, a removal or a rename that was reported as saved. Every command but `create` then exits with 4, and changes nothing.

**The limits:** in these cases a loss isn't noticed, and the board reads as its log says, with no error.
- The log and `log-mark` are put back together from one earlier moment, and the runs that they name are still there, or are put back too. The next writer then deletes any newer runs.
- The log is older or has lost its end, and the newer of the two slots in `log-mark` is spoiled too.
- A log and all of its runs come from a copy of the board which has been flushed more times.

Keep no files of your own in a board's folder. A writer deletes anything there that's named like a run, such as `run-20270107`, unless the board uses it. If that's a folder with contents, each writer saves its change and then exits with 3.

Files that are copied while a writer runs may not be from one moment. So to back up a board that's in use, hold the lock on its folder, and copy every file to a new one:

```sh
flock --shared board/ cp -R board/. backup
leaderboard backup verify
```

Writers wait until the copy is done, and readers carry on. To restore it, move the board's folder aside, and put the backup in its place.

A copy made of hard links, as by `cp -al`, will do too, if it's taken under that lock or while no writer runs. It's then a board of its own, whichever of the two is changed first.

### Permissions
Every file that a command adds to a board, or replaces, gets the log's permissions, owner and group, whatever the umask. It has them before it has any contents, so a kill exposes nothing. `create` follows the umask. To change who may use a board, `chmod` or `chown` all of its files while no writer runs.

**The limit:** only root may give a file to another user, and others may only give it a group that they're in. The command still goes ahead. The file, which may be a new log, then belongs to whoever ran it. If it can't have the log's group, it has theirs, and loses any rights that would let in someone new. That can lock out the old owner or group, so have users who share a board all be in its group.

### Earlier releases
Upgrade every copy of the program together. An earlier release exits with 4 on a board that it could misread, and calls it damaged.

| The releases before | Refuse a board once |
|-|-|
| `rename` | A rename has changed it |
| `ban` | A rename, a ban, an unban or a removal has changed it. After a killed writer, even a `remove` or an `unban` that changes nothing can shut them out |
| `log-mark` | Any of those has happened, or this release has created or flushed it |

Each still reads and writes any other board, and this release reads all of theirs. A board that has no `log-mark` is protected against lost scores once it next saves a score.

## How it works
- **A change** (src/board.stet) locks the folder, reads a snapshot, decides on its records (src/decisions.stet) and saves them (src/saving.stet).
- **The log** (src/log.stet) names the runs, and then has the latest records. An improved score appends a cancellation and an addition in one checksummed frame, so a kill keeps both or neither. About one append in 200 first copies the log, in case its last write was lost to a failed sync.
- **A format** (src/formats.stet) is chosen for each frame of the log. It's the oldest whose release would read that frame rightly, so older releases refuse it.
- **The mark** (src/marks.stet), in the file `log-mark`, says how far the log has got, with a checksum of its scores. It's saved after the log and before the answer, so a crash can only leave it behind. A log that falls short of it has lost scores.
- **A linked copy** (src/links.stet) shares the board's files. Only the log and the mark are ever written in place, so a writer first replaces either one if it has a second name.
- **A run** (src/runs.stet) is an immutable file, with its records in a tree by place and in another by player. Its leaves carry running signed counts. The log has the checksums of its roots, and each branch has its children's.
- **A flush** (src/saving.stet) merges a full log with the newer runs, and matching additions and cancellations disappear. It takes effect by one rename of the log. Each run is left over twice as large as the next.
- **A draft** (src/drafts.stet) is how each file is made: it takes after the log, is filled and synced, and is then renamed.
- **A ban** (src/statuses.stet) cancels the player's entry, and adds that entry and their name to two more trees, which are sorted by player. An unban adds the same entry back, so it keeps its turn. A removal is just a cancellation. Ranks and pages needn't know of any of this.
- **A rename** (src/renames.stet) cancels the entry and adds it under the new name, with the same score and turn, in one frame. So a name's live entry needn't be its latest, and a lookup steps back over canceled ones (src/lookups.stet).
- **A writer** (src/queueing.stet) locks the folder, and holds a ticket while it waits to. After each batch, an import lets those who have a ticket go first.
- **A rank** (src/ranking.stet) is one plus the sum of one running count from each run. A place is found by a binary search on that sum, and a page is merged from there.

The tests that run the whole command on a simulated machine are in src/end_to_end/, with a file for each subject. The scripts in test/ run the built program.

With a million players in three runs, and the files cached, `rank` or `page` took 3 ms and under 2 MB, including starting the program. Importing a million scores took 2 s and 85 MB. A `submit` or a `rename` took 2 ms, and needs three writes to reach the disk, so it depends on yours. The rare one that merges every run takes about half a second. Banning the top 100,000 in one command took 0.4 s, and a `submit`, `rank` or `page` then read under 300 KB of the board's 45 MB.
