# leaderboard

A storage engine for a leaderboard, and a command that drives it. It tells any of a million players their exact place, and who is just ahead, without scanning the players above. A higher score is ahead, and of two equal scores, the one that was submitted first.

## Using it
Build it with `stet build -o out/leaderboard`, and put that on your PATH.

```console
$ leaderboard board create
$ leaderboard board submit ann 50
joined with 50
$ printf 'bob 70\ncy 50\nbob 60\n' | leaderboard board import
2 joined, 0 improved, 1 kept
$ leaderboard board submit cy 70
improved from 50 to 70
$ leaderboard board rank ann
2	cy	70
3	ann	50
$ leaderboard board page --from 1 --count 2
1	bob	70
2	cy	70
```

| `leaderboard FOLDER …` | What it does |
|-|-|
| `create [--log-limit N] [--block-size N]` | Makes an empty board, in a folder that's missing or empty |
| `submit PLAYER SCORE` | Saves the score, if it's the player's best |
| `import [--batch N]` | Submits each `PLAYER SCORE` line of standard input, in order |
| `rank PLAYER [--ahead N] [--behind N]` | Shows the player's place, below the one player who is just ahead |
| `page [--from N] [--count N]` | Lists ten players, from a given place |
| `stats` | Counts the players, and the records in each file |
| `compact` | Merges everything into one run. Merges also happen by themselves |
| `verify` | Reads every block, and checks every rank |

A row is the place, the player and the score, with tabs between them. The exit code is 1 if the player isn't on the board, 2 for a wrong command, line or folder, 3 if reading or writing failed, and 4 if the board is damaged. Any number of commands can run at once. Writers take turns, and readers don't wait for a merge.

## How it works
- **The log** (src/log.stet) names the runs, and then has the latest records. An improved score appends a cancellation and an addition in one checksummed frame, so a kill keeps both or neither.
- **A run** (src/runs.stet) is an immutable file, with its records in a tree by place and in another by player. Its leaves carry running signed counts.
- **A flush** (src/board.stet) merges a full log with the newer runs, and matching additions and cancellations disappear. It takes effect by one rename of the log. Each run is left over twice as large as the next.
- **A rank** (src/ranking.stet) is one plus the sum of one running count from each run. A place is found by a binary search on that sum, and a page is merged from there.

With a million players in three runs, and the files cached, `rank` or `page` took 3 ms and under 2 MB, including starting the program. Importing a million scores took 2 s and 85 MB. A `submit` took 2 ms, and needs two writes to reach the disk, so it depends on yours. The rare one that merges every run takes about half a second.

## What's proved, and what's tested
Proved:
- A higher score is ahead, and then an earlier one, and that order has no circles.
- Given a player's entry, an attempt replaces it only with a better score, and never puts them behind someone they were ahead of.
- The records for an improvement move each rival's count by just the old entry and the new one, and don't change the number of players. Dropping an addition with its cancellation changes no count.
- A leaf is built with the exact signed sums of its records. For records that are sorted by place, the sum up to an entry is that of the ones ahead of it.
- `submit` prints its answer only after a sync of the log or a save of a new one has succeeded. A flush replaces the log only after its run is written, and removes files only after that.

Only tested:
- Everything that joins those steps: finding a player, sorting, searching the trees, merging, summing across runs and narrowing in. So **exact ranks and pages are tested, and not proved.** They're compared with a plain list on generated histories, and with a plain sort for a million players.
- That no kill leaves a player listed twice or missing, and that a saved score stays saved. Simulations try kills, power cuts, disk failures and a second command at the file operations of each kind of change, and test/kills.py kills real processes.
- That a rank or a page reads few blocks.

Checked as it runs: the checksum of every block and frame that's read, and indexes and sums that aren't proved to fit.
