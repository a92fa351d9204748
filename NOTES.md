# Notes

## Open questions about the spec
- **What is "earlier"?** The spec gives no clock. Here it's the order in which the board accepted the scores, so two entries never tie. A score that was earned offline and sent late counts as late.
- **What is "better"?** Here it's a higher score. For a game in which less is better, submit negative numbers.
- **Can a player be removed?** The spec only cancels an entry when a better one replaces it, so there's no command for that.

## Rules that must always hold
1. My rank is exactly one more than the number of live entries ahead of mine.
2. If we have the same score, whoever reached it first is ahead.
3. My score is only ever replaced by a better one. Sending the same score again doesn't cost me my place.
4. No kill leaves me listed twice, or missing.
5. Once I've been told that my score is saved, it stays saved, even through a power cut.
6. A page shows the same places as the ranks do, and no flush or merge changes either.
7. A damaged file is reported, and is never read as a different leaderboard.
