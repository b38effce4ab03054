# Notes

## Open questions
- **What is a feed?** The spec doesn't say. Here it's a TCP address that the forwarder connects to, and that sends a sample on each line.
- **What about a channel that nobody marked?** It's forwarded as routine, with a warning. Refusing it would lose data over a typo, and taking it as critical would let line noise push out real alarms.
- **Does a routine sample "remain" once it's in a numbered batch that the office hasn't confirmed?** Here it does. The batch can't change, so before any critical sample goes, the whole batch is withdrawn and its number is retired.
- **Does "times out on silence" cover the feeds?** Here it covers them as well as the office, since a feed that hangs would otherwise leave a gap that nobody explains. A feed that's only quiet looks the same, so it's reconnected at once and reported as `feed_lost`. `--feed-timeout` sets how long that takes.

## Rules that always hold
1. No gap goes unexplained: every buffered sample reaches the office, or is counted in a gap with its channel and a time range that includes it. That holds with the buffer full.
2. A critical sample is dropped only when no routine one remains.
3. A batch number always means the same contents, across retries, restarts and power cuts.
4. The buffer never takes more disk than its allowance, and nothing is dropped while there's room.
5. When the link returns, the office catches up without anybody's help.
6. Asking the forwarder to stop loses no sample that it has read.
