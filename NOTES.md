# Notes

## Rules that always hold
1. No gap goes unexplained: every buffered sample reaches the office once, is counted in a gap with its channel and a time range that includes it, or was in a file whose loss the office is told of. That holds with the buffer full, and through outages, restarts and power cuts.
2. A critical sample is dropped only when no routine one remains.
3. A stream and batch number always mean the same contents, across retries, restarts and power cuts, and even after a folder is restored or cloned.
4. The buffer never takes more disk than its allowance, apart from 16 files at most that can't be removed, and nothing is dropped while there's room.
5. When the link returns, the office catches up without anybody's help.
6. Asking the forwarder to stop loses no sample that it has read.
7. Routine samples that the office won't take never stop the alarms. A live alarm waits for one try of them at most, which may not quite have begun when it came. The critical backlog goes between their tries.
8. Neither the present nor the past starves the other. While live samples and backlog can both be sent, neither gets two new batches in a row, however large the backlog is. Backlog that's behind a long search past damaged segments can't be sent until it's found.
9. One feed's trouble is never put down to another, and never widens another's time range. Each loss of a feed and each unreadable line is counted once.
10. Segments that are damaged or missing never stop the alarms, or make a stop lose one, unless more than 16 can't be removed.

## Other rules
These add to SPEC.md and README.md.

### Reading and saving
- A feed that's only quiet looks like one that hangs, so after `--feed-timeout` it's reconnected at once and reported as `feed_lost`.
- The log warns of a channel that nobody marked. If nothing reads the log, as in a paused terminal, all work waits.
- A feed that's given twice is read twice. An incident keeps its feed through a restart, even if the next run isn't given that feed.
- A sample is buffered about a second after it's read, if the disk is working. A kill or a power cut loses what wasn't, and nothing is read while the forwarder is off.
- The time for `restarted` is saved every 20 s even when the feeds are quiet, and at a stop. Restarts that come before their report is numbered share one incident, from the first stop to the last start.

### Room
- Room is counted, and samples are dropped, a segment at a time. Within a priority the oldest goes first, live or not. An unconfirmed routine batch is withdrawn whole after the other routine samples and before any critical one, and its number is retired. A numbered critical batch stays.
- Routine samples that arrive when the buffer is full of critical ones go straight into a gap.
- In an allowance, K is 1,024 bytes. With three channels and up to four feeds with names like 192.168.0.9:7001, 268K of it is set aside for reports and for a full disk, and the least allowance is 333K. Each further channel adds about 2K and each further feed about 1K, or more for a long name, in steps of 16K. A feed that's no longer given counts too, if a start finds its incidents unconfirmed.
- The allowance supposes blocks of 4 KB, and 128 bytes of the folder's index for each segment. It leaves out other people's files in the folder, and the size that the folder's own index keeps from a larger allowance.
- Lowering the allowance, or needing more of it for channels or feeds, drops the excess at the next start, by the usual rules.
- If the disk, its count of files or a quota runs short before the allowance does, the buffer stops growing and drops by the usual rules.
- If the disk fails, or is full with no spare room left and no routine segment that can give way, reading and sending wait until it works again. A stop that can't save within 30 s ends by its signal.

### Sending
- Whose turn it is, live or backlog, outlasts a restart. Reports, drops, repeated tries and damaged segments take nobody's turn. But if damaged segments take over a quarter of a second to get past, the backlog's turn goes to live samples, and critical samples go next in place of routine ones.
- A failing critical batch or report holds up all the rest. Redirects and Retry-After aren't followed.
- A routine batch that has failed, or that an earlier run left, holds up all the other routine samples, live or not. It has pauses of its own, and is tried again once its pause is over and the report and the live critical samples have caught up. With `--live 0s` it waits for all the critical samples. An alarm that comes while the last of those are on their way waits for the one try.
- `--timeout` covers silence, so a try goes on while the link is taking the batch, for up to an hour. A proxy or a modem that takes a whole batch at once, usually under 70 KB of JSON, seems silent while it passes it on.
- A token is refused with an http address, unless that's on the rig's own machine. While the office's certificate is bad, nothing is sent, and the batch is tried again as in an outage.
- The log's line about catching up comes at the first confirmed backlog batch that leaves more waiting. A routine batch that's still unconfirmed counts as waiting, whatever its label.

### Files
- A file is damaged if its checksum is wrong, or if five reads of it fail while the disk still takes writes. That includes a segment that's denied or is no longer a plain file, but a ledger that's denied is waited for.
- A damaged segment is counted once, and one that went missing while the forwarder was off is reported at the start. Up to 512 that follow one another share a line in the log.
- If the newest segment is damaged or can't be saved again, arriving samples begin a new one.
- A file can't be removed if that fails again just after the disk has taken a write.
- A folder from any earlier program still opens, and its unconfirmed batches keep their bytes, so they may lack a `backlog` field. After that, the earlier program may take its ledger for damaged.
