# Notes

## Open questions
- Should a segment whose reads are denied count as damaged? It does, so that it can't stop the alarms, but mending its permissions might have saved its samples.

## Rules that always hold
1. No gap goes unexplained: every buffered sample reaches the office once, is counted in a gap with its channel and a time range that includes it, or was in a file whose loss the office is told of. That holds with the buffer full, and through outages, restarts and power cuts.
2. A critical sample is dropped only when no routine one remains.
3. A stream and batch number always mean the same contents, across retries, restarts and power cuts, and even after a folder is restored or cloned.
4. The buffer never takes more disk than its allowance, apart from 16 files at most that can't be removed, and nothing is dropped while there's room.
5. When the link returns, the office catches up without anybody's help.
6. Asking the forwarder to stop loses no sample that it has read.
7. Routine samples that the office won't take never stop the alarms. A live alarm waits for one try of them at most, which may not quite have begun when it came. The critical backlog goes between their tries.
8. Neither the present nor the past starves the other. While live samples and backlog can both be sent, neither gets two new batches in a row, however large the backlog is. Backlog that's behind a long search past damaged segments can't be sent until it's found.
9. One feed's trouble is never put down to another, and never widens another's time range. Each loss of a feed and each unreadable line is counted once.
10. Segments that are damaged or missing never stop the alarms, or make a stop lose one, unless more than 16 can't be removed.

## Other rules
- A feed is a TCP address that the forwarder connects to, and that sends a sample on each line.
- A channel that nobody marked is forwarded as routine, with a warning.
- A routine sample still remains while it's in a numbered batch that the office hasn't confirmed. The batch can't change, so before any critical sample goes, the whole batch is withdrawn and its number is retired.
- Silence is timed out on the feeds as well as the office. A feed that's only quiet looks like one that hangs, so after `--feed-timeout` it's reconnected at once and reported as `feed_lost`.
- A sample is buffered about a second after it's read, if the disk is working. A kill or a power cut loses what wasn't, and nothing is read while the forwarder is off. The office learns of both as a `restarted` incident, with no channel.
- The ledger is saved every 20 s even when the feeds are quiet, and at a stop, to keep the time for `restarted`. Restarts that come before their report is numbered share one incident, from the first stop to the last start.
- Room is counted, and samples are dropped, in segments of up to 16 KB and one priority. The oldest goes first, live or not, except that a numbered routine batch goes after the other routine samples, and a numbered critical one stays.
- Routine samples that arrive when the buffer is full of critical ones go straight into a gap.
- A sample is live for `--live` after it's buffered, by elapsed time, and then is backlog. All that an earlier run left is backlog. A batch is live if any of its samples is when it's numbered, and keeps that label.
- New batches of samples take turns between live and backlog, even across a restart. Reports, repeated tries and damaged segments take nobody's turn. But if damaged ones take over a quarter of a second to get past, the backlog's turn goes to live samples, and routine samples' turn to critical ones.
- Within each of those kinds, the oldest critical samples are sent first, unless live ones are going past many damaged segments. Routine ones get a turn whenever that kind's critical ones have caught up.
- The log says that it's catching up at the first confirmed backlog batch that leaves more waiting, and then says when none is left. A routine batch that's still unconfirmed counts as waiting, whatever its label. It says neither with `--live 0s`.
- A sample keeps the priority that its channel had when it was buffered, even if a later run marks it differently.
- Once a report has 64 gaps, any further unmarked channels share one whose channel is `*`.
- In an allowance, K is 1,024 bytes. With three channels, 268K of it is set aside for gaps and for a full disk, and the least allowance is 333K. Each further channel adds about 2K.
- That has room for the incidents of four feeds with names like 192.168.0.9:7001. Each further one adds about 1K, and a long name more, in steps of 16K. A feed that's no longer given counts too, if a start finds its incidents unconfirmed.
- The allowance supposes blocks of 4 KB, and 128 bytes of the folder's index for each segment. It leaves out other people's files in the folder, and the size that the folder's own index keeps from a larger allowance.
- Lowering the allowance, or needing more of it for channels or feeds, drops the excess at the next start, by the usual rules.
- If the disk, its count of files or a quota runs short before the allowance does, the buffer stops growing and drops by the usual rules. If something else fills the disk, routine segments are dropped until the spare room is back, or the buffer is down to four slots. Critical ones don't give way for that, so the forwarder may then stall until somebody frees some room.
- If the disk fails, or is full with no spare room left, reading and sending wait until it works again. A stop that can't save within 30 s ends by its signal.
- If nothing reads the forwarder's log, as in a paused terminal, all of its work waits.
- A feed's name, in the log and in its `feed_lost` and `unreadable_line` incidents, is its whole host as `--feed` gave it, a colon and the port's number. An IPv6 host is in brackets.
- A feed that's given twice is read twice, and its two connections share their incidents. Two spellings of a host are two feeds.
- An incident keeps its feed through a restart, even if the next run isn't given that feed.
- A token is refused with an http address, unless that's on the rig's own machine. While the office's certificate is bad, nothing is sent, and the batch is tried again as in an outage.
- No reply makes the forwarder give up on a batch, not even a 4xx. A failing critical batch or report holds up all the rest. Redirects and Retry-After aren't followed.
- A routine batch that has failed, or that an earlier run left, holds up all the other routine samples, live or not. It has pauses of its own, and is tried again once its pause is over and the report and the live critical samples have caught up. With `--live 0s` it waits for all the critical samples. An alarm that comes while the last of those are on their way waits for the one try.
- `--timeout` covers silence, so a try goes on while the link is taking the batch, for up to an hour. A proxy or a modem that takes a whole batch at once, usually under 70 KB of JSON, seems silent while it passes it on.
- A file is damaged if its checksum is wrong, or if five reads of it fail while the disk still takes writes. That includes a segment that's denied or is no longer a plain file, but a ledger that's denied is waited for. A damaged segment is counted once and skipped, and one that went missing while the forwarder was off is reported at the start. A damaged ledger stops the forwarder from starting. Removing it starts the numbers again.
- Damaged segments that follow one another share a line in the log, up to 512 of them.
- A file can't be removed if that fails again just after the disk has taken a write. If the newest segment is damaged or can't be saved again, arriving samples begin a new one.
- A folder from any earlier program still opens, and its unconfirmed batches have no `backlog` field. The incidents that it recorded have no `feed`, and stay apart from those that do. After that, the earlier program may take its ledger for damaged.
