# Rig forwarder
This program gets a drilling rig's sensor readings to the office, over a link that may be down for days. It reads samples from local feeds, buffers them on disk, and posts them in numbered batches. When the link returns, it sends the present first and fills in the past behind it. When the buffer is full it drops routine samples before critical ones, and tells the office about every gap.

## Running it
Start the demo, which plays two feeds and an office:

    python3 demo/rig_and_office.py

In another terminal, build the forwarder and run it:

    stet build
    tmp/main --office http://127.0.0.1:7000 --buffer data --allowance 500M \
      --feed 127.0.0.1:7001 --feed 127.0.0.1:7002 \
      --critical alarm --routine depth --routine pressure

The demo prints each batch as it arrives. Ctrl-C, SIGTERM or SIGHUP makes the forwarder save what it has read and exit with 0. If it can't start, it says why and exits with 2.

`--allowance` is how much disk the `--buffer` folder may take. `--timeout` is how long the office may be silent, by default a minute, and `--feed-timeout` is the same for a feed, by default five minutes.

### Feeds
A feed is a TCP address that sends one sample on each line: an RFC 3339 time, a channel and a value.

    2027-03-01T09:00:00Z depth 1520.4
    2027-03-01T09:00:00.5Z alarm H2S high at shaker 2

A channel is up to 64 ASCII letters, digits or `_-.:/`, and is routine if it isn't marked. A sample keeps the priority that it was buffered with, so marking its channel later doesn't protect it. The value is the rest of the line, up to 1,024 bytes, and is passed on as text.

A line whose value is missing, too long or not UTF-8 counts as an `unreadable_line`. On a critical channel it's forwarded all the same: bytes that aren't UTF-8 become U+FFFD, the value is then cut to 1,024 bytes at most, at a whole character, and a missing one is sent as empty text. A line of over 4,096 bytes, counting its end, is counted but never forwarded.

### Live samples and the backlog
A sample is **live** for two minutes after it's buffered, by elapsed time, and is **backlog** from then on. So is all that an earlier run left. The two kinds take turns on the link, so catching up may take about twice as long as it would otherwise. The log says `catching up on the backlog`, and then `no backlog is left`.

`--live DURATION` changes the two minutes. It has to be longer than one batch takes on the link, or samples become backlog while they wait. `--live 0s` makes every sample backlog, so the past goes first, and the log has neither line.

### https
The build writes a TLS helper that has to stay beside tmp/main. If the office wants a bearer token, put it in OFFICE_TOKEN and use an https address. If its certificate is from a private authority, put the path of that authority's PEM file in SSL_CERT_FILE.

Setting up a connection gets at least as long as `--timeout`, up to a ceiling of 25 seconds. It passes about 2 KB and the office's certificates, so with 2.5 KB of those the link has to carry some 250 bytes a second. Plain http has no such ceiling.

## Looking after the buffer
Samples wait in **segments**, which are files of up to 16 KB and one priority. The file named `ledger` has the unconfirmed batches and the unreported gaps. The `spare` files hold back some room, so that work can go on if something else fills the disk. Routine segments are then dropped until that room is back or the buffer is down to four segments' worth. Critical ones don't give way for it.

Stop the forwarder before you delete its folder. If the folder goes during a run, nothing more is saved or sent.

**A damaged segment** is skipped, and the office gets a `damaged_file`. However many are missing or have a wrong checksum, live alarms go on in seconds and a stop doesn't wait for them, unless something else has filled the disk and their room is needed. A file whose reads fail takes about a second to give up on.

**A segment that can't be removed** is named in the log and left where it is, and its samples are never sent or counted again. Up to 16 are left out of the allowance, and each start tries to remove them. With more, all work waits until one can be removed.

**A damaged ledger** stops the forwarder from starting. Removing it lets the waiting samples go, numbered from 1 again, but loses the unconfirmed batches and the unreported gaps. Samples in segments that couldn't be removed may then be sent or counted again. If a start finds no ledger but does find a segment or a `spare` file, it logs that, and reports one `damaged_file` and one `restarted` at the time of that start. A folder with neither counts as new.

## What the office has to do
It takes `POST /batches` below the `--office` address, so give each rig a path of its own. A batch is either samples or a **report** of gaps and incidents:

    {"stream":"90bf5f27-…","batch":7,"gaps":[],"incidents":[],
     "samples":[{"time":"2027-03-01T09:00:00.000Z","channel":"depth","value":"1520.4"}]}

    {"stream":"90bf5f27-…","batch":8,"samples":[],
     "gaps":[{"channel":"depth","from":"2027-03-01T09:00:01.000Z","to":"2027-03-01T10:00:00.000Z","count":3600}],
     "incidents":[{"kind":"feed_lost","feed":"mudlog:7001","from":"2027-03-01T09:10:00.000Z","to":"2027-03-01T09:10:58.000Z","count":16}]}

### Answering
- The office reads each post whole before it answers, even a repeat. An answer that comes sooner may not be taken.
- It stores each `stream` and `batch` once, and then answers 2xx with the receipt `{"stored": 7}`, also to a repeat. The reply needs no Content-Length if it ends by closing the connection, but a receipt that's cut short confirms nothing.
- After any other answer the same batch is tried again, with pauses that grow from a second to a minute, and other samples wait behind it. To be rid of a batch that it can't use, the office answers with the receipt.
- Each run numbers its batches in a new `stream`, carrying on from the folder's last number. A batch that already has a number keeps its stream, number and body.
- If a buffer folder is restored or cloned, samples that the copy still holds may arrive twice, in different streams, or arrive from one copy and be in a gap from another.

### Order
- A batch of samples has `"backlog": true` if none of them was live when it was numbered. Other batches have no such field. A live batch may have older samples too, and may arrive late.
- Samples don't arrive in the order of their times. Live samples and the backlog take turns, so live routine samples may come before old critical ones. Within each kind the oldest go first, and critical ones go ahead of routine ones until they've caught up.
- If damaged segments among the live critical samples take over a quarter of a second to get past, the samples behind the last of them go ahead of the rest.
- Batches can arrive out of their numbers' order, since critical samples and reports go past a routine batch that has failed.

### Gaps
- A gap says that `count` samples of a channel were dropped, with times from `from` to `to`, inclusive. That range may also include samples that were delivered live and aren't in the count, so don't discard what's stored in it.
- Once a report has 64 gaps, any further unmarked channels share one whose channel is `*`.
- A gap with `"withdrawn_batch": 7` says that batch 7 was dropped before it was confirmed, and won't be sent again. If that batch is of another stream than the report, the gap also has `withdrawn_stream`. If the office did get that batch, it should ignore the gap.

### Incidents
An incident may have cost samples that the forwarder can't name. Its `kind` is `restarted`, `feed_lost`, `unreadable_line`, `damaged_file` or `disk_stalled`, and its times are by the rig's clock.
- `restarted` runs from when the last run stopped reading to the new start. After a kill or a power cut, `from` may be up to a minute early, or more if the disk wasn't working, but is never later than the reading of a sample that was lost. If the buffer has no such time, or the clock now shows an earlier one, `from` equals `to`.
- `feed_lost` runs from the feed's last line to the last time that it was given up on.
- Only `feed_lost` and `unreadable_line` have a `feed`. A report has one entry for each of those kinds and each feed that had it, in any order, with that feed's own times and count. What an earlier version recorded has an entry of its own with no `feed`, and may be of any feed.
- `feed` is the whole host as `--feed` gave it, a colon and the port's number, as in the rig's log. An IPv6 host is in brackets, as in `[fd00::5]:7001`. Two spellings of a host are two feeds, and a feed that's given twice is one.

## What's proved
`stet prove` proves these rules about one run's bookkeeping and the order of its steps.
- **Dropping.** Making room drops no critical segment while the buffer holds routine samples, or for the sake of routine ones, and never a numbered batch of critical samples or a report. A new segment causes one drop at most, and only if the allowance is used up or the disk was found to be short.
- **Gaps.** A drop records just the samples that it lets go. Each gap's count rises by exactly the number of its channel's dropped samples, and its range includes them all and never narrows. The waiting report goes into its batch whole.
- **Damage.** A segment is written off only if loading its own file failed, and it's counted as a `damaged_file` in the same step. A start never takes a file that the ledger lists as unremovable for a waiting segment.
- **Incidents.** Every incident that a feed's reader passes on has that feed's name, and adding one to a report changes no other feed's or kind's entry. A start's `restarted` begins no later than the time that the ledger says reading had reached.
- **Batches.** A batch of samples has exactly what was read from the segment that it replaces. It never changes, and no number is given out twice, carrying on from the ledger that the run read. The ledger is saved before a new batch can be sent.
- **Posting.** The posted JSON has the batch's stream, number, label, samples, gaps and incidents, and no others. The sender confirms a batch only after a 2xx with its own receipt.
- **Order.** Neither live samples nor the backlog gets two new batches in a row while the other can be sent, and the next segment is the oldest of its kind and priority. Each of those rules has an exception, which only a damaged segment can bring about. A batch is labeled as backlog just if its segment was no longer live. A routine batch is never chosen ahead of a numbered report or critical batch.
- **The allowance.** By the program's size estimates, a full buffer's segments, the spare room and two copies of the ledger fit in the allowance, and one more segment wouldn't. After its start, a run never holds more segments and batches of samples than that.

## What's only tested
Everything else is only tested, including these things that the rules above depend on:
- Each sample from a feed gets into a segment of its own priority, and each loss or unreadable line gets into a report once.
- Waiting samples and reports do get sent, in time, with critical ones first, and the program doesn't hang or crash.
- What was saved survives a kill or a power cut, a start keeps all of it, and older folders still open.
- A short disk, a damaged file and one that can't be removed are recognized as such.
- The size estimates hold, so that the folder's real size stays within the allowance.
- Each run's stream, which is a random UUID, differs from the others.

The program also checks each file's checksum whenever it reads one, and the order of a saved ledger's batch numbers.

`stet test` runs the tests in src/. Those in src/scenes/ run the whole program against a fake office, and src/store.tests accounts for every sample in generated histories. Their kills, power cuts and disk faults are simulated.

`stet test --scripts` also runs the built program through the scripts in test/, with real sockets, TLS and disk. Those that need `openssl` or `strace` are skipped without it. The two in slow/ use a 500M buffer, and have to be run by hand. In one larger run of test/outage.py, 31 million samples took 75 s to buffer, 92 s to catch up and 9 MB of memory.
