# Rig forwarder
Reads a drilling rig's samples from several local feeds, buffers them on disk, and posts them to the office in numbered batches, over a link that may be down for days. When the link returns, it sends the present first and fills in the past behind it. When the buffer is full it drops routine samples first, and tells the office about every gap.

## Running it
`stet build` writes tmp/main, and a TLS helper that has to stay beside it. To try it, run `python3 demo/rig_and_office.py` in another terminal, and then:

    tmp/main --office http://127.0.0.1:7000 --buffer data --allowance 500M \
      --feed 127.0.0.1:7001 --feed 127.0.0.1:7002 \
      --critical alarm --routine depth --routine pressure

`--help` also lists the two timeouts. If the office wants a bearer token, put it in OFFICE_TOKEN and use an https address. If its certificate is from a private authority, put the path of that authority's PEM file in SSL_CERT_FILE. Ctrl-C, SIGTERM or SIGHUP saves what has been read, and exits with 0. If the forwarder can't start, it says why and exits with 2.

Setting up an https connection gets at least as long as `--timeout`, up to a ceiling of **25 seconds**. It passes about 2 KB and the office's certificates, so with 2.5 KB of those the link has to carry some 250 bytes a second. Plain http has no such ceiling.

A sample is **live** for two minutes after it's buffered, by elapsed time, and is **backlog** from then on. So is all that an earlier run left. The two kinds take turns on the link, so catching up may take about twice as long as it would with the link to itself. The log says `catching up on the backlog`, and then `no backlog is left`.

`--live DURATION` changes the two minutes. It has to be longer than one batch takes on the link, or samples become backlog while they wait for their turn. `--live 0s` makes every sample backlog, so the past goes first, and the log has neither line.

A feed is a TCP address that sends one sample on each line: an RFC 3339 time, a channel and a value.

    2027-03-01T09:00:00Z depth 1520.4
    2027-03-01T09:00:00.5Z alarm H2S high at shaker 2

A channel is up to 64 ASCII letters, digits or `_-.:/`, and is routine if it isn't marked. The value is the rest of the line, up to 1,024 bytes, and is passed on as text.

A line whose value is missing, too long or not UTF-8 counts as an `unreadable_line`. On a critical channel it's forwarded all the same: bytes that aren't UTF-8 become U+FFFD, the value is then cut to 1,024 bytes at most, at a whole character, and a missing one is sent as empty text. A line of over 4,096 bytes, counting its end, isn't read at all.

## Looking after the buffer
Stop the forwarder before you delete its folder. If the folder goes during a run, nothing more is saved or sent.

A damaged file of samples is skipped, and the office gets a `damaged_file`. However many are missing or have a wrong checksum, live alarms go on in seconds, and a stop doesn't wait for them, unless something else has filled the disk and their room is needed. A file whose reads fail takes about a second to give up on. A file that can't be removed is named in the log and left where it is, and its samples are never sent or counted again. Up to **16** such files are left out of the allowance, at 16 KB each, and each start tries to remove them. With more, all work waits until one of them can be removed, as it does for a failing disk.

A damaged file named `ledger` stops the forwarder from starting. Removing it lets the waiting samples go, but loses the unconfirmed batches and the unreported gaps. It also loses the list of files that couldn't be removed, so their samples may be sent or counted again. A start that finds no ledger logs that, and reports one `damaged_file` and one `restarted`, both at the time of that start, if the folder still has a file of samples or any of the `spare` files. A folder with neither counts as new, and nothing is reported.

## What the office has to do
It takes `POST /batches` below the `--office` address, so give each rig a path of its own. A batch has either samples, or gaps and incidents:

    {"stream":"90bf5f27-…","batch":7,"gaps":[],"incidents":[],
     "samples":[{"time":"2027-03-01T09:00:00.000Z","channel":"depth","value":"1520.4"}]}

    {"stream":"90bf5f27-…","batch":8,"samples":[],
     "gaps":[{"channel":"depth","from":"2027-03-01T09:00:01.000Z","to":"2027-03-01T10:00:00.000Z","count":3600}],
     "incidents":[{"kind":"restarted","from":"2027-03-01T10:30:00.000Z","to":"2027-03-01T11:00:00.000Z","count":1}]}

- It reads each post whole before it answers, even a repeat. An answer that comes sooner may not be taken.
- It stores each `stream` and `batch` once, and then answers 2xx with `{"stored": 7}`, also to a repeat. That reply needs no Content-Length if it ends by closing the connection, but a receipt that's cut short confirms nothing. After anything else, the same batch is tried again, with pauses that grow from a second to a minute.
- A batch of samples has `"backlog": true` if none of them was live when it was numbered, so the office can file it as history. Live batches and reports have no such field. A live batch may have older samples too, and a batch keeps what it was given, however late it arrives.
- Samples don't arrive in the order of their times. While live samples and backlog can both be sent, new batches take turns between them, so live routine samples may come before old critical ones. Within each kind, the oldest go first and critical ones go ahead of routine ones, which get a turn whenever that kind's critical ones have caught up.
- If damaged files among the live critical samples take over a quarter of a second to get past, the samples behind the last of them go ahead of the rest.
- Batches can arrive out of their numbers' order too, since critical samples and reports go past a routine batch that has failed.
- A refusal never gets rid of a batch, and other samples wait behind it. To be rid of one that it can't use, the office answers with the receipt.
- Each run of the forwarder numbers its batches in a new `stream`, carrying on from the folder's last number. A batch that already has a number keeps its stream, number and body.
- If a buffer folder is restored or cloned, samples that the copy still holds may arrive twice, in different streams. They may also arrive from one copy and be in a gap from another.
- A **gap** says that `count` samples of a channel were dropped, with times from `from` to `to`, inclusive. That range may also include samples that were delivered live, which aren't in the count, so don't discard what's stored in it.
- A gap with `"withdrawn_batch": 7` says that batch 7 was dropped before it was confirmed, and won't be sent again. If that batch is of another stream than the report, the gap also has `withdrawn_stream`. If the office did get that batch, it should ignore the gap.
- An **incident** may have cost samples that the forwarder can't name: `restarted`, `feed_lost`, `unreadable_line`, `damaged_file` or `disk_stalled`. Its times are by the rig's clock. `feed_lost` runs from the feed's last line to the last time that it was given up on.
- A `feed_lost` or an `unreadable_line` says which feed had the trouble:

      {"kind":"feed_lost","feed":"mudlog:7001","from":"2027-03-01T09:10:00.000Z","to":"2027-03-01T09:10:58.000Z","count":16}

  `feed` is the whole host as `--feed` gave it, a colon and the port's number, which is also how the rig's log names it. An IPv6 host is in brackets, as in `[fd00::5]:7001`. Two spellings of a host are two feeds, and a feed that's given twice is one. Other incidents, samples and gaps have no such field.
- A report has one entry for each of those two kinds and each feed that had it, in any order, and its `from`, `to` and `count` are for that feed alone. What an earlier version of the forwarder recorded has an entry of its own with no `feed`, and may be of any of the feeds.
- `restarted` runs from when the last run stopped reading to the new start. After a kill or a power cut, `from` may be up to a minute early, or more if the disk wasn't working, but is never later than the reading of a sample that was lost. If the buffer has no such time, or the clock now shows an earlier one, `from` equals `to`.

## What's proved
The proofs are about one run's bookkeeping, and the order of its steps. These things are only tested, for all of the rules below:
- that each sample from a feed gets into a file, and that waiting samples and reports do get sent
- what the disk holds after a kill or a power cut
- that a start keeps all of the last run's waiting samples, unconfirmed batches, gaps and incidents, and whose turn it was
- that the program doesn't hang or crash

Samples wait in **segments**, which are files of up to 16 KB and one priority, routine or critical. Each takes one **slot** of the allowance, until its batch is confirmed or it's dropped. A **report** is the gaps and incidents that go in one batch. The **ledger** is the file that has the unconfirmed batches and the next report. The **spare room** is disk space that's held back, so that work can go on if the disk fills.

**What's dropped**
- Making room drops no critical sample while the buffer holds a routine one, or for the sake of a routine one. It never drops a numbered batch of critical samples or of gaps.
- Arriving samples are sorted into routine and critical by this run's marks, so marking a channel later doesn't protect what's already buffered. That each lot then goes into a segment of its own priority, the routine lot first, is only tested.
- A new segment causes one drop at most, and only if every slot is in use or the disk is short. A start drops only what's over the allowance, or what a short disk needs.
- If a full disk has used up the spare room, routine segments go until it's back, none is left or the buffer is down to four slots. No critical sample or numbered batch goes for that.
- Telling that a disk is short, or that a file is damaged, is only tested.

**Gaps**
- A drop lets go of one segment, one batch or the arriving samples, and records just those samples.
- A segment that can't be read is let go and added to the count of `damaged_file` in one step, and no other segment goes with it unless its own file was found to be damaged or missing too.
- Each gap's count rises by exactly the number of its own channel's dropped samples. Its range includes them all, never narrows, and begins and ends at one of them. Only an unmarked channel goes under `*`, and only in a list of 64 gaps or more.
- The waiting report goes into its batch whole.
- The ledger records the time up to which the feeds have been read, and the samples in hand are saved before that time is. A start that finds such a ledger adds a `restarted` that begins no later than that time. That the time is recent, and never ahead of a sample that's still unsaved, is only tested.
- A start that finds no ledger adds one `damaged_file` and one `restarted`, at the same instant, just if it found a segment or some of the spare room. Finding those, and the time, are only tested.

**Which feed had the trouble**
- Every incident that a feed's reader passes on has that feed's name. How the name is spelled is only tested, and so is that two different feeds never share one.
- Adding an incident to a report raises just its own entry's count, and widens that entry's range by no more than it needs. No other feed's or kind's entry changes.
- The JSON that's posted has one entry for each of the report's, with its kind, feed, times and count, and no others. `restarted`, `damaged_file` and `disk_stalled` never have a feed.
- That each loss and each unreadable line is noticed, and gets from the reader into a report once, with the right kind, feed and times, is only tested.

**Batches**
- A batch of samples has exactly what was read from the one segment that it replaces. Adding to a segment keeps what was read from it.
- A numbered batch never changes its contents or its stream, and no number is given out twice. A run's numbers carry on from the ledger that it reads, and start again only if there's none.
- A run numbers batches only in the stream that it drew at its start, and a withdrawal names its own batch's stream. That the draws differ, being random UUIDs, is only tested, and so is converting an older folder's ledger.
- While a routine batch is unconfirmed, no other routine samples are numbered. It's never chosen ahead of a numbered report or critical batch. That alarms don't wait for its pauses, and that it gets its own turn, is only tested.
- The ledger is saved before a new batch can be sent, and before the first try at removing a segment's file.
- A start never takes a file that the ledger lists as one that couldn't be removed for a waiting segment, and a save that succeeds never takes that list past 16. That such a file gets on the list, holds nothing up and is removed once it can be is only tested.
- The JSON that's posted has the batch's stream, number, label, samples, gaps and incidents. A batch counts as confirmed only after a 2xx with its own receipt, and confirming it removes no other. Passing the batch from the buffer to the sender, and the confirmation back, is only tested.

**Live samples and the backlog**
- After a live batch, the next new batch of samples is backlog if any backlog segment can be sent, and the reverse. A report or a drop doesn't change whose turn it is, and nor does letting go of a damaged segment. The one exception is that the backlog may give up its turn just after one was found. That it only does so after a quarter of a second, and that alarms then arrive in time, is only tested.
- Choosing the next segment finds one if any can be sent, and it's the oldest of its kind (live or backlog) and priority. The one exception is that once damaged segments have been met, live critical ones may go past a critical one that couldn't be read, and those before it. That critical ones go ahead of routine ones within a kind is only tested.
- A batch is labeled as backlog exactly when its segment was no longer live as it was chosen, and a report never is. Every segment that a start finds begins as backlog. That a segment is live for `--live` after its newest sample was buffered is only tested.
- When a segment goes ahead of older ones, the removal of its file is flushed to the disk, unless that file is one that couldn't be removed. That the next start doesn't send it again, and reports just the segments that are really missing, is only tested.

**The allowance**
- For any allowance that's accepted, the slots, the spare room and two copies of the ledger add up to no more than it, and one more slot wouldn't fit. After its start, a run never uses more slots than that.
- No segment is given more samples than its size estimate allows, and no list of gaps outgrows the number that room was kept for. A ledger that starts empty never has more than one batch of each priority, two reports and two withdrawals.
- The sizes in those sums are estimates. That samples, gaps, incidents and the ledger's batches really fit in them, and that files are removed when they're no longer needed, is only tested. So the folder's real size on the disk isn't proved.

## What's checked as it runs
Each file's checksum is checked whenever it's read, and so is the order of a saved ledger's batch numbers.

## What's only tested
Everything else, including the feeds, odd values, the options, timeouts and pauses, how soon it catches up, the log, stopping and https.
- src/main.tests runs the whole program against a fake office, with kills, power cuts, disk faults, lost replies, refused batches and bad certificates. It also times a forty-channel rig's catch-up after an hour's outage, times an alarm and a stop among lost segments, accounts for two feeds' trouble in generated histories, and opens folders whose incidents name no feed.
- src/ledger_v1.tests opens ledgers that the earlier program wrote.
- src/store.tests accounts for every sample in generated histories. In others it checks each batch's label and turn against its samples' ages, or copies and restores the folder. It also tries a kill at each step of adding to a full buffer or of sending a live segment early, followed by a power cut at each step of the next start. It has a disk fail from each of its calls on, and run short of bytes, of files and of quota. Further histories have files that can't be read, changed or removed. All of those disks are simulated.
- test/outage.py runs the built program through an outage and a catch-up. A larger run of it, with 31 million samples and a 500M allowance, took 75 s to buffer, 92 s to catch up, and 9 MB of memory.
- test/catch_up.py sends live samples past a backlog, and kills the built program halfway.
- test/bad_files.py makes one segment's system calls fail in the built program, through a restart. It's skipped if `strace` is missing or can't attach.
- test/lost_segments.py deletes or damages 4,000 segments under the built program, and times a live alarm and a stop. slow/lost_segments_500m.sh does the same with 30,000, and has to be run by hand.
- test/many_feeds.py has 200 feeds send junk at once, and checks each one's counts after a restart. A larger run, with 1,000 feeds and 20 million lines, took 19 s.
- test/slow_link.py runs it over a link that needs longer than `--timeout` for one batch.
- test/https.py runs it with a token and real TLS. It's skipped if `openssl` is missing.
- test/https_links.py has https offices that give no length for their receipts or cut them short, and links that carry 300 bytes a second or are silent. It needs `openssl` too.
- test/allowance.py overfills a 32M buffer and measures its real disk use. slow/allowance_500m.sh does the same at 500M, and has to be run by hand.
