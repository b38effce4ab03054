# Reviews

## 2027-01-07, at ee2fdaa
One bug was found. Everything below was seen in the built program, on real sockets and a real disk.

### Bug: over https, a slow link never delivers anything, whatever `--timeout` is
**Input.** An https office with an ordinary certificate chain: an RSA-2048 certificate and its RSA-4096 issuer, 2.5 KB together, with their root in SSL_CERT_FILE. Between the two is a TCP relay that passes 300 bytes a second each way, in pieces of 75 bytes. That's a 2,400 bit/s satellite link, which is never silent for more than a quarter of a second. The forwarder has `--critical alarm`, and the feed sends one line:

    2027-03-01T00:00:01Z alarm H2S high

**Right answer.** The alarm arrives in about 15 s, as a post from Python's client does over the same link, with a 60 s timeout. SPEC.md says that the forwarder "times out on silence" and "catches up when the link returns". `--help` says that `--timeout` is how long the office may be silent, and NOTES.md lets a try that's making progress go on for an hour. A rig with a token has to use https.

**What it did.** The office had nothing after 5 minutes, with the default `--timeout` of 60s or with `--timeout 10m`. Every try was given up after 10 s, while bytes were still arriving. The log said:

    client: not sent, because the TLS handshake timed out. It gets at most 10 s, whatever timeout is. …

No option helps, so no alarm or gap reaches the office for as long as the link is that slow. Over http the same link delivered the alarm in 2 s. Over https it took 5 s at 1,200 bytes a second, and 9 s at 600.

A fast link fails in the same way if each new connection is silent for its first 12 s, as one that dials on demand may be. That's well within the 60 s that's allowed, but nothing had arrived after 200 s.

### For the owner to decide
These follow README.md or NOTES.md, or aren't ruled out by them, but could hurt a user.
1. **Should the office hear that a damaged ledger was removed?** With 3,000 alarms buffered, I cut the ledger short, and then removed it as the refusal says to. The office got 2,316 alarms, and no gap or incident, not even `restarted`. The refusal doesn't warn that anything will be lost. Going back to the previous program with a feed's incident unsent gives the same advice, for a ledger that's sound.
2. **Should a deleted buffer folder end the program?** After it was deleted during a run, nothing more was sent, even once the folder was made again. The log said that the disk was failing, and a stop took 30 s and ended by its signal. The process stays up, so a supervisor wouldn't restart it.
3. **Should a start ask before it drops alarms?** One start with `--allowance 500K` in place of 10M, with the link up, dropped 91,285 of 100,000 buffered alarms before it sent any. The gap was right. A slip of K for M would do that.
4. **Should marking a channel critical protect what's already buffered?** After a restart with `--critical h2s`, 754 earlier h2s samples were dropped while depth samples were kept.
5. **Should a damaged segment say what it cost?** Two files that were cut short lost 1,012 alarms. The office got a `damaged_file` with a count of 2, and no channel or range of the samples' times.
6. **Should a restart report a feed that was silent at the time?** If a feed hangs, and the technician restarts the forwarder before `--feed-timeout`, the office gets only a `restarted` for the moment that it was off. Nothing covers the silence, which may be 5 minutes.
7. **Should one critical batch hold up all later alarms?** It does while the office answers it with 400. It also does if a proxy takes the whole batch at once and needs longer than `--timeout` to pass it on, though the office has then stored it.
8. **Should an unread log stop the alarms?** With standard error on a full pipe, one junk line held up the alarm behind it until the pipe was read.
9. **Should more alarms be salvaged?** One isn't forwarded if its line is over 4,096 bytes, begins with a byte order mark, or has no line end when the feed closes. The office gets only an `unreadable_line` or a `feed_lost`.

### What else was tried, and was right
- 24 random histories of nine runs each, with two feeds, a 450K allowance, outages, lost replies, stops and kills. Each sample arrived once or was counted in a gap that covered it, no batch changed, each feed's junk count was exact, and the folder kept within the allowance.
- A folder left by the program from before the `feed` field, a feed given twice, a feed that the next run isn't given, and odd host names.
- Odd times and values, lines of 4,095 to a million bytes, odd options and tokens, the least allowance, and 300 channels with the longest names.
- Floods of samples, junk, blank lines and bytes with no line end. Another feed's alarms still arrived in about a second.
- Offices that stall, redirect, or send garbage, endless replies or odd receipts. Slow uploads over http and https, a killed TLS helper, Ctrl-C and `nohup`.
- Missing segments, a second forwarder through a link, a folder that's moved while in use, and a cloned one, whose samples arrive twice as README.md says.
- Backlogs of 2G and 10G. A start took under 2 s, and a live alarm arrived in a second.

Not tried: a real disk that's full or failing, a real power cut, or a change of the clock.

## 2027-01-07, a second review, at 1cfcb1e
Three more bugs were found. The code hasn't changed since the review above, so its bug is still open. Everything below was seen in the built program, on real sockets. Disk errors, full disks and clock changes were made by changing the answers to its system calls.

### Bug 1: over https, a receipt with no Content-Length is never accepted
**Input.** An https office made of Python's `http.server` and `ssl`, with its authority in SSL_CERT_FILE. It stores each batch, and answers as the office in test/slow_link.py does:

    self.send_response(200)
    self.end_headers()  # With no length, the reply ends when the connection does.
    self.wfile.write(json.dumps({"stored": batch["batch"]}).encode())

The forwarder has `--critical alarm`, and the feed sends these two lines, 2 s apart:

    2027-03-01T00:00:01Z alarm 1
    2027-03-01T00:00:02Z alarm 2

**Right answer.** Both alarms arrive. README.md asks the office only for a 2xx with `{"stored": 1}`, and the whole of that came. curl and Python's client both take this reply. So does the forwarder over http, where the second alarm arrived in a second.

**What it did.** It posted batch 1 nine times in 150 s, and the second alarm never arrived. A restart didn't help. So an office that works over http gets one batch and no more once it moves to https. The log names a setting that the technician doesn't have:

    batch 1 will be tried again: "responded with 200, but its body only ended because the connection closed, … (to accept that, set Request.allow_close_delimited)"

### Bug 2: deleting routine segments during a run holds up alarms for minutes, and a stop then loses them
**Input.** `--allowance 2G --critical alarm --routine depth`, with the office answering 503. The feed sends an alarm, and then 1.8 million depth samples with values of 1,000 bytes, which make 120,000 segments. To free some disk, the technician deletes the `routine-*` files while the forwarder runs. The link returns, and a second after the first batch is stored the feed sends another alarm.

**Right answer.** That alarm arrives in seconds, and the office gets a `damaged_file` for the segments. A start that found those same files missing reported them all, and delivered a new alarm, in about a second. NOTES.md says that a damaged segment is reported and skipped, and that asking the forwarder to stop loses no sample that it has read.

**What it did.** Nothing was sent for 330 s, with the link up and the disk healthy, and only then did the alarm arrive. The log got a line for each file, and the office got a `disk_stalled`. With 500M and 30,000 segments the wait was 78 s.

In another run, the feed sent two alarms during that wait, and SIGTERM came 10 s later. The forwarder ended by the signal after 30 s, and neither alarm ever arrived. The office got a `restarted` that covered their time, and no gap.

### Bug 3: one damaged segment that can't be removed stops everything, even after a restart
**Input.** `--allowance 10M`, with 5,000 depth samples buffered during an outage. Then each open, stat and unlink of `routine-000000000002` fails with EUCLEAN, as for a corrupt inode on ext4. Every other file can be read and written. The link returns, and 30 s later the feed sends an alarm.

**Right answer.** The office gets a `damaged_file`, the other segments and the alarm. NOTES.md says that a file is damaged if five reads of it fail while the disk still takes writes, and that it's then reported and skipped. That's what happened when only the file's reads failed.

**What it did.** It logged that the segment was damaged, and then only that the disk was failing. After 3 more minutes the office had 1,349 depth samples, no alarm and no incident. SIGTERM took 30 s and ended it by the signal. The next run stayed up, but hadn't sent anything or connected to its feed after 30 s.

### For the owner to decide
These go on from the list above.

10. **Should a full disk keep buffered alarms from a working link?** With 20,000 alarms buffered and no routine samples, something else kept taking whatever disk was free. The link returned, and nothing was sent in 2 minutes, though sending would have freed room. The office wasn't told why. All of them arrived once the disk had room again.
11. **Should another program's growth cost the whole routine backlog?** When something else took each bit of room as it was freed, 98,866 of 100,000 depth samples were dropped within 25 s, to no lasting gain. The gap was right, and no alarm was lost.
12. **Should one refused routine batch hold up all routine samples?** The office answered 400 to a batch with one `NaN`, and took everything else. None of the next 30,000 depth samples had arrived after 40 s, and with a 450K allowance 24,880 were dropped, with the link up. The refused batch is the last routine one to be dropped, so it stays.
13. **May the office answer a repeat without reading its body?** Each post has an `idempotency-key` header, which invites that, though README.md doesn't mention it. On a slow link, an office lost its first reply to a 46 KB batch of alarms, and then answered each repeat from that header and closed. The forwarder refused all eight receipts in 150 s, and sent nothing else. It was fine when the office read the body too.
14. **Should a misspelled critical channel always get a warning?** With `--critical h2s`, a feed's `H2S` is routine. After 64 other unmarked channels, the log doesn't say so.
15. **Should a start refuse a folder that isn't a buffer?** A file of mine named `spare` in the `--buffer` folder was replaced without a word.
16. **Should the office hear that the rig's clock is wrong?** After a kill and a start with the clock at 1970, as on a rig with a flat clock battery, `restarted` was one instant in 1970. The time when reading really stopped was known, and wasn't sent.

### What else was tried, and was right
- A disk that's smaller than the allowance, one that's filled once by something else, and a segment with a bad sector. Routine samples went first, and the gaps' counts were exact.
- The clock stepping 400 days either way, and back to 1970, during a run. Samples stayed live, and none was lost or held up.
- SIGTERM in a flood: all 182,707 whole lines that had been read from the socket arrived. Also two signals at once, a log that's closed or on a full disk, and a process that's paused for longer than `--feed-timeout`.
- 19,225 reconnections of a feed in 7 minutes, with an alarm on each, over https. All arrived, and memory and open files didn't grow.
- TLS 1.2, a self-signed office, one that asks for an optional client certificate, 1xx replies, addresses with paths and queries, and running the program through a link.
- One buffer inside another, with the outer one restarted while the inner one was busy.

Not tried: a real power cut, a real failing disk, or a buffer on FAT or a network disk.
