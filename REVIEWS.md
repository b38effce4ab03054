# Reviews

## 2027-01-07, at ee2fdaa
One bug was found. Everything below was seen in the built program, on real sockets and a real disk.

### Bug: over https, a slow link never delivers anything, whatever `--timeout` is
**Input.** An https office with an ordinary certificate chain: an RSA-2048 certificate and its RSA-4096 issuer, 2.5 KB together, with their root in SSL_CERT_FILE. Between the two is a TCP relay that passes 300 bytes a second each way, in pieces of 75 bytes. That's a 2,400 bit/s satellite link, which is never silent for more than a quarter of a second. The forwarder has `--critical alarm`, and the feed sends one line:

    2027-03-01T00:00:01Z alarm H2S high

**Right answer.** The alarm arrives in about 15 s, as a post from Python's client does over the same link, with a 60 s timeout. SPEC.md says that the forwarder "times out on silence" and "catches up when the link returns". `--help` says that `--timeout` is how long the office may be silent, and NOTES.md lets a try that's making progress go on for an hour. A rig with a token has to use https.

**What it did.** The office had nothing after 5 minutes, with the default `--timeout` of 60s or with `--timeout 10m`. Every try was given up after 10 s, while bytes were still arriving. The log said:

    client: not sent, because the TLS handshake timed out. It gets at most 10 s, whatever timeout is. …

No option helps, so no alarm or gap reaches the office for as long as the link is that slow. Over http the same link delivered the alarm in 2 s. Over https it took 5 s at 1,200 bytes a second, and 9 s at 600.

A fast link fails in the same way if each new connection is silent for its first 12 s, as one that dials on demand may be. That's well within the 60 s that's allowed, but nothing had arrived after 200 s.

### For the owner to decide
These follow README.md or NOTES.md, or aren't ruled out by them, but could hurt a user.
1. **Should the office hear that a damaged ledger was removed?** With 3,000 alarms buffered, I cut the ledger short, and then removed it as the refusal says to. The office got 2,316 alarms, and no gap or incident, not even `restarted`. The refusal doesn't warn that anything will be lost. Going back to the previous program with a feed's incident unsent gives the same advice, for a ledger that's sound.
2. **Should a deleted buffer folder end the program?** After it was deleted during a run, nothing more was sent, even once the folder was made again. The log said that the disk was failing, and a stop took 30 s and ended by its signal. The process stays up, so a supervisor wouldn't restart it.
3. **Should a start ask before it drops alarms?** One start with `--allowance 500K` in place of 10M, with the link up, dropped 91,285 of 100,000 buffered alarms before it sent any. The gap was right. A slip of K for M would do that.
4. **Should marking a channel critical protect what's already buffered?** After a restart with `--critical h2s`, 754 earlier h2s samples were dropped while depth samples were kept.
5. **Should a damaged segment say what it cost?** Two files that were cut short lost 1,012 alarms. The office got a `damaged_file` with a count of 2, and no channel or range of the samples' times.
6. **Should a restart report a feed that was silent at the time?** If a feed hangs, and the technician restarts the forwarder before `--feed-timeout`, the office gets only a `restarted` for the moment that it was off. Nothing covers the silence, which may be 5 minutes.
7. **Should one critical batch hold up all later alarms?** It does while the office answers it with 400. It also does if a proxy takes the whole batch at once and needs longer than `--timeout` to pass it on, though the office has then stored it.
8. **Should an unread log stop the alarms?** With standard error on a full pipe, one junk line held up the alarm behind it until the pipe was read.
9. **Should more alarms be salvaged?** One isn't forwarded if its line is over 4,096 bytes, begins with a byte order mark, or has no line end when the feed closes. The office gets only an `unreadable_line` or a `feed_lost`.

### What else was tried, and was right
- 24 random histories of nine runs each, with two feeds, a 450K allowance, outages, lost replies, stops and kills. Each sample arrived once or was counted in a gap that covered it, no batch changed, each feed's junk count was exact, and the folder kept within the allowance.
- A folder left by the program from before the `feed` field, a feed given twice, a feed that the next run isn't given, and odd host names.
- Odd times and values, lines of 4,095 to a million bytes, odd options and tokens, the least allowance, and 300 channels with the longest names.
- Floods of samples, junk, blank lines and bytes with no line end. Another feed's alarms still arrived in about a second.
- Offices that stall, redirect, or send garbage, endless replies or odd receipts. Slow uploads over http and https, a killed TLS helper, Ctrl-C and `nohup`.
- Missing segments, a second forwarder through a link, a folder that's moved while in use, and a cloned one, whose samples arrive twice as README.md says.
- Backlogs of 2G and 10G. A start took under 2 s, and a live alarm arrived in a second.

Not tried: a real disk that's full or failing, a real power cut, or a change of the clock.
