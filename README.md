# Rig forwarder
Reads a drilling rig's samples from several local feeds, buffers them on disk, and posts them to the office in numbered batches, over a link that may be down for days. When the buffer is full it drops routine samples first, and tells the office about every gap.

## Running it
`stet build` writes tmp/main, and a TLS helper that has to stay beside it. To try it, run `python3 demo/rig_and_office.py` in another terminal, and then:

    tmp/main --office http://127.0.0.1:7000 --buffer data --allowance 500M \
      --feed 127.0.0.1:7001 --feed 127.0.0.1:7002 \
      --critical alarm --routine depth --routine pressure

`--help` also lists the two timeouts. If the office wants a bearer token, put it in OFFICE_TOKEN and use an https address. Ctrl-C, SIGTERM or SIGHUP saves what has been read, and exits with 0. If the forwarder can't start, it says why and exits with 2.

A feed is a TCP address that sends one sample on each line: an RFC 3339 time, a channel and a value.

    2027-03-01T09:00:00Z depth 1520.4
    2027-03-01T09:00:00.5Z alarm H2S high at shaker 2

A channel is up to 64 ASCII letters, digits or `_-.:/`, and is routine if it isn't marked. The value is the rest of the line, up to 1,024 bytes, and is passed on as text.

## What the office has to do
It takes `POST /batches` below the `--office` address, so give each rig a path of its own. A batch has either samples, or gaps and incidents:

    {"stream":"90bf5f27-…","batch":7,"gaps":[],"incidents":[],
     "samples":[{"time":"2027-03-01T09:00:00.000Z","channel":"depth","value":"1520.4"}]}

    {"stream":"90bf5f27-…","batch":8,"samples":[],
     "gaps":[{"channel":"depth","from":"2027-03-01T09:00:01.000Z","to":"2027-03-01T10:00:00.000Z","count":3600}],
     "incidents":[{"kind":"restarted","from":"2027-03-01T11:00:00.000Z","to":"2027-03-01T11:00:00.000Z","count":1}]}

- It stores each `stream` and `batch` once, and then answers 2xx with `{"stored": 7}`, also to a repeat. After anything else, the same batch is tried again, with pauses that grow from a second to a minute.
- A **gap** says that `count` samples of a channel were dropped, with times from `from` to `to`, inclusive.
- A gap with `"withdrawn_batch": 7` says that batch 7 was dropped before it was confirmed, and won't be sent again. If the office did get batch 7, it should ignore that gap.
- An **incident** may have cost samples that the forwarder can't name: `restarted`, `feed_lost`, `unreadable_line`, `damaged_file` or `disk_stalled`. Its times are by the rig's clock.

## What's proved
These are about the bookkeeping, in src/ledger.stet, src/outbox.stet and src/reports.stet.
- Making room drops no critical sample while the buffer holds a routine one, or for the sake of a routine one. It never drops a numbered batch of critical samples or of gaps.
- Each sample that the ledger is given to drop lies within a recorded gap, and adds one to the gaps' total count. The gap has its channel's name if the channel is marked. Recording more never narrows a gap. Reading the right samples from the disk is only tested.
- The waiting report goes into its batch whole, and confirming one batch forgets no other.
- The outbox never changes a numbered batch, or gives out a number twice. That this lasts through restarts and into the JSON is only tested.

## What's only tested
Everything else: the allowance, the feeds, timeouts and pauses, catching up, and stopping. src/main.tests runs the whole program against a fake office, with kills, power cuts, disk faults and lost replies. src/store.tests accounts for every sample in generated histories. test/outage.py runs the built program and measures its real disk use. A larger run of it, with 31 million samples and a 500M allowance, took 75 s to buffer, 92 s to catch up, and 9 MB of memory. Each file's checksum is checked whenever it's read. No test uses https.
