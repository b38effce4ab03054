#!/usr/bin/env python3
"""Runs the built program through an outage that overflows its buffer, a restart and a catch-up.

Three feeds write at once, as fast as they're read. For a larger run, pass the number of samples for
each routine feed and the allowance in megabytes.
"""
import datetime
import sys
import threading
import time

from rig import Office, Rig, hang_up_once_read, listen, name_of

ROUTINE, MEGABYTES = map(int, sys.argv[1:] or [100_000, 2])
COUNTS = {"depth": ROUTINE, "pressure": ROUTINE, "alarm": ROUTINE // 10}
START = datetime.datetime(2027, 3, 1)
PATIENCE = 120 + ROUTINE / 5000  # seconds


def stamp(n):
    return (START + datetime.timedelta(seconds=n)).isoformat() + ".000Z"


class Feed(threading.Thread):
    def __init__(self, channel):
        super().__init__(daemon=True)
        self.channel = channel
        self.listener = listen()
        self.start()

    def run(self):
        connection, _ = self.listener.accept()
        with connection.makefile("w") as out:
            out.writelines(f"{stamp(n)} {self.channel} {n}\n" for n in range(COUNTS[self.channel]))
        hang_up_once_read(connection)


class CountingOffice(Office):
    def __init__(self):
        super().__init__(is_up=False, gives_length=True, path="/rigs/12", token="made-up")
        self.gaps = []
        # How often each sample has been accounted for, as itself or in a gap.
        self.seen = {channel: bytearray(count) for channel, count in COUNTS.items()}

    def store(self, batch):
        for sample in batch["samples"]:
            self.seen[sample["channel"]][int(sample["value"])] += 1
        for gap in batch["gaps"]:
            self.gaps.append(gap)
            first = int((datetime.datetime.fromisoformat(gap["from"][:-1]) - START).total_seconds())
            if gap["to"] != stamp(first + gap["count"] - 1):
                self.complaints.append(f"{gap} isn't one unbroken stretch")
            withdrawn = (gap.get("withdrawn_stream", batch["stream"]), gap.get("withdrawn_batch"))
            if withdrawn not in self.stored:
                for n in range(first, first + gap["count"]):
                    self.seen[gap["channel"]][n] += 1


def run_until(rig, feeds, is_done):
    started, peak = time.monotonic(), 0

    def measure_and_check():
        nonlocal peak
        peak = max(peak, rig.disk_used())
        return is_done()

    with rig.running([name_of(feed.listener) for feed in feeds]):
        rig.wait_until(measure_and_check, PATIENCE)
        rig.stop(40)

    peak = max(peak, rig.disk_used())
    print(f"{time.monotonic() - started:.1f} s, with at most {peak} bytes on disk")
    assert peak <= MEGABYTES << 20


def main():
    office = CountingOffice()
    feeds = [Feed(channel) for channel in COUNTS]
    rig = Rig(office, f"{MEGABYTES}M", routine=["depth", "pressure"])
    rig.buffer.mkdir()

    run_until(rig, feeds, lambda: not any(feed.is_alive() for feed in feeds))
    office.is_up = True
    run_until(rig, feeds, lambda: not any(0 in seen for seen in office.seen.values()))

    assert all(set(seen) == {1} for seen in office.seen.values())
    assert office.gaps and all(gap["channel"] != "alarm" for gap in office.gaps), office.gaps


main()
