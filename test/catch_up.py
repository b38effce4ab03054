#!/usr/bin/env python3
"""Runs the built program through a catch-up, with live samples going past it and a kill halfway.

For a larger run, pass the number of samples in the backlog.
"""
import sys
import time

from rig import Office, Rig

[BACKLOG] = map(int, sys.argv[1:] or [200_000])
LIVE_SECONDS = 10
PATIENCE = 120 + BACKLOG / 5000  # seconds


class CountingOffice(Office):
    def __init__(self):
        super().__init__(is_up=False, gives_length=True)
        self.seen = bytearray(BACKLOG)
        # The value of each pressure sample, and whether its batch was labeled as backlog.
        self.pressures = []

    def store(self, batch):
        self.complaints.extend(batch["gaps"])
        self.complaints.extend(each for each in batch["incidents"] if each["kind"] != "restarted")
        for sample in batch["samples"]:
            if sample["channel"] == "depth":
                self.seen[int(sample["value"])] += 1
            else:
                self.pressures.append((int(sample["value"]), "backlog" in batch))


def send_past_backlog(rig, n):
    rig.send("pressure", [n])
    rig.wait_until(lambda: len(rig.office.pressures) > n, PATIENCE)
    assert 0 in rig.office.seen


def main():
    office = CountingOffice()
    office.delay = 0.1  # While it's slow, the backlog lasts for most of a minute.
    options = ["--live", f"{LIVE_SECONDS}s", "--feed-timeout", "1h"]
    rig = Rig(office, "2G", critical=[], routine=["depth", "pressure"], options=options)
    with rig.running():  # This run ends in the kill.
        rig.send("depth", range(BACKLOG))
        time.sleep(LIVE_SECONDS + 2)
        office.is_up = True
        rig.wait_until(lambda: office.stored, PATIENCE)
        for n in range(3):
            send_past_backlog(rig, n)

    with rig.running():
        started = time.monotonic()
        send_past_backlog(rig, 3)
        print(f"{time.monotonic() - started:.1f} s from the start to its first live sample")
        office.delay = 0
        rig.wait_until(lambda: 0 not in office.seen, PATIENCE)
        print(f"{time.monotonic() - started:.1f} s to catch up")
        rig.stop(40)

    assert set(office.seen) == {1}
    assert office.pressures == [(n, False) for n in range(4)], office.pressures


main()
