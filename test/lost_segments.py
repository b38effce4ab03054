#!/usr/bin/env python3
"""Deletes or damages thousands of segments under the built program, and times a live alarm.

For a larger run, pass the number of segments.
"""
import sys
import time

from rig import Office, Rig, run_together, wait_until

[SEGMENTS] = map(int, sys.argv[1:] or [4000])
PATIENCE = 120 + SEGMENTS / 100  # seconds, for what isn't being timed
VALUE = "v" * 1000  # Fifteen of these fill a segment.


def damage(path):
    with path.open("r+b") as file:
        file.write(b"junk")


def outlast(harm, channel, priority, has_stop):
    office = Office(is_up=False)
    rig = Rig(office, f"{max(500, SEGMENTS // 60)}M")
    with rig.running():
        rig.send("alarm", ["1"])
        wait_until(lambda: office.posts)
        rig.send(channel, (VALUE for _ in range(15 * SEGMENTS)))
        last = rig.buffer / f"{priority}-{SEGMENTS - (priority == 'routine'):012}"
        wait_until(last.exists, PATIENCE)
        wait_until(lambda: last.read_bytes().count(VALUE.encode()) == 15)
        for path in rig.buffer.glob(f"{priority}-*"):
            harm(path)

        office.is_up = True
        wait_until(lambda: office.stored, 65)
        time.sleep(1)
        rig.send("alarm", ["2"])
        sent = time.monotonic()
        if has_stop:
            time.sleep(3)
        else:
            wait_until(lambda: "2" in office.values("alarm"), 5)
            print(f"{time.monotonic() - sent:.1f} s for an alarm behind {priority} segments")
            wait_until(lambda: office.count("damaged_file") == SEGMENTS, PATIENCE)
        rig.stop()

    with rig.running():
        wait_until(lambda: office.count("restarted") and office.count("damaged_file") >= SEGMENTS)
        wait_until(lambda: "2" in office.values("alarm"), 5)
        rig.stop()

    assert office.values("alarm") == ["1", "2"] and not office.values("depth")
    assert office.count("damaged_file") == SEGMENTS and not office.entries("gaps")


run_together(
    lambda: outlast(lambda path: path.unlink(), "depth", "routine", has_stop=False),
    lambda: outlast(lambda path: path.unlink(), "depth", "routine", has_stop=True),
    lambda: outlast(damage, "depth", "routine", has_stop=False),
    lambda: outlast(damage, "alarm", "critical", has_stop=False),
)
